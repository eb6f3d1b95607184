// Follows the knock-on effects of broken references. Cutting a department back to the life of its
// site cuts its assignments too, and references may run in a circle.

import ../calendar/days { Days, covers, has_fewer_days, parts_in_neither }
import ../calendar/period { Boundary, Period }
import ./links { Links, are_links, is_within, links_of, lists_dependents, lists_versions }
import ./meaning { can_exist_together, is_at_risk }
import ./records {
  History, Record, Rules, are_grouped, are_versions_of, exists_on, has_days_of, is_alive,
  has_locked_version, locked_days, locked_in_any,
}
import ./replacement { are_cutoffs, replaced_parts, unreplaced_part }
import ./schedule { Schedule }
import ./timeline { Span, Timeline, lists }

// The record is valid on that day. It's locked, or isn't yet replaced and has all of its targets.
pub spec fn is_supported<K: Key + Copy>(
  histories: Map<K, History>,
  record: Record<K>,
  cutoff: Int,
  day: Int,
) -> Bool {
  record.period.has(day)
    and (record.is_locked(day)
      or (day < cutoff and every target in record.references { is_alive(histories, target, day) }))
}

spec fn has_support<K: Key + Copy>(
  histories: Map<K, History>,
  records: [Record<K>],
  cutoffs: [Boundary],
  key: K,
  day: Int,
) -> Bool {
  cutoffs.size == records.size and any at, record in records {
    record.key == key and is_supported(histories, record, cutoffs[at], day)
  }
}

// The key's history has just the days on which one of its versions is supported.
spec fn is_settled<K: Key + Copy>(
  histories: Map<K, History>,
  records: [Record<K>],
  cutoffs: [Boundary],
  key: K,
) -> Bool {
  every day: Int {
    is_alive(histories, key, day) == has_support(histories, records, cutoffs, key, day)
  }
}

// Some version of the source that isn't yet replaced refers to the target on that day.
spec fn relies_on<K: Key + Copy>(
  records: [Record<K>],
  cutoffs: [Boundary],
  source: K,
  target: K,
  day: Int,
) -> Bool {
  cutoffs.size == records.size and any at, record in records {
    record.key == source
      and record.references.has(target)
      and record.period.has(day)
      and day < cutoffs[at]
  }
}

// Each period has just its record's days before the cutoff.
spec fn are_unreplaced<K: Key + Copy>(
  periods: [Period?],
  records: [Record<K>],
  cutoffs: [Boundary],
) -> Bool {
  periods.size == cutoffs.size == records.size and every at, record in records {
    every day: Int {
      is_within(periods, at, day) == (record.period.has(day) and day < cutoffs[at])
    }
  }
}

// This is `can_exist_together`, in terms of the cutoffs.
pub spec fn can_survive_together<K: Key + Copy>(
  records: [Record<K>],
  cutoffs: [Boundary],
  keys: [K],
  day: Int,
) -> Bool {
  cutoffs.size == records.size and every key in keys {
    any at, record in records {
      record.key == key
        and record.period.has(day)
        and (record.is_locked(day)
          or (day < cutoffs[at] and every target in record.references { keys.has(target) }))
    }
  }
}

// No history has lost a day that it could have kept.
spec fn has_all_possible_days<K: Key + Copy>(
  histories: Map<K, History>,
  records: [Record<K>],
  cutoffs: [Boundary],
) -> Bool {
  every keys: List<K> {
    every day: Int {
      if can_survive_together(records, cutoffs, keys, day) {
        every key in keys { is_alive(histories, key, day) }
      }
    }
  }
}

// No history lacks a day on which one of its versions is supported, so settling one adds no day.
spec fn has_all_supported_days<K: Key + Copy>(
  histories: Map<K, History>,
  records: [Record<K>],
  cutoffs: [Boundary],
) -> Bool {
  every key: K {
    every day: Int {
      if has_support(histories, records, cutoffs, key, day) { is_alive(histories, key, day) }
    }
  }
}

// What holds between any two steps. No history has lost too much, and its other days are supported
// or due.
spec fn is_on_course<K: Key + Copy>(
  histories: Map<K, History>,
  schedule: Schedule,
  records: [Record<K>],
  cutoffs: [Boundary],
) -> Bool {
  are_grouped(histories, records)
    and has_all_possible_days(histories, records, cutoffs)
    and has_all_supported_days(histories, records, cutoffs)
    and schedule.due.size == histories.size
    and every at in 0..histories.size {
      every day: Int {
        schedule.is_due(at, day)
          or not is_unsupported(histories, records, cutoffs, histories.key_at(at), day)
      }
    }
}

spec fn is_unsupported<K: Key + Copy>(
  histories: Map<K, History>,
  records: [Record<K>],
  cutoffs: [Boundary],
  key: K,
  day: Int,
) -> Bool {
  is_alive(histories, key, day) and not has_support(histories, records, cutoffs, key, day)
}

// The histories have just the days that survive the cuts for replaced days and broken references.
pub spec fn are_final<K: Key + Copy>(
  histories: Map<K, History>,
  records: [Record<K>],
  cutoffs: [Boundary],
) -> Bool {
  cutoffs.size == records.size
    and are_grouped(histories, records)
    and has_all_possible_days(histories, records, cutoffs)
    and every key, _ in histories { is_settled(histories, records, cutoffs, key) }
}

spec fn total_days<K: Key + Copy>(histories: Map<K, History>) -> Int {
  claim result >= 0

  histories.values().sum(history => history.days.count())
}

// The days of a record that are locked, or on which it isn't yet replaced and has all its targets.
pub fn supported_days<K: Key + Copy>(
  histories: Map<K, History>,
  record: Record<K>,
  cutoff: Boundary,
) -> Days {
  claim every day: Int {
    result.has(day) == is_supported(histories, record, cutoff, day)
  }

  locked = locked_days(record)
  unreplaced = unreplaced_part(record.period, cutoff) else return locked

  // Narrowing the days by one target at a time would be quadratic in a record with many targets.
  lost = record.references.flat_map(target => lost_parts(histories, target, unreplaced, locked))
    + replaced_parts(record.period, cutoff, locked)
  Days.of(Days.of(lost).uncovered_parts(record.period))
}

// The parts of a period that aren't locked, and that the target's history doesn't have.
pub fn lost_parts<K: Key + Copy>(
  histories: Map<K, History>,
  target: K,
  period: Period,
  locked: Days,
) -> List<Period> {
  claim every day: Int {
    covers(result, day)
      == (period.has(day) and not locked.has(day) and not is_alive(histories, target, day))
  }

  history = histories.get(target) else return locked.uncovered_parts(period)
  parts_in_neither(history.days, locked, period)
}

// Those of these days that the key's history doesn't have. They're all within `period`.
internal fn missing_days<K: Key + Copy>(
  histories: Map<K, History>,
  key: K,
  days: Days,
  period: Period,
) -> Days {
  proved require every day: Int {
    if days.has(day) { period.has(day) }
  }

  claim every day: Int {
    result.has(day) == (days.has(day) and not is_alive(histories, key, day))
  }

  history = histories.get(key) else return days

  // A record may be split into many pieces, or be replaced before most of its target's many gaps.
  // Going by the shorter list keeps both from being quadratic.
  if days.periods.size <= history.days.periods.size {
    days.without(history.days)
  } else {
    days.intersection(Days.of(history.days.uncovered_parts(period)))
  }
}

// Takes days out of the histories until each one that's left has a version that's supported on it.
// A history is known here by its position in the map.
internal fn drop_unsupported_days<K: Key + Copy>(
  edit histories: Map<K, History>,
  records: [Record<K>],
  cutoffs: [Boundary],
) {
  proved require are_grouped(histories, records) and cutoffs.size == records.size
  proved require every key, history in histories { has_days_of(history, records, key) }
  claim are_final(histories, records, cutoffs)
  claim terminates

  unreplaced = unreplaced_parts(records, cutoffs)
  links = links_of(histories, records, unreplaced)
  locked = locked_by_history(histories, records)
  var schedule = links.schedule(records)
  while schedule.next() is some((at, due)) {
    // Each step either cuts a day or leaves less due.
    decreases (total_days(histories), schedule.due_count())
    invariant histories.keys() == (old histories).keys()
    invariant is_on_course(histories, schedule, records, cutoffs)

    spec key = histories.key_at(at)
    prove key == (old histories).key_at(at)
    doubtful = histories.value_at(at).days.intersection(due).without(locked[at])
    prove every day: Int {
      doubtful.has(day)
        == (due.has(day)
          and is_alive(histories, key, day)
          and not has_locked_version(records, key, day))
    }

    lost = unsupported_days(doubtful, links.versions[at], histories, records)
    prove lists_versions(links.versions[at].spans, records, unreplaced, key)
    prove every day: Int {
      lost.has(day) == (due.has(day) and is_unsupported(histories, records, cutoffs, key, day))
    }

    if lost.is_empty() { continue }
    affected = affected_by(lost, links.dependents[at], links.owners)
    prove lists_dependents(links.dependents[at].spans, records, unreplaced, key)
    prove every other in 0..histories.size {
      every day: Int {
        if lost.has(day) and relies_on(records, cutoffs, histories.key_at(other), key, day) {
          lists(affected, other, day)
        }
      }
    }

    shrink(edit histories, records, cutoffs, at, lost)
    schedule.mark_due(affected)
  }
}

fn unreplaced_parts<K: Key + Copy>(records: [Record<K>], cutoffs: [Boundary]) -> List<Period?> {
  proved require cutoffs.size == records.size
  claim are_unreplaced(result, records, cutoffs)

  List.filled_by(records.size, at => unreplaced_part(records[at].period, cutoffs[at]))
}

fn locked_by_history<K: Key + Copy>(
  histories: Map<K, History>,
  records: [Record<K>],
) -> List<Days> {
  proved require are_grouped(histories, records)
  claim result.size == histories.size and every at, days in result {
    every day: Int {
      days.has(day) == has_locked_version(records, histories.key_at(at), day)
    }
  }

  List.filled_by(histories.size, at => {
    locked_in_any(records, histories.key_at(at), histories.value_at(at))
  })
}

// The record is locked on that day, or has all of its targets.
spec fn is_sound<K: Key + Copy>(histories: Map<K, History>, record: Record<K>, day: Int) -> Bool {
  record.is_locked(day) or every target in record.references { is_alive(histories, target, day) }
}

// Those of these days on which none of the versions is sound.
fn unsupported_days<K: Key + Copy>(
  days: Days,
  versions: Timeline,
  histories: Map<K, History>,
  records: [Record<K>],
) -> Days {
  claim every day: Int {
    result.has(day)
      == (days.has(day) and not any at, record in records {
        versions.has(at, day) and is_sound(histories, record, day)
      })
  }

  sound =
    versions.meeting(days).flat_map(own => sound_parts(histories, records[own.at], own.period))
  days.without(Days.of(sound))
}

fn sound_parts<K: Key + Copy>(
  histories: Map<K, History>,
  record: Record<K>,
  period: Period,
) -> List<Period> {
  claim every day: Int {
    covers(result, day) == (period.has(day) and is_sound(histories, record, day))
  }

  locked = locked_days(record)
  lost = record.references.flat_map(target => lost_parts(histories, target, period, locked))
  Days.of(lost).uncovered_parts(period)
}

// The histories of the dependents that relied on a day that their target lost, and when they did.
fn affected_by(lost: Days, dependents: Timeline, owners: [Int]) -> List<Span> {
  claim every at, owner in owners {
    every day: Int {
      if lost.has(day) and dependents.has(at, day) { lists(result, owner, day) }
    }
  }

  dependents.meeting(lost).map(dependent => Span { ..dependent, at: owners[dependent.at] })
}

// Takes some unsupported days out of one history.
fn shrink<K: Key + Copy>(
  edit histories: Map<K, History>,
  records: [Record<K>],
  cutoffs: [Boundary],
  at: Int,
  lost: Days,
) {
  proved require are_grouped(histories, records)
    and has_all_possible_days(histories, records, cutoffs)
  proved require has_all_supported_days(histories, records, cutoffs) and 0 <= at < histories.size
  spec key = (old histories).key_at(at)
  proved require not lost.is_empty() and every day: Int {
    if lost.has(day) { is_unsupported(histories, records, cutoffs, key, day) }
  }

  claim are_grouped(histories, records) and has_all_possible_days(histories, records, cutoffs)
  claim histories.keys() == (old histories).keys()
  claim has_all_supported_days(histories, records, cutoffs)
  claim total_days(histories) < total_days(old histories)
  claim leaves_unsupported(old histories, histories, records, cutoffs, key, lost)

  days = histories.value_at(at).days.without(lost)
  prove lost.has(lost.periods[0].start) and not days.has(lost.periods[0].start)
  proof has_fewer_days(days, histories.value_at(at).days)
  histories.value_at(at).days = days
  proof after_shrinking(old histories, histories, records, cutoffs, key, lost)
}

// A day is only left unsupported if it was before and hasn't gone, or if it relied on one that has.
spec fn leaves_unsupported<K: Key + Copy>(
  before: Map<K, History>,
  after: Map<K, History>,
  records: [Record<K>],
  cutoffs: [Boundary],
  key: K,
  lost: Days,
) -> Bool {
  every other: K {
    every day: Int {
      if is_unsupported(after, records, cutoffs, other, day) {
        (is_unsupported(before, records, cutoffs, other, day)
            and not (other == key and lost.has(day)))
          or (lost.has(day) and relies_on(records, cutoffs, other, key, day))
      }
    }
  }
}

// Taking unsupported days from a history loses none that could be kept.
proof fn after_shrinking<K: Key + Copy>(
  before: Map<K, History>,
  after: Map<K, History>,
  records: [Record<K>],
  cutoffs: [Boundary],
  key: K,
  lost: Days,
) {
  require has_all_possible_days(before, records, cutoffs)
    and has_all_supported_days(before, records, cutoffs)
  require every day: Int {
    if lost.has(day) { not has_support(before, records, cutoffs, key, day) }
  }

  require every other: K {
    every day: Int {
      is_alive(after, other, day)
        == (is_alive(before, other, day) and not (other == key and lost.has(day)))
    }
  }

  claim has_all_possible_days(after, records, cutoffs)
    and has_all_supported_days(after, records, cutoffs)
  claim leaves_unsupported(before, after, records, cutoffs, key, lost)
}

// The keys that survive on a day can exist together, so the others are just those at risk.
pub proof fn at_risk_unless_alive<K: Key + Copy>(
  histories: Map<K, History>,
  records: [Record<K>],
  cutoffs: [Boundary],
  rules_for: pure fn(K) -> Rules,
  key: K,
  day: Int,
) {
  require are_final(histories, records, cutoffs) and are_cutoffs(cutoffs, records, rules_for)
  claim is_at_risk(records, rules_for, key, day)
    == (exists_on(records, key, day) and not is_alive(histories, key, day))

  prove every keys: List<K> {
    can_exist_together(records, rules_for, keys, day)
      == can_survive_together(records, cutoffs, keys, day)
  }

  alive = histories.keys().filter(own => is_alive(histories, own, day))
  prove every own: K { alive.has(own) == is_alive(histories, own, day) }
  prove can_exist_together(records, rules_for, alive, day)
}
