// Follows the knock-on effects of broken references. Cutting a department back to the life of its
// site cuts its assignments too, and references may run in a circle.

import ../calendar/days { Days, covers, has_fewer_days, parts_in_neither }
import ../calendar/period { Boundary, Period }
import ./meaning { can_exist_together, is_at_risk }
import ./records {
  History, Record, Rules, are_grouped, are_versions_of, exists_on, has_days_of, is_alive,
  locked_days,
}
import ./replacement { are_cutoffs, replaced_parts, unreplaced_part }
import ./schedule { Schedule }

// The history at position `at` has this version, with this period, which refers to some target.
pub data Dependent { at: Int, version: Size, period: Period }

// The record is valid on that day. It's locked, or isn't yet replaced and has all of its targets.
pub spec fn is_supported<K: Key + Copy>(
  histories: Map<K, History>,
  record: Record<K>,
  cutoff: Int,
  day: Int,
) -> Bool {
  record.period.has(day)
    and (record.is_locked(day)
      or (day < cutoff and every target in record.references { is_alive(histories, target, day) }))
}

spec fn has_support<K: Key + Copy>(
  histories: Map<K, History>,
  records: [Record<K>],
  cutoffs: [Boundary],
  key: K,
  day: Int,
) -> Bool {
  cutoffs.size == records.size and any at, record in records {
    record.key == key and is_supported(histories, record, cutoffs[at], day)
  }
}

// The key's history has just the days on which one of its versions is supported.
spec fn is_settled<K: Key + Copy>(
  histories: Map<K, History>,
  records: [Record<K>],
  cutoffs: [Boundary],
  key: K,
) -> Bool {
  every day: Int {
    is_alive(histories, key, day) == has_support(histories, records, cutoffs, key, day)
  }
}

// Some version of the source refers to the target on one of these days.
spec fn relies_on<K: Key + Copy>(records: [Record<K>], source: K, target: K, days: Days) -> Bool {
  any record in records {
    record.key == source and record.references.has(target) and days.meets(record.period)
  }
}

pub spec fn lists_dependents<K: Key + Copy>(
  dependents: [List<Dependent>],
  histories: Map<K, History>,
  records: [Record<K>],
) -> Bool {
  dependents.size == histories.size and every target, own in dependents {
    every version, record in records {
      if record.references.has(histories.key_at(target)) {
        histories.position(record.key) is some(at)
          and own.has(Dependent { at, version, period: record.period })
      }
    }
  }
}

// Each of these versions does refer to the key.
pub spec fn all_refer_to<K: Key + Copy>(
  dependents: [Dependent],
  records: [Record<K>],
  key: K,
) -> Bool {
  every dependent in dependents {
    dependent.version < records.size and records[dependent.version].references.has(key)
  }
}

// This is `can_exist_together`, in terms of the cutoffs.
pub spec fn can_survive_together<K: Key + Copy>(
  records: [Record<K>],
  cutoffs: [Boundary],
  keys: [K],
  day: Int,
) -> Bool {
  cutoffs.size == records.size and every key in keys {
    any at, record in records {
      record.key == key
        and record.period.has(day)
        and (record.is_locked(day)
          or (day < cutoffs[at] and every target in record.references { keys.has(target) }))
    }
  }
}

// No history has lost a day that it could have kept.
spec fn has_all_possible_days<K: Key + Copy>(
  histories: Map<K, History>,
  records: [Record<K>],
  cutoffs: [Boundary],
) -> Bool {
  every keys: List<K> {
    every day: Int {
      if can_survive_together(records, cutoffs, keys, day) {
        every key in keys { is_alive(histories, key, day) }
      }
    }
  }
}

// No history lacks a day on which one of its versions is supported, so settling one adds no day.
spec fn has_all_supported_days<K: Key + Copy>(
  histories: Map<K, History>,
  records: [Record<K>],
  cutoffs: [Boundary],
) -> Bool {
  every key: K {
    every day: Int {
      if has_support(histories, records, cutoffs, key, day) { is_alive(histories, key, day) }
    }
  }
}

// What holds between any two steps. No history has lost too much, and each is settled or due.
spec fn is_on_course<K: Key + Copy>(
  histories: Map<K, History>,
  is_due: [Bool],
  records: [Record<K>],
  cutoffs: [Boundary],
  dependents: [List<Dependent>],
) -> Bool {
  are_grouped(histories, records)
    and has_all_possible_days(histories, records, cutoffs)
    and has_all_supported_days(histories, records, cutoffs)
    and lists_dependents(dependents, histories, records)
    and is_due.size == histories.size
    and every at in 0..histories.size {
      is_due[at] or is_settled(histories, records, cutoffs, histories.key_at(at))
    }
}

// The histories have just the days that survive the cuts for replaced days and broken references.
pub spec fn are_final<K: Key + Copy>(
  histories: Map<K, History>,
  records: [Record<K>],
  cutoffs: [Boundary],
) -> Bool {
  cutoffs.size == records.size
    and are_grouped(histories, records)
    and has_all_possible_days(histories, records, cutoffs)
    and every key, _ in histories { is_settled(histories, records, cutoffs, key) }
}

spec fn total_days<K: Key + Copy>(histories: Map<K, History>) -> Int {
  claim result >= 0

  histories.values().sum(history => history.days.count())
}

// The days of a record that are locked, or on which it isn't yet replaced and has all its targets.
pub fn supported_days<K: Key + Copy>(
  histories: Map<K, History>,
  record: Record<K>,
  cutoff: Boundary,
) -> Days {
  claim every day: Int {
    result.has(day) == is_supported(histories, record, cutoff, day)
  }

  locked = locked_days(record)
  unreplaced = unreplaced_part(record.period, cutoff) else return locked

  // Narrowing the days by one target at a time would be quadratic in a record with many targets.
  lost = record.references.flat_map(target => lost_parts(histories, target, unreplaced, locked))
    + replaced_parts(record.period, cutoff, locked)
  Days.of(Days.of(lost).uncovered_parts(record.period))
}

// The parts of a period that aren't locked, and that the target's history doesn't have.
pub fn lost_parts<K: Key + Copy>(
  histories: Map<K, History>,
  target: K,
  period: Period,
  locked: Days,
) -> List<Period> {
  claim every day: Int {
    covers(result, day)
      == (period.has(day) and not locked.has(day) and not is_alive(histories, target, day))
  }

  history = histories.get(target) else return locked.uncovered_parts(period)
  parts_in_neither(history.days, locked, period)
}

// Those of these days that the key's history doesn't have. They're all within `period`.
internal fn missing_days<K: Key + Copy>(
  histories: Map<K, History>,
  key: K,
  days: Days,
  period: Period,
) -> Days {
  proved require every day: Int {
    if days.has(day) { period.has(day) }
  }

  claim every day: Int {
    result.has(day) == (days.has(day) and not is_alive(histories, key, day))
  }

  history = histories.get(key) else return days

  // A record may be split into many pieces, or be replaced before most of its target's many gaps.
  // Going by the shorter list keeps both from being quadratic.
  if days.periods.size <= history.days.periods.size {
    days.without(history.days)
  } else {
    days.intersection(Days.of(history.days.uncovered_parts(period)))
  }
}

// Takes days out of the histories until each one that's left has a version that's supported on it.
// A history is known here by its position in the map.
internal fn drop_unsupported_days<K: Key + Copy>(
  edit histories: Map<K, History>,
  records: [Record<K>],
  cutoffs: [Boundary],
) {
  proved require are_grouped(histories, records) and cutoffs.size == records.size
  proved require every key, history in histories { has_days_of(history, records, key) }
  claim are_final(histories, records, cutoffs)
  claim terminates

  dependents = dependents_of(histories, records)
  var schedule = schedule_for(histories, records, dependents)
  while schedule.next() is some(at) {
    // Each step either cuts a day or leaves less due.
    decreases (total_days(histories), schedule.due_count())
    invariant is_on_course(histories, schedule.is_due, records, cutoffs, dependents)

    lost = shrink(edit histories, records, cutoffs, at) else continue
    schedule.mark_due(affected_by(lost, dependents[at]))
  }
}

pub fn schedule_for<K: Key + Copy>(
  histories: Map<K, History>,
  records: [Record<K>],
  dependents: [List<Dependent>],
) -> Schedule {
  claim result.is_due == List.filled(dependents.size, true)

  costs = List.filled_by(histories.size, at => {
    cost_of_settling(histories.value_at(at), records, dependents[at])
  })

  Schedule(dependents.map(own => own.map(dependent => dependent.at)), costs)
}

// Roughly how many steps it takes to work out this history again, and pass on what changed.
fn cost_of_settling<K>(history: History, records: [Record<K>], dependents: [Dependent]) -> Size {
  history.versions.sum(at => 1 + records[at].references.size + records[at].locks.size)
    + dependents.size
}

// The positions of the dependents that were valid on a day that their target lost.
fn affected_by(lost: Days, dependents: [Dependent]) -> List<Int> {
  claim every dependent in dependents {
    if lost.meets(dependent.period) { result.has(dependent.at) }
  }

  dependents.filter(dependent => lost.meets(dependent.period)).map(dependent => dependent.at)
}

// For each history, the versions that refer to it.
pub fn dependents_of<K: Key + Copy>(
  histories: Map<K, History>,
  records: [Record<K>],
) -> List<List<Dependent>> {
  claim lists_dependents(result, histories, records)
  claim every at, own in result { all_refer_to(own, records, histories.key_at(at)) }

  var dependents = List.filled(histories.size, List<Dependent>())
  for version, record in records {
    source = histories.position(record.key) else panic("every record has a history")
    dependent = Dependent { at: source, version, period: record.period }
    for done, target in record.references {
      invariant every at, own in dependents {
        if record.references[..done].has(histories.key_at(at)) { own.has(dependent) }
      }

      if histories.position(target) is some(at) { dependents[at].push(dependent) }
    }
  }

  dependents
}

// Cuts one history down to its versions' supported days, and returns those that it lost, if any.
fn shrink<K: Key + Copy>(
  edit histories: Map<K, History>,
  records: [Record<K>],
  cutoffs: [Boundary],
  at: Int,
) -> Days? {
  proved require cutoffs.size == records.size
  proved require are_grouped(histories, records)
    and has_all_possible_days(histories, records, cutoffs)
  proved require has_all_supported_days(histories, records, cutoffs) and 0 <= at < histories.size
  spec key = (old histories).key_at(at)
  claim are_grouped(histories, records) and has_all_possible_days(histories, records, cutoffs)
  claim histories.keys() == (old histories).keys()
  claim has_all_supported_days(histories, records, cutoffs)
  claim total_days(histories) + Int(result is not none) <= total_days(old histories)
  claim every other: K {
    if (other == key or is_settled(old histories, records, cutoffs, other))
        and not (result is some(lost) and relies_on(records, other, key, lost)) {
      is_settled(histories, records, cutoffs, other)
    }
  }

  history = histories.value_at(at)
  days = Days.union(
    history.versions.map(version => supported_days(histories, records[version], cutoffs[version]))
  )
  prove are_versions_of(history.versions, records, key)

  // These are just the days that the key has support for.
  prove every day: Int {
    days.has(day) == has_support(histories, records, cutoffs, key, day)
  }

  if days == history.days { return none }

  lost = history.days.without(days)
  proof has_fewer_days(days, history.days)
  histories.value_at(at).days = days
  proof after_shrinking(old histories, histories, records, cutoffs, key, lost)
  lost
}

// Cutting a history down to its supported days loses none that could be kept, and can only
// unsettle the histories that relied on the lost ones.
proof fn after_shrinking<K: Key + Copy>(
  before: Map<K, History>,
  after: Map<K, History>,
  records: [Record<K>],
  cutoffs: [Boundary],
  key: K,
  lost: Days,
) {
  require has_all_possible_days(before, records, cutoffs)
    and has_all_supported_days(before, records, cutoffs)
  require every day: Int {
    is_alive(after, key, day) == has_support(before, records, cutoffs, key, day)
  }

  require every day: Int {
    lost.has(day) == (is_alive(before, key, day) and not is_alive(after, key, day))
  }

  require every other: K {
    other == key or every day: Int { is_alive(after, other, day) == is_alive(before, other, day) }
  }

  claim has_all_possible_days(after, records, cutoffs)
    and has_all_supported_days(after, records, cutoffs)
  claim every other: K {
    if (other == key or is_settled(before, records, cutoffs, other))
        and not relies_on(records, other, key, lost) {
      is_settled(after, records, cutoffs, other)
    }
  }
}

// The keys that survive on a day can exist together, so the others are just those at risk.
pub proof fn at_risk_unless_alive<K: Key + Copy>(
  histories: Map<K, History>,
  records: [Record<K>],
  cutoffs: [Boundary],
  rules_for: pure fn(K) -> Rules,
  key: K,
  day: Int,
) {
  require are_final(histories, records, cutoffs) and are_cutoffs(cutoffs, records, rules_for)
  claim is_at_risk(records, rules_for, key, day)
    == (exists_on(records, key, day) and not is_alive(histories, key, day))

  prove every keys: List<K> {
    can_exist_together(records, rules_for, keys, day)
      == can_survive_together(records, cutoffs, keys, day)
  }

  alive = histories.keys().filter(own => is_alive(histories, own, day))
  prove every own: K { alive.has(own) == is_alive(histories, own, day) }
  prove can_exist_together(records, rules_for, alive, day)
}
