// Follows the knock-on effects of broken references. Cutting a department back to the life of its
// site cuts its assignments too, and references may run in a circle.

import ../calendar/days { Days, covers, has_fewer_days, parts_in_neither }
import ../calendar/period { Boundary, Period, all_time }
import ./links { Links, are_links, links_of, lists_dependents, lists_versions, spans_of }
import ./records { History, Record, are_grouped, exists_on, has_days_of, is_alive, locked_days }
import ./replacement { replaced_bounds, replaced_parts, unreplaced_part }
import ./schedule { Schedule }
import ./timeline { Span, Timeline, lists }

// The record is valid on that day. It's locked, or isn't yet replaced and has all of its targets.
pub spec fn is_supported<K: Key + Copy>(
  histories: Map<K, History>,
  record: Record<K>,
  cutoff: Int,
  day: Int,
) -> Bool {
  record.period.has(day)
    and (record.is_locked(day)
      or (day < cutoff and every target in record.references { is_alive(histories, target, day) }))
}

spec fn has_support<K: Key + Copy>(
  histories: Map<K, History>,
  records: [Record<K>],
  cutoffs: [Boundary],
  key: K,
  day: Int,
) -> Bool {
  cutoffs.size == records.size and any at, record in records {
    record.key == key and is_supported(histories, record, cutoffs[at], day)
  }
}

// The key's history has just the days on which one of its versions is supported.
spec fn is_settled<K: Key + Copy>(
  histories: Map<K, History>,
  records: [Record<K>],
  cutoffs: [Boundary],
  key: K,
) -> Bool {
  every day: Int {
    is_alive(histories, key, day) == has_support(histories, records, cutoffs, key, day)
  }
}

// Some version of the source that isn't yet replaced refers to the target on that day.
spec fn relies_on<K: Key + Copy>(
  records: [Record<K>],
  cutoffs: [Boundary],
  source: K,
  target: K,
  day: Int,
) -> Bool {
  cutoffs.size == records.size and any at, record in records {
    record.key == source
      and record.references.has(target)
      and record.period.has(day)
      and day < cutoffs[at]
  }
}

// The spans have each of a record's days that's locked or isn't replaced.
pub spec fn lists_possible_days<K: Key + Copy>(
  spans: [Span],
  records: [Record<K>],
  cutoffs: [Boundary],
) -> Bool {
  cutoffs.size == records.size and every at, record in records {
    every day: Int {
      if record.period.has(day) and (day < cutoffs[at] or record.is_locked(day)) {
        lists(spans, at, day)
      }
    }
  }
}

// `scopes` has, for each history, the days that are to be worked out.
pub spec fn is_in_scope<K: Key + Copy>(
  scopes: [Days],
  histories: Map<K, History>,
  key: K,
  day: Int,
) -> Bool {
  histories.position(key) is some(at) and at < scopes.size and scopes[at].has(day)
}

// This is `can_exist_together`, in terms of the cutoffs.
pub spec fn can_survive_together<K: Key + Copy>(
  records: [Record<K>],
  cutoffs: [Boundary],
  keys: [K],
  day: Int,
) -> Bool {
  cutoffs.size == records.size and every key in keys {
    any at, record in records {
      record.key == key
        and record.period.has(day)
        and (record.is_locked(day)
          or (day < cutoffs[at] and every target in record.references { keys.has(target) }))
    }
  }
}

// No history has lost a day that it could have kept.
spec fn has_all_possible_days<K: Key + Copy>(
  histories: Map<K, History>,
  records: [Record<K>],
  cutoffs: [Boundary],
) -> Bool {
  every keys: List<K> {
    every day: Int {
      if can_survive_together(records, cutoffs, keys, day) {
        every key in keys { is_alive(histories, key, day) }
      }
    }
  }
}

// No history lacks a day on which one of its versions is supported, so settling one adds no day.
spec fn has_all_supported_days<K: Key + Copy>(
  histories: Map<K, History>,
  records: [Record<K>],
  cutoffs: [Boundary],
) -> Bool {
  every key: K {
    every day: Int {
      if has_support(histories, records, cutoffs, key, day) { is_alive(histories, key, day) }
    }
  }
}

spec fn is_unsupported<K: Key + Copy>(
  histories: Map<K, History>,
  records: [Record<K>],
  cutoffs: [Boundary],
  key: K,
  day: Int,
) -> Bool {
  is_alive(histories, key, day) and not has_support(histories, records, cutoffs, key, day)
}

// The histories have just the days that survive the cuts for replaced days and broken references.
pub spec fn are_final<K: Key + Copy>(
  histories: Map<K, History>,
  records: [Record<K>],
  cutoffs: [Boundary],
) -> Bool {
  cutoffs.size == records.size
    and are_grouped(histories, records)
    and has_all_possible_days(histories, records, cutoffs)
    and every key, _ in histories { is_settled(histories, records, cutoffs, key) }
}

// The same is true of the days that are in scope, and the others are as they were.
pub spec fn are_final_in_scope<K: Key + Copy>(
  before: Map<K, History>,
  after: Map<K, History>,
  records: [Record<K>],
  cutoffs: [Boundary],
  scopes: [Days],
) -> Bool {
  are_grouped(after, records)
    and has_all_possible_days(after, records, cutoffs)
    and has_all_supported_days(after, records, cutoffs)
    and every key: K {
      every day: Int {
        if is_in_scope(scopes, before, key, day) {
          not is_unsupported(after, records, cutoffs, key, day)
        } else {
          is_alive(after, key, day) == exists_on(records, key, day)
        }
      }
    }
}

spec fn total_days<K: Key + Copy>(histories: Map<K, History>) -> Int {
  claim result >= 0

  histories.values().sum(history => history.days.count())
}

// The days of a record that are locked, or on which it isn't yet replaced and has all its targets.
pub fn supported_days<K: Key + Copy>(
  histories: Map<K, History>,
  record: Record<K>,
  cutoff: Boundary,
) -> Days {
  claim every day: Int {
    result.has(day) == is_supported(histories, record, cutoff, day)
  }

  Days.of(supported_parts(histories, record, cutoff, record.period))
}

// Those of them that are within a period.
fn supported_parts<K: Key + Copy>(
  histories: Map<K, History>,
  record: Record<K>,
  cutoff: Boundary,
  within: Period,
) -> List<Period> {
  claim every day: Int {
    covers(result, day) == (within.has(day) and is_supported(histories, record, cutoff, day))
  }

  period = record.period.overlap(within) else return []
  locked = locked_days(record)
  unreplaced = unreplaced_part(period, cutoff) else return locked.covered_parts(period)

  // Narrowing the days by one target at a time would be quadratic in a record with many targets.
  lost = record.references.flat_map(target => lost_parts(histories, target, unreplaced, locked))
    + replaced_parts(period, cutoff, locked)
  Days.of(lost).uncovered_parts(period)
}

// The parts of a period that aren't locked, and that the target's history doesn't have.
pub fn lost_parts<K: Key + Copy>(
  histories: Map<K, History>,
  target: K,
  period: Period,
  locked: Days,
) -> List<Period> {
  claim every day: Int {
    covers(result, day)
      == (period.has(day) and not locked.has(day) and not is_alive(histories, target, day))
  }

  history = histories.get(target) else return locked.uncovered_parts(period)
  parts_in_neither(history.days, locked, period)
}

// Those of these days that the key's history doesn't have. They're all within `period`.
internal fn missing_days<K: Key + Copy>(
  histories: Map<K, History>,
  key: K,
  days: Days,
  period: Period,
) -> Days {
  proved require every day: Int {
    if days.has(day) { period.has(day) }
  }

  claim every day: Int {
    result.has(day) == (days.has(day) and not is_alive(histories, key, day))
  }

  history = histories.get(key) else return days

  // A record may be split into many pieces, or be replaced before most of its target's many gaps.
  // Going by the shorter list keeps both from being quadratic.
  if days.periods.size <= history.days.periods.size {
    days.without(history.days)
  } else {
    days.intersection(Days.of(history.days.uncovered_parts(period)))
  }
}

// Takes days out of the histories until each one that's left has a version that's supported on it.
// A history is known here by its position in the map.
internal fn drop_unsupported_days<K: Key + Copy>(
  edit histories: Map<K, History>,
  records: [Record<K>],
  cutoffs: [Boundary],
) {
  proved require are_grouped(histories, records) and cutoffs.size == records.size
  proved require every key, history in histories { has_days_of(history, records, key) }
  claim are_final(histories, records, cutoffs)
  claim terminates

  links = links_of(histories, records, possible_spans(records, cutoffs))
  scopes = List.filled(histories.size, Days.of([all_time]))
  prove every key: K {
    every day: Int {
      if exists_on(records, key, day) { is_in_scope(scopes, histories, key, day) }
    }
  }

  drop_days_in_scope(edit histories, records, cutoffs, links, scopes)
}

// The same, for just the days that are in each history's scope.
internal fn drop_days_in_scope<K: Key + Copy>(
  edit histories: Map<K, History>,
  records: [Record<K>],
  cutoffs: [Boundary],
  links: Links,
  scopes: [Days],
) {
  proved require are_grouped(histories, records) and scopes.size == histories.size
  proved require every key, history in histories { has_days_of(history, records, key) }
  proved require are_links(links, histories, records)
    and lists_possible_days(links.spans, records, cutoffs)
  claim are_final_in_scope(old histories, histories, records, cutoffs, scopes)
  claim are_links(links, histories, records)
  claim terminates

  var schedule = links.schedule(records, scopes)
  while schedule.next() is some((at, due)) {
    // Each step either cuts a day or leaves less due.
    decreases (total_days(histories), schedule.due_count())
    invariant histories.keys() == (old histories).keys() and are_grouped(histories, records)

    // No history has lost too much, and its other days in scope are supported or due.
    invariant has_all_possible_days(histories, records, cutoffs)
      and has_all_supported_days(histories, records, cutoffs)
    invariant schedule.due.size == scopes.size and every other, scope in scopes {
      every day: Int {
        if scope.has(day) and not schedule.is_due(other, day) {
          not is_unsupported(histories, records, cutoffs, (old histories).key_at(other), day)
        }
      }
    }

    invariant every other: K {
      every day: Int {
        is_in_scope(scopes, old histories, other, day)
          or is_alive(histories, other, day) == exists_on(records, other, day)
      }
    }

    spec key = (old histories).key_at(at)
    prove key == histories.key_at(at)
    doubtful = histories.value_at(at).days.intersection(scopes[at].intersection(due))
    lost = unsupported_days(doubtful, links.versions[at], histories, records, cutoffs)
    prove lists_versions(links.versions[at].spans, records, links.spans, key)
    prove every day: Int {
      lost.has(day)
        == (due.has(day)
          and scopes[at].has(day)
          and is_unsupported(histories, records, cutoffs, key, day))
    }

    if lost.is_empty() { continue }
    affected = affected_by(lost, links.dependents[at], links.owners)
    prove lists_dependents(links.dependents[at].spans, records, links.spans, key)
    prove every other in 0..scopes.size {
      every day: Int {
        if lost.has(day) and relies_on(records, cutoffs, (old histories).key_at(other), key, day) {
          lists(affected, other, day)
        }
      }
    }

    shrink(edit histories, records, cutoffs, at, lost)
    schedule.mark_due(affected)
  }
}

// When each record could be supported. One that was never closed is so left out of most later days.
internal fn possible_spans<K: Key + Copy>(records: [Record<K>], cutoffs: [Boundary]) -> List<Span> {
  proved require cutoffs.size == records.size
  claim lists_possible_days(result, records, cutoffs)

  unreplaced = List.filled_by(records.size, at => unreplaced_part(records[at].period, cutoffs[at]))
  locked = List.filled_by(records.size, at => {
    replaced_bounds(records[at].period, cutoffs[at], locked_days(records[at]))
  })

  spans_of(unreplaced) + spans_of(locked)
}

// Those of these days on which none of the versions is supported.
fn unsupported_days<K: Key + Copy>(
  days: Days,
  versions: Timeline,
  histories: Map<K, History>,
  records: [Record<K>],
  cutoffs: [Boundary],
) -> Days {
  proved require cutoffs.size == records.size
  claim every day: Int {
    result.has(day)
      == (days.has(day) and not any at, record in records {
        versions.has(at, day) and is_supported(histories, record, cutoffs[at], day)
      })
  }

  spans = versions.meeting(days)
  supported = spans.flat_map(own => {
    supported_parts(histories, records[own.at], cutoffs[own.at], own.period)
  })

  prove every day: Int {
    covers(supported, day) == any at, record in records {
      lists(spans, at, day) and is_supported(histories, record, cutoffs[at], day)
    }
  }

  days.without(Days.of(supported))
}

// The histories of the dependents that relied on a day that their target lost, and when they did.
fn affected_by(lost: Days, dependents: Timeline, owners: [Int]) -> List<Span> {
  claim every at, owner in owners {
    every day: Int {
      if lost.has(day) and dependents.has(at, day) { lists(result, owner, day) }
    }
  }

  dependents.meeting(lost).map(dependent => Span { ..dependent, at: owners[dependent.at] })
}

// Takes some unsupported days out of one history.
fn shrink<K: Key + Copy>(
  edit histories: Map<K, History>,
  records: [Record<K>],
  cutoffs: [Boundary],
  at: Int,
  lost: Days,
) {
  proved require are_grouped(histories, records)
    and has_all_possible_days(histories, records, cutoffs)
  proved require has_all_supported_days(histories, records, cutoffs) and 0 <= at < histories.size
  spec key = (old histories).key_at(at)
  proved require not lost.is_empty() and every day: Int {
    if lost.has(day) { is_unsupported(histories, records, cutoffs, key, day) }
  }

  claim are_grouped(histories, records) and has_all_possible_days(histories, records, cutoffs)
  claim histories.keys() == (old histories).keys()
  claim has_all_supported_days(histories, records, cutoffs)
  claim total_days(histories) < total_days(old histories)
  claim leaves_unsupported(old histories, histories, records, cutoffs, key, lost)
  claim every other: K {
    every day: Int {
      is_alive(histories, other, day)
        == (is_alive(old histories, other, day) and not (other == key and lost.has(day)))
    }
  }

  days = histories.value_at(at).days.without(lost)
  prove lost.has(lost.periods[0].start) and not days.has(lost.periods[0].start)
  proof has_fewer_days(days, histories.value_at(at).days)
  histories.value_at(at).days = days
  proof after_shrinking(old histories, histories, records, cutoffs, key, lost)
}

// A day is only left unsupported if it was before and hasn't gone, or if it relied on one that has.
spec fn leaves_unsupported<K: Key + Copy>(
  before: Map<K, History>,
  after: Map<K, History>,
  records: [Record<K>],
  cutoffs: [Boundary],
  key: K,
  lost: Days,
) -> Bool {
  every other: K {
    every day: Int {
      if is_unsupported(after, records, cutoffs, other, day) {
        (is_unsupported(before, records, cutoffs, other, day)
            and not (other == key and lost.has(day)))
          or (lost.has(day) and relies_on(records, cutoffs, other, key, day))
      }
    }
  }
}

// Taking unsupported days from a history loses none that could be kept.
proof fn after_shrinking<K: Key + Copy>(
  before: Map<K, History>,
  after: Map<K, History>,
  records: [Record<K>],
  cutoffs: [Boundary],
  key: K,
  lost: Days,
) {
  require has_all_possible_days(before, records, cutoffs)
    and has_all_supported_days(before, records, cutoffs)
  require every day: Int {
    if lost.has(day) { not has_support(before, records, cutoffs, key, day) }
  }

  require every other: K {
    every day: Int {
      is_alive(after, other, day)
        == (is_alive(before, other, day) and not (other == key and lost.has(day)))
    }
  }

  claim has_all_possible_days(after, records, cutoffs)
    and has_all_supported_days(after, records, cutoffs)
  claim leaves_unsupported(before, after, records, cutoffs, key, lost)
}
