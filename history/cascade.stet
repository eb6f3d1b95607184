// Follows the knock-on effects of broken references. Cutting a department back to the life of its
// site cuts its assignments too, and references may run in a circle.

import ../calendar/days { Days, covers, has_fewer_days }
import ../calendar/period { Boundary, all_time }
import ./days_by_key { DaysByKey }
import ./links {
  Links, are_links, links_of, lists_dependents, lists_possible_days, lists_versions, possible_spans,
}
import ./records { History, Record, are_days_of, are_grouped, exists_on }
import ./support { is_supported, supported_parts }
import ./survival {
  after_shrinking, are_final, are_final_in_scope, has_all_possible_days, has_all_supported_days,
  is_in_scope, is_unsupported, leaves_unsupported, relies_on, total_days,
}
import ./timeline { Span, Timeline, lists }

// The days on which cuts are worked out. `only` has a set for each history.
pub type Scope = all_days | only(List<Days>)

pub spec fn Scope.has(self, at: Int, day: Int) -> Bool {
  match self {
    :all_days => all_time.has(day)
    :only(sets) => 0 <= at < sets.size and sets[at].has(day)
  }
}

// Those of these days that are in scope for the history at this position.
fn Scope.narrow(self, at: Int, take days: Days) -> Days {
  claim every day: Int { result.has(day) == ((old days).has(day) and @has(at, day)) }

  match self {
    :all_days => days
    :only(sets) => sets[at].intersection(days)
  }
}

// For each key, the days that survive the cuts for replaced days and broken references.
internal fn surviving_days<K: Key + Copy>(
  histories: Map<K, History>,
  records: [Record<K>],
  cutoffs: [Boundary],
) -> DaysByKey<K> {
  from histories
  proved require are_grouped(histories, records) and cutoffs.size == records.size
  proved require every key, history in histories { are_days_of(history.days, records, key) }
  claim are_final(result, records, cutoffs)
  claim terminates

  links = links_of(histories, records, possible_spans(records, cutoffs))
  days_left_by_cuts_in(:all_days, histories, records, cutoffs, links)
}

// Makes the cuts just on the days in scope. So each key is left those of them that survive, and
// all the other days that its versions cover. A key is known here by its position in `histories`.
internal fn days_left_by_cuts_in<K: Key + Copy>(
  scope: Scope,
  histories: Map<K, History>,
  records: [Record<K>],
  cutoffs: [Boundary],
  links: Links,
) -> DaysByKey<K> {
  from histories
  proved require are_grouped(histories, records)
  proved require if scope is :only(sets) { sets.size == histories.size }
  proved require every key, history in histories { are_days_of(history.days, records, key) }
  proved require are_links(links, histories, records)
    and lists_possible_days(links.spans, records, cutoffs)
  claim identical(result.histories, histories)
    and are_final_in_scope(result, records, cutoffs, scope)
  claim terminates

  var schedule = match scope {
    :all_days =>
      links.schedule(records, List.filled(histories.size, Days.of([all_time])), :targets_first)
    :only(sets) => links.schedule(records, sets, :targets_first)
  }

  // Memory peaks while the schedule is built, so these days are copied after that.
  var left = DaysByKey {
    histories,
    sets: List.filled_by(histories.size, at => histories.value_at(at).days),
  }

  while schedule.next() is some((at, due)) {
    // Each step either cuts a day or leaves less due.
    decreases (total_days(left), schedule.due_count())
    invariant identical(left.histories, histories)

    // No key has lost too much, and its other days in scope are supported or due.
    invariant has_all_possible_days(left, records, cutoffs)
      and has_all_supported_days(left, records, cutoffs)
    invariant schedule.due.size == histories.size and every other in 0..histories.size {
      every day: Int {
        if scope.has(other, day) and not schedule.is_due(other, day) {
          not is_unsupported(left, records, cutoffs, histories.key_at(other), day)
        }
      }
    }

    invariant every other: K {
      every day: Int {
        is_in_scope(scope, histories, other, day)
          or left.has(other, day) == exists_on(records, other, day)
      }
    }

    spec key = histories.key_at(at)
    doubtful = scope.narrow(at, left.sets[at].intersection(due))
    lost = unsupported_days(doubtful, links.versions[at], left, records, cutoffs)
    prove lists_versions(links.versions[at].spans, records, links.spans, key)
    prove every day: Int {
      lost.has(day)
        == (due.has(day)
          and scope.has(at, day)
          and is_unsupported(left, records, cutoffs, key, day))
    }

    if lost.is_empty() { continue }
    affected = affected_by(lost, links.dependents[at], links.owners)
    prove lists_dependents(links.dependents[at].spans, records, links.spans, key)
    prove every other in 0..histories.size {
      every day: Int {
        if lost.has(day) and relies_on(records, cutoffs, histories.key_at(other), key, day) {
          lists(affected, other, day)
        }
      }
    }

    shrink(edit left, records, cutoffs, at, lost)
    schedule.mark_due(affected)
  }

  left
}

// Those of these days on which none of the versions is supported.
fn unsupported_days<K: Key + Copy>(
  days: Days,
  versions: Timeline,
  left: DaysByKey<K>,
  records: [Record<K>],
  cutoffs: [Boundary],
) -> Days {
  proved require cutoffs.size == records.size
  claim every day: Int {
    result.has(day)
      == (days.has(day) and not any at, record in records {
        versions.has(at, day) and is_supported(left, record, cutoffs[at], day)
      })
  }

  spans = versions.meeting(days)
  supported = spans.flat_map(own => {
    supported_parts(left, records[own.at], cutoffs[own.at], own.period)
  })

  prove every day: Int {
    covers(supported, day) == any at, record in records {
      lists(spans, at, day) and is_supported(left, record, cutoffs[at], day)
    }
  }

  days.without(Days.of(supported))
}

// The histories of the dependents that relied on a day that their target lost, and when they did.
fn affected_by(lost: Days, dependents: Timeline, owners: [Int]) -> List<Span> {
  claim every at, owner in owners {
    every day: Int {
      if lost.has(day) and dependents.has(at, day) { lists(result, owner, day) }
    }
  }

  dependents.meeting(lost).map(dependent => Span { ..dependent, at: owners[dependent.at] })
}

// Takes some unsupported days from the key at this position.
fn shrink<K: Key + Copy>(
  edit left: DaysByKey<K>,
  records: [Record<K>],
  cutoffs: [Boundary],
  at: Int,
  lost: Days,
) {
  proved require has_all_possible_days(left, records, cutoffs)
  proved require has_all_supported_days(left, records, cutoffs) and 0 <= at < left.sets.size
  spec key = (old left).histories.key_at(at)
  proved require not lost.is_empty() and every day: Int {
    if lost.has(day) { is_unsupported(left, records, cutoffs, key, day) }
  }

  claim has_all_possible_days(left, records, cutoffs)
  claim identical(left.histories, (old left).histories)
  claim has_all_supported_days(left, records, cutoffs)
  claim total_days(left) < total_days(old left)
  claim leaves_unsupported(old left, left, records, cutoffs, key, lost)
  claim every other: K {
    every day: Int {
      left.has(other, day) == ((old left).has(other, day) and not (other == key and lost.has(day)))
    }
  }

  days = left.sets[at].without(lost)
  prove lost.has(lost.periods[0].start) and not days.has(lost.periods[0].start)
  proof has_fewer_days(days, left.sets[at])
  left.sets[at] = days
  proof after_shrinking(old left, left, records, cutoffs, key, lost)
}
