// Follows the knock-on effects of broken references. Cutting a department back to the life of its
// site cuts its assignments too, and references may run in a circle.

import ../calendar/days { Days, covers, has_fewer_days }
import ../calendar/period { Boundary, all_time }
import ./links {
  Links, are_links, links_of, lists_dependents, lists_possible_days, lists_versions, possible_spans,
}
import ./records { History, Record, are_grouped, exists_on, has_days_of, is_alive }
import ./support { is_supported, supported_parts }
import ./survival {
  after_shrinking, are_final, are_final_in_scope, has_all_possible_days, has_all_supported_days,
  is_in_scope, is_unsupported, leaves_unsupported, relies_on, total_days,
}
import ./timeline { Span, Timeline, lists }

// Takes days out of the histories until each one that's left has a version that's supported on it.
// A history is known here by its position in the map.
internal fn drop_unsupported_days<K: Key + Copy>(
  edit histories: Map<K, History>,
  records: [Record<K>],
  cutoffs: [Boundary],
) {
  proved require are_grouped(histories, records) and cutoffs.size == records.size
  proved require every key, history in histories { has_days_of(history, records, key) }
  claim are_final(histories, records, cutoffs)
  claim terminates

  links = links_of(histories, records, possible_spans(records, cutoffs))
  scopes = List.filled(histories.size, Days.of([all_time]))
  prove every key: K {
    every day: Int {
      if exists_on(records, key, day) { is_in_scope(scopes, histories, key, day) }
    }
  }

  drop_days_in_scope(edit histories, records, cutoffs, links, scopes)
}

// The same, for just the days that are in each history's scope.
internal fn drop_days_in_scope<K: Key + Copy>(
  edit histories: Map<K, History>,
  records: [Record<K>],
  cutoffs: [Boundary],
  links: Links,
  scopes: [Days],
) {
  proved require are_grouped(histories, records) and scopes.size == histories.size
  proved require every key, history in histories { has_days_of(history, records, key) }
  proved require are_links(links, histories, records)
    and lists_possible_days(links.spans, records, cutoffs)
  claim are_final_in_scope(old histories, histories, records, cutoffs, scopes)
  claim are_links(links, histories, records)
  claim terminates

  var schedule = links.schedule(records, scopes)
  while schedule.next() is some((at, due)) {
    // Each step either cuts a day or leaves less due.
    decreases (total_days(histories), schedule.due_count())
    invariant histories.keys() == (old histories).keys() and are_grouped(histories, records)

    // No history has lost too much, and its other days in scope are supported or due.
    invariant has_all_possible_days(histories, records, cutoffs)
      and has_all_supported_days(histories, records, cutoffs)
    invariant schedule.due.size == scopes.size and every other, scope in scopes {
      every day: Int {
        if scope.has(day) and not schedule.is_due(other, day) {
          not is_unsupported(histories, records, cutoffs, (old histories).key_at(other), day)
        }
      }
    }

    invariant every other: K {
      every day: Int {
        is_in_scope(scopes, old histories, other, day)
          or is_alive(histories, other, day) == exists_on(records, other, day)
      }
    }

    spec key = (old histories).key_at(at)
    prove key == histories.key_at(at)
    doubtful = histories.value_at(at).days.intersection(scopes[at].intersection(due))
    lost = unsupported_days(doubtful, links.versions[at], histories, records, cutoffs)
    prove lists_versions(links.versions[at].spans, records, links.spans, key)
    prove every day: Int {
      lost.has(day)
        == (due.has(day)
          and scopes[at].has(day)
          and is_unsupported(histories, records, cutoffs, key, day))
    }

    if lost.is_empty() { continue }
    affected = affected_by(lost, links.dependents[at], links.owners)
    prove lists_dependents(links.dependents[at].spans, records, links.spans, key)
    prove every other in 0..scopes.size {
      every day: Int {
        if lost.has(day) and relies_on(records, cutoffs, (old histories).key_at(other), key, day) {
          lists(affected, other, day)
        }
      }
    }

    shrink(edit histories, records, cutoffs, at, lost)
    schedule.mark_due(affected)
  }
}

// Those of these days on which none of the versions is supported.
fn unsupported_days<K: Key + Copy>(
  days: Days,
  versions: Timeline,
  histories: Map<K, History>,
  records: [Record<K>],
  cutoffs: [Boundary],
) -> Days {
  proved require cutoffs.size == records.size
  claim every day: Int {
    result.has(day)
      == (days.has(day) and not any at, record in records {
        versions.has(at, day) and is_supported(histories, record, cutoffs[at], day)
      })
  }

  spans = versions.meeting(days)
  supported = spans.flat_map(own => {
    supported_parts(histories, records[own.at], cutoffs[own.at], own.period)
  })

  prove every day: Int {
    covers(supported, day) == any at, record in records {
      lists(spans, at, day) and is_supported(histories, record, cutoffs[at], day)
    }
  }

  days.without(Days.of(supported))
}

// The histories of the dependents that relied on a day that their target lost, and when they did.
fn affected_by(lost: Days, dependents: Timeline, owners: [Int]) -> List<Span> {
  claim every at, owner in owners {
    every day: Int {
      if lost.has(day) and dependents.has(at, day) { lists(result, owner, day) }
    }
  }

  dependents.meeting(lost).map(dependent => Span { ..dependent, at: owners[dependent.at] })
}

// Takes some unsupported days out of one history.
fn shrink<K: Key + Copy>(
  edit histories: Map<K, History>,
  records: [Record<K>],
  cutoffs: [Boundary],
  at: Int,
  lost: Days,
) {
  proved require are_grouped(histories, records)
    and has_all_possible_days(histories, records, cutoffs)
  proved require has_all_supported_days(histories, records, cutoffs) and 0 <= at < histories.size
  spec key = (old histories).key_at(at)
  proved require not lost.is_empty() and every day: Int {
    if lost.has(day) { is_unsupported(histories, records, cutoffs, key, day) }
  }

  claim are_grouped(histories, records) and has_all_possible_days(histories, records, cutoffs)
  claim histories.keys() == (old histories).keys()
  claim has_all_supported_days(histories, records, cutoffs)
  claim total_days(histories) < total_days(old histories)
  claim leaves_unsupported(old histories, histories, records, cutoffs, key, lost)
  claim every other: K {
    every day: Int {
      is_alive(histories, other, day)
        == (is_alive(old histories, other, day) and not (other == key and lost.has(day)))
    }
  }

  days = histories.value_at(at).days.without(lost)
  prove lost.has(lost.periods[0].start) and not days.has(lost.periods[0].start)
  proof has_fewer_days(days, histories.value_at(at).days)
  histories.value_at(at).days = days
  proof after_shrinking(old histories, histories, records, cutoffs, key, lost)
}
