// Works out when keys are at risk, but only on the days that a locked day could need. On others,
// the cuts may be many, and holds would often undo them all.

import ../calendar/days { Days, has_fewer_days, total_missing }
import ../calendar/period { Boundary, all_time }
import ./cascade { Scope, days_left_by_cuts_in }
import ./days_by_key { DaysByKey }
import ./links { Links, are_links, lists_possible_days, lists_versions, spans_of, wanted_by }
import ./meaning { can_exist_together, is_at_risk }
import ./records {
  History, Record, Rules, are_days_of, are_grouped, exists_on, has_locked_version, locked_days,
  locked_in_any,
}
import ./replacement { are_cutoffs }
import ./survival { are_final_in_scope, can_survive_together, is_in_scope }
import ./timeline { Span, lists }

// `at_risk` has only days at risk, and none of those is locked. It has each one that a record
// refers to while it's locked, or while it's listed in `spans` and its own key has the day there.
pub spec fn has_needed_days_at_risk<K: Key + Copy>(
  at_risk: DaysByKey<K>,
  records: [Record<K>],
  spans: [Span],
  rules_for: pure fn(K) -> Rules,
) -> Bool {
  (every key: K {
    every day: Int {
      if at_risk.has(key, day) {
        is_at_risk(records, rules_for, key, day) and not has_locked_version(records, key, day)
      }
    }
  })
    and every at, record in records {
      every target in record.references {
        every day: Int {
          if (record.is_locked(day) or (lists(spans, at, day) and at_risk.has(record.key, day)))
              and is_at_risk(records, rules_for, target, day) {
            at_risk.has(target, day)
          }
        }
      }
    }
}

// For each key, days on which it's at risk. They include all that could be held.
internal fn days_at_risk<K: Key + Copy>(
  histories: Map<K, History>,
  records: [Record<K>],
  cutoffs: [Boundary],
  links: Links,
  rules_for: pure fn(K) -> Rules,
) -> DaysByKey<K> {
  from histories
  proved require are_grouped(histories, records) and are_cutoffs(cutoffs, records, rules_for)
  proved require every key, history in histories { are_days_of(history.days, records, key) }
  proved require are_links(links, histories, records)
    and lists_possible_days(links.spans, records, cutoffs)
  claim identical(result.histories, histories)
  claim has_needed_days_at_risk(result, records, links.spans, rules_for)

  scope = Scope.only(reached_days(histories, records, links))
  left = days_left_by_cuts_in(scope, histories, records, cutoffs, links)
  lost = List.filled_by(histories.size, at => histories.value_at(at).days.without(left.sets[at]))
  at_risk = DaysByKey { histories, sets: lost }
  proof scope_is_enough(left, at_risk, records, cutoffs, links.spans, scope, rules_for)
  at_risk
}

// Each key that's referred to by a locked day, or by a day in scope, is itself locked or in scope.
spec fn is_closed<K: Key + Copy>(
  scope: Scope,
  histories: Map<K, History>,
  records: [Record<K>],
  spans: [Span],
) -> Bool {
  every at, record in records {
    every target in record.references {
      every day: Int {
        if histories.has(target)
            and (record.is_locked(day)
              or (lists(spans, at, day) and is_in_scope(scope, histories, record.key, day))) {
          has_locked_version(records, target, day) or is_in_scope(scope, histories, target, day)
        }
      }
    }
  }
}

// For each history, the days on which references may lead to it from a locked record. They aren't
// followed through a key that's locked, since that's not at risk.
fn reached_days<K: Key + Copy>(
  histories: Map<K, History>,
  records: [Record<K>],
  links: Links,
) -> List<Days> {
  proved require are_grouped(histories, records) and are_links(links, histories, records)
  claim result.size == histories.size and is_closed(:only(result), histories, records, links.spans)
  claim terminates

  locked = locked_by_history(histories, records)
  var reached = List.filled(histories.size, Days.of([]))
  var schedule = links.schedule(records, reached, :dependents_first)
  schedule.mark_due(wanted_by(locked_spans(records), records, histories))
  while schedule.next() is some((at, due)) {
    // Each step either reaches a day or leaves less due.
    decreases (total_missing(reached), schedule.due_count())
    invariant reached.size == schedule.due.size == histories.size
    invariant every version, record in records {
      every target in 0..histories.size {
        every day: Int {
          if record.references.has(histories.key_at(target))
              and (record.is_locked(day)
                or (lists(links.spans, version, day) and reached[links.owners[version]].has(day))) {
            locked[target].has(day) or reached[target].has(day) or schedule.is_due(target, day)
          }
        }
      }
    }

    gained = due.without(locked[at]).without(reached[at])
    if gained.is_empty() { continue }
    add_days(edit reached, at, gained)
    prove lists_versions(links.versions[at].spans, records, links.spans, histories.key_at(at))
    schedule.mark_due(wanted_by(links.versions[at].meeting(gained), records, histories))
  }

  reached
}

fn add_days(edit sets: [Days], at: Int, gained: Days) {
  proved require 0 <= at < sets.size and not gained.is_empty()
  proved require every day: Int { not (gained.has(day) and sets[at].has(day)) }
  claim total_missing(sets) < total_missing(old sets)
  claim every other, days in sets {
    every day: Int {
      days.has(day) == ((old sets)[other].has(day) or (other == at and gained.has(day)))
    }
  }

  days = Days.union([copy sets[at], copy gained])
  prove gained.has(gained.periods[0].start) and days.has(gained.periods[0].start)
  proof has_fewer_days(sets[at], days)
  sets[at] = days
}

// From each record's first locked day to its last. Listing each stretch would be quadratic in a
// record with many locks and many targets.
fn locked_spans<K>(records: [Record<K>]) -> List<Span> {
  claim every at, record in records {
    every day: Int {
      if record.is_locked(day) { lists(result, at, day) }
    }
  }

  spans_of(records.map(record => locked_days(record).bounds_in(all_time)))
}

fn locked_by_history<K: Key + Copy>(
  histories: Map<K, History>,
  records: [Record<K>],
) -> List<Days> {
  proved require are_grouped(histories, records)
  claim result.size == histories.size and every at, days in result {
    every day: Int {
      days.has(day) == has_locked_version(records, histories.key_at(at), day)
    }
  }

  List.filled_by(histories.size, at => {
    locked_in_any(records, histories.key_at(at), histories.value_at(at))
  })
}

proof fn scope_is_enough<K: Key + Copy>(
  left: DaysByKey<K>,
  at_risk: DaysByKey<K>,
  records: [Record<K>],
  cutoffs: [Boundary],
  spans: [Span],
  scope: Scope,
  rules_for: pure fn(K) -> Rules,
) {
  require are_final_in_scope(left, records, cutoffs, scope)
  require is_closed(scope, left.histories, records, spans)
    and lists_possible_days(spans, records, cutoffs)
  require are_cutoffs(cutoffs, records, rules_for)
  require every key: K {
    every day: Int {
      at_risk.has(key, day) == (exists_on(records, key, day) and not left.has(key, day))
    }
  }

  claim has_needed_days_at_risk(at_risk, records, spans, rules_for)

  prove every keys: List<K> {
    every day: Int {
      can_exist_together(records, rules_for, keys, day)
        == can_survive_together(records, cutoffs, keys, day)
    }
  }

  prove every key: K {
    every day: Int {
      if is_safe(left, records, scope, key, day) { not is_at_risk(records, rules_for, key, day) }
    }
  } by {
    safe_keys_survive(left, records, cutoffs, spans, scope, key, day)
  }
}

// The key is locked on that day, or has been worked out and has kept it.
spec fn is_safe<K: Key + Copy>(
  left: DaysByKey<K>,
  records: [Record<K>],
  scope: Scope,
  key: K,
  day: Int,
) -> Bool {
  has_locked_version(records, key, day)
    or (is_in_scope(scope, left.histories, key, day) and left.has(key, day))
}

// The keys that are safe on a day rely on no others.
proof fn safe_keys_survive<K: Key + Copy>(
  left: DaysByKey<K>,
  records: [Record<K>],
  cutoffs: [Boundary],
  spans: [Span],
  scope: Scope,
  key: K,
  day: Int,
) {
  require are_final_in_scope(left, records, cutoffs, scope)
  require is_closed(scope, left.histories, records, spans)
    and lists_possible_days(spans, records, cutoffs)
  require is_safe(left, records, scope, key, day)
  claim any keys: List<K> {
    keys.has(key) and can_survive_together(records, cutoffs, keys, day)
  }

  safe = left.histories.keys().filter(own => is_safe(left, records, scope, own, day))
  prove every own: K { safe.has(own) == is_safe(left, records, scope, own, day) }

  prove every own: K {
    if left.has(own, day) { left.histories.has(own) }
  }

  prove safe.has(key) and can_survive_together(records, cutoffs, safe, day)
}
