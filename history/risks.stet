// Works out when keys are at risk, but only on the days that a locked day could need. On others,
// the cuts may be many, and holds would often undo them all.

import ../calendar/days { Days, has_fewer_days, total_missing }
import ../calendar/period { Boundary, all_time }
import ./cascade { drop_days_in_scope }
import ./links { Links, are_links, lists_possible_days, lists_versions, spans_of, wanted_by }
import ./meaning { can_exist_together, is_at_risk }
import ./records {
  History, Record, Rules, are_grouped, exists_on, has_days_of, has_locked_version, is_alive,
  locked_days, locked_in_any,
}
import ./replacement { are_cutoffs }
import ./survival { are_final_in_scope, can_survive_together, is_in_scope }
import ./timeline { Span, lists }

// The key has a version on that day, but its history doesn't have the day.
pub spec fn has_lost<K: Key + Copy>(
  histories: Map<K, History>,
  records: [Record<K>],
  key: K,
  day: Int,
) -> Bool {
  exists_on(records, key, day) and not is_alive(histories, key, day)
}

// The histories have only lost days at risk, and none of those is locked. They've lost each one
// that a record refers to while it's locked, or while it's listed in `spans` and has lost the day
// too.
pub spec fn lack_needed_days_at_risk<K: Key + Copy>(
  histories: Map<K, History>,
  records: [Record<K>],
  spans: [Span],
  rules_for: pure fn(K) -> Rules,
) -> Bool {
  (every key: K {
    every day: Int {
      if has_lost(histories, records, key, day) {
        is_at_risk(records, rules_for, key, day) and not has_locked_version(records, key, day)
      }
    }
  })
    and every at, record in records {
      every target in record.references {
        every day: Int {
          if (record.is_locked(day)
                or (lists(spans, at, day) and has_lost(histories, records, record.key, day)))
              and is_at_risk(records, rules_for, target, day) {
            has_lost(histories, records, target, day)
          }
        }
      }
    }
}

// Takes from the histories those of their days at risk that could be held.
internal fn drop_days_at_risk<K: Key + Copy>(
  edit histories: Map<K, History>,
  records: [Record<K>],
  cutoffs: [Boundary],
  links: Links,
  rules_for: pure fn(K) -> Rules,
) {
  proved require are_grouped(histories, records) and are_cutoffs(cutoffs, records, rules_for)
  proved require every key, history in histories { has_days_of(history, records, key) }
  proved require are_links(links, histories, records)
    and lists_possible_days(links.spans, records, cutoffs)
  claim are_grouped(histories, records) and are_links(links, histories, records)
  claim lack_needed_days_at_risk(histories, records, links.spans, rules_for)

  scopes = reached_days(histories, records, links)
  drop_days_in_scope(edit histories, records, cutoffs, links, scopes)
  proof scopes_are_enough(
    old histories,
    histories,
    records,
    cutoffs,
    links.spans,
    scopes,
    rules_for,
  )
}

// Each key that's referred to by a locked day, or by a day in scope, is itself locked or in scope.
spec fn are_closed<K: Key + Copy>(
  scopes: [Days],
  histories: Map<K, History>,
  records: [Record<K>],
  spans: [Span],
) -> Bool {
  every at, record in records {
    every target in record.references {
      every day: Int {
        if histories.has(target)
            and (record.is_locked(day)
              or (lists(spans, at, day) and is_in_scope(scopes, histories, record.key, day))) {
          has_locked_version(records, target, day) or is_in_scope(scopes, histories, target, day)
        }
      }
    }
  }
}

// For each history, the days on which references may lead to it from a locked record. They aren't
// followed through a key that's locked, since that's not at risk.
fn reached_days<K: Key + Copy>(
  histories: Map<K, History>,
  records: [Record<K>],
  links: Links,
) -> List<Days> {
  proved require are_grouped(histories, records) and are_links(links, histories, records)
  claim result.size == histories.size and are_closed(result, histories, records, links.spans)
  claim terminates

  locked = locked_by_history(histories, records)
  var reached = List.filled(histories.size, Days.of([]))
  var schedule = links.schedule(records, reached)
  schedule.turn_back()  // Dependents come first here.
  schedule.mark_due(wanted_by(locked_spans(records), records, histories))
  while schedule.next() is some((at, due)) {
    // Each step either reaches a day or leaves less due.
    decreases (total_missing(reached), schedule.due_count())
    invariant reached.size == schedule.due.size == histories.size
    invariant every version, record in records {
      every target in 0..histories.size {
        every day: Int {
          if record.references.has(histories.key_at(target))
              and (record.is_locked(day)
                or (lists(links.spans, version, day) and reached[links.owners[version]].has(day))) {
            locked[target].has(day) or reached[target].has(day) or schedule.is_due(target, day)
          }
        }
      }
    }

    gained = due.without(locked[at]).without(reached[at])
    if gained.is_empty() { continue }
    add_days(edit reached, at, gained)
    prove lists_versions(links.versions[at].spans, records, links.spans, histories.key_at(at))
    schedule.mark_due(wanted_by(links.versions[at].meeting(gained), records, histories))
  }

  reached
}

fn add_days(edit sets: [Days], at: Int, gained: Days) {
  proved require 0 <= at < sets.size and not gained.is_empty()
  proved require every day: Int { not (gained.has(day) and sets[at].has(day)) }
  claim total_missing(sets) < total_missing(old sets)
  claim every other, days in sets {
    every day: Int {
      days.has(day) == ((old sets)[other].has(day) or (other == at and gained.has(day)))
    }
  }

  days = Days.union([copy sets[at], copy gained])
  prove gained.has(gained.periods[0].start) and days.has(gained.periods[0].start)
  proof has_fewer_days(sets[at], days)
  sets[at] = days
}

// From each record's first locked day to its last. Listing each stretch would be quadratic in a
// record with many locks and many targets.
fn locked_spans<K>(records: [Record<K>]) -> List<Span> {
  claim every at, record in records {
    every day: Int {
      if record.is_locked(day) { lists(result, at, day) }
    }
  }

  spans_of(records.map(record => locked_days(record).bounds_in(all_time)))
}

fn locked_by_history<K: Key + Copy>(
  histories: Map<K, History>,
  records: [Record<K>],
) -> List<Days> {
  proved require are_grouped(histories, records)
  claim result.size == histories.size and every at, days in result {
    every day: Int {
      days.has(day) == has_locked_version(records, histories.key_at(at), day)
    }
  }

  List.filled_by(histories.size, at => {
    locked_in_any(records, histories.key_at(at), histories.value_at(at))
  })
}

proof fn scopes_are_enough<K: Key + Copy>(
  before: Map<K, History>,
  after: Map<K, History>,
  records: [Record<K>],
  cutoffs: [Boundary],
  spans: [Span],
  scopes: [Days],
  rules_for: pure fn(K) -> Rules,
) {
  require are_final_in_scope(before, after, records, cutoffs, scopes)
    and are_grouped(before, records)
  require are_closed(scopes, before, records, spans)
    and lists_possible_days(spans, records, cutoffs)
  require are_cutoffs(cutoffs, records, rules_for)
  claim lack_needed_days_at_risk(after, records, spans, rules_for)

  prove every keys: List<K> {
    every day: Int {
      can_exist_together(records, rules_for, keys, day)
        == can_survive_together(records, cutoffs, keys, day)
    }
  }

  prove every key: K {
    every day: Int {
      if is_safe(before, after, records, scopes, key, day) {
        not is_at_risk(records, rules_for, key, day)
      }
    }
  } by {
    safe_keys_survive(before, after, records, cutoffs, spans, scopes, key, day)
  }
}

// The key is locked on that day, or has been worked out and has kept it.
spec fn is_safe<K: Key + Copy>(
  before: Map<K, History>,
  after: Map<K, History>,
  records: [Record<K>],
  scopes: [Days],
  key: K,
  day: Int,
) -> Bool {
  has_locked_version(records, key, day)
    or (is_in_scope(scopes, before, key, day) and is_alive(after, key, day))
}

// The keys that are safe on a day rely on no others.
proof fn safe_keys_survive<K: Key + Copy>(
  before: Map<K, History>,
  after: Map<K, History>,
  records: [Record<K>],
  cutoffs: [Boundary],
  spans: [Span],
  scopes: [Days],
  key: K,
  day: Int,
) {
  require are_final_in_scope(before, after, records, cutoffs, scopes)
    and are_grouped(before, records)
  require are_closed(scopes, before, records, spans)
    and lists_possible_days(spans, records, cutoffs)
  require is_safe(before, after, records, scopes, key, day)
  claim any keys: List<K> {
    keys.has(key) and can_survive_together(records, cutoffs, keys, day)
  }

  safe = before.keys().filter(own => is_safe(before, after, records, scopes, own, day))
  prove every own: K {
    safe.has(own) == is_safe(before, after, records, scopes, own, day)
  }

  prove every own: K {
    if is_alive(after, own, day) { before.has(own) }
  }

  prove safe.has(key) and can_survive_together(records, cutoffs, safe, day)
}
