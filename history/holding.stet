// Works out which days are held, so that a plan doesn't cut away what a locked day refers to. Holds
// travel the opposite way to cuts, from a record to its targets. A day that's either locked or held
// is called pinned.

import ../calendar/days { Days, has_fewer_days, total_missing }
import ../calendar/period { Boundary, Period }
import ./days_by_key { DaysByKey }
import ./links {
  Links, are_links, links_of, lists_dependents, lists_possible_days, lists_versions, possible_spans,
  spans_of, wanted_by,
}
import ./meaning { are_in_order, can_be_held, is_at_risk, is_held, is_needed, is_pinned }
import ./plan { Hold }
import ./precedence { settle_overlaps }
import ./records {
  History, Record, Rules, are_days_of, are_grouped, exists_on, has_locked_version, has_no_locks,
  locked_days,
}
import ./replacement { are_cutoffs, replaced_bounds }
import ./risks { days_at_risk }
import ./timeline { Span, Timeline, lists }

// The record is eligible on that day, and its key is at risk.
spec fn is_holdable<K: Key + Copy>(
  records: [Record<K>],
  at_risk: DaysByKey<K>,
  eligible: [Days],
  at: Int,
  day: Int,
) -> Bool {
  0 <= at < records.size
    and eligible.size == records.size
    and eligible[at].has(day)
    and at_risk.has(records[at].key, day)
}

// A record that refers to the key is pinned on that day.
spec fn is_wanted<K: Key + Copy>(pinned: [Days], records: [Record<K>], key: K, day: Int) -> Bool {
  pinned.size == records.size
    and any at, record in records { pinned[at].has(day) and record.references.has(key) }
}

// Holding the records at these positions would be enough on that day.
spec fn is_enough<K: Key + Copy>(
  positions: [Int],
  records: [Record<K>],
  at_risk: DaysByKey<K>,
  eligible: [Days],
  day: Int,
) -> Bool {
  every at, record in records {
    if is_holdable(records, at_risk, eligible, at, day)
        and is_needed(records, positions, record.key, day) {
      positions.has(at)
    }
  }
}

// Every locked day is pinned, and no other day is unless it has to be held.
spec fn is_on_course<K: Key + Copy>(
  pinned: [Days],
  records: [Record<K>],
  at_risk: DaysByKey<K>,
  eligible: [Days],
) -> Bool {
  pinned.size == records.size
    and (every at, record in records {
      every day: Int {
        if record.is_locked(day) {
          pinned[at].has(day)
        } else {
          not pinned[at].has(day) or is_holdable(records, at_risk, eligible, at, day)
        }
      }
    })
    and every positions: List<Int> {
      every day: Int {
        if is_enough(positions, records, at_risk, eligible, day) {
          every at, record in records {
            if pinned[at].has(day) { record.is_locked(day) or positions.has(at) }
          }
        }
      }
    }
}

// If the key is wanted on that day, its versions are pinned then, where they can be.
spec fn is_served<K: Key + Copy>(
  pinned: [Days],
  records: [Record<K>],
  at_risk: DaysByKey<K>,
  eligible: [Days],
  key: K,
  day: Int,
) -> Bool {
  pinned.size == records.size and every at, record in records {
    if record.key == key
        and is_holdable(records, at_risk, eligible, at, day)
        and is_wanted(pinned, records, key, day) {
      pinned[at].has(day)
    }
  }
}

internal fn find_holds<K: Key + Copy>(
  records: [Record<K>],
  cutoffs: [Boundary],
  histories: Map<K, History>,
  rules_for: pure fn(K) -> Rules,
) -> List<Hold<K>> {
  proved require are_grouped(histories, records) and are_cutoffs(cutoffs, records, rules_for)
  proved require every key, history in histories { are_days_of(history.days, records, key) }
  claim are_in_order(result, records)
  claim if has_no_locks(records) { result.is_empty() }
  claim every at in 0..records.size {
    every day: Int {
      if is_held(result, at, day) { can_be_held(records, rules_for, at, day) }
    }
  }

  claim every at, record in records {
    every other, source in records {
      every day: Int {
        if is_pinned(records, result, other, day)
            and source.references.has(record.key)
            and can_be_held(records, rules_for, at, day) {
          is_held(result, at, day)
        }
      }
    }
  }

  claim every positions: List<Int> {
    every day: Int {
      if every at, record in records {
        if can_be_held(records, rules_for, at, day)
            and is_needed(records, positions, record.key, day) {
          positions.has(at)
        }
      } {
        every at in 0..records.size {
          if is_held(result, at, day) { positions.has(at) }
        }
      }
    }
  }

  // Each key at risk that a locked or held day refers to has a version that's held.
  claim every other, source in records {
    every target in source.references {
      every day: Int {
        if is_pinned(records, result, other, day) and is_at_risk(records, rules_for, target, day) {
          any at, record in records { record.key == target and is_pinned(records, result, at, day) }
        }
      }
    }
  }

  if has_no_locks(records) { return [] }

  eligible = eligible_days(records, histories, rules_for)
  links = links_of(histories, records, pinnable_spans(records, cutoffs, eligible))
  at_risk = days_at_risk(histories, records, cutoffs, links, rules_for)
  pinned = pinned_days(records, links, at_risk, eligible)
  holds = holds_in(pinned, records)

  // Wherever a pinned day refers to a key, it's known whether that's at risk.
  prove every key: K {
    every day: Int {
      if is_wanted(pinned, records, key, day) {
        is_at_risk(records, rules_for, key, day) == at_risk.has(key, day)
      }
    }
  }

  prove every at, record in records {
    every day: Int {
      if is_wanted(pinned, records, record.key, day) and can_be_held(records, rules_for, at, day) {
        is_held(holds, at, day)
      }
    }
  } by {
    prove at_risk.has(record.key, day) and not has_locked_version(records, record.key, day)
    prove is_holdable(records, at_risk, eligible, at, day)
  }

  holds
}

// The days on which each record would be held, if its key were at risk and needed.
fn eligible_days<K: Key + Copy>(
  records: [Record<K>],
  histories: Map<K, History>,
  rules_for: pure fn(K) -> Rules,
) -> List<Days> {
  proved require are_grouped(histories, records)
  claim result.size == records.size
  claim every at, record in records {
    every day: Int {
      if result[at].has(day) { record.period.has(day) }
    }
  }

  claim every at, record in records {
    every day: Int {
      if is_at_risk(records, rules_for, record.key, day)
          and not has_locked_version(records, record.key, day) {
        result[at].has(day) == can_be_held(records, rules_for, at, day)
      }
    }
  }

  claim every key: K {
    every day: Int {
      if exists_on(records, key, day) {
        any at, record in records { record.key == key and result[at].has(day) }
      }
    }
  }

  var eligible = records.map(record => Days.of([record.period]))

  settle_overlaps(edit eligible, records, histories, rules_for)
  eligible
}

// The spans have each of a record's days that's locked or eligible.
spec fn lists_pinnable_days<K>(spans: [Span], records: [Record<K>], eligible: [Days]) -> Bool {
  eligible.size == records.size and every at, record in records {
    every day: Int {
      if record.is_locked(day) or eligible[at].has(day) { lists(spans, at, day) }
    }
  }
}

// When each record could be supported, or could be held though it's replaced.
fn pinnable_spans<K: Key + Copy>(
  records: [Record<K>],
  cutoffs: [Boundary],
  eligible: [Days],
) -> List<Span> {
  proved require cutoffs.size == eligible.size == records.size and every at, record in records {
    every day: Int {
      if eligible[at].has(day) { record.period.has(day) }
    }
  }

  claim lists_possible_days(result, records, cutoffs)
    and lists_pinnable_days(result, records, eligible)

  replaced = List.filled_by(records.size, at => {
    replaced_bounds(records[at].period, cutoffs[at], eligible[at])
  })

  possible_spans(records, cutoffs) + spans_of(replaced)
}

// For each record, the days that are locked or held.
fn pinned_days<K: Key + Copy>(
  records: [Record<K>],
  links: Links,
  at_risk: DaysByKey<K>,
  eligible: [Days],
) -> List<Days> {
  proved require are_links(links, at_risk.histories, records)
  proved require lists_pinnable_days(links.spans, records, eligible)
  claim is_on_course(result, records, at_risk, eligible)
  claim every key, _ in at_risk.histories {
    every day: Int { is_served(result, records, at_risk, eligible, key, day) }
  }

  claim terminates

  histories = at_risk.histories
  var pinned = records.map(record => locked_days(record))
  var schedule = links.schedule(records, at_risk.sets, :dependents_first)
  while schedule.next() is some((at, due)) {
    // Each step either holds a day or leaves less due.
    decreases (total_missing(pinned), schedule.due_count())
    invariant is_on_course(pinned, records, at_risk, eligible)
    invariant schedule.due.size == histories.size and every other in 0..histories.size {
      every day: Int {
        schedule.is_due(other, day)
          or is_served(pinned, records, at_risk, eligible, histories.key_at(other), day)
      }
    }

    spec key = histories.key_at(at)
    spec before = pinned
    needed = needed_days(at_risk.sets[at].intersection(due), links.dependents[at], pinned)
    prove lists_dependents(links.dependents[at].spans, records, links.spans, key)
    prove every day: Int {
      needed.has(day)
        == (due.has(day) and at_risk.has(key, day) and is_wanted(pinned, records, key, day))
    }

    prove lists_versions(links.versions[at].spans, records, links.spans, key)
    changed = hold_versions(edit pinned, links.versions[at].meeting(needed), needed, eligible)
    proof after_holding(before, pinned, records, at_risk, eligible, key, due, changed)
    if not changed.is_empty() { schedule.mark_due(wanted_by(changed, records, histories)) }
  }

  pinned
}

// The days at risk on which one of the dependents is locked or held.
fn needed_days(at_risk: Days, dependents: Timeline, pinned: [Days]) -> Days {
  claim every day: Int {
    result.has(day)
      == (at_risk.has(day) and any at, days in pinned { dependents.has(at, day) and days.has(day) })
  }

  wanted = dependents.meeting(at_risk).map(own => pinned_parts(pinned[own.at], own.period, at_risk))
  at_risk.intersection(Days.union(wanted))
}

// A period's pinned days, though those that aren't at risk may be left out.
fn pinned_parts(pinned: Days, period: Period, at_risk: Days) -> Days {
  claim every day: Int {
    if at_risk.has(day) { result.has(day) == (period.has(day) and pinned.has(day)) }
  }

  // A key with many dependents may be at risk in many stretches, and a record with many targets may
  // be pinned in many. Going by the shorter list keeps both from being quadratic.
  if pinned.periods.size <= at_risk.periods.size {
    Days.of(pinned.covered_parts(period))
  } else {
    pinned.intersection(Days.of(at_risk.covered_parts(period)))
  }
}

// Pins each version on the needed days that it's eligible for. Returns those that gained a day.
fn hold_versions(
  edit pinned: [Days],
  versions: [Span],
  needed: Days,
  eligible: [Days],
) -> List<Span> {
  proved require eligible.size == pinned.size
  claim every at in 0..pinned.size {
    every day: Int {
      pinned[at].has(day)
        == ((old pinned)[at].has(day)
          or (lists(versions, at, day) and needed.has(day) and eligible[at].has(day)))
    }
  }

  claim lists_gains(result, old pinned, pinned)
  claim total_missing(pinned) + result.size <= total_missing(old pinned)

  var changed = List<Span>()
  for version in versions {
    held = needed.intersection(Days.of(eligible[version.at].covered_parts(version.period)))
    days = Days.union([copy pinned[version.at], held])
    if days == pinned[version.at] { continue }
    proof has_fewer_days(pinned[version.at], days)
    pinned[version.at] = days
    changed.push(version)
  }

  changed
}

// The spans have each day that a record has gained.
spec fn lists_gains(spans: [Span], before: [Days], after: [Days]) -> Bool {
  before.size == after.size and every at, days in after {
    every day: Int {
      if days.has(day) { before[at].has(day) or lists(spans, at, day) }
    }
  }
}

// Lists the pinned days that aren't locked.
fn holds_in<K: Key + Copy>(pinned: [Days], records: [Record<K>]) -> List<Hold<K>> {
  proved require pinned.size == records.size
  claim are_in_order(result, records)
  claim every at, record in records {
    every day: Int {
      is_held(result, at, day) == (pinned[at].has(day) and not record.is_locked(day))
    }
  }

  var holds = List<Hold<K>>()
  for at, record in records {
    invariant are_in_order(holds, records) and every hold in holds { hold.record < at }
    invariant every done in 0..at {
      every day: Int {
        is_held(holds, done, day) == (pinned[done].has(day) and not records[done].is_locked(day))
      }
    }

    held = pinned[at].without(locked_days(record))
    holds.append(held.periods.map(period => Hold { record: at, key: record.key, period }))
  }

  holds
}

// Holding a key's versions where it's wanted holds nothing that needn't be, and can only leave
// something to do for the targets of those that changed.
proof fn after_holding<K: Key + Copy>(
  before: [Days],
  after: [Days],
  records: [Record<K>],
  at_risk: DaysByKey<K>,
  eligible: [Days],
  key: K,
  due: Days,
  changed: [Span],
) {
  require is_on_course(before, records, at_risk, eligible) and after.size == before.size
  require lists_gains(changed, before, after)
  require every at, record in records {
    every day: Int {
      after[at].has(day)
        == (before[at].has(day)
          or (record.key == key
            and due.has(day)
            and is_holdable(records, at_risk, eligible, at, day)
            and is_wanted(before, records, key, day)))
    }
  }

  claim is_on_course(after, records, at_risk, eligible)
  claim every other: K {
    every day: Int {
      if ((other == key and due.has(day))
            or is_served(before, records, at_risk, eligible, other, day))
          and not any at, record in records {
            lists(changed, at, day) and record.references.has(other)
          } {
        is_served(after, records, at_risk, eligible, other, day)
      }
    }
  }
}
