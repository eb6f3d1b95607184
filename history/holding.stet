// Works out which days are held, so that a plan doesn't cut away what a locked day refers to. Holds
// travel the opposite way to cuts, from a record to its targets. A day that's either locked or held
// is called pinned.

import ../calendar/days { Days, covers, has_fewer_days }
import ../calendar/period { Period, calendar_end, calendar_start }
import ./cascade { Dependent, all_refer_to, dependents_of, lists_dependents, schedule_for }
import ./meaning { are_in_order, can_be_held, is_at_risk, is_held, is_needed, is_pinned }
import ./precedence { settle_overlaps }
import ./records {
  History, Record, Rules, are_grouped, are_versions_of, exists_on, has_no_locks, is_alive,
  locked_days,
}

// A stretch of days that the record keeps because a locked or held day refers to its key.
pub data Hold<K> { record: Size, key: K, period: Period }

Hold<K: Shown> is Shown {
  fn text(self) -> Text { "{@key}: record {@record} is held {@period}" }
}

// The days that the histories have lost are just those at risk, and none of them is locked.
pub spec fn lack_just_days_at_risk<K: Key + Copy>(
  histories: Map<K, History>,
  records: [Record<K>],
  rules_for: pure fn(K) -> Rules,
) -> Bool {
  are_grouped(histories, records)
    and (every key: K {
      every day: Int {
        is_at_risk(records, rules_for, key, day)
          == (exists_on(records, key, day) and not is_alive(histories, key, day))
      }
    })
    and every record in records {
      every day: Int {
        if record.is_locked(day) { is_alive(histories, record.key, day) }
      }
    }
}

// The record is eligible on that day, and its key's history has lost it.
spec fn is_holdable<K: Key + Copy>(
  records: [Record<K>],
  histories: Map<K, History>,
  eligible: [Days],
  at: Int,
  day: Int,
) -> Bool {
  0 <= at < records.size
    and eligible.size == records.size
    and eligible[at].has(day)
    and exists_on(records, records[at].key, day)
    and not is_alive(histories, records[at].key, day)
}

// A record that refers to the key is pinned on that day.
spec fn is_wanted<K: Key + Copy>(pinned: [Days], records: [Record<K>], key: K, day: Int) -> Bool {
  pinned.size == records.size
    and any at, record in records { pinned[at].has(day) and record.references.has(key) }
}

// Holding the records at these positions would be enough on that day.
spec fn is_enough<K: Key + Copy>(
  positions: [Int],
  records: [Record<K>],
  histories: Map<K, History>,
  eligible: [Days],
  day: Int,
) -> Bool {
  every at, record in records {
    if is_holdable(records, histories, eligible, at, day)
        and is_needed(records, positions, record.key, day) {
      positions.has(at)
    }
  }
}

// Every locked day is pinned, and no other day is unless it has to be held.
spec fn is_on_course<K: Key + Copy>(
  pinned: [Days],
  records: [Record<K>],
  histories: Map<K, History>,
  eligible: [Days],
) -> Bool {
  pinned.size == records.size
    and (every at, record in records {
      every day: Int {
        if record.is_locked(day) {
          pinned[at].has(day)
        } else {
          not pinned[at].has(day) or is_holdable(records, histories, eligible, at, day)
        }
      }
    })
    and every positions: List<Int> {
      every day: Int {
        if is_enough(positions, records, histories, eligible, day) {
          every at, record in records {
            if pinned[at].has(day) { record.is_locked(day) or positions.has(at) }
          }
        }
      }
    }
}

// The key's versions are pinned on all the days that it's wanted, where they can be.
spec fn is_served<K: Key + Copy>(
  pinned: [Days],
  records: [Record<K>],
  histories: Map<K, History>,
  eligible: [Days],
  key: K,
) -> Bool {
  pinned.size == records.size and every at, record in records {
    every day: Int {
      if record.key == key
          and is_holdable(records, histories, eligible, at, day)
          and is_wanted(pinned, records, key, day) {
        pinned[at].has(day)
      }
    }
  }
}

spec fn total_unpinned(pinned: [Days]) -> Int {
  claim result >= 0

  pinned.sum(days => calendar_end - calendar_start - days.count())
}

// `histories` has the days that are left to each key if only locked days are spared.
internal fn find_holds<K: Key + Copy>(
  records: [Record<K>],
  histories: Map<K, History>,
  rules_for: pure fn(K) -> Rules,
) -> List<Hold<K>> {
  proved require lack_just_days_at_risk(histories, records, rules_for)
  claim are_in_order(result, records)
  claim if has_no_locks(records) { result.is_empty() }
  claim every at in 0..records.size {
    every day: Int {
      if is_held(result, at, day) { can_be_held(records, rules_for, at, day) }
    }
  }

  claim every at, record in records {
    every other, source in records {
      every day: Int {
        if is_pinned(records, result, other, day)
            and source.references.has(record.key)
            and can_be_held(records, rules_for, at, day) {
          is_held(result, at, day)
        }
      }
    }
  }

  claim every positions: List<Int> {
    every day: Int {
      if every at, record in records {
        if can_be_held(records, rules_for, at, day)
            and is_needed(records, positions, record.key, day) {
          positions.has(at)
        }
      } {
        every at in 0..records.size {
          if is_held(result, at, day) { positions.has(at) }
        }
      }
    }
  }

  // Each key at risk that a locked or held day refers to has a version that's held.
  claim every other, source in records {
    every target in source.references {
      every day: Int {
        if is_pinned(records, result, other, day) and is_at_risk(records, rules_for, target, day) {
          any at, record in records { record.key == target and is_pinned(records, result, at, day) }
        }
      }
    }
  }

  if has_no_locks(records) { return [] }

  eligible = eligible_days(records, histories, rules_for)
  holds_in(pinned_days(records, histories, eligible), records)
}

// The days on which each record would be held, if its key were at risk and needed.
fn eligible_days<K: Key + Copy>(
  records: [Record<K>],
  histories: Map<K, History>,
  rules_for: pure fn(K) -> Rules,
) -> List<Days> {
  proved require lack_just_days_at_risk(histories, records, rules_for)
  claim result.size == records.size
  claim every at in 0..records.size {
    every day: Int {
      is_holdable(records, histories, result, at, day) == can_be_held(records, rules_for, at, day)
    }
  }

  claim every key: K {
    every day: Int {
      if is_at_risk(records, rules_for, key, day) {
        any at, record in records {
          record.key == key and is_holdable(records, histories, result, at, day)
        }
      }
    }
  }

  var eligible = records.map(record => Days.of([record.period]))
  prove every at, record in records {
    every day: Int { eligible[at].has(day) == record.period.has(day) }
  }

  settle_overlaps(edit eligible, records, histories, rules_for)
  eligible
}

// For each record, the days that are locked or held.
fn pinned_days<K: Key + Copy>(
  records: [Record<K>],
  histories: Map<K, History>,
  eligible: [Days],
) -> List<Days> {
  proved require are_grouped(histories, records) and eligible.size == records.size
  claim is_on_course(result, records, histories, eligible)
  claim every key, _ in histories { is_served(result, records, histories, eligible, key) }
  claim terminates

  dependents = dependents_of(histories, records)
  var pinned = records.map(record => locked_days(record))
  var schedule = schedule_for(histories, records, dependents)
  schedule.turn_back()  // Dependents come first here.
  while schedule.next() is some(at) {
    // Each step either holds a day or leaves less due.
    decreases (total_unpinned(pinned), schedule.due_count())
    invariant is_on_course(pinned, records, histories, eligible)
    invariant schedule.is_due.size == histories.size and every other in 0..histories.size {
      schedule.is_due[other]
        or is_served(pinned, records, histories, eligible, histories.key_at(other))
    }

    spec key = histories.key_at(at)
    spec before = pinned
    history = histories.value_at(at)
    needed = needed_days(days_at_risk(history, records), dependents[at], pinned)
    prove are_versions_of(history.versions, records, key)
    prove every day: Int {
      needed.has(day)
        == (exists_on(records, key, day)
          and not is_alive(histories, key, day)
          and is_wanted(pinned, records, key, day))
    }

    changed = hold_versions(edit pinned, history.versions, needed, eligible)
    proof after_holding(before, pinned, records, histories, eligible, key, changed)
    if not changed.is_empty() { schedule.mark_due(targets_of(changed, records, histories)) }
  }

  pinned
}

// The days on which a version is valid, but that the history has lost.
fn days_at_risk<K: Key + Copy>(history: History, records: [Record<K>]) -> Days {
  claim every key: K {
    if are_versions_of(history.versions, records, key) {
      every day: Int {
        result.has(day) == (exists_on(records, key, day) and not history.days.has(day))
      }
    }
  }

  Days.of(history.versions.map(at => records[at].period)).without(history.days)
}

// The days at risk on which one of the dependents is locked or held.
fn needed_days(at_risk: Days, dependents: [Dependent], pinned: [Days]) -> Days {
  proved require every dependent in dependents { dependent.version < pinned.size }
  claim every day: Int {
    result.has(day)
      == (at_risk.has(day) and any dependent in dependents { pinned[dependent.version].has(day) })
  }

  // A key with many dependents may be at risk in many stretches, and a record with many targets may
  // be pinned in many. Going by the shorter list keeps both from being quadratic.
  wanted = dependents.map(dependent => {
    days = pinned[dependent.version]
    if days.periods.size <= at_risk.periods.size { days } else { days.intersection(at_risk) }
  })

  at_risk.intersection(Days.union(wanted))
}

// Pins each version on the needed days that it's eligible for. Returns those that gained a day.
fn hold_versions(
  edit pinned: [Days],
  versions: [Size],
  needed: Days,
  eligible: [Days],
) -> List<Size> {
  proved require eligible.size == pinned.size
  claim every at in 0..pinned.size {
    every day: Int {
      pinned[at].has(day)
        == ((old pinned)[at].has(day)
          or (versions.has(at) and needed.has(day) and eligible[at].has(day)))
    }
  }

  claim every at in 0..pinned.size { result.has(at) or identical(pinned[at], (old pinned)[at]) }
  claim total_unpinned(pinned) + result.size <= total_unpinned(old pinned)

  var changed = List<Size>()
  for done, version in versions {
    invariant every at in 0..pinned.size {
      every day: Int {
        pinned[at].has(day)
          == ((old pinned)[at].has(day)
            or (versions[..done].has(at) and needed.has(day) and eligible[at].has(day)))
      }
    }

    held = needed.intersection(eligible[version])
    if held.is_empty() { continue }
    days = Days.union([copy pinned[version], held])
    if days == pinned[version] { continue }
    proof has_fewer_days(pinned[version], days)
    pinned[version] = days
    changed.push(version)
  }

  changed
}

// The positions of the histories that these versions refer to.
fn targets_of<K: Key + Copy>(
  versions: [Size],
  records: [Record<K>],
  histories: Map<K, History>,
) -> List<Int> {
  claim every version, record in records {
    every at in 0..histories.size {
      if versions.has(version) and record.references.has(histories.key_at(at)) { result.has(at) }
    }
  }

  versions.flat_map(
    version => records[version].references.filter_map(target => histories.position(target))
  )
}

// Lists the pinned days that aren't locked.
fn holds_in<K: Key + Copy>(pinned: [Days], records: [Record<K>]) -> List<Hold<K>> {
  proved require pinned.size == records.size
  claim are_in_order(result, records)
  claim every at, record in records {
    every day: Int {
      is_held(result, at, day) == (pinned[at].has(day) and not record.is_locked(day))
    }
  }

  var holds = List<Hold<K>>()
  for at, record in records {
    invariant are_in_order(holds, records) and every hold in holds { hold.record < at }
    invariant every done in 0..at {
      every day: Int {
        is_held(holds, done, day) == (pinned[done].has(day) and not records[done].is_locked(day))
      }
    }

    held = pinned[at].without(locked_days(record))
    holds.append(held.periods.map(period => Hold { record: at, key: record.key, period }))
  }

  holds
}

// Holding a key's versions where it's wanted holds nothing that needn't be, and can only leave
// something to do for the targets of those that changed.
proof fn after_holding<K: Key + Copy>(
  before: [Days],
  after: [Days],
  records: [Record<K>],
  histories: Map<K, History>,
  eligible: [Days],
  key: K,
  changed: [Size],
) {
  require is_on_course(before, records, histories, eligible) and after.size == before.size
  require every at in 0..after.size { changed.has(at) or identical(after[at], before[at]) }
  require every at, record in records {
    every day: Int {
      after[at].has(day)
        == (before[at].has(day)
          or (record.key == key
            and is_holdable(records, histories, eligible, at, day)
            and is_wanted(before, records, key, day)))
    }
  }

  claim is_on_course(after, records, histories, eligible)
  claim every other: K {
    if (other == key or is_served(before, records, histories, eligible, other))
        and not any at, record in records { changed.has(at) and record.references.has(other) } {
      is_served(after, records, histories, eligible, other)
    }
  }
}
