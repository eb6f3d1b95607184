// Works out which days are held, so that a plan doesn't cut away what a locked day refers to. Holds
// travel the opposite way to cuts, from a record to its targets.

import ../calendar/days { Days }
import ../calendar/period { Period }
import ./cascade { Dependent, dependents_of, schedule_for }
import ./precedence { settle_overlaps }
import ./records { History, Record, Rules, has_no_locks, locked_days }

// A stretch of days that the record keeps because a locked or held day refers to its key.
pub data Hold<K> { record: Size, key: K, period: Period }

Hold<K: Shown> is Shown {
  fn text(self) -> Text { "{@key}: record {@record} is held {@period}" }
}

// `histories` has the days that are left to each key if only locked days are spared.
pub fn find_holds<K: Key + Copy>(
  records: [Record<K>],
  histories: Map<K, History>,
  rules_for: pure fn(K) -> Rules,
) -> List<Hold<K>> {
  if has_no_locks(records) { return [] }

  // These are the days on which each record would be held, if its key were at risk and needed.
  var eligible = records.map(record => Days.of([record.period]))
  settle_overlaps(edit eligible, records, histories, rules_for)

  var holds = List<Hold<K>>()
  for at, pinned in pinned_days(records, histories, eligible) {
    held = pinned.without(locked_days(records[at]))
    holds.append(held.periods.map(period => Hold { record: at, key: records[at].key, period }))
  }

  holds
}

// For each record, the days that are locked or held.
fn pinned_days<K: Key + Copy>(
  records: [Record<K>],
  histories: Map<K, History>,
  eligible: [Days],
) -> List<Days> {
  dependents = dependents_of(histories, records)
  var pinned = records.map(record => locked_days(record))
  var schedule = schedule_for(histories, records, dependents)
  schedule.turn_back()
  while schedule.next() is some(at) {
    history = histories.value_at(at)
    needed = needed_days(days_at_risk(history, records), dependents[at], pinned)
    for version in history.versions {
      gained = needed.intersection(eligible[version]).without(pinned[version])
      if gained.is_empty() { continue }
      pinned[version] = Days.union([copy pinned[version], gained])
      schedule.mark_due(
        records[version].references.filter_map(target => histories.position(target))
      )
    }
  }

  pinned
}

// The days on which a version is valid, but that the history has lost.
fn days_at_risk<K>(history: History, records: [Record<K>]) -> Days {
  Days.of(history.versions.map(at => records[at].period)).without(history.days)
}

// The days at risk on which one of the dependents is locked or held.
fn needed_days(at_risk: Days, dependents: [Dependent], pinned: [Days]) -> Days {
  // A key with many dependents may be at risk in many stretches, and a record with many targets may
  // be pinned in many. Going by the shorter list keeps both from being quadratic.
  wanted = dependents.map(dependent => {
    days = pinned[dependent.version]
    if days.periods.size <= at_risk.periods.size { days } else { days.intersection(at_risk) }
  })

  at_risk.intersection(Days.union(wanted))
}
