// Works out which days each record can keep, and describes the changes.

import ../calendar/days { Days, covers, is_in_gap }
import ../calendar/period { Period }
import ./cascade { drop_unsupported_days, is_supported, lost_parts, supported_days }
import ./faults { find_faults }
import ./findings { Finding, gaps }
import ./holding { Hold, find_holds }
import ./meaning { is_cut, plan_keeps, shows_gap }
import ./precedence { is_kept, settle_overlaps }
import ./records { History, Record, Rules, histories_of, is_alive, locked_days }

// The repairs rely on each other, so they're meant to be made together.
pub data Plan<K> {
  // What's left of each record, by its position, changed or not.
  kept: List<List<Period>>,

  // One for each record that changes, in order.
  repairs: List<Repair<K>>,

  // The gaps that are there afterward, including any new ones.
  remaining_gaps: List<Finding<K>>,

  // The overlaps and broken references that are left on locked and held days. They name records by
  // their original positions.
  remaining_faults: List<Finding<K>> = [],

  // The days that are kept for the sake of locked ones, by record and then by date.
  held: List<Hold<K>> = [],
}

pub data Repair<K> { record: Size, key: K, change: Change, cuts: List<Cut<K>> }

// A trim or a split holds what the record keeps.
pub type Change = trim(Period) | split(List<Period>) | remove

pub spec fn Change.leaves(self, kept: [Period]) -> Bool {
  match self {
    :trim(period) => kept == [period]
    :split(periods) => kept == periods and periods.size >= 2
    :remove => kept.is_empty()
  }
}

// Days that a record loses, and why. A day on which two of its targets are missing is in two cuts.
pub data Cut<K> { period: Period, reason: Reason<K> }

pub type Reason<K> =
  | missing_target(K)  // Once the repairs are made, the target has no version on these days.
  | superseded         // Another version of the same key keeps these days.

Repair<K: Shown> is Shown {
  fn text(self) -> Text {
    match @change {
      :trim(period) => "{@key}: trim record {@record} to run {period}"
      :split(periods) =>
        "{@key}: split record {@record} to run {periods.map(period => "{period}").join(" and ")}"
      :remove => "{@key}: remove record {@record}"
    }
  }
}

Cut<K: Shown> is Shown {
  fn text(self) -> Text {
    match @reason {
      :missing_target(target) => "{target} is missing {@period}"
      :superseded => "another version takes over {@period}"
    }
  }
}

pub fn make_plan<K: Key + Copy>(records: [Record<K>], rules_for: pure fn(K) -> Rules) -> Plan<K> {
  histories = surviving_histories(records)
  held = find_holds(records, histories, rules_for)
  if held.is_empty() { return plan_around_locks(records, histories, rules_for) }

  pinned = with_holds_locked(records, held)
  Plan { ..plan_around_locks(pinned, surviving_histories(pinned), rules_for), held }
}

fn surviving_histories<K: Key + Copy>(records: [Record<K>]) -> Map<K, History> {
  var histories = histories_of(records)
  drop_unsupported_days(edit histories, records)
  histories
}

fn with_holds_locked<K: Key + Copy>(records: [Record<K>], held: [Hold<K>]) -> List<Record<K>> {
  var pinned = copy records
  for hold in held { pinned[hold.record].locks.push(hold.period) }
  pinned
}

// The plan that spares just the locked days.
fn plan_around_locks<K: Key + Copy>(
  records: [Record<K>],
  histories: Map<K, History>,
  rules_for: pure fn(K) -> Rules,
) -> Plan<K> {
  var kept = records.map(record => supported_days(histories, record))
  spec supported = kept

  // Overlaps come second, so that no version gives way to one that's then cut. Settling them costs
  // a key none of its days, so it can't break a reference.
  settle_overlaps(edit kept, records, histories, rules_for)

  var repairs = List<Repair<K>>()
  for at, record in records {
    invariant every repair in repairs {
      repair.record < at
        and explains(repair.cuts, records[repair.record], kept[repair.record], histories)
    }

    change = change_from(record.period, kept[at].periods) else continue
    cuts = cuts_from(record, kept[at], histories)
    repairs.push(Repair { record: at, key: record.key, change, cuts })
  }

  remaining_gaps = forbidden_gaps(histories, rules_for)
  remaining_faults = find_faults(records, kept, histories, rules_for)
  plan = Plan { kept: kept.map(days => days.periods), repairs, remaining_gaps, remaining_faults }

  // The claims of suggest_repairs rest on these steps. The plan keeps just the days that are left
  // in a history, and a record only keeps days that are left in its targets' histories.
  prove every key: K {
    every day: Int {
      if is_alive(histories, key, day) { is_kept(supported, records, key, day) }
    }
  }

  prove every key: K {
    every day: Int {
      if is_alive(histories, key, day) { is_kept(kept, records, key, day) }
    }
  }

  prove every key: K {
    every day: Int {
      if is_alive(histories, key, day) { plan_keeps(plan, records, key, day) }
    }
  }

  prove every at, record in records {
    every day: Int {
      if covers(plan.kept[at], day) { is_supported(histories, record, day) }
    }
  }

  prove every key: K {
    every day: Int {
      if plan_keeps(plan, records, key, day) { is_alive(histories, key, day) }
    }
  }

  plan
}

fn forbidden_gaps<K: Key + Copy>(
  histories: Map<K, History>,
  rules_for: pure fn(K) -> Rules,
) -> List<Finding<K>> {
  claim every finding in result { finding.problem is :gap }
  claim every key: K {
    every day: Int {
      shows_gap(result, key, day) == (rules_for(key).continuous and has_gap(histories, key, day))
    }
  }

  var found = List<Finding<K>>()
  for key, history in histories {
    invariant every done: K {
      every day: Int {
        shows_gap(found, done, day)
          == (not _rest.has(done) and rules_for(done).continuous and has_gap(histories, done, day))
      }
    }

    if rules_for(key).continuous { found.append(gaps(key, history)) }
  }

  found
}

spec fn has_gap<K: Key + Copy>(histories: Map<K, History>, key: K, day: Int) -> Bool {
  histories.get(key) is some(history) and is_in_gap(history.days.periods, day)
}

fn change_from(original: Period, kept: [Period]) -> Change? {
  match kept {
    [] => :remove
    [period] => if period == original { none } else { :trim(period) }
    else => :split(kept)
  }
}

// Each cut's reason holds in the histories, and each day that isn't kept is in a cut.
spec fn explains<K: Key + Copy>(
  cuts: [Cut<K>],
  record: Record<K>,
  kept: Days,
  histories: Map<K, History>,
) -> Bool {
  (every cut in cuts {
    every day: Int {
      not cut.period.has(day) or match cut.reason {
        :missing_target(target) => record.period.has(day)
          and record.references.has(target)
          and not is_alive(histories, target, day)
        :superseded => is_supported(histories, record, day) and not kept.has(day)
      }
    }
  })
    and every day: Int {
      if record.period.has(day) and not kept.has(day) { is_cut(cuts, day) }
    }
}

fn cuts_from<K: Key + Copy>(
  record: Record<K>,
  kept: Days,
  histories: Map<K, History>,
) -> List<Cut<K>> {
  claim explains(result, record, kept, histories)

  locked = locked_days(record)
  var cuts = List<Cut<K>>()
  for at, target in record.references {
    invariant every done in record.references[..at] {
      every day: Int {
        if record.period.has(day) and not is_alive(histories, done, day) { is_cut(cuts, day) }
      }
    }

    missing = lost_parts(histories, target, record.period, locked)
    for period in missing { cuts.push(Cut { period, reason: :missing_target(target) }) }
  }

  superseded = supported_days(histories, record).without(kept)
  for period in superseded.periods { cuts.push(Cut { period, reason: :superseded }) }
  cuts
}
