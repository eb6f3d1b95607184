// What it means for findings and plans to be right, in terms of single records and days. The claims
// use these definitions, and the code never does.

import ../calendar/days { covers }
import ./findings { Finding }
import ./plan { Cut, Hold, Plan }
import ./records { Record, Rules, exists_on }

// The key has no version on that day, but has one before it and one after it.
pub spec fn is_between_versions<K: Key + Copy>(records: [Record<K>], key: K, day: Int) -> Bool {
  not exists_on(records, key, day)
    and (any earlier: Int { earlier < day and exists_on(records, key, earlier) })
    and (any later: Int { day < later and exists_on(records, key, later) })
}

// The record at this position and another version of its key are both valid on that day.
pub spec fn shares_day<K: Key + Copy>(records: [Record<K>], at: Int, day: Int) -> Bool {
  0 <= at < records.size and records[at].period.has(day) and any other, rival in records {
    other != at and rival.key == records[at].key and rival.period.has(day)
  }
}

pub spec fn is_forbidden<K: Key + Copy>(finding: Finding<K>, rules: Rules) -> Bool {
  match finding.problem {
    :overlap(_, _) => rules.no_overlap
    :gap => rules.continuous
    :uncovered(_, _) | :unknown_target(_, _) => true
  }
}

// The finding's problem is there on every day of its period. A target is only called unknown if it
// has no versions at all.
pub spec fn is_real<K: Key + Copy>(finding: Finding<K>, records: [Record<K>]) -> Bool {
  match finding.problem {
    :overlap(earlier, later) =>
      earlier != later and spans(records, earlier, finding) and spans(records, later, finding)
    :gap => every day: Int {
      if finding.period.has(day) { is_between_versions(records, finding.key, day) }
    }
    :uncovered(at, target) | :unknown_target(at, target) => spans(records, at, finding)
      and records[at].references.has(target)
      and (finding.problem is :uncovered(_, _)) == (any record in records { record.key == target })
      and every day: Int {
        if finding.period.has(day) { not exists_on(records, target, day) }
      }
  }
}

// The finding's problem isn't there on the day before its period, or on the day after.
pub spec fn is_whole_stretch<K: Key + Copy>(finding: Finding<K>, records: [Record<K>]) -> Bool {
  not has_problem_on(finding, records, finding.period.start - 1)
    and not has_problem_on(finding, records, finding.period.end)
}

spec fn has_problem_on<K: Key + Copy>(finding: Finding<K>, records: [Record<K>], day: Int) -> Bool {
  match finding.problem {
    :overlap(earlier, later) =>
      is_valid_on(records, earlier, day) and is_valid_on(records, later, day)
    :gap => not exists_on(records, finding.key, day)
    :uncovered(at, target) | :unknown_target(at, target) =>
      is_valid_on(records, at, day) and not exists_on(records, target, day)
  }
}

spec fn is_valid_on<K: Key + Copy>(records: [Record<K>], at: Int, day: Int) -> Bool {
  0 <= at < records.size and records[at].period.has(day)
}

// The record at this position has the finding's key, and is valid throughout its period.
spec fn spans<K: Key + Copy>(records: [Record<K>], at: Int, finding: Finding<K>) -> Bool {
  0 <= at < records.size
    and records[at].key == finding.key
    and finding.period.is_within(records[at].period)
}

// The findings have all of the key's overlaps and gaps that these rules forbid.
pub spec fn shows_all_forbidden<K: Key + Copy>(
  found: [Finding<K>],
  records: [Record<K>],
  key: K,
  rules: Rules,
) -> Bool {
  (not rules.no_overlap or shows_every_overlap(found, records, key))
    and (not rules.continuous or shows_every_gap(found, records, key))
}

// Each day that a version of the key shares with another is in a finding that names that version.
pub spec fn shows_every_overlap<K: Key + Copy>(
  found: [Finding<K>],
  records: [Record<K>],
  key: K,
) -> Bool {
  every at, record in records {
    every day: Int {
      if record.key == key and shares_day(records, at, day) {
        any finding in found { shows_overlap(finding, at, day) }
      }
    }
  }
}

pub spec fn shows_every_gap<K: Key + Copy>(
  found: [Finding<K>],
  records: [Record<K>],
  key: K,
) -> Bool {
  every day: Int {
    if is_between_versions(records, key, day) { shows_gap(found, key, day) }
  }
}

pub spec fn shows_gap<K: Key + Copy>(found: [Finding<K>], key: K, day: Int) -> Bool {
  any finding in found {
    finding.problem is :gap and finding.key == key and finding.period.has(day)
  }
}

// Each of the record's days that a target lacks is in a finding that names the record and the
// target.
pub spec fn shows_every_break<K: Key + Copy>(
  found: [Finding<K>],
  records: [Record<K>],
  at: Int,
) -> Bool {
  0 <= at < records.size and every target in records[at].references {
    every day: Int {
      if records[at].period.has(day) and not exists_on(records, target, day) {
        any finding in found { shows_break(finding, at, target, day) }
      }
    }
  }
}

pub spec fn shows_overlap<K: Key + Copy>(finding: Finding<K>, at: Int, day: Int) -> Bool {
  finding.period.has(day)
    and finding.problem is :overlap(earlier, later)
    and (earlier == at or later == at)
}

pub spec fn shows_break<K: Key + Copy>(finding: Finding<K>, at: Int, target: K, day: Int) -> Bool {
  finding.period.has(day) and match finding.problem {
    :uncovered(record, named) | :unknown_target(record, named) => record == at and named == target
    :overlap(_, _) | :gap => false
  }
}

// Once the plan is carried out, some version of the key is valid on that day.
pub spec fn plan_keeps<K: Key + Copy>(
  plan: Plan<K>,
  records: [Record<K>],
  key: K,
  day: Int,
) -> Bool {
  plan.kept.size == records.size
    and any at, record in records { record.key == key and covers(plan.kept[at], day) }
}

// Once the plan is carried out, the key has no version on that day, but has one before it and one
// after it.
pub spec fn plan_leaves_gap<K: Key + Copy>(
  plan: Plan<K>,
  records: [Record<K>],
  key: K,
  day: Int,
) -> Bool {
  not plan_keeps(plan, records, key, day)
    and (any earlier: Int { earlier < day and plan_keeps(plan, records, key, earlier) })
    and (any later: Int { day < later and plan_keeps(plan, records, key, later) })
}

// Once the plan is carried out, this overlap or broken reference is there on every day of its
// period. A target is only called unknown if it keeps no day at all.
pub spec fn plan_leaves_fault<K: Key + Copy>(
  plan: Plan<K>,
  records: [Record<K>],
  fault: Finding<K>,
) -> Bool {
  match fault.problem {
    :overlap(earlier, later) => earlier != later
      and keeps_all_of(plan, records, earlier, fault)
      and keeps_all_of(plan, records, later, fault)
    :gap => false
    :uncovered(at, target) | :unknown_target(at, target) => keeps_all_of(plan, records, at, fault)
      and records[at].references.has(target)
      and (fault.problem is :uncovered(_, _))
        == (any day: Int { plan_keeps(plan, records, target, day) })
      and every day: Int {
        if fault.period.has(day) { not plan_keeps(plan, records, target, day) }
      }
  }
}

// The record at this position has the fault's key, and keeps all of its period.
spec fn keeps_all_of<K: Key + Copy>(
  plan: Plan<K>,
  records: [Record<K>],
  at: Int,
  fault: Finding<K>,
) -> Bool {
  plan.kept.size == records.size
    and 0 <= at < records.size
    and records[at].key == fault.key
    and every day: Int {
      if fault.period.has(day) { covers(plan.kept[at], day) }
    }
}

pub spec fn is_cut<K: Key + Copy>(cuts: [Cut<K>], day: Int) -> Bool {
  any cut in cuts { cut.period.has(day) }
}

// All of the preferred version's days are locked days of both.
pub spec fn is_locked_in_both<K: Key + Copy>(preferred: Record<K>, other: Record<K>) -> Bool {
  every day: Int {
    if preferred.period.has(day) { preferred.is_locked(day) and other.is_locked(day) }
  }
}

// The preferred version may be what an earlier plan left of one that the other replaced.
pub spec fn may_be_leftover<K: Key + Copy>(preferred: Record<K>, other: Record<K>) -> Bool {
  is_locked_in_both(preferred, other)
    and (preferred.period.start == other.period.start
      or not covers(preferred.locks, preferred.period.start - 1))
}

// The record at `at` replaces the one at `other` if they share a day.
pub spec fn can_replace<K: Key + Copy>(records: [Record<K>], at: Int, other: Int) -> Bool {
  opaque

  0 <= at < records.size
    and 0 <= other < records.size
    and records[at].key == records[other].key
    and outranks(records, at, other)
    and not may_be_leftover(records[at], records[other])
}

// The record at this position is valid on that day, and has shared it or an earlier one with a
// version that can replace it. These rules, which are its key's, have it stay ended.
pub spec fn is_replaced<K: Key + Copy>(
  records: [Record<K>],
  rules: Rules,
  at: Int,
  day: Int,
) -> Bool {
  rules.no_overlap
    and rules.replaced_stay_ended
    and is_valid_on(records, at, day)
    and any other, rival in records {
      can_replace(records, other, at) and any shared_day: Int {
        shared_day <= day and records[at].period.has(shared_day) and rival.period.has(shared_day)
      }
    }
}

// The cut's reason holds on each of its days, for the record at this position, whose key has these
// rules. A replaced day is cut for no other reason.
pub spec fn is_justified<K: Key + Copy>(
  cut: Cut<K>,
  plan: Plan<K>,
  records: [Record<K>],
  at: Int,
  rules: Rules,
) -> Bool {
  0 <= at < records.size and every day: Int {
    not cut.period.has(day) or match cut.reason {
      :missing_target(target) => not is_replaced(records, rules, at, day)
        and records[at].references.has(target)
        and not plan_keeps(plan, records, target, day)
      :superseded => not is_replaced(records, rules, at, day)
        and rules.no_overlap
        and plan_keeps(plan, records, records[at].key, day)
      :replaced => is_replaced(records, rules, at, day)
    }
  }
}

// The cuts for being replaced come after all others. They're in order, and none touch.
pub spec fn has_replaced_last<K: Key + Copy>(cuts: [Cut<K>]) -> Bool {
  every i, cut in cuts {
    every j in 0..i {
      if cuts[j].reason is :replaced {
        cut.reason is :replaced and cuts[j].period.end < cut.period.start
      }
    }
  }
}

// On that day, each of these keys has a version that's locked, or that isn't replaced and refers to
// nothing outside them. However the records are cut, if only locked days are left broken or
// replaced, the keys that keep a day are such a group.
pub spec fn can_exist_together<K: Key + Copy>(
  records: [Record<K>],
  rules_for: pure fn(K) -> Rules,
  keys: [K],
  day: Int,
) -> Bool {
  every key in keys {
    any at, record in records {
      record.key == key
        and record.period.has(day)
        and (record.is_locked(day)
          or (not is_replaced(records, rules_for(record.key), at, day)
            and every target in record.references { keys.has(target) }))
    }
  }
}

// The same, if these held days count as locked.
pub spec fn can_exist_with_holds<K: Key + Copy>(
  records: [Record<K>],
  rules_for: pure fn(K) -> Rules,
  held: [Hold<K>],
  keys: [K],
  day: Int,
) -> Bool {
  every key in keys {
    any at, record in records {
      record.key == key
        and record.period.has(day)
        and (is_pinned(records, held, at, day)
          or (not is_replaced(records, rules_for(record.key), at, day)
            and every target in record.references { keys.has(target) }))
    }
  }
}

pub spec fn is_held<K: Key + Copy>(held: [Hold<K>], at: Int, day: Int) -> Bool {
  any hold in held { hold.record == at and hold.period.has(day) }
}

// The record at this position is locked or held on that day.
pub spec fn is_pinned<K: Key + Copy>(
  records: [Record<K>],
  held: [Hold<K>],
  at: Int,
  day: Int,
) -> Bool {
  is_valid_on(records, at, day) and (records[at].is_locked(day) or is_held(held, at, day))
}

// The key has a version on that day, but would have none if only locked days were spared.
pub spec fn is_at_risk<K: Key + Copy>(
  records: [Record<K>],
  rules_for: pure fn(K) -> Rules,
  key: K,
  day: Int,
) -> Bool {
  exists_on(records, key, day) and not any keys: List<K> {
    keys.has(key) and can_exist_together(records, rules_for, keys, day)
  }
}

// The record is valid on that day and its key is at risk. If its rules forbid overlaps, no
// version that's valid then outranks it.
pub spec fn can_be_held<K: Key + Copy>(
  records: [Record<K>],
  rules_for: pure fn(K) -> Rules,
  at: Int,
  day: Int,
) -> Bool {
  is_valid_on(records, at, day)
    and is_at_risk(records, rules_for, records[at].key, day)
    and not (rules_for(records[at].key).no_overlap and any other, rival in records {
      rival.key == records[at].key and rival.period.has(day) and outranks(records, other, at)
    })
}

// A record that's locked on that day, or is at one of these positions, refers to the key.
pub spec fn is_needed<K: Key + Copy>(
  records: [Record<K>],
  positions: [Int],
  key: K,
  day: Int,
) -> Bool {
  any at, record in records {
    (record.is_locked(day) or positions.has(at)) and record.references.has(key)
  }
}

// Each hold has its record's key. They're in order by record and then by date, and none touch.
pub spec fn are_in_order<K: Key + Copy>(held: [Hold<K>], records: [Record<K>]) -> Bool {
  (every hold in held {
    hold.record < records.size and hold.key == records[hold.record].key
  })
    and every i, hold in held {
      every j in 0..i {
        held[j].record < hold.record
          or (held[j].record == hold.record and held[j].period.end < hold.period.start)
      }
    }
}

// The record at `at` starts later than the one at `other`, or else is shorter, or else is listed
// later.
pub spec fn outranks<K: Key + Copy>(records: [Record<K>], at: Int, other: Int) -> Bool {
  own = records.get(at)?.period else return false
  rival = records.get(other)?.period else return false
  if own.start != rival.start { return own.start > rival.start }
  if own.end != rival.end { return own.end < rival.end }
  at > other
}
