// Makes a plan. It finds the replaced days, then the held ones, then those that survive the cuts
// for each key, and last which of the key's versions keep them.

import ../calendar/days { Days, is_in_gap }
import ../calendar/period { Boundary }
import ./cascade { surviving_days }
import ./days_by_key { DaysByKey }
import ./faults { find_faults, shows_kept_breaks }
import ./findings { Finding, gaps }
import ./holding { find_holds }
import ./meaning {
  can_exist_together, can_exist_with_holds, is_at_risk, is_pinned, outranks, plan_keeps,
  plan_leaves_fault, plan_leaves_gap, shows_gap,
}
import ./plan { Hold, Plan }
import ./precedence { is_kept, settle_overlaps }
import ./records { History, Record, Rules, exists_on, has_no_locks, histories_of }
import ./repairs { repairs_for }
import ./replacement { are_cutoffs, cutoffs_of, unreplaced_rivals_are_locked }
import ./support { is_supported, supported_days }
import ./survival { are_final, can_survive_together }

pub fn make_plan<K: Key + Copy>(records: [Record<K>], rules_for: pure fn(K) -> Rules) -> Plan<K> {
  histories = histories_of(records)
  cutoffs = cutoffs_of(records, histories, rules_for)
  held = find_holds(records, cutoffs, histories, rules_for)

  // Cutting a version's replaced days never hands them to an unlocked one that it outranks.
  proof unreplaced_rivals_are_locked(cutoffs, records, rules_for)

  // Other records may rely on the held days, so the cuts spare those as they do locked ones.
  with_holds: [Record<K>] = if held.is_empty() { records } else { lock_holds(records, held) }
  prove has_holds_locked(with_holds, records, held)
  surviving = surviving_days(histories, with_holds, cutoffs)
  kept = kept_days(with_holds, cutoffs, surviving, rules_for)
  plan = Plan {
    repairs: repairs_for(with_holds, cutoffs, kept, surviving),
    remaining_gaps: forbidden_gaps(histories, surviving, rules_for),
    remaining_faults: if has_no_locks(records) {
      []
    } else {
      find_faults(with_holds, kept, surviving, rules_for)
    },
    kept: kept.map(days => days.periods),
    held,
  }

  // The claims of suggest_repairs rest on these steps. They carry what's known of the surviving
  // days and of `with_holds` over to the plan and the records that were given.
  proof holds_act_as_locks(plan, with_holds, records, cutoffs, rules_for)
  prove every key: K {
    every day: Int {
      plan_keeps(plan, records, key, day) == surviving.has(key, day)
    }
  }

  prove every at, record in with_holds {
    every day: Int {
      if is_supported(surviving, record, cutoffs[at], day) { surviving.has(record.key, day) }
    }
  }

  prove every at, record in records {
    every day: Int {
      is_supported(surviving, with_holds[at], cutoffs[at], day)
        == (record.period.has(day)
          and (is_pinned(records, plan.held, at, day)
            or (day < cutoffs[at]
              and every target in record.references { plan_keeps(plan, records, target, day) })))
    }
  }

  prove every key: K {
    every day: Int {
      if exists_on(records, key, day) and not is_at_risk(records, rules_for, key, day) {
        surviving.has(key, day)
      }
    }
  }

  prove every fault in plan.remaining_faults { plan_leaves_fault(plan, with_holds, fault) }
  prove every at in 0..records.size {
    shows_kept_breaks(plan.remaining_faults, with_holds, kept, surviving, at)
  }

  proof gaps_agree(plan, records, surviving)
  plan
}

// `with_holds` is the same as `records`, except that the held days are locked too.
spec fn has_holds_locked<K: Key + Copy>(
  with_holds: [Record<K>],
  records: [Record<K>],
  held: [Hold<K>],
) -> Bool {
  with_holds.size == records.size and every at, record in records {
    with_holds[at].key == record.key
      and with_holds[at].period == record.period
      and identical(with_holds[at].references, record.references)
      and every day: Int {
        with_holds[at].is_locked(day) == is_pinned(records, held, at, day)
      }
  }
}

fn lock_holds<K: Key + Copy>(records: [Record<K>], held: [Hold<K>]) -> List<Record<K>> {
  claim has_holds_locked(result, records, held)

  var with_holds = copy records
  for hold in held { with_holds[hold.record].locks.push(hold.period) }
  with_holds
}

fn kept_days<K: Key + Copy>(
  records: [Record<K>],
  cutoffs: [Boundary],
  surviving: DaysByKey<K>,
  rules_for: pure fn(K) -> Rules,
) -> List<Days> {
  proved require are_final(surviving, records, cutoffs)
  claim result.size == records.size and every at, record in records {
    every day: Int {
      result[at].has(day)
        == (is_supported(surviving, record, cutoffs[at], day)
          and (record.is_locked(day)
            or not rules_for(record.key).no_overlap
            or not is_superseded(surviving, records, cutoffs, at, day)))
    }
  }

  claim every key: K {
    every day: Int {
      is_kept(result, records, key, day) == surviving.has(key, day)
    }
  }

  var kept = List.filled_by(records.size, at => supported_days(surviving, records[at], cutoffs[at]))

  // Overlaps come second, so that no version gives way to one that's then cut. Settling them costs
  // a key none of its days, so it can't break a reference.
  settle_overlaps(edit kept, records, surviving.histories, rules_for)
  kept
}

// A version of the record's key is locked on that day, or is supported and outranks it.
spec fn is_superseded<K: Key + Copy>(
  surviving: DaysByKey<K>,
  records: [Record<K>],
  cutoffs: [Boundary],
  at: Int,
  day: Int,
) -> Bool {
  cutoffs.size == records.size and 0 <= at < records.size and any other, rival in records {
    rival.key == records[at].key
      and (rival.is_locked(day)
        or (outranks(records, other, at) and is_supported(surviving, rival, cutoffs[other], day)))
  }
}

fn forbidden_gaps<K: Key + Copy>(
  histories: Map<K, History>,
  surviving: DaysByKey<K>,
  rules_for: pure fn(K) -> Rules,
) -> List<Finding<K>> {
  from histories
  proved require identical(surviving.histories, histories)
  claim every finding in result { finding.problem is :gap }
  claim every key: K {
    every day: Int {
      shows_gap(result, key, day) == (rules_for(key).continuous and has_gap(surviving, key, day))
    }
  }

  var found = List<Finding<K>>()
  for at, days in surviving.sets {
    invariant every key: K {
      every day: Int {
        shows_gap(found, key, day)
          == (histories.position(key) is some(done)
            and done < at
            and rules_for(key).continuous
            and has_gap(surviving, key, day))
      }
    }

    key = histories.key_at(at)
    if rules_for(key).continuous { found.append(gaps(key, days)) }
  }

  found
}

spec fn has_gap<K: Key + Copy>(surviving: DaysByKey<K>, key: K, day: Int) -> Bool {
  surviving.get(key) is some(days) and is_in_gap(days.periods, day)
}

proof fn holds_act_as_locks<K: Key + Copy>(
  plan: Plan<K>,
  with_holds: [Record<K>],
  records: [Record<K>],
  cutoffs: [Boundary],
  rules_for: pure fn(K) -> Rules,
) {
  require has_holds_locked(with_holds, records, plan.held)
    and are_cutoffs(cutoffs, records, rules_for)
  claim every key: K {
    every day: Int {
      plan_keeps(plan, records, key, day) == plan_keeps(plan, with_holds, key, day)
    }
  }

  claim every keys: List<K> {
    every day: Int {
      if can_exist_with_holds(records, rules_for, plan.held, keys, day)
          or can_exist_together(records, rules_for, keys, day) {
        can_survive_together(with_holds, cutoffs, keys, day)
      }
    }
  }

  claim every fault in plan.remaining_faults {
    if plan_leaves_fault(plan, with_holds, fault) { plan_leaves_fault(plan, records, fault) }
  }
}

proof fn gaps_agree<K: Key + Copy>(plan: Plan<K>, records: [Record<K>], surviving: DaysByKey<K>) {
  require every key: K {
    every day: Int {
      plan_keeps(plan, records, key, day) == surviving.has(key, day)
    }
  }

  claim every key: K {
    every day: Int {
      plan_leaves_gap(plan, records, key, day) == has_gap(surviving, key, day)
    }
  }
}
