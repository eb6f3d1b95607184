// A function that takes a closure is proved for the closures that it's given. These calls let any
// keys have any rules, so that the proofs don't depend on the ones that the demo chooses.

import ./calendar/days { are_apart, covers }
import ./history/meaning { can_exist_together, plan_keeps }
import ./history/records { exists_on }
import ./periods { Finding, Period, Plan, Record, Rules }

part proofs/lemmas

pub fn validate_by_any_rules(
  records: [Record<Text>],
  rules: Map<Text, Rules>,
) -> List<Finding<Text>> {
  periods.validate(records, key => rules.get(key) else Rules {})
}

pub fn repair_by_any_rules(records: [Record<Text>], rules: Map<Text, Rules>) -> Plan<Text> {
  periods.suggest_repairs(records, key => rules.get(key) else Rules {})
}

// Records that have no findings, or only gaps, get no repairs. All others get some.
pub fn only_faults_are_repaired(records: [Record<Text>], rules: Map<Text, Rules>) -> Bool {
  claim result

  found = validate_by_any_rules(records, rules)
  plan = repair_by_any_rules(records, rules)
  is_sound = found.all(finding => finding.problem is :gap)
  if is_sound {
    prove has_no_broken_reference(records)
    prove every key: Text {
      every day: Int {
        if exists_on(records, key, day) { plan_keeps(plan, records, key, day) }
      }
    } by {
      is_in_a_group(records, key, day)
    }

    prove every at, record in records {
      every day: Int { covers(plan.kept[at], day) == record.period.has(day) }
    }

    prove every at, record in records { plan.kept[at] == [record.period] } by {
      is_whole(plan.kept[at], record.period)
    }
  }

  if plan.repairs.is_empty() {
    prove every at, record in records {
      every day: Int { covers(plan.kept[at], day) == record.period.has(day) }
    }

    prove has_no_broken_reference(records)
    prove every finding in found { finding.problem is :gap } by {
      prove finding.period.has(finding.period.start)
    }
  }

  plan.repairs.is_empty() == is_sound
}
