// A function that takes a closure is proved for the closures that it's given. These calls let any
// keys have any rules, so that the proofs don't depend on the ones that the demo chooses.

import ./periods { Finding, Plan, Record, Rules }

pub fn validate_by_any_rules(
  records: [Record<Text>],
  rules: Map<Text, Rules>,
) -> List<Finding<Text>> {
  periods.validate(records, key => rules.get(key) else Rules {})
}

pub fn repair_by_any_rules(records: [Record<Text>], rules: Map<Text, Rules>) -> Plan<Text> {
  periods.suggest_repairs(records, key => rules.get(key) else Rules {})
}
