// Builds the records, rules and plans of the tests' examples.

import periods { Notation, Period, Plan, Record, Rules, suggest_repairs }

pub const no_overlap = Rules { no_overlap: true }
pub const strict = Rules { no_overlap: true, continuous: true }
pub const stay_ended = Rules { no_overlap: true, replaced_stay_ended: true }

pub fn row(
  key: Str,
  period: Period,
  take references: List<Text> = [],
  take locks: List<Period> = [],
) -> Record<Text> {
  Record { key, period, references, locks }
}

// A key that isn't listed has no rules.
pub fn plan_for(records: [Record<Text>], rules: [(Text, Rules)]) -> Plan<Text> {
  by_key = Map.of_pairs(rules)
  suggest_repairs(records, key => by_key.get(key) else Rules {})
}

// Returns the plan, and checks that once it's carried out, a second plan has no repairs and leaves
// the same keys and days wrong.
pub fn expect_one_plan_settles(records: [Record<Text>], rules: [(Text, Rules)] = []) -> Plan<Text> {
  plan = plan_for(records, rules)
  again = plan_for(carried_out(plan, records), rules)
  expect again.repairs.is_empty()
  expect wrong_days(again) == wrong_days(plan)
  plan
}

// Each record, once for each period that it keeps.
pub fn carried_out(plan: Plan<Text>, records: [Record<Text>]) -> List<Record<Text>> {
  var repaired = List<Record<Text>>()
  for at, record in records {
    repaired.append(plan.kept[at].map(period => Record { ..record, period }))
  }

  repaired
}

fn wrong_days(plan: Plan<Text>) -> List<(Text, Period)> {
  (plan.remaining_faults + plan.remaining_gaps).map(finding => (finding.key, finding.period))
}

pub fn texts<T: Shown>(items: [T]) -> List<Text> { items.map(item => "{item}") }
