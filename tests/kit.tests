// Builds the records, rules and plans of the tests' examples.

import periods { Notation, Period, Plan, Record, Rules, suggest_repairs }

pub const no_overlap = Rules { no_overlap: true }
pub const strict = Rules { no_overlap: true, continuous: true }
pub const stay_ended = Rules { no_overlap: true, replaced_stay_ended: true }

pub fn row(
  key: Str,
  period: Period,
  take references: List<Text> = [],
  take locks: List<Period> = [],
) -> Record<Text> {
  Record { key, period, references, locks }
}

// Returns the plan where only this key has rules. It checks that once that's carried out, a second
// plan has no repairs, and leaves the same keys and days wrong.
pub fn plan_for(records: [Record<Text>], key: Str = "", rules: Rules = Rules {}) -> Plan<Text> {
  plan = suggest_repairs(records, own => if own == key { rules } else { Rules {} })
  repaired = carried_out(plan, records)
  again = suggest_repairs(repaired, own => if own == key { rules } else { Rules {} })
  expect again.repairs.is_empty()
  expect wrong_days(again) == wrong_days(plan)
  plan
}

// Each record, once for each period that it keeps.
pub fn carried_out(plan: Plan<Text>, records: [Record<Text>]) -> List<Record<Text>> {
  var repaired = List<Record<Text>>()
  for at, record in records {
    repaired.append(plan.kept[at].map(period => Record { ..record, period }))
  }

  repaired
}

fn wrong_days(plan: Plan<Text>) -> List<(Text, Period)> {
  (plan.remaining_faults + plan.remaining_gaps).map(finding => (finding.key, finding.period))
}

pub fn texts<T: Shown>(items: [T]) -> List<Text> { items.map(item => "{item}") }
