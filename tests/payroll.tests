// Builds records that span years and have locks, for the examples of locked and held days.

import periods { Notation, Period, Plan, Record, Rules, suggest_repairs }

// The days from `first` through `last`. A side that's empty is open.
pub fn span(first: Str, last: Str) -> Period {
  Notation { end_style: :inclusive }.parse(first, last)
}

pub fn year(number: Int) -> Period { span("{number}-01-01", "{number}-12-31") }

pub fn row(
  key: Str,
  period: Period,
  take references: List<Text> = [],
  take locks: List<Period> = [],
) -> Record<Text> {
  Record { key, period, references, locks }
}

// Returns the plan where only this key has rules. It checks that once that's carried out, a second
// plan has no repairs, and leaves the same keys and days wrong.
pub fn plan_for(records: [Record<Text>], key: Str = "", rules: Rules = Rules {}) -> Plan<Text> {
  plan = suggest_repairs(records, own => if own == key { rules } else { Rules {} })
  repaired = carried_out(plan, records)
  again = suggest_repairs(repaired, own => if own == key { rules } else { Rules {} })
  expect again.repairs.is_empty()
  expect wrong_days(again) == wrong_days(plan)
  plan
}

// Each record, once for each period that it keeps.
pub fn carried_out(plan: Plan<Text>, records: [Record<Text>]) -> List<Record<Text>> {
  var repaired = List<Record<Text>>()
  for at, record in records {
    repaired.append(plan.kept[at].map(period => Record { ..record, period }))
  }

  repaired
}

fn wrong_days(plan: Plan<Text>) -> List<(Text, Period)> {
  (plan.remaining_faults + plan.remaining_gaps).map(finding => (finding.key, finding.period))
}

pub fn texts<T: Shown>(items: [T]) -> List<Text> { items.map(item => "{item}") }
