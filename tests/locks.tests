import periods { Cut, Finding, Rules, validate }
import ../calendar/helpers { span, year }
import ./kit { expect_one_plan_settles, no_overlap, row, texts }

test "a closed year outlives its department, and knock-on cuts stop at it" {
  records = [
    row("Sales", span("2020-01-01", "2025-10-31")),
    row("Ann", span("2025-01-01", "2026-12-31"), ["Sales"], locks: [span("", "2025-12-31")]),
    row("Pay", span("2025-06-01", "2026-06-30"), ["Ann"]),
  ]

  expect validate(records, _ => Rules {}) == [
    Finding<Text> {
      key: "Ann",
      period: span("2025-11-01", "2026-12-31"),
      problem: :uncovered(1, "Sales"),
    },
  ]

  plan = expect_one_plan_settles(records)
  expect texts(plan.repairs) == [
    "Ann: trim record 1 to run from 2025-01-01 through 2025-12-31",
    "Pay: trim record 2 to run from 2025-06-01 through 2025-12-31",
  ]

  expect plan.repairs[0].cuts
    == [Cut<Text> { period: year(2026), reason: :missing_target("Sales") }]
  expect plan.held.is_empty()
  expect texts(plan.remaining_faults)
    == ["Ann: record 1 refers to Sales, which doesn't exist from 2025-11-01 through 2025-12-31"]
}

test "locks may adjoin, come in any order, reach beyond their record or miss it" {
  locks = [
    span("2026-03-01", "2026-03-31"),
    span("2026-02-01", "2026-02-28"),
    span("2026-12-01", ""),
    year(2019),
  ]

  plan = expect_one_plan_settles([row("Ann", year(2026), ["Print"], locks)])
  expect plan.repairs.map(repair => repair.change)
    == [:split([span("2026-02-01", "2026-03-31"), span("2026-12-01", "2026-12-31")])]
  expect plan.held.is_empty()
  expect texts(plan.remaining_faults) == [
    "Ann: record 0 refers to the unknown Print from 2026-02-01 through 2026-03-31",
    "Ann: record 0 refers to the unknown Print from 2026-12-01 through 2026-12-31",
  ]
}

test "a lock that misses its record, or merely touches it, gives it no day" {
  plan = expect_one_plan_settles([
    row("Ann", year(2026), ["Print"], locks: [year(each(2019, 2025, 2027))]),
  ])
  expect texts(plan.repairs) == ["Ann: remove record 0"]
  expect plan.held.is_empty() and plan.remaining_faults.is_empty()
}

test "a lock that's open on both sides keeps a record whole" {
  plan = expect_one_plan_settles([row("Ann", year(2026), ["Print"], locks: [span("", "")])])
  expect plan.repairs.is_empty() and plan.kept == [[year(2026)]]
  expect plan.held.is_empty()
  expect texts(plan.remaining_faults)
    == ["Ann: record 0 refers to the unknown Print from 2026-01-01 through 2026-12-31"]
}

test "a locked version wins its days from one that starts later" {
  records = [
    row("Ann", span("2025-01-01", ""), locks: [year(2025)]),
    row("Ann", span("2025-10-01", "")),
  ]

  plan = expect_one_plan_settles(records, [("Ann", no_overlap)])
  expect texts(plan.repairs) == [
    "Ann: trim record 0 to run from 2025-01-01 through 2025-12-31",
    "Ann: trim record 1 to run from 2026-01-01 onward",
  ]

  expect texts(plan.repairs.flat_map(repair => repair.cuts)) == [
    "another version takes over from 2026-01-01 onward",
    "another version takes over from 2025-10-01 through 2025-12-31",
  ]
  expect plan.held.is_empty() and plan.remaining_faults.is_empty()
}

test "versions that are locked on the same day all keep it" {
  records = [
    row("Ann", span("2025-01-01", ""), locks: [year(2025)]),
    row("Ann", span("2025-10-01", ""), locks: [year(2025)]),
  ]

  plan = expect_one_plan_settles(records, [("Ann", no_overlap)])
  expect texts(plan.repairs) == ["Ann: trim record 0 to run from 2025-01-01 through 2025-12-31"]
  expect plan.held.is_empty()
  expect texts(plan.remaining_faults)
    == ["Ann: records 0 and 1 overlap from 2025-10-01 through 2025-12-31"]
}

test "a locked version wins its days even if its own reference is broken" {
  june = span("2026-06-01", "2026-06-30")
  records = [row("Ann", year(2026), ["Print"], locks: [june]), row("Ann", year(2026))]
  plan = expect_one_plan_settles(records, [("Ann", no_overlap)])
  expect plan.repairs.map(repair => repair.change)
    == [:trim(june), :split([span("2026-01-01", "2026-05-31"), span("2026-07-01", "2026-12-31")])]
  expect texts(plan.repairs.flat_map(repair => repair.cuts)) == [
    "Print is missing from 2026-01-01 through 2026-05-31",
    "Print is missing from 2026-07-01 through 2026-12-31",
    "another version takes over from 2026-06-01 through 2026-06-30",
  ]
  expect plan.held.is_empty()
  expect texts(plan.remaining_faults)
    == ["Ann: record 0 refers to the unknown Print from 2026-06-01 through 2026-06-30"]
}

test "a target whose versions are all removed is left unknown" {
  records = [row("Sales", year(2024), ["Print"]), row("Ann", year(2025), ["Sales"], [year(2025)])]
  plan = expect_one_plan_settles(records)
  expect texts(plan.repairs) == ["Sales: remove record 0"]
  expect texts(plan.remaining_faults)
    == ["Ann: record 1 refers to the unknown Sales from 2025-01-01 through 2025-12-31"]
}

test "a split record's broken references are listed piece by piece" {
  plan = expect_one_plan_settles([
    row("Ann", span("", ""), ["Print", "Post"], locks: [year(2026), year(2024)]),
  ])
  expect texts(plan.remaining_faults) == [
    "Ann: record 0 refers to the unknown Print from 2024-01-01 through 2024-12-31",
    "Ann: record 0 refers to the unknown Post from 2024-01-01 through 2024-12-31",
    "Ann: record 0 refers to the unknown Print from 2026-01-01 through 2026-12-31",
    "Ann: record 0 refers to the unknown Post from 2026-01-01 through 2026-12-31",
  ]
}

test "an overlap that's left names first the record that starts first once it's repaired" {
  records = [
    row("Ann", span("2020-01-01", ""), ["Print"], locks: [year(2025)]),
    row("Ann", span("2024-01-01", ""), locks: [year(2025)]),
  ]

  plan = expect_one_plan_settles(records, [("Ann", no_overlap)])
  expect texts(plan.remaining_faults) == [
    "Ann: records 1 and 0 overlap from 2025-01-01 through 2025-12-31",
    "Ann: record 0 refers to the unknown Print from 2025-01-01 through 2025-12-31",
  ]
}
