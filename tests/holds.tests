import periods { Record, Rules }
import ../calendar/helpers { span, year }
import ./kit { expect_one_plan_settles, no_overlap, row, texts }

test "a locked day holds what it refers to, to any depth, and others may rely on that" {
  (onward, december) = (span("2025-01-01", ""), span("2025-12-01", "2025-12-31"))
  firm = span("2025-01-01", "2025-09-30")
  records = [
    row("Firm", firm),
    row("Sales", onward, ["Firm"]),
    row("Ann", onward, ["Sales"]),
    row("Bo", onward, ["Sales"]),
    row("Pay", december, ["Ann"], locks: [december]),
  ]

  plan = expect_one_plan_settles(records, [("Sales", Rules { continuous: true })])
  expect texts(plan.held) == [
    "Sales: record 1 is held from 2025-12-01 through 2025-12-31",
    "Ann: record 2 is held from 2025-12-01 through 2025-12-31",
  ]

  expect plan.repairs.map(repair => repair.record) == [1, 2, 3]
  expect plan.repairs.all(repair => repair.change == :split([firm, december]))
  expect texts(plan.remaining_gaps)
    == ["Sales: no version is valid from 2025-10-01 through 2025-11-30"]
  expect texts(plan.remaining_faults)
    == ["Sales: record 1 refers to Firm, which doesn't exist from 2025-12-01 through 2025-12-31"]
}

fn three_versions() -> List<Record<Text>> {
  [
    row("Ann", span("2024-01-01", "2025-03-31")),
    row("Ann", year(2025), ["Print"]),
    row("Ann", span("2025-07-01", "2025-12-31"), ["Post"]),
    row("Pay", year(2025), ["Ann"], locks: [year(2025)]),
  ]
}

test "all of a key's versions are held, but only on the days that it's at risk" {
  plan = expect_one_plan_settles(three_versions())
  expect texts(plan.held) == [
    "Ann: record 1 is held from 2025-04-01 through 2025-12-31",
    "Ann: record 2 is held from 2025-07-01 through 2025-12-31",
  ]

  expect texts(plan.repairs) == ["Ann: trim record 1 to run from 2025-04-01 through 2025-12-31"]
  expect texts(plan.remaining_faults) == [
    "Ann: record 1 refers to the unknown Print from 2025-04-01 through 2025-12-31",
    "Ann: record 2 refers to the unknown Post from 2025-07-01 through 2025-12-31",
  ]
}

test "where overlaps are forbidden, only the preferred version is held" {
  plan = expect_one_plan_settles(three_versions(), [("Ann", no_overlap)])
  expect texts(plan.held) == [
    "Ann: record 1 is held from 2025-04-01 through 2025-06-30",
    "Ann: record 2 is held from 2025-07-01 through 2025-12-31",
  ]

  expect texts(plan.repairs) == ["Ann: trim record 1 to run from 2025-04-01 through 2025-06-30"]
  expect texts(plan.remaining_faults) == [
    "Ann: record 1 refers to the unknown Print from 2025-04-01 through 2025-06-30",
    "Ann: record 2 refers to the unknown Post from 2025-07-01 through 2025-12-31",
  ]
}

test "holds go round a circle, which is removed if nothing is locked" {
  march = span("2026-03-01", "2026-03-31")
  circle = [row("Ann", year(2026), ["Bo"]), row("Bo", year(2026), ["Ann", "Print"])]
  plan = expect_one_plan_settles(circle + [row("Pay", march, ["Ann"], locks: [march])])
  expect plan.held.map(hold => (hold.record, hold.period)) == [(0, march), (1, march)]
  expect plan.repairs.map(repair => (repair.record, repair.change))
    == [(0, :trim(march)), (1, :trim(march))]
  expect texts(plan.remaining_faults)
    == ["Bo: record 1 refers to the unknown Print from 2026-03-01 through 2026-03-31"]

  unlocked = expect_one_plan_settles(circle + [row("Pay", march, ["Ann"])])
  expect unlocked.repairs.map(repair => repair.change) == [:remove, :remove, :remove]
  expect unlocked.held.is_empty() and unlocked.remaining_faults.is_empty()
}

test "a version that relies on a held day may win it from a sound one" {
  records = [
    row("Sales", year(2025), ["Print"]),
    row("Pay", year(2025), ["Sales"], locks: [year(2025)]),
    row("Ann", year(2025)),
    row("Ann", span("2025-07-01", "2025-12-31"), ["Sales"]),
  ]

  plan = expect_one_plan_settles(records, [("Ann", no_overlap)])
  expect texts(plan.held) == ["Sales: record 0 is held from 2025-01-01 through 2025-12-31"]
  expect texts(plan.repairs) == ["Ann: trim record 2 to run from 2025-01-01 through 2025-06-30"]
}
