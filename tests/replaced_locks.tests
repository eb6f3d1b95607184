// Where replaced versions stay ended, a plan still takes no locked day and breaks no reference.

import periods { Record, Rules }
import ../calendar/helpers { span, year }
import ./kit { carried_out, expect_one_plan_settles, plan_for, row, stay_ended, texts }

test "a replaced version keeps its locked days, and loses those on either side" {
  records = [
    row("Ann", span("2020-01-01", ""), locks: [year(2026)]),
    row("Ann", span("2024-01-01", "2025-03-31")),
  ]

  plan = expect_one_plan_settles(records, [("Ann", stay_ended)])
  expect plan.kept == [[span("2020-01-01", "2023-12-31"), year(2026)], [records[1].period]]
  expect texts(plan.repairs[0].cuts)
    == ["it's replaced from 2024-01-01 through 2025-12-31", "it's replaced from 2027-01-01 onward"]
  expect plan.held.is_empty() and plan.remaining_faults.is_empty()
}

test "a version is replaced even by one that loses all its days to a lock" {
  records = [
    row("Ann", span("2020-01-01", ""), locks: [span("", "2025-12-31")]),
    row("Ann", span("2024-01-01", "2025-03-31")),
  ]

  plan = expect_one_plan_settles(records, [("Ann", stay_ended)])
  expect plan.kept == [[span("2020-01-01", "2025-12-31")], []]
  expect texts(plan.repairs.flat_map(repair => repair.cuts)) == [
    "it's replaced from 2026-01-01 onward",
    "another version takes over from 2024-01-01 through 2025-03-31",
  ]
}

test "someone who left in a closed year runs to the end of it" {
  closed = span("", "2025-12-31")
  records = [
    row("Ann", span("2020-01-01", ""), locks: [closed]),
    row("Ann", span("2024-01-01", "2025-03-31"), locks: [closed]),
  ]

  plan = expect_one_plan_settles(records, [("Ann", stay_ended)])
  expect texts(plan.repairs) == ["Ann: trim record 0 to run from 2020-01-01 through 2025-12-31"]
  expect texts(plan.remaining_faults)
    == ["Ann: records 0 and 1 overlap from 2024-01-01 through 2025-03-31"]
}

test "a replaced day is held if a locked day refers to it, and others may rely on it" {
  june = span("2025-06-01", "2025-06-30")
  records = [
    row("Ann", span("2020-01-01", "")),
    row("Ann", span("2024-01-01", "2025-03-31")),
    row("Pay", year(2025), ["Ann"], locks: [june]),
    row("Car", june, ["Ann"]),
  ]

  plan = expect_one_plan_settles(records, [("Ann", stay_ended)])
  expect texts(plan.held) == ["Ann: record 0 is held from 2025-06-01 through 2025-06-30"]
  expect plan.repairs.map(repair => (repair.record, repair.change)) == [
    (0, :split([span("2020-01-01", "2023-12-31"), june])),
    (2, :split([span("2025-01-01", "2025-03-31"), june])),
  ]

  expect texts(plan.repairs[0].cuts)
    == ["it's replaced from 2024-01-01 through 2025-05-31", "it's replaced from 2025-07-01 onward"]
  expect plan.remaining_faults.is_empty()
}

test "a preferred version with a broken reference is held, and the replaced one stays ended" {
  records = [
    row("Ann", span("2020-01-01", "")),
    row("Ann", span("2024-01-01", ""), ["Print"]),
    row("Pay", year(2025), ["Ann"], locks: [year(2025)]),
  ]

  plan = expect_one_plan_settles(records, [("Ann", stay_ended)])
  expect texts(plan.held) == ["Ann: record 1 is held from 2025-01-01 through 2025-12-31"]
  expect plan.kept == [[span("2020-01-01", "2023-12-31")], [year(2025)], [year(2025)]]
}

test "a repeated row in a closed year ends nobody in a second plan" {
  ann = row("Ann", span("2020-01-01", ""), locks: [span("", "2025-12-31")])
  records = List.filled(2, ann) + [row("Pay", year(2026), ["Ann"])]
  plan = expect_one_plan_settles(records, [("Ann", stay_ended)])
  expect texts(plan.repairs) == ["Ann: trim record 0 to run from 2020-01-01 through 2025-12-31"]
  expect texts(plan.remaining_faults)
    == ["Ann: records 0 and 1 overlap from 2020-01-01 through 2025-12-31"]

  // That's also so once another year has been closed.
  var repaired = carried_out(plan, records)
  for edit record in repaired { record.locks.push(year(2026)) }
  again = plan_for(repaired, [("Ann", stay_ended)])
  expect again.repairs.is_empty() and again.remaining_faults == plan.remaining_faults
}

test "a locked piece that a split leaves ends nobody in a second plan" {
  records = [
    row("Ann", span("2020-01-01", ""), locks: [year(2025)]),
    row("Ann", span("2024-01-01", ""), locks: [year(2025)]),
    row("Pay", year(2026), ["Ann"]),
  ]

  plan = expect_one_plan_settles(records, [("Ann", stay_ended)])
  expect plan.repairs.map(repair => (repair.record, repair.change))
    == [(0, :split([span("2020-01-01", "2023-12-31"), year(2025)]))]
  expect texts(plan.remaining_faults)
    == ["Ann: records 1 and 0 overlap from 2025-01-01 through 2025-12-31"]
}

// Ann's last row starts with her first, and all of it is in the closed years.
fn leaver_or_leftover() -> List<Record<Text>> {
  closed = span("", "2025-12-31")
  [
    row("Ann", span("2020-01-01", ""), locks: [closed]),
    row("Ann", span("2020-01-01", "2025-03-31"), locks: [closed]),
  ]
}

test "a leaver isn't ended by a last row that an earlier plan could have left" {
  plan = expect_one_plan_settles(leaver_or_leftover(), [("Ann", stay_ended)])
  expect plan.repairs.is_empty()
  expect texts(plan.remaining_faults)
    == ["Ann: records 0 and 1 overlap from 2020-01-01 through 2025-03-31"]
}

test "a third version still replaces the one that such a row doesn't" {
  records = leaver_or_leftover() + [row("Ann", span("2027-01-01", "2027-06-30"))]
  plan = expect_one_plan_settles(records, [("Ann", stay_ended)])
  expect texts(plan.repairs) == ["Ann: trim record 0 to run from 2020-01-01 through 2026-12-31"]
  expect texts(plan.repairs[0].cuts) == ["it's replaced from 2027-01-01 onward"]
}

test "such a row does replace a version in which its days aren't locked" {
  var records = leaver_or_leftover()
  records[0].locks.clear()
  expect texts(expect_one_plan_settles(records, [("Ann", stay_ended)]).repairs)
    == ["Ann: remove record 0"]
}

test "a last row that's locked in both ends a leaver only if its own lock has the day before it" {
  closed = span("2024-01-01", "2025-12-31")
  var records = [
    row("Ann", span("2020-01-01", ""), locks: [closed]),
    row("Ann", span("2024-01-01", "2025-03-31"), locks: [closed]),
  ]

  plan = expect_one_plan_settles(records, [("Ann", stay_ended)])
  expect plan.repairs.is_empty()
  expect texts(plan.remaining_faults)
    == ["Ann: records 0 and 1 overlap from 2024-01-01 through 2025-03-31"]

  records[1].locks = [span("2023-12-31", "2025-12-31")]
  ended = expect_one_plan_settles(records, [("Ann", stay_ended)])
  expect texts(ended.repairs) == ["Ann: trim record 0 to run from 2020-01-01 through 2025-12-31"]
  expect ended.remaining_faults == plan.remaining_faults
}

test "a broken version that's held along with a replaced day may be cut in a second plan" {
  records: List<Record<Text>> = [
    row("Ann", span("2020-01-01", "")),
    row("Ann", year(2024)),
    row("Job", year(2025), ["Ann"]),
    row("Job", year(2025), ["Print"]),
    row("Pay", year(2025), ["Job"], locks: [year(2025)]),
  ]

  plan = plan_for(records, [("Ann", stay_ended)])
  expect plan.held.map(hold => hold.record) == [0, 2, 3]
  expect texts(plan.remaining_faults)
    == ["Job: record 3 refers to the unknown Print from 2025-01-01 through 2025-12-31"]

  // Ann's 2025 is now a version of its own, so Job isn't at risk. The split renumbers its records.
  again = plan_for(carried_out(plan, records), [("Ann", stay_ended)])
  expect texts(again.repairs) == ["Job: remove record 4"]
  expect again.remaining_faults.is_empty()
}

test "a second plan may also cut a record that the first left sound" {
  records = [
    row("Ann", span("2020-01-01", "")),
    row("Ann", year(2024)),
    row("Job", year(2025), ["Ann"]),
    row("Job", year(2025), ["Sales"]),
    row("Sales", year(2025), ["Print"]),
    row("Car", year(2025), ["Sales"]),
    row("Pay", year(2025), ["Job"], locks: [span("", "")]),
  ]

  plan = plan_for(records, [("Ann", stay_ended)])
  expect plan.repairs.map(repair => (repair.record, repair.change))
    == [(0, :split([span("2020-01-01", "2023-12-31"), year(2025)]))]
  expect plan.held.map(hold => hold.record) == [0, 2, 3, 4]
  expect plan.held.all(hold => hold.period == year(2025))
  expect texts(plan.remaining_faults + plan.remaining_gaps)
    == ["Sales: record 4 refers to the unknown Print from 2025-01-01 through 2025-12-31"]

  // The split has moved each later record along by one.
  again = plan_for(carried_out(plan, records), [("Ann", stay_ended)])
  expect texts(again.repairs)
    == ["Job: remove record 4", "Sales: remove record 5", "Car: remove record 6"]
  expect again.held.is_empty()
  expect again.remaining_faults.is_empty() and again.remaining_gaps.is_empty()
}

test "a held day of a version that's left overlapping may be cut in a second plan too" {
  closed = span("", "2025-12-31")
  records: List<Record<Text>> = [
    row("Ann", span("2020-01-01", ""), locks: [closed]),
    row("Ann", year(2024), locks: [closed]),
    row("Bo", span("2020-01-01", "")),
    row("Bo", year(2024)),
    row("Job", year(2026), ["Ann"]),
    row("Job", year(2026), ["Bo"]),
    row("Pay", year(2026), ["Job"], locks: [year(2026)]),
  ]

  rules: List<(Text, Rules)> = [("Ann", stay_ended), ("Bo", stay_ended)]
  plan = plan_for(records, rules)
  expect plan.held.map(hold => hold.record) == [0, 2, 4, 5]
  expect texts(plan.remaining_faults)
    == ["Ann: records 0 and 1 overlap from 2024-01-01 through 2024-12-31"]

  // Bo's 2026 is now a version of its own, so Job isn't at risk, and Ann's isn't needed.
  again = plan_for(carried_out(plan, records), rules)
  expect texts(again.repairs)
    == ["Ann: trim record 0 to run from 2020-01-01 through 2025-12-31", "Job: remove record 5"]
}
