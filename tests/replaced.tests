import periods { Record, Rules, validate }
import ../calendar/helpers { span, year }
import ./kit { expect_one_plan_settles, no_overlap, row, stay_ended, texts }

fn leaver() -> List<Record<Text>> {
  [row("Ann", span("2020-01-01", "")), row("Ann", span("2024-01-01", "2025-03-31"))]
}

test "a leaver's old row stays ended" {
  plan = expect_one_plan_settles(leaver(), [("Ann", stay_ended)])
  expect texts(plan.repairs) == ["Ann: trim record 0 to run from 2020-01-01 through 2023-12-31"]
  expect plan.repairs[0].cuts.map(cut => cut.reason) == [:replaced]
  expect texts(plan.repairs[0].cuts) == ["it's replaced from 2024-01-01 onward"]
}

test "the old row is split without the choice, and left alone if overlaps are allowed" {
  expect texts(expect_one_plan_settles(leaver(), [("Ann", no_overlap)]).repairs)
    == ["Ann: split record 0 to run from 2020-01-01 through 2023-12-31 and from 2025-04-01 onward"]

  expect expect_one_plan_settles(leaver(), [("Ann", Rules { replaced_stay_ended: true })]).repairs
    .is_empty()
}

test "what refers to a leaver is cut, though validation finds only the overlap" {
  records = leaver() + [row("Pay", year(2025), ["Ann"])]
  expect texts(validate(records, key => if key == "Ann" { stay_ended } else { Rules {} }))
    == ["Ann: records 0 and 1 overlap from 2024-01-01 through 2025-03-31"]

  plan = expect_one_plan_settles(records, [("Ann", stay_ended)])
  expect texts(plan.repairs) == [
    "Ann: trim record 0 to run from 2020-01-01 through 2023-12-31",
    "Pay: trim record 2 to run from 2025-01-01 through 2025-03-31",
  ]

  expect texts(plan.repairs[1].cuts) == ["Ann is missing from 2025-04-01 through 2025-12-31"]
}

test "a version that's replaced on its first day is removed" {
  records = [row("Ann", span("2020-01-01", "2025-03-31")), row("Ann", span("2020-01-01", ""))]
  plan = expect_one_plan_settles(records, [("Ann", stay_ended)])
  expect texts(plan.repairs) == ["Ann: remove record 1"]
  expect texts(plan.repairs[0].cuts) == ["it's replaced from 2020-01-01 onward"]
}

test "the preferred version counts even if it's then cut or removed" {
  ann = [row("Ann", span("2020-01-01", "")), row("Ann", span("2024-01-01", ""), ["Print"])]
  print = row("Print", span("2020-01-01", "2026-06-30"))
  expect texts(expect_one_plan_settles(ann + [print], [("Ann", stay_ended)]).repairs) == [
    "Ann: trim record 0 to run from 2020-01-01 through 2023-12-31",
    "Ann: trim record 1 to run from 2024-01-01 through 2026-06-30",
  ]

  expect texts(expect_one_plan_settles(ann, [("Ann", stay_ended)]).repairs)
    == ["Ann: trim record 0 to run from 2020-01-01 through 2023-12-31", "Ann: remove record 1"]
}

test "a gap that a replaced version leaves is listed" {
  records = [
    row("Ann", span("2020-01-01", "")),
    row("Ann", year(2022)),
    row("Ann", span("2024-01-01", "")),
  ]

  plan = expect_one_plan_settles(records, [("Ann", Rules { ..stay_ended, continuous: true })])
  expect texts(plan.repairs) == ["Ann: trim record 0 to run from 2020-01-01 through 2021-12-31"]
  expect texts(plan.repairs[0].cuts) == ["it's replaced from 2022-01-01 onward"]
  expect texts(plan.remaining_gaps)
    == ["Ann: no version is valid from 2023-01-01 through 2023-12-31"]
}

test "replaced days are cut last and for no other reason, and earlier days as usual" {
  records = [
    row("Ann", span("2020-01-01", ""), ["Sales"]),
    row("Ann", span("2024-01-01", "")),
    row("Sales", span("2020-01-01", "2022-12-31")),
  ]

  plan = expect_one_plan_settles(records, [("Ann", stay_ended)])
  expect texts(plan.repairs) == ["Ann: trim record 0 to run from 2020-01-01 through 2022-12-31"]
  expect texts(plan.repairs[0].cuts) == [
    "Sales is missing from 2023-01-01 through 2023-12-31",
    "it's replaced from 2024-01-01 onward",
  ]
}

test "a version isn't replaced by one that merely touches it" {
  records = [row("Ann", year(2024)), row("Ann", year(2025))]
  expect expect_one_plan_settles(records, [("Ann", stay_ended)]).repairs.is_empty()
}

test "a backdated row is replaced by the one that starts after it" {
  records = [row("Ann", span("2020-03-01", "")), row("Ann", span("2020-01-01", "2025-03-31"))]
  plan = expect_one_plan_settles(records, [("Ann", stay_ended)])
  expect texts(plan.repairs) == ["Ann: trim record 1 to run from 2020-01-01 through 2020-02-29"]
  expect texts(plan.repairs[0].cuts) == ["it's replaced from 2020-03-01 through 2025-03-31"]
  expect plan.remaining_faults.is_empty() and plan.remaining_gaps.is_empty()
}
