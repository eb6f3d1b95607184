import periods { Record, Rules, suggest_repairs, validate }
import ../calendar/helpers { in_2026, span, year }
import ./kit { expect_one_plan_settles, row, strict, texts }

fn advice(records: [Record<Text>]) -> List<Text> {
  suggest_repairs(records, _ => strict).repairs.map(repair => "{repair}")
}

test "an assignment is trimmed to the life of its department" {
  records = [
    row("Sales", in_2026("01-01", "06-30")),
    row("Ann", in_2026("01-01", "12-31"), ["Sales"]),
  ]
  expect advice(records) == ["Ann: trim record 1 to run from 2026-01-01 through 2026-06-30"]

  first_half = in_2026("01-01", "06-30")
  expect suggest_repairs(records, _ => strict).kept == [[first_half], [first_half]]
}

test "a record is split at its target's gap, and not where the target's versions adjoin" {
  records = [
    row("Ann", in_2026("01-01", "12-31"), ["Sales"]),
    row("Sales", in_2026("01-01", "03-31")),
    row("Sales", in_2026("04-01", "06-30")),
    row("Sales", in_2026("12-31", "12-31")),
  ]

  expect advice(records)
    == ["Ann: split record 0 to run from 2026-01-01 through 2026-06-30 and on 2026-12-31"]
}

test "a split has each day once, though its target's versions overlap and it's listed twice" {
  records = [
    row("Ann", in_2026("01-01", "12-31"), ["Sales", "Sales"]),
    row("Sales", in_2026("09-01", "12-31")),
    row("Sales", in_2026("09-01", "12-31")),
    row("Sales", in_2026("03-01", "06-30")),
    row("Sales", in_2026("01-01", "04-30")),
  ]

  expect suggest_repairs(records, _ => Rules {}).repairs.map(repair => repair.change)
    == [:split([in_2026("01-01", "06-30"), in_2026("09-01", "12-31")])]
}

test "a record is removed if its targets are unknown, or never exist together" {
  records = [
    row("Ann", in_2026("01-01", "12-31"), ["Sales", each("Site", "Bo")]),
    row("Sales", in_2026("01-01", "06-30")),
    row("Site", in_2026("07-01", "12-31")),
  ]

  expect advice(records) == ["Ann: remove record 0"]
}

test "a trim is passed on to the records that relied on the lost days" {
  records = [
    row("Ann", in_2026("01-01", "12-31"), ["Sales"]),
    row("Sales", in_2026("01-01", "12-31"), ["Site"]),
    row("Site", in_2026("03-01", "12-31")),
  ]

  expect advice(records) == [
    "Ann: trim record 0 to run from 2026-03-01 through 2026-12-31",
    "Sales: trim record 1 to run from 2026-03-01 through 2026-12-31",
  ]
}

test "records that refer to each other in a circle keep the days that they all have" {
  records = [
    row("Ann", in_2026("02-01", "12-31"), ["Bo"]),
    row("Bo", in_2026("01-01", "11-30"), ["Sales"]),
    row("Sales", in_2026("01-01", "12-31"), ["Ann"]),
  ]

  expect suggest_repairs(records, _ => strict).kept
    == List.filled(3, [in_2026("02-01", "11-30")].list())
}

test "a version gives way to one that starts later, unless overlaps are allowed" {
  records = [row("Sales", in_2026("07-01", "12-31")), row("Sales", in_2026("01-01", "09-30"))]
  expect advice(records) == ["Sales: trim record 1 to run from 2026-01-01 through 2026-06-30"]
  expect suggest_repairs(records, _ => Rules { continuous: true }).repairs.is_empty()
}

test "where overlaps are allowed, a sound version stays whole beside its twin and a broken one" {
  records = [
    row("Ann", in_2026("01-01", "12-31")),
    row("Ann", in_2026("01-01", "12-31")),
    row("Ann", in_2026("03-01", "12-31"), ["Sales"]),
    row("Sales", in_2026("01-01", "06-30")),
  ]

  plan = suggest_repairs(records, key => Rules { no_overlap: key != "Ann" })
  expect plan.repairs.map(repair => (repair.record, repair.change))
    == [(2, :trim(in_2026("03-01", "06-30")))]
}

test "a version is split around one inside it, and references to their key stay whole" {
  records = [
    row("Sales", in_2026("01-01", "12-31")),
    row("Sales", in_2026("01-02", "12-30")),
    row("Ann", in_2026("01-01", "12-31"), ["Sales"]),
  ]

  expect advice(records) == ["Sales: split record 0 to run on 2026-01-01 and on 2026-12-31"]
}

test "of versions that start together the shorter wins, and then the one that's listed last" {
  (half, year) = (row("Sales", in_2026("01-01", "06-30")), row("Sales", in_2026("01-01", "12-31")))
  expect advice([half, year]) == ["Sales: trim record 1 to run from 2026-07-01 through 2026-12-31"]
  expect advice([year, half]) == ["Sales: trim record 0 to run from 2026-07-01 through 2026-12-31"]
  expect advice([year, year]) == ["Sales: remove record 0"]
}

test "a version doesn't give up days that its successor can't keep" {
  records = [
    row("Ann", in_2026("01-01", "12-31")),
    row("Ann", in_2026("06-01", "12-31"), ["Sales"]),
    row("Sales", in_2026("08-01", "12-31")),
  ]

  expect advice(records) == [
    "Ann: trim record 0 to run from 2026-01-01 through 2026-07-31",
    "Ann: trim record 1 to run from 2026-08-01 through 2026-12-31",
  ]
}

test "a repair says why each stretch is cut, even one that no finding named" {
  records = [
    row("Ann", in_2026("01-01", "12-31"), ["Sales"]),
    row("Ann", in_2026("12-01", "12-31")),
    row("Sales", in_2026("01-01", "12-31"), ["Site"]),
    row("Site", in_2026("03-01", "12-31")),
  ]

  expect suggest_repairs(records, _ => strict).repairs[0].cuts.map(cut => "{cut}") == [
    "Sales is missing from 2026-01-01 through 2026-02-28",
    "another version takes over from 2026-12-01 through 2026-12-31",
  ]
}

test "a plan lists the gap that it can't fill, and the one that its split opens" {
  records = [
    row("Sales", in_2026("01-01", "06-30")),
    row("Sales", in_2026("07-02", "12-31")),
    row("Ann", in_2026("01-01", "12-31"), ["Sales"]),
  ]

  expect suggest_repairs(records, _ => strict).remaining_gaps.map(gap => "{gap}")
    == ["Sales: no version is valid on 2026-07-01", "Ann: no version is valid on 2026-07-01"]
  expect suggest_repairs(records, _ => Rules {}).remaining_gaps.is_empty()
}

test "a gap is no longer listed if the repairs remove all the history on one side of it" {
  records = [
    row("Ann", in_2026("01-01", "03-31")),
    row("Ann", in_2026("07-01", "12-31"), ["Sales"]),
  ]
  plan = suggest_repairs(records, _ => strict)
  expect plan.repairs.map(repair => "{repair}") == ["Ann: remove record 1"]
  expect plan.remaining_gaps.is_empty()
}

test "a target that's listed twice gives two findings and two cuts, but one repair" {
  records = [
    row("Sales", span("2025-01-01", "2025-06-30")),
    row("Pay", year(2025), ["Sales", "Sales"]),
  ]
  second_half = "from 2025-07-01 through 2025-12-31"
  expect texts(validate(records, _ => Rules {}))
    == List.filled(2, "Pay: record 1 refers to Sales, which doesn't exist {second_half}")

  plan = expect_one_plan_settles(records)
  expect texts(plan.repairs) == ["Pay: trim record 1 to run from 2025-01-01 through 2025-06-30"]
  expect texts(plan.repairs[0].cuts) == List.filled(2, "Sales is missing {second_half}")
}

test "with no records, each of a plan's lists is empty" {
  plan = expect_one_plan_settles([])
  expect plan.kept.is_empty() and plan.repairs.is_empty() and plan.held.is_empty()
  expect plan.remaining_gaps.is_empty() and plan.remaining_faults.is_empty()
}
