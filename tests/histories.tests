import periods { Record, Rules, validate }
import ../calendar/helpers { in_2026, year }
import ./kit { row, strict, texts }

fn report(records: [Record<Text>]) -> List<Text> {
  validate(records, _ => strict).map(finding => "{finding}")
}

test "versions that merely touch neither overlap nor leave a gap" {
  expect report([row("Sales", in_2026("07-01", "12-31")), row("Sales", in_2026("01-01", "06-30"))])
    .is_empty()
}

test "one shared day is an overlap" {
  expect report([row("Sales", in_2026("06-30", "12-31")), row("Sales", in_2026("01-01", "06-30"))])
    == ["Sales: records 1 and 0 overlap on 2026-06-30"]
}

test "one missing day is a gap" {
  expect report([row("Sales", in_2026("01-01", "06-30")), row("Sales", in_2026("07-02", "12-31"))])
    == ["Sales: no version is valid on 2026-07-01"]
}

test "a long version overlaps each one inside it, and bridges the time between them" {
  records = [
    row("Sales", in_2026("01-01", "12-31")),
    row("Sales", in_2026("02-01", "02-28")),
    row("Sales", in_2026("05-01", "05-31")),
  ]

  expect report(records) == [
    "Sales: records 0 and 1 overlap from 2026-02-01 through 2026-02-28",
    "Sales: records 0 and 2 overlap from 2026-05-01 through 2026-05-31",
  ]
}

test "versions that were never closed are each paired with the one before" {
  records = ["01-01", "04-01", "04-01"].map(first => row("Sales", in_2026(first, "12-31")))
  expect validate(records, _ => strict).map(finding => finding.problem)
    == [:overlap(0, 1), :overlap(1, 2)]
}

test "each key is held to its own rules" {
  records = ["Site", "Sales", "Ann", "Bo"].flat_map(key => {
    [
      row(key, in_2026("01-01", "01-31")),
      row(key, in_2026("01-31", "02-28")),
      row(key, in_2026("04-01", "04-30")),
    ]
  })

  found = validate(records, key => Rules { continuous: key == "Sales", no_overlap: key == "Ann" })
  expect found.map(finding => (finding.key, finding.problem))
    == [("Sales", :gap), ("Ann", :overlap(6, 7))]
}

test "findings come key by key, with overlaps before gaps, and broken references last" {
  records = [
    row("Pay", year(2021), ["Web"]),
    row("Web", year(2020)),
    row("Sales", year(2020)),
    row("Sales", year(2020)),
    row("Web", year(2022)),
    row("Web", year(2022)),
  ]

  expect texts(validate(records, key => if key == "Pay" { Rules {} } else { strict })) == [
    "Web: records 4 and 5 overlap from 2022-01-01 through 2022-12-31",
    "Web: no version is valid from 2021-01-01 through 2021-12-31",
    "Sales: records 2 and 3 overlap from 2020-01-01 through 2020-12-31",
    "Pay: record 0 refers to Web, which doesn't exist from 2021-01-01 through 2021-12-31",
  ]
}
