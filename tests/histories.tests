import periods { Record, Rules, validate }
import ./company { Id, strict, version }
import ./payroll { row, texts, year }

fn report(records: [Record<Id>]) -> List<Text> {
  validate(records, _ => strict).map(finding => "{finding}")
}

test "versions that merely touch neither overlap nor leave a gap" {
  expect report([version(:sales, "07-01", "12-31"), version(:sales, "01-01", "06-30")]).is_empty()
}

test "one shared day is an overlap" {
  expect report([version(:sales, "06-30", "12-31"), version(:sales, "01-01", "06-30")])
    == ["sales: records 1 and 0 overlap on 2026-06-30"]
}

test "one missing day is a gap" {
  expect report([version(:sales, "01-01", "06-30"), version(:sales, "07-02", "12-31")])
    == ["sales: no version is valid on 2026-07-01"]
}

test "a long version overlaps each one inside it, and bridges the time between them" {
  records = [
    version(:sales, "01-01", "12-31"),
    version(:sales, "02-01", "02-28"),
    version(:sales, "05-01", "05-31"),
  ]

  expect report(records) == [
    "sales: records 0 and 1 overlap from 2026-02-01 through 2026-02-28",
    "sales: records 0 and 2 overlap from 2026-05-01 through 2026-05-31",
  ]
}

test "versions that were never closed are each paired with the one before" {
  records = ["01-01", "04-01", "04-01"].map(first => version(:sales, first, "12-31"))
  expect validate(records, _ => strict).map(finding => finding.problem)
    == [:overlap(0, 1), :overlap(1, 2)]
}

test "each key is held to its own rules" {
  records = Id.all.flat_map(key => {
    [version(key, "01-01", "01-31"), version(key, "01-31", "02-28"), version(key, "04-01", "04-30")]
  })

  found = validate(records, key => Rules { continuous: key == :sales, no_overlap: key == :ann })
  expect found.map(finding => (finding.key, finding.problem))
    == [(:sales, :gap), (:ann, :overlap(6, 7))]
}

test "findings come key by key, with overlaps before gaps, and broken references last" {
  records = [
    row("Pay", year(2021), ["Web"]),
    row("Web", year(2020)),
    row("Sales", year(2020)),
    row("Sales", year(2020)),
    row("Web", year(2022)),
    row("Web", year(2022)),
  ]

  expect texts(validate(records, key => if key == "Pay" { Rules {} } else { strict })) == [
    "Web: records 4 and 5 overlap from 2022-01-01 through 2022-12-31",
    "Web: no version is valid from 2021-01-01 through 2021-12-31",
    "Sales: records 2 and 3 overlap from 2020-01-01 through 2020-12-31",
    "Pay: record 0 refers to Web, which doesn't exist from 2021-01-01 through 2021-12-31",
  ]
}
