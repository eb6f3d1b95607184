import periods { Record, suggest_repairs }
import ../calendar/helpers { in_2026 }
import ./company { Id, version }

fn advice(records: [Record<Id>]) -> List<Text> {
  suggest_repairs(records).repairs.map(repair => "{repair}")
}

test "an assignment is trimmed to the life of its department" {
  records = [version(:sales, "01-01", "06-30"), version(:ann, "01-01", "12-31", [:sales])]
  expect advice(records) == ["ann: trim record 1 to run from 2026-01-01 through 2026-06-30"]

  first_half = in_2026("01-01", "06-30")
  expect suggest_repairs(records).kept == [[first_half], [first_half]]
}

test "a record is split at its target's gap, and not where the target's versions adjoin" {
  records = [
    version(:ann, "01-01", "12-31", [:sales]),
    version(:sales, "01-01", "03-31"),
    version(:sales, "04-01", "06-30"),
    version(:sales, "12-31", "12-31"),
  ]

  expect advice(records)
    == ["ann: split record 0 to run from 2026-01-01 through 2026-06-30 and on 2026-12-31"]
}

test "a record is removed if its targets are unknown, or never exist together" {
  records = [
    version(:ann, "01-01", "12-31", [:sales, each(Id.site, Id.bo)]),
    version(:sales, "01-01", "06-30"),
    version(:site, "07-01", "12-31"),
  ]

  expect advice(records) == ["ann: remove record 0"]
}

test "a trim is passed on to the records that relied on the lost days" {
  records = [
    version(:ann, "01-01", "12-31", [:sales]),
    version(:sales, "01-01", "12-31", [:site]),
    version(:site, "03-01", "12-31"),
  ]

  expect advice(records) == [
    "ann: trim record 0 to run from 2026-03-01 through 2026-12-31",
    "sales: trim record 1 to run from 2026-03-01 through 2026-12-31",
  ]
}

test "records that refer to each other in a circle keep the days that they all have" {
  records = [
    version(:ann, "02-01", "12-31", [:bo]),
    version(:bo, "01-01", "11-30", [:sales]),
    version(:sales, "01-01", "12-31", [:ann]),
  ]

  expect suggest_repairs(records).kept == List.filled(3, [in_2026("02-01", "11-30")].list())
}
