import periods { Finding, Period, Record, Rules, validate }
import ../calendar/helpers { date, in_2026 }
import ./company { Id, version }

fn report(records: [Record<Id>]) -> List<Text> {
  validate(records, _ => Rules {}).map(finding => "{finding}")
}

test "an assignment that runs all year is wrong if its department existed only until June" {
  records = [version(:sales, "01-01", "06-30"), version(:ann, "01-01", "12-31", [:sales])]
  expect validate(records, _ => Rules {})
    == [Finding { key: :ann, period: in_2026("07-01", "12-31"), problem: :uncovered(1, :sales) }]
}

test "adjoining or overlapping versions cover a reference together, in any order" {
  expect report([
    version(:sales, "07-01", "12-31"),
    version(:ann, "01-01", "12-31", [:sales]),
    version(:sales, "01-01", each("06-30", "08-31")),
  ]).is_empty()
}

test "each stretch that the target misses is reported" {
  expect report([
    version(:ann, "01-01", "12-31", [:site, :sales]),
    version(:site, "01-01", "12-31"),
    version(:sales, "02-01", "06-30"),
    version(:sales, "07-02", "11-30"),
  ])
    == [
      "ann: record 0 refers to sales, which doesn't exist from 2026-01-01 through 2026-01-31",
      "ann: record 0 refers to sales, which doesn't exist on 2026-07-01",
      "ann: record 0 refers to sales, which doesn't exist from 2026-12-01 through 2026-12-31",
    ]
}

test "an open-ended record outlives a target that ends" {
  expect report([
    Record { key: :ann, period: Period.inclusive(date("2026-01-01"), none), references: [:sales] },
    version(:sales, "01-01", "12-31"),
  ]) == ["ann: record 0 refers to sales, which doesn't exist from 2027-01-01 onward"]
}

test "a target with no versions is unknown" {
  expect report([version(:ann, "01-01", "12-31", [:sales])])
    == ["ann: record 0 refers to the unknown sales from 2026-01-01 through 2026-12-31"]
}

test "records may refer to themselves and to each other" {
  expect report([
    version(:ann, "01-01", "12-31", [:ann, :bo]),
    version(:bo, "01-01", "12-31", [:ann]),
  ]).is_empty()
}

expect report([]).is_empty()
