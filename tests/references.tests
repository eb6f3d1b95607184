import periods { Finding, Record, Rules, validate }
import ../calendar/helpers { in_2026, span }
import ./kit { row }

fn report(records: [Record<Text>]) -> List<Text> {
  validate(records, _ => Rules {}).map(finding => "{finding}")
}

test "an assignment that runs all year is wrong if its department existed only until June" {
  records = [
    row("Sales", in_2026("01-01", "06-30")),
    row("Ann", in_2026("01-01", "12-31"), ["Sales"]),
  ]
  expect validate(records, _ => Rules {}) == [
    Finding<Text> {
      key: "Ann",
      period: in_2026("07-01", "12-31"),
      problem: :uncovered(1, "Sales"),
    },
  ]
}

test "adjoining or overlapping versions cover a reference together, in any order" {
  expect report([
    row("Sales", in_2026("07-01", "12-31")),
    row("Ann", in_2026("01-01", "12-31"), ["Sales"]),
    row("Sales", in_2026("01-01", each("06-30", "08-31"))),
  ]).is_empty()
}

test "each stretch that the target misses is reported" {
  expect report([
    row("Ann", in_2026("01-01", "12-31"), ["Site", "Sales"]),
    row("Site", in_2026("01-01", "12-31")),
    row("Sales", in_2026("02-01", "06-30")),
    row("Sales", in_2026("07-02", "11-30")),
  ])
    == [
      "Ann: record 0 refers to Sales, which doesn't exist from 2026-01-01 through 2026-01-31",
      "Ann: record 0 refers to Sales, which doesn't exist on 2026-07-01",
      "Ann: record 0 refers to Sales, which doesn't exist from 2026-12-01 through 2026-12-31",
    ]
}

test "an open-ended record outlives a target that ends" {
  expect report([
    row("Ann", span("2026-01-01", ""), ["Sales"]),
    row("Sales", in_2026("01-01", "12-31")),
  ]) == ["Ann: record 0 refers to Sales, which doesn't exist from 2027-01-01 onward"]
}

test "a target with no versions is unknown" {
  expect report([row("Ann", in_2026("01-01", "12-31"), ["Sales"])])
    == ["Ann: record 0 refers to the unknown Sales from 2026-01-01 through 2026-12-31"]
}

test "records may refer to themselves and to each other" {
  expect report([
    row("Ann", in_2026("01-01", "12-31"), ["Ann", "Bo"]),
    row("Bo", in_2026("01-01", "12-31"), ["Ann"]),
  ]).is_empty()
}

expect report([]).is_empty()
