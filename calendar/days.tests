import ./helpers { SmallPeriod, count_on, has_day, in_2026, small_day_count }

test "adjoining periods merge, and one missing day is a gap" {
  days = Days.of([in_2026("07-02", "12-31"), in_2026("04-01", "06-30"), in_2026("01-01", "03-31")])
  expect days.periods == [in_2026("01-01", "06-30"), in_2026("07-02", "12-31")]
  expect days.gaps() == [in_2026("07-01", "07-01")]
}

test "the empty set has no gaps and covers nothing" {
  year = in_2026("01-01", "12-31")
  expect Days.of([]).gaps().is_empty()
  expect Days.of([]).uncovered_parts(year) == [year]
}

test "each day of a period is in one covered or uncovered part" (
  given: List<SmallPeriod>,
  asked: SmallPeriod,
) {
  periods = given.map(small => small.period())
  (days, period) = (Days.of(periods), asked.period())
  for day in 0..small_day_count {
    counts =
      (count_on(days.covered_parts(period), day), count_on(days.uncovered_parts(period), day))
    is_covered = count_on(periods, day) > 0
    expect counts
      == if not has_day(period, day) { (0, 0) } else if is_covered { (1, 0) } else { (0, 1) }
  }
}

test "a set has bounds in a period that shares a day with it, but not in one that merely touches" {
  days = Days.of([in_2026("02-01", "02-28"), in_2026("04-01", "04-30")])
  expect days.bounds_in(in_2026("02-28", "03-31")) == in_2026("02-28", "02-28")
  expect days.bounds_in(in_2026("03-01", "04-01")) == in_2026("04-01", "04-01")
  expect days.bounds_in(in_2026("01-01", "04-15")) == in_2026("02-01", "04-15")
  expect days.bounds_in(each(in_2026("03-01", "03-31"), in_2026("05-01", "05-31"))) is none
}

test "two sets combine day by day, whichever has more periods" (
  one: List<SmallPeriod>,
  other: List<SmallPeriod>,
  asked: SmallPeriod,
) {
  (left, right) = (one.map(small => small.period()), other.map(small => small.period()))
  both = Days.of(left).intersection(Days.of(right))
  left_only = Days.of(left).without(Days.of(right))
  neither = parts_in_neither(Days.of(left), Days.of(right), asked.period())
  for day in 0..small_day_count {
    (in_left, in_right) = (count_on(left, day) > 0, count_on(right, day) > 0)
    expect count_on(both.periods, day) == Int(in_left and in_right)
    expect count_on(left_only.periods, day) == Int(in_left and not in_right)
    expect count_on(neither, day)
      == Int(has_day(asked.period(), day) and not in_left and not in_right)
  }
}
