import ./helpers { date, in_2026 }

test "an inclusive end and the exclusive end after it give the same period" {
  (last, until) = each(
    ("2024-01-01", "2024-01-02"),
    ("2024-02-28", "2024-02-29"),
    ("2025-02-28", "2025-03-01"),
    ("2025-12-31", "2026-01-01"),
  )

  period = Period.inclusive(date("2024-01-01"), date(last))
  expect period == Period.exclusive(date("2024-01-01"), date(until))
  expect period.first_day() == date("2024-01-01")
  expect period.last_day() == date(last) and period.day_after() == date(until)
  expect period.contains(date(last)) and not period.contains(date(until))
}

test "an open side reaches the edge of the calendar" {
  expect all_time == Period.inclusive(none, none)
  expect all_time == Period.exclusive(none, none)
  expect all_time == Period.inclusive(date("0000-01-01"), date("9999-12-31"))
  expect all_time.first_day() is none and all_time.last_day() is none
  expect all_time.day_after() is none
}

test "a side that's one day short of the calendar's edge isn't open" {
  period = Period.inclusive(date("0000-01-02"), date("9999-12-30"))
  expect period.first_day() == date("0000-01-02")
  expect period.last_day() == date("9999-12-30") and period.day_after() == date("9999-12-31")
}

test "a period needs at least one day" {
  expect Period.exclusive(date("2026-03-01"), date("2026-03-01")) fails :empty
  expect Period.inclusive(date("2026-03-01"), date("2026-02-28")) fails :empty
  expect Period.exclusive(none, date("0000-01-01")) fails :empty
  expect Period.exclusive(date("2026-03-01"), date("2026-02-28")) fails :ends_before_start
  expect Period.inclusive(date("2026-03-01"), date("2026-02-27")) fails :ends_before_start
}

test "periods that touch don't overlap, and those that share a day do" {
  first_half = in_2026("01-01", "06-30")
  expect first_half.overlap(in_2026("07-01", "12-31")) is none
  expect first_half.overlap(in_2026("06-30", "12-31")) == in_2026("06-30", "06-30")
}

test "a period prints its first and last days" {
  day = date("2026-06-30")
  expect "{in_2026("01-01", "06-30")}" == "from 2026-01-01 through 2026-06-30"
  expect "{Period.inclusive(day, day)}" == "on 2026-06-30"
  expect "{Period.inclusive(day, none)}" == "from 2026-06-30 onward"
  expect "{Period.exclusive(none, day)}" == "through 2026-06-29"
  expect "{Period.inclusive(none, none)}" == "at all times"
}
