import ./helpers { date, in_2026 }

test "sources with different end styles give the same period" {
  first_half = in_2026("01-01", "06-30")
  expect Notation { end_style: :inclusive }.parse("2026-01-01", "2026-06-30") == first_half
  expect Notation { end_style: :exclusive }.parse(" 2026-01-01", "2026-07-01 ") == first_half
}

test "a blank end and 9999-12-31 are open in either style" {
  notation = Notation { end_style: each(EndStyle.all) }
  period = notation.parse("2026-01-01", each("", " ", "9999-12-31"))
  expect period == Period.inclusive(date("2026-01-01"), none)
}

test "a source's placeholders are open, and the dates beside them aren't" {
  notation = Notation {
    end_style: :inclusive,
    open_start: date("1900-01-01"),
    open_end: date("2999-12-31"),
  }

  expect notation.parse(each("1900-01-01", ""), "2999-12-31") == Period.inclusive(none, none)

  (start, end) = (each("1899-12-31", "1900-01-02"), each("2999-12-30", "3000-01-01"))
  expect notation.parse(start, end) == Period.inclusive(date(start), date(end))
}

test "a placeholder only opens its own side" {
  (low, high) = (date("1900-01-01"), date("2999-12-31"))
  notation = Notation { end_style: :inclusive, open_start: low, open_end: high }
  expect notation.period(low, low) == Period.inclusive(none, low)
  expect notation.period(high, high) == Period.inclusive(high, none)
  expect notation.period(high, low) fails :ends_before_start
}

test "unless a source says otherwise, 9999-12-31 is its only placeholder" {
  usual = Notation { end_style: :exclusive }
  expect usual.open_start is none and usual.open_end == date("9999-12-31")

  literal = Notation { ..usual, open_end: none }
  expect literal.parse("", "9999-12-31") == Period.inclusive(none, date("9999-12-30"))
}

// This is one of the three cases that `reads_back` leaves out, which are why writing can fail. The
// others are a start on its placeholder, and an exclusive row from the end placeholder onward.
test "an end that falls on a source's placeholder is read back as open" {
  notation = Notation { end_style: :exclusive }
  period = Period.inclusive(date("2026-01-01"), date("9999-12-30"))
  expect period.day_after() == notation.open_end
  expect notation.period(period.first_day(), period.day_after())
    == Period.inclusive(date("2026-01-01"), none)
}

test "a mistyped date is refused, and never taken for an open side" {
  notation = Notation { end_style: :inclusive }
  typed = each("2026-02-29", "31/12/2026", "NULL", "2026-01-01T09:00:00Z")
  expect notation.parse(typed, "") fails NotADate { .. }
  expect notation.parse("", typed) fails NotADate { .. }
}

test "a refusal says what's wrong" {
  (start, end, message) = each(
    ("2026-03-01", "soon", `"soon" isn't a date of the form YYYY-MM-DD`),
    ("2026-03-01", "2026-03-01", "the period has no days"),
    ("2026-03-01", "2026-01-01", "the period ends before it starts"),
  )

  notation = Notation { end_style: :exclusive }
  outcome = ("{notation.parse(start, end)}") catch e { "{e}" }
  expect outcome == message
}
