// Reads and writes periods in the form that a file or a table keeps them.

must not panic

import time { Date }
import ./period { Period, PeriodError }

part notation_laws

// Whether an end date is a period's last day, or the day after that.
pub type EndStyle = inclusive | exclusive

// How one source writes its periods. Many write a placeholder date for an open side, such as
// 1900-01-01 or 2999-12-31. Only that very date is taken to mean "open".
pub data Notation {
  end_style: EndStyle,
  open_start: Date? = none,
  open_end: Date? = Date { year: 9999, month: 12, day: 31 },
}

pub data NotADate { text: Text }

NotADate is Shown {
  fn text(self) -> Text { "\"{@text}\" isn't a date of the form YYYY-MM-DD" }
}

pub type Side = start | end

// A period can't be written, because of `date`, which is this side's placeholder. Either the side
// isn't open and needs that date, or it's the open end of an exclusive row that starts on that
// date, which would be read as a row that never took effect.
pub data PlaceholderClash { side: Side, date: Date }

PlaceholderClash is Shown {
  fn text(self) -> Text {
    "the period's {@side} can't be written, since {@date} stands for an open {@side}"
  }
}

// A side is open if it's none or the placeholder. But an exclusive row that runs from its end
// placeholder to an open end is empty.
pub fn Notation.period(self, start: Date?, end: Date?) -> Period fails PeriodError {
  claim every date: Date {
    (succeeds and result.contains(date)) == @includes(start, end, date)
  }

  // An exclusive row that ends when it starts has no days, unless its start stands for "open".
  claim if @end_style is :exclusive
      and start is not none
      and start == (end else @open_end)
      and start != @open_start {
    fails :empty
  }

  first = read_side(start, @open_start)
  match @end_style {
    :inclusive => Period.inclusive(first, read_side(end, @open_end))
    :exclusive => Period.exclusive(first, read_exclusive_end(first, end, @open_end))
  }
}

// Reads two dates of the form YYYY-MM-DD. A side is open if it's blank or the placeholder.
pub fn Notation.parse(self, start: Str, end: Str) -> Period fails NotADate | PeriodError {
  claim every first: Date? {
    every last: Date? {
      if spells(start, first) and spells(end, last) {
        every date: Date {
          (succeeds and result.contains(date)) == @includes(first, last, date)
        }
      }
    }
  }

  // Any other text is refused, and never taken for an open side.
  claim (fails NotADate) == not (is_readable(start) and is_readable(end))

  @period(parse_side(start), parse_side(end))
}

// Writes a period as the start and the end that `period` reads. An open side is the placeholder, or
// none if there isn't one. Fails if a side that isn't open would be taken for its placeholder, or
// if the row would be taken for one that never took effect.
pub fn Notation.dates(self, period: Period) -> (Date?, Date?) fails PlaceholderClash {
  claim fails == (@clash_in(period) is not none)
  claim if fails PlaceholderClash(clash) { @clash_in(period) == clash }
  claim if succeeds { result == @written(period) }

  // What's written is read back as exactly the same period.
  claim if succeeds { @reads_as(result.0, result.1, period) }

  // A period is refused only if no start and end would be read as it.
  claim if fails {
    every first: Date? {
      every last: Date? { not @reads_as(first, last, period) }
    }
  }

  first = period.first_day()
  start = write_side(:start, first, @open_start)
  end = match @end_style {
    :inclusive => write_side(:end, period.last_day(), @open_end)
    :exclusive => write_exclusive_end(first, period.day_after(), @open_end)
  }

  (start, end)
}

// Writes a period as the two YYYY-MM-DD texts that `parse` reads. An open side is the placeholder,
// or empty if there isn't one. Fails just when `dates` does.
pub fn Notation.format(self, period: Period) -> (Text, Text) fails PlaceholderClash {
  claim fails == (@clash_in(period) is not none)
  claim if fails PlaceholderClash(clash) { @clash_in(period) == clash }
  claim if succeeds {
    is_exactly(result.0, @written(period).0) and is_exactly(result.1, @written(period).1)
  }

  // What's written is read back as exactly the same period.
  claim if succeeds { @parses_as(result.0, result.1, period) }

  // A period is refused only if no two texts would be read as it.
  claim if fails {
    every first: Text {
      every last: Text { not @parses_as(first, last, period) }
    }
  }

  (start, end) = @dates(period)
  (text_of(start), text_of(end))
}

// Returns none if the side is open.
fn read_side(written: Date?, placeholder: Date?) -> Date? {
  if written == placeholder { none } else { written }
}

// An exclusive row that ends on its first day never took effect. So in a row that starts on the end
// placeholder, that's an ordinary date, and doesn't stand for "open".
fn read_exclusive_end(first: Date?, written: Date?, placeholder: Date?) -> Date? {
  if first == placeholder { written else placeholder } else { read_side(written, placeholder) }
}

fn parse_side(text: Str) -> Date? fails NotADate {
  claim every side: Date? { (succeeds and result == side) == spells(text, side) }

  if text.is_blank() { return none }
  date = Date.parse(text.trim()) else fail NotADate { text }
  date
}

fn write_side(side: Side, real_date: Date?, placeholder: Date?) -> Date? fails PlaceholderClash {
  date = real_date else return placeholder
  if placeholder == date { fail PlaceholderClash { side, date } }
  date
}

// A row that starts on the end placeholder has no way to say that its end is open.
fn write_exclusive_end(first: Date?, until: Date?, placeholder: Date?) -> Date?
    fails PlaceholderClash {
  if until is none and placeholder is some(date) and first == date {
    fail PlaceholderClash { side: :end, date }
  }

  write_side(:end, until, placeholder)
}

fn text_of(side: Date?) -> Text {
  claim spells(result, side)

  if side is some(date) { "{date}" } else { "" }
}
