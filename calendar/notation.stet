// Reads and writes periods in the form that a file or a table keeps them.

must not panic

import time { Date }
import ./period { Period, PeriodError }

// Whether an end date is a period's last day, or the day after that.
pub type EndStyle = inclusive | exclusive

// How one source writes its periods. Many write a placeholder date for an open side, such as
// 1900-01-01 or 2999-12-31. Only that very date is taken to mean "open".
pub data Notation {
  end_style: EndStyle,
  open_start: Date? = none,
  open_end: Date? = Date { year: 9999, month: 12, day: 31 },
}

pub data NotADate { text: Text }

NotADate is Shown {
  fn text(self) -> Text { "\"{@text}\" isn't a date of the form YYYY-MM-DD" }
}

pub type Side = start | end

// A period can't be written, since this side needs the date that its source takes to mean "open".
pub data PlaceholderClash { side: Side, date: Date }

PlaceholderClash is Shown {
  fn text(self) -> Text {
    "the period's {@side} can't be written, since {@date} stands for an open {@side}"
  }
}

// Whether a source that writes this start and this end means to include that date.
spec fn Notation.includes(self, start: Date?, end: Date?, date: Date) -> Bool {
  has_started = start == @open_start or (start else date) <= date
  has_ended = end != @open_end
    and end is some(written)
    and (written < date or (written == date and @end_style is :exclusive))
  never_took_effect = @end_style is :exclusive
    and start is some(first)
    and @open_end == first
    and @open_start != first
    and (end else first) == first
  has_started and not has_ended and not never_took_effect
}

// The text is this date as YYYY-MM-DD, perhaps with spaces around it, or is blank for none.
spec fn spells(text: Str, side: Date?) -> Bool {
  if side is some(date) { text.trim().bytes == time.date_text(date) } else { text.is_blank() }
}

spec fn is_readable(text: Str) -> Bool {
  any side: Date? { spells(text, side) }
}

// A side is open if it's none or the placeholder. But an exclusive row that runs from its end
// placeholder to an open end is empty.
pub fn Notation.period(self, start: Date?, end: Date?) -> Period fails PeriodError {
  claim every date: Date {
    (succeeds and result.contains(date)) == @includes(start, end, date)
  }

  // An exclusive row that ends when it starts has no days, unless its start stands for "open".
  claim if @end_style is :exclusive
      and start is not none
      and start == (end else @open_end)
      and start != @open_start {
    fails :empty
  }

  real_start = if start == @open_start { none } else { start }
  real_end = if end == @open_end { none } else { end }
  match @end_style {
    :inclusive => Period.inclusive(real_start, real_end)
    :exclusive if @is_void(real_start, real_end) => fail :empty
    :exclusive => Period.exclusive(real_start, real_end)
  }
}

// Whether an exclusive source would write these sides as its end placeholder twice, which is how it
// writes a row that never took effect.
fn Notation.is_void(self, real_start: Date?, real_end: Date?) -> Bool {
  @end_style is :exclusive and real_end is none and real_start is some(date) and @open_end == date
}

// Reads two dates of the form YYYY-MM-DD. A side is open if it's blank or the placeholder.
pub fn Notation.parse(self, start: Str, end: Str) -> Period fails NotADate | PeriodError {
  claim every first: Date? {
    every last: Date? {
      if spells(start, first) and spells(end, last) {
        every date: Date {
          (succeeds and result.contains(date)) == @includes(first, last, date)
        }
      }
    }
  }

  // Any other text is refused, and never taken for an open side.
  claim (fails NotADate) == not (is_readable(start) and is_readable(end))

  @period(parse_side(start), parse_side(end))
}

// Writes a period as the start and the end that `period` reads. An open side is the placeholder, or
// none if there isn't one. Fails if a side that isn't open would be taken for its placeholder, or
// if the row would be taken for one that never took effect.
pub fn Notation.dates(self, period: Period) -> (Date?, Date?) fails PlaceholderClash {
  claim fails == (@clash_in(period) is not none)
  claim if fails PlaceholderClash(clash) { @clash_in(period) == clash }
  claim if succeeds { result == @written(period) }

  // What's written is read back as exactly the same period.
  claim if succeeds { @reads_as(result.0, result.1, period) }

  // A period is refused only if no start and end would be read as it.
  claim if fails {
    every first: Date? {
      every last: Date? { not @reads_as(first, last, period) }
    }
  }

  real_end = match @end_style {
    :inclusive => period.last_day()
    :exclusive => period.day_after()
  }

  start = write_side(:start, period.first_day(), @open_start)
  end = write_side(:end, real_end, @open_end)
  if end is some(date) and @is_void(period.first_day(), real_end) {
    fail PlaceholderClash { side: :end, date }
  }

  (start, end)
}

spec fn Notation.reads_as(self, start: Date?, end: Date?, period: Period) -> Bool {
  (@period(start, end) == period) catch _ { false }
}

spec fn Notation.written(self, period: Period) -> (Date?, Date?) {
  (period.first_day() else @open_start, @end_of(period) else @open_end)
}

// The first side that isn't open, and whose date is its own placeholder. An open exclusive end
// clashes too, if its placeholder is the first day.
spec fn Notation.clash_in(self, period: Period) -> PlaceholderClash? {
  if @open_start is some(date) and period.first_day() == date {
    PlaceholderClash { side: :start, date }
  } else if @open_end is some(date) and @end_of(period) == date {
    PlaceholderClash { side: :end, date }
  } else if @end_style is :exclusive
      and @open_end is some(date)
      and period.first_day() == date
      and @end_of(period) is none {
    PlaceholderClash { side: :end, date }
  } else {
    none
  }
}

// Writes a period as the two YYYY-MM-DD texts that `parse` reads. An open side is the placeholder,
// or empty if there isn't one. Fails just when `dates` does.
pub fn Notation.format(self, period: Period) -> (Text, Text) fails PlaceholderClash {
  claim fails == (@clash_in(period) is not none)
  claim if fails PlaceholderClash(clash) { @clash_in(period) == clash }
  claim if succeeds {
    is_exactly(result.0, @written(period).0) and is_exactly(result.1, @written(period).1)
  }

  // What's written is read back as exactly the same period.
  claim if succeeds { @parses_as(result.0, result.1, period) }

  // A period is refused only if no two texts would be read as it.
  claim if fails {
    every first: Text {
      every last: Text { not @parses_as(first, last, period) }
    }
  }

  (start, end) = @dates(period)
  (text_of(start), text_of(end))
}

spec fn Notation.parses_as(self, start: Str, end: Str, period: Period) -> Bool {
  (@parse(start, end) == period) catch _ { false }
}

// The text is this date as YYYY-MM-DD with nothing around it, or is empty for none.
spec fn is_exactly(text: Str, side: Date?) -> Bool {
  if side is some(date) { text.bytes == time.date_text(date) } else { text.is_empty() }
}

// This period's end date in the source's style, or none if its end is open.
spec fn Notation.end_of(self, period: Period) -> Date? {
  match @end_style {
    :inclusive => period.last_day()
    :exclusive => period.day_after()
  }
}

// A period that's written in a source's style is read back unchanged, unless one of its dates is
// that side's placeholder, or it's exclusive and runs from the end placeholder onward. The source
// has no way to write such a period.
pub proof fn reads_back(notation: Notation, period: Period) {
  spec start = period.first_day()
  spec end = notation.end_of(period)

  require start is none or start != notation.open_start
  require end is none or end != notation.open_end
  require notation.end_style is :inclusive
    or start is none
    or start != notation.open_end
    or end is not none

  // An open side may be written as none, as the placeholder or as a blank.
  claim notation.period(start, end) == period
  claim notation.period(start else notation.open_start, end else notation.open_end) == period
  claim notation.parse(text_of(start), text_of(end)) == period
}

// A notation can write whatever it has read, in either form.
pub proof fn writes_the_dates_it_read(
  notation: Notation,
  start: Date?,
  end: Date?,
  period: Period,
) {
  require notation.reads_as(start, end, period)
  claim notation.dates(period) succeeds
  claim notation.format(period) succeeds
}

pub proof fn writes_the_text_it_read(notation: Notation, start: Str, end: Str, period: Period) {
  require notation.parses_as(start, end, period)
  claim notation.dates(period) succeeds
  claim notation.format(period) succeeds
}

fn write_side(side: Side, real_date: Date?, placeholder: Date?) -> Date? fails PlaceholderClash {
  date = real_date else return placeholder
  if placeholder == date { fail PlaceholderClash { side, date } }
  date
}

fn text_of(side: Date?) -> Text {
  claim spells(result, side)

  if side is some(date) { "{date}" } else { "" }
}

fn parse_side(text: Str) -> Date? fails NotADate {
  claim every side: Date? { (succeeds and result == side) == spells(text, side) }

  if text.is_blank() { return none }
  date = Date.parse(text.trim()) else fail NotADate { text }
  date
}
