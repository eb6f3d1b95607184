// Reads periods as a file or a table writes them.

must not panic

import time { Date }
import ./period { Period, PeriodError }

// Whether an end date is a period's last day, or the day after that.
pub type EndStyle = inclusive | exclusive

// How one source writes its periods. Many write a placeholder date for an open side, such as
// 1900-01-01 or 2999-12-31. Only that very date is taken to mean "open".
pub data Notation {
  end_style: EndStyle,
  open_start: Date? = none,
  open_end: Date? = Date { year: 9999, month: 12, day: 31 },
}

pub data NotADate { text: Text }

NotADate is Shown {
  fn text(self) -> Text { "\"{@text}\" isn't a date of the form YYYY-MM-DD" }
}

// Whether a source that writes this start and this end means to include that date.
spec fn Notation.includes(self, start: Date?, end: Date?, date: Date) -> Bool {
  has_started = start == @open_start or (start else date) <= date
  has_ended = end != @open_end
    and end is some(written)
    and (written < date or (written == date and @end_style is :exclusive))
  has_started and not has_ended
}

// The text is this date as YYYY-MM-DD, perhaps with spaces around it, or is blank for none.
spec fn spells(text: Str, side: Date?) -> Bool {
  if side is some(date) { text.trim().bytes == time.date_text(date) } else { text.is_blank() }
}

spec fn is_readable(text: Str) -> Bool {
  any side: Date? { spells(text, side) }
}

// A side is open if it's none or the placeholder.
pub fn Notation.period(self, start: Date?, end: Date?) -> Period fails PeriodError {
  claim every date: Date {
    (succeeds and result.contains(date)) == @includes(start, end, date)
  }

  real_start = if start == @open_start { none } else { start }
  real_end = if end == @open_end { none } else { end }
  match @end_style {
    :inclusive => Period.inclusive(real_start, real_end)
    :exclusive => Period.exclusive(real_start, real_end)
  }
}

// Reads two dates of the form YYYY-MM-DD. A side is open if it's blank or the placeholder.
pub fn Notation.parse(self, start: Str, end: Str) -> Period fails NotADate | PeriodError {
  claim every first: Date? {
    every last: Date? {
      if spells(start, first) and spells(end, last) {
        every date: Date {
          (succeeds and result.contains(date)) == @includes(first, last, date)
        }
      }
    }
  }

  // Any other text is refused, and never taken for an open side.
  claim (fails NotADate) == not (is_readable(start) and is_readable(end))

  @period(parse_side(start), parse_side(end))
}

// The end date that a user writes for this period.
spec fn Notation.end_of(self, period: Period) -> Date? {
  match @end_style {
    :inclusive => period.last_day()
    :exclusive => period.day_after()
  }
}

// A period that's written in a source's style is read back unchanged, unless one of its dates is
// that side's placeholder. The source has no way to write such a period.
pub proof fn reads_back(notation: Notation, period: Period) {
  spec start = period.first_day()
  spec end = notation.end_of(period)

  require start is none or start != notation.open_start
  require end is none or end != notation.open_end

  // An open side may be written as none, as the placeholder or as a blank.
  claim notation.period(start, end) == period
  claim notation.period(start else notation.open_start, end else notation.open_end) == period
  claim notation.parse(text_of(start), text_of(end)) == period
}

fn text_of(side: Date?) -> Text {
  if side is some(date) { "{date}" } else { "" }
}

fn parse_side(text: Str) -> Date? fails NotADate {
  claim every side: Date? { (succeeds and result == side) == spells(text, side) }

  if text.is_blank() { return none }
  date = Date.parse(text.trim()) else fail NotADate { text }
  date
}
