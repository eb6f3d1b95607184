// The definitions that a notation's claims use, and then the laws that relate reading to writing.
// The code never uses them.

part of notation

// Whether a source that writes this start and this end means to include that date.
spec fn Notation.includes(self, start: Date?, end: Date?, date: Date) -> Bool {
  has_started = start == @open_start or (start else date) <= date
  has_ended = end != @open_end
    and end is some(written)
    and (written < date or (written == date and @end_style is :exclusive))
  never_took_effect = @end_style is :exclusive
    and start is some(first)
    and @open_end == first
    and @open_start != first
    and (end else first) == first
  has_started and not has_ended and not never_took_effect
}

// The text is this date as YYYY-MM-DD, perhaps with spaces around it, or is blank for none.
spec fn spells(text: Str, side: Date?) -> Bool {
  if side is some(date) { text.trim().bytes == time.date_text(date) } else { text.is_blank() }
}

spec fn is_readable(text: Str) -> Bool {
  any side: Date? { spells(text, side) }
}

spec fn Notation.reads_as(self, start: Date?, end: Date?, period: Period) -> Bool {
  (@period(start, end) == period) catch _ { false }
}

spec fn Notation.parses_as(self, start: Str, end: Str, period: Period) -> Bool {
  (@parse(start, end) == period) catch _ { false }
}

// This period's end date in the source's style, or none if its end is open.
spec fn Notation.end_of(self, period: Period) -> Date? {
  match @end_style {
    :inclusive => period.last_day()
    :exclusive => period.day_after()
  }
}

spec fn Notation.written(self, period: Period) -> (Date?, Date?) {
  (period.first_day() else @open_start, @end_of(period) else @open_end)
}

// The first side that isn't open, and whose date is its own placeholder. An open exclusive end
// clashes too, if its placeholder is the first day.
spec fn Notation.clash_in(self, period: Period) -> PlaceholderClash? {
  if @open_start is some(date) and period.first_day() == date {
    PlaceholderClash { side: :start, date }
  } else if @open_end is some(date) and @end_of(period) == date {
    PlaceholderClash { side: :end, date }
  } else if @end_style is :exclusive
      and @open_end is some(date)
      and period.first_day() == date
      and @end_of(period) is none {
    PlaceholderClash { side: :end, date }
  } else {
    none
  }
}

// The text is this date as YYYY-MM-DD with nothing around it, or is empty for none.
spec fn is_exactly(text: Str, side: Date?) -> Bool {
  if side is some(date) { text.bytes == time.date_text(date) } else { text.is_empty() }
}

// A period that's written in a source's style is read back unchanged, unless one of its dates is
// that side's placeholder, or it's exclusive and runs from the end placeholder onward. The source
// has no way to write such a period.
pub proof fn reads_back(notation: Notation, period: Period) {
  spec start = period.first_day()
  spec end = notation.end_of(period)

  require start is none or start != notation.open_start
  require end is none or end != notation.open_end
  require notation.end_style is :inclusive
    or start is none
    or start != notation.open_end
    or end is not none

  // An open side may be written as none, as the placeholder or as a blank.
  claim notation.period(start, end) == period
  claim notation.period(start else notation.open_start, end else notation.open_end) == period
  claim notation.parse(text_of(start), text_of(end)) == period
}

// A notation can write whatever it has read, in either form.
pub proof fn writes_the_dates_it_read(
  notation: Notation,
  start: Date?,
  end: Date?,
  period: Period,
) {
  require notation.reads_as(start, end, period)
  claim notation.dates(period) succeeds
  claim notation.format(period) succeeds
}

pub proof fn writes_the_text_it_read(notation: Notation, start: Str, end: Str, period: Period) {
  require notation.parses_as(start, end, period)
  claim notation.dates(period) succeeds
  claim notation.format(period) succeeds
}
