import time { Date }
import ./period { Period }

pub fn date(text: Str) -> Date { Date.parse(text) else panic("a test's dates are valid") }

pub fn date_or_none(text: Str) -> Date? {
  if text.is_empty() { none } else { date(text) }
}

// The days from `first` through `last`. A side that's empty is open.
pub fn span(first: Str, last: Str) -> Period {
  Period.inclusive(date_or_none(first), date_or_none(last))
}

pub fn year(number: Int) -> Period { span("{number}-01-01", "{number}-12-31") }

// A period in 2026, from a month and day such as "01-31" through another.
pub fn in_2026(first: Str, last: Str) -> Period { span("2026-{first}", "2026-{last}") }

// Generated periods have few boundaries to choose from, so that they often touch, tie and nest.
// The lowest and the highest stand for open sides.
pub data SmallPeriod { a: u8, b: u8 }

// Days 0 to 9 show all that small periods can do, since the days outside are like those two.
pub const small_day_count = 10

pub fn SmallPeriod.period(self) -> Period {
  (a, b) = (Int(@a) % small_day_count, Int(@b) % small_day_count)
  (first, last) = (min(a, b), max(a, b))
  Period.inclusive(
    if first == 0 { none } else { Date.from_day_number(first) },
    if last == small_day_count - 1 { none } else { Date.from_day_number(last) },
  )
}

pub fn has_day(period: Period, day: Int) -> Bool { period.start <= day < period.end }

pub fn count_on(periods: [Period], day: Int) -> Int {
  periods.count(period => has_day(period, day))
}
