// The one form that every validity period is converted to.

must not panic

import time { Date }

pub const calendar_start = -719_528  // The day number of 0000-01-01.
pub const calendar_end = 2_932_897   // One more than the day number of 9999-12-31.

// The midnight at which the day with this number begins.
pub type Boundary = Int where calendar_start <= it <= calendar_end

// A run of one or more days. As day numbers, it has `start` and stops short of `end`. An open side
// reaches the edge of the calendar, so two periods are equal exactly when they have the same days.
pub data Period { start: Boundary, end: Boundary } where start < end

pub const all_time = Period { start: calendar_start, end: calendar_end }

pub type PeriodError = empty | ends_before_start

PeriodError is Shown {
  fn text(self) -> Text {
    match self {
      :empty => "the period has no days"
      :ends_before_start => "the period ends before it starts"
    }
  }
}

// The days from `first` to `last`, including both. A side that's none is open.
pub fn Period.inclusive(first: Date?, last: Date?) -> Period fails PeriodError {
  claim every date: Date {
    (succeeds and result.contains(date)) == ((first else date) <= date <= (last else date))
  }

  between(start_at(first), if last is some(date) { date.day_number() + 1 } else { calendar_end })
}

// The days from `first` up to `until`, which isn't included. A side that's none is open.
pub fn Period.exclusive(first: Date?, until: Date?) -> Period fails PeriodError {
  claim every date: Date {
    (succeeds and result.contains(date))
      == ((first else date) <= date and not (until is some(end) and end <= date))
  }

  between(start_at(first), if until is some(date) { date.day_number() } else { calendar_end })
}

fn start_at(first: Date?) -> Boundary {
  if first is some(date) { date.day_number() } else { calendar_start }
}

fn between(start: Boundary, end: Boundary) -> Period fails PeriodError {
  if end < start { fail :ends_before_start }
  if end == start { fail :empty }
  Period { start, end }
}

// Returns none if the start is open.
pub fn Period.first_day(self) -> Date? {
  claim (result is none) == @contains(Date { year: 0, month: 1, day: 1 })

  if @start == calendar_start { none } else { Date.from_day_number(@start) }
}

// Returns the inclusive end, or none if the end is open.
pub fn Period.last_day(self) -> Date? {
  claim (result is none) == @contains(Date { year: 9999, month: 12, day: 31 })

  if @end == calendar_end { none } else { Date.from_day_number(@end - 1) }
}

// Returns the exclusive end, or none if the end is open.
pub fn Period.day_after(self) -> Date? {
  claim (result is none) == @contains(Date { year: 9999, month: 12, day: 31 })

  if @end == calendar_end { none } else { Date.from_day_number(@end) }
}

// The dates that a period gives back describe exactly its days, in either style.
pub proof fn dates_make_the_same_period(period: Period) {
  claim Period.inclusive(period.first_day(), period.last_day()) == period
  claim Period.exclusive(period.first_day(), period.day_after()) == period
}

pub fn Period.contains(self, date: Date) -> Bool {
  claim result == @has(date.day_number())

  @start <= date.day_number() < @end
}

// The same, for a day number. Most claims are written in these terms.
pub spec fn Period.has(self, day: Int) -> Bool { @start <= day < @end }

pub spec fn Period.is_within(self, outer: Period) -> Bool {
  outer.start <= @start and @end <= outer.end
}

// Returns the days that both have. Periods that merely touch have none.
pub fn Period.overlap(self, other: Period) -> Period? {
  claim every day: Int {
    (result is some(both) and both.has(day)) == (@has(day) and other.has(day))
  }

  claim if @end == other.start or other.end == @start { result is none }

  start = max(@start, other.start)
  end = min(@end, other.end)
  if start < end { Period { start, end } } else { none }
}

Period is Shown {
  fn text(self) -> Text {
    match (@first_day(), @last_day()) {
      (some(first), some(last)) if first == last => "on {first}"
      (some(first), some(last)) => "from {first} through {last}"
      (some(first), none) => "from {first} onward"
      (none, some(last)) => "through {last}"
      (none, none) => "at all times"
    }
  }
}
