// Sets of days, such as all those on which some version of a key is valid.

import ./period { Period, all_time, calendar_end, calendar_start }

part days_lemmas

// Adjoining periods are merged, so there's only one way to write each set.
pub type Days { pub readonly periods: List<Period> }
  claim are_apart(@periods)

pub spec fn Days.has(self, day: Int) -> Bool { covers(@periods, day) }

pub spec fn covers(periods: [Period], day: Int) -> Bool {
  any period in periods { period.has(day) }
}

// The periods are in order, with at least a day between any two.
pub spec fn are_apart(periods: [Period]) -> Bool {
  every i in 0..periods.size {
    every j in 0..i { periods[j].end < periods[i].start }
  }
}

// The days of these periods, which may overlap and be in any order.
pub fn Days.of(take periods: List<Period>) -> Days {
  claim every day: Int { result.has(day) == covers(old periods, day) }

  // Most sets are this small, and then need no second list.
  if periods.size <= 1 { return Days { periods } }

  periods.sort_by_int(period => period.start)
  var merged = List<Period>()
  for at, period in periods {
    invariant every day: Int { covers(merged, day) == covers(periods[..at], day) }
    invariant every done in merged {
      every next in periods[at..] { done.start <= next.start }
    }

    if edit merged.last() is some(last) and period.start <= last.end {
      last.end = max(last.end, period.end)
    } else {
      merged.push(period)
    }
  }

  Days { periods: merged }
}

pub fn Days.is_empty(self) -> Bool { @periods.is_empty() }

// The parts of a period that are in this set.
pub fn Days.covered_parts(self, period: Period) -> List<Period> {
  claim every day: Int { covers(result, day) == (period.has(day) and @has(day)) }
  claim are_apart(result)
  claim every part in result { part.is_within(period) }

  first = @periods.partition_point(own => own.end <= period.start)
  end = @periods.partition_point(own => own.start < period.end)
  @periods[first..end].map(own => {
    Period { start: max(own.start, period.start), end: min(own.end, period.end) }
  })
}

// The shortest part of a period that has all of its days in this set, or none if there aren't any.
pub fn Days.bounds_in(self, period: Period) -> Period? {
  claim if result is some(bounds) { bounds.is_within(period) }
  claim every day: Int {
    if period.has(day) and @has(day) { result is some(bounds) and bounds.has(day) }
  }

  first = @periods.partition_point(own => own.end <= period.start)
  end = @periods.partition_point(own => own.start < period.end)
  if first == end { return none }
  period.overlap(Period { start: @periods[first].start, end: @periods[end - 1].end })
}

// Whether every day of the period is in this set.
pub fn Days.has_all(self, period: Period) -> Bool {
  claim result == every day: Int {
    if period.has(day) { @has(day) }
  }

  gap = @uncovered_parts(period).first() else return true
  prove gap.has(gap.start)
  false
}

// The parts of a period that aren't in this set.
pub fn Days.uncovered_parts(self, period: Period) -> List<Period> {
  claim every day: Int { covers(result, day) == (period.has(day) and not @has(day)) }
  claim are_apart(result)
  claim every part in result { part.is_within(period) }

  covered = @covered_parts(period)
  var parts = List<Period>(), start = period.start
  for at, part in covered {
    invariant start == if at == 0 { period.start } else { covered[at - 1].end }
    invariant are_apart(parts)
      and every done in parts { done.end < start and done.is_within(period) }
    invariant every day: Int {
      covers(parts, day) == (period.start <= day < start and not covers(covered, day))
    }

    if start < part.start { parts.push(Period { start, end: part.start }) }
    start = part.end
  }

  if start < period.end { parts.push(Period { start, end: period.end }) }
  parts
}

// The parts of a period that aren't in either set. It starts with the set that has fewer periods,
// so that the other's gaps cost nothing where they're covered.
pub fn parts_in_neither(one: Days, other: Days, period: Period) -> List<Period> {
  claim every day: Int {
    covers(result, day) == (period.has(day) and not one.has(day) and not other.has(day))
  }

  if other.is_empty() {
    one.uncovered_parts(period)
  } else if other.periods.size <= one.periods.size {
    other.uncovered_parts(period).flat_map(part => one.uncovered_parts(part))
  } else {
    one.uncovered_parts(period).flat_map(part => other.uncovered_parts(part))
  }
}

pub fn Days.union(sets: [Days]) -> Days {
  claim every day: Int {
    result.has(day) == any days in sets { days.has(day) }
  }

  Days.of(sets.flat_map(days => days.periods))
}

// This is quickest if `other` has the fewer periods.
pub fn Days.intersection(self, other: Days) -> Days {
  claim every day: Int { result.has(day) == (@has(day) and other.has(day)) }

  Days.of(other.periods.flat_map(period => @covered_parts(period)))
}

pub fn Days.without(self, other: Days) -> Days {
  claim every day: Int { result.has(day) == (@has(day) and not other.has(day)) }

  // It goes by the shorter list, so that taking a few days from a long history is quick.
  if other.is_empty() {
    self
  } else if @periods.size <= other.periods.size {
    Days.of(@periods.flat_map(period => other.uncovered_parts(period)))
  } else {
    @intersection(Days { periods: other.uncovered_parts(all_time) })
  }
}

// The days that are missing between the first and the last.
pub fn Days.gaps(self) -> List<Period> {
  claim every day: Int { covers(result, day) == is_in_gap(@periods, day) }
  claim every gap in result { @has(gap.start - 1) and @has(gap.end) }

  first = @periods.first() else return []
  last = @periods[@periods.size - 1]
  prove @has(first.start) and @has(last.end - 1)
  @uncovered_parts(Period { start: first.start, end: last.end })
}

pub spec fn is_in_gap(periods: [Period], day: Int) -> Bool {
  not covers(periods, day)
    and (any earlier: Int { earlier < day and covers(periods, earlier) })
    and (any later: Int { day < later and covers(periods, later) })
}

pub spec fn Days.count(self) -> Int {
  claim 0 <= result <= calendar_end - calendar_start

  range_list(calendar_start, calendar_end).count(day => @has(day))
}

// How many of the calendar's days these sets lack between them.
pub spec fn total_missing(sets: [Days]) -> Int {
  claim result >= 0

  sets.sum(days => calendar_end - calendar_start - days.count())
}
