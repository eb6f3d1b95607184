// Finds the periods that have some of the days in a set, without going through all of the others.

import ../calendar/days { Days }
import ../calendar/period { Period }

// Some days of the record, or of the history, that's at this position.
pub data Span { at: Int, period: Period }

pub spec fn lists(spans: [Span], at: Int, day: Int) -> Bool {
  any span in spans { span.at == at and span.period.has(day) }
}

pub type Timeline {
  pub readonly spans: List<Span>,  // In order of their starts.
  longer: List<Int>,               // For each, the nearest before it that ends later, or -1.
}
  claim every i, span in @spans {
    every j in 0..i { @spans[j].period.start <= span.period.start }
  }
  claim @longer.size == @spans.size and every i, next in @longer { can_skip(@spans, i, next) }

// No span between these two ends later than the one at `from`.
spec fn can_skip(spans: [Span], from: Int, to: Int) -> Bool {
  -1 <= to < from < spans.size
    and every i in to + 1..from { spans[i].period.end <= spans[from].period.end }
}

pub fn Timeline.new(take spans: List<Span>) -> Timeline {
  claim every at: Int {
    every day: Int { result.has(at, day) == lists(old spans, at, day) }
  }

  spans.sort_by_int(span => span.period.start)
  var longer = List.filled(spans.size, -1)
  for i, span in spans {
    invariant every done in 0..i { can_skip(spans, done, longer[done]) }

    var next = i - 1
    while next >= 0 and spans[next].period.end <= span.period.end {
      decreases next + 1

      next = longer[next]
    }

    longer[i] = next
  }

  Timeline { spans, longer }
}

pub spec fn Timeline.has(self, at: Int, day: Int) -> Bool { lists(@spans, at, day) }

// The spans that have any of these days, each cut down to run from its first of them to its last.
pub fn Timeline.meeting(self, days: Days) -> List<Span> {
  claim every span in result { @has(span.at, span.period.start) }
  claim every at: Int {
    every day: Int {
      if lists(result, at, day) { @has(at, day) } else { not (@has(at, day) and days.has(day)) }
    }
  }

  @candidates(days).filter_map(span => Span { ..span, period: try days.bounds_in(span.period) })
}

fn Timeline.candidates(self, days: Days) -> List<Span> {
  claim every span in result { @spans.has(span) }
  claim every span in @spans {
    every day: Int {
      if span.period.has(day) and days.has(day) { result.has(span) }
    }
  }

  // A span only has to be tried against the first period that ends after it starts.
  var found = List<Span>(), tried = 0
  for done, period in days.periods {
    invariant 0 <= tried <= @spans.size and every i, span in @spans {
      if i < tried {
        found.has(span) or misses(span, days)
      } else {
        every j in 0..done { days.periods[j].end <= span.period.start }
      }
    }

    end = @spans.partition_point(span => span.period.start < period.end)
    var next = end - 1
    while next >= tried {
      decreases next + 1
      invariant next < end and every i, span in @spans {
        if i < tried or next < i < end { found.has(span) or misses(span, days) }
      }

      if @spans[next].period.end > period.start {
        found.push(@spans[next])
        next -= 1
      } else {
        next = @longer[next]
      }
    }

    tried = end
  }

  found
}

spec fn misses(span: Span, days: Days) -> Bool {
  every period in days.periods {
    period.end <= span.period.start or span.period.end <= period.start
  }
}
