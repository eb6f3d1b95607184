import ../calendar/helpers { SmallPeriod }

test "each span that has some of the days is found once, and is cut down to them" (
  given: List<SmallPeriod>,
  asked: List<SmallPeriod>,
) {
  spans = List.filled_by(given.size, at => Span { at, period: given[at].period() })
  days = Days.of(asked.map(small => small.period()))
  expected = spans.filter_map(span => {
    parts = days.covered_parts(span.period)
    Span { ..span, period: Period { start: try parts.first()?.start, end: try parts.last()?.end } }
  })

  expect Timeline(spans).meeting(days).sorted_by(span => span.at) == expected
}
