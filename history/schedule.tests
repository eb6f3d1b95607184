import ../calendar/helpers { SmallPeriod }
import ../calendar/period { all_time }

// History 1 refers to 2, and 0 refers to 1.
fn chain(first_sweep: Direction) -> Schedule {
  Schedule([[], [0], [1]], [1, 1, 1], List.filled(3, Days.of([all_time])), first_sweep)
}

test "the first sweep takes either targets or dependents first" {
  var forward = chain(:targets_first), backward = chain(:dependents_first)
  expect List.filled_by(4, _ => forward.next().map(due => due.0)) == [2, 1, 0, none]
  expect List.filled_by(4, _ => backward.next().map(due => due.0)) == [0, 1, 2, none]
}

test "whatever falls due comes up once, in any sweep" (rounds: List<List<(u8, SmallPeriod)>>) {
  var schedule = chain(each(Direction.all))
  for _ in 0..3 { _ = schedule.next() }
  for round in rounds {
    marked = round.map(((n, small)) => Span { at: Int(n) % 3, period: small.period() })
    schedule.mark_due(marked)
    var seen = List<Int>()
    while schedule.next() is some((at, days)) {
      expect days == Days.of(marked.filter(span => span.at == at).map(span => span.period))
      seen.push(at)
    }

    expect seen.sorted() == Set.of(marked.map(span => span.at)).keys().sorted()
  }
}
