// Chooses which history to work out next, while changes are passed from one history to another, and
// remembers which of its days are due. A history is known here by its position. The choice only
// affects how long a plan takes.
//
// One sweep settles every chain that has no cycle, however long it is. The sweeps go back and
// forth, since in a cycle a change may have far to travel the other way.
//
// Where references change over time, no one order suits every day, and a sweep may take a change
// only a step or two. So between sweeps, changes are followed wherever they lead. That stops after
// about a full sweep's work, since a sweep is better at carrying many changes along together.

import graph { Graph }
import ../calendar/days { Days, covers }
import ../calendar/period { Period }
import ./timeline { Span, lists }
import ./worklist { Worklist }

// Which histories a sweep takes first. Cuts travel from targets to their dependents, and holds
// travel the other way.
pub type Direction = targets_first | dependents_first

pub type Schedule {
  pub readonly due: List<List<Period>>,
  costs: List<Size>,   // Roughly how many steps it takes to work out each history.
  order: List<u32>,    // The order of the latest sweep.
  swept: Size,         // How far that sweep has gone.
  worklist: Worklist,  // What has fallen due since it began.
  budget: Int,         // The work that's left for following changes, before the next one.
}
  claim every at in 0..@due.size {
    any listed in @order { Int(listed) == at }
  }

pub spec fn Schedule.is_due(self, at: Int, day: Int) -> Bool {
  0 <= at < @due.size and covers(@due[at], day)
}

pub spec fn Schedule.has_all_due(self, sets: [Days]) -> Bool {
  @due.size == sets.size and every at, days in sets {
    every day: Int { @is_due(at, day) == days.has(day) }
  }
}

// Each history is due at first on these days.
pub fn Schedule.new(
  dependents: [List<Int>],
  take costs: List<Size>,
  days: [Days],
  first_sweep: Direction,
) -> Schedule {
  require days.size == dependents.size
  claim result.has_all_due(days)

  // allow(slow-guard): It checks each start once, which costs less than the search.
  var order = Graph.of_lists(dependents).postorder(List.filled_by(dependents.size, at => at))
  if first_sweep is :targets_first { order.reverse() }
  due = days.map(own => own.periods)
  budget = costs.sum()
  Schedule { due, costs, order, swept: 0, worklist: Worklist(), budget }
}

pub fn Schedule.mark_due(edit self, spans: [Span]) {
  claim @due.size == (old @due).size
  claim every at in 0..@due.size {
    every day: Int {
      @is_due(at, day) == ((old self).is_due(at, day) or lists(spans, at, day))
    }
  }

  for done, span in spans {
    invariant @due.size == (old @due).size and every at in 0..@due.size {
      every day: Int {
        covers(@due[at], day) == (covers((old @due)[at], day) or lists(spans[..done], at, day))
      }
    }

    @due[span.at].push(span.period)
    @worklist.push(span.at, @costs[span.at])
  }
}

// Returns a history and its days that were due, and now aren't. Returns none once nothing is due.
pub fn Schedule.next(edit self) -> (Int, Days)? {
  claim @due.size == (old @due).size
  claim if result is some((at, _)) {
    0 <= at < @due.size and @due_count() < (old self).due_count()
  }

  claim every other: Int {
    every day: Int {
      if (old self).is_due(other, day) {
        result is some((at, days)) and if other == at { days.has(day) } else { @is_due(other, day) }
      }
    }
  }

  var found = @next_in_sweep() else @next_to_follow()
  if found is none and @due.any(periods => not periods.is_empty()) {
    @turn_back()
    found = @next_in_sweep()
  }

  at = try found
  (at, Days.of(replace(edit @due[at], [])))
}

pub spec fn Schedule.due_count(self) -> Int { @due.count(periods => periods.size > 0) }

// Starts a sweep in the other direction.
fn Schedule.turn_back(edit self) {
  claim @due == old @due

  @order.reverse()
  @swept = 0
  @worklist = Worklist()
  @budget = @costs.sum()
}

fn Schedule.next_in_sweep(edit self) -> Int? {
  while @swept < @order.size {
    at = Int(@order[@swept])
    @swept += 1
    if not @due[at].is_empty() { return at }
  }

  none
}

fn Schedule.next_to_follow(edit self) -> Int? {
  while @budget > 0 and @worklist.pop() is some(at) {
    decreases @budget

    @budget -= 1
    if @due[at].is_empty() { continue }
    @budget -= @costs[at]
    return at
  }

  none
}
