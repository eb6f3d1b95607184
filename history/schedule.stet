// Chooses which history to work out next, while changes are passed from one history to another. A
// history is known here by its position. The choice only affects how long a plan takes.
//
// One sweep settles every chain that has no cycle, however long it is. The sweeps go back and
// forth, since in a cycle a change may have far to travel the other way.
//
// Where references change over time, no one order suits every day, and a sweep may take a change
// only a step or two. So between sweeps, changes are followed wherever they lead. That stops after
// about a full sweep's work, since a sweep is better at carrying many changes along together.

import graph { Graph }
import ./worklist { Worklist }

pub type Schedule {
  pub readonly is_due: List<Bool>,
  costs: List<Size>,   // Roughly how many steps it takes to work out each history.
  order: List<u32>,    // The order of the latest sweep.
  swept: Size,         // How far that sweep has gone.
  worklist: Worklist,  // What has fallen due since it began.
  budget: Int,         // The work that's left for following changes, before the next one.
}
  claim every at in 0..@is_due.size {
    any listed in @order { Int(listed) == at }
  }

// Every history is due at first, and the first sweep takes targets before their dependents.
pub fn Schedule.new(dependents: [List<Int>], take costs: List<Size>) -> Schedule {
  claim result.is_due == List.filled(dependents.size, true)

  // allow(slow-guard): It checks each start once, which costs less than the search.
  var order = Graph.of_lists(dependents).postorder(List.filled_by(dependents.size, at => at))
  order.reverse()
  is_due = List.filled(dependents.size, true)
  budget = costs.sum()
  Schedule { is_due, costs, order, swept: 0, worklist: Worklist(), budget }
}

pub fn Schedule.mark_due(edit self, positions: [Int]) {
  claim @is_due.size == (old @is_due).size
  claim every at in 0..@is_due.size { @is_due[at] == ((old @is_due)[at] or positions.has(at)) }

  for at in positions {
    @is_due[at] = true
    @worklist.push(at, @costs[at])
  }
}

// Returns a history that was due, and now isn't. Returns none once nothing is due.
pub fn Schedule.next(edit self) -> Int? {
  claim match result {
    some(at) => 0 <= at < (old @is_due).size
      and (old @is_due)[at]
      and @is_due == (old @is_due).with_item_at(at, false)
    none => @is_due == old @is_due and not @is_due.has(true)
  }

  var found = @next_in_sweep() else @next_to_follow()
  if found is none and @is_due.has(true) {
    @turn_back()
    found = @next_in_sweep()
  }

  if found is some(at) { @is_due[at] = false }
  found
}

// Starts a sweep in the other direction.
pub fn Schedule.turn_back(edit self) {
  claim @is_due == old @is_due

  @order.reverse()
  @swept = 0
  @worklist = Worklist()
  @budget = @costs.sum()
}

pub spec fn Schedule.due_count(self) -> Int { @is_due.count(is_due => is_due) }

fn Schedule.next_in_sweep(edit self) -> Int? {
  while @swept < @order.size {
    at = Int(@order[@swept])
    @swept += 1
    if @is_due[at] { return at }
  }

  none
}

fn Schedule.next_to_follow(edit self) -> Int? {
  while @budget > 0 and @worklist.pop() is some(at) {
    decreases @budget

    @budget -= 1
    if not @is_due[at] { continue }
    @budget -= @costs[at]
    return at
  }

  none
}
