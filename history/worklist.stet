// Chooses which history to work out next, while a change is being followed. That may be a cut, a
// hold, or the search for the days that locks could need. The choice only affects how long a plan
// takes.

// There's a stack for each power of two that a cost can reach.
pub type Worklist { stacks: List<List<Int>> }

pub fn Worklist.new() -> Worklist { Worklist { stacks: [] } }

// A position may be added again, to bring it back to the top.
pub fn Worklist.push(edit self, at: Int, cost: Size) {
  @stacks.grow_to(cost.bit_width() + 1, [])
  @stacks[cost.bit_width()].push(at)
}

// Cheap histories come first, so that one with many versions or references isn't worked out again
// at every step of a change. Of those the newest comes first, so that one change is followed to its
// end.
pub fn Worklist.pop(edit self) -> Int? {
  edit stack = @stacks.first_where(stack => not stack.is_empty()) else return none
  stack.pop()
}
