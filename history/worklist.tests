test "the cheapest come first, and of those that cost about the same, the newest" {
  var worklist = Worklist()
  for (at, cost) in [(0, 1_000), (1, 2), (2, 3), (3, 40), (1, 2)] { worklist.push(at, cost) }
  expect List.filled_by(6, _ => worklist.pop()) == [1, 2, 1, 3, 0, none]
}
