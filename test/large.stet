// Runs large inputs, in the shapes that would make a naive method quadratic, and prints how long
// each takes. Its argument is how many records to make, roughly.

import periods { Period, Record, Rules }

const strict = Rules { continuous: true, no_overlap: true }

fn main() {
  size = match Env.args() {
    [arg] => arg.to_int() else panic("the argument is a number of records")
    else => 100_000
  }

  run("a company", company(size), findings: size, repairs: size)

  never_closed = List.filled_by(size, n => record(0, n, size, []))
  run("versions that were never closed", never_closed, findings: size - 1, repairs: size - 1)

  nested = List.filled_by(size, n => record(0, n, 2 * size - n, []))
  run("nested versions", nested, findings: size - 1, repairs: size - 1)

  scattered = List.filled_by(size, n => record(0, 2 * n, 2 * n + 1, []))
  spanning = record(1, 0, 2 * size, [0])
  run("a target full of gaps", scattered + [spanning], findings: 2 * size - 1, repairs: 1)

  // Each record is a day longer than the next, so every cut is passed all the way back.
  chain = List.filled_by(size, n => record(n, 0, size - n, [min(n + 1, size - 1)]))
  run("a chain", chain, findings: size - 1, repairs: size - 1)

  ring = List.filled_by(size, n => record(n, 0, size - n, [(n + 1) % size]))
  run("a ring", ring, findings: size - 1, repairs: size - 1)

  two_way = List.filled_by(size, n => record(n, 0, size - n, [max(n - 1, 0), min(n + 1, size - 1)]))
  run("a chain that's linked both ways", two_way, findings: size - 1, repairs: size - 1)
}

fn record(key: Int, start: Int, end: Int, targets: [Int]) -> Record<Text> {
  Record {
    key: "key {key}",
    period: Period { start, end },
    references: targets.map(n => "key {n}"),
  }
}

// A thousand departments have two versions each, and every assignment outlasts them.
fn company(assignments: Int) -> List<Record<Text>> {
  List.filled_by(2_000, n => record(n / 2, n % 2 * 100, n % 2 * 100 + 100, []))
    + List.filled_by(assignments, n => record(1_000 + n, n % 100, 365, [n % 1_000]))
}

fn run(shape: Str, records: [Record<Text>], findings: Int, repairs: Int) {
  started = Clock.monotonic()
  found = periods.validate(records, _ => strict)
  validated = Clock.monotonic()
  plan = periods.suggest_repairs(records, _ => strict)
  Console.print(
    "{shape}: validated in {validated - started}, planned in {Clock.monotonic() - validated}"
  )

  if (found.size, plan.repairs.size) != (findings, repairs) {
    panic("got {found.size} findings and {plan.repairs.size} repairs")
  }
}
