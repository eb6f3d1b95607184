// Runs large inputs, in the shapes that would make a naive method quadratic, and fails if one
// takes too long. Its argument is how many records to make, roughly.

import periods { Period, Record, Rules }
import random
import ./timing { Closing, Counts, closed, record, strict, strict_and_ended, validate_and_plan }

const closed_years = Period { start: 0, end: 730 }

fn main() {
  size = match Env.args() {
    [arg] => arg.to_int() else panic("the argument is a number of records")
    else => 100_000
  }

  run("a company", company(size), findings: size, repairs: size)

  never_closed = List.filled_by(size, n => record(0, n, size, []))
  run("versions that were never closed", never_closed, findings: size - 1, repairs: size - 1)

  nested = List.filled_by(size, n => record(0, n, 2 * size - n, []))
  run("nested versions", nested, findings: size - 1, repairs: size - 1)

  scattered = List.filled_by(size, n => record(0, 2 * n, 2 * n + 1, []))
  spanning = record(1, 0, 2 * size, [0])
  run("a target full of gaps", scattered + [spanning], findings: 2 * size - 1, repairs: 1)

  // Each record is a day longer than the next, so every cut is passed all the way back.
  chain = List.filled_by(size, n => record(n, 0, size - n, [min(n + 1, size - 1)]))
  run("a chain", chain, findings: size - 1, repairs: size - 1)

  ring = List.filled_by(size, n => record(n, 0, size - n, [(n + 1) % size]))
  run("a ring", ring, findings: size - 1, repairs: size - 1)

  two_way = List.filled_by(size, n => record(n, 0, size - n, [max(n - 1, 0), min(n + 1, size - 1)]))
  run("a chain that's linked both ways", two_way, findings: size - 1, repairs: size - 1)

  // One record, such as a catalog, refers to many parts, which were each out of use for a day.
  parts = size / 2
  interrupted = List.filled_by(parts, n => record(n, -1, 2 * n, []))
    + List.filled_by(parts, n => record(n, 2 * n + 1, size, []))
  catalog = record(parts, -1, size, List.filled_by(parts, n => n))
  run("a record with many targets", interrupted + [catalog], findings: 2 * parts, repairs: 1)

  run("a chain that's reordered", reordered(size / 2), findings: 2, repairs: size / 2)
  run_with_many_locks(size / 2)
  run_with_replaced_versions(size)
}

fn run_with_replaced_versions(size: Int) {
  nested = List.filled_by(size, n => record(0, n, 2 * size - n, []))
  run(
    "nested versions that stay ended",
    nested,
    findings: size - 1,
    repairs: size - 1,
    rules: strict_and_ended,
  )

  // No version replaces another here, so each has to be compared with all that are preferred.
  half = size / 2
  long_and_short =
    List.filled(half, record(0, 0, half, [])) + List.filled_by(half, n => record(0, n, n + 1, []))
  expect_counts(
    "versions that are each wholly locked",
    long_and_short.map(own => Record { ..own, locks: [own.period] }),
    findings: 2 * half - 1,
    repairs: 0,
    rules: strict_and_ended,
  )

  // Each leaver has a row that was never closed, and is paid for longer than the last row lasts.
  count = size / 3
  leavers = List.filled_by(count, n => n).flat_map(n => {
    [record(n, -365, 1_000, []), record(n, 0, 365, []), record(count + n, 0, 1_000, [n])]
  })

  run("leavers", leavers, findings: count, repairs: 2 * count, rules: strict_and_ended)

  // Key 1 loses every other day by being replaced. Each of key 0's versions spans many of those
  // gaps, but is itself replaced before the second.
  gappy = List.filled_by(count, n => record(1, 2 * n, 2 * count, []))
    + List.filled_by(count, n => record(1, 2 * n, 2 * n + 1, []))
  never_closed = List.filled_by(count, n => record(0, 2 * n, 2 * count, [1]))
  run(
    "replaced versions of a target full of gaps",
    gappy + never_closed,
    findings: 3 * count - 2,
    repairs: 2 * count,
    rules: strict_and_ended,
  )
}

// Locks and holds that come in many stretches.
fn run_with_many_locks(count: Int) {
  end = 2 * count
  even_days = List.filled_by(count, n => Period { start: 2 * n, end: 2 * n + 1 })

  // The catalog is split at every lock. Each part needs a missing key for a day, and is held then.
  missing = -1
  parts = List.filled_by(count, n => n)
  catalog = Record { ..record(count, 0, end, parts + [missing]), locks: even_days }
  versions = parts.flat_map(n => {
    [
      record(n, -1, 2 * n, []),
      record(n, 2 * n, 2 * n + 1, [missing]),
      record(n, 2 * n + 1, end, []),
    ]
  })

  expect_counts(
    "many locks and many targets",
    versions + [catalog],
    findings: count + 1,
    repairs: 1,
  )

  // Key 1 is held in each of key 0's gaps, for the sake of all the others.
  scattered = List.filled_by(count, n => record(0, 2 * n, 2 * n + 1, []))
  dependents = List.filled_by(count, n => record(n + 1, 0, end, [min(n, 1)]))
  locked = closed(scattered + dependents, :unreferenced, Period { start: 0, end })
  expect_counts("many holds and many dependents", locked, findings: 2 * count - 1, repairs: 0)

  // Each day has a locked record of its own, and its hold is passed all the way down the chain.
  chain = List.filled_by(count, n => record(n, 0, count, [n - 1]))
  daily = List.filled_by(count, n => record(count + n, n, n + 1, [count - 1]))
  paid = closed(chain + daily, :unreferenced, Period { start: 0, end: count })
  expect_counts("a chain that's held day by day", paid, findings: 1, repairs: 0)
}

// A thousand departments have two versions each, and every assignment outlasts them.
fn company(assignments: Int) -> List<Record<Text>> {
  List.filled_by(2_000, n => record(n / 2, n % 2 * 100, n % 2 * 100 + 100, []))
    + List.filled_by(assignments, n => record(1_000 + n, n % 100, 365, [n % 1_000]))
}

// Each key refers to the one before it for a year, and then for a year in another order, whose
// first key ends early. One more record refers to them all. No day has a cycle, but the keys do.
fn reordered(keys: Int) -> List<Record<Text>> {
  var order = List.filled_by(keys, n => n), rng = random.new(1)
  first_year = List.filled_by(keys, n => record(n, 0, 365, order[..n].last_items(1)))
  rng.shuffle(edit order)
  second_year = List.filled_by(keys, n => {
    record(order[n], 365, if n == 0 { 700 } else { 730 }, order[..n].last_items(1))
  })

  first_year + second_year + [record(keys, 0, 730, order)]
}

// Expects these counts of the records as they are, and then times them with two years closed.
fn run(shape: Str, records: [Record<Text>], findings: Int, repairs: Int, rules: Rules = strict) {
  expect_counts(shape, records, findings, repairs, rules)

  // In a cycle every key is referred to, so one more record is there to be locked.
  pay = record(-1, closed_years.start, closed_years.end, [0])
  for closing in Closing.all {
    _ = validate_and_plan(
      "{shape}, closed on {closing}",
      closed(records + [copy pay], closing, closed_years),
      rules,
    )
  }
}

fn expect_counts(
  shape: Str,
  records: [Record<Text>],
  findings: Int,
  repairs: Int,
  rules: Rules = strict,
) {
  got = validate_and_plan(shape, records, rules)
  if got != Counts { findings, repairs } {
    panic("got {got.findings} findings and {got.repairs} repairs")
  }
}
