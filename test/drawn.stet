// Draws large inputs from mixes of the features that make planning hard, and fails if one takes too
// long. None has an answer that's much larger than itself, so none has a reason to be slow.

import periods { Record }
import random { Rng }
import ./timing { record, run_in_time }

const size = 100_000  // How many records each input has, roughly.
const draws = 8

// One more key depends on all of the others, through one record or through a version for each.
type Summary = one_record | many_versions

fn main() {
  var rng = random.new(1)
  for _ in 0..draws { run_with_gaps(edit rng) }
}

// The gaps are on different days, and may belong to one key, to a few or to all.
fn run_with_gaps(edit rng: Rng) {
  keys = size / 2
  gappy_keys = pick(edit rng, [1, keys.isqrt(), keys])
  summary = pick(edit rng, Summary.all)
  end = 2 * keys + 1

  var records = List<Record<Text>>(), starts = List.filled(keys, 0)
  for gap in 0..keys {
    key = rng.below(gappy_keys)
    records.push(record(key, starts[key], 2 * gap + 1, []))
    starts[key] = 2 * gap + 2
  }

  for key, start in starts { records.push(record(key, start, end, [])) }
  records.append(summary_of(edit rng, summary, keys, end))
  _ = run_in_time("gaps in {gappy_keys} of {keys} keys, summary in {summary}", records)
}

// The records of the key numbered `keys`, which refer to all lower keys, on days before `end`.
fn summary_of(edit rng: Rng, summary: Summary, keys: Int, end: Int) -> List<Record<Text>> {
  targets = shuffled(edit rng, keys)
  match summary {
    :one_record => [record(keys, 0, end, targets)]
    :many_versions => targets.map(key => record(keys, key % end, key % end + 1, [key]))
  }
}

fn shuffled(edit rng: Rng, count: Int) -> List<Int> {
  var numbers = List.filled_by(count, n => n)
  rng.shuffle(edit numbers)
  numbers
}

fn pick<T: Copy + Owned>(edit rng: Rng, choices: [T]) -> T { choices[rng.below(choices.size)] }
