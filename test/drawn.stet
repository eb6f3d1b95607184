// Draws large inputs from mixes of the features that make planning hard, and fails if one takes too
// long. None has an answer that's much larger than itself, so none has a reason to be slow.

import periods { Period, Record }
import random { Rng }
import ./timing { record, validate_and_plan }

const size = 100_000  // How many records each input has, roughly.
const draws = 12

// How the keys refer to each other within an era. Each era puts them in a new order.
type Links = chain | ring | both_ways | tree | at_random

// Which keys end before their era does.
type EarlyEnds = the_first | a_few | each_on_its_own_day

// One more key depends on all of the others, through one record or through a version for each.
type Summary = one_record | many_versions

fn main() {
  var rng = random.new(1)
  for _ in 0..draws { run_with_gaps(edit rng) }
  for _ in 0..draws { run_with_eras(edit rng) }
}

// The gaps are on different days, and may belong to one key, to a few or to all.
fn run_with_gaps(edit rng: Rng) {
  keys = size / 2
  gappy_keys = pick(edit rng, [1, keys.isqrt(), keys])
  summary = pick(edit rng, Summary.all)
  end = 2 * keys + 1

  var records = List<Record<Text>>(), starts = List.filled(keys, 0)
  for gap in 0..keys {
    key = rng.below(gappy_keys)
    records.push(record(key, starts[key], 2 * gap + 1, []))
    starts[key] = 2 * gap + 2
  }

  for key, start in starts { records.push(record(key, start, end, [])) }
  records.append(summary_of(edit rng, summary, keys, end))
  _ = validate_and_plan("gaps in {gappy_keys} of {keys} keys, summary in {summary}", records)
}

// Each key has a version for each era, and cuts are passed on along that era's references.
fn run_with_eras(edit rng: Rng) {
  eras = pick(edit rng, [2, 3, 4])
  links = pick(edit rng, Links.all)
  early_ends = pick(edit rng, EarlyEnds.all)
  summary = pick(edit rng, Summary.all)
  is_summary_a_target = pick(edit rng, [false, true])
  keys = size / eras
  era_days = keys

  var records = List<Record<Text>>(), holders = List<Record<Text>>()
  for era in 0..eras {
    order = shuffled(edit rng, keys)
    for place, key in order {
      var targets = linked_places(edit rng, links, place, keys).map(other => order[other])
      if is_summary_a_target { targets.push(keys) }
      end = (era + 1) * era_days - days_early(edit rng, early_ends, place, keys)
      records.push(record(key, era * era_days, end, targets))
    }

    // A locked record at the far end sends holds back along the way that the cuts came.
    lock = Period { start: era * era_days, end: (era + 1) * era_days }
    holders.push(Record { ..record(-1, lock.start, lock.end, order.last_items(1)), locks: [lock] })
  }

  records.append(summary_of(edit rng, summary, keys, eras * era_days))

  // This version covers the summary's gaps, which would otherwise split every other record.
  if is_summary_a_target { records.push(record(keys, 0, eras * era_days, [])) }

  role = if is_summary_a_target { " that they refer to" } else { "" }
  shape = "{eras} eras, {links}, early: {early_ends}, summary{role} in {summary}"
  _ = validate_and_plan(shape, records)
  _ = validate_and_plan("{shape}, with holds", records + holders)
}

fn linked_places(edit rng: Rng, links: Links, place: Int, places: Int) -> List<Int> {
  match links {
    :chain => [max(place - 1, 0)]
    :ring => [(place - 1).floor_mod(places)]
    :both_ways => [max(place - 1, 0), min(place + 1, places - 1)]
    :tree => [place / 4]
    :at_random => [rng.below(places)]
  }
}

// The answer is less than `places`.
fn days_early(edit rng: Rng, early_ends: EarlyEnds, place: Int, places: Int) -> Int {
  match early_ends {
    :the_first => if place == 0 { 1 } else { 0 }
    :a_few => if rng.below(100) == 0 { rng.below(places) } else { 0 }
    :each_on_its_own_day => places - 1 - place
  }
}

// The records of the key numbered `keys`, which refer to all lower keys, on days before `end`.
fn summary_of(edit rng: Rng, summary: Summary, keys: Int, end: Int) -> List<Record<Text>> {
  targets = shuffled(edit rng, keys)
  match summary {
    :one_record => [record(keys, 0, end, targets)]
    :many_versions => targets.map(key => record(keys, key % end, key % end + 1, [key]))
  }
}

fn shuffled(edit rng: Rng, count: Int) -> List<Int> {
  var numbers = List.filled_by(count, n => n)
  rng.shuffle(edit numbers)
  numbers
}

fn pick<T: Copy + Owned>(edit rng: Rng, choices: [T]) -> T { choices[rng.below(choices.size)] }
