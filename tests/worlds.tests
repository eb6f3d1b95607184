// Small generated sets of records, for comparing the package with models that go day by day.

import periods { Record, Rules }
import random
import ../calendar/helpers { SmallPeriod, has_day }

// With so few keys, versions often share one, and references form chains and cycles.
pub type Name = a | b | c | d

pub data Draft { key: Name, period: SmallPeriod, targets: [Name?; 2], locks: [SmallPeriod?; 2] }
pub data World { drafts: List<Draft>, rules: [Rules; 4] }

pub fn World.records(self) -> List<Record<Name>> {
  @drafts.map(draft => {
    references = draft.targets.filter_map(target => target)
    locks = draft.locks.filter_map(lock => lock.map(small => small.period()))
    Record { key: draft.key, period: draft.period.period(), references, locks }
  })
}

pub fn World.rules_for(self, key: Name) -> Rules { @rules[Int(key)] }

// Generated values lean toward extremes, and these are spread evenly. Nothing is locked.
pub fn World.random(seed: u64) -> World {
  var rng = random.new(seed)
  drafts = List.filled_by(rng.below(12), _ => Draft {
    key: Name.all[rng.below(4)],
    period: random_period(edit rng),
    targets: [Name.all.get(rng.below(8)), Name.all.get(rng.below(16))],
    locks: [none, none],
  })

  var rules = [Rules {}; 4]
  for edit own in rules {
    own = Rules { continuous: rng.below(3) > 0, no_overlap: rng.below(3) > 0 }
  }

  World { drafts, rules }
}

// The same world, with locks on anything from a few of its records to all of them.
pub fn World.random_with_locks(seed: u64) -> World {
  var world = World.random(seed), rng = random.new(~seed)
  odds = 1 + rng.below(6)
  for edit draft in world.drafts {
    for edit lock in draft.locks {
      if rng.below(odds) == 0 { lock = random_period(edit rng) }
    }
  }

  world
}

// The same world, where most keys' replaced versions stay ended.
pub fn World.ending_replaced(take self, seed: u64) -> World {
  var rng = random.new(seed + 1)
  for edit own in @rules { own.replaced_stay_ended = rng.below(4) > 0 }
  self
}

// The same world, with one period locked on all of its records.
pub fn World.with_closed_period(take self, seed: u64) -> World {
  var rng = random.new(seed + 2)
  closed = random_period(edit rng)
  for edit draft in @drafts { draft.locks[0] = closed }
  self
}

fn random_period(edit rng: random.Rng) -> SmallPeriod {
  SmallPeriod { a: u8(rng.below(256)), b: u8(rng.below(256)) }
}

// The positions of the key's versions that are valid on that day.
pub fn versions_on(records: [Record<Name>], key: Name, day: Int) -> List<Int> {
  var versions = List<Int>()
  for at, record in records {
    if record.key == key and has_day(record.period, day) { versions.push(at) }
  }

  versions
}
