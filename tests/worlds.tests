// Small generated sets of records, for comparing the package with models that go day by day.

import periods { Record, Rules }
import random
import ../calendar/helpers { SmallPeriod, has_day }

// With so few keys, versions often share one, and references form chains and cycles.
pub type Name = a | b | c | d

pub data Draft { key: Name, period: SmallPeriod, targets: [Name?; 2] }
pub data World { drafts: List<Draft>, rules: [Rules; 4] }

pub fn World.records(self) -> List<Record<Name>> {
  @drafts.map(draft => {
    references = draft.targets.filter_map(target => target)
    Record { key: draft.key, period: draft.period.period(), references }
  })
}

pub fn World.rules_for(self, key: Name) -> Rules { @rules[Int(key)] }

// Generated values lean toward extremes, and these are spread evenly.
pub fn World.random(seed: u64) -> World {
  var rng = random.new(seed)
  drafts = List.filled_by(rng.below(12), _ => Draft {
    key: Name.all[rng.below(4)],
    period: SmallPeriod { a: u8(rng.below(256)), b: u8(rng.below(256)) },
    targets: [Name.all.get(rng.below(8)), Name.all.get(rng.below(16))],
  })

  var rules = [Rules {}; 4]
  for edit own in rules {
    own = Rules { continuous: rng.below(3) > 0, no_overlap: rng.below(3) > 0 }
  }

  World { drafts, rules }
}

// The positions of the key's versions that are valid on that day.
pub fn versions_on(records: [Record<Name>], key: Name, day: Int) -> List<Int> {
  var versions = List<Int>()
  for at, record in records {
    if record.key == key and has_day(record.period, day) { versions.push(at) }
  }

  versions
}
