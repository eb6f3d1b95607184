// Builds the records of a small company in 2026, for the tests' examples.

import periods { Record, Rules }
import ../calendar/helpers { in_2026 }

pub type Id = site | sales | ann | bo

pub const strict = Rules { continuous: true, no_overlap: true }

pub fn version(key: Id, first: Str, last: Str, take references: List<Id> = []) -> Record<Id> {
  Record { key, period: in_2026(first, last), references }
}
