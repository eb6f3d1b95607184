// The plan that a user gets, and the wording of its parts.

import ../calendar/period { Period }
import ./findings { Finding }

// The repairs rely on each other, so they're meant to be made together.
pub data Plan<K> {
  // What's left of each record, by its position, changed or not.
  kept: List<List<Period>>,

  // One for each record that changes, in order.
  repairs: List<Repair<K>>,

  // The gaps that are there afterward, including any new ones.
  remaining_gaps: List<Finding<K>>,

  // The overlaps and broken references that are left on locked and held days. They name records by
  // their original positions.
  remaining_faults: List<Finding<K>> = [],

  // The days that are kept for the sake of locked ones, by record and then by date.
  held: List<Hold<K>> = [],
}

pub data Repair<K> { record: Size, key: K, change: Change, cuts: List<Cut<K>> }

// A trim or a split holds what the record keeps.
pub type Change = trim(Period) | split(List<Period>) | remove

pub spec fn Change.leaves(self, kept: [Period]) -> Bool {
  match self {
    :trim(period) => kept == [period]
    :split(periods) => kept == periods and periods.size >= 2
    :remove => kept.is_empty()
  }
}

// Days that a record loses, and why. A day on which two of its targets are missing is in two cuts.
pub data Cut<K> { period: Period, reason: Reason<K> }

pub type Reason<K> =
  | missing_target(K)  // Once the repairs are made, the target has no version on these days.
  | superseded         // Another version of the same key keeps these days.
  | replaced           // The record has been replaced by these days, and stays ended.

// A stretch of days that the record keeps because a locked or held day refers to its key.
pub data Hold<K> { record: Size, key: K, period: Period }

Repair<K: Shown> is Shown {
  fn text(self) -> Text {
    match @change {
      :trim(period) => "{@key}: trim record {@record} to run {period}"
      :split(periods) =>
        "{@key}: split record {@record} to run {periods.map(period => "{period}").join(" and ")}"
      :remove => "{@key}: remove record {@record}"
    }
  }
}

Cut<K: Shown> is Shown {
  fn text(self) -> Text {
    match @reason {
      :missing_target(target) => "{target} is missing {@period}"
      :superseded => "another version takes over {@period}"
      :replaced => "it's replaced {@period}"
    }
  }
}

Hold<K: Shown> is Shown {
  fn text(self) -> Text { "{@key}: record {@record} is held {@period}" }
}
