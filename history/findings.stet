// Finds the periods in which records break a rule.

import ../calendar/period { Period }
import ./records { History, Record }

// The history of `key` has this problem on every day of `period`.
pub data Finding<K> { key: K, period: Period, problem: Problem<K> }

// A record is named by its position in the list that was checked, counting from 0.
pub type Problem<K> =
  | overlap(earlier: Size, later: Size)  // `earlier` starts first, or else is listed first.
  | gap
  | uncovered(record: Size, target: K)       // The target has versions, but none on these days.
  | unknown_target(record: Size, target: K)  // The target has no versions at all.

Finding<K: Shown> is Shown {
  fn text(self) -> Text {
    match @problem {
      :overlap(earlier, later) => "{@key}: records {earlier} and {later} overlap {@period}"
      :gap => "{@key}: no version is valid {@period}"
      :uncovered(record, target) =>
        "{@key}: record {record} refers to {target}, which doesn't exist {@period}"
      :unknown_target(record, target) =>
        "{@key}: record {record} refers to the unknown {target} {@period}"
    }
  }
}

// Pairs each version with the earlier one that lasts longest, which has every day that it shares
// with any earlier one. Listing all pairs would add no record and no day, and would take half a
// million findings for a thousand versions that were never closed.
pub fn overlaps<K: Key + Copy>(records: [Record<K>], key: K, history: History) -> List<Finding<K>> {
  var versions = copy history.versions
  versions.sort_by_int(at => records[at].period.start)

  var found = List<Finding<K>>(), longest = versions.first() else return []
  for later in versions[1..] {
    if records[longest].period.overlap(records[later].period) is some(period) {
      found.push(Finding { key, period, problem: :overlap(longest, later) })
    }

    if records[later].period.end >= records[longest].period.end { longest = later }
  }

  found
}

pub fn gaps<K: Key + Copy>(key: K, history: History) -> List<Finding<K>> {
  history.days.gaps().map(period => Finding { key, period, problem: :gap })
}

// Checks each of one record's references against all the versions of its target.
pub fn broken_references<K: Key + Copy>(
  histories: Map<K, History>,
  at: Size,
  record: Record<K>,
) -> List<Finding<K>> {
  record.references.flat_map(target => {
    history = histories.get(target) else return [
      Finding { key: record.key, period: record.period, problem: :unknown_target(at, target) },
    ]

    history.days.uncovered_parts(record.period).map(period => {
      Finding { key: record.key, period, problem: :uncovered(at, target) }
    })
  })
}
