// Finds the periods in which records break a rule.

import ../calendar/period { Period }
import ./records { History, Record }

// The history of `key` has this problem on every day of `period`.
pub data Finding<K> { key: K, period: Period, problem: Problem<K> }

// A record is named by its position in the list that was checked, counting from 0.
pub type Problem<K> =
  | uncovered(record: Size, target: K)       // The target has versions, but none on these days.
  | unknown_target(record: Size, target: K)  // The target has no versions at all.

Finding<K: Shown> is Shown {
  fn text(self) -> Text {
    match @problem {
      :uncovered(record, target) =>
        "{@key}: record {record} refers to {target}, which doesn't exist {@period}"
      :unknown_target(record, target) =>
        "{@key}: record {record} refers to the unknown {target} {@period}"
    }
  }
}

// Checks each of one record's references against all the versions of its target.
pub fn broken_references<K: Key + Copy>(
  histories: Map<K, History>,
  at: Size,
  record: Record<K>,
) -> List<Finding<K>> {
  record.references.flat_map(target => {
    history = histories.get(target) else return [
      Finding { key: record.key, period: record.period, problem: :unknown_target(at, target) },
    ]

    history.days.uncovered_parts(record.period).map(period => {
      Finding { key: record.key, period, problem: :uncovered(at, target) }
    })
  })
}
