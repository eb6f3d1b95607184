// Validates dated records for overlaps, gaps and references that outlive their targets, and
// proposes trims and splits that would make the history consistent.

pub module

import ./calendar/notation
import ./calendar/period
import ./history/findings { broken_references }
import ./history/records { histories_of }

pub type Period = period.Period
pub type Boundary = period.Boundary
pub type PeriodError = period.PeriodError

pub type Notation = notation.Notation
pub type EndStyle = notation.EndStyle
pub type NotADate = notation.NotADate

pub type Record<K> = records.Record<K>

pub type Finding<K> = findings.Finding<K>
pub type Problem<K> = findings.Problem<K>

// Returns what's wrong with the records, which may be in any order.
pub fn validate<K: Key + Copy>(records: [Record<K>]) -> List<Finding<K>> {
  histories = histories_of(records)
  var found = List<Finding<K>>()
  for at, record in records { found.append(broken_references(histories, at, record)) }
  found
}
