// Validates dated records for overlaps, gaps and references that outlive their targets, and
// proposes trims and splits that would make the history consistent.

pub module

import ./calendar/notation
import ./calendar/period

pub type Boundary = period.Boundary

pub type Period = period.Period
pub type PeriodError = period.PeriodError

pub type Notation = notation.Notation
pub type EndStyle = notation.EndStyle
pub type NotADate = notation.NotADate
