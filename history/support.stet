// Works out the days on which one record is supported, given the days that each key has left.

import ../calendar/days { Days, covers, parts_in_neither }
import ../calendar/period { Boundary, Period }
import ./days_by_key { DaysByKey }
import ./records { Record, locked_days }
import ./replacement { replaced_parts, unreplaced_part }

// The record is valid on that day. It's locked, or isn't yet replaced and has all of its targets.
pub spec fn is_supported<K: Key + Copy>(
  left: DaysByKey<K>,
  record: Record<K>,
  cutoff: Int,
  day: Int,
) -> Bool {
  record.period.has(day)
    and (record.is_locked(day)
      or (day < cutoff and every target in record.references { left.has(target, day) }))
}

// The days of a record that are locked, or on which it isn't yet replaced and has all its targets.
pub fn supported_days<K: Key + Copy>(
  left: DaysByKey<K>,
  record: Record<K>,
  cutoff: Boundary,
) -> Days {
  claim every day: Int { result.has(day) == is_supported(left, record, cutoff, day) }

  Days.of(supported_parts(left, record, cutoff, record.period))
}

// Those of them that are within a period.
pub fn supported_parts<K: Key + Copy>(
  left: DaysByKey<K>,
  record: Record<K>,
  cutoff: Boundary,
  within: Period,
) -> List<Period> {
  claim every day: Int {
    covers(result, day) == (within.has(day) and is_supported(left, record, cutoff, day))
  }

  period = record.period.overlap(within) else return []
  locked = locked_days(record)
  unreplaced = unreplaced_part(period, cutoff) else return locked.covered_parts(period)

  // Narrowing the days by one target at a time would be quadratic in a record with many targets.
  lost = record.references.flat_map(target => lost_parts(left, target, unreplaced, locked))
    + replaced_parts(period, cutoff, locked)
  Days.of(lost).uncovered_parts(period)
}

// The parts of a period that aren't locked, and that the target doesn't have left.
pub fn lost_parts<K: Key + Copy>(
  left: DaysByKey<K>,
  target: K,
  period: Period,
  locked: Days,
) -> List<Period> {
  claim every day: Int {
    covers(result, day) == (period.has(day) and not locked.has(day) and not left.has(target, day))
  }

  days = left.get(target) else return locked.uncovered_parts(period)
  parts_in_neither(days, locked, period)
}
