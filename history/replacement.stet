// Works out when each version is replaced, for the keys whose replaced versions stay ended. A
// record's cutoff is the day on which it's replaced, or the end of its period if it never is.

import ../calendar/days { Days, are_apart, covers }
import ../calendar/period { Boundary, Period }
import ./precedence { ranked_versions }
import ./records { History, Record, Rules, are_grouped, are_versions_of }

// Each record's cutoff, by its position.
pub fn cutoffs_of<K: Key + Copy>(
  records: [Record<K>],
  histories: Map<K, History>,
  rules_for: pure fn(K) -> Rules,
) -> List<Boundary> {
  proved require are_grouped(histories, records)

  var cutoffs = records.map(record => record.period.end)
  for key, history in histories {
    rules = rules_for(key)
    if rules.no_overlap and rules.replaced_stay_ended {
      cut_off_versions(edit cutoffs, records, key, history)
    }
  }

  cutoffs
}

// No version starts before one that it's preferred to, so only the next in rank can be the first to
// replace a version.
fn cut_off_versions<K: Key + Copy>(
  edit cutoffs: [Boundary],
  records: [Record<K>],
  key: K,
  history: History,
) {
  proved require cutoffs.size == records.size and are_versions_of(history.versions, records, key)

  ranked = ranked_versions(records, key, history)
  for rank in 1..ranked.size {
    (at, next) = (ranked[rank - 1], ranked[rank])
    cutoffs[at] = min(records[at].period.end, records[next].period.start)
  }
}

// The days of a period that come before the cutoff, if there are any.
pub fn unreplaced_part(period: Period, cutoff: Boundary) -> Period? {
  claim every day: Int {
    (result is some(part) and part.has(day)) == (period.has(day) and day < cutoff)
  }

  end = min(period.end, cutoff)
  if period.start < end { Period { start: period.start, end } } else { none }
}

// The parts of a period that aren't locked, from the cutoff on.
pub fn replaced_parts(period: Period, cutoff: Boundary, locked: Days) -> List<Period> {
  claim every day: Int {
    covers(result, day) == (period.has(day) and cutoff <= day and not locked.has(day))
  }

  claim are_apart(result)

  start = max(period.start, cutoff)
  if start < period.end { locked.uncovered_parts(Period { start, end: period.end }) } else { [] }
}
