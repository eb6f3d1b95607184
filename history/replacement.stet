// Works out when each version is replaced, for the keys whose replaced versions stay ended. A
// record's cutoff is the day on which it's replaced, or the end of its period if it never is.

import ../calendar/days { Days, are_apart, covers }
import ../calendar/period { Boundary, Period }
import ./meaning { is_replaced, outranks }
import ./precedence { ranked_versions }
import ./records { History, Record, Rules, are_grouped, are_versions_of }

// The replaced days of the record at this position are just those from the cutoff on.
spec fn is_cutoff<K: Key + Copy>(cutoff: Int, records: [Record<K>], rules: Rules, at: Int) -> Bool {
  0 <= at < records.size and every day: Int {
    is_replaced(records, rules, at, day) == (records[at].period.has(day) and cutoff <= day)
  }
}

pub spec fn are_cutoffs<K: Key + Copy>(
  cutoffs: [Boundary],
  records: [Record<K>],
  rules_for: pure fn(K) -> Rules,
) -> Bool {
  cutoffs.size == records.size
    and every at, record in records { is_cutoff(cutoffs[at], records, rules_for(record.key), at) }
}

// The cutoff is the record's end, or the earliest start of a version that outranks it, if sooner.
spec fn is_earliest_start<K: Key + Copy>(cutoff: Int, records: [Record<K>], at: Int) -> Bool {
  0 <= at < records.size
    and cutoff <= records[at].period.end
    and (every other, rival in records {
      if rival.key == records[at].key and outranks(records, other, at) {
        cutoff <= rival.period.start
      }
    })
    and (cutoff == records[at].period.end or any other, rival in records {
      rival.key == records[at].key and outranks(records, other, at) and cutoff == rival.period.start
    })
}

// A version that outranks another starts no earlier, so if they share any day, they share its
// first.
proof fn starts_replace<K: Key + Copy>(cutoff: Int, records: [Record<K>], rules: Rules, at: Int) {
  require rules.no_overlap and rules.replaced_stay_ended and is_earliest_start(cutoff, records, at)
  claim is_cutoff(cutoff, records, rules, at)

  prove every rival in records { rival.period.has(rival.period.start) }
}

// Each record's cutoff, by its position.
internal fn cutoffs_of<K: Key + Copy>(
  records: [Record<K>],
  histories: Map<K, History>,
  rules_for: pure fn(K) -> Rules,
) -> List<Boundary> {
  proved require are_grouped(histories, records)
  claim are_cutoffs(result, records, rules_for)

  var cutoffs = records.map(record => record.period.end)
  for key, history in histories {
    invariant cutoffs.size == records.size and every at, record in records {
      if not _rest.has(record.key)
          and rules_for(record.key).no_overlap
          and rules_for(record.key).replaced_stay_ended {
        is_earliest_start(cutoffs[at], records, at)
      } else {
        cutoffs[at] == record.period.end
      }
    }

    rules = rules_for(key)
    if rules.no_overlap and rules.replaced_stay_ended {
      cut_off_versions(edit cutoffs, records, key, history)
    }
  }

  prove every at, record in records {
    is_cutoff(cutoffs[at], records, rules_for(record.key), at)
  } by {
    if rules_for(record.key).no_overlap and rules_for(record.key).replaced_stay_ended {
      starts_replace(cutoffs[at], records, rules_for(record.key), at)
    }
  }

  cutoffs
}

// No version starts before one that it's preferred to, so only the next in rank can be the first to
// replace a version.
fn cut_off_versions<K: Key + Copy>(
  edit cutoffs: [Boundary],
  records: [Record<K>],
  key: K,
  history: History,
) {
  proved require cutoffs.size == records.size and are_versions_of(history.versions, records, key)
  proved require every at, record in records {
    if record.key == key { cutoffs[at] == record.period.end }
  }

  claim every at, record in records {
    if record.key == key {
      is_earliest_start(cutoffs[at], records, at)
    } else {
      cutoffs[at] == (old cutoffs)[at]
    }
  }

  ranked = ranked_versions(records, key, history)
  for rank in 1..ranked.size {
    invariant every done in 0..rank - 1 {
      is_earliest_start(cutoffs[ranked[done]], records, ranked[done])
    }

    invariant every later in rank - 1..ranked.size {
      cutoffs[ranked[later]] == (old cutoffs)[ranked[later]]
    }

    invariant every other, record in records {
      record.key == key or cutoffs[other] == (old cutoffs)[other]
    }

    (at, next) = (ranked[rank - 1], ranked[rank])
    cutoffs[at] = min(records[at].period.end, records[next].period.start)
  }
}

// The days of a period that come before the cutoff, if there are any.
pub fn unreplaced_part(period: Period, cutoff: Boundary) -> Period? {
  claim every day: Int {
    (result is some(part) and part.has(day)) == (period.has(day) and day < cutoff)
  }

  end = min(period.end, cutoff)
  if period.start < end { Period { start: period.start, end } } else { none }
}

// The parts of a period that aren't locked, from the cutoff on.
pub fn replaced_parts(period: Period, cutoff: Boundary, locked: Days) -> List<Period> {
  claim every day: Int {
    covers(result, day) == (period.has(day) and cutoff <= day and not locked.has(day))
  }

  claim are_apart(result)

  start = max(period.start, cutoff)
  if start < period.end { locked.uncovered_parts(Period { start, end: period.end }) } else { [] }
}
