// Works out when each version is replaced, for the keys whose replaced versions stay ended. A
// record's cutoff is the day on which it's replaced, or the end of its period if it never is.

import ../calendar/days { Days, are_apart, covers }
import ../calendar/period { Boundary, Period }
import ./meaning { can_replace, is_locked_in_both, is_replaced, outranks }
import ./precedence { ranked_versions }
import ./records { History, Record, Rules, are_grouped, are_versions_of, locked_days }

// The replaced days of the record at this position are just those from the cutoff on.
spec fn is_cutoff<K: Key + Copy>(cutoff: Int, records: [Record<K>], rules: Rules, at: Int) -> Bool {
  0 <= at < records.size and every day: Int {
    is_replaced(records, rules, at, day) == (records[at].period.has(day) and cutoff <= day)
  }
}

pub spec fn are_cutoffs<K: Key + Copy>(
  cutoffs: [Boundary],
  records: [Record<K>],
  rules_for: pure fn(K) -> Rules,
) -> Bool {
  cutoffs.size == records.size
    and every at, record in records { is_cutoff(cutoffs[at], records, rules_for(record.key), at) }
}

// The cutoff is the record's end, or if sooner, the first start of a version that can replace it.
spec fn is_earliest_start<K: Key + Copy>(cutoff: Int, records: [Record<K>], at: Int) -> Bool {
  0 <= at < records.size
    and cutoff <= records[at].period.end
    and (every other, rival in records {
      if can_replace(records, other, at) { cutoff <= rival.period.start }
    })
    and (cutoff == records[at].period.end or any other, rival in records {
      can_replace(records, other, at) and cutoff == rival.period.start
    })
}

// A version that outranks another starts no earlier, so if they share any day, they share its
// first.
proof fn starts_replace<K: Key + Copy>(cutoff: Int, records: [Record<K>], rules: Rules, at: Int) {
  require rules.no_overlap and rules.replaced_stay_ended and is_earliest_start(cutoff, records, at)
  claim is_cutoff(cutoff, records, rules, at)

  prove every rival in records { rival.period.has(rival.period.start) }
}

// If a version is replaced on a day, and one that it outranks is valid then but isn't replaced,
// that one is locked on the day.
pub proof fn unreplaced_rivals_are_locked<K: Key + Copy>(
  cutoffs: [Boundary],
  records: [Record<K>],
  rules_for: pure fn(K) -> Rules,
) {
  require are_cutoffs(cutoffs, records, rules_for)
  claim every at, record in records {
    every other, rival in records {
      every day: Int {
        if rival.key == record.key
            and outranks(records, other, at)
            and record.period.has(day)
            and rival.period.has(day)
            and cutoffs[other] <= day < cutoffs[at] {
          record.is_locked(day)
        }
      }
    }
  }
}

// Each record's cutoff, by its position.
internal fn cutoffs_of<K: Key + Copy>(
  records: [Record<K>],
  histories: Map<K, History>,
  rules_for: pure fn(K) -> Rules,
) -> List<Boundary> {
  proved require are_grouped(histories, records)
  claim are_cutoffs(result, records, rules_for)

  var cutoffs = records.map(record => record.period.end)
  for key, history in histories {
    invariant cutoffs.size == records.size and every at, record in records {
      if not _rest.has(record.key)
          and rules_for(record.key).no_overlap
          and rules_for(record.key).replaced_stay_ended {
        is_earliest_start(cutoffs[at], records, at)
      } else {
        cutoffs[at] == record.period.end
      }
    }

    rules = rules_for(key)
    if rules.no_overlap and rules.replaced_stay_ended {
      cut_off_versions(edit cutoffs, records, key, history)
    }
  }

  prove every at, record in records {
    is_cutoff(cutoffs[at], records, rules_for(record.key), at)
  } by {
    if rules_for(record.key).no_overlap and rules_for(record.key).replaced_stay_ended {
      starts_replace(cutoffs[at], records, rules_for(record.key), at)
    }
  }

  cutoffs
}

// Cuts off each of a key's versions at the start of the next in rank that can replace it. No
// version starts before one that it's preferred to, so the ranks after that one don't matter.
fn cut_off_versions<K: Key + Copy>(
  edit cutoffs: [Boundary],
  records: [Record<K>],
  key: K,
  history: History,
) {
  proved require cutoffs.size == records.size and are_versions_of(history.versions, records, key)
  proved require every at, record in records {
    if record.key == key { cutoffs[at] == record.period.end }
  }

  claim every at, record in records {
    if record.key == key {
      is_earliest_start(cutoffs[at], records, at)
    } else {
      cutoffs[at] == (old cutoffs)[at]
    }
  }

  ranked = ranked_versions(records, key, history)

  // A preferred version doesn't replace another if an earlier plan may have left it. That
  // exception, `may_be_leftover`, has two halves: all of the version's days are locked in both, and
  // it doesn't start later just after a day of its own locks. Each of these lists has the next rank
  // that fails one half. Failing either is enough, so the lesser of the two is the next that can
  // replace.
  not_locked_in_both = next_not_locked_in_both(records, ranked)
  starting_after_lock = next_starting_after_lock(records, ranked)
  for rank, at in ranked {
    invariant every done in 0..rank {
      is_earliest_start(cutoffs[ranked[done]], records, ranked[done])
    }

    invariant every later in rank..ranked.size {
      cutoffs[ranked[later]] == (old cutoffs)[ranked[later]]
    }

    invariant every other, record in records {
      record.key == key or cutoffs[other] == (old cutoffs)[other]
    }

    next = min(not_locked_in_both[rank], starting_after_lock[rank])
    prove every before in 0..next { not can_replace(records, ranked[before], at) }
    if ranked.get(next) is some(rival) {
      prove can_replace(records, rival, at)
      cutoffs[at] = min(records[at].period.end, records[rival].period.start)
    }

    prove is_earliest_start(cutoffs[at], records, at)
  }
}

spec fn is_next_not_locked_in_both<K: Key + Copy>(
  next: Int,
  records: [Record<K>],
  ranked: [Size],
  rank: Int,
) -> Bool {
  (every at in ranked { at < records.size })
    and 0 <= rank < next <= ranked.size
    and (every later in rank + 1..next {
      is_locked_in_both(records[ranked[later]], records[ranked[rank]])
    })
    and (next == ranked.size or not is_locked_in_both(records[ranked[next]], records[ranked[rank]]))
}

// For each rank, the next whose version has a day that isn't locked in both, or else `ranked.size`.
fn next_not_locked_in_both<K: Key + Copy>(records: [Record<K>], ranked: [Size]) -> List<Int> {
  proved require every at in ranked { at < records.size }
  claim result.size == ranked.size
    and every rank, next in result { is_next_not_locked_in_both(next, records, ranked, rank) }

  is_all_locked = ranked.map(at => locked_days(records[at]).has_all(records[at].period))
  var found = List.filled(ranked.size, 0)
  for rank in reverse 0..ranked.size {
    invariant every done in rank..ranked.size {
      is_next_not_locked_in_both(found[done], records, ranked, done)
    }

    locked = locked_days(records[ranked[rank]])
    var next = rank + 1
    while next < ranked.size
        and is_all_locked[next]
        and locked.has_all(records[ranked[next]].period) {
      decreases ranked.size - next
      invariant rank < next <= ranked.size and every later in rank + 1..next {
        is_locked_in_both(records[ranked[later]], records[ranked[rank]])
      }

      // All that it passed over are within its days. Trying them again would be quadratic.
      next = found[next]
    }

    found[rank] = next
  }

  found
}

// The rival starts later than the record, and one of its own locks has the day before.
spec fn starts_after_lock<K: Key + Copy>(rival: Record<K>, record: Record<K>) -> Bool {
  rival.period.start > record.period.start and covers(rival.locks, rival.period.start - 1)
}

// For each rank, the next whose version starts later, and just after a day of its own locks, or
// else `ranked.size`.
fn next_starting_after_lock<K: Key + Copy>(records: [Record<K>], ranked: [Size]) -> List<Int> {
  proved require every at in ranked { at < records.size }
  proved require every i in 0..ranked.size {
    every j in 0..i {
      records[ranked[j]].period.start <= records[ranked[i]].period.start
    }
  }

  claim result.size == ranked.size and every rank, next in result {
    rank < next <= ranked.size
      and (every before in 0..next {
        not starts_after_lock(records[ranked[before]], records[ranked[rank]])
      })
      and (next == ranked.size or starts_after_lock(records[ranked[next]], records[ranked[rank]]))
  }

  // Searching onward from each rank would be quadratic. So each version that starts just after a
  // lock becomes the answer for all that start before it and have none yet. The ranks are in order
  // of their starts, so those always come next in `found`.
  var found = List<Int>()
  for next, at in ranked {
    start = records[at].period.start
    if not records[at].locks.any(lock => lock.start < start <= lock.end) { continue }
    earlier_count = ranked.partition_point(own => records[own].period.start < start)
    found.grow_to(earlier_count, next)
  }

  found.grow_to(ranked.size, ranked.size)  // No such version follows the rest.
  found
}

// The days of a period that come before the cutoff, if there are any.
pub fn unreplaced_part(period: Period, cutoff: Boundary) -> Period? {
  claim every day: Int {
    (result is some(part) and part.has(day)) == (period.has(day) and day < cutoff)
  }

  end = min(period.end, cutoff)
  if period.start < end { Period { start: period.start, end } } else { none }
}

// The parts of a period that aren't locked, from the cutoff on.
pub fn replaced_parts(period: Period, cutoff: Boundary, locked: Days) -> List<Period> {
  claim every day: Int {
    covers(result, day) == (period.has(day) and cutoff <= day and not locked.has(day))
  }

  claim are_apart(result)

  start = max(period.start, cutoff)
  if start < period.end { locked.uncovered_parts(Period { start, end: period.end }) } else { [] }
}

// From the first to the last of these days that a period has from the cutoff on, if it has any.
pub fn replaced_bounds(period: Period, cutoff: Boundary, days: Days) -> Period? {
  claim every day: Int {
    if period.has(day) and cutoff <= day and days.has(day) {
      result is some(bounds) and bounds.has(day)
    }
  }

  if cutoff < period.end { days.bounds_in(Period { start: cutoff, end: period.end }) } else { none }
}
