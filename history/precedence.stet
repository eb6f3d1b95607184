// Decides which version keeps a day that several have.

import ../calendar/days { Days }
import ./meaning { outranks }
import ./records {
  History, Record, Rules, are_grouped, are_versions_of, has_locked_version, locked_days,
  locked_in_any,
}

// Some version of the key keeps that day.
pub spec fn is_kept<K: Key + Copy>(kept: [Days], records: [Record<K>], key: K, day: Int) -> Bool {
  kept.size == records.size
    and any at, record in records { record.key == key and kept[at].has(day) }
}

// No record has gained a day, and no key has lost one.
pub spec fn is_shared_out<K: Key + Copy>(
  after: [Days],
  before: [Days],
  records: [Record<K>],
) -> Bool {
  after.size == before.size == records.size and every at, record in records {
    (every day: Int {
      if after[at].has(day) { before[at].has(day) }
    })
      and every day: Int {
        if before[at].has(day) { is_kept(after, records, record.key, day) }
      }
  }
}

spec fn has_no_overlap<K: Key + Copy>(kept: [Days], records: [Record<K>], key: K) -> Bool {
  kept.size == records.size and every at, record in records {
    every other in 0..at {
      if record.key == key and records[other].key == key {
        every day: Int { not (kept[at].has(day) and kept[other].has(day)) }
      }
    }
  }
}

// No version of the key is left with a day that one which outranks it had.
spec fn follows_rank<K: Key + Copy>(
  after: [Days],
  before: [Days],
  records: [Record<K>],
  key: K,
) -> Bool {
  after.size == before.size == records.size and every at, record in records {
    every other, rival in records {
      if record.key == key and rival.key == key and outranks(records, other, at) {
        every day: Int { not (after[at].has(day) and before[other].has(day)) }
      }
    }
  }
}

spec fn has_locked_days<K: Key + Copy>(kept: [Days], records: [Record<K>]) -> Bool {
  kept.size == records.size and every at, record in records {
    every day: Int {
      if record.is_locked(day) { kept[at].has(day) }
    }
  }
}

// The record is locked on that day, or else no version is, and it's the first in rank that has it.
pub spec fn wins<K: Key + Copy>(before: [Days], records: [Record<K>], at: Int, day: Int) -> Bool {
  before.size == records.size
    and 0 <= at < records.size
    and (records[at].is_locked(day)
      or (before[at].has(day)
        and not has_locked_version(records, records[at].key, day)
        and not any other, rival in records {
          rival.key == records[at].key and outranks(records, other, at) and before[other].has(day)
        }))
}

// Shares out the days of each key whose overlaps are forbidden. `kept` has each record's days.
internal fn settle_overlaps<K: Key + Copy>(
  edit kept: [Days],
  records: [Record<K>],
  histories: Map<K, History>,
  rules_for: pure fn(K) -> Rules,
) {
  proved require are_grouped(histories, records) and has_locked_days(kept, records)
  claim is_shared_out(kept, old kept, records)
  claim every at, record in records {
    every day: Int {
      kept[at].has(day)
        == if rules_for(record.key).no_overlap {
          wins(old kept, records, at, day)
        } else {
          (old kept)[at].has(day)
        }
    }
  }

  for key, history in histories {
    invariant is_shared_out(kept, old kept, records) and has_locked_days(kept, records)
    invariant every at, record in records {
      if _rest.has(record.key) or not rules_for(record.key).no_overlap {
        identical(kept[at], (old kept)[at])
      } else {
        every day: Int { kept[at].has(day) == wins(old kept, records, at, day) }
      }
    }

    if rules_for(key).no_overlap { share_out(edit kept, records, key, history) }
  }
}

fn share_out<K: Key + Copy>(edit kept: [Days], records: [Record<K>], key: K, history: History) {
  proved require has_locked_days(kept, records) and are_versions_of(history.versions, records, key)
  claim is_shared_out(kept, old kept, records) and has_locked_days(kept, records)
  claim every at, record in records {
    if record.key == key {
      every day: Int { kept[at].has(day) == wins(old kept, records, at, day) }
    } else {
      identical(kept[at], (old kept)[at])
    }
  }

  drop_superseded_days(edit kept, records, key, history)
  award_locked_days(edit kept, records, key, history)
}

// A history's versions, each preferred to those before it: the one that starts last, then the
// shortest of those, and then the one that's listed last.
internal fn ranked_versions<K: Key + Copy>(
  records: [Record<K>],
  key: K,
  history: History,
) -> List<Size> {
  proved require are_versions_of(history.versions, records, key)
  claim are_versions_of(result, records, key)
  claim every i in 0..result.size {
    every j in 0..=i { not outranks(records, result[j], result[i]) }
  }

  history.versions.sorted_by(at => (records[at].period.start, -records[at].period.end, at))
}

// Leaves each of a history's days with just one version, the one that's preferred.
fn drop_superseded_days<K: Key + Copy>(
  edit kept: [Days],
  records: [Record<K>],
  key: K,
  history: History,
) {
  proved require kept.size == records.size and are_versions_of(history.versions, records, key)
  claim is_shared_out(kept, old kept, records)
  claim has_no_overlap(kept, records, key)
  claim follows_rank(kept, old kept, records, key)
  claim every at, record in records { record.key == key or identical(kept[at], (old kept)[at]) }

  ranked = ranked_versions(records, key, history)
  won = award_to_last(ranked.map(at => kept[at]))
  for rank, at in ranked {
    invariant every done in 0..rank { identical(kept[ranked[done]], won[done]) }
    invariant every other, record in records {
      record.key == key or identical(kept[other], (old kept)[other])
    }

    kept[at] = won[rank]
  }
}

// Gives each day that's locked in a history to just those versions that it's locked in.
fn award_locked_days<K: Key + Copy>(
  edit kept: [Days],
  records: [Record<K>],
  key: K,
  history: History,
) {
  proved require kept.size == records.size and are_versions_of(history.versions, records, key)
  claim every at, record in records {
    if record.key == key {
      every day: Int {
        kept[at].has(day)
          == (record.is_locked(day)
            or ((old kept)[at].has(day) and not has_locked_version(records, key, day)))
      }
    } else {
      identical(kept[at], (old kept)[at])
    }
  }

  taken = locked_in_any(records, key, history)
  if taken.is_empty() { return }
  for done, at in history.versions {
    invariant every other, record in records {
      if history.versions[..done].has(other) {
        every day: Int {
          kept[other].has(day)
            == (record.is_locked(day) or ((old kept)[other].has(day) and not taken.has(day)))
        }
      } else {
        identical(kept[other], (old kept)[other])
      }
    }

    kept[at] = Days.union([kept[at].without(taken), locked_days(records[at])])
  }
}

// Takes from each set the days that a later one has. It works by halves, since going one set at a
// time would be quadratic in a long history.
fn award_to_last(rivals: [Days]) -> List<Days> {
  claim terminates
  claim result.size == rivals.size
  claim every at, days in result {
    every day: Int {
      if days.has(day) {
        rivals[at].has(day) and every later in at + 1..rivals.size { not rivals[later].has(day) }
      }
    }
  }

  claim every rival in rivals {
    every day: Int {
      if rival.has(day) {
        any days in result { days.has(day) }
      }
    }
  }

  if rivals.size <= 1 { return rivals }

  middle = rivals.size / 2
  taken = Days.union(rivals[middle..])

  // allow(deep-input): Each level halves the list.
  award_to_last(rivals[..middle]).map(days => days.without(taken)) + award_to_last(rivals[middle..])
}
