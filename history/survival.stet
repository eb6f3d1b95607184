// What it means for a day to survive the cuts. The claims in cascade.stet use these definitions,
// and the code never does.

import ../calendar/days { Days }
import ../calendar/period { Boundary }
import ./cascade { Scope }
import ./days_by_key { DaysByKey }
import ./records { History, Record, are_grouped, exists_on }
import ./support { is_supported }

spec fn has_support<K: Key + Copy>(
  left: DaysByKey<K>,
  records: [Record<K>],
  cutoffs: [Boundary],
  key: K,
  day: Int,
) -> Bool {
  cutoffs.size == records.size and any at, record in records {
    record.key == key and is_supported(left, record, cutoffs[at], day)
  }
}

pub spec fn is_unsupported<K: Key + Copy>(
  left: DaysByKey<K>,
  records: [Record<K>],
  cutoffs: [Boundary],
  key: K,
  day: Int,
) -> Bool {
  left.has(key, day) and not has_support(left, records, cutoffs, key, day)
}

// The key has just those days left on which one of its versions is supported.
spec fn is_settled<K: Key + Copy>(
  left: DaysByKey<K>,
  records: [Record<K>],
  cutoffs: [Boundary],
  key: K,
) -> Bool {
  every day: Int {
    left.has(key, day) == has_support(left, records, cutoffs, key, day)
  }
}

// This is `can_exist_together`, in terms of the cutoffs.
pub spec fn can_survive_together<K: Key + Copy>(
  records: [Record<K>],
  cutoffs: [Boundary],
  keys: [K],
  day: Int,
) -> Bool {
  cutoffs.size == records.size and every key in keys {
    any at, record in records {
      record.key == key
        and record.period.has(day)
        and (record.is_locked(day)
          or (day < cutoffs[at] and every target in record.references { keys.has(target) }))
    }
  }
}

// No key has lost a day that it could have kept.
pub spec fn has_all_possible_days<K: Key + Copy>(
  left: DaysByKey<K>,
  records: [Record<K>],
  cutoffs: [Boundary],
) -> Bool {
  every keys: List<K> {
    every day: Int {
      if can_survive_together(records, cutoffs, keys, day) {
        every key in keys { left.has(key, day) }
      }
    }
  }
}

// No key lacks a day on which one of its versions is supported, so settling one adds no day.
pub spec fn has_all_supported_days<K: Key + Copy>(
  left: DaysByKey<K>,
  records: [Record<K>],
  cutoffs: [Boundary],
) -> Bool {
  every key: K {
    every day: Int {
      if has_support(left, records, cutoffs, key, day) { left.has(key, day) }
    }
  }
}

// The days left are just those that survive the cuts for replaced days and broken references.
pub spec fn are_final<K: Key + Copy>(
  left: DaysByKey<K>,
  records: [Record<K>],
  cutoffs: [Boundary],
) -> Bool {
  cutoffs.size == records.size
    and are_grouped(left.histories, records)
    and has_all_possible_days(left, records, cutoffs)
    and every key, _ in left.histories { is_settled(left, records, cutoffs, key) }
}

pub spec fn is_in_scope<K: Key + Copy>(
  scope: Scope,
  histories: Map<K, History>,
  key: K,
  day: Int,
) -> Bool {
  histories.position(key) is some(at) and scope.has(at, day)
}

// The same is true of the days that are in scope, and each key has all of its others left.
pub spec fn are_final_in_scope<K: Key + Copy>(
  left: DaysByKey<K>,
  records: [Record<K>],
  cutoffs: [Boundary],
  scope: Scope,
) -> Bool {
  are_grouped(left.histories, records)
    and has_all_possible_days(left, records, cutoffs)
    and has_all_supported_days(left, records, cutoffs)
    and every key: K {
      every day: Int {
        if is_in_scope(scope, left.histories, key, day) {
          not is_unsupported(left, records, cutoffs, key, day)
        } else {
          left.has(key, day) == exists_on(records, key, day)
        }
      }
    }
}

pub spec fn total_days<K: Key + Copy>(left: DaysByKey<K>) -> Int {
  claim result >= 0

  left.sets.sum(days => days.count())
}

// Some version of the source that isn't yet replaced refers to the target on that day.
pub spec fn relies_on<K: Key + Copy>(
  records: [Record<K>],
  cutoffs: [Boundary],
  source: K,
  target: K,
  day: Int,
) -> Bool {
  cutoffs.size == records.size and any at, record in records {
    record.key == source
      and record.references.has(target)
      and record.period.has(day)
      and day < cutoffs[at]
  }
}

// A day is only left unsupported if it was before and hasn't gone, or if it relied on one that has.
pub spec fn leaves_unsupported<K: Key + Copy>(
  before: DaysByKey<K>,
  after: DaysByKey<K>,
  records: [Record<K>],
  cutoffs: [Boundary],
  key: K,
  lost: Days,
) -> Bool {
  every other: K {
    every day: Int {
      if is_unsupported(after, records, cutoffs, other, day) {
        (is_unsupported(before, records, cutoffs, other, day)
            and not (other == key and lost.has(day)))
          or (lost.has(day) and relies_on(records, cutoffs, other, key, day))
      }
    }
  }
}

// Taking unsupported days from a key loses none that could be kept.
internal proof fn after_shrinking<K: Key + Copy>(
  before: DaysByKey<K>,
  after: DaysByKey<K>,
  records: [Record<K>],
  cutoffs: [Boundary],
  key: K,
  lost: Days,
) {
  require has_all_possible_days(before, records, cutoffs)
    and has_all_supported_days(before, records, cutoffs)
  require every day: Int {
    if lost.has(day) { not has_support(before, records, cutoffs, key, day) }
  }

  require every other: K {
    every day: Int {
      after.has(other, day) == (before.has(other, day) and not (other == key and lost.has(day)))
    }
  }

  claim has_all_possible_days(after, records, cutoffs)
    and has_all_supported_days(after, records, cutoffs)
  claim leaves_unsupported(before, after, records, cutoffs, key, lost)
}
