// What it means for a day to survive the cuts. The claims in cascade.stet use these definitions,
// and the code never does.

import ../calendar/days { Days }
import ../calendar/period { Boundary }
import ./records { History, Record, are_grouped, exists_on, is_alive }
import ./support { is_supported }

spec fn has_support<K: Key + Copy>(
  histories: Map<K, History>,
  records: [Record<K>],
  cutoffs: [Boundary],
  key: K,
  day: Int,
) -> Bool {
  cutoffs.size == records.size and any at, record in records {
    record.key == key and is_supported(histories, record, cutoffs[at], day)
  }
}

pub spec fn is_unsupported<K: Key + Copy>(
  histories: Map<K, History>,
  records: [Record<K>],
  cutoffs: [Boundary],
  key: K,
  day: Int,
) -> Bool {
  is_alive(histories, key, day) and not has_support(histories, records, cutoffs, key, day)
}

// The key's history has just the days on which one of its versions is supported.
spec fn is_settled<K: Key + Copy>(
  histories: Map<K, History>,
  records: [Record<K>],
  cutoffs: [Boundary],
  key: K,
) -> Bool {
  every day: Int {
    is_alive(histories, key, day) == has_support(histories, records, cutoffs, key, day)
  }
}

// This is `can_exist_together`, in terms of the cutoffs.
pub spec fn can_survive_together<K: Key + Copy>(
  records: [Record<K>],
  cutoffs: [Boundary],
  keys: [K],
  day: Int,
) -> Bool {
  cutoffs.size == records.size and every key in keys {
    any at, record in records {
      record.key == key
        and record.period.has(day)
        and (record.is_locked(day)
          or (day < cutoffs[at] and every target in record.references { keys.has(target) }))
    }
  }
}

// No history has lost a day that it could have kept.
pub spec fn has_all_possible_days<K: Key + Copy>(
  histories: Map<K, History>,
  records: [Record<K>],
  cutoffs: [Boundary],
) -> Bool {
  every keys: List<K> {
    every day: Int {
      if can_survive_together(records, cutoffs, keys, day) {
        every key in keys { is_alive(histories, key, day) }
      }
    }
  }
}

// No history lacks a day on which one of its versions is supported, so settling one adds no day.
pub spec fn has_all_supported_days<K: Key + Copy>(
  histories: Map<K, History>,
  records: [Record<K>],
  cutoffs: [Boundary],
) -> Bool {
  every key: K {
    every day: Int {
      if has_support(histories, records, cutoffs, key, day) { is_alive(histories, key, day) }
    }
  }
}

// The histories have just the days that survive the cuts for replaced days and broken references.
pub spec fn are_final<K: Key + Copy>(
  histories: Map<K, History>,
  records: [Record<K>],
  cutoffs: [Boundary],
) -> Bool {
  cutoffs.size == records.size
    and are_grouped(histories, records)
    and has_all_possible_days(histories, records, cutoffs)
    and every key, _ in histories { is_settled(histories, records, cutoffs, key) }
}

// `scopes` has, for each history, the days that are to be worked out.
pub spec fn is_in_scope<K: Key + Copy>(
  scopes: [Days],
  histories: Map<K, History>,
  key: K,
  day: Int,
) -> Bool {
  histories.position(key) is some(at) and at < scopes.size and scopes[at].has(day)
}

// The same is true of the days that are in scope, and the others are as they were.
pub spec fn are_final_in_scope<K: Key + Copy>(
  before: Map<K, History>,
  after: Map<K, History>,
  records: [Record<K>],
  cutoffs: [Boundary],
  scopes: [Days],
) -> Bool {
  are_grouped(after, records)
    and has_all_possible_days(after, records, cutoffs)
    and has_all_supported_days(after, records, cutoffs)
    and every key: K {
      every day: Int {
        if is_in_scope(scopes, before, key, day) {
          not is_unsupported(after, records, cutoffs, key, day)
        } else {
          is_alive(after, key, day) == exists_on(records, key, day)
        }
      }
    }
}

pub spec fn total_days<K: Key + Copy>(histories: Map<K, History>) -> Int {
  claim result >= 0

  histories.values().sum(history => history.days.count())
}

// Some version of the source that isn't yet replaced refers to the target on that day.
pub spec fn relies_on<K: Key + Copy>(
  records: [Record<K>],
  cutoffs: [Boundary],
  source: K,
  target: K,
  day: Int,
) -> Bool {
  cutoffs.size == records.size and any at, record in records {
    record.key == source
      and record.references.has(target)
      and record.period.has(day)
      and day < cutoffs[at]
  }
}

// A day is only left unsupported if it was before and hasn't gone, or if it relied on one that has.
pub spec fn leaves_unsupported<K: Key + Copy>(
  before: Map<K, History>,
  after: Map<K, History>,
  records: [Record<K>],
  cutoffs: [Boundary],
  key: K,
  lost: Days,
) -> Bool {
  every other: K {
    every day: Int {
      if is_unsupported(after, records, cutoffs, other, day) {
        (is_unsupported(before, records, cutoffs, other, day)
            and not (other == key and lost.has(day)))
          or (lost.has(day) and relies_on(records, cutoffs, other, key, day))
      }
    }
  }
}

// Taking unsupported days from a history loses none that could be kept.
internal proof fn after_shrinking<K: Key + Copy>(
  before: Map<K, History>,
  after: Map<K, History>,
  records: [Record<K>],
  cutoffs: [Boundary],
  key: K,
  lost: Days,
) {
  require has_all_possible_days(before, records, cutoffs)
    and has_all_supported_days(before, records, cutoffs)
  require every day: Int {
    if lost.has(day) { not has_support(before, records, cutoffs, key, day) }
  }

  require every other: K {
    every day: Int {
      is_alive(after, other, day)
        == (is_alive(before, other, day) and not (other == key and lost.has(day)))
    }
  }

  claim has_all_possible_days(after, records, cutoffs)
    and has_all_supported_days(after, records, cutoffs)
  claim leaves_unsupported(before, after, records, cutoffs, key, lost)
}
