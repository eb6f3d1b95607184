// The records that a user gives, and the history that they make up for each key.

import ../calendar/days { Days, covers }
import ../calendar/period { Period }

// One version of whatever `key` names. Each key in `references` has to exist throughout `period`.
// No repair may take those of its days that are within any of its `locks`.
pub data Record<K> { key: K, period: Period, references: List<K> = [], locks: List<Period> = [] }

pub spec fn Record.is_locked(self, day: Int) -> Bool { @period.has(day) and covers(@locks, day) }

pub fn locked_days<K>(record: Record<K>) -> Days {
  claim every day: Int { result.has(day) == record.is_locked(day) }

  Days.of(record.locks.filter_map(lock => lock.overlap(record.period)))
}

pub fn has_no_locks<K>(records: [Record<K>]) -> Bool {
  records.all(record => record.locks.is_empty())
}

// What one key's history has to obey. References are checked whatever these say.
pub data Rules {
  continuous: Bool = false,  // No day is missing between the history's first and its last.
  no_overlap: Bool = false,  // No day has two versions.

  // With `no_overlap`, a plan ends a version on the first day that it shares with a preferred one.
  replaced_stay_ended: Bool = false,
}

// One key's versions, as positions in the list of records, and the days that they cover together.
// It describes the records as they were given, and planning never changes it.
pub data History { versions: List<Size>, days: Days }

// Whether some version of the key is valid on that day.
pub spec fn exists_on<K: Key + Copy>(records: [Record<K>], key: K, day: Int) -> Bool {
  any record in records { record.key == key and record.period.has(day) }
}

// `versions` has the position of each of the key's records, once, and nothing else.
pub spec fn are_versions_of<K: Key + Copy>(versions: [Size], records: [Record<K>], key: K) -> Bool {
  (every at in versions { at < records.size and records[at].key == key })
    and (every at, record in records {
      if record.key == key { versions.has(at) }
    })
    and every i in 0..versions.size {
      every j in 0..i { versions[j] != versions[i] }
    }
}

// There's a history for each key, which lists its versions.
pub spec fn are_grouped<K: Key + Copy>(histories: Map<K, History>, records: [Record<K>]) -> Bool {
  (every record in records { histories.has(record.key) }) and every key, history in histories {
    history.versions.size > 0 and are_versions_of(history.versions, records, key)
  }
}

// These are just the days on which some version of the key is valid.
pub spec fn are_days_of<K: Key + Copy>(days: Days, records: [Record<K>], key: K) -> Bool {
  every day: Int { days.has(day) == exists_on(records, key, day) }
}

// The keys are in the order in which they first appear.
pub fn histories_of<K: Key + Copy>(records: [Record<K>]) -> Map<K, History> {
  claim are_grouped(result, records)
  claim every key, history in result { are_days_of(history.days, records, key) }

  var histories = Map<K, History>()
  for at, record in records {
    invariant are_grouped(histories, records[..at])

    edit history = histories.get_or_insert(record.key, History { versions: [], days: Days.of([]) })
    history.versions.push(at)
  }

  for key, edit history in histories {
    invariant every done, own in histories {
      _rest.has(done) or are_days_of(own.days, records, done)
    }

    history.days = Days.of(history.versions.map(at => records[at].period))
    prove are_versions_of(history.versions, records, key)
    prove are_days_of(history.days, records, key)
  }

  histories
}

pub spec fn has_locked_version<K: Key + Copy>(records: [Record<K>], key: K, day: Int) -> Bool {
  any record in records { record.key == key and record.is_locked(day) }
}

// The days on which some version of the key is locked.
internal fn locked_in_any<K: Key + Copy>(records: [Record<K>], key: K, history: History) -> Days {
  proved require are_versions_of(history.versions, records, key)
  claim every day: Int { result.has(day) == has_locked_version(records, key, day) }

  Days.union(history.versions.map(at => locked_days(records[at])))
}
