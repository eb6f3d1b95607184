// The records that a user gives, and the history that they make up for each key.

import ../calendar/days { Days }
import ../calendar/period { Period }

// One version of whatever `key` names. Each key in `references` has to exist throughout `period`.
pub data Record<K> { key: K, period: Period, references: List<K> = [] }

// What one key's history has to obey. References are checked whatever these say.
pub data Rules {
  continuous: Bool = false,  // No day is missing between the history's first and its last.
  no_overlap: Bool = false,  // No day has two versions.
}

// One key's versions, as positions in the list of records, and the days that they cover together.
pub data History { versions: List<Size>, days: Days }

// Whether some version of the key is valid on that day.
pub spec fn exists_on<K: Key + Copy>(records: [Record<K>], key: K, day: Int) -> Bool {
  any record in records { record.key == key and record.period.has(day) }
}

// The keys are in the order in which they first appear.
pub fn histories_of<K: Key + Copy>(records: [Record<K>]) -> Map<K, History> {
  var histories = Map<K, History>()
  for at, record in records {
    edit history = histories.get_or_insert(record.key, History { versions: [], days: Days.of([]) })
    history.versions.push(at)
  }

  for _, edit history in histories {
    history.days = Days.of(history.versions.map(at => records[at].period))
  }

  histories
}
