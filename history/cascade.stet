// Follows the knock-on effects of broken references. Cutting a department back to the life of its
// site cuts its assignments too, and references may run in a circle.

import graph { Graph }
import ../calendar/days { Days }
import ./records { History, Record }

// The days of a record on which everything that it refers to exists.
pub fn supported_days<K: Key + Copy>(histories: Map<K, History>, record: Record<K>) -> Days {
  var days = Days.of([record.period])
  for target in record.references {
    history = histories.get(target) else return Days.of([])
    days = days.intersection(history.days)
  }

  days
}

// Takes days out of the histories until each one that's left has a version that's supported on it.
// A history is known here by its position in the map.
pub fn drop_unsupported_days<K: Key + Copy>(edit histories: Map<K, History>, records: [Record<K>]) {
  dependents = dependents_of(histories, records)

  // With targets first, one round settles every chain that has no cycle, however long it is.
  everything = List.filled_by(histories.size, at => at)
  var due = Set.of(Graph.of_lists(dependents).postorder(everything).reversed().map(at => Int(at)))
  while not due.is_empty() {
    var next = Set<Int>()
    for at in due {
      if shrink(edit histories, records, at) { next.extend(dependents[at]) }
    }

    due = next
  }
}

// For each history, those that refer to it.
fn dependents_of<K: Key + Copy>(
  histories: Map<K, History>,
  records: [Record<K>],
) -> List<List<Int>> {
  var dependents = List.filled(histories.size, List<Int>())
  for record in records {
    source = histories.position(record.key) else panic("every record has a history")
    for target in record.references {
      if histories.position(target) is some(at) { dependents[at].push(source) }
    }
  }

  dependents
}

// Cuts one history down to its versions' supported days, and says whether it lost any.
fn shrink<K: Key + Copy>(edit histories: Map<K, History>, records: [Record<K>], at: Int) -> Bool {
  history = histories.value_at(at)
  days = Days.of(
    history.versions.flat_map(version => supported_days(histories, records[version]).periods)
  )
  if days == history.days { return false }
  histories.value_at(at).days = days
  true
}
