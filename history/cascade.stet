// Follows the knock-on effects of broken references. Cutting a department back to the life of its
// site cuts its assignments too, and references may run in a circle.

import graph { Graph }
import ../calendar/days { Days }
import ./records { History, Record, are_grouped, is_alive }

pub spec fn is_supported<K: Key + Copy>(
  histories: Map<K, History>,
  record: Record<K>,
  day: Int,
) -> Bool {
  record.period.has(day) and every target in record.references { is_alive(histories, target, day) }
}

// The days of a record on which everything that it refers to exists.
pub fn supported_days<K: Key + Copy>(histories: Map<K, History>, record: Record<K>) -> Days {
  claim every day: Int { result.has(day) == is_supported(histories, record, day) }

  var days = Days.of([record.period])
  for at, target in record.references {
    invariant every day: Int {
      days.has(day)
        == (record.period.has(day)
          and every done in record.references[..at] { is_alive(histories, done, day) })
    }

    history = histories.get(target) else return Days.of([])
    days = days.intersection(history.days)
  }

  days
}

// Takes days out of the histories until each one that's left has a version that's supported on it.
// A history is known here by its position in the map.
pub fn drop_unsupported_days<K: Key + Copy>(edit histories: Map<K, History>, records: [Record<K>]) {
  proved require are_grouped(histories, records)
  claim are_grouped(histories, records)

  dependents = dependents_of(histories, records)

  // With targets first, one sweep settles every chain that has no cycle, however long it is. The
  // sweeps go back and forth, since in a cycle a cut may have far to travel the other way.
  // allow(slow-guard): It checks each start once, which costs less than the search.
  var order = Graph.of_lists(dependents).postorder(List.filled_by(histories.size, at => at))
  var is_due = List.filled(histories.size, true)
  while is_due.has(true) {
    invariant are_grouped(histories, records)

    order.reverse()
    for at in order {
      invariant are_grouped(histories, records)

      if not is_due[at] { continue }
      is_due[at] = false
      if shrink(edit histories, records, at) {
        for dependent in dependents[at] { is_due[dependent] = true }
      }
    }
  }
}

// For each history, those that refer to it.
fn dependents_of<K: Key + Copy>(
  histories: Map<K, History>,
  records: [Record<K>],
) -> List<List<Int>> {
  var dependents = List.filled(histories.size, List<Int>())
  for record in records {
    source = histories.position(record.key) else panic("every record has a history")
    for target in record.references {
      if histories.position(target) is some(at) { dependents[at].push(source) }
    }
  }

  dependents
}

// Cuts one history down to its versions' supported days, and says whether it lost any.
fn shrink<K: Key + Copy>(edit histories: Map<K, History>, records: [Record<K>], at: Int) -> Bool {
  history = histories.value_at(at)
  days = Days.of(
    history.versions.flat_map(version => supported_days(histories, records[version]).periods)
  )
  if days == history.days { return false }
  histories.value_at(at).days = days
  true
}
