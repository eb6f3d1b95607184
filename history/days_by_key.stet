// A set of days for each key, such as those that survive the cuts, or those at risk.

import ../calendar/days { Days }
import ./records { History }

// The sets are in the order of the histories, which are borrowed to find a key's position. A second
// map would have to copy and hash every key. A function that takes one of these and returns keys
// needs a `from` line, or K would have to be Owned in the public calls too.
pub data DaysByKey<K: Key> { histories: read Map<K, History>, sets: List<Days> }
  where sets.size == histories.size

// Returns none for a key that has no versions.
pub fn DaysByKey.get(self, key: K) -> read Days? { @sets[try @histories.position(key)] }

pub spec fn DaysByKey.has(self, key: K, day: Int) -> Bool {
  @histories.position(key) is some(at) and @sets[at].has(day)
}
