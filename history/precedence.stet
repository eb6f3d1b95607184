// Decides which version keeps a day that several have.

import ../calendar/days { Days }
import ./records { History, Record }

// Leaves each of a history's days with just one version: the one that starts last, then the
// shortest of those, and then the one that's listed last. `kept` has an entry for every record.
pub fn drop_superseded_days<K>(edit kept: [Days], records: [Record<K>], history: History) {
  ranked = history.versions.sorted_by(at => (records[at].period.start, -records[at].period.end))
  won = award_to_last(ranked.map(at => kept[at]))
  for rank, at in ranked { kept[at] = won[rank] }
}

// Takes from each set the days that a later one has. It works by halves, since going one set at a
// time would be quadratic in a long history.
fn award_to_last(rivals: [Days]) -> List<Days> {
  claim terminates

  if rivals.size <= 1 { return rivals }

  middle = rivals.size / 2
  taken = Days.of(rivals[middle..].flat_map(days => days.periods))

  // allow(deep-input): Each level halves the list.
  award_to_last(rivals[..middle]).map(days => days.without(taken)) + award_to_last(rivals[middle..])
}
