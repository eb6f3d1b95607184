// Lists the overlaps and broken references that a plan has to leave, as validating the repaired
// records would. Really doing that would be quadratic in a record with many targets and many
// pieces.

import ../calendar/days { Days }
import ./cascade { missing_parts }
import ./findings { Finding, Problem, overlaps }
import ./records { History, Record, Rules, has_no_locks, histories_of }

// `kept` has the days that are left to each record, and `histories` those that are left to each
// key.
pub fn find_faults<K: Key + Copy>(
  records: [Record<K>],
  kept: [Days],
  histories: Map<K, History>,
  rules_for: pure fn(K) -> Rules,
) -> List<Finding<K>> {
  if has_no_locks(records) { return [] }

  var found = remaining_overlaps(records, kept, rules_for)
  for at, record in records {
    found.append(remaining_breaks(at, record, kept[at], histories))
  }

  found
}

fn remaining_overlaps<K: Key + Copy>(
  records: [Record<K>],
  kept: [Days],
  rules_for: pure fn(K) -> Rules,
) -> List<Finding<K>> {
  var pieces = List<Record<K>>(), origins = List<Size>()
  for at, record in records {
    if not rules_for(record.key).no_overlap { continue }
    for period in kept[at].periods {
      pieces.push(Record { key: record.key, period })
      origins.push(at)
    }
  }

  var found = List<Finding<K>>()
  for key, history in histories_of(pieces) { found.append(overlaps(pieces, key, history)) }
  found.map(finding => {
    :overlap(earlier, later) = finding.problem else panic("only overlaps were looked for")
    Finding { ..finding, problem: :overlap(origins[earlier], origins[later]) }
  })
}

// One record's broken references, piece by piece, and within a piece by target and then by date.
fn remaining_breaks<K: Key + Copy>(
  at: Size,
  record: Record<K>,
  kept: Days,
  histories: Map<K, History>,
) -> List<Finding<K>> {
  var found = record.references.flat_map(target => {
    // A target whose versions are all removed will be unknown.
    is_known = histories.get(target) is some(history) and not history.days.is_empty()
    problem: Problem<K> = if is_known {
      :uncovered(at, target)
    } else {
      :unknown_target(at, target)
    }

    broken = kept.intersection(Days.of(missing_parts(histories, target, record.period)))
    broken.periods.map(period => Finding { key: record.key, period, problem })
  })

  found.sort_by_int(
    finding => kept.periods.partition_point(piece => piece.end <= finding.period.start)
  )
  found
}
