// Lists the overlaps and broken references that a plan has to leave, as validating the repaired
// records would. Validating them would be quadratic in a record with many targets and many pieces.

import ../calendar/days { Days }
import ../calendar/period { Period }
import ./days_by_key { DaysByKey }
import ./findings { Finding, Problem, overlaps }
import ./meaning { is_real, shares_day, shows_break, shows_every_overlap, shows_overlap }
import ./records { Record, Rules, histories_of }

spec fn are_within<K: Key + Copy>(kept: [Days], records: [Record<K>]) -> Bool {
  kept.size == records.size and every at, record in records {
    every day: Int {
      if kept[at].has(day) { record.period.has(day) }
    }
  }
}

// The record at this position has the finding's key, and keeps all of its period.
spec fn keeps_all<K: Key + Copy>(
  records: [Record<K>],
  kept: [Days],
  at: Int,
  finding: Finding<K>,
) -> Bool {
  kept.size == records.size
    and 0 <= at < records.size
    and records[at].key == finding.key
    and every day: Int {
      if finding.period.has(day) { kept[at].has(day) }
    }
}

spec fn is_kept_overlap<K: Key + Copy>(
  finding: Finding<K>,
  records: [Record<K>],
  kept: [Days],
) -> Bool {
  finding.problem is :overlap(earlier, later)
    and earlier != later
    and keeps_all(records, kept, earlier, finding)
    and keeps_all(records, kept, later, finding)
}

spec fn is_kept_break<K: Key + Copy>(
  finding: Finding<K>,
  records: [Record<K>],
  kept: [Days],
  surviving: DaysByKey<K>,
) -> Bool {
  match finding.problem {
    :overlap(_, _) | :gap => false
    :uncovered(at, target) | :unknown_target(at, target) => keeps_all(records, kept, at, finding)
      and records[at].references.has(target)
      and (finding.problem is :uncovered(_, _)) == (any day: Int { surviving.has(target, day) })
      and every day: Int {
        if finding.period.has(day) { not surviving.has(target, day) }
      }
  }
}

// Each day that the record and another version both keep is in a finding that names the record.
spec fn shows_kept_overlaps<K: Key + Copy>(
  found: [Finding<K>],
  records: [Record<K>],
  kept: [Days],
  at: Int,
) -> Bool {
  kept.size == records.size and 0 <= at < records.size and every other, rival in records {
    every day: Int {
      if other != at
          and rival.key == records[at].key
          and kept[at].has(day)
          and kept[other].has(day) {
        any finding in found { shows_overlap(finding, at, day) }
      }
    }
  }
}

// Each day that the record keeps and a target doesn't is in a finding that names them.
pub spec fn shows_kept_breaks<K: Key + Copy>(
  found: [Finding<K>],
  records: [Record<K>],
  kept: [Days],
  surviving: DaysByKey<K>,
  at: Int,
) -> Bool {
  kept.size == records.size and 0 <= at < records.size and every target in records[at].references {
    every day: Int {
      if kept[at].has(day) and not surviving.has(target, day) {
        any finding in found { shows_break(finding, at, target, day) }
      }
    }
  }
}

// `kept` has the days that are left to each record, and `surviving` those left to each key.
internal fn find_faults<K: Key + Copy>(
  records: [Record<K>],
  kept: [Days],
  surviving: DaysByKey<K>,
  rules_for: pure fn(K) -> Rules,
) -> List<Finding<K>> {
  from records
  proved require are_within(kept, records)
  claim every finding in result {
    (rules_for(finding.key).no_overlap and is_kept_overlap(finding, records, kept))
      or is_kept_break(finding, records, kept, surviving)
  }

  claim every at in 0..records.size { shows_kept_breaks(result, records, kept, surviving, at) }
  claim every at, record in records {
    if rules_for(record.key).no_overlap { shows_kept_overlaps(result, records, kept, at) }
  }

  var found = remaining_overlaps(records, kept, rules_for)
  for at in 0..records.size {
    invariant every done in 0..at { shows_kept_breaks(found, records, kept, surviving, done) }

    found.append(remaining_breaks(records, kept, surviving, at))
  }

  found
}

fn remaining_overlaps<K: Key + Copy>(
  records: [Record<K>],
  kept: [Days],
  rules_for: pure fn(K) -> Rules,
) -> List<Finding<K>> {
  proved require kept.size == records.size
  claim every finding in result {
    rules_for(finding.key).no_overlap and is_kept_overlap(finding, records, kept)
  }

  claim every at, record in records {
    if rules_for(record.key).no_overlap { shows_kept_overlaps(result, records, kept, at) }
  }

  pieces = rival_pieces(records, kept, rules_for)
  repaired = pieces.map(piece => Record { key: records[piece.record].key, period: piece.period })
  found = all_overlaps(repaired)
  renumbered = found.map(finding => {
    :overlap(earlier, later) = finding.problem else panic("only overlaps were looked for")
    Finding { ..finding, problem: :overlap(pieces[earlier].record, pieces[later].record) }
  })

  // Two pieces that share a day are of different records.
  prove every i in 0..found.size { is_kept_overlap(renumbered[i], records, kept) }
  prove every i, piece in pieces {
    every day: Int {
      if shares_day(repaired, i, day) {
        any finding in renumbered { shows_overlap(finding, piece.record, day) }
      }
    }
  }

  renumbered
}

// One of the periods that the record at this position keeps.
data Piece { record: Size, period: Period }

// The pieces of each record in turn, where overlaps are forbidden.
fn rival_pieces<K: Key + Copy>(
  records: [Record<K>],
  kept: [Days],
  rules_for: pure fn(K) -> Rules,
) -> List<Piece> {
  proved require kept.size == records.size
  claim every piece in result {
    piece.record < kept.size
      and rules_for(records[piece.record].key).no_overlap
      and kept[piece.record].periods.has(piece.period)
  }

  claim every at, record in records {
    every period in kept[at].periods {
      if rules_for(record.key).no_overlap { result.has(Piece { record: at, period }) }
    }
  }

  claim every i in 0..result.size {
    every j in 0..i { result[j] != result[i] }
  }

  var pieces = List<Piece>()
  for at, record in records {
    invariant every piece in pieces { piece.record < at }

    if rules_for(record.key).no_overlap {
      pieces.append(kept[at].periods.map(period => Piece { record: at, period }))
    }
  }

  pieces
}

fn all_overlaps<K: Key + Copy>(records: [Record<K>]) -> List<Finding<K>> {
  claim every finding in result {
    finding.problem is :overlap(_, _) and is_real(finding, records)
  }

  claim every record in records { shows_every_overlap(result, records, record.key) }

  histories = histories_of(records)
  var found = List<Finding<K>>()
  for key, history in histories {
    invariant every done, _ in histories {
      _rest.has(done) or shows_every_overlap(found, records, done)
    }

    found.append(overlaps(records, key, history))
  }

  found
}

// One record's broken references, piece by piece, and within a piece by target and then by date.
fn remaining_breaks<K: Key + Copy>(
  records: [Record<K>],
  kept: [Days],
  surviving: DaysByKey<K>,
  at: Size,
) -> List<Finding<K>> {
  from records
  proved require at < records.size and are_within(kept, records)
  claim every finding in result { is_kept_break(finding, records, kept, surviving) }
  claim shows_kept_breaks(result, records, kept, surviving, at)

  var found =
    records[at].references.flat_map(target => breaks_of(records, kept, surviving, at, target))
  prove shows_kept_breaks(found, records, kept, surviving, at)
  found.sort_by_int(
    finding => kept[at].periods.partition_point(piece => piece.end <= finding.period.start)
  )
  found
}

fn breaks_of<K: Key + Copy>(
  records: [Record<K>],
  kept: [Days],
  surviving: DaysByKey<K>,
  at: Size,
  target: K,
) -> List<Finding<K>> {
  from records, target
  proved require at < records.size
    and are_within(kept, records)
    and records[at].references.has(target)
  claim every finding in result { is_kept_break(finding, records, kept, surviving) }
  claim every day: Int {
    if kept[at].has(day) and not surviving.has(target, day) {
      any finding in result { shows_break(finding, at, target, day) }
    }
  }

  problem: Problem<K> = if keeps_a_day(surviving, target) {
    :uncovered(at, target)
  } else {
    :unknown_target(at, target)
  }

  broken = missing_days(surviving, target, kept[at], records[at].period)
  broken.periods.map(period => Finding { key: records[at].key, period, problem })
}

// A key that keeps no day has no versions left, so it will be unknown.
fn keeps_a_day<K: Key + Copy>(surviving: DaysByKey<K>, key: K) -> Bool {
  claim result == any day: Int { surviving.has(key, day) }

  own = surviving.get(key) else return false
  if own.is_empty() { return false }
  prove surviving.has(key, own.periods[0].start)
  true
}

// Those of these days that the key doesn't keep. They're all within `period`.
fn missing_days<K: Key + Copy>(
  surviving: DaysByKey<K>,
  key: K,
  days: Days,
  period: Period,
) -> Days {
  proved require every day: Int {
    if days.has(day) { period.has(day) }
  }

  claim every day: Int {
    result.has(day) == (days.has(day) and not surviving.has(key, day))
  }

  own = surviving.get(key) else return days

  // A record may be split into many pieces, or be replaced before most of its target's many gaps.
  // Going by the shorter list keeps both from being quadratic.
  if days.periods.size <= own.periods.size {
    days.without(own)
  } else {
    days.intersection(Days.of(own.uncovered_parts(period)))
  }
}
