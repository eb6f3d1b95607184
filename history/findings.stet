// Finds the periods in which records break a rule.

import ../calendar/days { Days, is_in_gap }
import ../calendar/period { Period }
import ./meaning {
  is_forbidden, is_real, is_whole_stretch, shows_all_forbidden, shows_every_break, shows_every_gap,
  shows_every_overlap, shows_gap, shows_overlap,
}
import ./records { History, Record, Rules, are_days_of, are_grouped, are_versions_of, histories_of }

// The history of `key` has this problem on every day of `period`.
pub data Finding<K> { key: K, period: Period, problem: Problem<K> }

// A record is named by its position in the list that was checked, counting from 0.
pub type Problem<K> =
  | overlap(earlier: Size, later: Size)  // `earlier` starts first, or else is listed first.
  | gap
  | uncovered(record: Size, target: K)       // The target has versions, but none on these days.
  | unknown_target(record: Size, target: K)  // The target has no versions at all.

Finding<K: Shown> is Shown {
  fn text(self) -> Text {
    match @problem {
      :overlap(earlier, later) => "{@key}: records {earlier} and {later} overlap {@period}"
      :gap => "{@key}: no version is valid {@period}"
      :uncovered(record, target) =>
        "{@key}: record {record} refers to {target}, which doesn't exist {@period}"
      :unknown_target(record, target) =>
        "{@key}: record {record} refers to the unknown {target} {@period}"
    }
  }
}

pub fn find_all<K: Key + Copy>(
  records: [Record<K>],
  rules_for: pure fn(K) -> Rules,
) -> List<Finding<K>> {
  histories = histories_of(records)
  var found = List<Finding<K>>()
  for key, history in histories {
    invariant every finding in found {
      is_real(finding, records) and is_forbidden(finding, rules_for(finding.key))
    }

    invariant every done, _ in histories {
      _rest.has(done) or shows_all_forbidden(found, records, done, rules_for(done))
    }

    rules = rules_for(key)
    if rules.no_overlap { found.append(overlaps(records, key, history)) }
    if rules.continuous { found.append(gaps(key, history.days)) }
  }

  for at in 0..records.size {
    invariant every key, _ in histories { shows_all_forbidden(found, records, key, rules_for(key)) }
    invariant every done in 0..at { shows_every_break(found, records, done) }

    found.append(broken_references(records, histories, at))
  }

  found
}

// Pairs each version with the earlier one that lasts longest, which has every day that it shares
// with any earlier one. Listing all pairs would add no record and no day, and would take half a
// million findings for a thousand versions that were never closed.
internal fn overlaps<K: Key + Copy>(
  records: [Record<K>],
  key: K,
  history: History,
) -> List<Finding<K>> {
  proved require are_versions_of(history.versions, records, key)
  claim every finding in result {
    finding.key == key and finding.problem is :overlap(_, _) and is_real(finding, records)
  }

  claim every finding in result { is_whole_stretch(finding, records) }
  claim shows_every_overlap(result, records, key)

  var versions = copy history.versions
  versions.sort_by_int(at => records[at].period.start)
  prove are_versions_of(versions, records, key)

  var found = List<Finding<K>>(), longest = versions.first() else return []
  for rank in 1..versions.size {
    invariant versions[..rank].has(longest)
    invariant every i in 0..rank {
      records[versions[i]].period.end <= records[longest].period.end
    }

    invariant every i in 0..rank {
      every j in 0..rank {
        every day: Int {
          if i != j
              and records[versions[i]].period.has(day)
              and records[versions[j]].period.has(day) {
            any finding in found { shows_overlap(finding, versions[i], day) }
          }
        }
      }
    }

    later = versions[rank]
    if records[longest].period.overlap(records[later].period) is some(period) {
      found.push(Finding { key, period, problem: :overlap(longest, later) })
    }

    if records[later].period.end >= records[longest].period.end { longest = later }
  }

  found
}

pub fn gaps<K: Key + Copy>(key: K, days: Days) -> List<Finding<K>> {
  claim every finding in result { finding.key == key and finding.problem is :gap }
  claim every day: Int { shows_gap(result, key, day) == is_in_gap(days.periods, day) }

  claim every records: List<Record<K>> {
    if are_days_of(days, records, key) {
      shows_every_gap(result, records, key) and every finding in result {
        is_real(finding, records) and is_whole_stretch(finding, records)
      }
    }
  }

  days.gaps().map(period => Finding { key, period, problem: :gap })
}

// Checks each of one record's references against all the versions of its target.
fn broken_references<K: Key + Copy>(
  records: [Record<K>],
  histories: Map<K, History>,
  at: Size,
) -> List<Finding<K>> {
  proved require at < records.size and are_grouped(histories, records)
  proved require every key, history in histories { are_days_of(history.days, records, key) }
  claim every finding in result {
    is_real(finding, records) and is_forbidden(finding, Rules {})
  }

  claim every finding in result { is_whole_stretch(finding, records) }
  claim shows_every_break(result, records, at)

  record = records[at]
  record.references.flat_map(target => {
    history = histories.get(target) else return [
      Finding { key: record.key, period: record.period, problem: :unknown_target(at, target) },
    ]

    history.days.uncovered_parts(record.period).map(period => {
      Finding { key: record.key, period, problem: :uncovered(at, target) }
    })
  })
}
