// Lists each history's versions, and the records that refer to it, by date. So a change to a few
// days can be passed on without going through a whole history. A history is known by its position.

import ../calendar/period { Period }
import ./records { History, Record }
import ./schedule { Schedule }
import ./timeline { Span, Timeline, lists }

pub data Links {
  owners: List<Int>,           // For each record, its history.
  versions: List<Timeline>,    // For each history, its records.
  dependents: List<Timeline>,  // For each history, the records that refer to it.
}

// There's a period at this position, and it has that day.
pub spec fn is_within(periods: [Period?], at: Int, day: Int) -> Bool {
  0 <= at < periods.size and periods[at] is some(period) and period.has(day)
}

pub spec fn are_links<K: Key + Copy>(
  links: Links,
  histories: Map<K, History>,
  records: [Record<K>],
  periods: [Period?],
) -> Bool {
  links.owners.size == periods.size == records.size
    and links.versions.size == links.dependents.size == histories.size
    and (every at, record in records { histories.position(record.key) == links.owners[at] })
    and (every at, versions in links.versions {
      lists_versions(versions.spans, records, periods, histories.key_at(at))
    })
    and every at, dependents in links.dependents {
      lists_dependents(dependents.spans, records, periods, histories.key_at(at))
    }
}

pub spec fn lists_versions<K: Key + Copy>(
  spans: [Span],
  records: [Record<K>],
  periods: [Period?],
  key: K,
) -> Bool {
  every at: Int {
    every day: Int {
      lists(spans, at, day)
        == (is_within(periods, at, day) and at < records.size and records[at].key == key)
    }
  }
}

pub spec fn lists_dependents<K: Key + Copy>(
  spans: [Span],
  records: [Record<K>],
  periods: [Period?],
  key: K,
) -> Bool {
  every at: Int {
    every day: Int {
      lists(spans, at, day)
        == (is_within(periods, at, day) and at < records.size and records[at].references.has(key))
    }
  }
}

// Each record is listed for its entry in `periods`, which should have all the days that it matters.
pub fn links_of<K: Key + Copy>(
  histories: Map<K, History>,
  records: [Record<K>],
  periods: [Period?],
) -> Links {
  require periods.size == records.size
  claim are_links(result, histories, records, periods)

  owners: List<Int> =
    records.map(record => histories.position(record.key) else panic("every record has a history"))
  Links {
    versions: versions_of(owners, histories.size, periods),
    dependents: dependents_of(histories, records, periods),
    owners,
  }
}

fn versions_of(owners: [Int], count: Size, periods: [Period?]) -> List<Timeline> {
  proved require owners.size == periods.size
  claim result.size == count and every owner, versions in result {
    every at: Int {
      every day: Int {
        versions.has(at, day) == (is_within(periods, at, day) and owners[at] == owner)
      }
    }
  }

  var versions = List.filled(count, List<Span>())
  for at, owner in owners {
    invariant versions.size == count and every history, spans in versions {
      every done: Int {
        every day: Int {
          lists(spans, done, day)
            == (done < at and is_within(periods, done, day) and owners[done] == history)
        }
      }
    }

    if periods[at] is some(period) { versions[owner].push(Span { at, period }) }
  }

  timelines_of(versions)
}

fn dependents_of<K: Key + Copy>(
  histories: Map<K, History>,
  records: [Record<K>],
  periods: [Period?],
) -> List<Timeline> {
  proved require periods.size == records.size
  claim result.size == histories.size and every at, dependents in result {
    lists_dependents(dependents.spans, records, periods, histories.key_at(at))
  }

  var dependents = List.filled(histories.size, List<Span>())
  for at, record in records {
    invariant dependents.size == histories.size and every history, spans in dependents {
      lists_dependents(spans, records[..at], periods, histories.key_at(history))
    }

    period = periods[at] else continue
    add_to_each(edit dependents, targets_of(record, histories), Span { at, period })
  }

  timelines_of(dependents)
}

fn add_to_each(edit groups: [List<Span>], chosen: [Int], span: Span) {
  claim every group, spans in groups {
    every at: Int {
      every day: Int {
        lists(spans, at, day)
          == (lists((old groups)[group], at, day)
            or (chosen.has(group) and span.at == at and span.period.has(day)))
      }
    }
  }

  for done, next in chosen {
    invariant every group, spans in groups {
      every at: Int {
        every day: Int {
          lists(spans, at, day)
            == (lists((old groups)[group], at, day)
              or (chosen[..done].has(group) and span.at == at and span.period.has(day)))
        }
      }
    }

    groups[next].push(span)
  }
}

fn timelines_of(take groups: List<List<Span>>) -> List<Timeline> {
  claim result.size == (old groups).size and every group, timeline in result {
    every at: Int {
      every day: Int { timeline.has(at, day) == lists((old groups)[group], at, day) }
    }
  }

  groups.map(spans => Timeline(spans))
}

// The histories that a record refers to.
pub fn targets_of<K: Key + Copy>(record: Record<K>, histories: Map<K, History>) -> List<Int> {
  claim every at: Int {
    result.has(at) == (0 <= at < histories.size and record.references.has(histories.key_at(at)))
  }

  record.references.filter_map(target => histories.position(target))
}

// A schedule in which every history is due on all days.
pub fn Links.schedule<K>(self, records: [Record<K>]) -> Schedule {
  claim result.due.size == @dependents.size and result.is_all_due()

  // Roughly how many steps it takes to work out all of a history, and pass on what changed.
  costs: List<Size> = List.filled_by(@versions.size, at => {
    @versions[at].spans.sum(own => 1 + records[own.at].references.size + records[own.at].locks.size)
      + @dependents[at].spans.size
  })

  Schedule(@dependents.map(own => own.spans.map(span => @owners[span.at])), costs)
}
