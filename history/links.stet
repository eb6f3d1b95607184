// Lists each history's versions, and the records that refer to it, by date. So a change to a few
// days can be passed on without going through a whole history. A history is known by its position.

import ../calendar/days { Days }
import ../calendar/period { Boundary, Period }
import ./records { History, Record, locked_days }
import ./replacement { replaced_bounds, unreplaced_part }
import ./schedule { Direction, Schedule }
import ./timeline { Span, Timeline, lists }

pub data Links {
  spans: ProofOnly<List<Span>>,  // The days for which each record is listed.
  owners: List<Int>,             // For each record, its history.
  versions: List<Timeline>,      // For each history, its records.
  dependents: List<Timeline>,    // For each history, the records that refer to it.
}

pub spec fn are_links<K: Key + Copy>(
  links: Links,
  histories: Map<K, History>,
  records: [Record<K>],
) -> Bool {
  links.owners.size == records.size
    and links.versions.size == links.dependents.size == histories.size
    and (every at, owner in links.owners {
      0 <= owner < histories.size and histories.key_at(owner) == records[at].key
    })
    and (every at, versions in links.versions {
      lists_versions(versions.spans, records, links.spans, histories.key_at(at))
    })
    and every at, dependents in links.dependents {
      lists_dependents(dependents.spans, records, links.spans, histories.key_at(at))
    }
}

// `own` has just those days in `all` that belong to the key's versions.
pub spec fn lists_versions<K: Key + Copy>(
  own: [Span],
  records: [Record<K>],
  all: [Span],
  key: K,
) -> Bool {
  every at, record in records {
    every day: Int {
      lists(own, at, day) == (lists(all, at, day) and record.key == key)
    }
  }
}

// The same, for the records that refer to the key.
pub spec fn lists_dependents<K: Key + Copy>(
  own: [Span],
  records: [Record<K>],
  all: [Span],
  key: K,
) -> Bool {
  every at, record in records {
    every day: Int {
      lists(own, at, day) == (lists(all, at, day) and record.references.has(key))
    }
  }
}

// Each record is listed just for its days in `spans`.
pub fn links_of<K: Key + Copy>(
  histories: Map<K, History>,
  records: [Record<K>],
  spans: [Span],
) -> Links {
  claim are_links(result, histories, records) and result.spans == spans

  owners: List<Int> =
    records.map(record => histories.position(record.key) else panic("every record has a history"))
  Links {
    spans: proof_only(spans),
    versions: versions_of(owners, histories.size, spans),
    dependents: dependents_of(histories, records, spans),
    owners,
  }
}

fn versions_of(owners: [Int], count: Size, spans: [Span]) -> List<Timeline> {
  claim result.size == count and every history, versions in result {
    every at, owner in owners {
      every day: Int {
        versions.has(at, day) == (lists(spans, at, day) and owner == history)
      }
    }
  }

  var versions = List.filled(count, List<Span>())
  for done, span in spans {
    invariant versions.size == count and every history, own in versions {
      every at, owner in owners {
        every day: Int {
          lists(own, at, day) == (lists(spans[..done], at, day) and owner == history)
        }
      }
    }

    add_to_each(edit versions, [owners[span.at]], span)
  }

  timelines_of(versions)
}

fn dependents_of<K: Key + Copy>(
  histories: Map<K, History>,
  records: [Record<K>],
  spans: [Span],
) -> List<Timeline> {
  claim result.size == histories.size and every at, dependents in result {
    lists_dependents(dependents.spans, records, spans, histories.key_at(at))
  }

  var dependents = List.filled(histories.size, List<Span>())
  for done, span in spans {
    invariant dependents.size == histories.size and every at, own in dependents {
      lists_dependents(own, records, spans[..done], histories.key_at(at))
    }

    add_to_each(edit dependents, targets_of(records[span.at], histories), span)
  }

  timelines_of(dependents)
}

fn add_to_each(edit groups: [List<Span>], chosen: [Int], span: Span) {
  claim every group, spans in groups {
    every at: Int {
      every day: Int {
        lists(spans, at, day)
          == (lists((old groups)[group], at, day)
            or (chosen.has(group) and span.at == at and span.period.has(day)))
      }
    }
  }

  for next in chosen { groups[next].push(span) }
}

fn timelines_of(take groups: List<List<Span>>) -> List<Timeline> {
  claim result.size == (old groups).size and every group, timeline in result {
    every at: Int {
      every day: Int { timeline.has(at, day) == lists((old groups)[group], at, day) }
    }
  }

  groups.map(spans => Timeline(spans))
}

// The histories that a record refers to.
fn targets_of<K: Key + Copy>(record: Record<K>, histories: Map<K, History>) -> List<Int> {
  claim every at: Int {
    result.has(at) == (0 <= at < histories.size and record.references.has(histories.key_at(at)))
  }

  record.references.filter_map(target => histories.position(target))
}

// The histories that these versions refer to, on the same days.
pub fn wanted_by<K: Key + Copy>(
  versions: [Span],
  records: [Record<K>],
  histories: Map<K, History>,
) -> List<Span> {
  claim every version, record in records {
    every at in 0..histories.size {
      every day: Int {
        if lists(versions, version, day) and record.references.has(histories.key_at(at)) {
          lists(result, at, day)
        }
      }
    }
  }

  versions.flat_map(own => targets_of(records[own.at], histories).map(at => Span { ..own, at }))
}

// The spans have each of a record's days that's locked or isn't replaced.
pub spec fn lists_possible_days<K: Key + Copy>(
  spans: [Span],
  records: [Record<K>],
  cutoffs: [Boundary],
) -> Bool {
  cutoffs.size == records.size and every at, record in records {
    every day: Int {
      if record.period.has(day) and (day < cutoffs[at] or record.is_locked(day)) {
        lists(spans, at, day)
      }
    }
  }
}

// When each record could be supported. One that was never closed is so left out of most later days.
internal fn possible_spans<K: Key + Copy>(records: [Record<K>], cutoffs: [Boundary]) -> List<Span> {
  proved require cutoffs.size == records.size
  claim lists_possible_days(result, records, cutoffs)

  unreplaced = List.filled_by(records.size, at => unreplaced_part(records[at].period, cutoffs[at]))
  locked = List.filled_by(records.size, at => {
    replaced_bounds(records[at].period, cutoffs[at], locked_days(records[at]))
  })

  spans_of(unreplaced) + spans_of(locked)
}

// A span for each position that has a period.
pub fn spans_of(periods: [Period?]) -> List<Span> {
  claim every at, own in periods {
    every day: Int {
      if own is some(period) and period.has(day) { lists(result, at, day) }
    }
  }

  var spans = List<Span>()
  for at, own in periods {
    if own is some(period) { spans.push(Span { at, period }) }
  }

  spans
}

// A schedule in which each history is due on these days.
pub fn Links.schedule<K>(
  self,
  records: [Record<K>],
  due: [Days],
  first_sweep: Direction,
) -> Schedule {
  claim result.has_all_due(due)

  // Roughly how many steps it takes to work out all of a history, and pass on what changed.
  costs: List<Size> = List.filled_by(@versions.size, at => {
    @versions[at].spans.sum(own => 1 + records[own.at].references.size + records[own.at].locks.size)
      + @dependents[at].spans.size
  })

  Schedule(@dependents.map(own => own.spans.map(span => @owners[span.at])), costs, due, first_sweep)
}
