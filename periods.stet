// Validates dated records for overlaps, gaps and references that outlive their targets, and
// proposes trims and splits that would make the history consistent.

pub module

import ./calendar/days { are_apart, covers }
import ./calendar/notation
import ./calendar/period
import ./history/findings
import ./history/meaning {
  are_in_order, can_be_held, can_exist_with_holds, has_replaced_last, is_cut, is_forbidden, is_held,
  is_justified, is_needed, is_pinned, is_real, is_replaced, is_whole_stretch, outranks, plan_keeps,
  plan_leaves_fault, plan_leaves_gap, shows_all_forbidden, shows_break, shows_every_break,
  shows_gap, shows_overlap,
}
import ./history/plan
import ./history/planning
import ./history/records { exists_on }

pub type Period = period.Period
pub type Boundary = period.Boundary
pub type PeriodError = period.PeriodError

pub type Notation = notation.Notation
pub type EndStyle = notation.EndStyle
pub type NotADate = notation.NotADate
pub type Side = notation.Side
pub type PlaceholderClash = notation.PlaceholderClash

pub type Record<K> = records.Record<K>
pub type Rules = records.Rules

pub type Finding<K> = findings.Finding<K>
pub type Problem<K> = findings.Problem<K>

pub type Plan<K> = plan.Plan<K>
pub type Repair<K> = plan.Repair<K>
pub type Change = plan.Change
pub type Cut<K> = plan.Cut<K>
pub type Reason<K> = plan.Reason<K>
pub type Hold<K> = plan.Hold<K>

// Returns what's wrong with the records, which may be in any order. `rules_for` says what each
// key's history has to obey. Overlaps and gaps come first, key by key, and then broken references,
// record by record.
pub fn validate<K: Key + Copy>(
  records: [Record<K>],
  rules_for: pure fn(K) -> Rules,
) -> List<Finding<K>> {
  // Nothing is reported that isn't wrong.
  claim every finding in result {
    is_real(finding, records) and is_forbidden(finding, rules_for(finding.key))
  }

  // No stretch of a problem is reported in pieces.
  claim every finding in result { is_whole_stretch(finding, records) }

  // No day that breaks a rule is missed.
  claim every at in 0..records.size { shows_every_break(result, records, at) }
  claim every record in records {
    shows_all_forbidden(result, records, record.key, rules_for(record.key))
  }

  claim terminates
  claim never panics

  findings.find_all(records, rules_for)
}

// Proposes the trims, splits and removals that leave no broken reference and no forbidden overlap,
// except on locked days and the days that they hold. Where a key's rules say so, they also end its
// replaced versions. No record is ever extended, so gaps aren't filled. The plan lists all that it
// leaves wrong.
pub fn suggest_repairs<K: Key + Copy>(
  records: [Record<K>],
  rules_for: pure fn(K) -> Rules,
) -> Plan<K> {
  // These claims are grouped as they are under "What's proved" in README.md.

  // --- Trims, splits and removals ---

  // No record is extended into time that it didn't claim.
  claim result.kept.size == records.size and every at, record in records {
    every day: Int {
      if covers(result.kept[at], day) { record.period.has(day) }
    }
  }

  // A record's pieces are in order, and don't overlap, repeat or touch.
  claim every pieces in result.kept { are_apart(pieces) }

  // Each trim, split and removal changes its record, and leaves it just what `kept` says.
  claim every repair in result.repairs {
    repair.record < records.size
      and repair.key == records[repair.record].key
      and repair.change.leaves(result.kept[repair.record])
      and result.kept[repair.record] != [records[repair.record].period]
  }

  // The repairs are in the order of their records, and no record has two.
  claim every i, repair in result.repairs {
    every j in 0..i { result.repairs[j].record < repair.record }
  }

  // A record with no repair is left as it was.
  claim every at, record in records {
    result.kept[at] == [record.period] or any repair in result.repairs { repair.record == at }
  }

  // --- Lost days ---

  // No key loses a day that it could have kept without using a replaced one.
  claim every keys: List<K> {
    every day: Int {
      if can_exist_with_holds(records, rules_for, result.held, keys, day) {
        every key in keys { plan_keeps(result, records, key, day) }
      }
    }
  }

  // A record only loses a day if it's replaced, if a target is left without it, or if overlaps are
  // forbidden and another version keeps it.
  claim every at, record in records {
    every day: Int {
      if record.period.has(day) and not covers(result.kept[at], day) {
        is_replaced(records, rules_for(record.key), at, day)
          or (any target in record.references { not plan_keeps(result, records, target, day) })
          or (rules_for(record.key).no_overlap and plan_keeps(result, records, record.key, day))
      }
    }
  }

  // A repair's cuts have just the days that its record loses.
  claim every repair in result.repairs {
    every day: Int {
      is_cut(repair.cuts, day)
        == (records[repair.record].period.has(day) and not covers(result.kept[repair.record], day))
    }
  }

  // Each cut's reason is true on all of its days.
  claim every repair in result.repairs {
    every cut in repair.cuts {
      is_justified(cut, result, records, repair.record, rules_for(repair.key))
    }
  }

  // --- References ---

  // No broken reference is left, except on a day that's locked or held.
  claim every at, record in records {
    every target in record.references {
      every day: Int {
        if covers(result.kept[at], day) and not is_pinned(records, result.held, at, day) {
          plan_keeps(result, records, target, day)
        }
      }
    }
  }

  // No reference is broken that wasn't before.
  claim every at, record in records {
    every target in record.references {
      every day: Int {
        if covers(result.kept[at], day) and exists_on(records, target, day) {
          plan_keeps(result, records, target, day)
        }
      }
    }
  }

  // --- Overlaps ---

  // No forbidden overlap is left, except on a day that's locked or held in both records.
  claim every at, record in records {
    every other in 0..at {
      if records[other].key == record.key and rules_for(record.key).no_overlap {
        every day: Int {
          if covers(result.kept[at], day) and covers(result.kept[other], day) {
            is_pinned(records, result.held, at, day) and is_pinned(records, result.held, other, day)
          }
        }
      }
    }
  }

  // A version that's locked or held on a day wins it from each one that isn't.
  claim every at, record in records {
    every other, rival in records {
      if rival.key == record.key and rules_for(record.key).no_overlap {
        every day: Int {
          if covers(result.kept[at], day) and is_pinned(records, result.held, other, day) {
            is_pinned(records, result.held, at, day)
          }
        }
      }
    }
  }

  // Of the versions that could keep a day, it goes to those that are locked or held, or else to the
  // one that takes precedence.
  claim every at, record in records {
    every other, rival in records {
      if rival.key == record.key
          and rules_for(record.key).no_overlap
          and outranks(records, other, at) {
        every day: Int {
          if covers(result.kept[at], day) and rival.period.has(day) {
            is_pinned(records, result.held, at, day)
              or any target in rival.references { not plan_keeps(result, records, target, day) }
          }
        }
      }
    }
  }

  // --- Locked and held days ---

  // No locked or held day is taken.
  claim every at in 0..records.size {
    every day: Int {
      if is_pinned(records, result.held, at, day) { covers(result.kept[at], day) }
    }
  }

  // If a locked or held day refers to a key at risk, its versions that can be held are.
  claim every at, record in records {
    every other, source in records {
      every day: Int {
        if is_pinned(records, result.held, other, day)
            and source.references.has(record.key)
            and can_be_held(records, rules_for, at, day) {
          is_held(result.held, at, day)
        }
      }
    }
  }

  // No version is held unless it can be.
  claim every at in 0..records.size {
    every day: Int {
      if is_held(result.held, at, day) { can_be_held(records, rules_for, at, day) }
    }
  }

  // Nothing else is held: any choice of records that meets that rule on a day has all that are
  // held.
  claim every positions: List<Int> {
    every day: Int {
      if every at, record in records {
        if can_be_held(records, rules_for, at, day)
            and is_needed(records, positions, record.key, day) {
          positions.has(at)
        }
      } {
        every at in 0..records.size {
          if is_held(result.held, at, day) { positions.has(at) }
        }
      }
    }
  }

  // The holds are whole stretches, by record and then by date.
  claim are_in_order(result.held, records)

  // --- Replaced days ---

  // A replaced day is only kept if it's locked or held.
  claim every at, record in records {
    every day: Int {
      if is_replaced(records, rules_for(record.key), at, day) and covers(result.kept[at], day) {
        is_pinned(records, result.held, at, day)
      }
    }
  }

  // Replaced days are cut last, in whole stretches.
  claim every repair in result.repairs { has_replaced_last(repair.cuts) }

  // --- What's left wrong ---

  // Each overlap and broken reference that the plan lists is forbidden, and will be there.
  claim every fault in result.remaining_faults {
    is_forbidden(fault, rules_for(fault.key)) and plan_leaves_fault(result, records, fault)
  }

  // The plan lists every day of each broken reference that it leaves.
  claim every at, record in records {
    every target in record.references {
      every day: Int {
        if covers(result.kept[at], day) and not plan_keeps(result, records, target, day) {
          any fault in result.remaining_faults { shows_break(fault, at, target, day) }
        }
      }
    }
  }

  // It lists every day of each forbidden overlap that it leaves, and names each version.
  claim every at, record in records {
    every other, rival in records {
      if other != at and rival.key == record.key and rules_for(record.key).no_overlap {
        every day: Int {
          if covers(result.kept[at], day) and covers(result.kept[other], day) {
            any fault in result.remaining_faults { shows_overlap(fault, at, day) }
          }
        }
      }
    }
  }

  // The plan lists every day of each forbidden gap that it leaves, and nothing else.
  claim every finding in result.remaining_gaps { finding.problem is :gap }
  claim every key: K {
    every day: Int {
      shows_gap(result.remaining_gaps, key, day)
        == (rules_for(key).continuous and plan_leaves_gap(result, records, key, day))
    }
  }

  // Without locks, nothing is held, and nothing is left wrong but gaps.
  claim if every record in records { record.locks.is_empty() } {
    result.held.is_empty() and result.remaining_faults.is_empty()
  }

  // --- Finishing ---

  // The knock-on cuts and holds come to an end, even where references run in a circle.
  claim terminates

  planning.make_plan(records, rules_for)
}
