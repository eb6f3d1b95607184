// The laws that relate `validate` and `suggest_repairs`, proved by calling them.

import ./calendar/days { are_apart, covers, has_one_form }
import ./history/meaning {
  can_be_held, can_replace, is_locked_in_both, can_exist_together, can_exist_with_holds, is_at_risk,
  is_held, is_needed, is_between_versions, is_forbidden, is_pinned, is_real, is_replaced, outranks,
  plan_keeps, plan_leaves_fault, plan_leaves_gap, shares_day, shows_all_forbidden, shows_break,
  shows_every_break, shows_gap, shows_overlap,
}
import ./history/records { exists_on }
import ./periods { Finding, Hold, Period, Plan, Record, Rules }

part proofs/lemmas

// A function that takes a closure is proved for the closures that it's given. These two calls let
// any keys have any rules, so that the proofs don't depend on the ones that the demo chooses.
pub fn validate_by_any_rules(
  records: [Record<Text>],
  rules: Map<Text, Rules>,
) -> List<Finding<Text>> {
  periods.validate(records, key => rules_in(rules, key))
}

pub fn repair_by_any_rules(records: [Record<Text>], rules: Map<Text, Rules>) -> Plan<Text> {
  periods.suggest_repairs(records, key => rules_in(rules, key))
}

fn rules_in(rules: Map<Text, Rules>, key: Str) -> Rules { rules.get(key) else Rules {} }

// Records that have no findings, or only gaps, get no repairs and are left no faults. All others
// get repairs, or are told of faults that their locks leave.
pub fn only_faults_are_repaired(records: [Record<Text>], rules: Map<Text, Rules>) -> Bool {
  claim result

  found = validate_by_any_rules(records, rules)
  plan = repair_by_any_rules(records, rules)
  is_sound = found.all(finding => finding.problem is :gap)

  // With nothing broken, every key can keep all of its days, so no record has a reason to lose one.
  if is_sound {
    prove has_no_broken_reference(records) and has_no_forbidden_overlap(records, rules)
    proof replaces_nothing(records, rules)
    prove every key: Text {
      every day: Int {
        if exists_on(records, key, day) { plan_keeps(plan, records, key, day) }
      }
    } by {
      is_in_a_group(records, rules, plan.held, key, day)
    }

    prove every at, record in records { plan.kept[at] == [record.period] } by {
      has_one_form(plan.kept[at], [record.period])
    }

    proof has_no_repairs(plan, records)
    proof leaves_no_fault(plan, records, rules)
  }

  // With no repairs, the records are already as the plan leaves them.
  is_quiet = plan.repairs.is_empty() and plan.remaining_faults.is_empty()
  if is_quiet {
    proof finds_only_gaps(found, records, rules)
  }

  is_quiet == is_sound
}

// If no versions overlap, a day that a record keeps by one choice of rules is kept by any other.
// So it then makes no difference whether replaced versions stay ended.
pub fn rules_only_matter_to_overlaps(
  records: [Record<Text>],
  rules: Map<Text, Rules>,
  other_rules: Map<Text, Rules>,
  day: Int,
) -> ProofOnly<Bool> {
  proved require has_no_overlap(records)
  claim result

  keeps_as_much(records, key => rules_in(rules, key), key => rules_in(other_rules, key), day)
}

// The rules are passed on as closures, so that these steps name the very ones that the plans use.
fn keeps_as_much(
  records: [Record<Text>],
  rules_for: pure fn(Text) -> Rules,
  other_rules_for: pure fn(Text) -> Rules,
  day: Int,
) -> ProofOnly<Bool> {
  proved require has_no_overlap(records)
  claim result

  plan = periods.suggest_repairs(records, rules_for)
  other = periods.suggest_repairs(records, other_rules_for)
  proof same_days_can_be_held(records, rules_for, other_rules_for, day)

  // Each plan holds as little as is enough.
  spec positions = range_list(0, records.size).filter(at => is_pinned(records, other.held, at, day))
  prove every at: Int { positions.has(at) == is_pinned(records, other.held, at, day) }
  prove every at, record in records {
    if can_be_held(records, rules_for, at, day) and is_needed(records, positions, record.key, day) {
      positions.has(at)
    }
  }

  prove every at in 0..records.size {
    if is_held(plan.held, at, day) { positions.has(at) }
  }

  // Each plan keeps as many keys as can exist.
  spec keys = records.map(record => record.key).filter(key => plan_keeps(plan, records, key, day))
  prove every key: Text { keys.has(key) == plan_keeps(plan, records, key, day) }
  prove can_exist_with_holds(records, other_rules_for, other.held, keys, day)
  proof same_versions_keep(plan, other, records, day)

  proof_only(
    every at in 0..records.size {
      if covers(plan.kept[at], day) { covers(other.kept[at], day) }
    }
  )
}

// A row that was never closed doesn't bring back someone whose later row has ended, unless a lock
// needs it to, or the later row is locked in both and none of its locks has the day before it.
pub fn leavers_stay_gone(
  records: [Record<Text>],
  rules: Map<Text, Rules>,
  old_row: Size,
  last_row: Size,
  day: Int,
) -> ProofOnly<Bool> {
  require old_row < records.size and last_row < records.size
  claim result

  plan = repair_by_any_rules(records, rules)
  (first, last) = (records[old_row], records[last_row])
  own = rules_in(rules, first.key)
  has_left = own.no_overlap
    and own.replaced_stay_ended
    and last.key == first.key
    and first.period.start < last.period.start
    and last.period.end <= day
  spec is_excused = is_locked_in_both(last, first) and not covers(last.locks, last.period.start - 1)

  // The old row was replaced on the last row's first day.
  if has_left and first.period.start <= day < first.period.end {
    prove is_excused or can_replace(records, last_row, old_row)
    prove first.period.has(last.period.start) and last.period.has(last.period.start)
  }

  proof_only(
    not (has_left and not is_excused and covers(plan.kept[old_row], day))
      or is_pinned(records, plan.held, old_row, day)
  )
}

// Once a plan is carried out, no day is a replaced one unless that plan had it locked or held. So
// what's left of an old row never ends the one that took over from it.
pub fn leftovers_end_nobody(records: [Record<Text>], rules: Map<Text, Rules>) -> ProofOnly<Bool> {
  claim result

  leaves_no_day_to_replace(records, key => rules_in(rules, key))
}

fn leaves_no_day_to_replace(
  records: [Record<Text>],
  rules_for: pure fn(Text) -> Rules,
) -> ProofOnly<Bool> {
  claim result

  plan = periods.suggest_repairs(records, rules_for)
  (repaired, pieces) = carry_out(plan, records)

  // Each forbidden overlap that's left is locked, and not just held.
  prove every at, record in records {
    every day: Int {
      if rules_for(record.key).no_overlap and shares_kept_day(plan, records, at, day) {
        record.is_locked(day)
      }
    }
  } by {
    if is_held(plan.held, at, day) { is_held_alone(records, rules_for, at, day) }
  }

  prove every i, record in repaired {
    every day: Int {
      if rules_for(record.key).no_overlap and shares_day(repaired, i, day) { record.is_locked(day) }
    }
  }

  prove every piece in pieces {
    covers(plan.kept[piece.record], piece.period.start)
      and covers(plan.kept[piece.record], piece.period.end - 1)
      and not covers(plan.kept[piece.record], piece.period.start - 1)
  }

  prove keep_their_locks(repaired, pieces, records)
  prove every i, piece in pieces {
    every day: Int {
      if is_replaced(repaired, rules_for(repaired[i].key), i, day) {
        is_pinned(records, plan.held, piece.record, day)
      }
    }
  } by {
    if not repaired[i].is_locked(day) {
      was_replaced_already(records, pieces, repaired, rules_for(repaired[i].key), i, day)
    }
  }

  rules = repaired.map(record => rules_for(record.key))
  proof_only(
    every i,
    piece in pieces {
      every day: Int {
        if is_replaced(repaired, rules[i], i, day) {
          is_pinned(records, plan.held, piece.record, day)
        }
      }
    },
  )
}

// Once the repairs are made, a second validation finds the gaps that the plan listed, and no more.
// Without locks, it finds nothing else.
pub fn only_listed_gaps_remain(
  records: [Record<Text>],
  rules: Map<Text, Rules>,
) -> ProofOnly<Bool> {
  claim result

  plan = repair_by_any_rules(records, rules)
  (repaired, _) = carry_out(plan, records)
  found = validate_by_any_rules(repaired, rules)

  prove every key: Text {
    every day: Int {
      exists_on(repaired, key, day) == plan_keeps(plan, records, key, day)
    }
  }

  // Without locks, the repaired records break neither rule that a cut can mend.
  has_locks = records.any(record => not record.locks.is_empty())
  if not has_locks {
    prove every at, record in records {
      every day: Int {
        not (rules_in(rules, record.key).no_overlap and shares_kept_day(plan, records, at, day))
      }
    }

    prove has_no_broken_reference(repaired) and has_no_forbidden_overlap(repaired, rules)
    proof finds_only_gaps(found, repaired, rules)
  }

  prove every key: Text {
    every day: Int {
      is_between_versions(repaired, key, day) == plan_leaves_gap(plan, records, key, day)
    }
  }

  proof_only(
    (has_locks or found.all(finding => finding.problem is :gap)) and every key: Text {
      every day: Int {
        shows_gap(found, key, day) == shows_gap(plan.remaining_gaps, key, day)
      }
    }
  )
}

// A second validation finds a record's reference broken, or names it in an overlap, on just the
// days that the plan listed.
pub fn only_listed_faults_remain(
  records: [Record<Text>],
  rules: Map<Text, Rules>,
) -> ProofOnly<Bool> {
  claim result

  plan = repair_by_any_rules(records, rules)
  (repaired, pieces) = carry_out(plan, records)
  found = validate_by_any_rules(repaired, rules)

  proof findings_are_exact(found, repaired, rules)
  proof faults_are_exact(plan, records, rules)
  proof exact_lists_agree(plan, records, pieces, repaired, found, rules)
  proof_only(lists_the_same_faults(plan.remaining_faults, found, pieces))
}

// `faults` names records by their original positions, and `found` by the positions of their pieces.
spec fn lists_the_same_faults(
  faults: [Finding<Text>],
  found: [Finding<Text>],
  pieces: [Piece],
) -> Bool {
  every at: Int {
    every day: Int {
      lists_overlap(faults, at, day)
          == (any i, piece in pieces { piece.record == at and lists_overlap(found, i, day) })
        and every target: Text {
          lists_break(faults, at, target, day)
            == any i, piece in pieces { piece.record == at and lists_break(found, i, target, day) }
        }
    }
  }
}

spec fn lists_break(found: [Finding<Text>], at: Int, target: Text, day: Int) -> Bool {
  any finding in found { shows_break(finding, at, target, day) }
}

spec fn lists_overlap(found: [Finding<Text>], at: Int, day: Int) -> Bool {
  any finding in found { shows_overlap(finding, at, day) }
}

// One of the periods that the record at this position keeps.
data Piece { record: Size, period: Period }

// Writes each record once for each period that it keeps, as README.md tells a user to do. Returns
// the repaired records, and the piece that each was made from.
fn carry_out(plan: Plan<Text>, records: [Record<Text>]) -> (List<Record<Text>>, List<Piece>) {
  proved require plan.kept.size == records.size and every own in plan.kept { are_apart(own) }
  claim is_carried_out(plan, records, result.1, result.0)

  pieces = pieces_of(plan.kept)
  repaired = pieces.map(piece => Record { ..records[piece.record], period: piece.period })
  proof pieces_have_the_kept_days(plan, records, pieces, repaired)
  (repaired, pieces)
}

fn pieces_of(kept: [List<Period>]) -> List<Piece> {
  proved require every own in kept { are_apart(own) }
  claim every piece in result {
    piece.record < kept.size and kept[piece.record].has(piece.period)
  }

  claim every record, own in kept {
    every period in own { result.has(Piece { record, period }) }
  }

  claim every i in 0..result.size {
    every j in 0..i { result[j] != result[i] }
  }

  var pieces = List<Piece>()
  for record, own in kept {
    invariant every piece in pieces { piece.record < record }

    pieces.append(own.map(period => Piece { record, period }))
  }

  pieces
}
