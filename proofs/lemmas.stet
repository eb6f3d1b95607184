// The lemmas that proved.stet uses.

part of proved

spec fn has_no_broken_reference(records: [Record<Text>]) -> Bool {
  every record in records {
    every target in record.references {
      every day: Int {
        if record.period.has(day) { exists_on(records, target, day) }
      }
    }
  }
}

spec fn has_no_forbidden_overlap(records: [Record<Text>], rules: Map<Text, Rules>) -> Bool {
  every at, record in records {
    every day: Int {
      not (rules_in(rules, record.key).no_overlap and shares_day(records, at, day))
    }
  }
}

// The record at this position and another version of its key both keep that day.
spec fn shares_kept_day(plan: Plan<Text>, records: [Record<Text>], at: Int, day: Int) -> Bool {
  plan.kept.size == records.size
    and 0 <= at < records.size
    and covers(plan.kept[at], day)
    and any other, rival in records {
      other != at and rival.key == records[at].key and covers(plan.kept[other], day)
    }
}

// Any other finding would be false on its first day.
proof fn finds_only_gaps(found: [Finding<Text>], records: [Record<Text>], rules: Map<Text, Rules>) {
  require has_no_broken_reference(records) and has_no_forbidden_overlap(records, rules)
  require every finding in found {
    is_real(finding, records) and is_forbidden(finding, rules_in(rules, finding.key))
  }

  claim every finding in found { finding.problem is :gap } by {
    prove finding.period.has(finding.period.start)
  }
}

// A first repair would have to change its record.
proof fn has_no_repairs(plan: Plan<Text>, records: [Record<Text>]) {
  require plan.kept.size == records.size
    and every at, record in records { plan.kept[at] == [record.period] }
  require every repair in plan.repairs {
    repair.record < records.size and plan.kept[repair.record] != [records[repair.record].period]
  }

  claim plan.repairs.is_empty()
}

// Any fault would be false on its first day too.
proof fn leaves_no_fault(plan: Plan<Text>, records: [Record<Text>], rules: Map<Text, Rules>) {
  require has_no_broken_reference(records) and has_no_forbidden_overlap(records, rules)
  require plan.kept.size == records.size
    and every at, record in records { plan.kept[at] == [record.period] }
  require every fault in plan.remaining_faults {
    is_forbidden(fault, rules_in(rules, fault.key)) and plan_leaves_fault(plan, records, fault)
  }

  claim plan.remaining_faults.is_empty()

  if plan.remaining_faults.first() is some(fault) { prove fault.period.has(fault.period.start) }
}

spec fn has_no_replaced_day(records: [Record<Text>], rules: Map<Text, Rules>) -> Bool {
  every at, record in records {
    every day: Int {
      not is_replaced(records, rules_in(rules, record.key), at, day)
    }
  }
}

proof fn replaces_nothing(records: [Record<Text>], rules: Map<Text, Rules>) {
  require has_no_forbidden_overlap(records, rules)
  claim has_no_replaced_day(records, rules)
}

spec fn has_no_overlap(records: [Record<Text>]) -> Bool {
  every at in 0..records.size {
    every day: Int { not shares_day(records, at, day) }
  }
}

// With no overlaps, nothing is replaced or outranked, whatever the rules.
proof fn same_days_can_be_held(
  records: [Record<Text>],
  rules_for: pure fn(Text) -> Rules,
  other_rules_for: pure fn(Text) -> Rules,
  day: Int,
) {
  require has_no_overlap(records)
  claim every at in 0..records.size {
    every rules: Rules { not is_replaced(records, rules, at, day) }
  }

  claim every at in 0..records.size {
    can_be_held(records, rules_for, at, day) == can_be_held(records, other_rules_for, at, day)
  }
}

// With no overlaps, a key has just one version that could keep a day.
proof fn same_versions_keep(
  plan: Plan<Text>,
  other: Plan<Text>,
  records: [Record<Text>],
  day: Int,
) {
  require has_no_overlap(records) and plan.kept.size == other.kept.size == records.size
  require every at, record in records {
    if covers(plan.kept[at], day) or covers(other.kept[at], day) { record.period.has(day) }
  }

  require every key: Text {
    if plan_keeps(plan, records, key, day) { plan_keeps(other, records, key, day) }
  }

  claim every at in 0..records.size {
    if covers(plan.kept[at], day) { covers(other.kept[at], day) }
  } by {
    prove if covers(plan.kept[at], day) { plan_keeps(plan, records, records[at].key, day) }
  }
}

// If nothing is broken or replaced, all the keys that exist on a day can exist together.
proof fn is_in_a_group(
  records: [Record<Text>],
  rules: Map<Text, Rules>,
  held: [Hold<Text>],
  key: Text,
  day: Int,
) {
  require has_no_broken_reference(records) and has_no_replaced_day(records, rules)
  require exists_on(records, key, day)
  claim any keys: List<Text> {
    keys.has(key) and can_exist_with_holds(records, own => rules_in(rules, own), held, keys, day)
  }

  existing = records.filter(record => record.period.has(day)).map(record => record.key)
  prove every own: Text { existing.has(own) == exists_on(records, own, day) }
  prove existing.has(key)
    and can_exist_with_holds(records, own => rules_in(rules, own), held, existing, day)
}

// The repaired records have just the days and the overlaps that the plan keeps.
spec fn is_carried_out(
  plan: Plan<Text>,
  records: [Record<Text>],
  pieces: [Piece],
  repaired: [Record<Text>],
) -> Bool {
  plan.kept.size == records.size
    and are_copies(repaired, pieces, records)
    and (every at in 0..records.size {
      every day: Int {
        covers(plan.kept[at], day)
          == any piece in pieces { piece.record == at and piece.period.has(day) }
      }
    })
    and (every key: Text {
      every day: Int {
        exists_on(repaired, key, day) == plan_keeps(plan, records, key, day)
      }
    })
    and every i, piece in pieces {
      every day: Int {
        shares_day(repaired, i, day)
          == (piece.period.has(day) and shares_kept_day(plan, records, piece.record, day))
      }
    }
}

spec fn are_copies(repaired: [Record<Text>], pieces: [Piece], records: [Record<Text>]) -> Bool {
  repaired.size == pieces.size and every i, piece in pieces {
    piece.record < records.size
      and repaired[i].period == piece.period
      and repaired[i].key == records[piece.record].key
      and identical(repaired[i].references, records[piece.record].references)
  }
}

proof fn pieces_have_the_kept_days(
  plan: Plan<Text>,
  records: [Record<Text>],
  pieces: [Piece],
  repaired: [Record<Text>],
) {
  require plan.kept.size == records.size and are_copies(repaired, pieces, records)
  require every piece in pieces { plan.kept[piece.record].has(piece.period) }
  require every record, own in plan.kept {
    are_apart(own) and every period in own { pieces.has(Piece { record, period }) }
  }

  require every i in 0..pieces.size {
    every j in 0..i { pieces[j] != pieces[i] }
  }

  claim is_carried_out(plan, records, pieces, repaired)

  // Two pieces that share a day are of different records.
  prove every i, piece in pieces {
    every j, other in pieces {
      if i != j and piece.record == other.record {
        piece.period.end < other.period.start or other.period.end < piece.period.start
      }
    }
  }
}

// The findings have a broken reference or a forbidden overlap just where the records do.
spec fn are_exact_findings(
  found: [Finding<Text>],
  records: [Record<Text>],
  rules: Map<Text, Rules>,
) -> Bool {
  every at, record in records {
    every day: Int {
      lists_overlap(found, at, day)
          == (rules_in(rules, record.key).no_overlap and shares_day(records, at, day))
        and every target: Text {
          lists_break(found, at, target, day)
            == (record.period.has(day)
              and record.references.has(target)
              and not exists_on(records, target, day))
        }
    }
  }
}

proof fn findings_are_exact(
  found: [Finding<Text>],
  records: [Record<Text>],
  rules: Map<Text, Rules>,
) {
  require every finding in found {
    is_real(finding, records) and is_forbidden(finding, rules_in(rules, finding.key))
  }

  require every at, record in records {
    shows_every_break(found, records, at)
      and shows_all_forbidden(found, records, record.key, rules_in(rules, record.key))
  }

  claim are_exact_findings(found, records, rules)
}

// The plan lists a broken reference or a forbidden overlap just where it keeps one.
spec fn has_exact_faults(
  plan: Plan<Text>,
  records: [Record<Text>],
  rules: Map<Text, Rules>,
) -> Bool {
  plan.kept.size == records.size and every at: Int {
    every day: Int {
      lists_overlap(plan.remaining_faults, at, day)
          == (0 <= at < records.size
            and rules_in(rules, records[at].key).no_overlap
            and shares_kept_day(plan, records, at, day))
        and every target: Text {
          lists_break(plan.remaining_faults, at, target, day)
            == (0 <= at < records.size
              and covers(plan.kept[at], day)
              and records[at].references.has(target)
              and not plan_keeps(plan, records, target, day))
        }
    }
  }
}

proof fn faults_are_exact(plan: Plan<Text>, records: [Record<Text>], rules: Map<Text, Rules>) {
  require plan.kept.size == records.size and every fault in plan.remaining_faults {
    is_forbidden(fault, rules_in(rules, fault.key)) and plan_leaves_fault(plan, records, fault)
  }

  require every at, record in records {
    every day: Int {
      if rules_in(rules, record.key).no_overlap and shares_kept_day(plan, records, at, day) {
        lists_overlap(plan.remaining_faults, at, day)
      }
    }
  }

  require every at, record in records {
    every target in record.references {
      every day: Int {
        if covers(plan.kept[at], day) and not plan_keeps(plan, records, target, day) {
          lists_break(plan.remaining_faults, at, target, day)
        }
      }
    }
  }

  claim has_exact_faults(plan, records, rules)
}

proof fn exact_lists_agree(
  plan: Plan<Text>,
  records: [Record<Text>],
  pieces: [Piece],
  repaired: [Record<Text>],
  found: [Finding<Text>],
  rules: Map<Text, Rules>,
) {
  require is_carried_out(plan, records, pieces, repaired)
  require are_exact_findings(found, repaired, rules) and has_exact_faults(plan, records, rules)
  claim lists_the_same_faults(plan.remaining_faults, found, pieces)
}

// A key with a locked version isn't at risk, and of two versions, one outranks the other.
proof fn is_held_alone(
  records: [Record<Text>],
  rules_for: pure fn(Text) -> Rules,
  at: Int,
  day: Int,
) {
  require can_be_held(records, rules_for, at, day) and rules_for(records[at].key).no_overlap
  claim every other, rival in records {
    if other != at and rival.key == records[at].key {
      not rival.is_locked(day) and not can_be_held(records, rules_for, other, day)
    }
  }

  alone = records[at..at + 1].map(record => record.key)
  prove alone.has(records[at].key) and not can_exist_together(records, rules_for, alone, day)
}

// Each repaired record is part of its original, with the same locks, and doesn't start just after
// one of its original's locked days.
spec fn keep_their_locks(
  repaired: [Record<Text>],
  pieces: [Piece],
  records: [Record<Text>],
) -> Bool {
  are_copies(repaired, pieces, records) and every i, piece in pieces {
    identical(repaired[i].locks, records[piece.record].locks)
      and piece.period.is_within(records[piece.record].period)
      and not records[piece.record].is_locked(piece.period.start - 1)
  }
}

// If a key's only overlaps are locked, a piece that ends another lies within its locked days. So it
// starts just after a day of its own locks, where its original did, and that ended the other too.
proof fn was_replaced_already(
  records: [Record<Text>],
  pieces: [Piece],
  repaired: [Record<Text>],
  rules: Rules,
  i: Int,
  day: Int,
) {
  require keep_their_locks(repaired, pieces, records)
  require is_replaced(repaired, rules, i, day) and not repaired[i].is_locked(day)
  require every j, rival in repaired {
    every shared_day: Int {
      if rival.key == repaired[i].key and shares_day(repaired, j, shared_day) {
        rival.is_locked(shared_day)
      }
    }
  }

  claim is_replaced(records, rules, pieces[i].record, day)
}
