// Compares the plans with the best that can be done on each single day, and then carries them out.

import periods { Finding, Period, Plan, Problem, Reason, Record, Rules, suggest_repairs, validate }
import ../calendar/helpers { count_on, has_day, small_day_count }
import ./worlds { Name, World, versions_on }

test "the plan is right in generated worlds" (world: World) { expect_right_plan(world) }

test "the plan is right in random worlds" {
  for seed in 0..2_000 { expect_right_plan(World.random(u64(seed))) }
}

test "the plan is right in random worlds with locks" {
  for seed in 0..2_000 { expect_right_plan(World.random_with_locks(u64(seed))) }
}

test "the plan is right in random worlds whose replaced versions stay ended" {
  for seed in 0..2_000 {
    expect_right_plan(World.random(u64(seed)).ending_replaced(u64(seed)))
  }
}

test "the plan is right in random worlds with locks, whose replaced versions stay ended" {
  for seed in 0..2_000 {
    expect_right_plan(World.random_with_locks(u64(seed)).ending_replaced(u64(seed)))
  }
}

test "the plan is right in random worlds that have a closed period" {
  for seed in 0..2_000 {
    world = World.random_with_locks(u64(seed)).ending_replaced(u64(seed))
    expect_right_plan(world.with_closed_period(u64(seed)))
  }
}

test "if no versions overlap, it makes no difference that replaced ones stay ended" {
  for seed in 0..2_000 {
    plain = World.random_with_locks(u64(seed))
    ending = plain.ending_replaced(u64(seed))
    var records = List<Record<Name>>()
    for record in plain.records() {
      rivals = records.filter(other => other.key == record.key)
      if rivals.all(rival => rival.period.overlap(record.period) is none) { records.push(record) }
    }

    expect suggest_repairs(records, key => ending.rules_for(key))
      == suggest_repairs(records, key => plain.rules_for(key))
  }
}

fn expect_right_plan(world: World) {
  plan = suggest_repairs(world.records(), key => world.rules_for(key))
  for day in 0..small_day_count { expect_best_outcome(world, plan, day) }
  expect_consistent_afterward(world, plan)
  expect_no_reference_broken(world.records(), plan)

  // The holds are whole stretches, by record and then by date.
  for at in 1..plan.held.size {
    (before, after) = (plan.held[at - 1], plan.held[at])
    expect (before.record, before.period.end) < (after.record, after.period.start)
  }

  // Replaced days come last among a repair's cuts, in whole stretches.
  for repair in plan.repairs {
    for at in 1..repair.cuts.size {
      (before, after) = (repair.cuts[at - 1], repair.cuts[at])
      if before.reason is :replaced {
        expect after.reason is :replaced and before.period.end < after.period.start
      }
    }
  }
}

fn expect_best_outcome(world: World, plan: Plan<Name>, day: Int) {
  records = world.records()
  is_locked = records.map(record => has_day(record.period, day) and count_on(record.locks, day) > 0)
  is_replaced = replaced_on(world, day)
  held = held_on(world, is_locked, is_replaced, day)
  expect plan.held
      .filter(hold => has_day(hold.period, day))
      .map(hold => (Int(hold.record), hold.key))
    == held.map(at => (at, records[at].key))

  is_spared = List.filled_by(records.size, at => is_locked[at] or held.has(at))
  for fault in plan.remaining_faults {
    expect not has_day(fault.period, day) or match fault.problem {
      :overlap(earlier, later) => is_spared[earlier] and is_spared[later]
      :uncovered(at, _) | :unknown_target(at, _) => is_spared[at]
      :gap => false
    }
  }

  alive = keys_that_can_exist(records, is_spared, is_replaced, day)
  for at, record in records {
    is_claimed = has_day(record.period, day)
    may_lose = is_claimed and not is_spared[at]
    var reasons = List<Reason<Name>>()
    if may_lose and is_replaced[at] {
      reasons.push(:replaced)
    } else if may_lose {
      for target in record.references {
        if not alive.has(target) { reasons.push(:missing_target(target)) }
      }
    }

    if may_lose and reasons.is_empty() and world.rules_for(record.key).no_overlap {
      rivals = versions_on(records, record.key, day)
      able =
        rivals.filter(rival => not is_replaced[rival] and refers_only_to(records[rival], alive))
      winner = preferred(records, able)
      if winner != at or rivals.any(rival => is_spared[rival]) { reasons.push(:superseded) }
    }

    cuts = plan.repairs.filter(repair => repair.record == at).flat_map(repair => repair.cuts)
    expect cuts.filter(cut => has_day(cut.period, day)).map(cut => cut.reason) == reasons
    expect count_on(plan.kept[at], day) == if is_claimed and reasons.is_empty() { 1 } else { 0 }
  }
}

// For each record, whether it has shared that day or an earlier one with a preferred version, where
// that ends it.
fn replaced_on(world: World, day: Int) -> List<Bool> {
  records = world.records()
  var is_replaced = List.filled(records.size, false)
  for key in Name.all {
    rules = world.rules_for(key)
    if not (rules.no_overlap and rules.replaced_stay_ended) { continue }
    for shared_day in 0..=day {
      versions = versions_on(records, key, shared_day)
      for at in versions {
        for rival in versions {
          if preferred(records, [at, rival]) != at and not is_excused(records[rival], records[at]) {
            is_replaced[at] = true
          }
        }
      }
    }
  }

  is_replaced
}

// Whether this version, though it's preferred, doesn't replace the other.
fn is_excused(version: Record<Name>, other: Record<Name>) -> Bool {
  days = List.filled_by(small_day_count, day => day).filter(day => has_day(version.period, day))
  days.all(day => count_on(version.locks, day) > 0 and count_on(other.locks, day) > 0)
    and (version.period.start == other.period.start
      or count_on(version.locks, version.period.start - 1) == 0)
}

// The positions of the records that are held on that day, in order.
fn held_on(world: World, is_locked: [Bool], is_replaced: [Bool], day: Int) -> List<Int> {
  records = world.records()
  safe = keys_that_can_exist(records, is_locked, is_replaced, day)
  var held = Set<Int>()
  for _depth in 0..Name.all.size {
    for at, record in records {
      if not is_locked[at] and not held.has(at) { continue }
      for target in record.references {
        versions = versions_on(records, target, day)
        if versions.is_empty() or safe.has(target) { continue }
        held.extend(
          if world.rules_for(target).no_overlap { [preferred(records, versions)] } else { versions }
        )
      }
    }
  }

  held.keys().sorted()
}

fn preferred(records: [Record<Name>], versions: [Int]) -> Int {
  versions.sorted_by(at => (-records[at].period.start, records[at].period.end, -at))[0]
}

// Tries every group of keys, to find those that could exist on that day with no help from outside.
fn keys_that_can_exist(
  records: [Record<Name>],
  is_spared: [Bool],
  is_replaced: [Bool],
  day: Int,
) -> List<Name> {
  var alive = List<Name>()
  for members in 0..1 << Name.all.size {
    group = Name.all.filter(key => ((members >> Int(key)) & 1) == 1)
    is_closed = group.all(key => {
      versions_on(records, key, day)
        .any(at => is_spared[at] or (not is_replaced[at] and refers_only_to(records[at], group)))
    })

    if is_closed { alive.append(group) }
  }

  alive
}

fn refers_only_to(record: Record<Name>, keys: [Name]) -> Bool {
  record.references.all(target => keys.has(target))
}

fn expect_no_reference_broken(records: [Record<Name>], plan: Plan<Name>) {
  for at, record in records {
    for target in record.references {
      for day in 0..small_day_count {
        versions = versions_on(records, target, day)
        if count_on(plan.kept[at], day) == 0 or versions.is_empty() { continue }
        expect versions.any(version => count_on(plan.kept[version], day) > 0)
      }
    }
  }
}

fn expect_consistent_afterward(world: World, plan: Plan<Name>) {
  var repaired = List<Record<Name>>(), origins = List<Size>()
  for at, record in world.records() {
    periods: List<Period> = match plan.repairs.first_where(repair => repair.record == at)?.change {
      none => [record.period]
      some(:trim(period)) => [period]
      some(:split(parts)) => parts
      some(:remove) => []
    }

    expect periods == plan.kept[at]
    for period in periods { repaired.push(Record { ..record, period }) }
    origins.grow_by(periods.size, at)
  }

  found = validate(repaired, key => world.rules_for(key))
  gaps = found.filter(finding => finding.problem is :gap)
  expect Set.of(gaps) == Set.of(plan.remaining_gaps) and gaps.size == plan.remaining_gaps.size
  if repaired.all(record => record.locks.is_empty()) { expect found == gaps }
  faults = found.filter(finding => finding.problem is not :gap)
  expect plan.remaining_faults
    == faults.map(fault => Finding { ..fault, problem: renumbered(fault.problem, origins) })
  expect_no_second_repairs(world, plan, repaired)
}

// A held day may no longer be a replaced one, so a faulty version that was held with it may now go.
// See replaced_locks.tests.
fn expect_no_second_repairs(world: World, plan: Plan<Name>, repaired: [Record<Name>]) {
  again = suggest_repairs(repaired, key => world.rules_for(key))
  for cut in again.repairs.flat_map(repair => repair.cuts) {
    for day in 0..small_day_count {
      if not has_day(cut.period, day) { continue }
      is_replaced = replaced_on(world, day)
      held = plan.held.filter(hold => has_day(hold.period, day) and is_replaced[hold.record])
      expect held.size > 0 and plan.remaining_faults.any(fault => match fault.problem {
        :overlap(earlier, later) =>
          held.size > 1 and held.any(hold => hold.record == earlier or hold.record == later)
        else => has_day(fault.period, day)
      })
    }
  }
}

fn renumbered(problem: Problem<Name>, origins: [Size]) -> Problem<Name> {
  match problem {
    :overlap(earlier, later) => :overlap(origins[earlier], origins[later])
    :gap => :gap
    :uncovered(at, target) => :uncovered(origins[at], target)
    :unknown_target(at, target) => :unknown_target(origins[at], target)
  }
}
