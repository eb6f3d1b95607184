// Compares the findings with what a look at each single day shows.

import periods { Finding, Problem, Record, Rules, validate }
import ../calendar/helpers { has_day, small_day_count }
import ./worlds { Name, World, versions_on }

test "the findings are exact in generated worlds" (world: World) { expect_exact_findings(world) }

test "the findings are exact in random worlds" {
  for seed in 0..2_000 { expect_exact_findings(World.random(u64(seed))) }
}

test "validation ignores locks" {
  for seed in 0..500 {
    (plain, locked) = (World.random(u64(seed)), World.random_with_locks(u64(seed)))
    expect validate(locked.records(), key => locked.rules_for(key))
      == validate(plain.records(), key => plain.rules_for(key))
  }
}

test "validation ignores whether replaced versions stay ended" {
  for seed in 0..500 {
    plain = World.random(u64(seed))
    ending = plain.ending_replaced(u64(seed))
    expect validate(ending.records(), key => ending.rules_for(key))
      == validate(plain.records(), key => plain.rules_for(key))
  }
}

fn expect_exact_findings(world: World) {
  records = world.records()
  found = validate(records, key => world.rules_for(key))
  for key in Name.all {
    for day in 0..small_day_count {
      problems = found
        .filter(finding => finding.key == key and has_day(finding.period, day))
        .map(finding => finding.problem)

      rules = world.rules_for(key)
      versions = versions_on(records, key, day)
      expect overlapping(problems)
        == if rules.no_overlap and versions.size > 1 { versions } else { [] }
      expect problems.filter(problem => problem is not :overlap(_, _))
        == other_problems(records, rules, key, day)
    }
  }

  expect not found.any(first => found.any(second => continues(first, second)))
  expect_each_pair_once(found, records)
}

// An overlap names first the record that starts first, or else the one that's listed first.
fn expect_each_pair_once(found: [Finding<Name>], records: [Record<Name>]) {
  for finding in found {
    :overlap(earlier, later) = finding.problem else continue
    expect (records[earlier].period.start, earlier) < (records[later].period.start, later)
    expect found.count(other => other.problem == finding.problem) == 1
  }
}

// The records that these problems name as overlapping.
fn overlapping(problems: [Problem<Name>]) -> List<Int> {
  var named = Set<Int>()
  for problem in problems {
    if problem is :overlap(earlier, later) { named.extend([earlier, later]) }
  }

  named.keys().sorted()
}

fn other_problems(
  records: [Record<Name>],
  rules: Rules,
  key: Name,
  day: Int,
) -> List<Problem<Name>> {
  var problems = List<Problem<Name>>()
  exists = List.filled_by(small_day_count, other => versions_on(records, key, other).size > 0)
  if rules.continuous and not exists[day] and exists[..day].has(true) and exists[day..].has(true) {
    problems.push(:gap)
  }

  for at in versions_on(records, key, day) {
    for target in records[at].references {
      if not records.any(record => record.key == target) {
        problems.push(:unknown_target(at, target))
      } else if versions_on(records, target, day).is_empty() {
        problems.push(:uncovered(at, target))
      }
    }
  }

  problems
}

// Whether one stretch of a problem was reported in two pieces.
fn continues(first: Finding<Name>, second: Finding<Name>) -> Bool {
  first.key == second.key
    and first.problem == second.problem
    and first.period.end == second.period.start
}
