// Plans large inputs whose records rely on a key that's missing each weekend, and fails if one
// takes too much time or memory, or is wrong.

import periods { Finding, Hold, Period, Record, Rules, suggest_repairs }
import random
import tasks { Limits }
import ./timing { record, run_within, strict_and_ended }

// The key that has a row for the first five days of each week.
const desk = -1

type Reordering = ten_swaps | shuffle

// Each person's rows for a week: one, one that's never closed, or two with different targets.
type Rows = closed | never_closed | doubled

data Ladder {
  people: Int,
  weeks: Int,
  reordering: Reordering = :shuffle,
  rows: Rows = :closed,
  is_held: Bool = false,  // Each week, a locked record refers to the last person.
}

// What else there is for each member of staff. None of it holds them on any day.
type Extra =
  | nothing
  | closed_year
  | unlocked_pay
  | locked_paydays  // One is in the first week, and one in the last.
  | rota_turn       // A wholly locked record refers to the rota, which refers to them for a day.

fn main() {
  plan_staff(300_001, :nothing)
  for extra in Extra.all { plan_staff(50_000, extra) }

  plan_ladder(Ladder { people: 2_000, weeks: 260 }, 20s)
  for reordering in Reordering.all {
    for rows in Rows.all {
      for is_held in [false, true] {
        plan_ladder(Ladder { people: 300, weeks: 500, reordering, rows, is_held }, 8s)
      }
    }
  }
}

// Each of the people's rows keeps five days, or seven if it's held.
fn plan_ladder(ladder: Ladder, limit: Duration) {
  var records = List<Record<Text>>(), others = weekdays(ladder.weeks)
  var order = List.filled_by(ladder.people, n => n), rng = random.new(3)
  for start in 0..7 * ladder.weeks by 7 {
    match ladder.reordering {
      :ten_swaps => for _ in 0..10 { order.swap(rng.below(order.size), rng.below(order.size)) }
      :shuffle => rng.shuffle(edit order)
    }

    end = if ladder.rows is :never_closed { 7 * ladder.weeks } else { start + 7 }
    for place, person in order {
      records.push(record(person, start, end, [order.get(place - 1) else desk]))
      if ladder.rows is :doubled {
        records.push(record(person, start, end, [order.get(place - 2) else desk]))
      }
    }

    if ladder.is_held {
      others.push(locked(record(ladder.people, start, start + 7, order.last_items(1))))
    }
  }

  rules = if ladder.rows is :never_closed { strict_and_ended } else { Rules {} }
  all = records + others
  limits = Limits { cpu: :total(limit) }
  plan = run_within("{ladder}", limits, () => suggest_repairs(all, _ => rules))
  for at, own in records {
    kept = Period { ..own.period, end: own.period.start + if ladder.is_held { 7 } else { 5 } }
    if plan.kept[at] != [kept] { panic("record {at} keeps {plan.kept[at]}") }
  }
}

// One person is wholly locked, so their department is held each weekend, and nobody loses a day.
fn plan_staff(people: Int, extra: Extra) {
  (weeks, department, rota, contract) = (520, -2, -3, -4)
  var records = weekdays(weeks) + [record(department, 0, 7 * weeks, [desk])]
  for person in 0..people {
    own = record(person, 0, 7 * weeks, [department])
    records.push(if person == 0 { locked(own) } else { own })
    pay = people + person
    match extra {
      :nothing => {}
      :closed_year => records[records.size - 1].locks.push(Period { start: 0, end: 365 })
      :unlocked_pay => records.push(record(pay, 0, 7 * weeks, [person]))
      :locked_paydays => for day in [4, 7 * weeks - 3] {
        records.push(locked(record(pay, day, day + 1, [person])))
      }
      :rota_turn => {
        day = 7 * (person % weeks)
        records.push(record(rota, day, day + 1, [person]))
      }
    }
  }

  if extra is :rota_turn {
    records.append([record(rota, 0, 7 * weeks, []), locked(record(contract, 0, 7 * weeks, [rota]))])
  }

  limits = Limits { cpu: :total(10s), memory: 2_000 * records.size }
  plan =
    run_within("{people} staff with {extra}", limits, () => suggest_repairs(records, _ => Rules {}))
  weekends = List.filled_by(weeks, week => Period { start: 7 * week + 5, end: 7 * week + 7 })
  (key, target) = (records[weeks].key, records[0].key)
  holds = weekends.map(period => Hold { record: weeks, key, period })
  faults = weekends.map(period => Finding { key, period, problem: :uncovered(weeks, target) })
  if not plan.repairs.is_empty() or plan.held != holds or plan.remaining_faults != faults {
    panic("the staff's plan is wrong")
  }
}

fn locked(own: Record<Text>) -> Record<Text> { Record { ..own, locks: [own.period] } }

fn weekdays(weeks: Int) -> List<Record<Text>> {
  List.filled_by(weeks, week => record(desk, 7 * week, 7 * week + 5, []))
}
