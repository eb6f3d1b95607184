// Plans large inputs whose records rely on a key that's missing each weekend, and fails if one
// takes too long or is wrong.

import periods { Period, Record, Rules }
import random
import tasks { Limits }
import ./timing { plan_within, record }

// The key that has a row for the first five days of each week.
const desk = -1

fn main() { plan_a_shuffled_ladder() }

fn plan_a_shuffled_ladder() {
  var records = weekdays(260), order = List.filled_by(2_000, n => n), rng = random.new(3)
  for week in 0..260 {
    rng.shuffle(edit order)
    for place, person in order {
      records.push(record(person, 7 * week, 7 * week + 7, [order.get(place - 1) else desk]))
    }
  }

  plan = plan_within("a shuffled ladder", records, Rules {}, Limits { cpu: :total(20s) })
  if plan.repairs.size != 520_000 { panic("got {plan.repairs.size} repairs") }
  for repair in plan.repairs {
    start = records[repair.record].period.start
    if repair.change != :trim(Period { start, end: start + 5 }) { panic("got {repair}") }
  }
}

fn weekdays(weeks: Int) -> List<Record<Text>> {
  List.filled_by(weeks, week => record(desk, 7 * week, 7 * week + 5, []))
}
