// Describes each record's change, and explains its cuts, once it's known which days it keeps.

import ../calendar/days { Days }
import ../calendar/period { Boundary, Period }
import ./days_by_key { DaysByKey }
import ./meaning { has_replaced_last, is_cut }
import ./plan { Change, Cut, Repair }
import ./records { Record, locked_days }
import ./replacement { replaced_parts, unreplaced_part }
import ./support { is_supported, lost_parts, supported_days }

internal fn repairs_for<K: Key + Copy>(
  records: [Record<K>],
  cutoffs: [Boundary],
  kept: [Days],
  surviving: DaysByKey<K>,
) -> List<Repair<K>> {
  from records
  proved require kept.size == records.size and cutoffs.size == records.size
  claim every repair in result {
    repair.record < records.size
      and repair.key == records[repair.record].key
      and repair.change.leaves(kept[repair.record].periods)
      and kept[repair.record].periods != [records[repair.record].period]
      and explains(
        repair.cuts,
        records[repair.record],
        cutoffs[repair.record],
        kept[repair.record],
        surviving,
      )
  }

  claim every repair in result { has_replaced_last(repair.cuts) }
  claim every i, repair in result {
    every j in 0..i { result[j].record < repair.record }
  }

  claim every at, record in records {
    kept[at].periods == [record.period] or any repair in result { repair.record == at }
  }

  var repairs = List<Repair<K>>()
  for at, record in records {
    change = change_from(record.period, kept[at].periods) else continue
    cuts = cuts_from(record, cutoffs[at], kept[at], surviving)
    repairs.push(Repair { record: at, key: record.key, change, cuts })
  }

  repairs
}

fn change_from(original: Period, kept: [Period]) -> Change? {
  match kept {
    [] => :remove
    [period] => if period == original { none } else { :trim(period) }
    else => :split(kept)
  }
}

// Each cut's reason holds of the surviving days, and each day that isn't kept is in a cut.
spec fn explains<K: Key + Copy>(
  cuts: [Cut<K>],
  record: Record<K>,
  cutoff: Boundary,
  kept: Days,
  surviving: DaysByKey<K>,
) -> Bool {
  (every cut in cuts {
    every day: Int {
      not cut.period.has(day) or match cut.reason {
        :missing_target(target) => record.period.has(day)
          and day < cutoff
          and not record.is_locked(day)
          and record.references.has(target)
          and not surviving.has(target, day)
        :superseded => is_supported(surviving, record, cutoff, day) and not kept.has(day)
        :replaced => record.period.has(day) and cutoff <= day and not record.is_locked(day)
      }
    }
  })
    and every day: Int {
      if record.period.has(day) and not kept.has(day) { is_cut(cuts, day) }
    }
}

fn cuts_from<K: Key + Copy>(
  record: Record<K>,
  cutoff: Boundary,
  kept: Days,
  surviving: DaysByKey<K>,
) -> List<Cut<K>> {
  from record
  claim explains(result, record, cutoff, kept, surviving)
  claim has_replaced_last(result)

  locked = locked_days(record)
  var cuts = match unreplaced_part(record.period, cutoff) {
    some(unreplaced) => cuts_for_targets(record.references, unreplaced, locked, surviving)
    none => List<Cut<K>>()
  }

  superseded = supported_days(surviving, record, cutoff).without(kept)
  cuts.append(superseded.periods.map(period => Cut { period, reason: :superseded }))
  replaced = replaced_parts(record.period, cutoff, locked)
  cuts.append(replaced.map(period => Cut { period, reason: :replaced }))
  cuts
}

// The cuts for the days of a period that aren't locked, and that one of these targets lacks.
fn cuts_for_targets<K: Key + Copy>(
  targets: [K],
  period: Period,
  locked: Days,
  surviving: DaysByKey<K>,
) -> List<Cut<K>> {
  from targets
  claim every cut in result {
    cut.reason is :missing_target(target) and targets.has(target) and every day: Int {
      if cut.period.has(day) {
        period.has(day) and not locked.has(day) and not surviving.has(target, day)
      }
    }
  }

  claim every target in targets {
    every day: Int {
      if period.has(day) and not locked.has(day) and not surviving.has(target, day) {
        is_cut(result, day)
      }
    }
  }

  var cuts = List<Cut<K>>()
  for target in targets {
    missing = lost_parts(surviving, target, period, locked)
    for part in missing {
      cuts.push(Cut { period: part, reason: :missing_target(target) })
    }
  }

  cuts
}
