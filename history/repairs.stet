// Works out which days each record can keep, and describes the changes.

import ../calendar/period { Period }
import ./cascade { drop_unsupported_days, supported_days }
import ./precedence { drop_superseded_days }
import ./records { Record, Rules, histories_of }

// The repairs rely on each other, so they're meant to be made together.
pub data Plan<K> {
  kept: List<List<Period>>,  // What's left of each record, by its position, changed or not.
  repairs: List<Repair<K>>,  // One for each record that changes, in order.
}

pub data Repair<K> { record: Size, key: K, change: Change }

// A trim or a split holds what the record keeps.
pub type Change = trim(Period) | split(List<Period>) | remove

Repair<K: Shown> is Shown {
  fn text(self) -> Text {
    match @change {
      :trim(period) => "{@key}: trim record {@record} to run {period}"
      :split(periods) =>
        "{@key}: split record {@record} to run {periods.map(period => "{period}").join(" and ")}"
      :remove => "{@key}: remove record {@record}"
    }
  }
}

pub fn plan<K: Key + Copy>(records: [Record<K>], rules_for: pure fn(K) -> Rules) -> Plan<K> {
  var histories = histories_of(records)
  drop_unsupported_days(edit histories, records)
  var kept = records.map(record => supported_days(histories, record))

  // Overlaps come second, so that no version gives way to one that's then cut. Settling them costs
  // a key none of its days, so it can't break a reference.
  for key, history in histories {
    if rules_for(key).no_overlap { drop_superseded_days(edit kept, records, history) }
  }

  var repairs = List<Repair<K>>()
  for at, record in records {
    change = change_from(record.period, kept[at].periods) else continue
    repairs.push(Repair { record: at, key: record.key, change })
  }

  Plan { kept: kept.map(days => days.periods), repairs }
}

fn change_from(original: Period, kept: [Period]) -> Change? {
  match kept {
    [] => :remove
    [period] => if period == original { none } else { :trim(period) }
    else => :split(kept)
  }
}
