# periods

A Stet package that checks dated records for overlaps, gaps and references that outlive their
targets. It returns the exact offending periods, and suggests trims and splits that mend them.

Add it to your program with `stet add PATH/TO/THIS/FOLDER local/periods`.

```stet
import local/periods { Notation, Record, Rules }

type Id = department(Text) | assignment(Int)

table rules_for(id: Id) -> Rules {
  :department(_) => Rules { continuous: true, no_overlap: true }
  :assignment(_) => Rules { no_overlap: true }
}

fn main() {
  dates = Notation { end_style: :inclusive }
  sales = Id.department("Sales")
  records: List<Record<Id>> = [
    Record { key: sales, period: dates.parse("", "2026-06-30") },
    Record {
      key: :assignment(7),
      period: dates.parse("2026-01-01", "2026-12-31"),
      references: [sales],
    },
  ]

  for finding in periods.validate(records, rules_for) { Console.print("{finding}") }

  plan = periods.suggest_repairs(records, rules_for)
  for repair in plan.repairs { Console.print("{repair}") }
  for gap in plan.remaining_gaps { Console.print("not repaired: {gap}") }
}
```
```text
assignment(7): record 1 refers to department("Sales"), which doesn't exist from 2026-07-01 through 2026-12-31
assignment(7): trim record 1 to run from 2026-01-01 through 2026-06-30
```
demo/main.stet is a longer example, which `stet build demo/main.stet -o tmp/demo` builds.

## Periods
A `Period` is one or more whole days. Two are equal if they have the same days, however they were
written.

| To make one from | Call |
|-|-|
| Its first and last days | `Period.inclusive(first, last)` |
| Its first day, and the day after its last | `Period.exclusive(first, until)` |
| Dates that may be placeholders for "open" | `notation.period(start, end)` |
| The same, as YYYY-MM-DD text | `notation.parse(start, end)` |

A side that's `none` or blank is open. A `Notation` says whether a source's ends are `:inclusive` or
`:exclusive`, and which dates it writes for an `open_start` and an `open_end` (9999-12-31 unless you
say). These calls fail on a date that can't be read, and on a period that's empty or backward.

`first_day()`, `last_day()` and `day_after()` give the dates back, or none for an open side. There
are also `contains(date)` and `overlap(other)`.

A source can't write a real date that's the same as its placeholder for that side. If your data may
have dates on or beside a placeholder, check that `notation.period(start, end)` gives a repaired
period back before you save its dates.

## Findings
Records with the same key are the versions in that key's history. A key is any value that a Map
could use, such as a text or your own variant. Results name a record by its position in your list,
from 0, so keep the rest of your data in a list of your own.

`validate(records, rules_for)` returns a list that's empty if all is well. Each finding has a `key`,
a `period` and a `problem`:

| Problem | On every day of the period | Checked |
|-|-|-|
| `:overlap(earlier, later)` | both of these records are valid | if `no_overlap` |
| `:gap` | no version is valid, though one was before and one is later | if `continuous` |
| `:uncovered(record, target)` | the record is valid, and no version of its target is | always |
| `:unknown_target(record, target)` | the same, for a target with no versions at all | always |

Where three or more versions share a day, the findings name each of them, but not every pair.

## Repairs
`suggest_repairs(records, rules_for)` changes nothing, and returns a plan:

- `repairs` has a `:trim(period)`, a `:split(periods)` or a `:remove` as the `change` for each record
  that needs one. Its `cuts` say which days go, and why. Make them together: trimming a department
  may mean trimming assignments that had no finding of their own.
- `kept[i]` is the periods left to record `i`. To carry out the plan, write your row `i` once for
  each of them.
- `remaining_gaps` is what will still be wrong. No cut can fill a gap, and a cut may open one.

Broken references are cut first. Then, where overlaps are forbidden, a day that several versions
still have goes to the one whose original period starts last, then to the shortest, and then to the
one listed last. A mistyped or unloaded target gets its records removed, so look at any
`:unknown_target` before you carry out a plan.

A million records in the shapes of test/large.stet took under 1 s to validate, and under 3 s to plan.

## What's proved
- `Period.inclusive` and `Period.exclusive` give exactly the days that their dates describe.
- Periods that merely touch never count as overlapping.
- Each finding is true on every day of its period, and is of a rule that applies. So a reference
  that adjoining versions cover together is never reported.
- Every day that breaks a rule is in a finding.
- No trim or split extends a record into time that it didn't claim.
- After the repairs, no reference is broken and no forbidden overlap is left.
- No key loses a day that it could have kept without a broken reference.

The proofs cover calls that return, with keys of Text and any choice of rules, and with the demo's
keys and rules. The claims are in periods.stet and calendar/period.stet.

## What's only tested
Models that go day by day check `remaining_gaps`, `cuts`, which of a key's versions keep a day,
whether a target is called unknown, and that no finding is reported in pieces. Examples check
`Notation`, the dates that a period gives back, the order of results and their wording. That the
calls finish, and don't panic, is only tested too.
