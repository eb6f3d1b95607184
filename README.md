# periods

This Stet package checks dated records, such as departments and the assignments to them. It finds
overlaps, gaps and references that outlive their targets, and tells you the exact days that are
wrong. It also suggests the trims and splits that would mend them. It never changes your data, and
never extends a record into time that it didn't claim.

## Getting started
Add the package to your program with `stet add PATH/TO/THIS/FOLDER local/periods`. Then put this in
src/main.stet, and run it with `stet run`. It reads the dates of two records, says what's wrong with
them, and writes the repaired rows.

```stet
import local/periods { Notation, Record, Rules }

type Id = department(Text) | assignment(Int)

table rules_for(id: Id) -> Rules {
  :department(_) => Rules { continuous: true, no_overlap: true }
  :assignment(_) => Rules { no_overlap: true }
}

fn main() {
  notation = Notation { end_style: :inclusive }
  sales = Id.department("Sales")
  records: List<Record<Id>> = [
    Record { key: sales, period: notation.parse("", "2026-06-30") },
    Record {
      key: :assignment(7),
      period: notation.parse("2026-01-01", "2026-12-31"),
      references: [sales],
    },
  ]

  for finding in periods.validate(records, rules_for) { Console.print("{finding}") }

  plan = periods.suggest_repairs(records, rules_for)
  for repair in plan.repairs { Console.print("{repair}") }
  for gap in plan.remaining_gaps { Console.print("not repaired: {gap}") }

  // Each record becomes one row for each period that it keeps.
  var rows = List<Text>()
  for at, pieces in plan.kept {
    for period in pieces {
      (start, end) = notation.format(period)  // If this fails, nothing has been saved.
      rows.push("{records[at].key},{start},{end}")
    }
  }

  Console.print(rows.join("\n"))  // Save them here, in one file or one transaction.
}
```
```text
assignment(7): record 1 refers to department("Sales"), which doesn't exist from 2026-07-01 through 2026-12-31
assignment(7): trim record 1 to run from 2026-01-01 through 2026-06-30
department("Sales"),,2026-06-30
assignment(7),2026-01-01,2026-06-30
```

**Write all of the rows before you save any,** since the repairs rely on each other, and writing can
fail. There's a longer example in demo/main.stet, which `stet run demo/main.stet` runs.

## Reading and writing dates
A `Period` is one or more whole days. Two are equal if they have the same days, however they were
written.

| To make one from | Call |
|-|-|
| Its first and last days | `Period.inclusive(first, last)` |
| Its first day, and the day after its last | `Period.exclusive(first, until)` |
| Dates that may be placeholders for "open" | `notation.period(start, end)` |
| The same, as YYYY-MM-DD text | `notation.parse(start, end)` |

A side that's `none` or blank is open. A `Notation` says whether a source's ends are `:inclusive` or
`:exclusive`, and which dates it writes for an `open_start` and an `open_end` (9999-12-31 unless you
say). These calls fail on a date that can't be read, and on a period that's empty or backward.
`Period.exclusive` knows no placeholders, so if your source writes 9999-12-31 for "open", use a
`Notation`. An exclusive one refuses, as empty, a row that starts on its end placeholder and has an
open end, such as `9999-12-31,9999-12-31`, unless that date is its start placeholder too.

`first_day()`, `last_day()` and `day_after()` give the dates back, or none for an open side. There
are also `contains(date)` and `overlap(other)`.

To save a period, have its source's `Notation` write the `(start, end)`:

| To write it as | Call | An open side that has no placeholder is |
|-|-|-|
| Two optional dates | `notation.dates(period)` | `none` |
| Two YYYY-MM-DD texts | `notation.format(period)` | empty |

The start is the first day. The end is the last day if the notation is inclusive, and the day after
if it's exclusive. An open side is written as its placeholder. If a side isn't open, and its date
would be that side's placeholder, the source would read it as open. So the call fails with a
`PlaceholderClash`, which has the `side` (`:start` or `:end`) and the `date`. An exclusive notation
also can't write the period from its end placeholder onward, which is a clash on the end. If both
sides clash, it names the start. Nothing else is refused, and no nearby date is ever picked.

Only the placeholder itself means "open", so a date beyond it is an ordinary date. **A piece that
starts beyond the end placeholder can be written as a row that seems to end before it starts.** If
`open_end` is 2999-12-31, the period from 3000-01-02 onward is written as `3000-01-02,2999-12-31`.
The package reads that back correctly, but a database may refuse it.

## Findings
Records with the same key are the versions in that key's history. A key is any value that a Map
could use, such as a text or your own variant. Results name a record by its position in your list,
from 0, so keep the rest of your data in a list of your own. Your `rules_for` function says
which histories must be `continuous`, and which must have `no_overlap`.

`validate(records, rules_for)` returns a list that's empty if all is well. Each finding has a `key`,
a `period` and a `problem`:

| Problem | On every day of the period | Checked |
|-|-|-|
| `:overlap(earlier, later)` | both of these records are valid | if `no_overlap` |
| `:gap` | no version is valid, though one was before and one is later | if `continuous` |
| `:uncovered(record, target)` | the record is valid, and no version of its target is | always |
| `:unknown_target(record, target)` | the same, for a target with no versions at all | always |

The findings come key by key, in the order in which the keys first appear, with a key's overlaps
before its gaps. Broken references come last, record by record. In an overlap, `earlier` is the
record that starts first, or else is listed first. Where three or more versions share a day, the
findings name each of them, but not every pair. A target that a record lists twice counts as two
references, so it can give two equal findings, and two equal cuts in a repair.

## Repairs
`suggest_repairs(records, rules_for)` returns a plan, which has five lists:

- `repairs` has one repair for each record that needs it. Its `change` is `:trim(period)` or
  `:split(periods)`, or `:remove` if the record has no day to keep. Make the repairs together, since
  trimming a department may mean trimming assignments that had no finding of their own.
- `kept[i]` is the periods left to record `i`. To carry out the plan, write your row `i` once for
  each of them.
- `remaining_gaps` is the gaps that will be there. No cut can fill a gap, and a cut may open one.
- `remaining_faults` is the overlaps and broken references that will be there. It's empty unless
  you lock some days.
- `held` is the days that are kept for the sake of locked ones.

A repair's `cuts` say which days go. Each has one of these as its `reason`:

| Reason | On every day of the cut |
|-|-|
| `:missing_target(key)` | that target has no version once the repairs are made |
| `:superseded` | overlaps are forbidden, and another version of the key keeps the day |
| `:replaced` | another version has ended this one, and the key has `replaced_stay_ended` |

Broken references are cut first. Then, where overlaps are forbidden, a day that several versions
still have goes to the *preferred* one. That's the one whose original period starts last, or else
the shortest, or else the one listed last.

A mistyped or unloaded target gets the records that refer to it removed, so look at any
`:unknown_target` before you carry out a plan.

## Locks
Give a record `locks` for history that can't be changed. No repair takes those of its days that are
within any of them. Locks may be open, overlap, come in any order, or reach beyond the record or
miss it. They never give a record a day, and `validate` ignores them.

```stet
import local/periods { Notation, Record, Rules }

fn main() {
  notation = Notation { end_style: :inclusive }
  var records: List<Record<Text>> = [
    Record { key: "Sales", period: notation.parse("2020-01-01", "2025-10-31") },
    Record { key: "Ann", period: notation.parse("2025-01-01", ""), references: ["Sales"] },
    Record { key: "Pay", period: notation.parse("2026-01-01", "2026-01-31"), references: ["Ann"] },
  ]

  // To close a year, lock it on every record. With an open start, earlier years are closed too.
  closed = notation.parse("", "2025-12-31")
  for edit record in records { record.locks.push(closed) }

  // To lock a whole record, give it a lock that's open on both sides.
  records[2].locks.push(notation.parse("", ""))

  plan = periods.suggest_repairs(records, _ => Rules {})
  for repair in plan.repairs { Console.print("{repair}") }
  for hold in plan.held { Console.print("{hold}") }

  // A plan may leave something wrong even if it has no repairs.
  for finding in plan.remaining_faults + plan.remaining_gaps {
    Console.print("not repaired: {finding}")
  }
}
```
```text
Ann: trim record 1 to run from 2025-01-01 through 2026-01-31
Ann: record 1 is held from 2026-01-01 through 2026-01-31
not repaired: Ann: record 1 refers to Sales, which doesn't exist from 2025-11-01 through 2026-01-31
```

A record keeps its locked days even where a target is missing, so knock-on cuts stop there.

A plan doesn't cut away what a locked day refers to. It *holds* those days, as it holds Ann's
January for her pay. A key is *at risk* on a day if it has a version then, but the cuts would leave
it none if they spared only locked days. If a record that's locked or held on that day refers to
such a key, the key's versions are held on it, to any depth. Where its overlaps are forbidden, only
the preferred one is. Nothing else is held.

The plan treats held days as locked, so other records may rely on them. Each `Hold` in `plan.held`
has a `record`, its `key` and a `period`. They're whole stretches, by record and then by date.

Where overlaps are forbidden, a version that's locked or held on a day wins it from all that aren't.
If several are locked, they all keep it.

So locks can leave something wrong. `remaining_faults` has the overlaps and broken references that
validating the repaired records would find, in that order, but it names records by their original
positions. A target whose versions are all removed is called unknown there.

## Replaced versions
A version that gives way to another gets its days back when that one ends. That suits a secondment,
but if the old row was just never closed, it employs a leaver again. Set `replaced_stay_ended` on a
key if each of its new rows is meant to end the one before. Leave it off if a row may be a temporary
exception. It only has an effect along with `no_overlap`, and `validate` ignores it.

```stet
import local/periods { Notation, Record, Rules }

fn rules_for(key: Text) -> Rules {
  if key == "Ann" { Rules { no_overlap: true, replaced_stay_ended: true } } else { Rules {} }
}

fn main() {
  notation = Notation { end_style: :inclusive }
  records: List<Record<Text>> = [
    Record { key: "Ann", period: notation.parse("2020-01-01", "") },  // This was never closed.
    Record { key: "Ann", period: notation.parse("2024-01-01", "2025-03-31") },  // Then she left.
    Record { key: "Pay", period: notation.parse("2025-01-01", "2025-12-31"), references: ["Ann"] },
  ]

  for repair in periods.suggest_repairs(records, rules_for).repairs {
    Console.print("{repair}")
    for cut in repair.cuts { Console.print("  because {cut}") }
  }
}
```
```text
Ann: trim record 0 to run from 2020-01-01 through 2023-12-31
  because it's replaced from 2024-01-01 onward
Pay: trim record 2 to run from 2025-01-01 through 2025-03-31
  because Ann is missing from 2025-04-01 through 2025-12-31
```

A version is *replaced* on the first day that it shares with a preferred one. That goes by original
periods, even if the plan cuts or removes the preferred one. It doesn't go by which row was added
later, so a backdated row doesn't end one that starts after it.

The version loses that day and all of its later days. They're cut as `:replaced` and for no other
reason, in whole stretches, after its other cuts. So the key may lose days that it could have kept.
What refers to it is then cut, and any gap is listed, as usual.

A replaced version still keeps its locked days, and is held where a locked day needs it. So someone
who left during a closed year runs at least to the end of that year.

The rows can't tell a leaver from what an earlier plan left. So a preferred version doesn't replace
another if both of these are true:

- All of its days are locked days of both versions.
- It starts on the same day as the other, or none of its own locks covers the day before it starts.

Their overlap is listed in `remaining_faults`, and a third version may still replace the other.
**A true leaver whose last row fits this rule isn't ended until you mend that overlap.**

## Planning again
If you carry out a plan and keep each record's locks on its pieces, a second plan has no repairs,
with one exception. **It may have repairs if the first plan holds a replaced day, and leaves a
broken reference or an overlap.**

The held day may by then be a sound row of its own. So a broken or overlapping version that was held
along with it may not be held again, and what relied on that version may go too.

## Speed
For a million records, expect `validate` to take up to about 1 s, and `suggest_repairs` about 1 to
6 s. With locks, such as two closed years, a plan takes about 3 to 15 s. Allow up to 2 GB of memory.

Three things cost much more:

- **Long chains of references that change order over time** are the slowest to plan. The worst of
  these take several seconds for 100,000 records.
- **A target with many gaps** splits each record that depends on it, so a plan can be much larger
  than its input. If those rows were never closed, each has a cut for every later gap. That can come
  to gigabytes of cuts, unless their replaced versions stay ended.
- **Far-apart locks on one record** cost memory. For the keys that it leads to, cuts are worked out
  from its first locked day to its last, even if holds then undo them. Take 50,000 people whose
  department is held on each of 520 weekends, and give each a pay record throughout, locked in its
  first and last weeks. The plan has no repairs, but takes up to about 7 s and 2 GB.

## What's proved
Periods:
- `Period.inclusive`, `Period.exclusive` and a `Notation` give exactly the days that their dates
  describe, and fail if there are none. Text that's neither blank nor a date is refused.
- An exclusive notation refuses a row that ends on the date that it starts, unless that's its start
  placeholder. An end that's blank or none counts as the end placeholder there.
- `first_day()`, `last_day()` and `day_after()` describe exactly a period's days, and are none just
  for an open side. Written in a source's style, they're read back as the same period, unless one
  of them is that side's placeholder, or an exclusive row runs from its end placeholder onward.
- Periods that merely touch never count as overlapping.

Writing, both as dates and as text:
- Whatever a notation writes, it reads back as exactly the same period.
- A notation refuses a period only if no start and end would be read by it as that period. It can
  write whatever it has read.
- What's written, and the side and date that a refusal names, are as described under Reading and
  writing dates.

Findings:
- Each finding is true on every day of its period, and is of a rule that applies. So a reference
  that adjoining versions cover together is never reported.
- Every day that breaks a rule is in a finding, and each finding is the whole stretch of its
  problem.
- A missing target is called unknown just if it has no versions at all.

Trims, splits and removals:
- No trim or split extends a record into time that it didn't claim.
- A split has two or more pieces, in order, with at least a day between any two.
- Each record that changes has one repair, which agrees with `kept`, and no other record has any.
- If your list has no findings, or only gaps, the plan has no repairs and no remaining faults.
  Otherwise it has one or the other.

Lost days:
- A key keeps every day that it can, even where references run in a circle. It can keep a day if
  one of its versions is locked or held then, or isn't replaced and has targets that can all keep
  it.
- A record only loses a day if it's replaced by then, if a target is left without that day, or if
  overlaps are forbidden and another version keeps the day.
- A repair's `cuts` have exactly the days that its record loses, and each one's reason is true.

References:
- A broken reference is left only on days that are locked or held in its record.
- A plan never breaks a reference: if a record keeps a day on which its target existed, so does the
  target.

Overlaps, where they're forbidden:
- An overlap is left only on days that are locked or held in both records.
- A version that's locked or held wins the day from all that aren't. Any other version keeps a day
  only if each one that's preferred to it, and is valid then, has a target that's left without the
  day.

Locked and held days:
- A plan never takes a locked or held day from a record.
- Exactly the days described under Locks are held, and they're listed in whole stretches, in order.

Replaced days:
- A version loses all of the days described under Replaced versions, unless they're locked or held.
  So a row that starts before a leaver's last row keeps no day after they left, unless it's locked
  or held, or the last row fits the exception there.
- Those days are cut as `:replaced` and for no other reason, last and in whole stretches. No other
  day is cut as `:replaced`, so none is unless its key has both rules.
- If you carry out a plan, and each piece keeps its record's locks, no day is then a replaced one
  unless that plan had it locked or held.
- If no versions overlap, each record keeps the same days whatever the rules are.

What's left wrong:
- If you write each record once for each period in `kept` and validate again, you find gaps on
  exactly the keys and days of `remaining_gaps`. You find overlaps and broken references on exactly
  the records, targets and days of `remaining_faults`.
- A remaining fault's target is called unknown just if it keeps no day.
- Without locks, `held` and `remaining_faults` are empty, so only gaps are left.

Finishing:
- `validate` and `suggest_repairs` never run forever.
- `validate` and the calls on `Period` and `Notation`, including those that write, never panic.

What's said of `validate` and `suggest_repairs` is proved for keys of Text, with any rules. Most of
it is also proved for the demo's keys and rules. Other types of key, such as your own variant, run
the same code, but the proofs don't cover them. Releasing your program doesn't prove any of this
again, unless your own claims or `must` lines rely on it. If they do, the prover may not find
every proof again for your keys and rules.

The proofs of a plan apply if `suggest_repairs` returns one. That it doesn't panic is only tested.
All proofs assume that your `rules_for` returns, that memory doesn't run out, and that Stet's
libraries work as they say. The claims on findings and plans are in periods.stet, and those that
relate several calls are in proved.stet. The claims on dates are in calendar/period.stet,
calendar/notation.stet and calendar/notation_laws.stet.

## What's only tested
- Tests check that `suggest_repairs` doesn't panic, and scripts limit the time and memory that large
  inputs take.
- test/release.sh checks that a program which imports the package can be released. It releases the
  ones on this page and checks what they print. It also tries keys that are numbers, pairs, records
  and variants.
- Models that go day by day check that each overlap, gap and broken reference is listed only once,
  that a day's cuts give all of its reasons, and that no remaining gap is listed in pieces.
- The models check that `remaining_faults` has a second validation's very pairs, stretches and
  order, and that neither locks nor `replaced_stay_ended` change the list of findings. They also
  check the rule under Planning again.
- Random inputs check that if no versions overlap, `replaced_stay_ended` leaves the whole plan the
  same, and not just the days that are kept.
- Examples check the order of findings, all wording, a `Notation`'s default placeholders, and
  whether a period with no days is called empty or backward.

If you build a `Period` from day numbers, it's checked at run time that they're in the calendar and
that it has a day, and the program panics if not.
