# Reviews

## 2027-01-08, at 0e7c7be
One bug, of speed. I saw no wrong answer and no panic.

### What I tried
All of it ran in a built program that had added the package with `stet add`.
- A million random inputs of up to 8 keys and 19 records, with ties, cycles, open sides, locks and
  every mix of rules. I carried out each plan, validated again and planned again. The faults and
  gaps were as listed, no finding was repeated, and second plans had repairs only where NOTES.md
  allows them.
- Leap days, the calendar's edges and odd date text in both styles. No records, repeated rows,
  repeated references, and keys that are numbers, Bools, tuples, dates, lists and optionals.
- Up to a million records: all tied, with 24 monthly locks each, with keys that share their low
  bits, around a hub in a cycle, and in trees and chains that change over time.

### Bug: planning takes minutes if a long chain is reordered many times
**Input.** A ranking, such as a ladder or a call-out list, with a row for each person and week that
refers to the person above. Keys are Ints, with `Rules {}` and no locks. For each week `w` of 260,
shuffle the keys 0 to 1,999 again (`random.new(3)`), and add:
- a record of key -1, with `Period { start: 7 * w, end: 7 * w + 5 }`;
- a record of each key in that order, with `Period { start: 7 * w, end: 7 * w + 7 }`. The first
  refers to -1, and each other one to the key before it.

**Right answer.** Each of the 520,000 rows is trimmed to its first five days, in seconds. The plan
is no larger than the input, and without the shuffle, the same trims take under 1 s.

**What it did.** `suggest_repairs` gave that plan after 104 s. With 1,000 keys and 1,000 weeks, which
is a million records, `validate` takes 0.1 s, and planning takes:

| Each week, the order is | Time |
|-|-|
| the same, or rotated by one | 1 to 2 s |
| changed by one random swap | 46 s |
| changed by ten random swaps | 167 s |
| shuffled | stopped, unfinished, after 550 s |

The runs for one swap and for the shuffle had `no_overlap` and `replaced_stay_ended`, though nothing
overlaps. Few users will have chains this deep, and a shallow tree that's shuffled 100 times took
9 s for a million records. README.md calls such chains the slowest case, but its worst figure, 7 s
for 100,000 records, doesn't suggest these times.

### For the owner to decide
Each of these follows the rules as written, and could hurt a user. In 1 to 5, Ann has `no_overlap`
and `replaced_stay_ended`, and dates are inclusive.

1. **Planning twice ends someone who never left** (NOTES.md, question 2). Ann's row from 2020-01-01
   onward is loaded twice. Pay runs for 2026, and refers to her. All are locked through 2025-12-31.
   The first plan trims one copy to end then, and lists the overlap. Once that's carried out, a
   second plan ends the other copy too, and removes Pay. README.md warns of this, but a nightly job
   would meet it with just a repeated row and a closed year.
2. **A closed year keeps a leaver on** (NOTES.md, question 1). Ann runs from 2020-01-01 onward, and
   from 2024-01-01 through 2025-03-31, both locked through 2025-12-31. She's left employed through
   2025-12-31. The plan lists the overlap up to March, but neither `held` nor `remaining_faults`
   shows the nine months after she left. Should a plan list the replaced days that it keeps?
3. **A backdated last row doesn't end a leaver.** Ann runs from 2020-03-01 onward, and a correction
   runs from 2020-01-01 through 2025-03-31. The correction is the one that's replaced, and is trimmed
   to end on 2020-02-29. Her leaving date is lost, and nothing is listed as left wrong. README.md
   offers the choice where each new row "is meant to end the one before", but only dates count.
4. **An extension is removed.** Ann runs from 2020-01-01 through 2020-06-30, and a newer row from
   2020-01-01 onward. The newer row is removed, so she ends in June. That's the ticket's case 3.
5. **A mistyped target also ends the sound row before it.** Ann runs from 2020-01-01 onward in
   Sales, and from 2024-01-01 onward in "Slaes". She ends with 2023, and her pay for 2025 is removed.
   That's the ticket's case 4, and `validate` does report the unknown target.
6. **A second plan can remove records that the first left sound.** README.md says that a broken
   version may not be held again. What relied on it then goes too, though the first plan neither
   held it nor listed it as wrong. That happened in 6 of the million random inputs.
7. **A plan with no repairs can take gigabytes** (README.md, Speed). A site exists on five days of
   each of 520 weeks. A department refers to it throughout, and 300,000 records refer to the
   department, as does one that's wholly locked. The plan has 520 holds and no repairs, and took 11 s
   and 4.8 GB.
