# Reviews
Both bugs below have since been fixed, as have items 1 and 7 of the first list for the owner, and
item 1 of the second. The owner chose to leave the rest as built.

## 2027-01-08, at 0e7c7be
One bug, of speed. I saw no wrong answer and no panic.

### What I tried
All of it ran in a built program that had added the package with `stet add`.
- A million random inputs of up to 8 keys and 19 records, with ties, cycles, open sides, locks and
  every mix of rules. I carried out each plan, validated again and planned again. The faults and
  gaps were as listed, no finding was repeated, and second plans had repairs only where NOTES.md
  allows them.
- Leap days, the calendar's edges and odd date text in both styles. No records, repeated rows,
  repeated references, and keys that are numbers, Bools, tuples, dates, lists and optionals.
- Up to a million records: all tied, with 24 monthly locks each, with keys that share their low
  bits, around a hub in a cycle, and in trees and chains that change over time.

### Bug: planning takes minutes if a long chain is reordered many times
**Input.** A ranking, such as a ladder or a call-out list, with a row for each person and week that
refers to the person above. Keys are Ints, with `Rules {}` and no locks. For each week `w` of 260,
shuffle the keys 0 to 1,999 again (`random.new(3)`), and add:
- a record of key -1, with `Period { start: 7 * w, end: 7 * w + 5 }`;
- a record of each key in that order, with `Period { start: 7 * w, end: 7 * w + 7 }`. The first
  refers to -1, and each other one to the key before it.

**Right answer.** Each of the 520,000 rows is trimmed to its first five days, in seconds. The plan
is no larger than the input, and without the shuffle, the same trims take under 1 s.

**What it did.** `suggest_repairs` gave that plan after 104 s. With 1,000 keys and 1,000 weeks, which
is a million records, `validate` takes 0.1 s, and planning takes:

| Each week, the order is | Time |
|-|-|
| the same, or rotated by one | 1 to 2 s |
| changed by one random swap | 46 s |
| changed by ten random swaps | 167 s |
| shuffled | stopped, unfinished, after 550 s |

The runs for one swap and for the shuffle had `no_overlap` and `replaced_stay_ended`, though nothing
overlaps. Few users will have chains this deep, and a shallow tree that's shuffled 100 times took
9 s for a million records. README.md calls such chains the slowest case, but its worst figure, 7 s
for 100,000 records, doesn't suggest these times.

### For the owner to decide
Each of these follows the rules as written, and could hurt a user. In 1 to 5, Ann has `no_overlap`
and `replaced_stay_ended`, and dates are inclusive.

1. **Planning twice ends someone who never left** (NOTES.md, question 2). Ann's row from 2020-01-01
   onward is loaded twice. Pay runs for 2026, and refers to her. All are locked through 2025-12-31.
   The first plan trims one copy to end then, and lists the overlap. Once that's carried out, a
   second plan ends the other copy too, and removes Pay. README.md warns of this, but a nightly job
   would meet it with just a repeated row and a closed year.
2. **A closed year keeps a leaver on** (NOTES.md, question 1). Ann runs from 2020-01-01 onward, and
   from 2024-01-01 through 2025-03-31, both locked through 2025-12-31. She's left employed through
   2025-12-31. The plan lists the overlap up to March, but neither `held` nor `remaining_faults`
   shows the nine months after she left. Should a plan list the replaced days that it keeps?
3. **A backdated last row doesn't end a leaver.** Ann runs from 2020-03-01 onward, and a correction
   runs from 2020-01-01 through 2025-03-31. The correction is the one that's replaced, and is trimmed
   to end on 2020-02-29. Her leaving date is lost, and nothing is listed as left wrong. README.md
   offers the choice where each new row "is meant to end the one before", but only dates count.
4. **An extension is removed.** Ann runs from 2020-01-01 through 2020-06-30, and a newer row from
   2020-01-01 onward. The newer row is removed, so she ends in June. That's the ticket's case 3.
5. **A mistyped target also ends the sound row before it.** Ann runs from 2020-01-01 onward in
   Sales, and from 2024-01-01 onward in "Slaes". She ends with 2023, and her pay for 2025 is removed.
   That's the ticket's case 4, and `validate` does report the unknown target.
6. **A second plan can remove records that the first left sound.** README.md says that a broken
   version may not be held again. What relied on it then goes too, though the first plan neither
   held it nor listed it as wrong. That happened in 6 of the million random inputs.
7. **A plan with no repairs can take gigabytes** (README.md, Speed). A site exists on five days of
   each of 520 weeks. A department refers to it throughout, and 300,000 records refer to the
   department, as does one that's wholly locked. The plan has 520 holds and no repairs, and took 11 s
   and 4.8 GB.

## 2027-01-08, a second review, at 854492d
One new bug, which stops importing programs from shipping. I saw no wrong answer and no panic. The
code hasn't changed since the review above, so its bug is still open.

### What I tried
- What an importer does after building: `stet test`, `stet prove` and `stet release`. I tried to
  release README.md's examples, and small programs with five types of key.
- README.md's examples print what it shows, including the one that writes out a plan.
- Reading, planning and writing back, with mixed notations and with dates on and beyond the
  placeholders. Also a department and its head that refer to each other, and open-ended locks.
- New shapes of a million records. Planning took 2 s for one key with random overlaps and locks, and
  9 s for a grid of keys that refer to their neighbors. It took 15 s for ten years of monthly
  departments, heads and locked pay, and 27 s for a ring with random links nearby. A shuffled chain
  whose keys each have two versions at once, with different targets, took 47 s.

### Bug: two of README.md's three programs can't be released
**Input.** Make a project with `stet new DIR tool`, and remove its sample code, its script and its
`limits` entry. Run `stet add PATH/TO/THIS/FOLDER local/periods`. Put one of README.md's programs in
src/main.stet, unchanged, add a test that passes, and run `stet release`.

**Right answer.** The program is released. SPEC.md asks for a package that other programs import,
and `stet release` is how they ship. These programs have no claims of their own. README.md says that
other types of key "run the same code, but the proofs don't cover them", and not that they may stop
a release. It says that the proofs do cover keys of Text, with any rules.

**What it did.** For two of them, `stet release` exited with 1 after about a minute, and built
nothing, since claims inside the package "aren't proved":

| Program | `stet release` |
|-|-|
| The first example, whose key is `department(Text) \| assignment(Int)` | fails at history/precedence.stet:152 and 154 |
| The leaver under Replaced versions, whose keys are Text | fails at history/replacement.stet:44 |
| The example under Locks | passes |
| The first example, without `suggest_repairs` | passes |
| The leaver, without `replaced_stay_ended` | passes |

Both fail in the same way with `--fresh`, `--thorough` or `--no-tests`, and so does
`stet prove --thorough`. Both build with `stet build` and print the right answers, so a user may
only find out when they come to ship. The package's own `stet prove --thorough` passes.

I also tried a program that plans two records and prints the repairs, with the same rules for
every key. **No program that I tried with `replaced_stay_ended` could be released.**

| Key | `no_overlap` | With `replaced_stay_ended` too |
|-|-|-|
| Text, Int, or a record of both | passes | fails at history/replacement.stet:44 |
| `(Text, Int)` | passes | fails there, and at history/cascade.stet:209 |
| `department(Text) \| assignment(Int)` | fails as the first example does | not tried |

### For the owner to decide
Each of these follows the rules as written, and could hurt a user.

1. **One row that starts on the placeholder makes a plan impossible to save.** An exclusive source
   with the default placeholder has a key with `no_overlap`. Its rows are `2020-01-01,9999-12-31`
   and `9999-12-31,9999-12-31`, as a source might write a row that never took effect. The second
   isn't refused as empty, but is read as one day, which it wins. Writing the sound row then fails
   with a `PlaceholderClash`, and README.md says to save all of a plan or none.
2. **A plan can write a row that ends before it starts.** An inclusive source has an `open_end` of
   2999-12-31, and a key with `no_overlap`. Its rows are `2020-01-01,2999-12-31` and
   `2024-01-01,3000-01-01`. The first is split, and its second piece is written as
   `3000-01-02,2999-12-31`. The package reads that back, but a database may well refuse it.
3. **Rows that were never closed can make a plan's cuts take gigabytes** (README.md, Speed). A market
   exists on five days of each of 520 weeks, and 100 products refer to it throughout. Each product's
   price is a key with `no_overlap`. It has a row that starts on each market day, runs to the end,
   and refers to the product. Those 260,620 records keep only 312,520 periods, but the plan has 135
   million cuts, and took 16 s and 4.8 GB. Each row lists every later weekend, long after another
   has taken over. With `replaced_stay_ended`, it took 0.4 s and 98 MB.
