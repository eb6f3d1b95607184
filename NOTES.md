# Notes

## Open questions about the spec
1. Is one more exception to rule 19 acceptable? The rules for holds allow a second plan to have
   repairs after a first that holds replaced days and leaves only an *overlap*. Say that Ann and Bo
   have both left, Ann's overlap is in a closed year, and locked pay needs a job that has a version
   for each. The first plan holds both. Bo's held days are then a sound row, so a second plan cuts
   Ann's, and her version of the job. Ruling that out would change which days are held, which is
   proved and was to stay as it is. The last test in tests/replaced_locks.tests has the rows.

## Rules that must always hold
1. A period covers exactly the days that I gave, however I wrote its ends, and so do the dates that
   it gives back.
2. Periods that merely touch never count as overlapping.
3. A reference is satisfied when adjoining versions of its target cover it together.
4. I'm told of every day that breaks a rule that I asked for, and of no other day.
5. A suggested trim or split never extends a record into time it didn't claim.
6. Once I make the repairs, what's wrong is exactly what the plan listed. An overlap or a broken
   reference is left only on days that are locked or held in each record that it names.
7. The repairs never cost a key a day that it could have kept without using a replaced day.
8. A record only loses a day to a missing target, or where overlaps are forbidden, to another
   version or by being replaced. So if nothing is found but gaps, nothing is repaired.
9. A split's pieces never overlap, repeat or touch.
10. Whatever a notation writes, it reads back as exactly the same period.
11. A notation refuses a period only if no start and end would be read by it as that period. So it
    can write whatever it has read.
12. Writing never panics.
13. A plan never takes a locked day from a record.
14. A plan never breaks a reference: if a record keeps a day on which its target existed, the target
    keeps that day too.
15. If no key's replaced versions stay ended, no day is replaced, and planning is about as fast as
    without that choice.
16. If no versions overlap, that choice changes nothing.
17. A repair's cuts have exactly the days that its record loses, and each one's reason is true.
18. A program that only uses the package as README.md shows can be released.
19. If I carry out a plan, and each piece keeps its record's locks, a second plan has no repairs.
    The exception is a first plan that holds a replaced day and leaves a broken reference, or as in
    the question above, an overlap.

## Other rules
- Periods are whole days.
- `Period.exclusive` takes 9999-12-31 literally. Only a `Notation` knows placeholders.
- Gaps are listed, and never repaired.
- Of overlapping versions, all that are locked or held on a day keep it, and no other does. If none
  is, the later start wins, then the shorter, then the one listed last, by their original periods.
- If a key forbids overlaps and has `replaced_stay_ended`, a version is replaced on the first day
  that it shares with one that this order prefers, whatever is cut or removed. That day and its
  later days are its replaced days. Validation ignores the choice.
- But a preferred version doesn't replace another if all its days are locked days of both, and it
  starts with the other or none of its own locks covers the day before it starts. Their overlap is
  listed, and a third version may still replace the other.
- A version loses its replaced days, except those that are locked or held. They're cut as
  `:replaced` and for no other reason, in whole stretches, after its other cuts.
- A record's locked days are its own days within any of its locks. Validation ignores locks.
- A record keeps its locked and held days even where a target is missing, and others may rely on
  them.
- A key is at risk on a day if it has a version then, but the cuts for replaced days and broken
  references, sparing only locked days, would leave it none.
- If a record that's locked or held on a day refers to a key at risk, that key's versions are held
  on it, or where its overlaps are forbidden, just the one that wins by the order. Nothing else is
  held.
- A plan lists held days in whole stretches, by record and then by date.
- A plan lists the overlaps and broken references that it leaves just as validating the repaired
  records would, but by their original positions. So a target that's wholly removed is called
  unknown.
- A record with no day to keep is removed.
- A notation writes a period as two optional dates, or as two YYYY-MM-DD texts. The start is its
  first day. The end is its last day if the notation is inclusive, and otherwise the day after.
- An open side is written as that side's placeholder, or if there's none, as none or empty text.
- Writing fails if a side isn't open and its date would be that side's placeholder. The failure
  gives the side and the date, and names the start if both clash. No nearby date is ever picked.
- An exclusive notation refuses, as empty, a row that starts on its end placeholder and whose end is
  open, unless that date is its start placeholder too. Writing the period from that date onward
  fails with a clash on the end, unless the start clashes too, or is open because it's 0000-01-01.
- Otherwise a date beyond a placeholder, or equal to the other side's, is an ordinary date.
- A period that includes 0000-01-01 or 9999-12-31 is open on that side, and is written so, even if
  it was read from that very date.
- A record may refer to its own key, and records may refer to each other in a circle.
- An inclusive period that ends the day before it starts is refused as `:empty`, as its exclusive
  form would be.
