# Notes

## Rules that must always hold
1. A period covers exactly the days that I gave, however I wrote its ends, and so do the dates that
   it gives back.
2. Whatever a notation writes, it reads back as exactly the same period. Writing never panics, and
   fails only if no start and end would be read as that period. So a notation can write whatever it
   has read.
3. I'm told of every day that breaks a rule that I asked for, and of no other day. Periods that
   merely touch never count as overlapping, and a reference is satisfied when adjoining versions of
   its target cover it together.
4. A suggested trim or split never extends a record into time it didn't claim, and a split's pieces
   never overlap, repeat or touch.
5. A plan never takes a locked day from a record.
6. A plan never breaks a reference: if a record keeps a day on which its target existed, the target
   keeps that day too.
7. The repairs never cost a key a day that it could have kept without using a replaced day.
8. A record only loses a day to a missing target, or where overlaps are forbidden, to another
   version or by being replaced. Its repair's cuts have exactly those days, and each one's reason is
   true. So if nothing is found but gaps, nothing is repaired, and if no versions overlap,
   `replaced_stay_ended` changes nothing.
9. Once I make the repairs, what's wrong is exactly what the plan listed. An overlap or a broken
   reference is left only on days that are locked or held in each record that it names.
10. If I carry out a plan, and each piece keeps its record's locks, a second plan has no repairs,
    unless the first holds a replaced day and leaves a broken reference or an overlap.
11. A program that only uses the package as README.md shows can be released.

## Other rules
- A period that includes 0000-01-01 or 9999-12-31 is open on that side, and is written so, even if
  it was read from that very date.
- An inclusive period that ends the day before it starts is refused as `:empty`, as its exclusive
  form would be.
- A placeholder only opens its own side, so an end that falls on `open_start` is an ordinary date.
- An exclusive notation whose end placeholder is 0000-01-01 can still write the period from that
  date onward, since its start is open.
- A record may refer to its own key.
