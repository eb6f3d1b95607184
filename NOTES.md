# Notes

## Open questions about the spec
- **Should a gap be repaired?** Repairs "would make the history consistent", but may not extend a
  record. So the only repair for a gap would be to discard all the history on one side of it. We
  don't suggest that. A plan lists the gaps that it leaves, including any that its own cuts open.
- **Which of two overlapping versions is right?** We take the one that starts later to supersede
  the other. If they start together the shorter wins, and if their periods are the same, the one
  that's listed last.
- **What if none of a record's days can be kept?** Neither a trim nor a split can mend it, so we
  suggest removing it.
- **What if a repaired period starts or ends on its source's placeholder?** The source can't write
  it: an exclusive end of 9999-12-31 is read back as open, which can break rule 5 or 6 in that
  source. It takes another record with a real date on or beside the placeholder. Users write the
  dates themselves, so README.md tells them how to notice it. Should a `Notation` write periods
  too, and refuse these? For example, a record from 1890 is trimmed to a target that starts on
  1900-01-01. If the record's source writes that date for "open", saving the trim extends it.
- **Should `Period.exclusive` take an end of 9999-12-31 as open?** It takes its dates literally, so
  it leaves out that day, and only a `Notation` knows placeholders. An open-ended record that refers
  to such a period is reported for that one day, and trimmed to end on 9999-12-30.
- **Are periods made of days or of instants?** The spec speaks of dates, so they're whole days.

## Rules that must always hold
1. A period covers exactly the days that I gave, however I wrote its ends, and so do the dates that
   it gives back.
2. Periods that merely touch never count as overlapping.
3. A reference is satisfied when adjoining versions of its target cover it together.
4. I'm told of every day that breaks a rule that I asked for, and of no other day.
5. A suggested trim or split never extends a record into time it didn't claim.
6. Once I make the repairs, nothing is wrong but the gaps that the plan told me of.
7. The repairs never cost a key a day that it could have kept.
8. A record only loses a day to a missing target, or to another version where overlaps are
   forbidden. So if nothing is found but gaps, nothing is repaired.
9. A split's pieces never overlap, repeat or touch.

## Other rules
- A record may refer to its own key, and records may refer to each other in a circle.
- An inclusive period that ends the day before it starts is refused as `:empty`, as its exclusive
  form would be.
