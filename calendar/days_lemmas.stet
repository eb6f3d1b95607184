// Facts about sets of days, for other modules' proofs.

part of days

// A set that changes without gaining a day has fewer than it had.
pub proof fn has_fewer_days(after: Days, before: Days) {
  require after != before and every day: Int {
    if after.has(day) { before.has(day) }
  }

  claim after.count() < before.count()

  if every day: Int { after.has(day) == before.has(day) } {
    has_one_form(after.periods, before.periods)
  }

  spec calendar = range_list(calendar_start, calendar_end)
  prove every day: Int {
    if before.has(day) { calendar[day - calendar_start] == day }
  }
}

// There's only one way to write a set of days as periods that are apart.
pub proof fn has_one_form(own: [Period], other: [Period]) {
  require are_apart(own) and are_apart(other)
  require every day: Int { covers(own, day) == covers(other, day) }
  claim own == other

  // The first periods start together and end together, and the rest follows by induction.
  if own.size > 0 { prove covers(other, own[0].start) }
  if other.size > 0 { prove covers(own, other[0].start) }
  if own.size > 0 and other.size > 0 {
    prove not covers(own, own[0].end) and not covers(other, other[0].end)
    has_one_form(own[1..], other[1..])
  }
}
