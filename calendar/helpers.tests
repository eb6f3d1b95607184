import time { Date }
import ./period { Period }

pub fn date(text: Str) -> Date { Date.parse(text) else panic("a test's dates are valid") }

// A period in 2026, from a month and day such as "01-31" through another.
pub fn in_2026(first: Str, last: Str) -> Period {
  Period.inclusive(date("2026-{first}"), date("2026-{last}"))
}
