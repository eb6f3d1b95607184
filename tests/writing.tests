// Writes periods back in a source's notation. Each case is tried both as dates and as text.

import periods { EndStyle, Notation, Period, PlaceholderClash, Record, Side }
import time { Date }
import ../calendar/helpers { date, date_or_none, in_2026, span }
import ./kit { expect_one_plan_settles, no_overlap, row, strict }

const inclusive = Notation { end_style: :inclusive }
const exclusive = Notation { end_style: :exclusive }

fn with_placeholders(end_style: EndStyle) -> Notation {
  Notation { end_style, open_start: date("1900-01-01"), open_end: date("2999-12-31") }
}

// Record 0 has this period, and refers to a target that has the other.
fn referring(period: Period, target: Period) -> List<Record<Text>> {
  [row("Ann", period, ["Sales"]), row("Sales", target)]
}

fn planned_trim(records: [Record<Text>]) -> Period {
  plan = periods.suggest_repairs(records, _ => strict)
  :trim(period) = plan.repairs[0].change else panic("the record is trimmed")
  period
}

fn expect_written(notation: Notation, period: Period, start: Str, end: Str) {
  expect notation.dates(period) == (date_or_none(start), date_or_none(end))
  expect notation.period(date_or_none(start), date_or_none(end)) == period
  expect notation.format(period) == (start, end)
  expect notation.parse(start, end) == period
}

fn expect_refused(notation: Notation, period: Period, side: Side, placeholder: Str) {
  clash = PlaceholderClash { side, date: date(placeholder) }
  expect refusal(() => { _ = notation.dates(period) }) == clash
  expect refusal(() => { _ = notation.format(period) }) == clash
}

fn refusal(write: fn() fails PlaceholderClash) -> PlaceholderClash? {
  write() catch clash { return clash }
  none
}

test "an end is written as the last day, or as the day after it" {
  kept = planned_trim(referring(in_2026("01-01", "12-31"), target: span("", "2026-06-30")))
  expect_written(inclusive, kept, "2026-01-01", "2026-06-30")
  expect_written(exclusive, kept, "2026-01-01", "2026-07-01")
  expect_written(exclusive, span("2028-02-29", "2028-02-29"), "2028-02-29", "2028-03-01")
}

test "an open side is written as its placeholder, or as nothing if it has none" {
  end_style = each(EndStyle.all)
  all_time = span("", "")
  expect_written(Notation { end_style }, all_time, "", "9999-12-31")
  expect_written(with_placeholders(end_style), all_time, "1900-01-01", "2999-12-31")
  expect_written(Notation { end_style, open_end: none }, all_time, "", "")
}

test "a trim that starts on the placeholder is refused, since saving it would extend the record" {
  kept = planned_trim(referring(span("1890-01-01", "1950-12-31"), target: span("1900-01-01", "")))
  expect_refused(
    Notation { ..inclusive, open_start: date("1900-01-01") },
    kept,
    :start,
    "1900-01-01",
  )
  expect_written(inclusive, kept, "1900-01-01", "1950-12-31")
}

test "an exclusive notation refuses a trim that ends the day before its placeholder" {
  target = Period.exclusive(date("2020-01-01"), date("9999-12-31"))
  records = referring(span("2026-01-01", ""), target)
  expect periods.validate(records, _ => strict).map(finding => (finding.problem, finding.period))
    == [(:uncovered(0, "Sales"), span("9999-12-31", "9999-12-31"))]

  kept = planned_trim(records)
  expect_refused(exclusive, kept, :end, "9999-12-31")
  expect_written(inclusive, kept, "2026-01-01", "9999-12-30")
}

test "only an inclusive notation refuses a period whose last day is its placeholder" {
  period = span("2026-01-01", "2999-12-31")
  expect_refused(with_placeholders(:inclusive), period, :end, "2999-12-31")
  expect_written(with_placeholders(:exclusive), period, "2026-01-01", "3000-01-01")
}

test "if both sides clash, the start is named" {
  period = span("1900-01-01", "2999-12-31")
  expect_refused(with_placeholders(:inclusive), period, :start, "1900-01-01")
}

test "a date beyond a placeholder, or on the other side's, is an ordinary date" {
  notation = with_placeholders(:inclusive)
  expect_written(notation, span("1890-01-01", "1900-01-01"), "1890-01-01", "1900-01-01")
  expect_written(notation, span("2999-12-31", ""), "2999-12-31", "2999-12-31")
  expect_written(notation, span("", "1899-05-01"), "1900-01-01", "1899-05-01")
}

test "a piece that starts beyond the end placeholder is written as if it ended before it starts" {
  notation = Notation { ..inclusive, open_end: date("2999-12-31") }
  records = [
    row("Web", notation.parse("2020-01-01", "2999-12-31")),
    row("Web", notation.parse("2024-01-01", "3000-01-01")),
  ]

  plan = expect_one_plan_settles(records, [("Web", no_overlap)])
  expect plan.repairs.map(repair => repair.record) == [0]
  :split([before, beyond]) = plan.repairs[0].change else panic("the record is split in two")
  expect_written(notation, before, "2020-01-01", "2023-12-31")
  expect_written(notation, beyond, "3000-01-02", "2999-12-31")
}

test "a side at the calendar's edge is written as open, and one a day short of it isn't" {
  literal = Notation { ..inclusive, open_end: none }
  expect_written(literal, span("0000-01-01", "9999-12-31"), "", "")
  expect_written(literal, span("0000-01-02", "9999-12-30"), "0000-01-02", "9999-12-30")

  edges = Notation { ..inclusive, open_start: date("0000-01-01") }
  expect_written(edges, span("0000-01-01", "9999-12-31"), "0000-01-01", "9999-12-31")
}

test "one date can be the placeholder for both sides" {
  notation = Notation { ..with_placeholders(each(EndStyle.all)), open_end: date("1900-01-01") }
  expect_written(notation, span("", ""), "1900-01-01", "1900-01-01")
  expect_written(notation, span("2026-01-01", ""), "2026-01-01", "1900-01-01")
}

test "an exclusive row from the end placeholder to an open end is empty, and can't be written" {
  year = each(9999, 2999)
  (eve, placeholder) = ("{year}-12-30", "{year}-12-31")
  notation = Notation { ..exclusive, open_end: date(placeholder) }
  end = each(placeholder, "")
  expect notation.parse(placeholder, end) fails :empty
  expect notation.period(date(placeholder), date_or_none(end)) fails :empty
  expect_refused(notation, span(placeholder, ""), :end, placeholder)

  expect_written(notation, span(eve, ""), eve, placeholder)
  expect_written(
    Notation { ..notation, end_style: :inclusive },
    span(placeholder, ""),
    placeholder,
    placeholder,
  )
}

test "an exclusive row may start beyond its end placeholder, or on it if it has an end" {
  notation = Notation { ..exclusive, open_end: date("1900-01-01") }
  expect_written(notation, span("2020-01-01", ""), "2020-01-01", "1900-01-01")
  expect_written(notation, span("1900-01-01", "1900-01-31"), "1900-01-01", "1900-02-01")
}

test "a period from both placeholders onward clashes on its start" {
  notation = Notation { ..with_placeholders(:exclusive), open_end: date("1900-01-01") }
  expect_refused(notation, span("1900-01-01", ""), :start, "1900-01-01")
}

test "all time can be written with an open start, even if it starts on the end placeholder" {
  notation = Notation { ..exclusive, open_end: date("0000-01-01") }
  expect notation.parse("0000-01-01", "0000-01-01") fails :empty
  expect_written(notation, span("0000-01-01", ""), "", "0000-01-01")
}

test "a clash's message gives its side and its date" {
  expect "{PlaceholderClash { side: :start, date: date("1900-01-01") }}"
    == "the period's start can't be written, since 1900-01-01 stands for an open start"
  expect "{PlaceholderClash { side: :end, date: date("9999-12-31") }}"
    == "the period's end can't be written, since 9999-12-31 stands for an open end"
}
