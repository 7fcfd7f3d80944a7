import time { Date }
import ./helpers { date }
import ./words { Words }

// Returns the day on which the text comes due, if all of it is a date.
fn due(text: Str, edge: Edge, written_by: Date = date("2026-11-15")) -> Text {
  words = Words(text)
  match parse(words, 0, edge, written_by) {
    some((:day(day), end)) if end == words.count() => "{day}"
    some((:yearless_day(_, latest), end)) if end == words.count() => "by {latest}"
    else => "unread"
  }
}

test "a day can be written in several ways" {
  text = each("2026-03-01", "2026/3/1", "March 1 2026", "mar. 1st, 2026", "the 1st of March 2026")
  expect due(text, :starts) == "2026-03-01"
  expect due(text, :is_over) == "2026-03-02"
}

test "a month, a quarter or a year is over on the day after its last" {
  expect due(each("2024-02", "Feb 2024", "February, 2024"), :is_over) == "2024-03-01"
  expect due("Sept 2026", :starts) == "2026-09-01"
  expect due("Q2 2026", :starts) == "2026-04-01"
  expect due("Q2 2026", :is_over) == "2026-07-01"
  expect due(each("2026", "Q4 2026", "December 2026", "31 Dec 2026"), :is_over) == "2027-01-01"
}

test "an impossible or ambiguous date isn't read" {
  text =
    each("2026-02-29", "2026-13", "3/4/2026", "31 April", "marc", "1000", "9999", "Q5 2026", "")
  expect due(text, :is_over) == "unread"
}

test "a date with no year is at the latest the next one" {
  expect due("March", :is_over) == "by 2027-04-01"
  expect due("November", :is_over) == "by 2026-12-01"
  expect due("November", :starts) == "by 2027-11-01"
  expect due("December", :is_over) == "by 2027-01-01"
  expect due("Feb 29", :starts, date("2096-03-01")) == "by 2104-02-29"
}

type MonthIndex = Int where 0 <= it < 12
type Days = Int where 0 <= it <= 1500

test "after a month is the first day that follows it, going day by day" (
  month: MonthIndex,
  offset: Days,
) {
  written = try date("2023-01-01").plus_days(offset)
  var day = written
  while day.month != month + 1 { day = try day.plus_days(1) }
  while day.month == month + 1 { day = try day.plus_days(1) }
  expect due(time.month_names[month], :is_over, written) == "by {day}"
}
