import time { Date }
import server/scenarios { CommandResult }
import ./commands { report_on, with_project }
import ./helpers { date }
import ./words { Words }

// Returns the day on which the text comes due, if all of it is a date.
fn due(text: Str, edge: Edge, written_by: Date = date("2026-11-15")) -> Text {
  words = Words(text)
  match parse(words, 0, edge, written_by) {
    some((:day(day), end)) if end == words.count() => "{day}"
    some((:yearless_day(_, latest), end)) if end == words.count() => "by {latest}"
    else => "unread"
  }
}

test "a day can be written in several ways" {
  text = each("2026-03-01", "2026/3/1", "March 1 2026", "mar. 1st, 2026", "the 1st of March 2026")
  expect due(text, :starts) == "2026-03-01"
  expect due(text, :is_over) == "2026-03-02"
}

test "a month, a quarter or a year is over on the day after its last" {
  expect due(each("2024-02", "Feb 2024", "February, 2024"), :is_over) == "2024-03-01"
  expect due("Sept 2026", :starts) == "2026-09-01"
  expect due("Q2 2026", :starts) == "2026-04-01"
  expect due("Q2 2026", :is_over) == "2026-07-01"
  expect due(each("2026", "Q4 2026", "December 2026", "31 Dec 2026"), :is_over) == "2027-01-01"
}

test "an impossible or ambiguous date isn't read" {
  text =
    each("2026-02-29", "2026-13", "3/4/2026", "31 April", "marc", "1000", "9999", "Q5 2026", "")
  expect due(text, :is_over) == "unread"
}

test "a date with no year is at the latest the next one" {
  expect due("March", :is_over) == "by 2027-04-01"
  expect due("November", :is_over) == "by 2026-12-01"
  expect due("November", :starts) == "by 2027-11-01"
  expect due("December", :is_over) == "by 2027-01-01"
  expect due("Feb 29", :starts, date("2096-03-01")) == "by 2104-02-29"
}

type MonthIndex = Int where 0 <= it < 12
type Days = Int where 0 <= it <= 1500

test "after a month is the first day that follows it, going day by day" (
  month: MonthIndex,
  offset: Days,
) {
  written = try date("2023-01-01").plus_days(offset)
  var day = written
  while day.month != month + 1 { day = try day.plus_days(1) }
  while day.month == month + 1 { day = try day.plus_days(1) }
  expect due(time.month_names[month], :is_over, written) == "by {day}"
}

test "a report has the day that each date comes due, or says that it can't be checked"
    with scenarios {
  with_project(() => {
    source = """
      # TODO: remove by the end of Q1 2027
      x = 1
      # TODO(bob, 2027-01-09): remove this
      x = 1
      # TODO: remove on 1 March 2027
      x = 1
      # TODO: remove after 3/4/2026
      x = 1
      # TODO: remove 90d after 2026-01-01

      """
    stdout = """
      DUE (1)

        2027-01-09 has arrived
          a.py:3 [bob]
            | TODO(bob, 2027-01-09): remove this

      WAITING (2)

        Until 2027-03-01, in 51 days
          a.py:5
            | TODO: remove on 1 March 2027

        Until 2027-04-01, in 82 days
          a.py:1
            | TODO: remove by the end of Q1 2027

      UNCLEAR (2)

        Can't check "3/4/2026"
          a.py:7
            | TODO: remove after 3/4/2026

        Can't check "remove 90d after 2026-01-01"
          a.py:9
            | TODO: remove 90d after 2026-01-01

      1 due, 2 waiting, 2 unclear as of 2027-01-09

      """
    expect report_on([("a.py", source)]) == CommandResult { stdout }
  })
}
