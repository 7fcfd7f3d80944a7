// Reads the dates that people write in reminders, and works out the day on which each comes due.
import time { Date }
import ./conditions { Event }
import ./words { Words }

// "In March" is due as March starts, and "after March" once it's over.
pub type Edge = starts | is_over

// A day, a month, a quarter or a year.
data Period { first: Date, last: Date }

type Stated = period(Period) | yearless(month: Int, day: Int?)

// Reads the date that starts at `start`, and returns its event and the position after it. No
// comment was written later than `written_by`.
pub fn parse(words: Words, start: Int, edge: Edge, written_by: Date) -> (Event, Int)? {
  (stated, end) = try parse_stated(words, start)
  event: Event = match stated {
    :period(period) => :day(try period.due_day(edge))
    :yearless(month, day) => {
      wording = words.wording(start, end)
      latest = try latest_due_day(month, day, edge, written_by)
      :yearless_day(if edge is :is_over { "after {wording}" } else { wording }, latest)
    }
  }

  (event, end)
}

pub fn starts_at(words: Words, start: Int) -> Bool { parse_stated(words, start) is not none }

// Like `starts_at`, but not for a bare number or a short word such as "may".
pub fn surely_starts_at(words: Words, start: Int) -> Bool {
  (_, end) = parse_stated(words, start) else return false
  word = words.at(start)
  end > start + 1 or (word.size > 3 and parse_year(word) is none)
}

// Whether this word is a year with no month, which could also be a count or a ticket's number.
pub fn is_year(word: Str) -> Bool { parse_year(word) is not none }

fn Period.due_day(self, edge: Edge) -> Date? {
  match edge {
    :starts => @first
    :is_over => @last.plus_days(1)
  }
}

// A date with no year means the next one after the comment was written, so it can't come due later
// than it would for a comment that was written on `written_by`.
fn latest_due_day(month: Int, day: Int?, edge: Edge, written_by: Date) -> Date? {
  claim if result is some(latest) { written_by < latest }

  // Leap days can be eight years apart.
  for year in Int(written_by.year)..=Int(written_by.year) + 8 {
    period = period_of(year, month, day) else continue
    due = try period.due_day(edge)
    if written_by < due { return due }
  }

  none
}

fn period_of(year: Int, month: Int, day: Int?) -> Period? {
  number = day else return months(year, month, month)
  date = try Date.of(year, month, number)
  Period { first: date, last: date }
}

fn months(year: Int, first_month: Int, last_month: Int) -> Period? {
  last = (try Date.of(year, last_month, 1)).year_month().last_day()
  Period { first: try Date.of(year, first_month, 1), last }
}

fn parse_stated(words: Words, start: Int) -> (Stated, Int)? {
  word = words.at(start)
  if parse_numeric(word) is some(period) { return (:period(period), start + 1) }
  if word.bytes is ['q', '1'..='4'] {
    last_month = 3 * Int(word[1] - '0')
    year = try parse_year(words.at(start + 1))
    return (:period(try months(year, last_month - 2, last_month)), start + 2)
  }

  (month, day, end) = try parse_month_and_day(words, start)
  year_at = if words.at(end) is "," | "of" { end + 1 } else { end }
  year = parse_year(words.at(year_at)) else return (:yearless(month, day), end)
  (:period(try period_of(year, month, day)), year_at + 1)
}

// Reads 2026, 2026-03, 2026-03-01 or 2026/3/1. The year has to come first, since 3/4/2026 is in
// March for some writers and in April for others.
fn parse_numeric(word: Str) -> Period? {
  parts = word.split(if word.has('/') { '/' } else { '-' }).list()
  year = try parse_year(try parts.first())
  match parts[1..] {
    [] if year < 2100 => months(year, 1, 12)  // Alone, a larger number is a count or an RFC.
    [month] => period_of(year, try parse_short_number(month), none)
    [month, day] => period_of(year, try parse_short_number(month), try parse_short_number(day))
    else => none
  }
}

// Reads "March", "March 1st", "1 Mar." or "the 1st of March".
fn parse_month_and_day(words: Words, start: Int) -> (Int, Int?, Int)? {
  day_at = words.after(start, "the") else start
  if parse_day(words.at(day_at)) is some(day) {
    (month, end) = try parse_month(words, words.after(day_at + 1, "of") else (day_at + 1))
    return (month, day, end)
  }

  (month, end) = try parse_month(words, start)
  if parse_day(words.at(end)) is some(day) { (month, day, end + 1) } else { (month, none, end) }
}

fn parse_month(words: Words, at: Int) -> (Int, Int)? {
  word = words.at(at)
  if word.size < 3 { return none }
  index =
    try time.month_names.find_where(name => name.first_bytes(word.size).equals_no_case_ascii(word))
  is_full = word.size == time.month_names[index].size
  if not (is_full or word.size == 3 or word == "sept") { return none }

  // The dot in "Mar. 2026" doesn't end a sentence.
  has_dot = words.at(at + 1) == "." and words.at(at + 2).bytes is ['0'..='9', ..]
  (index + 1, if has_dot and not is_full { at + 2 } else { at + 1 })
}

fn parse_day(word: Str) -> Int? {
  has_suffix = word.last_bytes(2) is "st" | "nd" | "rd" | "th"
  parse_short_number(if has_suffix { word[..word.size - 2] } else { word })
}

fn parse_short_number(digits: Str) -> Int? {
  if digits.size <= 2 { digits.parse_digits(10) } else { none }
}

// A smaller number, as in "after 1000", is a count.
fn parse_year(digits: Str) -> Int? {
  year = try digits.parse_digits(10)
  if digits.size == 4 and year >= 1970 { year } else { none }
}
