// Notices the numbers that change what a condition means: a delay, as in "90d after 2027-01-01",
// and an amount that looks like a year, as in "raise the limit by 2000".
import ./phrases
import ./words { Words }

const number_words: List<Str> = [
  "one", "two", "three", "four", "five", "six", "seven", "eight", "nine", "ten", "eleven", "twelve",
  "fifteen", "twenty", "thirty", "forty", "fifty", "sixty", "ninety", "hundred", "thousand",
  "dozen", "half", "few", "several", "couple", "some", "many", "enough", "second", "third", "n",
]

const digits = ascii_set("0123456789.")

fn is_amount(word: Str) -> Bool {
  word.trim_chars(ascii_set("~+<>=*_`\"'")).bytes is ['0'..='9', ..]
    or word.bytes is ['p', '0'..='9', .., 'd' | 'w' | 'm' | 'y'] | ['t', '+', ..]  // P90D or T+90
    or number_words.has(word.cut('-').0)
}

fn is_plain_number(word: Str) -> Bool { not word.is_empty() and word.trim_chars(digits).is_empty() }

// Whether a length of time starts here, as in "90d" or "3 deploys". After "to", it's a new setting.
pub fn starts_duration(words: Words, at: Int) -> Bool {
  word = words.at(at)
  suffix = word.trim_chars(ascii_set("0123456789.~+-"))
  is_amount(word)
    and words.at(at - 1) != "to"
    and (words.at(at - 1) == "wait"
      or suffix is "h" | "d" | "w" | "wk" | "wks" | "mo" | "y" | "yr" | "yrs"
      or phrases.is_offset(suffix)
      or phrases.is_offset(words.at(at + 1)))
}

// Whether the words from `start` to the "after" at `end` may say how long after. Anything can be
// counted, so any amount may, except a version as in "Python 2 support" or a setting as in "to 30".
pub fn may_be_delay(words: Words, start: Int, end: Int) -> Bool {
  last = words.at(end - 1)
  if phrases.is_offset(last) { return true }

  for at in start..end {
    (before, word) = (words.at(at - 1), words.at(at))
    if word is "a" | "an" and before is "remove" | "delete" | "drop" | "it" | "this" { return true }

    is_named = before == "to" or (at - 1 > start and words.is_capitalized(at - 1) and word != "1")
    is_label = is_plain_number(word) and is_named and not last.ends_with("s")
    if is_amount(word) and not is_label { return true }
  }

  false
}

// These verbs don't take an amount, so a number after them and "by" is a year.
const dated_actions: List<Str> = [
  "delete", "deleted", "deprecate", "done", "drop", "dropped", "finish", "fix", "fixed", "migrate",
  "refactor", "remove", "removed", "renew", "revert", "review", "revisit", "rewrite",
]

// These verbs take an amount after "after" too, as in "retry after 2020".
const counted_actions: List<Str> = [
  "abort", "bail", "evict", "flush", "poll", "retry", "sleep", "stop", "truncate", "wrap",
]

const quantities: List<Str> = [
  "count", "delay", "index", "length", "limit", "offset", "price", "rate", "size", "threshold",
  "timeout", "total", "value", "width",
]

// Whether the date at `date_at` is a lone number that may not be a year. The task runs from `start`
// to `end`, and the words that introduce the date come between.
pub fn may_be_quantity(words: Words, start: Int, end: Int, date_at: Int) -> Bool {
  number = words.at(date_at)
  if number.size != 4 or not is_plain_number(number) { return false }

  if counted_actions.has(words.at(end - 1)) and words.at(date_at - 1) == "after" { return true }

  is_round = number.ends_with("00") or number == "2048"
  if not is_round and words.at(date_at - 1) is not ("by" | "at" | "from" | "on") { return false }

  var has_task = false, is_dated = false
  for at in start..end {
    word = words.at(at)
    if quantities.has(word) or is_amount(word) { return true }
    if not phrases.is_connective(word) { has_task = true }
    if dated_actions.has(word) { is_dated = true }
    if phrases.joiner(word) is not none { is_dated = false }
  }

  has_task and not is_dated
}
