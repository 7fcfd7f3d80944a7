// Finds the words that may set a deadline, as "but before 2028" does after a condition.
import time { Date }
import ./dates
import ./phrases
import ./words { Words }

// Its words run from `start` to `end`, with any comma before them or parentheses around them.
// `previous` is the last word before it that isn't punctuation, and has to be part of a condition.
pub data Deadline { previous: Int, start: Int, date_end: Int, end: Int }

pub fn starts_at(words: Words, at: Int) -> Bool {
  words.at(at) is "and" | "but" and words.at(at + 1) == "before"
}

// If "and before" or "but before" and a date start here, returns the position after them.
pub fn after(words: Words, at: Int, written_by: Date) -> Int? {
  if starts_at(words, at) { after_date(words, at + 2, written_by) } else { none }
}

pub fn find(words: Words, written_by: Date) -> List<Deadline> {
  claim result.is_empty() or any at in 0..words.count() { starts_at(words, at) }

  var found = List<Deadline>()
  for at in 0..words.count() {
    if parse(words, at, written_by) is some(deadline) { found.push(deadline) }
  }

  if found.is_empty() { return found }

  // "Don't remove until #1 closes and before 2028" means to wait for both.
  is_negated = negated_words(words)
  found.filter(deadline => not is_negated[deadline.previous] and not is_negated[deadline.end - 1])
}

fn parse(words: Words, joiner_at: Int, written_by: Date) -> Deadline? {
  date_end = try after(words, joiner_at, written_by)

  // Without the first date of "before March or April", the second would be enough to make it due.
  joiner = words.after(date_end, ",") else date_end
  other = words.after(joiner + 1, "before") else (joiner + 1)
  if phrases.joiner(words.at(joiner)) == :any and after_date(words, other, written_by) is not none {
    return none
  }

  var start = joiner_at, end = date_end
  if words.at(start - 1) == "(" { (start, end) = (start - 1, try words.after(end, ")")) }
  while phrases.is_pause(words.at(start - 1)) { start -= 1 }

  var previous = start - 1
  while words.at(previous) is ")" | "]" | "." | ";" { previous -= 1 }
  if previous < 0 { none } else { Deadline { previous, start, date_end, end } }
}

fn after_date(words: Words, start: Int, written_by: Date) -> Int? {
  (_, end) =
    try dates.parse(words, phrases.after_end_of(words, start) else start, :starts, written_by)
  phrases.date_verb_at(words, end).map(verb => verb.1) else end
}

// Returns whether each word is in a sentence that has a negation.
fn negated_words(words: Words) -> List<Bool> {
  var is_negated = List<Bool>(), has_negation = false
  for at in 0..words.count() {
    if phrases.is_negation(words.at(at)) { has_negation = true }
    if at == words.count() - 1 or phrases.ends_whole_sentence(words, at) {
      is_negated.grow_to(at + 1, has_negation)
      has_negation = false
    }
  }

  is_negated
}
