// Cuts deadlines out of a reminder's text, since they hold nothing back. A deadline is "and before"
// or "but before" and a date, right after a condition, in a sentence that has no negation.
import time { Date }
import ./dates
import ./parser
import ./phrases
import ./words { Words }

// Words that are a deadline if the word at `previous` is part of a condition. That's the last word
// before them that isn't punctuation. They run from `start` to `end`, with any comma before them or
// parentheses around them.
data Candidate { previous: Int, start: Int, end: Int }

spec fn may_have_deadline(text: Str) -> Bool {
  any at in 0..Words(text).count() { starts_at(Words(text), at) }
}

// Returns the words of a text that may have a task as well as conditions, without its deadlines.
pub fn cut_from_text(text: Str, written_by: Date) -> Words {
  // No word is left out of a text that has no "and before" or "but before".
  claim result == Words(text) or may_have_deadline(text)

  words = Words(text)
  found = candidates(words, written_by)
  if found.is_empty() { return words }

  // "Once #1 closes, but before 2028" has a deadline, and "remove this, but before 2028" doesn't.
  // Only a parse can tell them apart, so the text is parsed here, and again once it's been cut.
  is_in_condition = condition_words(words, written_by)
  without(words, found.filter(candidate => is_in_condition[candidate.previous]))
}

// The same, for a text that's a condition from start to end, as a label's is.
pub fn cut_from_condition(text: Str, written_by: Date) -> Words {
  claim result == Words(text) or may_have_deadline(text)

  words = Words(text)
  found = candidates(words, written_by)
  if found.is_empty() { words } else { without(words, found) }
}

// Steps through words that aren't understood, taking "but before Mar. 2028" as one. If its dot
// ended them, it would hide that the condition goes on after the deadline.
pub fn next_word(words: Words, at: Int, written_by: Date) -> Int {
  after_wording(words, at, written_by) else (at + 1)
}

// What's left is split again, so that it's read and quoted just as if it had been written that way.
fn without(words: Words, found: [Candidate]) -> Words {
  Words(words.without(found.map(deadline => (deadline.start, deadline.end))))
}

// Returns whether each word is part of a condition, and not of the task that leads to one.
fn condition_words(words: Words, written_by: Date) -> List<Bool> {
  var is_in_condition = List.filled(words.count(), false)
  for passage in parser.passages_of(words, written_by) {
    if passage.reading is not :condition(_) { continue }
    var has_started = false
    for at in passage.start..passage.end {
      if phrases.starts_condition(words, at) { has_started = true }
      is_in_condition[at] = has_started
    }
  }

  is_in_condition
}

fn candidates(words: Words, written_by: Date) -> List<Candidate> {
  claim result.is_empty() or any at in 0..words.count() { starts_at(words, at) }

  var found = List<Candidate>()
  for at in 0..words.count() {
    if candidate_at(words, at, written_by) is some(candidate) { found.push(candidate) }
  }

  if found.is_empty() { return found }

  // "Don't remove until #1 closes and before 2028" means to wait for both.
  is_negated = negated_words(words)
  found.filter(
    candidate => not is_negated[candidate.previous] and not is_negated[candidate.end - 1]
  )
}

fn candidate_at(words: Words, joiner_at: Int, written_by: Date) -> Candidate? {
  claim result is none or starts_at(words, joiner_at)

  date_end = try after_wording(words, joiner_at, written_by)

  // In "before 2020 users leave", the number isn't a date.
  if not phrases.can_follow_operand(words, date_end) { return none }

  // Without the first date of "before March or April", the second would be enough to make it due.
  joiner = words.after(date_end, ",") else date_end
  other = words.after(joiner + 1, "before") else (joiner + 1)
  if phrases.joiner(words.at(joiner)) == :any and after_date(words, other, written_by) is not none {
    return none
  }

  var start = joiner_at, end = date_end
  if words.at(start - 1) == "(" { (start, end) = (start - 1, try words.after(end, ")")) }
  while phrases.is_pause(words.at(start - 1)) { start -= 1 }

  var previous = start - 1
  while words.at(previous) is ")" | "]" | "." | ";" { previous -= 1 }
  if previous < 0 { none } else { Candidate { previous, start, end } }
}

fn starts_at(words: Words, at: Int) -> Bool {
  words.at(at) is "and" | "but" and words.at(at + 1) == "before"
}

// If "and before" or "but before" and a date start here, returns the position after them.
fn after_wording(words: Words, at: Int, written_by: Date) -> Int? {
  if starts_at(words, at) { after_date(words, at + 2, written_by) } else { none }
}

fn after_date(words: Words, start: Int, written_by: Date) -> Int? {
  (_, end) =
    try dates.parse(words, phrases.after_end_of(words, start) else start, :starts, written_by)
  phrases.date_verb_at(words, end).map(verb => verb.1) else end
}

// Returns whether each word is in a sentence that has a negation.
fn negated_words(words: Words) -> List<Bool> {
  var is_negated = List<Bool>(), has_negation = false
  for at in 0..words.count() {
    if phrases.is_negation(words.at(at)) { has_negation = true }
    if at == words.count() - 1 or phrases.ends_whole_sentence(words, at) {
      is_negated.grow_to(at + 1, has_negation)
      has_negation = false
    }
  }

  is_negated
}
