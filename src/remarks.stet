// Judges the words that are outside a reminder's conditions. Only a remark, which says what to do
// or why, may be left out of the condition.
import ./amounts
import ./dates
import ./phrases
import ./tickets
import ./words { Words, is_quote }

// The words up to a comma, the end of a sentence or the start of a condition.
pub data Clause {
  start: Int,
  end: Int,
  is_lead: Bool,            // whether a condition starts at its end
  is_first: Bool,           // whether every earlier word is in a condition
  follows_condition: Bool,  // whether there's a condition anywhere before it
}

pub fn is_remark(words: Words, clause: Clause) -> Bool {
  claim if result {
    every at in clause.start..clause.end { not is_mention(words, at) }
  }

  if has_mention(words, clause.start, clause.end) { return false }
  only_connects(words, clause)
    or (not has_hedge(words, clause)
      and not is_precondition(words, clause)
      and has_known_form(words, clause))
}

pub fn has_mention(words: Words, start: Int, end: Int) -> Bool {
  claim result or every at in start..end { not is_mention(words, at) }

  for at in start..end {
    if is_mention(words, at) { return true }
  }

  false
}

// Whether a time or a ticket is named here, other than as background.
pub fn is_mention(words: Words, at: Int) -> Bool {
  dates.surely_starts_at(words, at)
    or amounts.starts_duration(words, at)
    or (phrases.starts_other_time(words, at) and not phrases.is_past_tense(words.at(at - 1)))
    or (names_ticket(words, at) and not phrases.is_cited(words, at))
}

// Whether a condition may start here, or a word that often adds one.
pub fn may_add_condition(words: Words, at: Int) -> Bool {
  phrases.starts_condition(words, at) or is_mention(words, at) or phrases.is_hedge(words.at(at))
}

// Like `is_mention`, but background counts too, and so does a time as vague as "Dec" or "Friday".
pub fn may_name_event(words: Words, at: Int) -> Bool {
  names_ticket(words, at)
    or tickets.has_joined_number(words.at(at))
    or phrases.starts_other_time(words, at)
    or phrases.is_vague_day(words.at(at))
    or (dates.starts_at(words, at) and words.is_capitalized(at))
}

fn names_ticket(words: Words, at: Int) -> Bool {
  word = words.at(at)
  if is_quote(word) { return false }

  // The noun stands for both words.
  if phrases.is_ticket_noun(words.at(words.beside(at, -1))) { return false }
  if phrases.is_ticket_noun(word) or word is "pr" | "mr" {
    return tickets.parse_id(words.at(words.beside(at, 1))) is not none
  }

  if word.cut_last('#').1 is some(number) { return number.bytes is ['0'..='9', ..] }
  word.bytes is not ['0'..='9', ..]
    and tickets.parse_id(word) is not none
    and (not phrases.is_standard(word) or phrases.after_closing_verb(words, at + 1) is not none)
}

// As in "but keep it" before "until #1 closes".
fn only_connects(words: Words, clause: Clause) -> Bool {
  for at in clause.start..clause.end {
    if not phrases.is_connective(words.at(at)) { return false }
  }

  clause.is_lead
}

// In "needs a rewrite after 2026", what's needed is the task. In "needs a review and then goes
// after 2026", it's something else.
fn has_hedge(words: Words, clause: Clause) -> Bool {
  var has_need = false
  for at in clause.start..clause.end {
    word = words.at(at)
    if phrases.is_need(words, at) {
      has_need = true
    } else if phrases.is_hedge(word) or (has_need and word is "and" | "then") {
      return true
    }
  }

  has_need and not clause.is_lead
}

// As in "With a nod from legal, remove it" or "Ask legal. Remove it".
fn is_precondition(words: Words, clause: Clause) -> Bool {
  var start = clause.start
  while start < clause.end and phrases.is_connective(words.at(start)) { start += 1 }
  if phrases.starts_proviso(words, start) { return true }

  next = clause.end + 1
  is_last_task = clause.is_lead
    or next >= words.count()
    or phrases.starts_reason(words, next)
    or (words.at(clause.end) == "," and phrases.trigger_at(words, next) is not none)
  phrases.is_preparation(words.at(start)) and not is_last_task
}

// A task can be anything, so the opening words and those that lead to the first condition may have
// any form. Everywhere else, words count as a remark only if they start as one is known to.
fn has_known_form(words: Words, clause: Clause) -> Bool {
  if clause.is_lead and not clause.follows_condition {
    return clause.start == clause.end or phrases.joiner(words.at(clause.end - 1)) is none
  }

  var starts_part = clause.follows_condition or not clause.is_first, is_reason = false
  for at in clause.start..clause.end {
    word = words.at(at)
    if at > clause.start and words.starts_line_with_capital(at) { starts_part = true }
    if phrases.is_pause(word) {
      if not phrases.starts_reason(words, at - 1) { starts_part = true }
    } else if phrases.starts_reason(words, at) {
      (starts_part, is_reason) = (false, true)
    } else if is_reason and phrases.joiner(word) is not none {
      return false  // as in "once #1 closes (see the wiki) and QA is happy"
    } else if starts_part and not phrases.is_filler(word) {
      if not phrases.starts_task(words, at, clause.is_first) { return false }
      starts_part = false
    }
  }

  true
}
