// Finds the condition in a reminder's text. Words in a condition that it doesn't understand become
// an unread event, and are never skipped, so that they keep the reminder from coming due.
import time { Date }
import ./amounts
import ./conditions { Condition, Facts }
import ./dates
import ./deadlines
import ./phrases { Joiner, Trigger }
import ./remarks { Clause }
import ./tickets
import ./words { Words }

// Parentheses that nest deeper than this are left unread, so that they can't overflow the stack.
const max_nesting = 16

type Parser { words: read Words, written_by: Date }

// A condition, and the position after its last word.
data Parsed { condition: Condition, end: Int }

// One side of an "and" or an "or". It's `loose` if it's a list of tickets, as in "#1 or #2", that
// has no verb of its own to hold it together.
data Operand { condition: Condition, end: Int, loose: Joiner? = none }

pub type Reading =
  | condition(Condition)  // It has to hold.
  | doubt(Text)           // It may add to the condition, in a way that can't be read.
  | remark                // It says what to do or why, or it's only punctuation.

// A run of words, and how it was read.
pub data Passage { start: Int, end: Int, reading: Reading }

// Whether nothing that was read stands in the way of being due.
pub spec fn all_hold(readings: [Reading], facts: Facts) -> Bool {
  every reading in readings {
    match reading {
      :condition(condition) => conditions.is_known_true(condition, facts)
      :doubt(_) => false
      :remark => true
    }
  }
}

// Doubts alone don't make a condition, since a reminder that has none may say anything.
pub fn whole_condition(readings: [Reading]) -> Condition {
  claim every facts: Facts {
    conditions.is_known_true(result, facts)
      == (all_hold(readings, facts) and readings.any(reading => reading is :condition(_)))
  }

  claim every reading in readings {
    if reading is :doubt(wording) {
      result is :event(:unstated) or conditions.depends_on(result, wording)
    }
  }

  var stated = List<Condition>(), doubts = List<Condition>()
  for at, reading in readings {
    invariant stated.is_empty() == not readings[..at].any(earlier => earlier is :condition(_))
    invariant every facts: Facts {
      all_hold(readings[..at], facts)
        == (doubts.is_empty() and every part in stated { conditions.is_known_true(part, facts) })
    }

    invariant every doubt in doubts { doubt is :event(:unread(_)) }
    invariant every earlier in readings[..at] {
      if earlier is :doubt(wording) { doubts.has(:event(:unread(wording))) }
    }

    match reading {
      :condition(condition) => stated.push(condition)
      :doubt(wording) => doubts.push(:event(:unread(wording)))
      :remark => {}
    }
  }

  if stated.is_empty() { :event(:unstated) } else { join(:all, stated + doubts) }
}

// Reads the text as if its deadlines weren't there.
pub fn parse(text: Str, written_by: Date) -> List<Reading> {
  // However the text is worded, a word that names a ticket or a time, or starts a condition, is in
  // a passage that's returned as a condition or as a doubt. Only deadlines are left out first.
  spec kept = deadlines.cut_from_text(text, written_by)
  claim every at in 0..kept.count() {
    if matters(kept, at) {
      any passage in passages_of(kept, written_by) {
        passage.start <= at < passage.end
          and passage.reading is not :remark
          and result.has(passage.reading)
      }
    }
  }

  words = deadlines.cut_from_text(text, written_by)
  passages_of(words, written_by).map(passage => passage.reading)
}

// Reads all of these words, as they stand.
pub fn passages_of(words: Words, written_by: Date) -> List<Passage> {
  Parser { words, written_by }.passages()
}

spec fn matters(words: Words, at: Int) -> Bool {
  phrases.starts_condition(words, at)
    or (remarks.is_mention(words, at) and not phrases.ends_clause(words.at(at)))
}

fn Parser.passages(self) -> List<Passage> {
  // No word is passed over, and none that matters is taken for a remark.
  claim every at in 0..@words.count() {
    any passage in result { passage.start <= at < passage.end }
  }

  claim every passage in result {
    if passage.reading is :remark {
      every at in passage.start..passage.end { not matters(@words, at) }
    }
  }

  var passages = List<Passage>(), start = 0, is_first = true, follows_condition = false
  while start < @words.count() {
    end = @clause_end(start)
    clause = Clause {
      start,
      end,
      is_lead: phrases.starts_condition(@words, end),
      is_first,
      follows_condition,
    }

    // In "after March, because …, or once #1 closes", it's unknown how much the "or" covers.
    if follows_condition and (@words.at(start) == "or" or @words.at(end - 1) == "or") {
      whole = @unread(0, @words.count())
      return [Passage { start: 0, end: whole.end, reading: :condition(whole.condition) }]
    }

    if clause.is_lead {
      chain = @chain(end, none, 0)
      if @changes_meaning(clause) {
        unread = @unread(start, chain.end).condition
        passages.push(Passage { start, end: chain.end, reading: :condition(unread) })
      } else {
        passages.push(Passage { start, end, reading: @read_clause(clause) })
        passages.push(Passage { start: end, end: chain.end, reading: :condition(chain.condition) })
      }

      (start, follows_condition) = (chain.end, true)
    } else {
      passages.push(Passage { start, end: end + 1, reading: @read_clause(clause) })
      start = end + 1
    }

    if clause.start < end { is_first = false }
  }

  passages
}

fn Parser.clause_end(self, start: Int) -> Int {
  claim result >= start
    and (phrases.starts_condition(@words, result) or phrases.ends_clause(@words.at(result)))
  claim every at in start..result { not phrases.starts_condition(@words, at) }

  var at = start
  while not (phrases.starts_condition(@words, at) or phrases.ends_clause(@words.at(at))) { at += 1 }
  at
}

fn Parser.read_clause(self, clause: Clause) -> Reading {
  if remarks.is_remark(@words, clause) {
    :remark
  } else {
    :doubt(@words.wording(clause.start, clause.end))
  }
}

// Reads text that's a condition from start to end, and needs no "once" or "on" to introduce it.
pub fn parse_bare(text: Str, written_by: Date) -> Condition {
  require not text.trim().is_empty()

  words = deadlines.cut_from_condition(text, written_by)
  parser = Parser { words, written_by }
  chain = parser.chain(0, Trigger { edge: :starts, names_time: true, end: 0 }, 0)
  count = words.count()
  if chain.end == count { chain.condition } else { parser.unread(0, count).condition }
}

// Whether the clause that leads to a condition makes it mean something else.
fn Parser.changes_meaning(self, lead: Clause) -> Bool {
  trigger = phrases.trigger_at(@words, lead.end) else return false
  word = @words.at(@words.after(lead.end, "only") else lead.end)
  may_be_shifted = word is "after" | "before" | "from" | "starting"
  may_be_history = word == "after" or trigger.edge == :starts
  (may_be_shifted and amounts.may_be_delay(@words, lead.start, lead.end))
    or (may_be_history and @is_in_past_tense(lead))
    or @words.at(@words.beside(lead.end, -1)) is "not" | "even"
    or amounts.may_be_quantity(@words, lead.start, lead.end, trigger.end)
}

fn Parser.is_in_past_tense(self, clause: Clause) -> Bool {
  for at in clause.start..clause.end {
    if phrases.is_past_tense(@words.at(at)) and @words.at(at - 1) != "be" { return true }
  }

  false
}

fn join(joiner: Joiner, take parts: List<Condition>) -> Condition {
  require parts.size > 0
  claim every facts: Facts {
    conditions.is_known_true(result, facts) == match joiner {
      :all => every part in old parts { conditions.is_known_true(part, facts) }
      :any => any part in old parts { conditions.is_known_true(part, facts) }
    }
  }

  claim if joiner == :all and (old parts).size > 1 {
    result is :all(joined) and joined == old parts
  }

  if parts is [only] { return only }
  match joiner {
    :all => :all(parts)
    :any => :any(parts)
  }
}

// Reads operands that are joined by "and", or by "or". A mix of the two can be grouped in more than
// one way, and so can an "or" beside unknown words, so then the whole chain is unread.
fn Parser.chain(self, start: Int, outer: Trigger?, depth: Int) -> Parsed {
  var parts = List<Condition>(), joiners = Set<Joiner>(), trigger = outer, at = start
  loop {
    own_trigger = phrases.trigger_at(@words, at)
    trigger = own_trigger else trigger
    operand = @operand(own_trigger?.end else at, trigger, depth) else {
      end = @unread_end(at)
      if joiners.has(:any) or @has_or(at, end) { return @unread(start, end) }
      parts.push(@unread(at, end).condition)
      return Parsed { condition: join(:all, parts), end }
    }

    parts.push(operand.condition)
    if operand.loose is some(joiner) { joiners.add(joiner) }
    (joiner, next) = @link(operand.end, depth) else {
      if joiners.size > 1 { return @unread(start, operand.end) }
      end = @after_whichever(operand.end) else operand.end
      return Parsed { condition: join(if joiners.has(:any) { :any } else { :all }, parts), end }
    }

    joiners.add(joiner)
    at = next
  }
}

// If the chain goes on after an operand, returns how it's joined and where the next one starts.
fn Parser.link(self, start: Int, depth: Int) -> (Joiner, Int)? {
  var at = start
  if depth == 0 and @words.at(at) is ")" | "]" { at += 1 }
  has_pause = phrases.is_pause(@words.at(at))
  if @words.at(at) is "." | ";" { at += 1 }
  while has_pause and phrases.is_pause(@words.at(at)) { at += 1 }
  if phrases.joiner(@words.at(at)) is some(joiner) {
    return if phrases.starts_remark(@words, at + 1) { none } else { (joiner, at + 1) }
  }

  // Whatever else follows a comma may be one more thing that has to happen.
  is_over = phrases.ends_sentence(@words.at(at))
    or phrases.starts_remark(@words, at)
    or phrases.trigger_at(@words, at) is not none
    or @after_whichever(start) is not none
  if has_pause and not is_over { (:all, at) } else { none }
}

fn Parser.after_whichever(self, at: Int) -> Int? {
  verb_at = try @words.after_any(at, [", whichever", "whichever"])
  @words.after_any(verb_at, ["comes first", "happens first", "is first", "is sooner", "is earlier"])
}

fn Parser.operand(self, start: Int, trigger: Trigger?, depth: Int) -> Operand? {
  at = @words.after_any(start, ["both", "either"]) else start
  operand = try (@group(at, trigger, depth) else @date(at, try trigger) else @ticket_list(at))

  // In "once #42 closes in production", the last words change what the first ones mean.
  if phrases.can_follow_operand(@words, operand.end) { operand } else { none }
}

fn Parser.group(self, at: Int, trigger: Trigger?, depth: Int) -> Operand? {
  if @words.at(at) != "(" or depth == max_nesting { return none }
  inner = @chain(at + 1, trigger, depth + 1)
  Operand { condition: inner.condition, end: try @words.after(inner.end, ")") }
}

fn Parser.date(self, start: Int, trigger: Trigger) -> Operand? {
  end_of = phrases.after_end_of(@words, start)
  at = end_of else start
  (_, date_end) = try dates.parse(@words, at, :starts, @written_by)
  (verb_edge, end) = phrases.date_verb_at(@words, date_end) else (trigger.edge, date_end)
  if end == start + 1 and dates.is_year(@words.at(at)) and not trigger.names_time { return none }

  (event, _) =
    try dates.parse(@words, at, if end_of is none { verb_edge } else { :is_over }, @written_by)
  Operand { condition: :event(event), end }
}

// Reads "#42", "ticket 42 is closed" or "issues 1, 2 and 3 close".
fn Parser.ticket_list(self, start: Int) -> Operand? {
  has_noun = phrases.is_ticket_noun(@words.at(start))
  (first, first_end) = try @ticket(start, has_noun)
  var parts: List<Condition> = [first], joiner: Joiner? = none, end = first_end
  loop {
    joiner_at = @words.after(end, ",") else end
    next_joiner = phrases.joiner(@words.at(joiner_at))
    next_at = if next_joiner is none { joiner_at } else { joiner_at + 1 }
    if next_at == end { break }
    is_date = dates.surely_starts_at(@words, next_at)
      or phrases.date_verb_at(@words, next_at + 1) is not none
    (next, next_end) = @ticket(next_at, has_noun and not is_date) else break

    // In "after ticket 42 and 2020", the second number could be either.
    if dates.is_year(@words.at(next_at)) and not @words.at(start).ends_with("s") { return none }
    if joiner is not none and next_joiner != joiner { return none }
    joiner = next_joiner
    parts.push(next)
    end = next_end
  }

  condition = join(joiner else :all, parts)
  if phrases.after_closing_verb(@words, end) is some(verb_end) {
    return Operand { condition, end: verb_end }
  }

  Operand { condition, end, loose: joiner }
}

fn Parser.ticket(self, start: Int, allows_bare_number: Bool) -> (Condition, Int)? {
  has_noun = phrases.is_ticket_noun(@words.at(start))
  at = if has_noun { start + 1 } else { start }
  word = @words.at(at)
  if word.bytes is ['0'..='9', ..] and not (has_noun or allows_bare_number) { return none }
  (:event(:ticket(try tickets.parse_id(word))), at + 1)
}

// Unknown words run to the end of the sentence or of the parentheses that they're in, or until
// something that is known starts again.
fn Parser.unread_end(self, start: Int) -> Int {
  var at = start, depth = 0
  while not phrases.ends_sentence(@words.at(at)) {
    word = @words.at(at)
    if word == "(" { depth += 1 }
    if word == ")" { depth -= 1 }
    if depth < 0 { break }
    if at > start and depth == 0 and word is "," | "and" {
      if phrases.trigger_at(@words, at + 1) is not none { break }
      if phrases.starts_remark(@words, at + 1) { break }
    }

    at = deadlines.next_word(@words, at, @written_by)
  }

  at
}

fn Parser.has_or(self, start: Int, end: Int) -> Bool {
  for at in start..end {
    if phrases.joiner(@words.at(at)) == :any { return true }
  }

  false
}

// A plain "once" or "when" is left off, so that reminders that wait for the same thing match.
fn Parser.unread(self, start: Int, end: Int) -> Parsed {
  first = if start == end and start > 0 {
    start - 1  // The sentence stops short, as in "after March and".
  } else if start + 1 < end and @words.at(start) is "once" | "when" | "after" | "until" {
    start + 1
  } else {
    start
  }

  Parsed { condition: :event(:unread(@words.wording(first, end))), end }
}
