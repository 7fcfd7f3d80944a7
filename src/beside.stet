// Decides which of the comment text around a reminder may add to its condition: the lines above it,
// the words before its marker and the paragraph below it.
import time { Date }
import ./comment_lines { Line, joined }
import ./extents { Extent }
import ./markers
import ./parser { Reading }
import ./phrases
import ./remarks
import ./sentences
import ./words { Words, is_quote }

// The text `above` and `below` isn't the reminder's own and is never parsed, so each is an unknown
// part. `lead_in` has the words before the marker, unless they go on from the lines above. Then
// they're judged and quoted with those.
pub data Beside { above: Text?, lead_in: Text, below: Text? }

pub fn find(lines: [Line], extent: Extent) -> Beside {
  lead_in = markers.lead_in(lines[extent.first].text, extent.marker_end).utf8_lossy()
  below = text_below(lines, extent.end).map(text => text.utf8_lossy())
  above = lines_above(lines, extent, not lead_in.is_empty())
  if above.is_empty() { return Beside { above: none, lead_in, below } }

  words = Words("{joined(above).utf8_lossy()} {lead_in}")
  Beside { above: doubt_in(words, not lead_in.is_empty()), lead_in: "", below }
}

// The words before a marker are mostly about the code, so they state a condition only if they open
// with one.
pub fn parse_lead_in(lead_in: Str, written_by: Date) -> List<Reading> {
  if lead_in.is_empty() { return [] }

  words = Words(lead_in)
  if phrases.starts_condition(words, 0) { return parser.parse(lead_in, written_by) }
  if doubt_in(words, has_lead_in: true) is some(text) { [:doubt(text)] } else { [] }
}

// Returns the unfinished lines right above a reminder if they may be about it, or else no lines.
fn lines_above(lines: [Line], extent: Extent, has_lead_in: Bool) -> [Line] {
  var start = extent.first
  while start > extent.previous_end and is_unfinished_above(lines[start - 1], lines[start]) {
    start -= 1
  }

  // A heading is a part of its own, so it isn't quoted again.
  above = lines[max(start, extent.heading?.end else 0)..extent.first]
  last = above.last() else return above
  is_about_reminder = has_lead_in
    or reads_as_clause(joined(lines[start..extent.first]).utf8_lossy(), last.text)
    or any_line_binds(above)
  if is_about_reminder { above } else { above[..0] }
}

fn is_unfinished_above(above: Line, line: Line) -> Bool {
  line.follows_comment
    and line.number <= above.number + 1
    and sentences.has_words(above.text)
    and not sentences.is_finished(above.text)
}

// Whether text reads as a clause of the reminder below it, by how it ends or how it opens.
fn reads_as_clause(text: Str, last_line: [u8]) -> Bool {
  expects_more(last_line) or opens_condition(Words(text))
}

fn expects_more(line: [u8]) -> Bool { line.ends_with(":") or sentences.ends_midway(line) }

// Text that only describes the code as a whole can still have a line that holds the reminder back.
fn any_line_binds(above: [Line]) -> Bool {
  text = joined(above).utf8_lossy()
  lines = text.lines().map(line => line.trim_end())

  // A border of stars may have hidden the end of a sentence.
  unfinished = lines[(lines.find_last_where(line => sentences.is_finished(line)) else -1) + 1..]
  words = Words(unfinished.join("\n"))
  condition_opens_a_line(words)
    or says_to_wait(words)
    or unfinished.any(line => reads_as_clause(line, line) and is_in_doubt(Words(line), false))
}

// Returns the text below the reminder that ends at `end`, if that may be more of its condition.
fn text_below(lines: [Line], end: Int) -> List<u8>? {
  var at = end
  while lines.get(at) is some(line) and is_gap(lines[at - 1], line) { at += 1 }

  (last, next) = (lines[end - 1], try lines.get(at))
  if next.number > lines[at - 1].number + 1 or not sentences.has_words(next.text) { return none }

  is_mid_sentence = at == end
    and next.follows_comment
    and not sentences.is_finished(last.text)
    and next.text[0] is not 'A'..='Z'

  // Of the next reminder, only the words before its marker can belong to this one.
  if markers.after_marker(next.text) is some(marker_end) {
    text = markers.lead_in(next.text, marker_end)
    has_lead_in = text.any(byte => byte.is_letter())
    may_go_on = has_lead_in and (is_mid_sentence or sentences.spans(last.text, text))
    return if may_go_on { text } else { none }
  }

  paragraph = lines[at..extents.end_of(lines, at)]
  words = Words(joined(paragraph).utf8_lossy())
  may_go_on = expects_more(last.text)
    or sentences.starts_midway(next.text)
    or (is_mid_sentence and not next.is_attached)
    or opens_condition(words)
    or opens_wait(words)
  if may_go_on { paragraph.map(line => line.text).join(" ") } else { none }
}

// Whether this is a blank line or a rule, in the same comment as the line before.
fn is_gap(previous: Line, line: Line) -> Bool {
  line.follows_comment and line.number <= previous.number + 1 and not sentences.has_words(line.text)
}

// Returns the words before a marker as they were written, if they may add to its condition.
fn doubt_in(words: Words, has_lead_in: Bool) -> Text? {
  if is_in_doubt(words, has_lead_in) { words.wording(0, words.count()) } else { none }
}

fn is_in_doubt(words: Words, has_lead_in: Bool) -> Bool {
  for at in 0..words.count() {
    // With no words before the marker, a comma at the end of any line may lead on to it.
    may_lead_on = at == words.count() - 1 or (not has_lead_in and words.starts_line(at + 1))
    if remarks.may_add_condition(words, at)
        or (words.starts_line(at) and phrases.starts_proviso(words, at))
        or (may_lead_on and words.at(at) == ",") {
      return true
    }
  }

  false
}

// Whether the words start as a part of a condition might.
fn opens_condition(words: Words) -> Bool {
  start = after_opening_marks(words)
  phrases.joiner(words.at(start)) is not none
    or condition_opens_at(words, start, remarks.has_mention(words, start, words.count()))
}

// Whether a condition opens at the start of any line, wherever it ends.
fn condition_opens_a_line(words: Words) -> Bool {
  // These describe the text from `at` on, so that no line searches all those below it.
  var opens = false, has_mention = false
  for at in reverse 0..words.count() {
    has_mention = has_mention or remarks.is_mention(words, at)
    if not is_opening_mark(words.at(at)) { opens = condition_opens_at(words, at, has_mention) }
    if opens and words.starts_line(at) { return true }
  }

  false
}

// An "if" or a "when" is usually about the code, so a ticket or a time has to be named after it.
fn condition_opens_at(words: Words, at: Int, has_mention: Bool) -> Bool {
  if words.at(at) is "if" | "when" | "whenever" { return has_mention }

  phrases.starts_condition(words, at) or remarks.is_mention(words, at)
}

// Whether the words start by saying to keep or wait until something.
fn opens_wait(words: Words) -> Bool {
  phrases.starts_keeping(words, after_opening_marks(words)) and says_to_wait(words)
}

// Whether a sentence says to keep or wait until something. "Loops until it's empty" doesn't.
fn says_to_wait(words: Words) -> Bool {
  var is_keeping = false
  for at in 0..words.count() {
    if is_keeping and words.at(at) is "until" | "till" { return true }
    if phrases.ends_whole_sentence(words, at) { is_keeping = false }
    if phrases.starts_keeping(words, at) { is_keeping = true }
  }

  false
}

fn after_opening_marks(words: Words) -> Int {
  var at = 0
  while is_opening_mark(words.at(at)) { at += 1 }
  at
}

fn is_opening_mark(word: Str) -> Bool { word is "(" | "[" | "-" or is_quote(word) }
