// Works out which comment lines start a reminder, and where each reminder ends.
import ./comment_lines { Line, joined }
import ./headings { Heading }
import ./parser
import ./words { Words }

const markers: List<Str> = ["TODO", "FIXME", "HACK", "XXX", "REMINDER"]
const before_marker = ascii_set(" \t@\\/#*([")
const before_clause = ascii_set(".,;:!?-/#*()[]")

pub spec fn ends_with_marker(line: [u8], end: Int) -> Bool {
  0 < end <= line.size and any marker in markers {
    marker.size <= end and line[end - marker.size..end].equals_no_case_ascii(marker)
  }
}

// Whether a marker in capitals and a colon start here, and aren't the end of a word or in quotes.
spec fn is_plain_marker(line: [u8], at: Int) -> Bool {
  (at == 0 or line[at - 1] is not ('A'..='Z' | 'a'..='z' | '0'..='9' | '_' | '"' | '\'' | '`'))
    and any marker in markers {
      at + marker.size < line.size
        and line[at..at + marker.size] == marker.bytes
        and line[at + marker.size] == ':'
    }
}

// Returns the position after the line's first marker. Prose that only mentions "the TODO list", or
// "a hack", has none.
pub fn after_marker(line: [u8]) -> Int? {
  claim if result is some(end) { ends_with_marker(line, end) }

  // Whatever else is on its line, a "TODO:" is never missed.
  claim every at in 0..line.size {
    if is_plain_marker(line, at) { result is not none }
  }

  for at in 0..line.size {
    if at > 0 and (is_in_word(line[at - 1]) or is_quote(line[at - 1])) { continue }
    for marker in markers {
      end = at + marker.size
      word = line.slice(at, end) else continue
      if word.equals_no_case_ascii(marker) and is_marker(line[..at], word, line[end..]) {
        return end
      }
    }
  }

  none
}

// Returns the words on a line that come before the marker that ends at `marker_end`.
pub fn lead_in(line: [u8], marker_end: Int) -> [u8] {
  start = (line[..marker_end].find_last_where(byte => not byte.is_letter()) else -1) + 1
  line[..(line[..start].find_last_where(byte => not before_marker.has(byte)) else -1) + 1]
}

fn is_in_word(byte: u8) -> Bool { byte.is_letter() or byte.is_digit() or byte == '_' }
fn is_quote(byte: u8) -> Bool { byte is '"' | '\'' | '`' }

fn is_marker(before: [u8], word: [u8], after: [u8]) -> Bool {
  // The word may go on, as TODOS and TODO.md do.
  if (after.strip_prefix(".") else after).first() is some(next) and is_in_word(next) {
    return false
  }

  is_upper = word.all(byte => byte is 'A'..='Z')
  is_labeled = after.first() is some(':' | '(')
  match before {
    // It may end a longer name, as in docs/TODO or context.TODO().
    [.., last, '.' | '/' | '\\' | '-' | '@' | '(' | '['] if is_in_word(last) => {
      is_upper and is_labeled and not after.starts_with("()")
    }
    [.., '@' | '\\'] => true
    _ if before.find_last_where(is_in_word) is none => is_upper or is_labeled
    _ if before.trim_end().last() is some(last) and before_clause.has(last) => is_upper
    else => is_upper and is_labeled
  }
}

// A reminder's lines, as positions in the file's list of comment lines. Those from `above` to
// `first` aren't part of it, but they're unfinished text that may put a condition on it.
pub data Extent { above: Int, first: Int, end: Int, heading: Heading? }

// Whether this line belongs to the same reminder as the one before it.
pub spec fn carries_on(lines: [Line], index: Int) -> Bool {
  0 < index < lines.size
    and after_marker(lines[index].text) is none
    and continues(lines[index - 1], lines[index])
}

pub fn find(lines: [Line]) -> List<Extent> {
  // Every line with a marker starts a reminder, and no line is in two.
  claim every index, line in lines {
    (after_marker(line.text) is not none) == result.any(extent => extent.first == index)
  }

  claim result.map(extent => lines[extent.first])
    == lines.filter(line => after_marker(line.text) is not none)

  // A reminder has each line that carries it on, and stops at the first that doesn't.
  claim every extent in result {
    not carries_on(lines, extent.end)
      and every index in extent.first + 1..extent.end { carries_on(lines, index) }
  }

  claim every extent in result { headings.is_known_for(extent, lines) }
  claim every extent in result { 0 <= extent.first < extent.end <= lines.size }
  claim every i in 0..result.size {
    every j in 0..i { result[j].end <= result[i].first }
  }

  var extents = List<Extent>()
  for index, line in lines {
    invariant every extent in extents { 0 <= extent.first < extent.end <= index }
    invariant every i in 0..extents.size - 1 { extents[i].end < index }
    invariant every extent in extents { extent.end == index or not carries_on(lines, extent.end) }
    invariant every extent in extents {
      every inner in extent.first + 1..extent.end { carries_on(lines, inner) }
    }

    if after_marker(line.text) is some(marker_end) {
      has_lead_in = not lead_in(line.text, marker_end).is_empty()
      count = count_unfinished(lines[(extents.last()?.end else 0)..index], line)
      heading = headings.over(lines, index, extents.last())
      start = max(index - count, heading?.end else 0)  // A heading counts only once.
      may_bind = runs_in(lines[index - count..index], line, has_lead_in)
        or has_binding_line(lines[start..index], line)
      above = if may_bind { start } else { index }
      extents.push(Extent { above, first: index, end: index + 1, heading })
    } else if edit extents.last() is some(open) and open.end == index {
      if continues(lines[index - 1], line) { open.end = index + 1 }
    }
  }

  extents
}

// Returns the text below the reminder that ends at `end`, if that may be more of its condition. It
// goes on as far as a reminder would.
pub fn running_on(lines: [Line], end: Int) -> List<u8>? {
  var at = end
  while lines.get(at) is some(line) and is_gap(lines[at - 1], line) { at += 1 }

  (last, next) = (lines[end - 1], try lines.get(at))
  if next.number > lines[at - 1].number + 1 or not has_words(next.text) { return none }

  is_mid_sentence = at == end
    and next.follows_comment
    and not is_finished(last.text)
    and next.text[0] is not 'A'..='Z'
  if after_marker(next.text) is some(marker_end) {
    text = lead_in(next.text, marker_end)
    has_lead_in = text.any(byte => byte.is_letter())
    return if has_lead_in and (is_mid_sentence or runs_on(last.text, text)) { text } else { none }
  }

  paragraph = paragraph_at(lines, at)
  below = words_of(paragraph)
  may_go_on = runs_on(last.text, next.text)
    or last.text.ends_with(":")
    or (is_mid_sentence and not next.is_attached)
    or parser.opens_condition(below)
    or parser.opens_wait(below)
  if may_go_on { paragraph.map(line => line.text).join(" ") } else { none }
}

fn words_of(lines: [Line]) -> Words { Words(joined(lines).utf8_lossy()) }

fn paragraph_at(lines: [Line], start: Int) -> [Line] {
  var end = start + 1
  while lines.get(end) is some(line)
      and after_marker(line.text) is none
      and continues(lines[end - 1], line) {
    end += 1
  }

  lines[start..end]
}

// Whether this is a blank line or a rule, in the same comment as the line before.
fn is_gap(previous: Line, line: Line) -> Bool {
  line.follows_comment and line.number <= previous.number + 1 and not has_words(line.text)
}

const documentation_tags: List<Str> = [
  "@param", "@return", "@returns", "@throws", "@see", "@author", "@since", "@deprecated",
  "@example", "@type", "@typedef", "@typeParam",
]

// The word has to end there, or it's somebody's name, such as @seema.
fn starts_with_tag(line: [u8]) -> Bool {
  end = line.find_where(byte => not (is_in_word(byte) or byte is '@' | '-')) else line.size
  documentation_tags.any(tag => tag.bytes == line[..end])
}

fn continues(previous: Line, line: Line) -> Bool {
  line.number <= previous.number + 1
    and has_words(line.text)
    and not starts_with_tag(line.text)
    and ((line.is_attached and not is_aside(previous.text)) or runs_on(previous.text, line.text))
}

// The marks that join or group conditions count as words.
pub fn has_words(line: [u8]) -> Bool {
  line.any(byte => byte.is_letter() or byte.is_digit() or byte >= 128 or byte is '&' | '(' | ')')
    or line == "||".bytes
}

pub fn is_finished(line: [u8]) -> Bool { line.last() is some('.' | '!' | '?') }

// Counts the lines of unfinished text at the end of `above`, which is right above the marker's
// line.
fn count_unfinished(above: [Line], marked: Line) -> Int {
  var start = above.size
  while start > 0 and is_unfinished_above(above[start - 1], above.get(start) else marked) {
    start -= 1
  }

  above.size - start
}

// Whether unfinished text runs into the marker's line as a whole, as "Once #1 closes," does.
fn runs_in(above: [Line], marked: Line, has_lead_in: Bool) -> Bool {
  last = above.last() else return false
  has_lead_in or leads_on(last.text, marked) or parser.opens_condition(words_of(above))
}

fn leads_on(line: [u8], marked: Line) -> Bool { line.ends_with(":") or runs_on(line, marked.text) }

// Whether any line of it would count alone, or says to keep or wait until something.
fn has_binding_line(above: [Line], marked: Line) -> Bool {
  text = joined(above).utf8_lossy()
  lines = text.lines().map(line => line.trim_end())

  // A border of stars may have hidden the end of a sentence.
  unfinished = lines[(lines.find_last_where(line => is_finished(line)) else -1) + 1..]
  parser.has_condition_line(Words(unfinished.join("\n")))
    or unfinished.any(line => counts_alone(line, marked))
}

fn counts_alone(line: Str, marked: Line) -> Bool {
  words = Words(line)
  (leads_on(line, marked) or parser.opens_condition(words)) and parser.is_in_doubt(words, false)
}

fn is_unfinished_above(above: Line, line: Line) -> Bool {
  line.follows_comment
    and line.number <= above.number + 1
    and has_words(above.text)
    and not is_finished(above.text)
}

// Whether the line ends with a whole reminder in parentheses, as in "Slow (TODO: cache it)".
fn is_aside(line: [u8]) -> Bool {
  at = after_marker(line) else return false
  rest = line[at..]
  line[..at].has('(')
    and rest.ends_with(")")
    and rest.count(byte => byte == ')') > rest.count(byte => byte == '(')
}

const linking_words: List<Str> = [
  "and", "or", "but", "only", "once", "when", "if", "unless", "until", "after", "provided",
]

// Whether a sentence plainly goes on in the next line. That outweighs the layout, since leaving the
// line out could drop part of the condition.
fn runs_on(previous: [u8], next: [u8]) -> Bool {
  previous.ends_with(",") or is_linking(previous.words().last()) or is_linking(next.words().first())
}

fn is_linking(word: [u8]?) -> Bool {
  word is some(bytes) and linking_words.any(linking => linking.bytes == bytes)
}
