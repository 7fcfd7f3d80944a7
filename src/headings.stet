// Finds the heading that a reminder is under, such as "When #57 closes:".
import ./comment_lines { Line, joined }
import ./extents { Extent }
import ./markers
import ./phrases
import ./remarks
import ./sentences
import ./words { Words }

// A heading's lines, as positions in the file's list of comment lines.
pub data Heading { first: Int, end: Int }

// Whether a heading ends above this line, in the same comment.
pub spec fn is_below_heading(lines: [Line], index: Int) -> Bool {
  0 < index < lines.size
    and lines[index].is_same_comment
    and (ending_at(lines, index - 1) is not none or is_below_heading(lines, index - 1))
}

pub spec fn is_known_for(extent: Extent, lines: [Line]) -> Bool {
  (extent.heading is not none) == is_below_heading(lines, extent.first)
}

// Returns the heading that the line at `index` is under. The search stops at the reminder before
// it, so that no line is searched twice.
pub fn over(lines: [Line], index: Int, previous: Extent?) -> Heading? {
  require 0 <= index < lines.size
  proved require if previous is some(extent) { is_known_for(extent, lines) }
  claim (result is not none) == is_below_heading(lines, index)

  var at = index
  while at > 0 and lines[at].is_same_comment {
    invariant is_below_heading(lines, at) == is_below_heading(lines, index)

    if previous is some(extent) and extent.first == at { return extent.heading }
    at -= 1
    if ending_at(lines, at) is some(heading) { return heading }
  }

  none
}

// Returns the heading as it was written, on one line.
pub fn Heading.wording(self, lines: [Line]) -> Text {
  words = @words(lines)
  words.wording(0, words.count())
}

fn Heading.words(self, lines: [Line]) -> Words { Words(joined(lines[@first..@end]).utf8_lossy()) }

fn ending_at(lines: [Line], last: Int) -> Heading? {
  if not ends_with_colon(lines[last]) or markers.has_marker(lines[last].text) { return none }

  var first = last
  while first > 0 and wraps(lines[first - 1], lines[first]) { first -= 1 }
  heading = Heading { first, end: last + 1 }
  if names_condition(heading.words(lines)) { heading } else { none }
}

const borders = ascii_set(" \t*#=-_/")  // as in "== When #57 closes: =="

fn before_border(line: Line) -> [u8] {
  line.text[..(line.text.find_last_where(byte => not borders.has(byte)) else -1) + 1]
}

fn ends_with_colon(line: Line) -> Bool { before_border(line).ends_with(":") }

// Whether the text above goes on in this line. A full stop may only end a short form, as in "i.e.",
// so a new sentence needs its capital.
fn wraps(above: Line, line: Line) -> Bool {
  line.is_same_comment
    and sentences.has_words(above.text)
    and not ends_with_colon(above)
    and not (sentences.is_finished(before_border(above)) and line.text.first() is some('A'..='Z'))
    and not markers.has_marker(above.text)
}

// Whether the words name a ticket, a time or a condition, as a heading has to.
fn names_condition(words: Words) -> Bool {
  for at in 0..words.count() {
    if words.after(at - 1, "the following :") is not none { continue }

    starts_clause = phrases.ends_clause(words.at(at - 1)) or words.starts_line_with_capital(at)
    if remarks.may_add_condition(words, at)
        or remarks.may_name_event(words, at)
        or (starts_clause and phrases.starts_proviso(words, at)) {
      return true
    }
  }

  false
}
