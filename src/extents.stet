// Works out which comment lines each reminder has.
import ./comment_lines { Line, joined }
import ./headings { Heading }
import ./markers
import ./parser
import ./sentences
import ./words { Words }

// A reminder's lines, as positions in the file's list of comment lines. Those from `above` to
// `first` aren't part of it, but they're unfinished text that may put a condition on it.
pub data Extent { above: Int, first: Int, end: Int, heading: Heading? }

// Whether this line belongs to the same reminder as the one before it.
pub spec fn is_continuation(lines: [Line], index: Int) -> Bool {
  0 < index < lines.size
    and not markers.has_marker(lines[index].text)
    and continues(lines[index - 1], lines[index])
}

pub fn find(lines: [Line]) -> List<Extent> {
  // Every line with a marker starts a reminder, and no line is in two.
  claim every index, line in lines {
    markers.has_marker(line.text) == result.any(extent => extent.first == index)
  }

  claim result.map(extent => lines[extent.first])
    == lines.filter(line => markers.has_marker(line.text))

  // A reminder has each line that continues it, and stops at the first that doesn't.
  claim every extent in result {
    not is_continuation(lines, extent.end)
      and every index in extent.first + 1..extent.end { is_continuation(lines, index) }
  }

  claim every extent in result { headings.is_known_for(extent, lines) }
  claim every extent in result { 0 <= extent.first < extent.end <= lines.size }
  claim every i in 0..result.size {
    every j in 0..i { result[j].end <= result[i].first }
  }

  var extents = List<Extent>()
  for index, line in lines {
    previous_end = extents.last()?.end else 0
    if index < previous_end { continue }
    marker_end = markers.after_marker(line.text) else continue

    has_lead_in = not markers.lead_in(line.text, marker_end).is_empty()
    count = count_unfinished(lines[previous_end..index], line)
    heading = headings.over(lines, index, extents.last())
    start = max(index - count, heading?.end else 0)  // A heading counts only once.
    may_bind = runs_in(lines[index - count..index], line, has_lead_in)
      or has_binding_line(lines[start..index], line)
    above = if may_bind { start } else { index }
    extents.push(Extent { above, first: index, end: end_of(lines, index), heading })
  }

  extents
}

// Returns where a reminder that starts on the line at `first` ends.
pub fn end_of(lines: [Line], first: Int) -> Int {
  require 0 <= first < lines.size
  claim first < result <= lines.size
  claim not is_continuation(lines, result)
    and every index in first + 1..result { is_continuation(lines, index) }

  var end = first + 1
  while lines.get(end) is some(line)
      and continues(lines[end - 1], line)
      and not markers.has_marker(line.text) {
    end += 1
  }

  end
}

// Returns the text below the reminder that ends at `end`, if that may be more of its condition. It
// goes on as far as a reminder would.
pub fn running_on(lines: [Line], end: Int) -> List<u8>? {
  var at = end
  while lines.get(at) is some(line) and is_gap(lines[at - 1], line) { at += 1 }

  (last, next) = (lines[end - 1], try lines.get(at))
  if next.number > lines[at - 1].number + 1 or not sentences.has_words(next.text) { return none }

  is_mid_sentence = at == end
    and next.follows_comment
    and not sentences.is_finished(last.text)
    and next.text[0] is not 'A'..='Z'
  if markers.after_marker(next.text) is some(marker_end) {
    text = markers.lead_in(next.text, marker_end)
    has_lead_in = text.any(byte => byte.is_letter())
    return if has_lead_in and (is_mid_sentence or sentences.spans(last.text, text)) {
      text
    } else {
      none
    }
  }

  paragraph = lines[at..end_of(lines, at)]
  below = words_of(paragraph)
  may_go_on = sentences.spans(last.text, next.text)
    or last.text.ends_with(":")
    or (is_mid_sentence and not next.is_attached)
    or parser.opens_condition(below)
    or parser.opens_wait(below)
  if may_go_on { paragraph.map(line => line.text).join(" ") } else { none }
}

fn words_of(lines: [Line]) -> Words { Words(joined(lines).utf8_lossy()) }

// Whether this is a blank line or a rule, in the same comment as the line before.
fn is_gap(previous: Line, line: Line) -> Bool {
  line.follows_comment and line.number <= previous.number + 1 and not sentences.has_words(line.text)
}

const documentation_tags: List<Str> = [
  "@param", "@return", "@returns", "@throws", "@see", "@author", "@since", "@deprecated",
  "@example", "@type", "@typedef", "@typeParam",
]

// The word has to end there, or it's somebody's name, such as @seema.
fn starts_with_tag(line: [u8]) -> Bool {
  end = line.find_where(byte => not (markers.is_in_word(byte) or byte is '@' | '-')) else line.size
  documentation_tags.any(tag => tag.bytes == line[..end])
}

fn continues(previous: Line, line: Line) -> Bool {
  line.number <= previous.number + 1
    and sentences.has_words(line.text)
    and not starts_with_tag(line.text)
    and ((line.is_attached and not is_aside(previous.text))
      or sentences.spans(previous.text, line.text))
}

// Counts the lines of unfinished text at the end of `above`, which is right above the marker's
// line.
fn count_unfinished(above: [Line], marked: Line) -> Int {
  var start = above.size
  while start > 0 and is_unfinished_above(above[start - 1], above.get(start) else marked) {
    start -= 1
  }

  above.size - start
}

// Whether unfinished text runs into the marker's line as a whole, as "Once #1 closes," does.
fn runs_in(above: [Line], marked: Line, has_lead_in: Bool) -> Bool {
  last = above.last() else return false
  has_lead_in or leads_on(last.text, marked) or parser.opens_condition(words_of(above))
}

fn leads_on(line: [u8], marked: Line) -> Bool {
  line.ends_with(":") or sentences.spans(line, marked.text)
}

// Whether any line of it would count alone, or says to keep or wait until something.
fn has_binding_line(above: [Line], marked: Line) -> Bool {
  text = joined(above).utf8_lossy()
  lines = text.lines().map(line => line.trim_end())

  // A border of stars may have hidden the end of a sentence.
  unfinished = lines[(lines.find_last_where(line => sentences.is_finished(line)) else -1) + 1..]
  parser.has_condition_line(Words(unfinished.join("\n")))
    or unfinished.any(line => counts_alone(line, marked))
}

fn counts_alone(line: Str, marked: Line) -> Bool {
  words = Words(line)
  (leads_on(line, marked) or parser.opens_condition(words)) and parser.is_in_doubt(words, false)
}

fn is_unfinished_above(above: Line, line: Line) -> Bool {
  line.follows_comment
    and line.number <= above.number + 1
    and sentences.has_words(above.text)
    and not sentences.is_finished(above.text)
}

// Whether the line ends with a whole reminder in parentheses, as in "Slow (TODO: cache it)".
fn is_aside(line: [u8]) -> Bool {
  at = markers.after_marker(line) else return false
  rest = line[at..]
  line[..at].has('(')
    and rest.ends_with(")")
    and rest.count(byte => byte == ')') > rest.count(byte => byte == '(')
}
