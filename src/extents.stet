// Works out which comment lines start a reminder, and where each reminder ends.
import ./comment_lines { Line }

const markers: List<Str> = ["TODO", "FIXME", "HACK", "XXX", "REMINDER"]
const before_marker = ascii_set(" \t@/#*([")

// Returns the position after the line's first marker. Prose that only mentions "the TODO list", or
// "a hack", has none.
pub fn after_marker(line: [u8]) -> Int? {
  for at in 0..line.size {
    if at > 0 and not before_marker.has(line[at - 1]) { continue }
    for marker in markers {
      end = at + marker.size
      word = line.slice(at, end) else continue
      if word.equals_no_case_ascii(marker) and is_marker(line[..at], word, line[end..]) {
        return end
      }
    }
  }

  none
}

fn is_marker(before: [u8], word: [u8], after: [u8]) -> Bool {
  if after.first() is some(next) and (next.is_letter() or next.is_digit() or next == '_') {
    return false
  }

  is_upper = word.all(byte => byte is 'A'..='Z')
  is_labeled = after.first() is some(':' | '(')
  match before.trim_end().last() {
    none => is_upper or is_labeled
    some('@') => true
    some('.' | ',' | ';' | ':' | '-' | '/' | '#' | '*') => is_upper
    else => is_upper and is_labeled
  }
}

// A reminder's lines, as positions in the file's list of comment lines.
pub data Extent { first: Int, end: Int }

pub fn find(lines: [Line]) -> List<Extent> {
  // Every line with a marker starts a reminder, and no line is in two.
  claim every index, line in lines {
    (after_marker(line.text) is not none) == result.any(extent => extent.first == index)
  }

  claim every extent in result { 0 <= extent.first < extent.end <= lines.size }
  claim every i in 0..result.size {
    every j in 0..i { result[j].end <= result[i].first }
  }

  var extents = List<Extent>()
  for index, line in lines {
    if after_marker(line.text) is not none {
      extents.push(Extent { first: index, end: index + 1 })
    } else if edit extents.last() is some(open) and open.end == index {
      if continues(lines[index - 1], line) { open.end = index + 1 }
    }
  }

  extents
}

const documentation_tags: List<Str> = [
  "@param", "@return", "@throws", "@see", "@author", "@since", "@deprecated", "@example", "@type",
]

fn continues(previous: Line, line: Line) -> Bool {
  has_words = line.text.any(byte => byte.is_letter() or byte.is_digit() or byte >= 128)
  line.number <= previous.number + 1
    and has_words
    and not documentation_tags.any(tag => line.text.starts_with(tag))
    and ((line.is_attached and not is_aside(previous.text)) or runs_on(previous.text, line.text))
}

// Whether the line ends with a whole reminder in parentheses, as in "Slow (TODO: cache it)".
fn is_aside(line: [u8]) -> Bool {
  at = after_marker(line) else return false
  rest = line[at..]
  rest.ends_with(")") and rest.count(byte => byte == ')') > rest.count(byte => byte == '(')
}

const linking_words: List<Str> = [
  "and", "or", "but", "only", "once", "when", "if", "unless", "until", "after", "provided",
]

// Whether a sentence plainly goes on in the next line. That outweighs the layout, since leaving the
// line out could drop part of the condition.
fn runs_on(previous: [u8], next: [u8]) -> Bool {
  previous.ends_with(",") or is_linking(previous.words().last()) or is_linking(next.words().first())
}

fn is_linking(word: [u8]?) -> Bool {
  word is some(bytes) and linking_words.any(linking => linking.bytes == bytes)
}
