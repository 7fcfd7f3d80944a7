// Recognizes the marker that starts a reminder, such as "TODO:".

const marker_words: List<Str> = ["TODO", "FIXME", "HACK", "XXX", "REMINDER"]
const before_marker = ascii_set(" \t@\\/#*([")
const before_clause = ascii_set(".,;:!?-/#*()[]")

pub spec fn ends_with_marker(line: [u8], end: Int) -> Bool {
  0 < end <= line.size and any marker in marker_words {
    marker.size <= end and line[end - marker.size..end].equals_no_case_ascii(marker)
  }
}

// Whether a marker in capitals and a colon start here, and aren't the end of a word or in quotes.
spec fn is_plain_marker(line: [u8], at: Int) -> Bool {
  (at == 0 or line[at - 1] is not ('A'..='Z' | 'a'..='z' | '0'..='9' | '_' | '"' | '\'' | '`'))
    and any marker in marker_words {
      at + marker.size < line.size
        and line[at..at + marker.size] == marker.bytes
        and line[at + marker.size] == ':'
    }
}

// Returns the position after the line's first marker. Prose that only mentions "the TODO list", or
// "a hack", has none.
pub fn after_marker(line: [u8]) -> Int? {
  claim if result is some(end) { ends_with_marker(line, end) }

  // Whatever else is on its line, a "TODO:" is never missed.
  claim every at in 0..line.size {
    if is_plain_marker(line, at) { result is not none }
  }

  for at in 0..line.size {
    if at > 0 and (is_in_word(line[at - 1]) or is_quote(line[at - 1])) { continue }
    for marker in marker_words {
      end = at + marker.size
      word = line.slice(at, end) else continue
      if word.equals_no_case_ascii(marker) and is_marker(line[..at], word, line[end..]) {
        return end
      }
    }
  }

  none
}

pub fn has_marker(line: [u8]) -> Bool { after_marker(line) is not none }

// Returns the words on a line that come before the marker that ends at `marker_end`.
pub fn lead_in(line: [u8], marker_end: Int) -> [u8] {
  start = (line[..marker_end].find_last_where(byte => not byte.is_letter()) else -1) + 1
  line[..(line[..start].find_last_where(byte => not before_marker.has(byte)) else -1) + 1]
}

pub fn is_in_word(byte: u8) -> Bool { byte.is_letter() or byte.is_digit() or byte == '_' }
fn is_quote(byte: u8) -> Bool { byte is '"' | '\'' | '`' }

fn is_marker(before: [u8], word: [u8], after: [u8]) -> Bool {
  // The word may go on, as TODOS and TODO.md do.
  if (after.strip_prefix(".") else after).first() is some(next) and is_in_word(next) {
    return false
  }

  is_upper = word.all(byte => byte is 'A'..='Z')
  is_labeled = after.first() is some(':' | '(')
  match before {
    // It may end a longer name, as in docs/TODO or context.TODO().
    [.., last, '.' | '/' | '\\' | '-' | '@' | '(' | '['] if is_in_word(last) => {
      is_upper and is_labeled and not after.starts_with("()")
    }
    [.., '@' | '\\'] => true
    _ if before.find_last_where(is_in_word) is none => is_upper or is_labeled
    _ if before.trim_end().last() is some(last) and before_clause.has(last) => is_upper
    else => is_upper and is_labeled
  }
}
