// Ticket ids, and the file that gives each ticket's state.
import ./conditions { TicketState }

pub data BadLine { line_number: Int, problem: Text }

pub BadLine is Shown {
  fn text(self) -> Text { "line {@line_number}: {@problem}" }
}

const separators = ascii_set(" \t,:")

// Reads 42 or #42, or a number that has a prefix, such as PAY-42, acme/shop#42 or a URL. The prefix
// is kept, so that another project's ticket is never taken for one of ours.
pub fn parse_id(word: Str) -> Text? {
  prefix_end = word.bytes.find_last_where(byte => not byte.is_digit())
  if not (try word.bytes.last()).is_digit() { return none }
  last = prefix_end else return word
  if last == 0 and word[0] == '#' { return word[1..] }
  if word[0].is_letter() and word[last] is '-' | '#' | '/' { word.upper_ascii() } else { none }
}

const joined_nouns: List<Str> = ["issue", "ticket", "bug", "gh", "pr"]

// Whether a part of this word names a ticket in a way that gives no id, as issue57 or GH_57 does.
pub fn has_joined_number(word: Str) -> Bool {
  lower = word.bytes.lower_ascii()
  for at in 0..lower.size {
    if at > 0 and (lower[at - 1].is_letter() or lower[at - 1].is_digit()) { continue }
    for noun in joined_nouns {
      rest = lower[at..].strip_prefix(noun) else continue
      if starts_with_number(rest.strip_prefix("_") else rest) { return true }
    }
  }

  false
}

// The number has to end its part of the word, since gh0st is a name.
fn starts_with_number(text: [u8]) -> Bool {
  end = text.find_where(byte => not byte.is_digit()) else text.size
  end > 0 and (end == text.size or not text[end].is_letter())
}

fn parse_state(text: Str) -> TicketState {
  match text.lower_ascii() {
    "closed" | "done" | "fixed" | "resolved" | "merged" => :closed
    "open" | "reopened" | "new" | "todo" | "in progress" | "in review" | "blocked" => :open
    else => :unrecognized(text)
  }
}

// Reads lines such as "42 closed" or "PAY-7,open".
pub fn parse(text: Str) -> Map<Text, TicketState> {
  var states = Map<Text, TicketState>()
  for index, untrimmed in text.lines() {
    line = untrimmed.trim()
    line_number = index + 1
    if line.is_empty() or line == "#" or line.starts_with("# ") { continue }

    (id, state) = parse_line(line) else fail BadLine {
      line_number,
      problem: "expected a ticket and its state, as in: 42 closed",
    }

    if states.get(id) is some(earlier) and earlier != state {
      fail BadLine { line_number, problem: "ticket {id} was already given another state" }
    }

    states[id] = state
  }

  states
}

fn parse_line(line: Str) -> (Text, TicketState)? {
  (first_field, _) = line.cut(',')
  word = try first_field.words().first()
  state = line[line.skip(word.size, separators)..]
  if state.is_empty() { return none }
  (try parse_id(word.trim_suffix(":")), parse_state(state))
}
