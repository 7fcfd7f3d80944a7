// Follows JavaScript's brackets and JSX's elements. What a slash or a quote means depends on them.
import ./languages { is_word_byte }

type Frame =
  | parentheses(is_header: Bool)  // as in "if (…)", which a statement follows
  | braces(is_block: Bool)
  | tag(has_children: Bool)
  | type_arguments  // inside a tag, as in <List<Row> rows={rows} />
  | children

// `ended_before_statement` is about the last bracket that closed.
pub type Nesting { frames: List<Frame>, ended_before_statement: Bool }

// What comes next inside an element.
pub type Markup =
  | syntax(size: Size)
  | literal(size: Size, is_closed: Bool)  // text, or an attribute's value

pub const brackets = "()\{}"

pub fn Nesting.new() -> Nesting { Nesting { frames: [], ended_before_statement: false } }

// Takes note of a byte of code. `code` is the source before it, up to the last that isn't space or
// a comment.
pub fn Nesting.pass(edit self, code: [u8], byte: u8) {
  match byte {
    '(' => @frames.push(:parentheses(ends_with_word(code, words_before_header)))
    '{' => @frames.push(:braces(@starts_block(code)))
    ')' => {
      @ended_before_statement = @frames.last() is some(:parentheses(true))
      if @frames.last() is some(:parentheses(_)) { _ = @frames.pop() }
    }
    '}' => {
      while @frames.last() is some(:parentheses(_)) { _ = @frames.pop() }
      @ended_before_statement = @frames.pop() is some(:braces(true))
    }
    else => {}
  }
}

fn Nesting.starts_block(self, code: [u8]) -> Bool {
  code.last() is none | some(';' | '{' | '}' | ')' | ':' | '>')
    or ends_with_word(code, ["else", "do"])
    or not @expects_value(code)
}

const words_before_header: List<Str> = ["if", "while", "for", "for await", "with"]

const words_before_value: List<Str> = [
  "return", "typeof", "case", "in", "of", "else", "do", "void", "throw", "yield", "await",
  "default", "instanceof", "new", "delete",
]

// Whether a value can start after `code`, and not an operator.
pub fn Nesting.expects_value(self, code: [u8]) -> Bool {
  match code {
    [] | [.., '.', '.', '.'] => true
    [.., '+', '+'] | [.., '-', '-'] => false
    // TypeScript has a ! that follows a value.
    [.., before, '!'] if is_word_byte(before) or before is ')' | ']' => {
      @expects_value(code[..code.size - 1])
    }
    [.., ')' | '}'] => @ended_before_statement
    [.., last] => "(,=:[!&|?\{;+-*%>~^".has(last) or ends_with_word(code, words_before_value)
  }
}

pub fn ends_with_word(code: [u8], words: [Str]) -> Bool {
  words.any(word => {
    code.strip_suffix(word) is some(before)
      and not (before.last() is some(last) and (is_word_byte(last) or last is '.' | '$'))
  })
}

const name_marks = ascii_set("$.-:")
const spaces = ascii_set(" \t\r\n")

fn is_name_byte(byte: u8) -> Bool { is_word_byte(byte) or name_marks.has(byte) }

fn name_at(text: [u8]) -> [u8] {
  rest = text[text.skip(0, spaces)..]
  rest[..rest.find_where(byte => not is_name_byte(byte)) else rest.size]
}

// The names that have a closing tag somewhere. The <T> of a generic function usually has none.
pub fn closed_names(source: [u8]) -> Set<List<u8>> {
  var names = Set<List<u8>>(), at = 0
  while source[at..].find_bytes("</") is some(offset) {
    at += offset + 2
    names.add(name_at(source[at..]))
  }

  names
}

// Takes note of an angle bracket in code, which `rest` starts with.
pub fn Nesting.pass_angle(edit self, code: [u8], rest: [u8], closed: Set<List<u8>>) {
  if @frames.last() is some(:type_arguments) {
    if rest[0] == '<' {
      @frames.push(:type_arguments)
    } else if not code.ends_with("=") {
      _ = @frames.pop()
    }
  } else if rest[0] == '<' and @expects_value(code) {
    @open_tag(rest, closed)
  }
}

fn Nesting.open_tag(edit self, rest: [u8], closed: Set<List<u8>>) {
  is_generic = not @is_in_element() and starts_generic(rest[1..])
  @frames.push(:tag(closed.has(name_at(rest[1..])) and not is_generic))
}

// Whether what follows a < is a type parameter, as in "<T extends U>" or "<T>(a: T) => T".
fn starts_generic(text: [u8]) -> Bool {
  rest = text.trim_start()[name_at(text).size..].trim_start()
  if name_at(rest) == "extends".bytes {
    return rest["extends".size..].trim_start().first() is not some('=' | '>' | '/')
  }

  arguments = (rest.strip_prefix(">") else return false).trim_start()
  size = size_of_parentheses(arguments) else return false
  after = arguments[size..].trim_start()
  after.starts_with("=>") or (after.starts_with(":") and (size == 2 or arguments[..size].has(':')))
}

// This gives up at the next tag that could start a search of its own, so that no text is searched
// twice.
fn size_of_parentheses(text: [u8]) -> Int? {
  if not text.starts_with("(") { return none }
  var depth = 0
  for at, byte in text {
    if byte == '(' { depth += 1 }
    if byte == ')' { depth -= 1 }
    if depth == 0 { return at + 1 }
    if byte == '>' and text[at - 1] != '=' and text[at + 1..].trim_start().starts_with("(") {
      break
    }
  }

  none
}

pub fn Nesting.is_in_element(self) -> Bool { @frames.last() is some(:tag(_) | :children) }

// Moves past the start of `rest`, inside an element. Returns none if that's code or a comment.
pub fn Nesting.pass_markup(edit self, code: [u8], rest: [u8], closed: Set<List<u8>>) -> Markup? {
  if rest[0] == '{' { return none }
  if @frames.last() is some(:tag(has_children)) {
    return @pass_in_tag(code, rest, has_children, closed)
  }

  if rest[0] != '<' {
    size = rest.find_in(ascii_set("<\{")) else return :literal(rest.size, false)
    return :literal(size, true)
  }

  if rest.starts_with("</") {
    _ = @frames.pop()
    @frames.push(:tag(false))
    return :syntax(2)
  }

  @open_tag(rest, closed)
  :syntax(1)
}

fn Nesting.pass_in_tag(
  edit self,
  code: [u8],
  rest: [u8],
  has_children: Bool,
  closed: Set<List<u8>>,
) -> Markup? {
  match rest {
    ['/', '/' | '*', ..] => return none
    ['/', '>', ..] => {
      _ = @frames.pop()
      return :syntax(2)
    }
    ['>', ..] => {
      _ = @frames.pop()
      if has_children { @frames.push(:children) }
    }
    ['<', ..] => if code.ends_with("=") {
      @open_tag(rest, closed)
    } else {
      @frames.push(:type_arguments)
    }
    // An attribute's value has no escapes, and can span lines.
    ['"' | '\'', ..] if code.ends_with("=") => {
      size = rest[1..].find(rest[0]) else return :literal(rest.size, false)
      return :literal(size + 2, true)
    }
    [byte, ..] if is_name_byte(byte) or spaces.has(byte) or byte == '=' => {}
    // It wasn't a tag after all, but type parameters such as <T,>.
    else => {
      _ = @frames.pop()
      return none
    }
  }

  :syntax(1)
}
