// Follows JavaScript's brackets, since whether a slash starts a regex depends on what came before.
import ./languages { is_word_byte }

type Frame =
  | parentheses(is_header: Bool)  // as in "if (…)", which a statement follows
  | braces(is_block: Bool)

// `ended_before_statement` is about the last bracket that closed.
pub type Nesting { frames: List<Frame>, ended_before_statement: Bool }

pub const brackets = "()\{}"

pub fn Nesting.new() -> Nesting { Nesting { frames: [], ended_before_statement: false } }

// Takes note of a byte of code. `code` is the source before it, up to the last that isn't space or
// a comment.
pub fn Nesting.pass(edit self, code: [u8], byte: u8) {
  match byte {
    '(' => @frames.push(:parentheses(ends_with_word(code, words_before_header)))
    '{' => @frames.push(:braces(@starts_block(code)))
    ')' => {
      @ended_before_statement = @frames.last() is some(:parentheses(true))
      if @frames.last() is some(:parentheses(_)) { _ = @frames.pop() }
    }
    '}' => {
      while @frames.last() is some(:parentheses(_)) { _ = @frames.pop() }
      @ended_before_statement = @frames.pop() is some(:braces(true))
    }
    else => {}
  }
}

fn Nesting.starts_block(self, code: [u8]) -> Bool {
  code.last() is none | some(';' | '{' | '}' | ')' | ':' | '>')
    or ends_with_word(code, ["else", "do"])
    or not @expects_value(code)
}

const words_before_header: List<Str> = ["if", "while", "for", "for await", "with"]

const words_before_value: List<Str> = [
  "return", "typeof", "case", "in", "of", "else", "do", "void", "throw", "yield", "await",
  "default", "instanceof", "new", "delete",
]

// Whether a value can start after `code`, and not an operator.
pub fn Nesting.expects_value(self, code: [u8]) -> Bool {
  match code {
    [] | [.., '.', '.', '.'] => true
    [.., '+', '+'] | [.., '-', '-'] => false
    // TypeScript has a ! that follows a value.
    [.., before, '!'] if is_word_byte(before) or before is ')' | ']' => {
      @expects_value(code[..code.size - 1])
    }
    [.., ')' | '}'] => @ended_before_statement
    [.., last] => "(,=:[!&|?\{;+-*%>~^".has(last) or ends_with_word(code, words_before_value)
  }
}

fn ends_with_word(code: [u8], words: [Str]) -> Bool {
  words.any(word => {
    code.strip_suffix(word) is some(before)
      and not (before.last() is some(last) and (is_word_byte(last) or last is '.' | '$'))
  })
}
