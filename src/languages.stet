// The delimiters of each language's comments and strings. LANGUAGES.md describes the format.
import glob
import json { Json }

pub type Delimiter = Text
  where not it.is_empty() and not it.has('\n'), "must be one or more characters on one line"

pub type Opener = Delimiter where not it.starts_with(tag_placeholder), "can't start with <tag>"

pub data CommentSyntax {
  open: Opener,
  close: Delimiter? = none,  // With none, the comment runs to the end of its line.
  nests: Bool = false,
  starts_word: Bool = false,  // as in a shell, where $# and a#b aren't comments
  tag: Text = "",
}

pub type StringKind =
  | quoted
  | character   // only if it closes after one character, so that Rust's 'a and C's 1'000 are code
  | regex       // only where a value can start, so that a division is code
  | arithmetic  // only if its parentheses balance up to its close, so that ((a) | b) is code

// Code inside a string, such as ${…}. It stops at any character in `ends` that's outside the pairs
// in `brackets`, and outside any `block`.
pub data Hole {
  open: Delimiter,
  ends: Delimiter,
  brackets: Pairs = "",
  comments: Bool = true,
  block: Block? = none,
}

// Commands that brackets needn't balance between, as with a shell's "case x in a) b;; esac".
pub data Block { open: Delimiter, close: Delimiter }

pub type Pairs = Text where it.size % 2 == 0, "must be pairs of brackets"

pub data StringSyntax {
  kind: StringKind = :quoted,
  open: List<Opener>,
  close: Delimiter,
  escape: Delimiter? = none,
  multiline: Bool = false,
  tag: Text = "",
  max_tag: Size? = none,        // the longest tag that the language allows
  plain: List<Delimiter> = [],  // sequences that are only text, such as a doubled quote
  greedy: Bool = false,         // whether """" is a quote and then the close
  after_word: Bool = true,      // whether it can open right after a letter or a digit
  quotes: Text = "",            // characters that open a string inside it, as in ${a:-"}"}
  holes: List<Hole> = [],
  backslash_may_escape: Bool = false,  // whether some files have it as the escape, and others don't
}

// In a delimiter, this stands for any run of the characters that `tag` lists. The run in the close
// has to repeat the one in the open, as in r##"…"##.
pub const tag_placeholder = "<tag>"

// `tag` lists characters and ranges of them, as in "a-z_".
pub fn is_in_tag(tag: [u8], byte: u8) -> Bool {
  var at = 0
  while at < tag.size {
    last = if at + 2 < tag.size and tag[at + 1] == '-' { at + 2 } else { at }
    if tag[at] <= byte <= tag[last] { return true }
    at = last + 1
  }

  false
}

pub fn is_word_byte(byte: u8) -> Bool {
  byte.is_letter() or byte.is_digit() or byte == '_' or byte >= 128
}

// `open` is followed by a word. The string runs from the next line to a line that has only that
// word, which may be `indented`. By the rules of `posix`, the word may be a number, and only tabs
// indent it.
pub data HeredocSyntax { open: Delimiter, indented: Bool = false, posix: Bool = false }

// After a line that has only `command` and `text`, that text ends statements and opens nothing,
// until the next line with that command. MySQL's client has "DELIMITER $$".
pub data Terminator { command: Delimiter, text: Delimiter }

pub data Language {
  name: Text,
  files: List<Text>,
  comments: List<CommentSyntax>,
  strings: List<StringSyntax>,  // This has no default, since leaving it out would expose strings.
  heredocs: List<HeredocSyntax> = [],
  code: List<Delimiter> = [],  // sequences that open nothing, such as a shell's \"
  jsx: Bool = false,           // whether a value can be an element, such as <p>Don't</p>
  terminator: Terminator? = none,
}

pub Language is Json

// The language as it's written where a backslash that may escape does.
pub fn Language.with_escapes(self) -> Language {
  var language = copy self
  for edit string in language.strings {
    if string.backslash_may_escape { string.escape = "\\" }
  }

  language
}

pub fn parse(text: [u8]) -> List<Language> { json.decode_strict<List<Language>>(text) }

const built_in_json: [u8] = embed "languages.json"

pub fn built_in() -> List<Language> {
  parse(built_in_json) catch e { panic("languages.json is invalid: {e}") }
}

// Returns the first language that has a pattern for this file's name.
pub fn for_file(languages: [Language], path: Str) -> read Language? {
  from languages

  (first, last) = path.cut_last('/')
  name = (last else first).lower_ascii()
  languages.first_where(language => {
    language.files.any(pattern => glob.matches_wildcard(pattern.lower_ascii(), name))
  })
}

fn name_for(path: Str) -> Text? { (try for_file(built_in(), path)).name }

expect name_for(each("Main.java", "src/A.JAVA")) == "Java"
expect name_for(each("notes.txt", "a.java/README", "java")) is none

test "a language file with a mistake is refused" {
  rest = each(
    `"comments": []`,
    `"comments": [{"open": ""}], "strings": []`,
    `"comments": [{"open": "(*", "closes": "*)"}], "strings": []`,
  )
  expect parse("[\{\"name\": \"X\", \"files\": [], {rest}}]") fails json.Error { .. }
}
