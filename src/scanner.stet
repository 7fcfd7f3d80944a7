// Finds the comments and the string literals in a source file. It works on bytes, since old files
// often aren't UTF-8.
import ./languages { CommentSyntax, Hole, Language, StringSyntax, Terminator, is_word_byte }
import ./nesting { Markup, Nesting }

pub type Kind = line_comment | block_comment | string

// A comment or a string. Its body is what lies between its delimiters.
pub data Piece {
  kind: Kind,
  start: Size,
  body_start: Size,
  body_end: Size,
  end: Size,
  is_closed: Bool,
} where start <= body_start <= body_end <= end

type Syntax = comment(read CommentSyntax) | string(read StringSyntax)

// An opening delimiter that was found in the source.
data Opening { syntax: Syntax, end: Int, tag: [u8] }

// Where a piece's body ends, and where its closing delimiter does.
data Ending { body_end: Int, end: Int, is_closed: Bool = true }

type Scanner {
  source: [u8],
  language: read Language,
  can_open: [Bool; 256],
  can_nest: [Bool; 256],  // the bytes that a Nesting has to see, if the language needs one
  closed_names: Set<List<u8>>,
}

// A place in code. `code_end` is the end of the last thing that wasn't space or a comment, and
// `depth` counts the strings that this code is inside. `heredocs` start when this line ends.
data Cursor {
  at: Int,
  code_end: Int,
  depth: Int,
  sees_comments: Bool = true,
  has_terminator: Bool = false,  // whether the language's terminator is in force
  heredocs: Deque<Heredoc> = Deque(),
  nesting: Nesting = Nesting(),
}

data Heredoc { last_line: List<u8>, indent: AsciiSet? }

// Below this many strings, the rest of the file counts as unclosed, so that the stack is safe.
const max_depth_of_strings = 200

pub spec fn are_apart(pieces: [Piece]) -> Bool {
  every i in 0..pieces.size {
    every j in 0..i { pieces[j].end <= pieces[i].start }
  }
}

pub fn scan(source: [u8], language: Language) -> List<Piece> {
  // No byte is in both a comment and a string.
  claim are_apart(result)

  scanner = Scanner(source, language)
  var pieces = List<Piece>(), cursor = Cursor { at: 0, code_end: 0, depth: 0 }
  while cursor.at < source.size {
    invariant are_apart(pieces) and every piece in pieces { piece.end <= cursor.at }

    if scanner.step(edit cursor) is some(piece) { pieces.push(piece) }
  }

  pieces
}

fn Scanner.new(source: [u8], language: Language) -> Scanner {
  var can_open = [false; 256]
  for comment in language.comments { can_open[comment.open[0]] = true }
  for string in language.strings {
    for open in string.open { can_open[open[0]] = true }
  }

  for heredoc in language.heredocs { can_open[heredoc.open[0]] = true }
  for code in language.code { can_open[code[0]] = true }
  if language.terminator is some(terminator) { can_open[terminator.text[0]] = true }

  var can_nest = [false; 256]
  if language.strings.any(string => string.kind == :regex) {
    for byte in nesting.brackets.bytes { can_nest[byte] = true }
  }

  var closed_names = Set<List<u8>>()
  if language.jsx {
    for byte in "<>\{}".bytes { can_nest[byte] = true }
    closed_names = nesting.closed_names(source)
  }

  Scanner { source, language, can_open, can_nest, closed_names }
}

fn Scanner.has_at(self, at: Int, text: [u8]) -> Bool {
  at < @source.size and @source[at..].starts_with(text)
}

fn Scanner.line_end(self, at: Int) -> Int { at + @source[at..].find_or_end('\n') }

// Moves past one piece, or a little code.
fn Scanner.step(self, edit cursor: Cursor) -> Piece? {
  claim cursor.at >= old cursor.at
  claim if result is some(piece) { piece.start == old cursor.at and piece.end == cursor.at }

  byte = @source[cursor.at]
  var found: Piece? = none, code_size: Size = 1
  if cursor.nesting.is_in_element() and @pass_markup(edit cursor) is some(markup) {
    return @markup_piece(edit cursor, markup)
  }

  if @language.terminator is some(terminator)
      and (cursor.at == 0 or @source[cursor.at - 1] == '\n') {
    cursor.has_terminator = @has_terminator_from(cursor, terminator)
  }

  if byte == '\n' and cursor.heredocs.pop_front() is some(heredoc) {
    found = @heredoc_body(cursor.at, heredoc)
  } else if @can_open[byte] {
    if @language.code.first_where(code => @has_at(cursor.at, code)) is some(code) {
      code_size = code.size
    } else if cursor.has_terminator
        and @language.terminator is some(terminator)
        and @has_at(cursor.at, terminator.text) {
      code_size = terminator.text.size
    } else if cursor.sees_comments and @heredoc_at(cursor.at) is some((heredoc, size)) {
      cursor.heredocs.push_back(heredoc)
      code_size = size
    } else if @opening_at(cursor) is some(opening) {
      found = @piece(cursor, opening)
    }
  }

  if found is some(piece) {
    cursor.at = piece.end
    if piece.kind == :string { cursor.code_end = piece.end }
  } else {
    if @can_nest[byte] { @pass_bracket(edit cursor) }
    cursor.at += code_size
    if not byte.is_space() { cursor.code_end = cursor.at }
  }

  found
}

const byte_order_mark = "\u{feff}"

// Whether the terminator is in force from the line of code that starts here.
fn Scanner.has_terminator_from(self, cursor: Cursor, terminator: Terminator) -> Bool {
  row = @source[cursor.at..@line_end(cursor.at)]
  line = (row.strip_prefix(byte_order_mark) else row).trim()
  if not line.starts_with_no_case_ascii(terminator.command) { return cursor.has_terminator }

  rest = line[terminator.command.size..]
  if rest.is_empty() or not blanks.has(rest[0]) { return cursor.has_terminator }

  argument = rest.trim_start()
  if not cursor.has_terminator { return argument == terminator.text.bytes }

  // Inside a statement, it may be a column's name, as in "delimiter CHAR(1)" or "delimiter = ','".
  is_name = (is_word_byte(argument[0]) or argument[0] == '=')
    and not @source[..cursor.code_end].ends_with(terminator.text)
  is_name or argument.starts_with(terminator.text)
}

fn Scanner.pass_bracket(self, edit cursor: Cursor) {
  (code, rest) = (@source[..cursor.code_end], @source[cursor.at..])
  if rest[0] is '<' | '>' {
    cursor.nesting.pass_angle(code, rest, @closed_names)
  } else {
    cursor.nesting.pass(code, rest[0])
  }
}

fn Scanner.pass_markup(self, edit cursor: Cursor) -> Markup? {
  cursor.nesting.pass_markup(@source[..cursor.code_end], @source[cursor.at..], @closed_names)
}

// Moves past a part of a JSX element. Its text counts as a string.
fn Scanner.markup_piece(self, edit cursor: Cursor, markup: Markup) -> Piece? {
  start = cursor.at
  (:syntax(size) | :literal(size, _)) = markup
  end = start + size
  cursor.at = end
  if not @source[start].is_space() { cursor.code_end = end }
  :literal(_, is_closed) = markup else return none
  Piece { kind: :string, start, body_start: start, body_end: end, end, is_closed }
}

fn Scanner.piece(self, cursor: Cursor, opening: Opening) -> Piece {
  claim result.start == cursor.at

  (kind, ending): (Kind, Ending) = match opening.syntax {
    :comment(comment) => (
      if comment.close is none { :line_comment } else { :block_comment },
      @comment_ending(comment, opening),
    )
    :string(string) => (:string, @string_ending(string, opening, cursor.depth))
  }

  Piece {
    kind,
    start: cursor.at,
    body_start: opening.end,
    body_end: ending.body_end,
    end: ending.end,
    is_closed: ending.is_closed,
  }
}

const word_breaks = ascii_set(" \t\r\n;&|(")

// The longest delimiter wins, so that """ isn't taken for an empty string and a quote.
fn Scanner.opening_at(self, cursor: Cursor) -> Opening? {
  from self

  // A prefix, such as the r of a raw string, isn't one at the end of a longer word.
  at = cursor.at
  is_after_word = at > 0 and is_word_byte(@source[at - 1])
  if is_after_word and is_word_byte(@source[at]) { return none }

  var longest: Opening? = none
  starts_word = at == 0 or word_breaks.has(@source[at - 1])
  for comment in @language.comments {
    if not cursor.sees_comments or (comment.starts_word and not starts_word) { continue }
    (end, tag) = @after_open(at, comment.open, comment.tag) else continue
    if end > (longest?.end else at) { longest = Opening { syntax: :comment(comment), end, tag } }
  }

  for string in @language.strings {
    if is_after_word and not string.after_word { continue }
    for open in string.open {
      (end, tag) = @after_open(at, open, string.tag, string.max_tag) else continue
      if end > (longest?.end else at) and @can_start(string, cursor, end) {
        longest = Opening { syntax: :string(string), end, tag }
      }
    }
  }

  longest
}

// Returns the end of the opening delimiter that's here, and its tag.
fn Scanner.after_open(
  self,
  at: Int,
  open: Str,
  tag_characters: Str,
  max_tag: Size? = none,
) -> (Int, [u8])? {
  from self

  if @source[at] != open[0] { return none }

  (before, after) = open.cut_text(languages.tag_placeholder)
  if not @has_at(at, before) { return none }
  start = at + before.size
  rest = after else return (start, @source[start..start])
  var end = start
  limit = min(@source.size, start + (max_tag else @source.size))
  while end < limit and languages.is_in_tag(tag_characters, @source[end]) { end += 1 }
  if rest.is_empty() or @has_at(end, rest) { (end + rest.size, @source[start..end]) } else { none }
}

fn Scanner.can_start(self, string: StringSyntax, cursor: Cursor, body_start: Int) -> Bool {
  match string.kind {
    :quoted => true
    // With no space between them, < and / are more likely a closing tag.
    :regex => cursor.nesting.expects_value(@source[..cursor.code_end])
      or (cursor.code_end < cursor.at and @source[..cursor.code_end].ends_with("<"))
    :character => (string.escape is some(escape) and @has_at(body_start, escape))
      or (@source.decode_char(body_start) is some((_, size))
        and @has_at(body_start + size, string.close))
    :arithmetic => @after_balanced(body_start) is some(end) and @has_at(end, string.close)
  }
}

// Returns the position of the first ) that has no ( from `start` on.
fn Scanner.after_balanced(self, start: Int) -> Int? {
  var depth = 0
  for offset, byte in @source[start..] {
    if byte == '(' { depth += 1 }
    if byte == ')' { depth -= 1 }
    if depth < 0 { return start + offset }
    if depth > max_depth_of_strings { break }  // Each level would search the rest again.
  }

  none
}

fn Opening.fill_in(self, delimiter: Str) -> List<u8> {
  delimiter.bytes.replace(languages.tag_placeholder, @tag)
}

fn unclosed(at: Int) -> Ending { Ending { body_end: at, end: at, is_closed: false } }

fn Scanner.comment_ending(self, comment: CommentSyntax, opening: Opening) -> Ending {
  close_pattern = comment.close else {
    end = @line_end(opening.end)
    return Ending { body_end: end, end }
  }

  open = opening.fill_in(comment.open)
  close = opening.fill_in(close_pattern)
  var at = opening.end, depth = 1
  while at < @source.size {
    if @has_at(at, close) {
      depth -= 1
      if depth == 0 { return Ending { body_end: at, end: at + close.size } }
      at += close.size
    } else if comment.nests and @has_at(at, open) {
      depth += 1
      at += open.size
    } else {
      at += 1
    }
  }

  unclosed(at)
}

fn Scanner.string_ending(self, string: StringSyntax, opening: Opening, depth: Int) -> Ending {
  close = opening.fill_in(string.close)
  var at = opening.end, is_in_class = false  // A regex doesn't close inside [ and ].
  while at < @source.size and (string.multiline or @source[at] != '\n') {
    if string.plain.first_where(plain => @has_at(at, plain)) is some(plain) {
      at += plain.size
    } else if @has_at(at, close)
        and not is_in_class
        and not (string.greedy and @has_at(at + 1, close)) {
      return Ending { body_end: at, end: at + close.size }
    } else if string.holes.first_where(hole => @has_at(at, hole.open)) is some(hole) {
      at = @after_hole(hole, at + hole.open.size, depth + 1)
    } else if string.escape is some(escape) and @has_at(at, escape) {
      at = @after_escaped(at + escape.size)
    } else if string.quotes.bytes.has(@source[at]) {
      at = @after_inner_string(at, depth + 1)
    } else {
      if string.kind == :regex and @source[at] is '[' | ']' { is_in_class = @source[at] == '[' }
      at += 1
    }
  }

  unclosed(at)
}

fn Scanner.after_escaped(self, at: Int) -> Int {
  if at == @source.size { at } else if @has_at(at, "\r\n") { at + 2 } else { at + 1 }
}

fn Scanner.after_inner_string(self, start: Int, depth: Int) -> Int {
  if depth > max_depth_of_strings { return @source.size }

  var cursor = Cursor { at: start, code_end: start, depth, sees_comments: false }
  _ = @step(edit cursor)
  cursor.at
}

// The whole literal counts as a string. Its holes are scanned only because they may hold quotes.
fn Scanner.after_hole(self, hole: Hole, start: Int, depth: Int) -> Int {
  if depth > max_depth_of_strings { return @source.size }

  var cursor = Cursor { at: start, code_end: start, depth, sees_comments: hole.comments }
  var open_brackets = 0, open_blocks = 0
  while cursor.at < @source.size {
    at = cursor.at
    if hole.block is some(block) {
      if @has_command(cursor, start, block.open) { open_blocks += 1 }
      if open_blocks > 0 and @has_command(cursor, start, block.close) { open_blocks -= 1 }
    }

    is_outside = open_brackets == 0 and open_blocks == 0
    if is_outside and hole.ends.bytes.has(@source[at]) { return at + 1 }
    _ = @step(edit cursor)
    if open_blocks == 0
        and cursor.at == at + 1
        and hole.brackets.bytes.find(@source[at]) is some(index) {
      open_brackets += if index % 2 == 0 { 1 } else { -1 }
    }
  }

  @source.size
}

// Whether a command with this name starts here, in the code that began at `code_start`.
fn Scanner.has_command(self, cursor: Cursor, code_start: Int, name: Str) -> Bool {
  if not @has_at(cursor.at, name) { return false }
  if @source.get(cursor.at + name.size) is some(next) and not ends_heredoc_word.has(next) {
    return false
  }

  code = @source[code_start..cursor.code_end]
  code.last() is none | some(';' | '&' | '|' | '(' | ')' | '{')
    or @source[cursor.code_end..cursor.at].has('\n')
    or nesting.ends_with_word(code, ["if", "elif", "while", "until", "then", "do", "else"])
}

const blanks = ascii_set(" \t")
const tabs = ascii_set("\t")
const ends_heredoc_word = ascii_set(" \t\r\n;&|()<>,")

// Reads <<EOF or << 'END OF TEXT', and returns its size too.
fn Scanner.heredoc_at(self, at: Int) -> (Heredoc, Size)? {
  syntax = try @language.heredocs
    .filter(heredoc => @has_at(at, heredoc.open))
    .max_by(heredoc => heredoc.open.size)
  start = @source.skip(at + syntax.open.size, blanks)
  if (try @source.get(start)).is_digit() and not syntax.posix { return none }  // as in 1 << 4

  var last_line = List<u8>(), end: Int = start, quote: u8? = none
  while @source.get(end) is some(byte) and byte != '\n' {
    if quote is none and ends_heredoc_word.has(byte) { break }
    if quote is none and byte == ']' { return none }  // as in a[1<<n]
    if quote == byte {
      quote = none
    } else if quote is none and byte is '"' | '\'' {
      quote = byte
    } else if quote is not none or byte != '\\' {
      last_line.push(byte)
    }

    end += 1
  }

  if end == start { return none }
  indent: AsciiSet? = if not syntax.indented { none } else if syntax.posix { tabs } else { blanks }
  (Heredoc { last_line, indent }, end - at)
}

// `start` is the line break before the heredoc's first line.
fn Scanner.heredoc_body(self, start: Int, heredoc: Heredoc) -> Piece {
  claim result.start == start

  var end = start, is_closed = false
  while end < @source.size and not is_closed {
    line_start = if heredoc.indent is some(indent) {
      @source.skip(end + 1, indent)
    } else {
      end + 1
    }

    end = @line_end(line_start)
    line = @source[line_start..end]
    is_closed = (line.strip_suffix("\r") else line) == heredoc.last_line
  }

  Piece { kind: :string, start, body_start: start, body_end: end, end, is_closed }
}
