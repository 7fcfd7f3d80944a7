// Cuts comments into numbered lines, without their delimiters and decoration.
import ./scanner { Piece }

// `row_start` and `row_end` bound all of the comment's body that's on this line, and `text` is
// what's left of that without decoration.
pub data Line {
  number: Int,
  row_start: Size,
  row_end: Size,
  start: Size,
  text: List<u8>,
  follows_comment: Bool,  // whether there's no code between it and the line before
  is_attached: Bool,      // whether it's also laid out as part of the same comment
  is_same_comment: Bool,  // whether the two are in one block, or are consecutive line comments
}

const tab_width = 8

// The line is a run of the source's own bytes, and its number is right.
pub spec fn is_exact(line: Line, source: [u8]) -> Bool {
  line.start + line.text.size <= source.size
    and line.text == source[line.start..line.start + line.text.size]
    and line.number == 1 + source[..line.start].count(byte => byte == '\n')
}

pub spec fn avoids_strings(line: Line, pieces: [Piece]) -> Bool {
  every piece in pieces {
    piece.kind != :string or piece.end <= line.start or line.start + line.text.size <= piece.start
  }
}

spec fn is_blank(byte: u8) -> Bool { byte is ' ' | '\t'..='\r' }

spec fn is_decoration(byte: u8) -> Bool {
  byte is ' ' | '\t' | '/' | '*' | '#' | '!' | '<' | '-' | ';' | '%'
}

// The line leaves out nothing of its row but decoration before it, and white space after it.
pub spec fn is_whole(line: Line, source: [u8]) -> Bool {
  line.row_start <= line.start
    and line.start + line.text.size <= line.row_end <= source.size
    and (every at in line.row_start..line.start { is_decoration(source[at]) })
    and (every at in line.start + line.text.size..line.row_end { is_blank(source[at]) })
    and (every at in line.row_start..line.row_end { source[at] != '\n' })
}

// What's left off before the line's text isn't part of its first word. It ends in white space, or
// else in the delimiter's own last character, as /// does, and that isn't a number's # or sign.
pub spec fn keeps_first_word(line: Line, source: [u8]) -> Bool {
  line.start == line.row_start
    or line.text.is_empty()
    or is_blank(source[line.start - 1])
    or (line.row_start > 0
      and source[line.start - 1] == source[line.row_start - 1]
      and line.text[0] is not '0'..='9')
}

// The line's row is in this comment, and runs from a line break or a delimiter to the next.
pub spec fn is_row_of(line: Line, piece: Piece, source: [u8]) -> Bool {
  piece.kind != :string
    and piece.body_start <= line.row_start <= line.row_end <= piece.body_end <= source.size
    and (line.row_start == piece.body_start or source[line.row_start - 1] == '\n')
    and (line.row_end == piece.body_end or source[line.row_end] == '\n')
}

// The line is a whole line of a comment, as it's written there, and has nothing of code or a
// string.
pub spec fn is_faithful(line: Line, source: [u8], pieces: [Piece]) -> Bool {
  is_exact(line, source)
    and is_whole(line, source)
    and keeps_first_word(line, source)
    and avoids_strings(line, pieces)
    and any piece in pieces { is_row_of(line, piece, source) }
}

pub spec fn has_row_at(lines: [Line], at: Int) -> Bool {
  any line in lines { line.row_start <= at <= line.row_end }
}

pub spec fn are_in_order(lines: [Line]) -> Bool {
  every i in 0..lines.size {
    every j in 0..i { lines[j].row_end <= lines[i].row_start }
  }
}

pub fn cut(source: [u8], pieces: [Piece]) -> List<Line> {
  proved require scanner.are_apart(pieces)
  claim every line in result { is_faithful(line, source, pieces) }

  // No line of a comment is dropped, even a blank one, and no byte is in two.
  claim every piece in pieces {
    if piece.kind != :string {
      every at in piece.body_start..piece.body_end + 1 { has_row_at(result, at) }
    }
  }

  claim are_in_order(result)

  var lines = List<Line>(), number = 1, counted = 0
  for index, piece in pieces {
    // All the lines so far lie before this piece.
    invariant every line in lines { index > 0 and line.row_end <= pieces[index - 1].end }

    // The earlier comments are fully cut.
    invariant every done in 0..index {
      if pieces[done].kind != :string {
        every at in pieces[done].body_start..pieces[done].body_end + 1 { has_row_at(lines, at) }
      }
    }

    if piece.kind == :string { continue }
    var at: Int = piece.body_start
    while at <= piece.body_end {
      invariant 0 <= counted <= source.size
        and number == 1 + source[..counted].count(byte => byte == '\n')
      invariant at == piece.body_start
        or at > piece.body_end
        or (at <= source.size and source[at - 1] == '\n')
      invariant every line in lines { line.row_end <= at and line.row_end <= piece.end }
      invariant every done in 0..index {
        if pieces[done].kind != :string {
          every place in pieces[done].body_start..pieces[done].body_end + 1 {
            has_row_at(lines, place)
          }
        }
      }

      invariant every place in piece.body_start..at { has_row_at(lines, place) }

      end = at + source[at..piece.body_end].find_or_end('\n')
      is_first = at == piece.body_start
      start = at + decoration_size(source[at..end], source.get(at - 1))
      number += source[counted..start].count(byte => byte == '\n')
      counted = start
      text = source[start..start + source[start..end].trim_end().size]
      follows_comment =
        not is_first or (index > 0 and are_adjacent(source, pieces[index - 1], piece))
      is_attached =
        not is_first or (follows_comment and is_aligned(source, pieces[index - 1], piece))
      is_same_comment =
        not is_first or (follows_comment and are_one_comment(source, pieces[index - 1], piece))
      line = Line {
        number,
        row_start: at,
        row_end: end,
        start,
        text,
        follows_comment,
        is_attached,
        is_same_comment,
      }

      prove is_whole(line, source)
      prove keeps_first_word(line, source)
      lines.push(line)
      at = end + 1
    }
  }

  lines
}

// The lines as one text to be read, without the stars that border them on the right.
pub fn joined(lines: [Line]) -> List<u8> { lines.map(line => without_border(line.text)).join("\n") }

fn without_border(text: [u8]) -> [u8] {
  last = text.find_last_where(byte => byte != '*') else return text
  if spaces.has(text[last]) { text[..last] } else { text }
}

const spaces = ascii_set(" \t")
const stars = ascii_set("*")
const after_opening = ascii_set("/*#!<-;%")  // as in ///, /**, //! and ##

// `previous` is the byte before the row: the last of the delimiter, or a line break.
fn decoration_size(row: [u8], previous: u8?) -> Size {
  claim result <= row.size
  claim every at in 0..result { is_decoration(row[at]) }

  (indent, marks) = if previous == '\n' { (row.skip(0, spaces), stars) } else { (0, after_opening) }
  end = row.skip(indent, marks)
  if row[end..].trim_end().is_empty() or spaces.has(row[end]) { return row.skip(end, spaces) }

  // These marks touch a word, and may be part of it, as in "#57" or "*pointer".
  repeats = row[..end].find_where(byte => previous != byte) else end
  if repeats == 0 or row[repeats].is_digit() { indent } else { repeats }
}

// Whether only white space separates two comments.
fn are_adjacent(source: [u8], above: Piece, below: Piece) -> Bool {
  above.kind != :string and source[above.end..below.start].trim().is_empty()
}

// Whether two adjacent comments are line comments, with no empty line between them.
fn are_one_comment(source: [u8], above: Piece, below: Piece) -> Bool {
  above.kind == :line_comment
    and below.kind == :line_comment
    and source[above.end..below.start].count(byte => byte == '\n') == 1
}

// Below a comment that follows code, the next has to be indented as far, or it's taken to be about
// the next statement.
fn is_aligned(source: [u8], above: Piece, below: Piece) -> Bool {
  if not source[above.end..below.start].has('\n') { return true }

  before_above = line_before(source, above.start)
  before_above.trim().is_empty() or width(line_before(source, below.start)) >= width(before_above)
}

fn line_before(source: [u8], at: Size) -> [u8] {
  newline = source[..at].find_last('\n') else return source[..at]
  source[newline + 1..at]
}

fn width(text: [u8]) -> Int {
  var columns = 0
  for char in text.utf8_lossy().chars {
    columns = if char == '\t' { (columns + 1).round_up(tab_width) } else { columns + 1 }
  }

  columns
}
