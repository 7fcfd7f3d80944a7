// Cuts comments into numbered lines, without their delimiters and decoration.
import ./scanner { Piece }

pub data Line {
  number: Int,
  start: Size,
  text: List<u8>,
  is_attached: Bool,  // whether it's laid out as part of the same comment as the line before
}

const tab_width = 8

// The line is a run of the source's own bytes, and its number is right.
pub spec fn is_exact(line: Line, source: [u8]) -> Bool {
  line.start + line.text.size <= source.size
    and line.text == source[line.start..line.start + line.text.size]
    and line.number == 1 + source[..line.start].count(byte => byte == '\n')
}

pub spec fn avoids_strings(line: Line, pieces: [Piece]) -> Bool {
  every piece in pieces {
    piece.kind != :string or piece.end <= line.start or line.start + line.text.size <= piece.start
  }
}

pub fn cut(source: [u8], pieces: [Piece]) -> List<Line> {
  proved require scanner.are_apart(pieces)
  claim every line in result { is_exact(line, source) and avoids_strings(line, pieces) }

  var lines = List<Line>(), number = 1, counted = 0
  for index, piece in pieces {
    if piece.kind == :string { continue }
    var at: Int = piece.body_start
    while at <= piece.body_end {
      invariant 0 <= counted <= source.size
        and number == 1 + source[..counted].count(byte => byte == '\n')

      end = at + source[at..piece.body_end].find_or_end('\n')
      is_first = at == piece.body_start
      start = at + decoration_size(source[at..end], is_first)
      number += source[counted..start].count(byte => byte == '\n')
      counted = start
      size = source[start..end].trim_end().size
      is_attached = not is_first or (index > 0 and is_stacked(source, pieces[index - 1], piece))
      lines.push(Line { number, start, text: source[start..start + size], is_attached })
      at = end + 1
    }
  }

  lines
}

const spaces = ascii_set(" \t")
const after_opening = ascii_set("/*#!<-;%")  // as in ///, /**, //! and ##

fn decoration_size(line: [u8], is_first: Bool) -> Size {
  claim result <= line.size

  end = if is_first { line.skip(0, after_opening) } else { line.skip(line.skip(0, spaces), "*") }
  line.skip(end, spaces)
}

// Whether only white space separates two comments. Below a comment that follows code, the second
// has to be indented as far, or it's taken to be about the next statement.
fn is_stacked(source: [u8], above: Piece, below: Piece) -> Bool {
  gap = source[above.end..below.start]
  if above.kind == :string or not gap.trim().is_empty() { return false }
  if not gap.has('\n') { return true }

  before_above = line_before(source, above.start)
  before_above.trim().is_empty() or width(line_before(source, below.start)) >= width(before_above)
}

fn line_before(source: [u8], at: Size) -> [u8] {
  newline = source[..at].find_last('\n') else return source[..at]
  source[newline + 1..at]
}

fn width(text: [u8]) -> Int {
  var columns = 0
  for char in text.utf8_lossy().chars {
    columns = if char == '\t' { (columns + 1).round_up(tab_width) } else { columns + 1 }
  }

  columns
}
