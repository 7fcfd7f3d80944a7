// Notices a string or a comment that never closes. That often means that the delimiters don't fit
// the file, so that comments after it may have been missed.
import ./languages { Language }
import ./markers
import ./scanner { Piece }

// A file's first such text opens on `line`, and `may_hide_reminder` if a marker comes after that.
pub data Unclosed { file: Text, language: Text, line: Int, may_hide_reminder: Bool }

pub fn find(file: Str, source: [u8], pieces: [Piece], language: Language) -> Unclosed? {
  open = try pieces.first_where(piece => not piece.is_closed)
  Unclosed {
    file,
    language: language.name,
    line: 1 + source[..open.start].count(byte => byte == '\n'),
    may_hide_reminder: has_marker(source[open.body_start..], language),
  }
}

pub fn Unclosed.warning(self) -> Text {
  "{@file}:{@line}: a string or comment isn't closed, if this file is {@language}"
}

// Whether there's a marker in text whose comments aren't known. One may open at any delimiter,
// which matters for a marker that has to be a comment's first word, as in "x = 1  # todo: tidy".
fn has_marker(text: [u8], language: Language) -> Bool {
  text.split('\n').any(row => {
    markers.has_marker(row) or language.comments.any(comment => {
      open = comment.open.cut_text(languages.tag_placeholder).0
      row.split_bytes(open)[1..].any(part => markers.has_marker(part))
    })
  })
}
