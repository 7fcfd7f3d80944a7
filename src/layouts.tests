// The ways that the tests lay out the lines of a Go comment.

// What comes before a comment's first line, between its lines, and after its last.
pub table Layout | open: Str     | between: Str | close: Str {
  own_lines      | "// "         | "\n// "      | ""
  no_spaces      | "//"          | "\n//"       | ""
  indented_crlf  | "\t//"        | "\r\n\t//"   | ""
  aligned        | "x // "       | "\n  // "    | ""
  aligned_crlf   | "x // "       | "\r\n  // "  | ""
  unaligned      | "x // "       | "\n// "      | ""
  block          | "/* "         | "\n   "      | " */"
  bare_block     | "/*\n"        | "\n"         | "\n*/"
  starred        | "/*\n * "     | "\n * "      | "\n */"
  boxed          | "/*****\n * " | "  *\n * "   | " *\n *****/"
  open_box       | "/*\n * "     | "  *\n * "   | "  *\n *****/"
  double_stars   | "/** "        | " **\n ** "  | " **/"
  blocks         | "/* "         | " */\n/* "   | " */"
}

pub fn Layout.comment(self, lines: [Text]) -> Text { "{@open}{lines.join(@between)}{@close}" }

// The same, for text that has a line feed between its lines.
pub fn Layout.comment_of(self, text: Str) -> Text {
  @comment(text.split('\n').map(line => Text(line)))
}

pub fn Layout.has_right_edge(self) -> Bool { self is :boxed | :open_box | :double_stars }
