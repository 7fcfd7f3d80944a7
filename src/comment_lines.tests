import ./helpers { lines_in }

// Shows each line's number and text, with a + if it's attached to the one before.
fn show(source: Str) -> Text {
  lines_in(source)
    .map(line => "{if line.is_attached { "+" } else { "" }}{line.number} {line.text.utf8_lossy()}")
    .join("|")
}

test "lines are counted through code, strings and comments" {
  expect show("x := `\n\n` // a\r\n/* b\r\n c */ y /* d */") == "3 a|4 b|+5 c|5 d"
}

test "decoration is left off, and inner spacing is kept" {
  expect show("/**\n * a  b\n *   - c\n */") == "1 |+2 a  b|+3 - c|+4 "
  expect show("{each("///", "//!", "//")} *a*") == "1 *a*"
}

test "a mark that's part of the first word is kept" {
  wording = each("#57 too", "-1 from legal", "!ready", "<b> is gone", "%d", "*p")
  expect show("//{wording}") == "1 {wording}"
  expect show("/*\n{wording}*/") == "1 |+2 {wording}"
}

test "comments are attached unless there's code between them" {
  expect show("// a\n  // b\nx\n// c") == "1 a|+2 b|4 c"
  expect show("/* a */\n/* b */") == "1 a|+2 b"
}

test "below a comment that follows code, only an aligned one is attached" {
  expect show("x = é // a\n      // b") == "1 a|+2 b"
  expect show("x = 1\t// a\n\t// b") == "1 a|+2 b"
  expect show("x = 1 // a\n// b") == "1 a|2 b"
}
