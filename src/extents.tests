import ./helpers { lines_in }

// Shows the first and last line numbers of each reminder.
fn show(source: Str) -> Text {
  lines = lines_in(source)
  find(lines).map(extent => "{lines[extent.first].number}-{lines[extent.end - 1].number}").join(" ")
}

test "a reminder runs to the end of its comment" {
  expect show("// intro\n// TODO: a\n// b\n//   c\nx\n// d") == "2-4"
  expect show("/*\n * TODO: a\n * b\n */\n// c") == "2-3"
}

test "a blank line, a rule, a tag or another marker ends a reminder" {
  expect show("// TODO: a\n{each("", "//", "// ----", "// @param x")}\n// and b") == "1-1"
  expect show("// TODO: a\n// FIXME: b\n// c") == "1-1 2-3"
  expect show("/* TODO: a */ x /* TODO: b */") == "1-1 1-1"
}

test "beside code, a reminder goes on only if its sentence does" {
  expect show("x // TODO: a\ny // the count") == "1-1"
  expect show("x // TODO: a\n// Count them") == "1-1"
  expect show("x // TODO: after 2020\ny // and once #1 closes") == "1-2"
  expect show("x // TODO: after 2020 and\n// #1 closes") == "1-2"
}

test "a reminder in parentheses ends with them" {
  expect show("// 4. Hide data (TODO: drop it)\n// 5. Upgrade in 2014") == "1-1"
  expect show("// TODO: drop f()\n// in 2014") == "1-2"
}
