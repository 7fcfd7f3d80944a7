test "an id is a number, with or without a prefix" {
  expect parse_id(each("42", "#42")) == "42"
  expect parse_id("pay-42") == "PAY-42"
  expect parse_id("acme/shop#42") == "ACME/SHOP#42"
  expect parse_id("https://example.com/issues/42") == "HTTPS://EXAMPLE.COM/ISSUES/42"
}

test "a version, a date or a stray # isn't an id" {
  expect parse_id(each("", "#", "v2", "4.2", "2026-03", "#42a", "##42", "é2", "-42")) is none
}

test "a ticket file has a ticket and a state on each line" {
  states = parse("\u{feff}# exported today\r\n\r\n#42 Closed\r\npay-7,in progress\n9:\twontfix")
  expect states == Map.of_pairs([
    ("42", TicketState.closed),
    ("PAY-7", TicketState.open),
    ("9", TicketState.unrecognized("wontfix")),
  ])
}

test "a state that only starts with closed isn't taken for closed" {
  expect parse("1 closed by mistake").get("1") == :unrecognized("closed by mistake")
}

test "a line that isn't a ticket and a state is refused" {
  expect parse("1 open\n{each("2", "2,", "closed 2", ",2 open")}") fails BadLine {
    line_number: 2,
    ..,
  }
}

test "a ticket may be repeated, but not with another state" {
  expect parse("1 closed\n#1 done").size == 1
  expect parse("1 closed\n#1 open") fails BadLine { line_number: 2, .. }
}

test "any text is read as a ticket file, or refused" (text: Text) {
  _ = parse(text) catch BadLine { .. } { return }
}
