import server/scenarios { CommandResult, run_command, write_file }
import ./commands { totals, with_project }

test "an id is a number, with or without a prefix" {
  expect parse_id(each("42", "#42")) == "42"
  expect parse_id("pay-42") == "PAY-42"
  expect parse_id("acme/shop#42") == "ACME/SHOP#42"
  expect parse_id("https://example.com/issues/42") == "HTTPS://EXAMPLE.COM/ISSUES/42"
}

test "a version, a date or a stray # isn't an id" {
  expect parse_id(each("", "#", "v2", "4.2", "2026-03", "#42a", "##42", "é2", "-42")) is none
}

test "a ticket file has a ticket and a state on each line" {
  states = parse("\u{feff}# exported today\r\n\r\n#42 Closed\r\npay-7,in progress\n9:\twontfix")
  expect states == Map.of_pairs([
    ("42", TicketState.closed),
    ("PAY-7", TicketState.open),
    ("9", TicketState.unrecognized("wontfix")),
  ])
}

test "a state that only starts with closed isn't taken for closed" {
  expect parse("1 closed by mistake").get("1") == :unrecognized("closed by mistake")
}

test "a line that isn't a ticket and a state is refused" {
  expect parse("1 open\n{each("2", "2,", "closed 2", ",2 open")}") fails BadLine {
    line_number: 2,
    ..,
  }
}

test "a ticket may be repeated, but not with another state" {
  expect parse("1 closed\n#1 done").size == 1
  expect parse("1 closed\n#1 open") fails BadLine { line_number: 2, .. }
}

test "any text is read as a ticket file, or refused" (text: Text) {
  _ = parse(text) catch BadLine { .. } { return }
}

test "a report says which tickets are closed, open, in another state or not listed" with scenarios {
  with_project(() => {
    source = """
      # TODO: remove once PAY-7 closes or #42 closes
      x = 1
      # TODO: remove once PAY-7 is fixed
      x = 1
      # TODO: remove once #3 closes
      x = 1
      # TODO: remove once PAY-42 closes

      """
    stdout = """
      DUE (1)

        Ticket 42 is closed
          a.py:1
            | TODO: remove once PAY-7 closes or #42 closes
            read as: ticket PAY-7 closes or ticket 42 closes

      WAITING (1)

        Until ticket PAY-7 closes
          a.py:3
            | TODO: remove once PAY-7 is fixed

      UNCLEAR (2)

        Ticket 3 is "wontfix", which is neither open nor closed
          a.py:5
            | TODO: remove once #3 closes

        Ticket PAY-42 has no known state
          a.py:7
            | TODO: remove once PAY-42 closes

      1 due, 1 waiting, 2 unclear as of 2027-01-09

      """
    write_file("a.py", source)
    write_file("tickets.txt", "# From the tracker\n#42 Done\npay-7,in review\n3 wontfix\n")
    expect run_command("a.py --tickets tickets.txt --today 2027-01-09") == CommandResult { stdout }
  })
}

test "two states for one ticket give no report" with scenarios {
  with_project(() => {
    write_file("a.py", "# TODO: remove after 2026\n")
    write_file("tickets.txt", "42 closed\n#42 open\n")
    expect totals("a.py --tickets tickets.txt") == CommandResult {
      exit_code: 2,
      stderr: "reminders: tickets.txt: line 2: ticket 42 was already given another state\n",
    }
  })
}
