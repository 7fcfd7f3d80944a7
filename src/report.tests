import ./answers
import ./conditions { Facts }
import ./helpers { reminders_in, today }
import ./tickets

fn report_on(source: Str, answer_file: Str = "") -> Text {
  facts = Facts { today: today(), tickets: tickets.parse("1 closed\n9 open\n10 open\n3 wontfix") }
  write(reminders_in(source), answers.parse(answer_file), facts)
}

test "with no reminders, there are only totals" {
  expect report_on("") == "0 due, 0 waiting, 0 unclear as of 2027-01-09\n"
}

test "reminders are grouped by the events that they still await" {
  source = """
    // TODO(ann): once #10 and #9 close,
    //   and after 2026
    // TODO: by 2027-01-10
    // TODO: once #10 closes and #10 is fixed
    // TODO: once #1 closes
    """
  expect report_on(source) == """
    DUE (1)

      Ticket 1 is closed
        a.go:5
          | TODO: once #1 closes

    WAITING (3)

      Until ticket 9 closes
        a.go:1 [ann]
          | TODO(ann): once #10 and #9 close,
          | and after 2026
          read as: (ticket 10 closes and ticket 9 closes) and 2027-01-01 arrives

      Until ticket 10 closes
        a.go:1 (shown above)
        a.go:4
          | TODO: once #10 closes and #10 is fixed
          read as: ticket 10 closes and ticket 10 closes

      Until 2027-01-10, in 1 day
        a.go:3
          | TODO: by 2027-01-10

    1 due, 3 waiting, 0 unclear as of 2027-01-09

    """
}

test "unclear reminders are grouped by the reason" {
  source = """
    // TODO: tidy
    // TODO: once QA agrees
    // TODO: after March
    // TODO: when qa agrees
    // TODO(#3)
    // TODO(#4)
    """
  expect report_on(source) == """
    UNCLEAR (6)

      Ticket 3 is "wontfix", which is neither open nor closed
        a.go:5
          | TODO(#3)

      Ticket 4 has no known state
        a.go:6
          | TODO(#4)

      "after March" has no year, and may be as late as 2027-04-01
        a.go:3
          | TODO: after March

      Can't check "QA agrees"
        a.go:2
          | TODO: once QA agrees
        a.go:4
          | TODO: when qa agrees

      No date or condition
        a.go:1
          | TODO: tidy

    0 due, 0 waiting, 6 unclear as of 2027-01-09

    """
}

test "words that are answered yes or no are grouped last, and a date is grouped under its day" {
  source = """
    // TODO: once QA agrees
    // TODO: after March, once qa agrees, once Qa agrees
    // TODO: after launch
    // TODO: after 2026
    """
  answer_file = """
    yes "qa AGREES"
    2027-01-01 "Launch"
    yes "after march"
    """
  expect report_on(source, answer_file) == """
    DUE (4)

      2027-01-01 has arrived
        a.go:3
          | TODO: after launch
          answered: 2027-01-01 "launch"
        a.go:4
          | TODO: after 2026

      "after March" is answered yes
        a.go:2
          | TODO: after March, once qa agrees, once Qa agrees
          read as: "after March" and "qa agrees" and "Qa agrees"
          answered: yes "qa agrees"
          answered: yes "after March"

      "QA agrees" is answered yes
        a.go:1
          | TODO: once QA agrees
          answered: yes "QA agrees"
        a.go:2 (shown above)

    4 due, 0 waiting, 0 unclear as of 2027-01-09

    """
}

test "a comment can't control the terminal" {
  report = report_on("// TODO(a\u{1b}): once\t\u{1b}[2J")
  expect report.contains("| TODO(a\u{fffd}): once\t\u{fffd}[2J\n") and not report.has('\u{1b}')
}

test "a comment's words in an answer can't control the terminal" {
  report = report_on("// TODO: once \u{1b}c", "no \"\u{fffd}c\"")
  expect report.contains("answered: no \"\u{fffd}c\"\n") and not report.has('\u{1b}')
}

test "printing changes only the characters that aren't safe" (text: Text) {
  safe = text.char_list()
    .map(char => if char.is_unsafe_to_print() and char != '\t' { '\u{fffd}' } else { char })
  expect printable(text).char_list() == safe
  expect printable("é\t ".repeat(5000)) == "é\t ".repeat(5000)
}
