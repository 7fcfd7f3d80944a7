import server/scenarios { CommandResult }
import ./commands { report_on, with_project }
import ./conditions { Condition }
import ./helpers { conditions_in, facts, reminders_in }
import ./layouts { Layout }
import ./reminders { Reminder }

fn is_due(reminder: Reminder) -> Bool { reminder.condition.status(facts()) == :due }

// Each block is a comment of its own, so a heading in one doesn't reach the next.
type OneComment = Layout where it != :blocks

fn one_comment_layouts() -> List<Layout> { Layout.all.filter(layout => layout != :blocks) }

// The last two end a comment, and start another.
type Row = heading | wrapped_heading | title | prose | blank | reminder | code | empty_line

// Each heading names another ticket, so that they can be told apart.
fn Row.text(self, ticket: Int) -> Text {
  match self {
    :heading => "When #{ticket} closes:"
    :wrapped_heading => "Not until #{ticket}\nis done, at\nthe earliest:"
    :title => "Cleanup:"
    :prose => "Some shims."
    :reminder => "TODO: remove it after 2026."
    :blank | :code | :empty_line => ""
  }
}

fn write(rows: [Row], layout: Layout) -> Text {
  var source = "", lines = List<Text>()
  for index, row in rows {
    if row is :code | :empty_line {
      source.add(layout.comment_of(lines.join("\n")) + if row == :code { "\nx\n" } else { "\n\n" })
      lines.clear()
    } else {
      lines.push(row.text(index))
    }
  }

  source + layout.comment_of(lines.join("\n"))
}

fn times_unread(condition: Condition, wording: Str) -> Int {
  match condition {
    :event(event) => if event == :unread(wording) { 1 } else { 0 }
    :all(parts) | :any(parts) => parts.sum(part => times_unread(part, wording))
  }
}

fn check(rows: [Row], layout: Layout) {
  found = reminders_in(write(rows, layout))
  expect found.size == rows.count(row => row == :reminder)

  var headings = List<Text>(), current: Text? = none, seen = 0
  for index, row in rows {
    match row {
      :heading | :wrapped_heading => {
        wording = row.text(index).replace("\n", " ")
        headings.push(wording)
        current = wording
      }
      :code | :empty_line => current = none
      :title | :prose | :blank => {}
      :reminder => {
        reminder = found[seen]
        seen += 1
        for heading in headings {
          expect times_unread(reminder.condition, heading) == if current == heading { 1 } else { 0 }
        }

        // The text below a reminder can hold it back too.
        if current is not none or rows.get(index + 1) is none | some(:reminder | :code) {
          expect is_due(reminder) == (current is none)
        }
      }
    }
  }
}

test "a reminder is held back by the last heading in its comment, and by no other" (
  rows: List<Row>,
  layout: OneComment,
) {
  check(rows, layout)
}

test "the last heading holds a reminder back, whichever three rows come between them" {
  check(
    [:heading, each(Row.all), each(Row.all), each(Row.all), :reminder],
    each(:own_lines, :open_box),
  )
}

const two_reminders = "TODO: remove the shim after 2026\nTODO: remove the flag after 2026"

test "however a heading is worded and wrapped, nothing below it is due" {
  heading = each(
    "Once ticket 57 is done:",
    "Workaround for #57:",
    "For PAY-9 (the new API):",
    "For issue57:",
    "June 2030:",
    "For Dec:",
    "Added in v2:",
    "Next release:",
    "Friday or so:",
    "If legal nods, i.e. soon:",
    "Unless it's sold:",
    "Needs Bob's approval:",
    "Shims. With a nod from legal:",
    "=== When #57 closes: ===",
  )
  (layout, above) = (each(one_comment_layouts()), each("", "TODO: tidy\n"))
  words = heading.words().list()
  for at in 0..words.size {
    wrapped = "{words[..at].join(" ")}\n{words[at..].join(" ")}".trim_start()
    source = layout.comment_of("{above}{wrapped}\n\n{two_reminders}")
    expect (source, reminders_in(source).count(is_due)) == (source, 0)
  }
}

test "a plain title, a finished sentence or a reminder isn't a heading" {
  text = each(
    "Cleanup:",
    "Front end:",
    "These may be slow:",
    "Remove the following:",
    "Don't touch until #57 closes.",
    "Don't touch until #57 closes.\nCleanup:",
    "TODO: when #57 closes:",
  )
  source = each(Layout.all).comment_of("{text}\n\n{two_reminders}")
  expect reminders_in(source).last_items(2).all(is_due)
}

test "a heading can be the last line of an earlier reminder, which keeps it" {
  source = "// TODO: remove the log\n// When #57 closes:\n// TODO: remove the shim after 2026"
  expect reminders_in(source).map(reminder => reminder.lines.map(line => line.number))
    == [[1, 2], [3]]
  expect conditions_in(source) == ["ticket 57 closes", `2027-01-01 arrives and "When #57 closes:"`]
}

test "a heading is a condition even of a reminder that has no other, and is never true" {
  expect conditions_in("// After 2020:\n// - TODO: tidy. It's a mess.\n// - TODO(#1): tidy")
    == [`"After 2020:"`, `ticket 1 closes and "After 2020:"`]
}

test "a heading's comment ends with its block, or at code" {
  source = each(
    "/* When #57 closes:\n   TODO: tidy */\n/* TODO: remove after 2026 */",
    "/* When #57 closes:\n   TODO: tidy */\n// TODO: remove after 2026",
    "// When #57 closes:\n// TODO: tidy\n/* TODO: remove after 2026 */",
    "// When #57 closes:\n// TODO: tidy\nx // TODO: remove after 2026",
    "x // When #57 closes:\n// TODO: tidy\n\n// TODO: remove after 2026",
  )
  expect conditions_in(source) == [`"When #57 closes:"`, "2027-01-01 arrives"]
}

test "a heading holds back every reminder below it" with scenarios {
  with_project(() => {
    source = """
      # When #57 closes:
      # TODO: remove the shim after 2026
      # TODO: remove the flag after 2026
      #
      # TODO: remove the test after 2026
      x = 1
      # TODO: remove the log after 2026

      """
    stdout = """
      DUE (1)

        2027-01-01 has arrived
          a.py:7
            | TODO: remove the log after 2026

      UNCLEAR (3)

        Can't check "When #57 closes:"
          a.py:2
            | TODO: remove the shim after 2026
            read as: 2027-01-01 arrives and "When #57 closes:"
          a.py:3
            | TODO: remove the flag after 2026
            read as: 2027-01-01 arrives and "When #57 closes:"
          a.py:5
            | TODO: remove the test after 2026
            read as: 2027-01-01 arrives and "When #57 closes:"

      1 due, 0 waiting, 3 unclear as of 2027-01-09

      """
    expect report_on([("a.py", source)]) == CommandResult { stdout }
  })
}

test "a heading reaches past a blank line, and a plain title isn't one" with scenarios {
  with_project(() => {
    source = """
      /*
       * When #57 closes:
       *
       * TODO: remove the shim after 2026
       */
      x = 1
      // Cleanup:
      // TODO: remove the flag after 2026
      // TODO: remove the log after 2026

      """
    stdout = """
      DUE (2)

        2027-01-01 has arrived
          a.js:8
            | TODO: remove the flag after 2026
          a.js:9
            | TODO: remove the log after 2026

      UNCLEAR (1)

        Can't check "When #57 closes:"
          a.js:4
            | TODO: remove the shim after 2026
            read as: 2027-01-01 arrives and "When #57 closes:"

      2 due, 0 waiting, 1 unclear as of 2027-01-09

      """
    expect report_on([("a.js", source)]) == CommandResult { stdout }
  })
}
