// Sorts reminders by status, groups them by event, and writes the report.
import printf
import time
import ./answers { Answers }
import ./comment_lines { Line }
import ./conditions { Event, Facts, Status }
import ./outcomes { Outcome, Taken }
import ./reminders { Reminder }

// Events with the same key are the same to a reader. Groups appear in the order of their keys.
pub type Key = (Int, Text, Int, Text)

fn key_of(event: Event) -> Key {
  match event {
    :ticket(id) => (0, id.trim_chars(ascii_set("0123456789")), id.size, id)
    :day(day) => (1, "{day}", 0, "")
    :yearless_day(wording, latest) => (2, "{latest}", 0, wording.lower_ascii())
    :unread(wording) => (3, wording.lower_ascii(), 0, "")
    :unstated => (4, "", 0, "")
    :answered(wording, _) => (5, wording.lower_ascii(), 0, "")
  }
}

// A reminder's place in a group. One that has several events is shown in full in the first of their
// groups, and the others refer back to it.
pub data Row { status: Status, key: Key, event: Event, index: Int, is_in_full: Bool }

spec fn times_in_full(rows: [Row], index: Int) -> Int {
  rows.count(row => row.index == index and row.is_in_full)
}

pub fn arrange(answered: [Outcome], facts: Facts) -> List<Row> {
  // Each reminder is shown in full exactly once, and appears only under its own status.
  claim every index in 0..answered.size { times_in_full(result, index) == 1 }

  claim every row in result {
    0 <= row.index < answered.size and row.status == answered[row.index].condition.status(facts)
  }

  var rows = List<Row>()
  for index, outcome in answered {
    status = outcome.condition.status(facts)
    var events = outcome.condition.deciding_events(facts)
    events.sort_by(key_of)
    events.dedup_by(key_of)
    for event in events[1..] {
      invariant every other in 0..answered.size {
        times_in_full(rows, other) == if other < index { 1 } else { 0 }
      }

      rows.push(Row { status, key: key_of(event), event, index, is_in_full: false })
    }

    rows.push(Row { status, key: key_of(events[0]), event: events[0], index, is_in_full: true })
  }

  rows.sort_with((a, b) => if a.status == b.status {
    a.key < b.key
  } else {
    Int(a.status) < Int(b.status)
  })

  rows
}

pub spec fn includes(text: [u8], part: [u8]) -> Bool {
  any at in 0..text.size + 1 { appears_at(text, part, at) }
}

fn append(edit out: Text, part: Str) {
  claim out == old out + part
  claim includes(out, part)
  claim every earlier: List<u8> {
    if includes(old out, earlier) { includes(out, earlier) }
  }

  spec at = out.size
  out.add(part)
  prove appears_at(out, part, at)
}

// A quiet report has only the due section and the totals, and is empty if nothing is due.
pub fn write(reminders: [Reminder], given: Answers, facts: Facts, is_quiet: Bool = false) -> Text {
  claim every reminder in reminders {
    outcome = outcomes.of(reminder, given, facts)
    if not is_quiet or outcome.condition.status(facts) == :due {
      includes(result, entry(reminder, outcome))
    }
  }

  // It's empty exactly when it's quiet and nothing is due.
  claim result.is_empty()
    == (is_quiet and every reminder in reminders {
      outcomes.of(reminder, given, facts).condition.status(facts) != :due
    })

  // A quiet report has no entry for a reminder that isn't due.
  claim before entry(_, outcome) { not is_quiet or outcome.condition.status(facts) == :due }

  answered = reminders.map(reminder => outcomes.of(reminder, given, facts))
  rows = arrange(answered, facts)
  if is_quiet and not rows.any(row => row.status == :due) { return "" }

  var out = "", totals = List<Text>()
  for done, status in Status.all {
    invariant every row in rows {
      if row.is_in_full and Int(row.status) < done and (not is_quiet or row.status == :due) {
        includes(out, entry(reminders[row.index], answered[row.index]))
      }
    }

    section = rows.filter(row => row.status == status)
    count = section.count(row => row.is_in_full)
    totals.push("{count} {status.name}")
    if is_quiet and status != :due { continue }

    if count > 0 {
      append(edit out, "{status.name.upper_ascii()} ({count})\n\n")
    }

    write_section(edit out, section, reminders, answered, facts)
  }

  prove every index in 0..reminders.size {
    if not is_quiet or answered[index].condition.status(facts) == :due {
      includes(out, entry(reminders[index], answered[index]))
    }
  }

  append(edit out, "{totals.join(", ")} as of {facts.today}\n")
  out
}

fn write_section(
  edit out: Text,
  section: [Row],
  reminders: [Reminder],
  answered: [Outcome],
  facts: Facts,
) {
  claim every earlier: List<u8> {
    if includes(old out, earlier) { includes(out, earlier) }
  }

  claim every row in section {
    if row.is_in_full {
      includes(out, entry(reminders[row.index], answered[row.index]))
    }
  }

  for at, row in section {
    if at == 0 or section[at - 1].key != row.key {
      append(edit out, "  {printable(heading(row.event, row.status, facts))}\n")
    }

    reminder = reminders[row.index]
    append(
      edit out,
      if row.is_in_full {
        entry(reminder, answered[row.index])
      } else {
        "{place(reminder)} (shown above)\n"
      },
    )
    if section.get(at + 1)?.key != row.key { append(edit out, "\n") }
  }
}

fn heading(event: Event, status: Status, facts: Facts) -> Text {
  match event {
    :ticket(id) => match facts.tickets.get(id) {
      some(:closed) => "Ticket {id} is closed"
      some(:open) => "Until ticket {id} closes"
      some(:unrecognized(state)) => "Ticket {id} is \"{state}\", which is neither open nor closed"
      none => "Ticket {id} has no known state"
    }
    :day(day) if status == :due => "{day} has arrived"
    :day(day) => "Until {day}, in {time.days_between(facts.today, day).with_noun("day", "days")}"
    :yearless_day(_, _) if status == :due => "{event} has arrived, whichever year was meant"
    :yearless_day(_, latest) => "{event} has no year, and may be as late as {latest}"
    :unread(_) => "Can't check {event}"
    :answered(_, true) => "{event} is answered yes"
    :answered(_, false) => "Until {event}"
    :unstated => "No date or condition"
  }
}

fn place(reminder: Reminder) -> Text {
  claim result == "    " + printable(reminder.file) + ":" + signed_decimal(reminder.line_number())

  "    {printable(reminder.file)}:{reminder.line_number()}"
}

fn quoted(line: Line) -> Text {
  claim result == "      | " + printable(line.text.utf8_lossy()) + "\n"

  "      | {printable(line.text.utf8_lossy())}\n"
}

// A reminder in full: its place, its owners, every line of its wording, how it was read and the
// answers that it takes.
pub fn entry(reminder: Reminder, outcome: Outcome) -> Text {
  claim result
    == place(reminder)
      + owners(reminder)
      + "\n"
      + reminder.lines.flat_map(line => quoted(line).bytes)
      + reading(reminder)
      + answer_lines(outcome.taken)

  var out = "{place(reminder)}{owners(reminder)}\n"
  for line in reminder.lines { out.add(quoted(line)) }
  out + reading(reminder) + answer_lines(outcome.taken)
}

fn owners(reminder: Reminder) -> Text {
  claim result.is_empty() or result[0] == ' '

  if reminder.owners.is_empty() { "" } else { " [{printable(reminder.owners.join(", "))}]" }
}

// The heading already says how a single event was understood.
fn reading(reminder: Reminder) -> Text {
  if reminder.condition is :event(_) { return "" }
  "      read as: {printable(reminder.condition.describe())}\n"
}

fn answer_lines(taken: [Taken]) -> Text {
  taken.map(answer => "      answered: {answer.reply} \"{printable(answer.wording)}\"\n").join("")
}

// Other people wrote this text, so it mustn't be able to control the terminal or forge a line.
pub fn printable(text: Str) -> Text {
  text.split('\t').map(part => printf.replace_control_chars(part)).join("\t")
}
