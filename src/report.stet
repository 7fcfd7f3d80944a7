// Sorts reminders by status, groups them by event, and writes the report.
import printf
import time
import ./conditions { Event, Facts, Status }
import ./reminders { Reminder }

// Events with the same key are the same to a reader. Groups appear in the order of their keys.
type Key = (Int, Text, Int, Text)

fn key_of(event: Event) -> Key {
  match event {
    :ticket(id) => (0, id.trim_chars(ascii_set("0123456789")), id.size, id)
    :day(day) => (1, "{day}", 0, "")
    :yearless_day(wording, latest) => (2, "{latest}", 0, wording.lower_ascii())
    :unread(wording) => (3, wording.lower_ascii(), 0, "")
    :unstated => (4, "", 0, "")
  }
}

// A reminder's place in a group. One that has several events is shown in full in the first of their
// groups, and the others refer back to it.
data Row { status: Status, key: Key, event: Event, index: Int, is_in_full: Bool }

spec fn times_in_full(rows: [Row], index: Int) -> Int {
  rows.count(row => row.index == index and row.is_in_full)
}

fn arrange(reminders: [Reminder], facts: Facts) -> List<Row> {
  // Each reminder is shown in full exactly once, and appears only under its own status.
  claim every index in 0..reminders.size { times_in_full(result, index) == 1 }

  claim every row in result {
    0 <= row.index < reminders.size and row.status == reminders[row.index].condition.status(facts)
  }

  var rows = List<Row>()
  for index, reminder in reminders {
    status = reminder.condition.status(facts)
    var events = reminder.condition.deciding_events(facts)
    events.sort_by(key_of)
    events.dedup_by(key_of)
    for event in events[1..] {
      invariant every other in 0..reminders.size {
        times_in_full(rows, other) == if other < index { 1 } else { 0 }
      }

      rows.push(Row { status, key: key_of(event), event, index, is_in_full: false })
    }

    rows.push(Row { status, key: key_of(events[0]), event: events[0], index, is_in_full: true })
  }

  rows.sort_with((a, b) => if a.status == b.status {
    a.key < b.key
  } else {
    Int(a.status) < Int(b.status)
  })

  rows
}

pub fn write(reminders: [Reminder], facts: Facts) -> Text {
  rows = arrange(reminders, facts)
  var out = "", totals = List<Text>()
  for status in Status.all {
    section = rows.filter(row => row.status == status)
    count = section.count(row => row.is_in_full)
    totals.push("{count} {status.name}")
    if count > 0 { out.add("{status.name.upper_ascii()} ({count})\n\n") }
    for at, row in section {
      if at == 0 or section[at - 1].key != row.key {
        out.add("  {printable(heading(row.event, status, facts))}\n")
      }

      write_reminder(edit out, reminders[row.index], row.is_in_full)
      if section.get(at + 1)?.key != row.key { out.add("\n") }
    }
  }

  out + "{totals.join(", ")} as of {facts.today}\n"
}

fn heading(event: Event, status: Status, facts: Facts) -> Text {
  match event {
    :ticket(id) => match facts.tickets.get(id) {
      some(:closed) => "Ticket {id} is closed"
      some(:open) => "Until ticket {id} closes"
      some(:unrecognized(state)) => "Ticket {id} is \"{state}\", which is neither open nor closed"
      none => "Ticket {id} has no known state"
    }
    :day(day) if status == :due => "{day} has arrived"
    :day(day) => "Until {day}, in {time.days_between(facts.today, day).with_noun("day", "days")}"
    :yearless_day(_, _) if status == :due => "{event} has arrived, whichever year was meant"
    :yearless_day(_, latest) => "{event} has no year, and may be as late as {latest}"
    :unread(_) => "Can't check {event}"
    :unstated => "No date or condition"
  }
}

fn write_reminder(edit out: Text, reminder: Reminder, is_in_full: Bool) {
  out.add("    {printable(reminder.file)}:{reminder.line_number()}")
  if not is_in_full { return out.add(" (shown above)\n") }

  if not reminder.owners.is_empty() { out.add(" [{printable(reminder.owners.join(", "))}]") }
  out.add("\n")
  for line in reminder.lines { out.add("      | {printable(line.text.utf8_lossy())}\n") }

  // The heading already says how a single event was understood.
  if reminder.condition is not :event(_) {
    out.add("      read as: {printable(reminder.condition.describe())}\n")
  }
}

// Other people wrote this text, so it mustn't be able to control the terminal or forge a line.
fn printable(text: Str) -> Text {
  text.split('\t').map(part => printf.replace_control_chars(part)).join("\t")
}
