// What the tests of several modules share: a fixed day, fixed tickets, and Go source to read.
import time { Date }
import ./comment_lines { Line }
import ./conditions { Facts, Status }
import ./languages { Language }
import ./reminders { Reminder }
import ./scanner
import ./tickets

pub fn date(text: Str) -> Date { Date.parse(text) else panic("not a date") }
pub fn today() -> Date { date("2027-01-09") }

// Ticket 42 is closed, 57 is open, and no other is listed.
pub const ticket_file = "42 closed\n57 open\n"

pub fn facts() -> Facts {
  Facts { today: today(), tickets: tickets.parse(ticket_file) }
}

pub fn language_for(file: Str) -> Language {
  built_in = languages.built_in()
  languages.for_file(built_in, file) else panic("no such language")
}

pub fn go() -> Language { language_for("a.go") }

pub fn lines_in(source: [u8]) -> List<Line> {
  comment_lines.cut(source, scanner.scan(source, go()))
}

// The source is read as Go, whatever the file's name is.
pub fn reminders_in(source: [u8], file: Str = "a.go") -> List<Reminder> {
  reminders.find(file, source, go(), today()).reminders
}

pub fn only_reminder_in(source: [u8]) -> Reminder {
  [reminder] = reminders_in(source) else panic("expected one reminder")
  reminder
}

pub fn conditions_in(source: Str) -> List<Text> {
  reminders_in(source).map(reminder => reminder.condition.describe())
}

pub fn statuses_in(source: Str) -> List<Status> {
  known = facts()
  reminders_in(source).map(reminder => reminder.condition.status(known))
}

// Returns the status of a line comment's one reminder.
pub fn status_of(comment: Str) -> Status {
  only_reminder_in("// {comment}").condition.status(facts())
}

// Shows the owners and the condition of a line comment's one reminder.
pub fn read(comment: Str) -> Text {
  reminder = only_reminder_in("// {comment}")
  "{reminder.owners.join("+")}|{reminder.condition.describe()}"
}
