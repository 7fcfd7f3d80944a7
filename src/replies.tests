import ./answers
import ./conditions { Status }
import ./helpers { date, facts }
import ./parser

// Returns the status of what's left of a condition, given one reply. Ticket 42 is closed, 57 is
// open, and 99 isn't listed.
fn status_of(text: Str, wording: Str, reply: Str, written_by: Str = "2027-01-09") -> Status? {
  given = answers.parse("{reply} \"{wording}\"")
  condition = parser.whole_condition(parser.parse(text, date(written_by)))
  (try apply(condition, given.at("a.go", 1), facts())).status(facts())
}

test "a reply is shown as it's written" {
  word = each("yes", "no", "remark", "2027-04-01")
  expect "{try parse(word)}" == word
  expect parse(each("", "maybe", "Yes", "2027-02-30", "2027-04", "2027-4-1")) is none
}

test "a reply settles an unread part, or a day with no year" {
  (text, wording) = each(("after launch", "launch"), ("after March", "after March"))
  expect status_of(text, wording, each("yes", "2027-01-08", "2027-01-09")) == :due
  expect status_of(text, wording, each("no", "2027-01-10", "9999-12-31")) == :waiting
  expect status_of(text, wording, "remark") is none
  expect status_of(text, "March", "yes") == :unclear
}

test "a remark is neither true nor false" {
  expect status_of("after March or once #57 closes", "after March", "remark") == :waiting
  expect status_of("after March and once #42 closes", "after March", "remark") == :due
  expect status_of("after (March or March) and #99", "after March", "remark") == :unclear
  expect status_of("after (March and March) or #57", "after March", "remark") == :waiting
}

test "a known date, or a ticket, takes no reply" {
  reply = each("yes", "no", "remark", "2020-01-01", "2030-01-01")
  expect status_of("after March", "after March", reply, written_by: "2026-01-01") == :due
  expect status_of("once #57 closes", each("57", "#57 closes"), reply) == :waiting
  expect status_of("once #99 closes", "99", reply) == :unclear
}
