// Puts deadlines in reminders, and checks that each is read just as it is without them.
import server/scenarios { CommandResult }
import ./commands { report_on, with_project }
import ./conditions { Condition }
import ./helpers { facts, only_reminder_in }

fn condition_in(comment: Str) -> Condition { only_reminder_in("/* {comment} */").condition }

fn read(comment: Str) -> Text { condition_in(comment).describe() }

// Each | is right after a condition.
const comments: List<Str> = [
  "TODO: remove after 2026|",
  "TODO: remove once #57 closes|. See #3.",
  "TODO: once tickets 42 and 57 close|, remove this",
  "TODO: remove after March|, once #42 closes|",
  "TODO: remove once #42 closes| and #57 closes|",
  "TODO: remove after 2026| or once #57 closes|, whichever comes first",
  "TODO: remove after (2026 or #1|)| and #2",
  "TODO: remove (once QA agrees|)|",
  "TODO: remove once QA agrees|, because it's slow",
  "TODO: remove once #42 closes| and QA agrees|",
  "TODO: remove after 2026| unless it's sold|",
  "TODO: remove 90d after #42 closes|",
  "TODO: remove once #1 closes and #2 closes| or #3 closes|",
  "TODO: remove before 2027-03-01|",
  "TODO: don't panic. Remove once #42 closes|. It isn't used.",
  "TODO[ann, #42|]: remove after 2026|",
  "TODO[after 2026|]: remove this",
]

const forms: List<Str> = [
  " and before %",
  " but before %",
  ", but before %",
  ", and before %",
  " - but before %",
  " (but before %)",
  "\nBut before %",
  " AND\nBEFORE\n%",
  " and before 2031 but before %",
]

const deadline_dates: List<Str> = [
  "2028", "2027-06-01", "2026-06-01", "June", "Jun. 1, 2027", "the end of Q2 2027",
  "June 2027 ends",
]

test "a deadline right after a condition changes nothing, whatever the condition is" {
  parts = each(comments).split('|').list()
  deadline = each(forms).replace("%", each(deadline_dates))
  for at in 1..parts.size {
    comment = "{parts[..at].join("")}{deadline}{parts[at..].join("")}"
    expect (comment, read(comment)) == (comment, read(parts.join("")))
  }

  expect read(parts.join(deadline)) == read(parts.join(""))
}

test "a deadline changes nothing in a round label, which can't have parentheses inside it" {
  deadline = each(forms.filter(form => not form.has('('))).replace("%", each(deadline_dates))
  label = each("ann, #42", "after 2026")
  expect read("TODO({label}{deadline}): remove this") == read("TODO({label}): remove this")
}

test "a deadline before the marker, on its line, changes nothing" {
  deadline = each(forms.filter(form => not form.has('\n'))).replace("%", each(deadline_dates))
  expect read("Once #42 closes{deadline}, TODO: remove this") == "ticket 42 closes"
}

test "a deadline that starts a sentence changes nothing" {
  condition = each("once #42 closes", "once QA agrees")
  expect read("TODO: remove {condition}{each(". But", "; and")} before 2028.")
    == read("TODO: remove {condition}")
}

const vocabulary: List<Str> = [
  "after 2026",
  "once #42 closes",
  "once #57 closes",
  "and",
  "or",
  "but",
  "(",
  ")",
  ",",
  ".",
  "before 2028",
  "and before 2028",
  "but before 2026-06-01",
  "remove",
  "this",
]

test "no deadline hides an open ticket" (choices: List<u8>) {
  words = choices.map(choice => vocabulary[Int(choice) % vocabulary.size])
  condition = condition_in("TODO: {words.join(" ")}")
  if words.has("once #57 closes") {
    expect condition.describe().contains("57")
    expect words.has("or") or condition.status(facts()) != :due
  }
}

test "a date after before is a condition unless it's a deadline" {
  comment = each(
    "remove before 2028",
    "remove this, but before 2028",
    "remove once #42 closes, before 2028",
    "remove once #42 closes, but not before 2028",
    "remove once #42 closes, but only before 2028",
    "once #42 closes, remove this, but before 2028",
    "remove once #42 closes. Delete the tests, and before 2028",
  )
  expect read("TODO: {comment}").ends_with("2028-01-01 arrives")
  expect read("TODO: remove once #42 closes or before 2028")
    == "ticket 42 closes or 2028-01-01 arrives"
}

test "a deadline's words are a condition in a sentence with a negation" {
  comment = each(
    "{each("don't", "don’t", "dont", "do not", "Never", "can't", "cannot")} remove until #42 closes and before 2028",
    "no removal until #42 closes and before 2028",
    "not before 2026 and before 2028",
    "don't remove until Mar. 2026 and before 2028",
    "don't remove, e.g. in tests, until #42 closes and before 2028",
    "don't remove until #42 closes. And before 2028.",
    "once #42 closes and before 2028, do not remove",
  )
  expect read("TODO: {comment}").contains("2028-01-01 arrives")
}

test "a deadline that isn't just a date stays in the condition" {
  rest = each(
    "the release",
    "3/4/2028",
    "2020 users leave",
    "March 2026 or April 2026",
    "2025 or before 2026",
    "#42 closes",
  )
  expect read("TODO: remove once #57 closes, but before {rest}").contains("before {rest}")
  expect read(`TODO: once QA says "after 2026 and before 2028"`).contains("before 2028")
}

test "a deadline after another condition holds nothing back" with scenarios {
  with_project(() => {
    source = """
      # TODO: remove after 2026 and before 2028
      x = 1
      # TODO: remove once #57 closes, but before 2027-06-01
      x = 1

      """
    stdout = """
      DUE (1)

        2027-01-01 has arrived
          a.py:1
            | TODO: remove after 2026 and before 2028

      WAITING (1)

        Until ticket 57 closes
          a.py:3
            | TODO: remove once #57 closes, but before 2027-06-01

      1 due, 1 waiting, 0 unclear as of 2027-01-09

      """
    expect report_on([("a.py", source)]) == CommandResult { stdout }
  })
}

test "a deadline holds nothing back, passed or not, but any other date after before does"
    with scenarios {
  with_project(() => {
    source = """
      # TODO: remove once #42 closes, but before 2027-06-01
      x = 1
      # TODO: remove once #42 closes and before 2026-06-01
      x = 1
      # TODO: remove once #42 closes, but not before 2027-06-01
      x = 1
      # TODO: remove before 2027-06-01
      x = 1

      """
    stdout = """
      DUE (2)

        Ticket 42 is closed
          a.py:1
            | TODO: remove once #42 closes, but before 2027-06-01
          a.py:3
            | TODO: remove once #42 closes and before 2026-06-01

      2 due, 2 waiting, 0 unclear as of 2027-01-09

      """
    expect report_on([("a.py", source)], "--quiet") == CommandResult { stdout }
  })
}
