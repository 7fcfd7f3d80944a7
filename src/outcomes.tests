import ./answers
import ./helpers { facts, reminders_in }

// Shows the status of a comment's first reminder, and the events that decide it.
fn outcome_of(comment: Str, answer_lines: [Str]) -> Text {
  found = reminders_in("// {comment.replace("\n", "\n// ")}")
  condition = of(found[0], answers.parse(answer_lines.join("\n")), facts()).condition
  events = condition.deciding_events(facts()).map(event => "{event}")
  "{condition.status(facts()).name}: {events.join(", ")}"
}

test "a reminder that states no condition is answered by its whole wording" {
  comment = "Slow. TODO(ann): tidy\nthis"
  wording = `"Slow. TODO(ann): tidy this"`
  expect outcome_of(comment, ["yes {wording}"]) == "due: {wording}"
  expect outcome_of(comment, ["no {wording}"]) == "waiting: {wording}"
  expect outcome_of(comment, ["2027-01-10 {wording}"]) == "waiting: 2027-01-10 arrives"
  expect outcome_of(comment, ["remark {wording}"]) == "unclear: none"
  expect outcome_of(comment, [`yes "tidy this"`, `yes "TODO(ann): tidy this"`]) == "unclear: none"
}

test "one that states a condition isn't, unless all of that is a remark" {
  whole = `yes "TODO: after launch"`
  expect outcome_of("TODO: after launch", [whole]) == `unclear: "launch"`
  expect outcome_of("TODO: after launch", [whole, `remark "launch"`]) == `due: "TODO: after launch"`
  expect outcome_of("TODO(#57)", [`yes "TODO(#57)"`]) == "waiting: ticket 57 closes"
}

test "a heading that isn't true holds back a reminder, whatever its own answer" {
  wording = each("TODO: tidy", "TODO: remove in v2.0")
  (comment, own) = ("Later:\n{wording}", "{each("yes", "remark", "?")} \"{wording}\"")
  expect outcome_of(comment, [own]) == `unclear: "Later:"`
  expect outcome_of(comment, [own, `no "Later:"`]) == `waiting: "Later:"`
  expect outcome_of(comment, [own, `2027-01-10 "Later:"`]) == "waiting: 2027-01-10 arrives"
}

test "below a true heading, words that would be unknown beside a date have to be answered" {
  wording = each("TODO: remove in v2.0", "TODO: tidy. Thanks!", "Keep for #57. TODO: tidy")
  (comment, heading) = ("Later:\n{wording}", `2027-01-09 "Later:"`)
  expect outcome_of(comment, [heading]) == "unclear: none"
  expect outcome_of(comment, [heading, "no \"{wording}\""]) == "waiting: \"{wording}\""
  expect outcome_of(comment, [heading, "remark \"{wording}\""]) == "due: 2027-01-09 arrives"
  expect outcome_of(comment, [heading, "yes \"{wording}\""])
    == "due: 2027-01-09 arrives, \"{wording}\""
}

test "so do such words on a line beside the reminder" {
  expect outcome_of("Later:\nTODO: tidy", [`yes "Later:"`]) == `due: "Later:"`
  comment = each("Later:\nOnce #57 closes,\nTODO: tidy", "Later:\nTODO: tidy\n\nOnly if QA agrees.")
  expect outcome_of(comment, [`yes "Later:"`]) == "unclear: none"
}

test "a heading that's a remark makes nothing due by itself" {
  expect outcome_of("Later:\nTODO: tidy", [`remark "Later:"`]) == "unclear: none"
  expect outcome_of("Later:\nTODO(#42)", [`remark "Later:"`]) == "due: ticket 42 closes"
}

test "once a wording has any answer, a line beside it is an unknown part" {
  (comment, words) = each(
    ("Once #57 closes,\nTODO: tidy", "Once #57 closes,"),
    ("Not until\n#57 closes,\nTODO: tidy", "Not until #57 closes,"),
    ("TODO: tidy\n\nOnly if QA agrees.", "Only if QA agrees."),
    ("TODO: tidy\n\nWhen #57 closes:\nTODO: rename", "When #57 closes:"),
    ("TODO: tidy\nunless it's sold TODO: rename", "unless it's sold"),
  )
  line = "\"{words}\""
  expect outcome_of(comment.replace("tidy", "tidy after 2026"), []) == "unclear: {line}"
  expect outcome_of(comment, ["{each("yes", "no", "remark")} {line}"]) == "unclear: none"

  (yes, no, remark) = (`yes "TODO: tidy"`, `no "TODO: tidy"`, `remark "TODO: tidy"`)
  expect outcome_of(comment, [yes]) == "unclear: {line}"
  expect outcome_of(comment, [yes, "yes {line}"]) == "due: \"TODO: tidy\", {line}"
  expect outcome_of(comment, [yes, "no {line}"]) == "waiting: {line}"
  expect outcome_of(comment, [yes, "2027-01-10 {line}"]) == "waiting: 2027-01-10 arrives"
  expect outcome_of(comment, [yes, "remark {line}"]) == `due: "TODO: tidy"`
  expect outcome_of(comment, [no, "yes {line}"]) == `waiting: "TODO: tidy"`
  expect outcome_of(comment, [remark]) == "unclear: {line}"
  expect outcome_of(comment, [remark, "yes {line}"]) == "due: {line}"
  expect outcome_of(comment, [remark, "remark {line}"]) == "unclear: none"
}

test "that's so below a true heading too" {
  comment = "Later:\nOnce #57 closes,\nTODO: tidy\n\nOnly if QA agrees."
  expect outcome_of(comment, [`yes "Later:"`, "{each("yes", "remark")} \"TODO: tidy\""])
    == `unclear: "Once #57 closes,", "Only if QA agrees."`
}

test "words before the marker are settled with the wording, unless the line above runs into them" {
  own = `yes "Keep for #57. TODO: tidy"`
  expect outcome_of("Keep for #57. TODO: tidy", [own]) == `due: "Keep for #57. TODO: tidy"`
  expect outcome_of("Unless it's sold,\nKeep for #57. TODO: tidy", [own])
    == `unclear: "Unless it's sold, Keep for #57."`
}
