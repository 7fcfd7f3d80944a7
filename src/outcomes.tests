import server/scenarios { CommandResult }
import ./answers
import ./commands { answered, with_project }
import ./helpers { facts, reminders_in }

// Shows the status of a comment's first reminder, and the events that decide it.
fn outcome_of(comment: Str, answer_lines: [Str]) -> Text {
  found = reminders_in("// {comment.replace("\n", "\n// ")}")
  condition = of(found[0], answers.parse(answer_lines.join("\n")), facts()).condition
  events = condition.deciding_events(facts()).map(event => "{event}")
  "{condition.status(facts()).name}: {events.join(", ")}"
}

test "a reminder that states no condition is answered by its whole wording" {
  comment = "Slow. TODO(ann): tidy\nthis"
  wording = `"Slow. TODO(ann): tidy this"`
  expect outcome_of(comment, ["yes {wording}"]) == "due: {wording}"
  expect outcome_of(comment, ["no {wording}"]) == "waiting: {wording}"
  expect outcome_of(comment, ["2027-01-10 {wording}"]) == "waiting: 2027-01-10 arrives"
  expect outcome_of(comment, ["remark {wording}"]) == "unclear: none"
  expect outcome_of(comment, [`yes "tidy this"`, `yes "TODO(ann): tidy this"`]) == "unclear: none"
}

test "a reminder that states a condition isn't answered by its wording, unless that's all remarks" {
  whole = `yes "TODO: after launch"`
  expect outcome_of("TODO: after launch", [whole]) == `unclear: "launch"`
  expect outcome_of("TODO: after launch", [whole, `remark "launch"`]) == `due: "TODO: after launch"`
  expect outcome_of("TODO(#57)", [`yes "TODO(#57)"`]) == "waiting: ticket 57 closes"
}

test "a heading that isn't true holds back a reminder, whatever its own answer" {
  wording = each("TODO: tidy", "TODO: remove in v2.0")
  (comment, own) = ("Later:\n{wording}", "{each("yes", "remark", "?")} \"{wording}\"")
  expect outcome_of(comment, [own]) == `unclear: "Later:"`
  expect outcome_of(comment, [own, `no "Later:"`]) == `waiting: "Later:"`
  expect outcome_of(comment, [own, `2027-01-10 "Later:"`]) == "waiting: 2027-01-10 arrives"
}

test "below a true heading, words that would be unknown beside a date have to be answered" {
  wording = each("TODO: remove in v2.0", "TODO: tidy. Thanks!", "Keep for #57. TODO: tidy")
  (comment, heading) = ("Later:\n{wording}", `2027-01-09 "Later:"`)
  expect outcome_of(comment, [heading]) == "unclear: none"
  expect outcome_of(comment, [heading, "no \"{wording}\""]) == "waiting: \"{wording}\""
  expect outcome_of(comment, [heading, "remark \"{wording}\""]) == "due: 2027-01-09 arrives"
  expect outcome_of(comment, [heading, "yes \"{wording}\""])
    == "due: 2027-01-09 arrives, \"{wording}\""
}

test "below a true heading, a line beside a reminder that may be a condition holds it back" {
  expect outcome_of("Later:\nTODO: tidy", [`yes "Later:"`]) == `due: "Later:"`
  comment = each("Later:\nOnce #57 closes,\nTODO: tidy", "Later:\nTODO: tidy\n\nOnly if QA agrees.")
  expect outcome_of(comment, [`yes "Later:"`]) == "unclear: none"
}

test "a heading that's a remark makes nothing due by itself" {
  expect outcome_of("Later:\nTODO: tidy", [`remark "Later:"`]) == "unclear: none"
  expect outcome_of("Later:\nTODO(#42)", [`remark "Later:"`]) == "due: ticket 42 closes"
}

test "once a wording has any answer, a line beside it is an unknown part" {
  (comment, words) = each(
    ("Once #57 closes,\nTODO: tidy", "Once #57 closes,"),
    ("Not until\n#57 closes,\nTODO: tidy", "Not until #57 closes,"),
    ("TODO: tidy\n\nOnly if QA agrees.", "Only if QA agrees."),
    ("TODO: tidy\n\nWhen #57 closes:\nTODO: rename", "When #57 closes:"),
    ("TODO: tidy\nunless it's sold TODO: rename", "unless it's sold"),
  )
  line = "\"{words}\""
  expect outcome_of(comment.replace("tidy", "tidy after 2026"), []) == "unclear: {line}"
  expect outcome_of(comment, ["{each("yes", "no", "remark")} {line}"]) == "unclear: none"

  (yes, no, remark) = (`yes "TODO: tidy"`, `no "TODO: tidy"`, `remark "TODO: tidy"`)
  expect outcome_of(comment, [yes]) == "unclear: {line}"
  expect outcome_of(comment, [yes, "yes {line}"]) == "due: \"TODO: tidy\", {line}"
  expect outcome_of(comment, [yes, "no {line}"]) == "waiting: {line}"
  expect outcome_of(comment, [yes, "2027-01-10 {line}"]) == "waiting: 2027-01-10 arrives"
  expect outcome_of(comment, [yes, "remark {line}"]) == `due: "TODO: tidy"`
  expect outcome_of(comment, [no, "yes {line}"]) == `waiting: "TODO: tidy"`
  expect outcome_of(comment, [remark]) == "unclear: {line}"
  expect outcome_of(comment, [remark, "yes {line}"]) == "due: {line}"
  expect outcome_of(comment, [remark, "remark {line}"]) == "unclear: none"
}

test "below a true heading too, the lines beside an answered wording are unknown parts" {
  comment = "Later:\nOnce #57 closes,\nTODO: tidy\n\nOnly if QA agrees."
  expect outcome_of(comment, [`yes "Later:"`, "{each("yes", "remark")} \"TODO: tidy\""])
    == `unclear: "Once #57 closes,", "Only if QA agrees."`
}

test "words before the marker are settled with the wording, unless the line above runs into them" {
  own = `yes "Keep for #57. TODO: tidy"`
  expect outcome_of("Keep for #57. TODO: tidy", [own]) == `due: "Keep for #57. TODO: tidy"`
  expect outcome_of("Unless it's sold,\nKeep for #57. TODO: tidy", [own])
    == `unclear: "Unless it's sold, Keep for #57."`
}

test "each kind of answer settles its part" with scenarios {
  with_project(() => {
    source = """
      # TODO(ann): remove this after March, once ticket 42 closes.
      x = 1
      # TODO: remove once the client signs off
      x = 1
      # TODO: remove once we drop Python 3.8
      x = 1
      # TODO: remove once #42 closes. The old API is slow.
      x = 1
      # TODO: remove after launch
      x = 1

      """
    answer_file = """
      # January

      2026-04-01 a.py:1 "after March"
      yes "The Client signs off"
      no "we drop Python 3.8"
      remark a.py "The old API is slow"
      2027-01-10 "launch"

      """
    stdout = """
      DUE (3)

        Ticket 42 is closed
          a.py:1 [ann]
            | TODO(ann): remove this after March, once ticket 42 closes.
            read as: "after March" and ticket 42 closes
            answered: 2026-04-01 "after March"
          a.py:7
            | TODO: remove once #42 closes. The old API is slow.
            read as: ticket 42 closes and "The old API is slow"
            answered: remark "The old API is slow"

        2026-04-01 has arrived
          a.py:1 (shown above)

        "the client signs off" is answered yes
          a.py:3
            | TODO: remove once the client signs off
            answered: yes "the client signs off"

      WAITING (2)

        Until 2027-01-10, in 1 day
          a.py:9
            | TODO: remove after launch
            answered: 2027-01-10 "launch"

        Until "we drop Python 3.8"
          a.py:5
            | TODO: remove once we drop Python 3.8
            answered: no "we drop Python 3.8"

      3 due, 2 waiting, 0 unclear as of 2027-01-09

      """
    expect answered([("a.py", source)], answer_file) == CommandResult { stdout }
  })
}

test "a remark is dropped, and a whole wording can be answered" with scenarios {
  with_project(() => {
    source = """
      # TODO: remove after March or once #57 closes
      x = 1
      # TODO: remove after launch
      x = 1
      # TODO: remove the "old" flag
      # in v2.0
      x = 1
      # TODO: remove once the client signs off. The old API is slow.
      x = 1
      # TODO: remove once legal agrees. The old API is slow.
      x = 1

      """
    answer_file = """
      remark "after March"
      remark "launch"
      2027-01-09 "TODO: remove the "old" flag in v2.0"
      remark a.py:10 "The old API is slow"
      yes "the client signs off"
      yes "legal agrees"

      """
    stdout = """
      DUE (2)

        2027-01-09 has arrived
          a.py:5
            | TODO: remove the "old" flag
            | in v2.0
            answered: 2027-01-09 "TODO: remove the "old" flag in v2.0"

        "legal agrees" is answered yes
          a.py:10
            | TODO: remove once legal agrees. The old API is slow.
            read as: "legal agrees" and "The old API is slow"
            answered: remark "The old API is slow"
            answered: yes "legal agrees"

      WAITING (1)

        Until ticket 57 closes
          a.py:1
            | TODO: remove after March or once #57 closes
            read as: "after March" or ticket 57 closes
            answered: remark "after March"

      UNCLEAR (2)

        Can't check "The old API is slow"
          a.py:8
            | TODO: remove once the client signs off. The old API is slow.
            read as: "the client signs off" and "The old API is slow"
            answered: yes "the client signs off"

        No date or condition
          a.py:3
            | TODO: remove after launch
            answered: remark "launch"

      2 due, 1 waiting, 2 unclear as of 2027-01-09

      """
    expect answered([("a.py", source)], answer_file) == CommandResult { stdout }
  })
}

test "a heading can be answered" with scenarios {
  with_project(() => {
    source = """
      # When #42 closes:
      # TODO: remove the shim
      # TODO: remove in v2.0
      # TODO: remove after 2030
      x = 1
      # When #57 closes:
      # TODO: remove the flag
      x = 1

      """
    answer_file = """
      yes "When #42 closes:"
      yes "TODO: remove the flag"

      """
    stdout = """
      DUE (1)

        "When #42 closes:" is answered yes
          a.py:2
            | TODO: remove the shim
            answered: yes "When #42 closes:"

      WAITING (1)

        Until 2031-01-01, in 1,453 days
          a.py:4
            | TODO: remove after 2030
            read as: 2031-01-01 arrives and "When #42 closes:"
            answered: yes "When #42 closes:"

      UNCLEAR (2)

        Can't check "When #57 closes:"
          a.py:7
            | TODO: remove the flag
            answered: yes "TODO: remove the flag"

        No date or condition
          a.py:3
            | TODO: remove in v2.0
            answered: yes "When #42 closes:"

      1 due, 1 waiting, 2 unclear as of 2027-01-09

      """
    expect answered([("a.py", source)], answer_file) == CommandResult { stdout }
  })
}

test "an answer never overrides what is known, and is then named" with scenarios {
  with_project(() => {
    source = """
      # TODO: remove after March
      x = 1
      # TODO: remove once #57 closes, once the client signs off
      x = 1
      # TODO: remove after 2027-01-09
      x = 1

      """
    answer_file = """
      no "after March"
      yes "#57 closes"
      yes "the client signs off"
      yes "TODO: remove after 2027-01-09"

      """
    stdout = """
      DUE (1)

        "after March" has arrived, whichever year was meant
          a.py:1
            | TODO: remove after March

      WAITING (2)

        Until ticket 57 closes
          a.py:3
            | TODO: remove once #57 closes, once the client signs off
            read as: ticket 57 closes and "the client signs off"
            answered: yes "the client signs off"

        Until 2027-01-10, in 1 day
          a.py:5
            | TODO: remove after 2027-01-09

      1 due, 2 waiting, 0 unclear as of 2027-01-09

      """
    stderr = """
      reminders: answers.txt: line 1: "after March" matches no unknown part
      reminders: answers.txt: line 2: "#57 closes" matches no unknown part
      reminders: answers.txt: line 4: "TODO: remove after 2027-01-09" matches no unknown part

      """
    expect answered([("a.py", source)], answer_file, "--written-by 2026-01-01")
      == CommandResult { stdout, stderr }
  })
}

test "an answer that's repeated or overruled still matches, and one in another place doesn't"
    with scenarios {
  with_project(() => {
    answer_file = """
      no "launch"
      yes a.py "launch"
      yes a.py "Launch"
      yes a.py:2 "launch"
      yes a.py:2 "Launch"
      """
    stderr = """
      reminders: answers.txt: line 4: "launch" matches no unknown part
      reminders: answers.txt: line 5: "Launch" matches no unknown part

      """
    result = answered([("a.py", "# TODO: after launch")], answer_file)
    expect result.exit_code == 0 and result.stderr == stderr
    expect result.stdout.starts_with("DUE (1)") and result.stdout.count("answered:") == 1
  })
}

const lines_beside = """
  # Once #57 closes,
  # TODO: remove this
  x = 1
  # TODO: drop the flag
  #
  # Only if legal agrees.
  x = 1
  # The cache is warm here.
  # TODO: inline this
  x = 1
  # Once #57 closes,
  # TODO: rename this
  x = 1

  """

test "answering a whole wording leaves the lines beside it to be asked about" with scenarios {
  with_project(() => {
    answer_file = """
      yes "TODO: remove this"
      2027-01-01 "TODO: drop the flag"
      yes "TODO: inline this"

      """
    report = """
      DUE (1)

        "TODO: inline this" is answered yes
          a.py:9
            | TODO: inline this
            answered: yes "TODO: inline this"

      UNCLEAR (3)

        Can't check "Once #57 closes,"
          a.py:2
            | TODO: remove this
            answered: yes "TODO: remove this"

        Can't check "Only if legal agrees."
          a.py:4
            | TODO: drop the flag
            answered: 2027-01-01 "TODO: drop the flag"

        No date or condition
          a.py:12
            | TODO: rename this

      1 due, 0 waiting, 3 unclear as of 2027-01-09

      """
    asked = """
      # a.py:2 TODO: remove this
      ? a.py "Once #57 closes,"

      # a.py:4 TODO: drop the flag
      ? a.py "Only if legal agrees."


      """
    expect answered([("a.py", lines_beside)], answer_file) == CommandResult { stdout: report }
    expect answered([("a.py", lines_beside)], answer_file, "--questions")
      == CommandResult { stdout: asked }
  })
}

test "the lines beside an answered wording are answered like any other part" with scenarios {
  with_project(() => {
    answer_file = """
      yes "TODO: remove this"
      2027-01-01 "TODO: drop the flag"
      no a.py "Once #57 closes,"
      yes a.py "Only if legal agrees."

      """
    stdout = """
      DUE (1)

        2027-01-01 has arrived
          a.py:4
            | TODO: drop the flag
            answered: 2027-01-01 "TODO: drop the flag"
            answered: yes "Only if legal agrees."

        "Only if legal agrees." is answered yes
          a.py:4 (shown above)

      1 due, 1 waiting, 2 unclear as of 2027-01-09

      """
    expect answered([("a.py", lines_beside)], answer_file, "--quiet") == CommandResult { stdout }
    expect answered([("a.py", lines_beside)], answer_file).stderr == ""
  })
}

test "an answer settles a part without its deadline, and no line beside another reminder"
    with scenarios {
  with_project(() => {
    source = """
      # Parses the header,
      # the body and the footer
      # TODO: remove after 2026
      x = 1
      # TODO: remove after 2026
      #
      # Keep until #57 closes.
      x = 1
      # TODO: remove once QA agrees, but before 2028
      x = 1
      # TODO: don't remove until #42 closes and before 2028

      """
    stdout = """
      DUE (1)

        "QA agrees" is answered yes
          a.py:9
            | TODO: remove once QA agrees, but before 2028
            answered: yes "QA agrees"

      WAITING (1)

        Until 2028-01-01, in 357 days
          a.py:11
            | TODO: don't remove until #42 closes and before 2028
            read as: ticket 42 closes and 2028-01-01 arrives

      UNCLEAR (2)

        Can't check "Keep until #57 closes."
          a.py:5
            | TODO: remove after 2026
            read as: 2027-01-01 arrives and "Keep until #57 closes."

        Can't check "Parses the header, the body and the footer"
          a.py:3
            | TODO: remove after 2026
            read as: 2027-01-01 arrives and "Parses the header, the body and the footer"

      1 due, 1 waiting, 2 unclear as of 2027-01-09

      """
    expect answered([("a.py", source)], `yes "QA agrees"`) == CommandResult { stdout }
  })
}
