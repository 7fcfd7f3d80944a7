import server/scenarios { CommandResult, run_command }
import ./answers
import ./commands { answered, totals, with_project }
import ./helpers { facts, reminders_in }
import ./outcomes
import ./reminders { Reminder }
import ./report

test "a question comes first if any of its reminders has a true part, even by an answer" {
  a = reminders_in("// TODO: once Ann nods\n// TODO: once Cy nods, once Bo nods")
  b = reminders_in("// TODO: once ann nods\n// TODO(#42): once ANN nods", "b.go")
  expect write(a + b, answers.parse(`2020-01-01 "Bo nods"`), facts()) == """
    # b.go:1 TODO: once ann nods
    # b.go:2 TODO(#42): once ANN nods
    ? b.go "Ann nods"

    # a.go:2 TODO: once Cy nods, once Bo nods
    ? a.go "Cy nods"

    # a.go:1 TODO: once Ann nods
    ? a.go "Ann nods"


    """
}

test "two groups with the same words share a question" {
  found = reminders_in("// TODO: in March. March.\n// TODO(#99). March.")
  expect report.write(found, Answers(), facts()).count("\n  \"March\" has no year") == 1
  expect write(found, Answers(), facts()) == """
    # a.go:1 TODO: in March. March.
    # a.go:2 TODO(#99). March.
    ? a.go "March"


    """
}

// Answers each question with the next of the replies. All have to match, and settle their question.
fn check_round(found: [Reminder], first_reply: Int, earlier: Str = "") {
  asked = write(found, answers.parse(earlier), facts()).lines()
  var lines: List<Text> = [earlier], count = first_reply
  for line in asked {
    rest = line.strip_prefix("?") else {
      lines.push(line)
      continue
    }

    lines.push(["yes", "no", "2027-01-09", "2030-01-01", "remark"][count % 5] + rest)
    count += 1
  }

  given = answers.parse(lines.join("\n"))
  expect count > first_reply
  expect outcomes.unmatched(found, given, facts()) == []
  again = write(found, given, facts()).lines().filter(line => line.starts_with("?"))
  expect again.all(line => not asked.has(line))
}

test "replacing each ? works, however odd the file's name and the words are" {
  file = each("a.go", "my lib/a b.go", `a"b".go`, " a.go ", "a\n.go", "?#/a.go:1", "/a.go", "../a")
  source = concat([
    "// TODO: once \"Ann\" nods, once \u{1b}a nods, once \u{7}a nods, once ",
    [0xE9],
    " nods\n\n// TODO: after 2026. \u{c}. In March. March.\n\n",
    "// When #57\n// closes:\n// TODO: after 2026\n//\n// Only\tif  \r\"so\"\n",
  ])
  check_round(reminders_in(source, file), each(0..5))
}

test "replacing each ? works for any file name and any words" (
  name: Text,
  words: List<Text>,
  first_reply: u8,
) {
  comments = words.map(text => "// TODO: once it's {text}\n\n")
  source = "// TODO: after launch\n\n" + comments.join("")
  check_round(reminders_in(source, "{name}.go"), first_reply)
}

test "replacing each ? works for any line beside an answered wording" (
  words: Text,
  first_reply: u8,
) {
  line = "Only if {words.replace("\n", " ")} nods,"
  source = "// TODO: tidy\n//\n// {line}\n\n// {line}\n// TODO: tidy\n\n// Later,\n// TODO: tidy"
  check_round(reminders_in(source), first_reply, `yes "TODO: tidy"`)
}

test "questions are asked for each file, and those nearest to due come first" with scenarios {
  with_project(() => {
    a = """
      # TODO: remove after launch
      x = 1
      # TODO: remove once #42 closes.
      # The old API is slow.
      x = 1
      # TODO: tidy this
      x = 1
      # TODO: remove once #57 closes, once legal agrees
      x = 1
      # TODO: drop the flag after launch
      x = 1
      # TODO: remove once #99 closes
      x = 1

      """
    b = """
      # TODO: remove after launch
      x = 1
      # TODO: remove after March
      x = 1
      # TODO: remove once the client signs off
      x = 1

      """
    answer_file = """
      yes "the client signs off"

      """
    stdout = """
      # a.py:3 TODO: remove once #42 closes. The old API is slow.
      ? a.py "The old API is slow"

      # b.py:3 TODO: remove after March
      ? b.py "after March"

      # a.py:1 TODO: remove after launch
      # a.py:10 TODO: drop the flag after launch
      ? a.py "launch"

      # b.py:1 TODO: remove after launch
      ? b.py "launch"


      """
    expect answered([("a.py", a), ("b.py", b)], answer_file, "--questions")
      == CommandResult { stdout }
  })
}

test "questions have the report's exit code, and there may be none" with scenarios {
  with_project(() => {
    expect totals("app --tickets open.txt --questions") == CommandResult {}
    expect run_command("nowhere app --today 2027-01-09 --questions") == CommandResult {
      exit_code: 1,
      stdout: "# app/a.go:2 TODO: remove this after March, once ticket 42 closes.\n"
        + "? app/a.go \"after March\"\n\n",
      stderr: "reminders: nowhere: no such file or folder\n",
    }
  })
}

test "a question that's left open changes nothing" with scenarios {
  with_project(() => {
    source = """
      # TODO: remove after launch
      x = 1
      # TODO(upstream issue #42): remove this
      x = 1
      # TODO(issue #42): remove this
      x = 1

      """
    answer_file = """
      # a.py:1 TODO: remove after launch
      ? a.py "launch"


      """
    stdout = """
      DUE (1)

        Ticket 42 is closed
          a.py:5
            | TODO(issue #42): remove this

      UNCLEAR (2)

        Can't check "launch"
          a.py:1
            | TODO: remove after launch

        Can't check "upstream issue #42"
          a.py:3
            | TODO(upstream issue #42): remove this

      1 due, 0 waiting, 2 unclear as of 2027-01-09

      """
    expect answered([("a.py", source)], answer_file) == CommandResult { stdout }
  })
}
