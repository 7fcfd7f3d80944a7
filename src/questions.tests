import ./answers
import ./helpers { facts, reminders_in }
import ./outcomes
import ./reminders { Reminder }
import ./report

test "a question comes first if any of its reminders has a true part, even by an answer" {
  a = reminders_in("// TODO: once Ann nods\n// TODO: once Cy nods, once Bo nods")
  b = reminders_in("// TODO: once ann nods\n// TODO(#42): once ANN nods", "b.go")
  expect write(a + b, answers.parse(`2020-01-01 "Bo nods"`), facts()) == """
    # b.go:1 TODO: once ann nods
    # b.go:2 TODO(#42): once ANN nods
    ? b.go "Ann nods"

    # a.go:2 TODO: once Cy nods, once Bo nods
    ? a.go "Cy nods"

    # a.go:1 TODO: once Ann nods
    ? a.go "Ann nods"


    """
}

test "two groups with the same words share a question" {
  found = reminders_in("// TODO: in March. March.\n// TODO(#99). March.")
  expect report.write(found, Answers(), facts()).count("\n  \"March\" has no year") == 1
  expect write(found, Answers(), facts()) == """
    # a.go:1 TODO: in March. March.
    # a.go:2 TODO(#99). March.
    ? a.go "March"


    """
}

// Answers each question with the next of the replies. All have to match, and settle their question.
fn check_round(found: [Reminder], first_reply: Int, earlier: Str = "") {
  asked = write(found, answers.parse(earlier), facts()).lines()
  var lines: List<Text> = [earlier], count = first_reply
  for line in asked {
    rest = line.strip_prefix("?") else {
      lines.push(line)
      continue
    }

    lines.push(["yes", "no", "2027-01-09", "2030-01-01", "remark"][count % 5] + rest)
    count += 1
  }

  given = answers.parse(lines.join("\n"))
  expect count > first_reply
  expect outcomes.unmatched(found, given, facts()) == []
  again = write(found, given, facts()).lines().filter(line => line.starts_with("?"))
  expect again.all(line => not asked.has(line))
}

test "replacing each ? works, however odd the file's name and the words are" {
  file = each("a.go", "my lib/a b.go", `a"b".go`, " a.go ", "a\n.go", "?#/a.go:1", "/a.go", "../a")
  source = concat([
    "// TODO: once \"Ann\" nods, once \u{1b}a nods, once \u{7}a nods, once ",
    [0xE9],
    " nods\n\n// TODO: after 2026. \u{c}. In March. March.\n\n",
    "// When #57\n// closes:\n// TODO: after 2026\n//\n// Only\tif  \r\"so\"\n",
  ])
  check_round(reminders_in(source, file), each(0..5))
}

test "it works for any name and any words" (name: Text, words: List<Text>, first_reply: u8) {
  comments = words.map(text => "// TODO: once it's {text}\n\n")
  source = "// TODO: after launch\n\n" + comments.join("")
  check_round(reminders_in(source, "{name}.go"), first_reply)
}

test "and for any line beside an answered wording" (words: Text, first_reply: u8) {
  line = "Only if {words.replace("\n", " ")} nods,"
  source = "// TODO: tidy\n//\n// {line}\n\n// {line}\n// TODO: tidy\n\n// Later,\n// TODO: tidy"
  check_round(reminders_in(source), first_reply, `yes "TODO: tidy"`)
}
