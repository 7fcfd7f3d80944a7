// Leaves a string or a comment open above other text, and checks when a quiet run says so.
import server/scenarios { CommandResult, run_command, write_file }
import ./commands { one_due, report_on, totals, with_project }
import ./helpers { go, today }
import ./main
import ./reminders

// `line` starts a line comment, and `open` is never closed.
table Opener  | file: Str | line: Str | open: Str {
  apostrophe  | "a.sql"   | "--"      | "select [it's]"
  dollars     | "a.sql"   | "--"      | "do $f$"
  docstring   | "a.py"    | "#"       | "x = \"\"\""
  one_line    | "a.go"    | "//"      | "x = \"a"
  comment     | "a.c"     | "//"      | "/*"
  heredoc     | "a.sh"    | "#"       | "cat <<END"
  hole        | "a.js"    | "//"      | "x = `$\{"
  element     | "a.jsx"   | "//"      | "<p></p>; x = <p>"
  long_string | "a.lua"   | "--"      | "x = [["
}

// A comment's text, and whether that starts a reminder.
table Remark | text: Str              | has_marker: Bool {
  plain      | " TODO: after 2030"    | true
  bare       | " FIXME soon"          | true
  lower      | " todo: after 2030"    | true
  touching   | "hack(ann) after 2030" | true
  tag        | " @todo x"             | true
  late       | " Slow. XXX cache it"  | true
  prose      | " the TODO list"       | false
  verb       | " hack around it"      | false
  name       | " see docs/TODO.md"    | false
  longer     | " TODOS: none"         | false
}

data Row { follows_code: Bool, remark: Remark }

fn Opener.write(self, rows: [Row]) -> Text {
  rows
    .map(row => "{if row.follows_code { "y = 1 " } else { "" }}{@line}{row.remark.text}\n")
    .join("")
}

fn run_on(file: Str, source: Str, options: Str = "") -> CommandResult {
  write_file(file, source)
  run_command("{file} --today 2027-01-09 {options}")
}

fn check(opener: Opener, above: [Row], below: [Row]) {
  has_marker = below.any(row => row.remark.has_marker)
  source = "{opener.write(above)}{opener.open}\n{opener.write(below)}"
  scenarios.run(main.main, autostart: false, () => {
    // These are the reminders that may be hidden.
    expect run_on(opener.file, opener.write(below)).stdout.contains(opener.file) == has_marker

    warning = run_on(opener.file, source).stderr
    expect warning.starts_with(
      "reminders: {opener.file}:{above.size + 1}: a string or comment isn't"
    )
    expect run_on(opener.file, source, "--quiet")
      == CommandResult { stderr: if has_marker { warning } else { "" } }
  })
}

test "a quiet run warns exactly when there's a marker after what's left open" (
  opener: Opener,
  above: List<Row>,
  below: List<Row>,
) with scenarios {
  check(opener, above, below)
}

test "a quiet run warns for every form of marker, in every kind of text that's left open"
    with scenarios {
  row = Row { follows_code: each(true, false), remark: each(Remark.all) }
  check(each(Opener.all), [Row { follows_code: false, remark: :plain }], [row])
}

test "on the line where unclosed text opens, only a marker that comes after it counts"
    with scenarios {
  (source, is_warned) = each(
    ("select 'TODO: after 2030", true),
    ("select [it's] -- todo: after 2030", true),
    ("select [it's] /*todo: after 2030*/", true),
    ("/* TODO: after 2030 */ select [it's]", false),
  )
  scenarios.run(main.main, autostart: false, () => {
    warning = run_on("a.sql", source).stderr
    expect not warning.is_empty()
    expect run_on("a.sql", source, "--quiet")
      == CommandResult { stderr: if is_warned { warning } else { "" } }
  })
}

test "if neither way to read SQL closes everything, either may hide a reminder" with scenarios {
  // With escapes, the first string never closes. Without them, the last comment doesn't.
  source = "select 'a\\', \"\n-- TODO: after 2030\n\"\n/*"
  scenarios.run(main.main, autostart: false, () => {
    stderr = "reminders: a.sql:4: a string or comment isn't closed, if this file is standard SQL\n"
    expect run_on("a.sql", source, "--quiet") == CommandResult { stderr }
  })
}

test "an unclosed string is noticed" {
  expect reminders.find("a.go", "a\nb = `c\n", go(), today()).unclosed?.line == 2
  expect reminders.find("a.go", "a // b", go(), today()).unclosed is none
}

test "an unclosed string is a warning" with scenarios {
  with_project(() => {
    write_file("b.go", "\n`")
    expect totals("b.go") == CommandResult {
      stdout: "0 due, 0 waiting, 0 unclear",
      stderr: "reminders: b.go:2: a string or comment isn't closed, if this file is Go\n",
    }
  })
}

test "a quiet run warns of an unclosed string that may hide a reminder" with scenarios {
  with_project(() => {
    expect report_on([("a.sql", "select [it's] from t;\n-- TODO: remove after 2026\n")], "--quiet")
      == CommandResult {
        stderr: "reminders: a.sql:1: a string or comment isn't closed, if this file is standard SQL\n",
      }

    files: List<(Str, Str)> = [
      ("a.py", "# TODO: remove after 2026\nx = 1\n"),
      ("b.py", "x = 1\ny = \"\"\"\n# TODO: remove after 2026\n"),
    ]
    expect report_on(files, "--quiet") == CommandResult {
      stdout: one_due("a.py:1", "TODO: remove after 2026"),
      stderr: "reminders: b.py:2: a string or comment isn't closed, if this file is Python\n",
    }
  })
}

test "a quiet run doesn't warn of an unclosed string that no marker follows" with scenarios {
  with_project(() => {
    expect report_on([("b.go", "\n`")], "--quiet") == CommandResult {}
    expect report_on([("b.go", "// TODO: after 2026\n`")], "--quiet")
      == CommandResult { stdout: one_due("b.go:1", "TODO: after 2026") }
  })
}
