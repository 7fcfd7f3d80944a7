// Generates a source file whose reminders are known, and checks the report on it. The expected
// answers come from how the file was made, and from none of the program's code.
import time { Date }
import ./conditions { Facts }
import ./languages
import ./reminders
import ./report
import ./tickets

// Today is 2027-01-09. Ticket 1 is closed, ticket 2 is open, and ticket 3 isn't listed.
table Part   | text: Str              | can_be_true: Bool | can_be_false: Bool {
  yesterday  | "after 2027-01-08"     | true              | false
  today      | "after 9 January 2027" | false             | true
  last_month | "after December 2026"  | true              | false
  this_month | "after January 2027"   | false             | true
  no_year    | "after March"          | true              | true
  closed     | "once ticket 1 closes" | true              | false
  open       | "when #2 is fixed"     | false             | true
  unlisted   | "once #3 closes"       | true              | true
}

// `\{}` stands for the text of a decoy.
table Dialect | file: Str | comment: Str | literals: [Str; 3] {
  c           | "a.cc"    | "//"         | ["\"\\\" \{}\"", "R\"x()\"\n\{}\n)x\"", "'\"' \"\{}\""]
  python      | "a.py"    | "#"          | ["'\{}'", "\"\"\"\"\n\{}\n\"\"\"", "f\"\{a[\"\{}\"]}\""]
  script      | "a.js"    | "//"         | ["/'/ + '\{}'", "`$\{`\n\{}`}`", "'\\\n\{}'"]
  rust        | "a.rs"    | "//"         | ["r#\"\"\n\{}\"#", "f::<'a>(\"'\{}\")", "\"\\\\\", \"\n\{}\""]
  shell       | "a.sh"    | "#"          | ["<<E\n\{}\nE", "'\n\{}'", "\"$(f \" \{}\")\""]
}

type LiteralIndex = Int where 0 <= it < 3

type Statement =
  | decoy(LiteralIndex)
  | reminder(first: Part, others: List<Part>, is_either: Bool, is_wrapped: Bool)

fn expected_section(parts: [Part], is_either: Bool) -> Str {
  can_be_true = if is_either {
    parts.any(part => part.can_be_true)
  } else {
    parts.all(part => part.can_be_true)
  }

  can_be_false = if is_either {
    parts.all(part => part.can_be_false)
  } else {
    parts.any(part => part.can_be_false)
  }

  if not can_be_false { "DUE" } else if not can_be_true { "WAITING" } else { "UNCLEAR" }
}

// Returns the section, the place and the wording of each reminder that a report shows in full.
fn entries_in(report: Str) -> List<Text> {
  var entries = List<Text>(), section = ""
  for line in report.lines() {
    if line.bytes is ['A'..='Z', ..] { section = line.cut(' ').0 }
    if line.starts_with("    a.") and not line.ends_with("(shown above)") {
      entries.push("{section} {line.trim()}")
    }

    if line.strip_prefix("      | ") is some(wording) {
      entries[entries.size - 1].add("\n{wording}")
    }
  }

  entries
}

test "the report has exactly the file's reminders" (dialect: Dialect, statements: List<Statement>) {
  var source = "", expected = List<Text>()
  for statement in statements {
    match statement {
      :decoy(index) => {
        decoy = "{dialect.comment} TODO: drop after 2020"
        source.add("x = {dialect.literals[index].replace("\{}", decoy)}\n")
      }
      :reminder(first, others, is_either, is_wrapped) => {
        parts = [first] + others
        joiner = "{if is_either { " or" } else { " and" }}{if is_wrapped { "\n" } else { " " }}"
        wording = "TODO: don't  keep \"it\" {parts.map(part => part.text).join(joiner)}"
        place = "{dialect.file}:{source.count("\n") + 1}"
        expected.push("{expected_section(parts, is_either)} {place}\n{wording}")
        source.add("{dialect.comment} {wording.replace("\n", "\n{dialect.comment} ")}\n")
      }
    }
  }

  built_in = languages.built_in()
  today = try Date.parse("2027-01-09")
  found =
    reminders.find(dialect.file, source, try languages.for_file(built_in, dialect.file), today)
  text = report.write(found.reminders, Facts { today, tickets: tickets.parse("1 closed\n2 open") })
  expect entries_in(text).sorted() == expected.sorted()
  expect found.unclosed_line is none
}
