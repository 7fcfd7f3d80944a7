// Writes SQL files whose strings and reminders are known, and checks what the command finds in
// them.
import server/scenarios { CommandResult, run_command }
import ./main

// How a file writes its strings. No other way can close the one that's in `giveaway`.
table Way  | giveaway: Str {
  standard | `SELECT '\';`
  mysql    | `SELECT '/* \' /* ';`
}

// What a string can hold.
table Content | text: Str {
  apostrophe  | "'"
  quote       | "\""
  backslash   | "\\"
  line_break  | "\n"
  line_decoy  | " -- TODO: decoy after 2020 "
  block_decoy | " /* TODO: decoy after 2020 */ "
}

fn Way.literal(self, quote: Str, contents: [Content]) -> Text {
  text = contents.map(content => content.text).join("")
  body = match self {
    :standard => text.replace(quote, quote + quote)
    :mysql => text.replace("\\", "\\\\").replace(quote, "\\{quote}")
  }

  "{quote}{body}{quote}"
}

type Statement =
  | single_quoted(List<Content>)
  | double_quoted(List<Content>)
  | reminder(is_block: Bool)

// Returns the source, and the place and wording of each of its reminders.
fn Way.write(self, statements: [Statement]) -> (Text, Text) {
  var source = "", entries = ""
  for statement in statements {
    match statement {
      :single_quoted(contents) => source.add("SELECT {@literal("'", contents)}; ")
      :double_quoted(contents) => source.add("SELECT {@literal("\"", contents)}; ")
      :reminder(is_block) => {
        wording = "TODO: drop Ann's row after 2026"
        entries.add("    a.sql:{source.count("\n") + 1}\n      | {wording}\n")
        source.add(if is_block { "/* {wording} */\n" } else { "-- {wording}\n" })
      }
    }
  }

  (source, entries)
}

// Runs the command, and keeps only the entries of its report.
fn entries_for(source: Str) -> CommandResult {
  scenarios.write_file("a.sql", source)
  result = run_command("a.sql --today 2027-01-09")
  entries = result.stdout.lines().filter(line => line.starts_with("    "))
  CommandResult { ..result, stdout: entries.map(line => "{line}\n").join("") }
}

fn check(way: Way, statements: [Statement]) {
  (source, entries) = way.write(statements)
  scenarios.run(main.main, autostart: false, () => {
    // It needs a line of its own, since the wrong way may see a line comment before it.
    expect entries_for("{source}\n{way.giveaway}") == CommandResult { stdout: entries }

    // With nothing to give the way away, the file may be refused, but it's never misread.
    result = entries_for(source)
    if result.exit_code == 1 and source.has('\\') {
      expect result.stdout.is_empty() and result.stderr.starts_with("reminders: a.sql: ")
    } else {
      expect result == CommandResult { stdout: entries }
    }
  })
}

test "whichever way a SQL file writes its strings, it's never misread" (
  way: Way,
  statements: List<Statement>,
) with scenarios {
  check(way, statements)
}

test "nor is one that has any two things in a string, before a decoy" with scenarios {
  contents = [each(Content.all), each(Content.all), :line_decoy]
  string: Statement = each(:single_quoted(contents), :double_quoted(contents))
  check(each(Way.all), [string, :reminder(false), string, :reminder(true)])
}

test "nor is one whose last line ends in a comment, if it's read the wrong way" with scenarios {
  check(:mysql, [:single_quoted([:apostrophe, :quote, :quote, :line_decoy])])
}

// A line that says what ends a statement, and whether that's then $$.
table Command | text: Str                 | sets_dollars: Bool {
  dollars     | "DELIMITER $$"            | true
  lower       | "  delimiter\t$$ "        | true
  mixed       | "Delimiter $$\r"          | true
  semicolon   | "DELIMITER ;"             | false
  slashes     | "\tdelimiter //"          | false
  commented   | "DELIMITER ; -- as usual" | false
}

// A string or a comment that's the same whatever ends a statement.
table Wrapper | open: Str    | close: Str {
  comment     | "/*"         | "*/"
  quotes      | "SELECT '"   | "';"
  tagged      | "SELECT $f$" | "$f$;"
}

// Code that only looks like such a line.
const lookalikes: List<Str> = [
  "  delimiter CHAR(1),",
  "  delimiter = ',',",
  "  delimiter,",
  "DELIMITERS ;",
  "x DELIMITER ;",
  "-- DELIMITER ;",
  "-- DELIMITER $$",
  "DELIMITER $$,$$",
]

type Step = command(Command) | wrapped(Wrapper, Command) | lookalike(u8) | body(is_spaced: Bool)

// Returns the source, and the place and wording of each of its reminders.
fn write_script(steps: [Step]) -> (Text, Text) {
  var source = "", entries = "", ends_with_dollars = false
  for step in steps {
    match step {
      :command(command) => {
        source.add("{command.text}\n")
        ends_with_dollars = command.sets_dollars
      }
      :wrapped(wrapper, command) => source.add("{wrapper.open}\n{command.text}\n{wrapper.close}\n")
      :lookalike(index) => source.add("SELECT\n{lookalikes[Int(index) % lookalikes.size]}\n1;\n")
      :body(is_spaced) => {
        // Between two $$, this is code for MySQL and a string for Postgres.
        dollars = if is_spaced or not ends_with_dollars { " $$" } else { "$$" }
        source.add("DO{dollars}BEGIN\n")
        wording = "TODO: remove after 2026"
        if ends_with_dollars {
          entries.add("    a.sql:{source.count("\n") + 1}\n      | {wording}\n")
        }

        source.add("-- {wording}\nSELECT '-- TODO: decoy after 2020';\nEND{dollars}\n")
      }
    }
  }

  (source, entries)
}

fn check_script(steps: [Step]) {
  (source, entries) = write_script(steps)
  scenarios.run(main.main, autostart: false, () => {
    for start in ["", "\u{feff}"] {
      expect entries_for(start + source) == CommandResult { stdout: entries }
    }
  })
}

test "$$ opens a string exactly where it doesn't end a statement" (steps: List<Step>)
    with scenarios {
  check_script(steps)
}

test "that's so whatever comes between a DELIMITER line and a body" with scenarios {
  var between = List<Step>()
  for command in Command.all {
    between.push(:command(command))
    for wrapper in Wrapper.all { between.push(:wrapped(wrapper, command)) }
  }

  for index in 0..lookalikes.size { between.push(:lookalike(u8(index))) }
  check_script([:command(each(:dollars, :semicolon)), each(between), :body(false), :body(true)])
}

test "after a statement, a word can end them too" with scenarios {
  source = "DELIMITER $$\nEND$$\nDELIMITER GO\nDO $$ -- TODO: decoy after 2020\n$$"
  scenarios.run(main.main, autostart: false, () => expect entries_for(source) == CommandResult {})
}
