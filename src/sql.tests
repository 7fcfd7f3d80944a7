// Writes SQL files whose strings and reminders are known, and checks what the command finds in
// them.
import server/scenarios { CommandResult, run_command, write_file }
import ./commands { answered, one_due, report_on, totals, two_way_sql, with_project }
import ./main

// How a file writes its strings. No other way can close the one that's in `giveaway`.
table Way  | giveaway: Str {
  standard | `SELECT '\';`
  mysql    | `SELECT '/* \' /* ';`
}

// What a string can hold.
table Content | text: Str {
  apostrophe  | "'"
  quote       | "\""
  backslash   | "\\"
  line_break  | "\n"
  line_decoy  | " -- TODO: decoy after 2020 "
  block_decoy | " /* TODO: decoy after 2020 */ "
}

fn Way.literal(self, quote: Str, contents: [Content]) -> Text {
  text = contents.map(content => content.text).join("")
  body = match self {
    :standard => text.replace(quote, quote + quote)
    :mysql => text.replace("\\", "\\\\").replace(quote, "\\{quote}")
  }

  "{quote}{body}{quote}"
}

type Statement =
  | single_quoted(List<Content>)
  | double_quoted(List<Content>)
  | reminder(is_block: Bool)

// Returns the source, and the place and wording of each of its reminders.
fn Way.write(self, statements: [Statement]) -> (Text, Text) {
  var source = "", entries = ""
  for statement in statements {
    match statement {
      :single_quoted(contents) => source.add("SELECT {@literal("'", contents)}; ")
      :double_quoted(contents) => source.add("SELECT {@literal("\"", contents)}; ")
      :reminder(is_block) => {
        wording = "TODO: drop Ann's row after 2026"
        entries.add("    a.sql:{source.count("\n") + 1}\n      | {wording}\n")
        source.add(if is_block { "/* {wording} */\n" } else { "-- {wording}\n" })
      }
    }
  }

  (source, entries)
}

// Runs the command, and keeps only the entries of its report.
fn entries_for(source: Str) -> CommandResult {
  write_file("a.sql", source)
  result = run_command("a.sql --today 2027-01-09")
  entries = result.stdout.lines().filter(line => line.starts_with("    "))
  CommandResult { ..result, stdout: entries.map(line => "{line}\n").join("") }
}

fn check(way: Way, statements: [Statement]) {
  (source, entries) = way.write(statements)
  scenarios.run(main.main, autostart: false, () => {
    // It needs a line of its own, since the wrong way may see a line comment before it.
    expect entries_for("{source}\n{way.giveaway}") == CommandResult { stdout: entries }

    // With nothing to give the way away, the file may be refused, but it's never misread.
    result = entries_for(source)
    if result.exit_code == 1 and source.has('\\') {
      expect result.stdout.is_empty() and result.stderr.starts_with("reminders: a.sql: ")
    } else {
      expect result == CommandResult { stdout: entries }
    }
  })
}

test "whichever way a SQL file writes its strings, it's never misread" (
  way: Way,
  statements: List<Statement>,
) with scenarios {
  check(way, statements)
}

test "a SQL string that holds any two things before a decoy is never misread" with scenarios {
  contents = [each(Content.all), each(Content.all), :line_decoy]
  string: Statement = each(:single_quoted(contents), :double_quoted(contents))
  check(each(Way.all), [string, :reminder(false), string, :reminder(true)])
}

test "a SQL file isn't misread when the wrong way ends its last line in a comment" with scenarios {
  check(:mysql, [:single_quoted([:apostrophe, :quote, :quote, :line_decoy])])
}

// A line that says what ends a statement, and whether that's then $$.
table Command | text: Str                 | sets_dollars: Bool {
  dollars     | "DELIMITER $$"            | true
  lower       | "  delimiter\t$$ "        | true
  mixed       | "Delimiter $$\r"          | true
  semicolon   | "DELIMITER ;"             | false
  slashes     | "\tdelimiter //"          | false
  commented   | "DELIMITER ; -- as usual" | false
}

// A string or a comment that's the same whatever ends a statement.
table Wrapper | open: Str    | close: Str {
  comment     | "/*"         | "*/"
  quotes      | "SELECT '"   | "';"
  tagged      | "SELECT $f$" | "$f$;"
}

// Code that only looks like such a line.
const lookalikes: List<Str> = [
  "  delimiter CHAR(1),",
  "  delimiter = ',',",
  "  delimiter,",
  "DELIMITERS ;",
  "x DELIMITER ;",
  "-- DELIMITER ;",
  "-- DELIMITER $$",
  "DELIMITER $$,$$",
]

type Step = command(Command) | wrapped(Wrapper, Command) | lookalike(u8) | body(is_spaced: Bool)

// Returns the source, and the place and wording of each of its reminders.
fn write_script(steps: [Step]) -> (Text, Text) {
  var source = "", entries = "", ends_with_dollars = false
  for step in steps {
    match step {
      :command(command) => {
        source.add("{command.text}\n")
        ends_with_dollars = command.sets_dollars
      }
      :wrapped(wrapper, command) => source.add("{wrapper.open}\n{command.text}\n{wrapper.close}\n")
      :lookalike(index) => source.add("SELECT\n{lookalikes[Int(index) % lookalikes.size]}\n1;\n")
      :body(is_spaced) => {
        // Between two $$, this is code for MySQL and a string for Postgres.
        dollars = if is_spaced or not ends_with_dollars { " $$" } else { "$$" }
        source.add("DO{dollars}BEGIN\n")
        wording = "TODO: remove after 2026"
        if ends_with_dollars {
          entries.add("    a.sql:{source.count("\n") + 1}\n      | {wording}\n")
        }

        source.add("-- {wording}\nSELECT '-- TODO: decoy after 2020';\nEND{dollars}\n")
      }
    }
  }

  (source, entries)
}

fn check_script(steps: [Step]) {
  (source, entries) = write_script(steps)
  scenarios.run(main.main, autostart: false, () => {
    for start in ["", "\u{feff}"] {
      expect entries_for(start + source) == CommandResult { stdout: entries }
    }
  })
}

test "$$ opens a string exactly where it doesn't end a statement" (steps: List<Step>)
    with scenarios {
  check_script(steps)
}

test "a DELIMITER line holds until the next, whatever comes between it and a body" with scenarios {
  var between = List<Step>()
  for command in Command.all {
    between.push(:command(command))
    for wrapper in Wrapper.all { between.push(:wrapped(wrapper, command)) }
  }

  for index in 0..lookalikes.size { between.push(:lookalike(u8(index))) }
  check_script([:command(each(:dollars, :semicolon)), each(between), :body(false), :body(true)])
}

test "a DELIMITER line that names a word ends the reach of DELIMITER $$" with scenarios {
  source = "DELIMITER $$\nEND$$\nDELIMITER GO\nDO $$ -- TODO: decoy after 2020\n$$"
  scenarios.run(main.main, autostart: false, () => expect entries_for(source) == CommandResult {})
}

test "a MySQL string goes on after an escaped quote" with scenarios {
  with_project(() => {
    source = """
      INSERT INTO notes VALUES ('Ann\\'s list -- TODO: remove after 2020
      more'); -- TODO: drop this row after 2026

      """
    expect report_on([("dump.sql", source)])
      == CommandResult { stdout: one_due("dump.sql:2", "TODO: drop this row after 2026") }
  })
}

test "an Oracle string goes on after a quote" with scenarios {
  with_project(() => {
    source = "SELECT q'[it's -- TODO: remove after 2020\n]' FROM dual; -- TODO: remove after 2026\n"
    expect report_on([("oracle.sql", source)])
      == CommandResult { stdout: one_due("oracle.sql:2", "TODO: remove after 2026") }
  })
}

test "SQL is read if only one way closes its strings, or if both agree" with scenarios {
  with_project(() => {
    like = "SELECT 1 WHERE a LIKE b ESCAPE '\\'; -- TODO: remove after 2026\n"
    same = "SELECT 'Ann\\'s and Bob\\'s';\n-- TODO: drop the view after 2026\n"
    stdout = """
      DUE (2)

        2027-01-01 has arrived
          like.sql:1
            | TODO: remove after 2026
          same.sql:2
            | TODO: drop the view after 2026

      2 due, 0 waiting, 0 unclear as of 2027-01-09

      """
    expect report_on([("like.sql", like), ("same.sql", same)]) == CommandResult { stdout }
  })
}

test "SQL whose reminders depend on what a backslash means can't be read" with scenarios {
  with_project(() => {
    expect report_on([("both.sql", two_way_sql), ("ok.py", "# TODO: remove after 2026\n")])
      == CommandResult {
        exit_code: 1,
        stdout: one_due("ok.py:1", "TODO: remove after 2026"),
        stderr: "reminders: both.sql: its reminders depend on whether a backslash escapes a quote, "
          + "so none is listed (see --languages)\n",
      }
  })
}

test "SQL that neither way closes is read with a warning, if both agree" with scenarios {
  with_project(() => {
    expect report_on([("a.sql", "-- TODO: remove after 2026\nSELECT 'a\\b")]) == CommandResult {
      stdout: one_due("a.sql:1", "TODO: remove after 2026"),
      stderr: "reminders: a.sql:2: a string or comment isn't closed, if this file is standard SQL\n",
    }

    expect report_on([("a.sql", two_way_sql + "/*")]).exit_code == 1
  })
}

test "two ways to read SQL agree only if all that's reported is the same" with scenarios {
  with_project(() => {
    comment = "-- TODO: remove after 2026"
    expect report_on([("a.sql", "SELECT 'a\\' -- Ann'\n{comment}")])
      == CommandResult { stdout: one_due("a.sql:2", "TODO: remove after 2026") }

    for source in [
      "SELECT 'a\\' -- Ann' {comment}",                    // The wording differs.
      "SELECT 'a\\' -- Ann' once #57 closes,\n{comment}",  // The condition does.
      "SELECT 'a\\'\n{comment}\n'\n{comment}\n-- '",       // The line does.
    ] {
      expect (source, report_on([("a.sql", source)]).exit_code) == (source, 1)
    }
  })
}

test "two ways to read SQL disagree if a true heading would make a reminder due in only one"
    with scenarios {
  with_project(() => {
    source = "-- When #57 closes:\n-- TODO: tidy\nSELECT 'a\\' -- Ann'"
    expect report_on([("a.sql", source)]).exit_code == 0
    expect report_on([
      ("a.sql", "-- When #57 closes:\n-- TODO: tidy\n'a\\' -- only in v2'"),
    ]).exit_code == 1
  })
}

test "a line beside an answered wording counts if either way to read SQL has it" with scenarios {
  with_project(() => {
    // The first has the comment if a backslash is plain text, and the second if it's an escape.
    line = "Only if QA agrees'"
    source = "-- TODO: tidy\n{each("'a\\'", "'a\\''")} -- {line}"
    files: List<(Str, Str)> = [("a.sql", source)]
    expect report_on(files).stdout.ends_with("0 due, 0 waiting, 1 unclear as of 2027-01-09\n")
    expect answered(files, `yes "TODO: tidy"`, "--questions")
      == CommandResult { stdout: "# a.sql:1 TODO: tidy\n? a.sql \"{line}\"\n\n" }

    result = answered(files, "yes \"TODO: tidy\"\nremark \"{line}\"")
    expect result.stdout.starts_with("DUE (1)") and result.stderr == ""
  })
}

test "a MySQL procedure's reminders are found, and a Postgres string is still a string"
    with scenarios {
  with_project(() => {
    procedure = """
      DELIMITER $$
      CREATE PROCEDURE p()
      BEGIN
        -- TODO: remove after 2026
        SELECT '-- TODO: remove after 2020';
      END$$
      DELIMITER ;
      -- TODO: remove after 2026

      """
    postgres = """
      /*
      DELIMITER $$
      */
      SELECT $$
      -- TODO: remove after 2020
      $$;
      -- TODO: remove after 2026

      """
    stdout = """
      DUE (3)

        2027-01-01 has arrived
          my.sql:4
            | TODO: remove after 2026
          my.sql:8
            | TODO: remove after 2026
          pg.sql:7
            | TODO: remove after 2026

      3 due, 0 waiting, 0 unclear as of 2027-01-09

      """
    expect report_on([("my.sql", procedure), ("pg.sql", postgres)]) == CommandResult { stdout }
  })
}

const standard_sql: [u8] = embed "../example/standard-sql.json"
const mysql: [u8] = embed "../example/mysql.json"

test "supplied SQL delimiters are used as given" with scenarios {
  with_project(() => {
    write_file("standard.json", standard_sql)
    write_file("mysql.json", mysql)
    write_file("both.sql", two_way_sql)
    expect totals("both.sql --languages standard.json")
      == CommandResult { stdout: "1 due, 0 waiting, 1 unclear" }
    expect totals("both.sql --languages mysql.json")
      == CommandResult { stdout: "1 due, 0 waiting, 0 unclear" }

    write_file("like.sql", "SELECT '\\'; -- TODO: remove after 2026\n")
    expect totals("like.sql --languages mysql.json") == CommandResult {
      stdout: "0 due, 0 waiting, 0 unclear",
      stderr: "reminders: like.sql:1: a string or comment isn't closed, if this file is MySQL\n",
    }
  })
}

test "a DELIMITER line changes nothing for delimiters that I supply" with scenarios {
  with_project(() => {
    write_file("standard.json", standard_sql)
    write_file("a.sql", "DELIMITER $$\n-- TODO: remove after 2026\nEND$$\n")
    expect totals("a.sql --languages standard.json")
      == CommandResult { stdout: "0 due, 0 waiting, 0 unclear" }
  })
}
