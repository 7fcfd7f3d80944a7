// These tests run the real main on a simulated machine.
import server/scenarios { CommandResult, main_host, run_command, start_command, write_file }
import ./commands { answered, one_due, report_on, totals, two_way_sql, with_project }

test "the spec's example" with scenarios {
  with_project(() => {
    stdout = """
      DUE (1)

        Ticket 42 is closed
          app/a.go:2
            | TODO: remove this after March, once ticket 42 closes.
            read as: "after March" and ticket 42 closes

        "after March" has arrived, whichever year was meant
          app/a.go:2 (shown above)

      1 due, 0 waiting, 0 unclear as of 2027-04-01

      """
    arguments = "app --tickets closed.txt --written-by 2027-01-01"
    expect run_command("{arguments} --today 2027-04-01") == CommandResult { stdout }
    expect run_command("{arguments} --today 2027-03-31").stdout.starts_with("UNCLEAR (1)")
    expect totals("app --tickets open.txt").stdout == "0 due, 1 waiting, 0 unclear"
    expect totals("app --tickets closed.txt").stdout == "0 due, 0 waiting, 1 unclear"
    expect totals("app --written-by 2020-01-01").stdout == "0 due, 0 waiting, 1 unclear"
  })
}

test "supplied delimiters come before the built-in ones" with scenarios {
  with_project(() => {
    write_file(
      "l.json",
      `[{"name": "X", "files": ["*.go"], "comments": [{"open": ";"}], "strings": []}]`,
    )
    write_file("b.go", "// TODO: no\n; TODO: by 2020-01-01")
    expect totals("b.go --languages l.json")
      == CommandResult { stdout: "1 due, 0 waiting, 0 unclear" }
  })
}

test "bad options or input files give no report" with scenarios {
  with_project(() => {
    write_file("bad.txt", "42\n")
    expect totals("app --tickets bad.txt") == CommandResult {
      exit_code: 2,
      stderr: "reminders: bad.txt: line 1: expected a ticket and its state, as in: 42 closed\n",
    }

    for arguments in ["", "app --tickets x", "app --languages bad.txt", "app --written-by March"] {
      expect totals(arguments) is CommandResult { exit_code: 2, stdout: "", .. }
    }
  })
}

test "a reader that goes away ends the tool with 141" with scenarios {
  with_project(() => {
    process = start_command("app --today 2027-01-09")
    process.close_output()
    expect process.wait_for_exit(1m) == 141
  })
}

test "the narrowest place wins" with scenarios {
  with_project(() => {
    a = """
      # TODO: remove once this is fixed
      x = 1
      # TODO: remove once this is fixed
      x = 1

      """
    b = """
      # TODO: remove once this is fixed
      x = 1
      # TODO: remove once this is fixed
      x = 1

      """
    c = """
      # TODO: remove once this is fixed
      x = 1
      # TODO: remove once this is fixed upstream
      x = 1

      """
    answer_file = """
      no lib/b.py:3 "this is fixed"
      yes lib "this is fixed"
      2027-02-01 lib/b.py "this is fixed"
      no "this is fixed"

      """
    stdout = """
      DUE (2)

        "this is fixed" is answered yes
          lib/a.py:1
            | TODO: remove once this is fixed
            answered: yes "this is fixed"
          lib/a.py:3
            | TODO: remove once this is fixed
            answered: yes "this is fixed"

      WAITING (3)

        Until 2027-02-01, in 23 days
          lib/b.py:1
            | TODO: remove once this is fixed
            answered: 2027-02-01 "this is fixed"

        Until "this is fixed"
          lib/b.py:3
            | TODO: remove once this is fixed
            answered: no "this is fixed"
          library/c.py:1
            | TODO: remove once this is fixed
            answered: no "this is fixed"

      UNCLEAR (1)

        Can't check "this is fixed upstream"
          library/c.py:3
            | TODO: remove once this is fixed upstream

      2 due, 3 waiting, 1 unclear as of 2027-01-09

      """
    expect answered([("lib/a.py", a), ("lib/b.py", b), ("library/c.py", c)], answer_file)
      == CommandResult { stdout }
  })
}

test "a question that's left open changes nothing" with scenarios {
  with_project(() => {
    source = """
      # TODO: remove after launch
      x = 1
      # TODO(upstream issue #42): remove this
      x = 1
      # TODO(issue #42): remove this
      x = 1

      """
    answer_file = """
      # a.py:1 TODO: remove after launch
      ? a.py "launch"


      """
    stdout = """
      DUE (1)

        Ticket 42 is closed
          a.py:5
            | TODO(issue #42): remove this

      UNCLEAR (2)

        Can't check "launch"
          a.py:1
            | TODO: remove after launch

        Can't check "upstream issue #42"
          a.py:3
            | TODO(upstream issue #42): remove this

      1 due, 0 waiting, 2 unclear as of 2027-01-09

      """
    expect answered([("a.py", source)], answer_file) == CommandResult { stdout }
  })
}

test "two different answers for the same place and words give no report" with scenarios {
  with_project(() => {
    source = """
      # TODO: remove after launch
      x = 1

      """
    answer_file = """
      yes a.py "launch"

      no a.py "Launch"

      """
    stderr = """
      reminders: answers.txt: line 3: line 1 has another answer for the same place and words
      reminders: answers.txt has 1 bad line

      """
    expect answered([("a.py", source)], answer_file) == CommandResult { exit_code: 2, stderr }
  })
}

test "nor does an answer file that's malformed or can't be read" with scenarios {
  with_project(() => {
    problem = `expected yes, no, remark or a date, any place, and then "words in quotes"`
    stderr = """
      reminders: answers.txt: line 1: {problem}
      reminders: answers.txt: line 3: {problem}
      reminders: answers.txt has 2 bad lines

      """
    expect answered([("a.py", "")], "yes a\nyes \"a\"\nsoon \"a\"")
      == CommandResult { exit_code: 2, stderr }
    expect totals("app --answers x")
      == CommandResult { exit_code: 2, stderr: "reminders: x: no such file or folder\n" }
  })
}

test "questions are asked for each file, and those nearest to due come first" with scenarios {
  with_project(() => {
    a = """
      # TODO: remove after launch
      x = 1
      # TODO: remove once #42 closes.
      # The old API is slow.
      x = 1
      # TODO: tidy this
      x = 1
      # TODO: remove once #57 closes, once legal agrees
      x = 1
      # TODO: drop the flag after launch
      x = 1
      # TODO: remove once #99 closes
      x = 1

      """
    b = """
      # TODO: remove after launch
      x = 1
      # TODO: remove after March
      x = 1
      # TODO: remove once the client signs off
      x = 1

      """
    answer_file = """
      yes "the client signs off"

      """
    stdout = """
      # a.py:3 TODO: remove once #42 closes. The old API is slow.
      ? a.py "The old API is slow"

      # b.py:3 TODO: remove after March
      ? b.py "after March"

      # a.py:1 TODO: remove after launch
      # a.py:10 TODO: drop the flag after launch
      ? a.py "launch"

      # b.py:1 TODO: remove after launch
      ? b.py "launch"


      """
    expect answered([("a.py", a), ("b.py", b)], answer_file, "--questions")
      == CommandResult { stdout }
  })
}

test "questions have the report's exit code, and there may be none" with scenarios {
  with_project(() => {
    expect totals("app --tickets open.txt --questions") == CommandResult {}
    expect run_command("nowhere app --today 2027-01-09 --questions") == CommandResult {
      exit_code: 1,
      stdout: "# app/a.go:2 TODO: remove this after March, once ticket 42 closes.\n"
        + "? app/a.go \"after March\"\n\n",
      stderr: "reminders: nowhere: no such file or folder\n",
    }
  })
}
