// These tests run the real main on a simulated machine.
import server/scenarios { CommandResult, main_host, run_command, start_command, write_file }
import ./commands { answered, one_due, report_on, totals, two_way_sql, with_project }

test "the spec's example" with scenarios {
  with_project(() => {
    stdout = """
      DUE (1)

        Ticket 42 is closed
          app/a.go:2
            | TODO: remove this after March, once ticket 42 closes.
            read as: "after March" and ticket 42 closes

        "after March" has arrived, whichever year was meant
          app/a.go:2 (shown above)

      1 due, 0 waiting, 0 unclear as of 2027-04-01

      """
    arguments = "app --tickets closed.txt --written-by 2027-01-01"
    expect run_command("{arguments} --today 2027-04-01") == CommandResult { stdout }
    expect run_command("{arguments} --today 2027-03-31").stdout.starts_with("UNCLEAR (1)")
    expect totals("app --tickets open.txt").stdout == "0 due, 1 waiting, 0 unclear"
    expect totals("app --tickets closed.txt").stdout == "0 due, 0 waiting, 1 unclear"
    expect totals("app --written-by 2020-01-01").stdout == "0 due, 0 waiting, 1 unclear"
  })
}

test "supplied delimiters come before the built-in ones" with scenarios {
  with_project(() => {
    write_file(
      "l.json",
      `[{"name": "X", "files": ["*.go"], "comments": [{"open": ";"}], "strings": []}]`,
    )
    write_file("b.go", "// TODO: no\n; TODO: by 2020-01-01")
    expect totals("b.go --languages l.json")
      == CommandResult { stdout: "1 due, 0 waiting, 0 unclear" }
  })
}

test "bad options or input files give no report" with scenarios {
  with_project(() => {
    write_file("bad.txt", "42\n")
    expect totals("app --tickets bad.txt") == CommandResult {
      exit_code: 2,
      stderr: "reminders: bad.txt: line 1: expected a ticket and its state, as in: 42 closed\n",
    }

    for arguments in ["", "app --tickets x", "app --languages bad.txt", "app --written-by March"] {
      expect totals(arguments) is CommandResult { exit_code: 2, stdout: "", .. }
    }
  })
}

test "a reader that goes away ends the tool with 141" with scenarios {
  with_project(() => {
    process = start_command("app --today 2027-01-09")
    process.close_output()
    expect process.wait_for_exit(1m) == 141
  })
}

test "each kind of answer settles its part" with scenarios {
  with_project(() => {
    source = """
      # TODO(ann): remove this after March, once ticket 42 closes.
      x = 1
      # TODO: remove once the client signs off
      x = 1
      # TODO: remove once we drop Python 3.8
      x = 1
      # TODO: remove once #42 closes. The old API is slow.
      x = 1
      # TODO: remove after launch
      x = 1

      """
    answer_file = """
      # January

      2026-04-01 a.py:1 "after March"
      yes "The Client signs off"
      no "we drop Python 3.8"
      remark a.py "The old API is slow"
      2027-01-10 "launch"

      """
    stdout = """
      DUE (3)

        Ticket 42 is closed
          a.py:1 [ann]
            | TODO(ann): remove this after March, once ticket 42 closes.
            read as: "after March" and ticket 42 closes
            answered: 2026-04-01 "after March"
          a.py:7
            | TODO: remove once #42 closes. The old API is slow.
            read as: ticket 42 closes and "The old API is slow"
            answered: remark "The old API is slow"

        2026-04-01 has arrived
          a.py:1 (shown above)

        "the client signs off" is answered yes
          a.py:3
            | TODO: remove once the client signs off
            answered: yes "the client signs off"

      WAITING (2)

        Until 2027-01-10, in 1 day
          a.py:9
            | TODO: remove after launch
            answered: 2027-01-10 "launch"

        Until "we drop Python 3.8"
          a.py:5
            | TODO: remove once we drop Python 3.8
            answered: no "we drop Python 3.8"

      3 due, 2 waiting, 0 unclear as of 2027-01-09

      """
    expect answered([("a.py", source)], answer_file) == CommandResult { stdout }
  })
}

test "the narrowest place wins" with scenarios {
  with_project(() => {
    a = """
      # TODO: remove once this is fixed
      x = 1
      # TODO: remove once this is fixed
      x = 1

      """
    b = """
      # TODO: remove once this is fixed
      x = 1
      # TODO: remove once this is fixed
      x = 1

      """
    c = """
      # TODO: remove once this is fixed
      x = 1
      # TODO: remove once this is fixed upstream
      x = 1

      """
    answer_file = """
      no lib/b.py:3 "this is fixed"
      yes lib "this is fixed"
      2027-02-01 lib/b.py "this is fixed"
      no "this is fixed"

      """
    stdout = """
      DUE (2)

        "this is fixed" is answered yes
          lib/a.py:1
            | TODO: remove once this is fixed
            answered: yes "this is fixed"
          lib/a.py:3
            | TODO: remove once this is fixed
            answered: yes "this is fixed"

      WAITING (3)

        Until 2027-02-01, in 23 days
          lib/b.py:1
            | TODO: remove once this is fixed
            answered: 2027-02-01 "this is fixed"

        Until "this is fixed"
          lib/b.py:3
            | TODO: remove once this is fixed
            answered: no "this is fixed"
          library/c.py:1
            | TODO: remove once this is fixed
            answered: no "this is fixed"

      UNCLEAR (1)

        Can't check "this is fixed upstream"
          library/c.py:3
            | TODO: remove once this is fixed upstream

      2 due, 3 waiting, 1 unclear as of 2027-01-09

      """
    expect answered([("lib/a.py", a), ("lib/b.py", b), ("library/c.py", c)], answer_file)
      == CommandResult { stdout }
  })
}

test "a question that's left open changes nothing" with scenarios {
  with_project(() => {
    source = """
      # TODO: remove after launch
      x = 1
      # TODO(upstream issue #42): remove this
      x = 1
      # TODO(issue #42): remove this
      x = 1

      """
    answer_file = """
      # a.py:1 TODO: remove after launch
      ? a.py "launch"


      """
    stdout = """
      DUE (1)

        Ticket 42 is closed
          a.py:5
            | TODO(issue #42): remove this

      UNCLEAR (2)

        Can't check "launch"
          a.py:1
            | TODO: remove after launch

        Can't check "upstream issue #42"
          a.py:3
            | TODO(upstream issue #42): remove this

      1 due, 0 waiting, 2 unclear as of 2027-01-09

      """
    expect answered([("a.py", source)], answer_file) == CommandResult { stdout }
  })
}

test "two different answers for the same place and words give no report" with scenarios {
  with_project(() => {
    source = """
      # TODO: remove after launch
      x = 1

      """
    answer_file = """
      yes a.py "launch"

      no a.py "Launch"

      """
    stderr = """
      reminders: answers.txt: line 3: line 1 has another answer for the same place and words
      reminders: answers.txt has 1 bad line

      """
    expect answered([("a.py", source)], answer_file) == CommandResult { exit_code: 2, stderr }
  })
}

test "nor does an answer file that's malformed or can't be read" with scenarios {
  with_project(() => {
    problem = `expected yes, no, remark or a date, any place, and then "words in quotes"`
    stderr = """
      reminders: answers.txt: line 1: {problem}
      reminders: answers.txt: line 3: {problem}
      reminders: answers.txt has 2 bad lines

      """
    expect answered([("a.py", "")], "yes a\nyes \"a\"\nsoon \"a\"")
      == CommandResult { exit_code: 2, stderr }
    expect totals("app --answers x")
      == CommandResult { exit_code: 2, stderr: "reminders: x: no such file or folder\n" }
  })
}

test "a remark is dropped, and a whole wording can be answered" with scenarios {
  with_project(() => {
    source = """
      # TODO: remove after March or once #57 closes
      x = 1
      # TODO: remove after launch
      x = 1
      # TODO: remove the "old" flag
      # in v2.0
      x = 1
      # TODO: remove once the client signs off. The old API is slow.
      x = 1
      # TODO: remove once legal agrees. The old API is slow.
      x = 1

      """
    answer_file = """
      remark "after March"
      remark "launch"
      2027-01-09 "TODO: remove the "old" flag in v2.0"
      remark a.py:10 "The old API is slow"
      yes "the client signs off"
      yes "legal agrees"

      """
    stdout = """
      DUE (2)

        2027-01-09 has arrived
          a.py:5
            | TODO: remove the "old" flag
            | in v2.0
            answered: 2027-01-09 "TODO: remove the "old" flag in v2.0"

        "legal agrees" is answered yes
          a.py:10
            | TODO: remove once legal agrees. The old API is slow.
            read as: "legal agrees" and "The old API is slow"
            answered: remark "The old API is slow"
            answered: yes "legal agrees"

      WAITING (1)

        Until ticket 57 closes
          a.py:1
            | TODO: remove after March or once #57 closes
            read as: "after March" or ticket 57 closes
            answered: remark "after March"

      UNCLEAR (2)

        Can't check "The old API is slow"
          a.py:8
            | TODO: remove once the client signs off. The old API is slow.
            read as: "the client signs off" and "The old API is slow"
            answered: yes "the client signs off"

        No date or condition
          a.py:3
            | TODO: remove after launch
            answered: remark "launch"

      2 due, 1 waiting, 2 unclear as of 2027-01-09

      """
    expect answered([("a.py", source)], answer_file) == CommandResult { stdout }
  })
}

test "a heading can be answered" with scenarios {
  with_project(() => {
    source = """
      # When #42 closes:
      # TODO: remove the shim
      # TODO: remove in v2.0
      # TODO: remove after 2030
      x = 1
      # When #57 closes:
      # TODO: remove the flag
      x = 1

      """
    answer_file = """
      yes "When #42 closes:"
      yes "TODO: remove the flag"

      """
    stdout = """
      DUE (1)

        "When #42 closes:" is answered yes
          a.py:2
            | TODO: remove the shim
            answered: yes "When #42 closes:"

      WAITING (1)

        Until 2031-01-01, in 1,453 days
          a.py:4
            | TODO: remove after 2030
            read as: 2031-01-01 arrives and "When #42 closes:"
            answered: yes "When #42 closes:"

      UNCLEAR (2)

        Can't check "When #57 closes:"
          a.py:7
            | TODO: remove the flag
            answered: yes "TODO: remove the flag"

        No date or condition
          a.py:3
            | TODO: remove in v2.0
            answered: yes "When #42 closes:"

      1 due, 1 waiting, 2 unclear as of 2027-01-09

      """
    expect answered([("a.py", source)], answer_file) == CommandResult { stdout }
  })
}

test "an answer never overrides what is known, and is then named" with scenarios {
  with_project(() => {
    source = """
      # TODO: remove after March
      x = 1
      # TODO: remove once #57 closes, once the client signs off
      x = 1
      # TODO: remove after 2027-01-09
      x = 1

      """
    answer_file = """
      no "after March"
      yes "#57 closes"
      yes "the client signs off"
      yes "TODO: remove after 2027-01-09"

      """
    stdout = """
      DUE (1)

        "after March" has arrived, whichever year was meant
          a.py:1
            | TODO: remove after March

      WAITING (2)

        Until ticket 57 closes
          a.py:3
            | TODO: remove once #57 closes, once the client signs off
            read as: ticket 57 closes and "the client signs off"
            answered: yes "the client signs off"

        Until 2027-01-10, in 1 day
          a.py:5
            | TODO: remove after 2027-01-09

      1 due, 2 waiting, 0 unclear as of 2027-01-09

      """
    stderr = """
      reminders: answers.txt: line 1: "after March" matches no unknown part
      reminders: answers.txt: line 2: "#57 closes" matches no unknown part
      reminders: answers.txt: line 4: "TODO: remove after 2027-01-09" matches no unknown part

      """
    expect answered([("a.py", source)], answer_file, "--written-by 2026-01-01")
      == CommandResult { stdout, stderr }
  })
}

test "an answer that's repeated or overruled still matches, and one in another place doesn't"
    with scenarios {
  with_project(() => {
    answer_file = """
      no "launch"
      yes a.py "launch"
      yes a.py "Launch"
      yes a.py:2 "launch"
      yes a.py:2 "Launch"
      """
    stderr = """
      reminders: answers.txt: line 4: "launch" matches no unknown part
      reminders: answers.txt: line 5: "Launch" matches no unknown part

      """
    result = answered([("a.py", "# TODO: after launch")], answer_file)
    expect result.exit_code == 0 and result.stderr == stderr
    expect result.stdout.starts_with("DUE (1)") and result.stdout.count("answered:") == 1
  })
}

test "questions are asked for each file, and those nearest to due come first" with scenarios {
  with_project(() => {
    a = """
      # TODO: remove after launch
      x = 1
      # TODO: remove once #42 closes.
      # The old API is slow.
      x = 1
      # TODO: tidy this
      x = 1
      # TODO: remove once #57 closes, once legal agrees
      x = 1
      # TODO: drop the flag after launch
      x = 1
      # TODO: remove once #99 closes
      x = 1

      """
    b = """
      # TODO: remove after launch
      x = 1
      # TODO: remove after March
      x = 1
      # TODO: remove once the client signs off
      x = 1

      """
    answer_file = """
      yes "the client signs off"

      """
    stdout = """
      # a.py:3 TODO: remove once #42 closes. The old API is slow.
      ? a.py "The old API is slow"

      # b.py:3 TODO: remove after March
      ? b.py "after March"

      # a.py:1 TODO: remove after launch
      # a.py:10 TODO: drop the flag after launch
      ? a.py "launch"

      # b.py:1 TODO: remove after launch
      ? b.py "launch"


      """
    expect answered([("a.py", a), ("b.py", b)], answer_file, "--questions")
      == CommandResult { stdout }
  })
}

test "questions have the report's exit code, and there may be none" with scenarios {
  with_project(() => {
    expect totals("app --tickets open.txt --questions") == CommandResult {}
    expect run_command("nowhere app --today 2027-01-09 --questions") == CommandResult {
      exit_code: 1,
      stdout: "# app/a.go:2 TODO: remove this after March, once ticket 42 closes.\n"
        + "? app/a.go \"after March\"\n\n",
      stderr: "reminders: nowhere: no such file or folder\n",
    }
  })
}

const lines_beside = """
  # Once #57 closes,
  # TODO: remove this
  x = 1
  # TODO: drop the flag
  #
  # Only if legal agrees.
  x = 1
  # The cache is warm here.
  # TODO: inline this
  x = 1
  # Once #57 closes,
  # TODO: rename this
  x = 1

  """

test "answering a whole wording leaves the lines beside it to be asked about" with scenarios {
  with_project(() => {
    answer_file = """
      yes "TODO: remove this"
      2027-01-01 "TODO: drop the flag"
      yes "TODO: inline this"

      """
    report = """
      DUE (1)

        "TODO: inline this" is answered yes
          a.py:9
            | TODO: inline this
            answered: yes "TODO: inline this"

      UNCLEAR (3)

        Can't check "Once #57 closes,"
          a.py:2
            | TODO: remove this
            answered: yes "TODO: remove this"

        Can't check "Only if legal agrees."
          a.py:4
            | TODO: drop the flag
            answered: 2027-01-01 "TODO: drop the flag"

        No date or condition
          a.py:12
            | TODO: rename this

      1 due, 0 waiting, 3 unclear as of 2027-01-09

      """
    asked = """
      # a.py:2 TODO: remove this
      ? a.py "Once #57 closes,"

      # a.py:4 TODO: drop the flag
      ? a.py "Only if legal agrees."


      """
    expect answered([("a.py", lines_beside)], answer_file) == CommandResult { stdout: report }
    expect answered([("a.py", lines_beside)], answer_file, "--questions")
      == CommandResult { stdout: asked }
  })
}

test "those lines are then answered like any other part" with scenarios {
  with_project(() => {
    answer_file = """
      yes "TODO: remove this"
      2027-01-01 "TODO: drop the flag"
      no a.py "Once #57 closes,"
      yes a.py "Only if legal agrees."

      """
    stdout = """
      DUE (1)

        2027-01-01 has arrived
          a.py:4
            | TODO: drop the flag
            answered: 2027-01-01 "TODO: drop the flag"
            answered: yes "Only if legal agrees."

        "Only if legal agrees." is answered yes
          a.py:4 (shown above)

      1 due, 1 waiting, 2 unclear as of 2027-01-09

      """
    expect answered([("a.py", lines_beside)], answer_file, "--quiet") == CommandResult { stdout }
    expect answered([("a.py", lines_beside)], answer_file).stderr == ""
  })
}
