// The command's options and exit codes, on a simulated machine.
import server/scenarios { CommandResult, run_command, start_command, write_file }
import ./commands { report_on, totals, with_project }

test "the spec's example is due once March is over and its ticket is closed" with scenarios {
  with_project(() => {
    stdout = """
      DUE (1)

        Ticket 42 is closed
          app/a.go:2
            | TODO: remove this after March, once ticket 42 closes.
            read as: "after March" and ticket 42 closes

        "after March" has arrived, whichever year was meant
          app/a.go:2 (shown above)

      1 due, 0 waiting, 0 unclear as of 2027-04-01

      """
    arguments = "app --tickets closed.txt --written-by 2027-01-01"
    expect run_command("{arguments} --today 2027-04-01") == CommandResult { stdout }
    expect run_command("{arguments} --today 2027-03-31").stdout.starts_with("UNCLEAR (1)")
    expect totals("app --tickets open.txt").stdout == "0 due, 1 waiting, 0 unclear"
    expect totals("app --tickets closed.txt").stdout == "0 due, 0 waiting, 1 unclear"
    expect totals("app --written-by 2020-01-01").stdout == "0 due, 0 waiting, 1 unclear"
  })
}

test "supplied delimiters come before the built-in ones" with scenarios {
  with_project(() => {
    write_file(
      "l.json",
      `[{"name": "X", "files": ["*.go"], "comments": [{"open": ";"}], "strings": []}]`,
    )
    write_file("b.go", "// TODO: no\n; TODO: by 2020-01-01")
    expect totals("b.go --languages l.json")
      == CommandResult { stdout: "1 due, 0 waiting, 0 unclear" }
  })
}

test "bad options or input files give no report" with scenarios {
  with_project(() => {
    write_file("bad.txt", "42\n")
    expect totals("app --tickets bad.txt") == CommandResult {
      exit_code: 2,
      stderr: "reminders: bad.txt: line 1: expected a ticket and its state, as in: 42 closed\n",
    }

    for arguments in ["", "app --tickets x", "app --languages bad.txt", "app --written-by March"] {
      expect totals(arguments) is CommandResult { exit_code: 2, stdout: "", .. }
    }
  })
}

test "a reader that goes away ends the tool with 141" with scenarios {
  with_project(() => {
    process = start_command("app --today 2027-01-09")
    process.close_output()
    expect process.wait_for_exit(1m) == 141
  })
}

test "a supplied language can have escapes, and comments that nest" with scenarios {
  with_project(() => {
    write_file(
      "ml.json",
      `[{"name": "ML", "files": ["*.ml"], "comments": [{"open": "(*", "close": "*)", "nests": true}],`
        + ` "strings": [{"open": ["\""], "close": "\"", "escape": "\\"}]}]`,
    )
    source = """
      let a = "\\" (* TODO: remove after 2020 *)"
      (* Old (* very old *) code.
         FIXME(ann): remove once #42 closes *)

      """
    stdout = """
      DUE (1)

        Ticket 42 is closed
          a.ml:3 [ann]
            | FIXME(ann): remove once #42 closes

      1 due, 0 waiting, 0 unclear as of 2027-01-09

      """
    expect report_on([("a.ml", source)], "--languages ml.json") == CommandResult { stdout }
  })
}

test "a second ticket file or answer file replaces the first" with scenarios {
  with_project(() => {
    write_file("yes.txt", `yes "after March"`)
    write_file("no.txt", `no app/a.go "after March"`)
    expect totals("app --tickets open.txt --tickets closed.txt --answers no.txt --answers yes.txt")
      == CommandResult { stdout: "1 due, 0 waiting, 0 unclear" }
  })
}

const readme: [u8] = embed "../README.md"
const example = embed "../example/app/"
const example_tickets: [u8] = embed "../example/tickets.txt"
const example_answers: [u8] = embed "../example/answers.txt"

test "README.md's example runs as it's shown" with scenarios {
  with_project(() => {
    for (name, source) in example { write_file("example/app/{name}", source) }
    write_file("example/tickets.txt", example_tickets)
    write_file("example/answers.txt", example_answers)
    arguments = "example/app --tickets example/tickets.txt --today 2027-01-09"
    result = run_command(arguments)
    expect result is CommandResult { exit_code: 0, stderr: "", .. }

    shown = result.stdout.lines().map(line => "    {line}".trim_end() + "\n").join("")
    expect readme.contains("    tmp/reminders {arguments}\n\nIt prints this report:\n\n{shown}\n")
    expect run_command("{arguments} --answers example/answers.txt").stdout
      .ends_with("2 due, 3 waiting, 0 unclear as of 2027-01-09\n")
  })
}
