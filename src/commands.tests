// Helpers for the tests that run the real main on a simulated machine.
import server/scenarios { CommandResult, run_command, write_file }
import ./helpers { ticket_file }
import ./main

// Starts a machine that has one source file, and a ticket file for each state of its ticket.
pub fn with_project(scene: fn()) {
  scenarios.run(
    main.main,
    autostart: false,
    files: [
      (
        "app/a.go",
        "x := \"// TODO: no\"\n// TODO: remove this after March, once ticket 42 closes.\n",
      ),
      ("open.txt", "42 open\n"),
      ("closed.txt", "42 closed\n"),
    ],
    scene,
  )
}

// Runs the command on a fixed day, and returns what it printed with only the totals of the report.
pub fn totals(arguments: Str) -> CommandResult {
  result = run_command("--today 2027-01-09 {arguments}")
  CommandResult { ..result, stdout: (result.stdout.lines().last() else "").cut_text(" as of").0 }
}

// Runs the command on these files. Ticket 42 is closed, and 57 is open.
pub fn report_on(files: [(Str, Str)], options: Str = "") -> CommandResult {
  for (name, source) in files { write_file(name, source) }
  write_file("tickets.txt", ticket_file)
  names = files.map(file => file.0).join(" ")
  run_command("{names} --tickets tickets.txt --today 2027-01-09 {options}")
}

// Like `report_on`, but with an answer file.
pub fn answered(files: [(Str, Str)], answer_file: Str, options: Str = "") -> CommandResult {
  write_file("answers.txt", answer_file)
  report_on(files, "--answers answers.txt {options}")
}

// The whole report, if its one reminder is due because 2026 is over.
pub fn one_due(place: Str, wording: Str) -> Text {
  """
    DUE (1)

      2027-01-01 has arrived
        {place}
          | {wording}

    1 due, 0 waiting, 0 unclear as of 2027-01-09

    """
}

// It has one reminder if a backslash is an escape, and two if it isn't.
pub const two_way_sql =
  "-- TODO: drop the view after 2026\nSELECT 'a\\' -- TODO: remove after 2020 \\'b';\n"
