// What --quiet prints. unclosed.tests has its warnings of text that never closes.
import server/scenarios { CommandResult, main_host, run_command, write_file }
import ./commands { answered, one_due, report_on, totals, two_way_sql, with_project }

test "a quiet run prints the due section and the totals" with scenarios {
  with_project(() => {
    source = """
      # TODO(ann): remove this after March 2026,
      # once ticket 42 closes.
      x = 1
      # FIXME: use Decimal once #57 is fixed
      x = 1
      # HACK: delete once the client signs off
      x = 1
      # TODO: tidy this
      x = "# TODO: remove after 2001"

      """
    stdout = """
      DUE (1)

        Ticket 42 is closed
          a.py:1 [ann]
            | TODO(ann): remove this after March 2026,
            | once ticket 42 closes.
            read as: 2026-04-01 arrives and ticket 42 closes

        2026-04-01 has arrived
          a.py:1 (shown above)

      1 due, 1 waiting, 2 unclear as of 2027-01-09

      """
    expect report_on([("a.py", source)], "--quiet") == CommandResult { stdout }
  })
}

test "a quiet run prints nothing until something is due, and never counts skipped files"
    with scenarios {
  with_project(() => {
    source = """
      # TODO: remove after 2027-01-09
      x = 1
      # TODO: remove after 2026, once #57 closes
      x = 1
      # TODO: remove once #99 closes
      x = 1

      """
    stdout = """
      DUE (1)

        2027-01-10 has arrived
          lib/a.py:1
            | TODO: remove after 2027-01-09

      1 due, 1 waiting, 1 unclear as of 2027-01-10

      """
    write_file("lib/a.py", source)
    write_file("lib/notes.txt", "TODO: remove after 2001\n")
    write_file("tickets.txt", "42 closed\n57 open\n")
    arguments = "lib --tickets tickets.txt --quiet"
    expect run_command("{arguments} --today 2027-01-09") == CommandResult {}
    expect run_command("{arguments} --today 2027-01-10") == CommandResult { stdout }
    expect run_command("{arguments} --exclude a.py") == CommandResult {}
  })
}

test "a quiet run counts answers, and doesn't name those that match nothing" with scenarios {
  with_project(() => {
    source = """
      # TODO: remove once the client signs off
      x = 1
      # TODO: remove once we drop Python 3.8
      x = 1
      # TODO: remove after launch
      x = 1

      """
    answer_file = """
      yes "the client signs off"
      no "we drop Python 3.8"
      2027-01-09 "launch"
      yes "legal agrees"

      """
    stdout = """
      DUE (2)

        2027-01-09 has arrived
          a.py:5
            | TODO: remove after launch
            answered: 2027-01-09 "launch"

        "the client signs off" is answered yes
          a.py:1
            | TODO: remove once the client signs off
            answered: yes "the client signs off"

      2 due, 1 waiting, 0 unclear as of 2027-01-09

      """
    expect answered([("a.py", source)], answer_file, "--quiet") == CommandResult { stdout }
    expect answered([("a.py", source)], `yes "legal agrees"`, "--quiet") == CommandResult {}
  })
}

test "a quiet run still names each source that can't be read, and each bad input" with scenarios {
  with_project(() => {
    write_file("wide.go", "/\0/\0")
    write_file("both.sql", two_way_sql)
    write_file("app/secret.go", "")
    write_file("bad.txt", "42\n")
    main_host().edit_disk(disk => disk.denied = ["app/secret.go"])
    for path in ["nowhere", "open.txt", "wide.go", "both.sql", "app"] {
      stderr = totals(path).stderr
      expect stderr.contains(path)
      expect totals("{path} --quiet") == CommandResult { exit_code: 1, stderr }
    }

    for option in ["--tickets", "--answers", "--languages"] {
      stderr = totals("app {option} bad.txt").stderr
      expect stderr.contains("bad.txt")
      expect totals("app {option} bad.txt --quiet") == CommandResult { exit_code: 2, stderr }
    }

    expect report_on([("a.py", "# TODO: after 2026")], "nowhere --quiet") == CommandResult {
      exit_code: 1,
      stdout: one_due("a.py:1", "TODO: after 2026"),
      stderr: "reminders: nowhere: no such file or folder\n",
    }
  })
}

test "a quiet run can't be asked for questions" with scenarios {
  with_project(() => {
    expect totals("app {each("--quiet --questions", "--questions --quiet")}") == CommandResult {
      exit_code: 2,
      stderr: "reminders: --quiet can't be used with --questions (see --help)\n",
    }
  })
}

test "a quiet run names a missing file even when nothing is due" with scenarios {
  with_project(() => {
    expect report_on([("a.py", "# TODO: remove once #57 closes\n")], "gone.py --quiet")
      == CommandResult { exit_code: 1, stderr: "reminders: gone.py: no such file or folder\n" }
  })
}
