// Which files a run reads, and what it says of those that it doesn't.
import server/scenarios { CommandResult, main_host, run_command, write_file }
import ./commands { totals, with_project }

test "a file that's named twice is reported once" with scenarios {
  with_project(() => {
    expect totals("./app/ app/a.go app") == CommandResult { stdout: "0 due, 0 waiting, 1 unclear" }
  })
}

test "excluded files are passed over, and unknown ones are counted" with scenarios {
  with_project(() => {
    for name in [".git/a.go", "vendor/a.go", "a_gen.go", "a.php", "b.php", "LICENSE"] {
      write_file("app/{name}", "// TODO: x")
    }

    expect totals("app --exclude vendor --exclude '*_gen.go'") == CommandResult {
      stdout: "0 due, 0 waiting, 1 unclear",
      stderr: "reminders: skipped 3 files in no known language: .php (2), no extension (1)\n",
    }
  })
}

test "every kind of line ending gives the same report" with scenarios {
  with_project(() => {
    source = "\u{feff}// TODO: a\n// b\nx = \"TODO: no\"\n/* TODO: c\n d */\n"
    write_file("b.go", source)
    expected = run_command("b.go --today 2027-01-09")
    expect expected.stdout.contains("b.go:4\n      | TODO: c\n      | d\n")
    write_file("b.go", source.replace("\n", each("\r\n", "\r")))
    expect run_command("b.go --today 2027-01-09") == expected
  })
}

test "a source that can't be read is named, and the others are still reported" with scenarios {
  with_project(() => {
    write_file("wide.go", "/\0/\0")
    write_file("app/secret.go", "")
    write_file("app/private/a.go", "")
    main_host().edit_disk(disk => disk.denied = ["app/secret.go", "app/private"])
    stderr = """
      reminders: nowhere: no such file or folder
      reminders: open.txt: no language matches this file (see --languages)
      reminders: wide.go: it's binary or UTF-16, so it wasn't read
      reminders: app/private: access is denied
      reminders: app/secret.go: access is denied

      """
    expect totals("nowhere open.txt wide.go app")
      == CommandResult { exit_code: 1, stdout: "0 due, 0 waiting, 1 unclear", stderr }
  })
}

test "a pattern for --exclude starts at the folder that's searched" with scenarios {
  with_project(() => {
    for name in ["a.py", "vendor/b.py", "lib/c_gen.py", "lib/d.py", "e.php"] {
      write_file("src/{name}", "# TODO: remove after 2026\n")
    }

    stdout = """
      DUE (2)

        2027-01-01 has arrived
          src/a.py:1
            | TODO: remove after 2026
          src/lib/d.py:1
            | TODO: remove after 2026

      2 due, 0 waiting, 0 unclear as of 2027-01-09

      """
    stderr = "reminders: skipped 1 file in no known language: .php (1)\n"
    expect run_command("src --today 2027-01-09 --exclude vendor/b.py --exclude '*_gen.py'")
      == CommandResult { stdout, stderr }
    expect totals("src --exclude src/vendor/b.py").stdout == "4 due, 0 waiting, 0 unclear"
  })
}
