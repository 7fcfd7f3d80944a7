import server/scenarios { CommandResult }
import ./commands { answered, totals, with_project }

// Returns the line numbers of the answers for these words, at line 9 of the file.
fn lines_for(text: Str, file: Str, wording: Str) -> List<Int> {
  given = parse(text)
  given.at(file, 9).matching(wording).map(answer => answer.line_number)
}

fn bad_lines(text: Str) -> List<Int> {
  _ = parse(text) catch e { return e.lines.map(line => line.line_number) }
  []
}

test "a line has an answer, an optional place and quoted words" {
  expect parse_line(`yes "a B"`, 1)
    == Answer { line_number: 1, reply: :yes, place: "", words: "a B", folded_words: "a b" }
  expect parse_line("remark\t my lib/a.py:9  \"the \"old\" flag\"", 2) == Answer {
    line_number: 2,
    reply: :remark,
    place: "my lib/a.py:9",
    words: `the "old" flag`,
    folded_words: `the "old" flag`,
  }
}

test "blank lines, questions and comments are ignored" {
  text = "\u{feff}# yes \"a\"\r\n \r\n? \"a\"\r\n?yes \"a\"\n#\n  no \"a\" \r\n"
  expect lines_for(text, "a.py", "a") == [6]
}

test "every malformed line is refused" {
  line = each(`yes`, `yes a`, `yes "a`, `yes a"`, `"a"`, `lib "a"`, `yes "a" # b`, `2027-02-30 "a"`)
  expect bad_lines("{line}\nyes \"b\"\n{line}") == [1, 3]
}

test "an answer may be repeated, but not changed" {
  expect lines_for("yes lib \"a\"\nyes lib/ \"A\"", "lib/a.py", "a") == [1]
  expect bad_lines("yes lib \"a\"\nno \"a\"\nno lib \"b\"\nno {each("lib", "lib/")} \"A\"") == [4]
  expect bad_lines("2027-01-01 \"a\"\n2027-01-02 \"a\"") == [2]
}

test "words match whole, as the report shows them, and only A to Z ignore case" {
  expect lines_for(`yes "Zoë signs"`, "a.py", "ZOë Signs") == [1]
  expect lines_for(`yes "Zoë signs"`, "a.py", each("ZOË signs", "Zoë", "Zoë signs off")) == []
  expect lines_for("yes \"a{each("\u{fffd}", "\u{1b}")}\"", "a.py", "a\u{1b}") == [1]
}

test "the narrowest place comes first" {
  text = ["lib", "lib/old/a.py:9", "", "lib/old/a.py", "lib/old"].map(place => "no {place} \"a\"")
  expect lines_for(text.join("\n"), "lib/old/a.py", "a") == [2, 4, 5, 1, 3]
}

test "a place holds nothing that's only spelled like it" {
  place = each("li", "Lib", "a.py", "lib/a", "lib/a.py:1", "lib/a.py:90", "./lib", ".", "/", "/lib")
  expect lines_for("yes {place} \"a\"", "lib/a.py", "a") == []
  expect lines_for(`yes lib "a"`, each("lib/../a.py", "old/lib/a.py", "lib.py"), "a") == []
}

test "a place may be outside the working folder" {
  expect lines_for("yes {each("/", "/lib")} \"a\"", "/lib/a.py", "a") == [1]
  expect lines_for("yes {each("..", "../lib")} \"a\"", "../lib/a.py", "a") == [1]
}

test "any file can be named as a place" {
  file = each("a b.py", `a"b".py`, " a.py", "a.py \t", " ", "a\n.py", "#a.py", "a:9", "a /b.py")
  expect lines_for("yes {place_of_file(file)} \"a\"", file, "a") == [1]
}

test "any text is read as an answer file, or refused" (text: Text) {
  expect bad_lines(text).all(number => 1 <= number <= text.lines().size)
}

test "the narrowest place wins" with scenarios {
  with_project(() => {
    a = """
      # TODO: remove once this is fixed
      x = 1
      # TODO: remove once this is fixed
      x = 1

      """
    b = """
      # TODO: remove once this is fixed
      x = 1
      # TODO: remove once this is fixed
      x = 1

      """
    c = """
      # TODO: remove once this is fixed
      x = 1
      # TODO: remove once this is fixed upstream
      x = 1

      """
    answer_file = """
      no lib/b.py:3 "this is fixed"
      yes lib "this is fixed"
      2027-02-01 lib/b.py "this is fixed"
      no "this is fixed"

      """
    stdout = """
      DUE (2)

        "this is fixed" is answered yes
          lib/a.py:1
            | TODO: remove once this is fixed
            answered: yes "this is fixed"
          lib/a.py:3
            | TODO: remove once this is fixed
            answered: yes "this is fixed"

      WAITING (3)

        Until 2027-02-01, in 23 days
          lib/b.py:1
            | TODO: remove once this is fixed
            answered: 2027-02-01 "this is fixed"

        Until "this is fixed"
          lib/b.py:3
            | TODO: remove once this is fixed
            answered: no "this is fixed"
          library/c.py:1
            | TODO: remove once this is fixed
            answered: no "this is fixed"

      UNCLEAR (1)

        Can't check "this is fixed upstream"
          library/c.py:3
            | TODO: remove once this is fixed upstream

      2 due, 3 waiting, 1 unclear as of 2027-01-09

      """
    expect answered([("lib/a.py", a), ("lib/b.py", b), ("library/c.py", c)], answer_file)
      == CommandResult { stdout }
  })
}

test "two different answers for the same place and words give no report" with scenarios {
  with_project(() => {
    source = """
      # TODO: remove after launch
      x = 1

      """
    answer_file = """
      yes a.py "launch"

      no a.py "Launch"

      """
    stderr = """
      reminders: answers.txt: line 3: line 1 has another answer for the same place and words
      reminders: answers.txt has 1 bad line

      """
    expect answered([("a.py", source)], answer_file) == CommandResult { exit_code: 2, stderr }
  })
}

test "an answer file that's malformed or can't be read gives no report" with scenarios {
  with_project(() => {
    problem = `expected yes, no, remark or a date, any place, and then "words in quotes"`
    stderr = """
      reminders: answers.txt: line 1: {problem}
      reminders: answers.txt: line 3: {problem}
      reminders: answers.txt has 2 bad lines

      """
    expect answered([("a.py", "")], "yes a\nyes \"a\"\nsoon \"a\"")
      == CommandResult { exit_code: 2, stderr }
    expect totals("app --answers x")
      == CommandResult { exit_code: 2, stderr: "reminders: x: no such file or folder\n" }
  })
}
