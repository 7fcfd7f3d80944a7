// Writes the comment text that's beside a reminder in many ways, and checks which of it counts.
import server/scenarios { CommandResult }
import ./commands { answered, report_on, with_project }
import ./helpers { conditions_in, read, reminders_in, status_of, statuses_in }
import ./layouts { Layout }

const dated = "TODO: remove after 2026"
const date_alone = "2027-01-01 arrives"

// How the dated reminder is read if these lines are one unknown part of it.
fn date_and(lines: [Text]) -> Text { "{date_alone} and \"{lines.join(" ")}\"" }

// Returns every way to break the text into lines.
fn wrappings(text: Str) -> List<List<Text>> {
  (first, some(rest)) = text.cut(' ') else return [[text]]
  wrappings(rest).flat_map(lines => [[first] + lines, ["{first} {lines[0]}"] + lines[1..]])
}

// Each is unfinished, and holds back a reminder that's right below it.
const holding: List<Str> = [
  "Blocked on #57",
  "Once QA agrees",
  "When ticket 57 closes",
  "(until #57 closes)",
  "Keep until #57 closes",
  "Keep this for IE until it's gone",
  "Please wait till QA agrees",
  "Old shim, kept until v3",
  "Don't remove this until QA agrees",
  "If QA agrees,",
]

// These do too, but only as a line of their own.
const whole_lines: List<Str> = [
  "With a nod from legal,",
  "Slow,",
  "It can go once",
  "#57 too",
  "and only with a nod",
]

// Each is unfinished, and only describes the code.
const describing: List<Str> = [
  "Legacy shim for IE",
  "Workaround for #57",
  "See #57",
  "If it's empty return 0",
  "Loops until it's empty",
  "Needs care",
  "It handles this issue",
  "Keep it small. Polls until done",
]

test "wherever a condition wraps, and whatever is above it, it holds back the reminder below" {
  (layout, first) = (each(Layout.all), each("Legacy shim for IE", "Workaround for #42"))
  for lines in wrappings(each(holding)) {
    for above in [lines, [first] + lines] {
      source = layout.comment(above + [dated])
      expect (source, conditions_in(source)) == (source, [date_and(above)])
    }
  }
}

type Row = holds(u8) | describes(u8) | finished(u8) | blank

fn Row.text(self) -> Text {
  all_holding = holding + whole_lines
  match self {
    :holds(index) => all_holding[Int(index) % all_holding.size]
    :describes(index) => describing[Int(index) % describing.size]
    :finished(index) => "{holding[Int(index) % holding.size]}."
    :blank => ""
  }
}

test "unfinished text is quoted whole if any line of it holds a reminder back, and only then" (
  rows: List<Row>,
) {
  unfinished = rows[(rows.find_last_where(row => row is :finished(_) | :blank) else -1) + 1..]
  is_held = unfinished.any(row => row is :holds(_))
  expect conditions_in(Layout.own_lines.comment(rows.map(row => row.text()) + [dated]))
    == [if is_held { date_and(unfinished.map(row => row.text())) } else { date_alone }]
}

test "a line above that would hold a reminder back alone does so among other lines" {
  above: List<Text> = [each(describing), each(holding + whole_lines), "for old clients"]
  expect conditions_in(Layout.starred.comment(above + [dated])) == [date_and(above)]
}

test "descriptions above a reminder don't add up to a condition" {
  above: List<Text> = [each(describing + ["Cleanup:"]), each(describing)]
  expect conditions_in(each(Layout.all).comment(above + [dated])) == [date_alone]
}

test "background that wraps, a finished sentence or another reminder's line holds nothing back" {
  above = each(
    "Workaround for\n#57",
    "Keep until #57 closes.",
    "Legacy shim\nBlocked on #57.",
    "Keep until #57 closes.\nLegacy shim",
    "FIXME: slow\nKeep until #57 closes",
  )

  // Beside code, a reminder doesn't go on in a line that isn't aligned with it.
  layout = each(Layout.all.filter(layout => layout != :unaligned))
  source = layout.comment_of("{above}\n{dated}")
  expect conditions_in(source).last() == date_alone
}

test "a heading is a part of its own, and makes no condition of the line below it" {
  heading = "Shims for #57:"
  expect conditions_in(Layout.own_lines.comment([heading, "Needs care", dated]))
    == [date_and([heading])]
  expect conditions_in(Layout.own_lines.comment([heading, "A shim", "Blocked on #58", dated]))
    == ["{date_and([heading])} and \"A shim Blocked on #58\""]
}

test "words that say to keep or wait until something count below a reminder too" {
  below = each("Keep until #57 closes.", "Wait until QA agrees", "Don't touch this till v3.")
  source = each("// {dated}\n//\n// {below}", "x // {dated}\n// {below}")
  expect conditions_in(source) == [date_and([below])]
}

const conditions_below: List<Str> = [
  "Once QA agrees and #57 closes.",
  "Only if Bo nods. PAY-9 too",
  "When the old ticket 57 closes",
  "Keep this until the client moves",
]

test "wherever a condition below a reminder wraps, its part is what it is on one line" {
  // A box's right edge is quoted with its line, as it is in a reminder's wording.
  layout = each(Layout.all.filter(layout => not layout.has_right_edge()))
  text = each(conditions_below)
  for lines in wrappings(text) {
    for source in [
      layout.comment([dated, ""] + lines),
      layout.comment([dated, "----"] + lines),
      "x // {dated}\n{Layout.own_lines.comment(lines)}",
    ] {
      expect (source, conditions_in(source)) == (source, [date_and([text])])
    }
  }
}

// A line of the file that may or may not carry on the comment above it.
table Next   | text: Str {
  more       | "// with #57 too"
  sentence   | "// Bo gets a say."
  blank      | "//"
  rule       | "// ----"
  tag        | "// @param x"
  marker     | "// FIXME: slow"
  empty_line | ""
  code       | "x"
  other_code | "x // the count"
  linked     | "x // and #58"
}

test "a condition below a reminder ends just where a reminder would" (rows: List<Next>) {
  rest = rows.map(row => "\n{row.text}").join("")
  wording = reminders_in("// XXX Once QA agrees{rest}")[0].wording().trim_prefix("XXX ")
  expect conditions_in("// {dated}\n//\n// Once QA agrees{rest}")[0] == date_and([wording])
}

test "a condition can come before the marker" {
  expect read("Once #57 closes{each(", ", ": ", " (")}TODO: remove after 2026")
    == "|ticket 57 closes and 2027-01-01 arrives"
  expect read("Once #57 closes, @todo remove") == "|ticket 57 closes"
}

test "words before the marker that don't open a condition may add to one, but never make one" {
  before =
    each("Keep for #57.", "#57 too.", "Fails in 2020.", "With Bob's blessing,", "Needs a nod.")
  expect read("{before} TODO: remove after 2026") == "|2027-01-01 arrives and \"{before}\""
  expect read("{before} TODO: tidy") == "|none"
}

test "a description before the marker isn't a condition" {
  before = each("Slow.", "noqa: E501 #", "Returns 0 if it's empty\n//", "Once a day,\n//\n//")
  expect read("{before} TODO: remove after 2026") == "|2027-01-01 arrives"
}

test "a proviso before the marker keeps a reminder from being due" {
  proviso = each("With a nod from legal", "Barring a veto", "In case legal objects")
  expect status_of("{proviso}{each(": ", " - ", ":\n// ")}TODO: remove after 2026") == :unclear
}

test "a sentence can run into the marker from the lines above" {
  (comment, doubt) = each(
    ("Once #57 closes,\n//", "Once #57 closes,"),
    ("A shim.\n// Once ticket\n// 57 closes\n//", "Once ticket 57 closes"),
    ("When QA is\n// happy:", "When QA is happy:"),
  )
  expect read("{comment} TODO: remove after 2026") == "|2027-01-01 arrives and \"{doubt}\""
}

test "one reminder's last line doesn't run into the next reminder" {
  found = reminders_in("// TODO: a after 2026 and\n// once #1 closes\n// TODO: b after 2026")
  expect found[1].condition.describe() == "2027-01-01 arrives"
}

test "a line beside a reminder may add to its condition" {
  source = each(
    "x // TODO: remove once #42 closes\n// in production",
    "x // TODO: remove after 2026\n// And only when QA agrees",
    "x // TODO: remove after 2026\ny // (once #57 closes)",
    "// TODO: remove after 2026:\n//\n// - QA agrees",
    "// TODO: remove after 2026.\n//\n// Only if QA agrees.",
    "// TODO: remove after 2026\n// and once the TODO: in b.go is done",
    "// TODO: remove once #42 closes\n// in production (TODO check which)",
    "// When #57 closes\n// TODO: remove after 2026",
  )
  expect statuses_in(source)[0] == :unclear
}

test "the next reminder in a list adds nothing to the condition of the one above" {
  bullet = each("- ", "2. ", "[ ] ", "@")
  expect statuses_in("// TODO: a after 2026\n// {bullet}TODO: b after 2026") == [:due, :due]
}

test "a line beside a reminder that's about something else adds nothing to its condition" {
  source = each(
    "x // TODO: remove after 2026\n// Count them",
    "x // TODO: remove after 2026\ny // the count",
    "// TODO: remove after 2026\n//\n// If it's empty, this returns 0.",
    "// TODO: remove after 2026\n// @returns the count",
    "// TODO: remove after 2026\n\n// Once a day, it's reset.",
    "// If it's empty, return 0\n// TODO: remove after 2026",
  )
  expect statuses_in(source) == [:due]
}

test "a condition right above a reminder holds it back, but background doesn't" with scenarios {
  with_project(() => {
    source = """
      # Legacy shim for IE
      # Blocked on #57
      # TODO: remove after 2026
      x = 1
      # Keep until #57 closes
      # TODO: remove after 2026
      x = 1
      # Legacy shim for IE
      # Workaround for #57
      # TODO: remove after 2026
      x = 1
      # Legacy shim for IE
      # TODO: remove after 2026
      x = 1

      """
    stdout = """
      DUE (2)

        2027-01-01 has arrived
          a.py:10
            | TODO: remove after 2026
          a.py:13
            | TODO: remove after 2026

      UNCLEAR (2)

        Can't check "Keep until #57 closes"
          a.py:6
            | TODO: remove after 2026
            read as: 2027-01-01 arrives and "Keep until #57 closes"

        Can't check "Legacy shim for IE Blocked on #57"
          a.py:3
            | TODO: remove after 2026
            read as: 2027-01-01 arrives and "Legacy shim for IE Blocked on #57"

      2 due, 0 waiting, 2 unclear as of 2027-01-09

      """
    expect report_on([("a.py", source)]) == CommandResult { stdout }
  })
}

test "an answer to the first line of a condition below a reminder matches nothing" with scenarios {
  with_project(() => {
    source = """
      # TODO: remove after 2026
      #
      # Once QA agrees
      # and #57 closes.
      #
      # The cache is warm here.
      x = 1

      """
    stdout = """
      UNCLEAR (1)

        Can't check "Once QA agrees and #57 closes."
          a.py:1
            | TODO: remove after 2026
            read as: 2027-01-01 arrives and "Once QA agrees and #57 closes."

      0 due, 0 waiting, 1 unclear as of 2027-01-09

      """
    stderr = "reminders: answers.txt: line 1: \"Once QA agrees\" matches no unknown part\n"
    expect answered([("a.py", source)], `yes "Once QA agrees"`) == CommandResult { stdout, stderr }
  })
}

test "the question about a condition below a reminder has all of its lines" with scenarios {
  with_project(() => {
    source = """
      # TODO: remove after 2026
      #
      # Only if legal
      # agrees and the
      # client has moved.
      # TODO: tidy this
      x = 1

      """
    stdout = """
      # a.py:1 TODO: remove after 2026
      ? a.py "Only if legal agrees and the client has moved."


      """
    expect report_on([("a.py", source)], "--questions") == CommandResult { stdout }
  })
}
