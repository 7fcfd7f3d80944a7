// Writes the comment text that's beside a reminder in many ways, and checks which of it counts.
import ./helpers { conditions_in, reminders_in }
import ./layouts { Layout }

const dated = "TODO: remove after 2026"
const date_alone = "2027-01-01 arrives"

// How the dated reminder is read if these lines are one unknown part of it.
fn date_and(lines: [Text]) -> Text { "{date_alone} and \"{lines.join(" ")}\"" }

// Returns every way to break the text into lines.
fn wrappings(text: Str) -> List<List<Text>> {
  (first, some(rest)) = text.cut(' ') else return [[text]]
  wrappings(rest).flat_map(lines => [[first] + lines, ["{first} {lines[0]}"] + lines[1..]])
}

// Each is unfinished, and holds back a reminder that's right below it.
const holding: List<Str> = [
  "Blocked on #57",
  "Once QA agrees",
  "When ticket 57 closes",
  "(until #57 closes)",
  "Keep until #57 closes",
  "Keep this for IE until it's gone",
  "Please wait till QA agrees",
  "Old shim, kept until v3",
  "Don't remove this until QA agrees",
  "If QA agrees,",
]

// These do too, but only as a line of their own.
const whole_lines: List<Str> = [
  "With a nod from legal,",
  "Slow,",
  "It can go once",
  "#57 too",
  "and only with a nod",
]

// Each is unfinished, and only describes the code.
const describing: List<Str> = [
  "Legacy shim for IE",
  "Workaround for #57",
  "See #57",
  "If it's empty return 0",
  "Loops until it's empty",
  "Needs care",
  "It handles this issue",
  "Keep it small. Polls until done",
]

test "wherever a condition wraps, and whatever is above it, it holds back the reminder below" {
  (layout, first) = (each(Layout.all), each("Legacy shim for IE", "Workaround for #42"))
  for lines in wrappings(each(holding)) {
    for above in [lines, [first] + lines] {
      source = layout.comment(above + [dated])
      expect (source, conditions_in(source)) == (source, [date_and(above)])
    }
  }
}

type Row = holds(u8) | describes(u8) | finished(u8) | blank

fn Row.text(self) -> Text {
  all_holding = holding + whole_lines
  match self {
    :holds(index) => all_holding[Int(index) % all_holding.size]
    :describes(index) => describing[Int(index) % describing.size]
    :finished(index) => "{holding[Int(index) % holding.size]}."
    :blank => ""
  }
}

test "unfinished text is quoted whole if any line of it holds a reminder back, and only then" (
  rows: List<Row>,
) {
  unfinished = rows[(rows.find_last_where(row => row is :finished(_) | :blank) else -1) + 1..]
  is_held = unfinished.any(row => row is :holds(_))
  expect conditions_in(Layout.own_lines.comment(rows.map(row => row.text()) + [dated]))
    == [if is_held { date_and(unfinished.map(row => row.text())) } else { date_alone }]
}

test "a line that counts alone counts among others" {
  above: List<Text> = [each(describing), each(holding + whole_lines), "for old clients"]
  expect conditions_in(Layout.starred.comment(above + [dated])) == [date_and(above)]
}

test "descriptions don't add up to a condition" {
  above: List<Text> = [each(describing + ["Cleanup:"]), each(describing)]
  expect conditions_in(each(Layout.all).comment(above + [dated])) == [date_alone]
}

test "nor does background that wraps, a finished sentence or another reminder's line" {
  above = each(
    "Workaround for\n#57",
    "Keep until #57 closes.",
    "Legacy shim\nBlocked on #57.",
    "Keep until #57 closes.\nLegacy shim",
    "FIXME: slow\nKeep until #57 closes",
  )

  // Beside code, a reminder doesn't go on in a line that isn't aligned with it.
  layout = each(Layout.all.filter(layout => layout != :unaligned))
  source = layout.comment_of("{above}\n{dated}")
  expect conditions_in(source).last() == date_alone
}

test "a heading is a part of its own, and makes no condition of the line below it" {
  heading = "Shims for #57:"
  expect conditions_in(Layout.own_lines.comment([heading, "Needs care", dated]))
    == [date_and([heading])]
  expect conditions_in(Layout.own_lines.comment([heading, "A shim", "Blocked on #58", dated]))
    == ["{date_and([heading])} and \"A shim Blocked on #58\""]
}

test "words that say to keep or wait until something count below a reminder too" {
  below = each("Keep until #57 closes.", "Wait until QA agrees", "Don't touch this till v3.")
  source = each("// {dated}\n//\n// {below}", "x // {dated}\n// {below}")
  expect conditions_in(source) == [date_and([below])]
}

const conditions_below: List<Str> = [
  "Once QA agrees and #57 closes.",
  "Only if Bo nods. PAY-9 too",
  "When the old ticket 57 closes",
  "Keep this until the client moves",
]

test "wherever a condition below a reminder wraps, its part is what it is on one line" {
  // A box's right edge is quoted with its line, as it is in a reminder's wording.
  layout = each(Layout.all.filter(layout => not layout.has_right_edge()))
  text = each(conditions_below)
  for lines in wrappings(text) {
    for source in [
      layout.comment([dated, ""] + lines),
      layout.comment([dated, "----"] + lines),
      "x // {dated}\n{Layout.own_lines.comment(lines)}",
    ] {
      expect (source, conditions_in(source)) == (source, [date_and([text])])
    }
  }
}

// A line of the file that may or may not carry on the comment above it.
table Next   | text: Str {
  more       | "// with #57 too"
  sentence   | "// Bo gets a say."
  blank      | "//"
  rule       | "// ----"
  tag        | "// @param x"
  marker     | "// FIXME: slow"
  empty_line | ""
  code       | "x"
  other_code | "x // the count"
  linked     | "x // and #58"
}

test "that part ends just where a reminder would" (rows: List<Next>) {
  rest = rows.map(row => "\n{row.text}").join("")
  wording = reminders_in("// XXX Once QA agrees{rest}")[0].wording().trim_prefix("XXX ")
  expect conditions_in("// {dated}\n//\n// Once QA agrees{rest}")[0] == date_and([wording])
}
