// Generates a source file whose reminders are known, and checks what the command prints for it. The
// expected answers come from how the file was made, and from none of the program's code.
import server/scenarios { CommandResult, run_command }
import ./languages
import ./main

// There are only a few days, so that they often meet at the ends of a month, a quarter or a year.
table Month | number: Int | length: Int {
  january   | 1           | 31
  february  | 2           | 28
  march     | 3           | 31
  april     | 4           | 30
  december  | 12          | 31
}

type Year = Int where 2026 <= it <= 2028
type DayOfMonth = first | eighth | ninth | last
data Day { year: Year, month: Month, day: DayOfMonth }

fn Day.number(self) -> Int {
  match @day {
    :first => 1
    :eighth => 8
    :ninth => 9
    :last => if @year == 2028 and @month == :february { 29 } else { @month.length }
  }
}

fn Day.iso(self) -> Text {
  "{@year}-{@month.number.zero_pad(2)}-{@number().zero_pad(2)}"
}

// These count from an arbitrary start, and are only compared.
fn Day.months(self) -> Int { @year * 12 + @month.number - 1 }
fn Day.days(self) -> Int { @months() * 32 + @number() }

// The facts that the command is given. With no `written_by`, a comment may be from today.
data Setting { today: Day, written_by: Day? }

const ticket_file = "1 closed\n2 open\nPAY-1,wontfix\n"

type Truth = no | unknown | yes

table Ticket | text: Str              | truth: Truth {
  closed     | "once ticket 1 closes" | :yes
  open       | "when #2 is fixed"     | :no
  unlisted   | "once #3 closes"       | :unknown
  odd_state  | "after PAY-1 is done"  | :unknown
}

type DateForm =
  | after_iso_day
  | after_day
  | on_day
  | after_month
  | in_month
  | after_quarter
  | after_year
  | after_yearless
  | in_yearless

// A date with no day of its own is today's.
type Part = ticket(Ticket) | date(DateForm, Day?)

fn known(is_true: Bool) -> Truth {
  if is_true { :yes } else { :no }
}

// A month with no year is only known to have come if one lies in this range.
fn has_come(month: Month, first: Int, end: Int) -> Truth {
  for months in first..end {
    if months % 12 == month.number - 1 { return :yes }
  }

  :unknown
}

// Returns how the part is written, and whether it's true.
fn Part.state(self, setting: Setting) -> (Text, Truth) {
  (form, stated) = match self {
    :ticket(ticket) => return (ticket.text, ticket.truth)
    :date(date_form, day) => (date_form, day else setting.today)
  }

  (today, written) = (setting.today, setting.written_by else setting.today)
  (month, year) = (stated.month.name, stated.year)
  match form {
    :after_iso_day => ("after {stated.iso()}", known(today.days() > stated.days()))
    :after_day => ("after {stated.number()} {month} {year}", known(today.days() > stated.days()))
    :on_day => ("on {month} {stated.number()}, {year}", known(today.days() >= stated.days()))
    :after_month => ("after {month} {year}", known(today.months() > stated.months()))
    :in_month => ("in {month} {year}", known(today.months() >= stated.months()))
    :after_quarter => (
      "after Q{(stated.month.number + 2) / 3} {year}",
      known(today.months() / 3 > stated.months() / 3),
    )
    :after_year => ("after {year}", known(today.year > year))
    :after_yearless => ("after {month}", has_come(stated.month, written.months(), today.months()))
    :in_yearless => ("in {month}", has_come(stated.month, written.months() + 1, today.months() + 1))
  }
}

// What can come before the parts, and has to hold too. `owners` is how the report shows those.
table Opening | text: Str               | owners: Str  | truth: Truth {
  plain       | "TODO:"                 | ""           | :yes
  owner       | "FIXME(ann):"           | " [ann]"     | :yes
  handles     | "TODO @ann @bo:"        | " [ann, bo]" | :yes
  closed      | "HACK(Zoë Lee, #1):"    | " [Zoë Lee]" | :yes
  open        | "XXX[bo, #2]"           | " [bo]"      | :no
  tracker     | "XXX[bo #1]"            | ""           | :unknown
  joined      | "TODO(ann, Bug_1):"     | " [ann]"     | :unknown
  lead_in     | "Once #2 closes, TODO:" | ""           | :no
  described   | "Slow. REMINDER:"       | ""           | :yes
}

// The same, for what can come after them.
table Ending | text: Str                  | truth: Truth {
  nothing    | ""                         | :yes
  reason     | ", because it's slow."     | :yes
  citation   | ". See #2."                | :yes
  ticket     | "; PAY-9 too"              | :unknown
  person     | ". The client gets a say." | :unknown
}

type Layout = own_lines | beside_code | block | starred_block

data Note {
  opening: Opening,
  first: Part,
  others: List<Part>,
  ending: Ending,
  is_either: Bool,
  is_wrapped: Bool,
  layout: Layout,
}

// Returns the reminder's wording, and the section that it belongs in.
fn Note.state(self, setting: Setting) -> (Text, Str) {
  parts = ([@first] + @others).map(part => part.state(setting))
  joiner = "{if @is_either { " or" } else { " and" }}{if @is_wrapped { "\n" } else { " " }}"
  truths = parts.map(part => Int(part.1))
  joined = (if @is_either { truths.max() } else { truths.min() }) else panic("there's a part")
  truth = min(joined, min(Int(@opening.truth), Int(@ending.truth)))
  condition = parts.map(part => part.0).join(joiner)
  wording = "{@opening.text} don't  keep \"it\" {condition}{@ending.text}"
  (wording, ["WAITING", "UNCLEAR", "DUE"][truth])
}

// A language that lacks one kind of comment has "" for it. `\{}` stands for the text of a decoy.
table Dialect | file: Str | line: Str | open: Str | close: Str | literals: [Str; 3] {
  c           | "a.cc"    | "//"      | "/*"      | "*/"       | ["\"\\\" \{}\"", "R\"x()\"\n\{}\n)x\"", "'\"' \"\{}\""]
  c_sharp     | "a.cs"    | "//"      | "/*"      | "*/"       | ["@\"\"\"\n\{}\\\"", "$\"\{f(\"\{}\")}\"", "\"\"\"\"\n\"\"\" \{}\n\"\"\"\""]
  css         | "a.css"   | ""        | "/*"      | "*/"       | [`"\" {}"`, `'" {}'`, `url(a{})`]
  go          | "a.go"    | "//"      | "/*"      | "*/"       | [`"\" {}"`, "`\n\{}\\`", `'"' + "{}"`]
  java        | "A.java"  | "//"      | "/*"      | "*/"       | [`"\" {}"`, "\"\"\"\n\" \{}\n\"\"\"", `'"' + "{}"`]
  jsx         | "a.jsx"   | "//"      | "/*"      | "*/"       | [`<p>Don't {"it's {}"}</p>`, "<p a='\{}'>\n\{}'</p>", `0; if (a) /"/.test("{}")`]
  kotlin      | "a.kt"    | "//"      | "/*"      | "*/"       | [`"${f("{}")}"`, "\"\"\"\n\{}\\\"\"\"\"", `'"' + "{}"`]
  lua         | "a.lua"   | "--"      | "--[=["   | "]=]"      | [`"\" {}"`, "[==[\n]] \{}\n]==]", `'" {}'`]
  python      | "a.py"    | "#"       | ""        | ""         | ["'\{}'", "\"\"\"\"\n\{}\n\"\"\"", "f\"\{a[\"\{}\"]}\""]
  rust        | "a.rs"    | "//"      | "/*"      | "*/"       | ["r#\"\"\n\{}\"#", "f::<'a>(\"'\{}\")", "\"\\\\\", \"\n\{}\""]
  script      | "a.js"    | "//"      | "/*"      | "*/"       | ["/'/ + '\{}'", "`$\{`\n\{}`}`", "'\\\n\{}'"]
  shell       | "a.sh"    | "#"       | ""        | ""         | ["<<E\n\{}\nE", "'\n\{}'", "\"$(f \" \{}\")\""]
  sql         | "a.sql"   | "--"      | "/*"      | "*/"       | [`'it''s {}\'`, "$f$\n$$ \{}$f$", `E'\' {}'`]
  toml        | "a.toml"  | "#"       | ""        | ""         | [`"\" {}"`, "'''\n\{}''''", `['\', '{}']`]
  typescript  | "a.ts"    | "//"      | "/*"      | "*/"       | [`<T>"{}"`, "`\n\{}`", `f(a) / 2 + "/ {}"`]
}

test "every built-in language has a dialect" {
  built_in = languages.built_in()
  covered = Dialect.all.filter_map(dialect => languages.for_file(built_in, dialect.file)?.name)
  expect built_in.all(language => covered.has(language.name))
}

// Writes a comment in this layout, or in the nearest that the language has.
fn Dialect.comment(self, wording: Str, layout: Layout) -> Text {
  if @open.is_empty() or (layout is :own_lines | :beside_code and not @line.is_empty()) {
    (code, indent) = if layout == :beside_code { ("y = 1 ", "      ") } else { ("", "") }
    "{code}{@line} {wording.replace("\n", "\n{indent}{@line} ")}"
  } else if layout == :starred_block {
    "{@open}\n * {wording.replace("\n", "\n * ")}\n {@close}"
  } else {
    "{@open} {wording} {@close}"
  }
}

type LiteralIndex = Int where 0 <= it < 3
type Statement = decoy(LiteralIndex, is_block: Bool) | reminder(Note)

// Returns the section, the place, the owners and the wording of each reminder that's shown in full.
fn entries_in(report: Str, file: Str) -> List<Text> {
  var entries = List<Text>(), section = ""
  for line in report.lines() {
    if line.bytes is ['A'..='Z', ..] { section = line.cut(' ').0 }
    if line.starts_with("    {file}:") and not line.ends_with("(shown above)") {
      entries.push("{section} {line.trim()}")
    }

    if line.strip_prefix("      | ") is some(wording) {
      entries[entries.size - 1].add("\n{wording}")
    }
  }

  entries
}

table LineEnd | text: Str {
  lf          | "\n"
  crlf        | "\r\n"
  cr          | "\r"
}

fn check(dialect: Dialect, statements: [Statement], setting: Setting, line_end: LineEnd) {
  var source = "", expected = List<Text>()
  for statement in statements {
    match statement {
      :decoy(index, is_block) => {
        decoy = dialect.comment("TODO: drop after 2020", if is_block { :block } else { :own_lines })
        source.add("x = {dialect.literals[index].replace("\{}", decoy)}\n")
      }
      :reminder(note) => {
        (wording, section) = note.state(setting)
        comment = dialect.comment(wording, note.layout)
        number = (source + comment.cut_text(note.opening.text).0).count("\n") + 1
        expected.push("{section} {dialect.file}:{number}{note.opening.owners}\n{wording}")
        source.add("{comment}\n")
      }
    }
  }

  // Only standard SQL closes this string, so the file can't be taken for MySQL's.
  if dialect == :sql and source.has('\\') { source.add(`x = '\'`) }

  var arguments = "{dialect.file} --tickets tickets --today {setting.today.iso()}"
  if setting.written_by is some(day) { arguments.add(" --written-by {day.iso()}") }
  scenarios.run(main.main, autostart: false, () => {
    scenarios.write_file(dialect.file, source.replace("\n", line_end.text))
    scenarios.write_file("tickets", ticket_file)
    result = run_command(arguments)
    expect entries_in(result.stdout, dialect.file).sorted() == expected.sorted()
    expect result is CommandResult { exit_code: 0, stderr: "", .. }

    totals = ["due", "waiting", "unclear"].map(name => {
      "{expected.count(entry => entry.starts_with(name.upper_ascii()))} {name}"
    })

    expect result.stdout.ends_with("{totals.join(", ")} as of {setting.today.iso()}\n")
  })
}

test "the report has exactly the file's reminders" (
  dialect: Dialect,
  statements: List<Statement>,
  setting: Setting,
  line_end: LineEnd,
) with scenarios {
  check(dialect, statements, setting, line_end)
}

fn plain_note(first: Part, layout: Layout = :own_lines) -> Note {
  Note {
    opening: :plain,
    first,
    others: [],
    ending: :nothing,
    is_either: false,
    is_wrapped: true,
    layout,
  }
}

test "every language has each of its decoys before each layout" with scenarios {
  var statements = List<Statement>()
  for layout in Layout.all {
    for index in 0..3 {
      statements.push(:decoy(index, false))
      statements.push(:decoy(index, true))
      statements.push(:reminder(Note {
        ..plain_note(:ticket(:closed), layout),
        others: [:ticket(:open)],
      }))
    }
  }

  setting = Setting { today: Day { year: 2027, month: :january, day: :ninth }, written_by: none }
  check(each(Dialect.all), statements, setting, each(LineEnd.all))
}

test "every form of date comes due on its own day" with scenarios {
  var statements = List<Statement>()
  for form in DateForm.all {
    for month in Month.all {
      for day in [DayOfMonth.first, :last] {
        statements.push(:reminder(plain_note(:date(form, Day { year: 2027, month, day }))))
      }
    }
  }

  today = Day { year: each(2027, 2028), month: each(Month.all), day: each(:first, :last) }
  written_by = Day { year: 2027, month: :march, day: :first }
  check(:go, statements, Setting { today, written_by }, :lf)
}
