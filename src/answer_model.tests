// Generates reminders and answers to them, and checks what the command prints. What's expected
// comes from the rules for answers, and from none of the program's code.
import server/scenarios { CommandResult, run_command, write_file }
import ./main

type Truth = no | unknown | yes

// `words` is how an unknown part is quoted, and is empty for the others.
table Part | text: Str        | words: Str       | truth: Truth {
  closed   | "once #1 closes" | ""               | :yes
  open     | "once #2 closes" | ""               | :no
  unlisted | "once #3 closes" | ""               | :unknown
  arrived  | "after June"     | ""               | :yes
  yearless | "after February" | "after February" | :unknown
  client   | "once Ann nods"  | "Ann nods"       | :unknown
}

// An "or" beside unread words would make all of them one part, so `either` has a date with no year.
type Body = task | doubtful_task | one(Part) | both(Part, Part) | either(is_closed: Bool)

fn Body.parts(self) -> List<Part> {
  match self {
    :task | :doubtful_task => []
    :one(part) => [part]
    :both(first, second) => [first, second]
    :either(is_closed) => [:yearless, if is_closed { :closed } else { :open }]
  }
}

fn Body.wording(self) -> Text {
  joiner = if self is :either(_) { " or " } else { " and " }
  match self {
    :task => "TODO: tidy"
    :doubtful_task => "TODO: tidy in v2.0"
    else => "TODO: tidy {@parts().map(part => part.text).join(joiner)}"
  }
}

table File  | path: Str {
  inner     | "lib/old/a.py"
  outer     | "lib/a.py"
  lookalike | "library/a.py"
}

const heading = "When #1 closes:"
const line_above = "Once #2 closes,"
const line_below = "Only if Bo nods."

data Note {
  file: File,
  has_heading: Bool,
  has_above: Bool = false,
  body: Body,
  has_below: Bool = false,
}

data Placed { note: Note, line: Int }

fn Placed.place(self) -> Text { "{@note.file.path}:{@line}" }

// These run from the widest place to the narrowest.
type Reach = everywhere | top_folder | own_folder | file | line

fn Placed.place_at(self, reach: Reach) -> Text {
  match reach {
    :everywhere => ""
    :top_folder => @note.file.path.cut('/').0
    :own_folder => @note.file.path.cut_last('/').0
    :file => @note.file.path
    :line => @place()
  }
}

table Reply | text: Str    | truth: Truth? {
  yes       | "yes"        | :yes
  no        | "no"         | :no
  today     | "2027-01-09" | :yes
  tomorrow  | "2027-01-10" | :no
  remark    | "remark"     | none
}

type Topic = heading | above | below | whole | yearless | client | arrived | ticket

// It's made for one of the notes, so that it often matches.
data Draw { note: u8, topic: Topic, reach: Reach, reply: Reply }
data Given { place: Text, words: Text, reply: Reply }

fn Draw.given(self, notes: [Placed]) -> Given {
  placed = notes[Int(@note) % notes.size]
  words: Text = match @topic {
    :heading => heading
    :above => line_above
    :below => line_below
    :whole => placed.note.body.wording()
    :yearless => Part.yearless.words
    :client => Part.client.words
    :arrived => "after June"
    :ticket => "#2 closes"
  }

  Given { place: placed.place_at(@reach), words: words.upper_ascii(), reply: @reply }
}

// `matched` and `taken` have positions in the answer file.
type Model { given: List<Given>, matched: Set<Int> = Set(), taken: Map<Int, Text> = Map() }

fn Model.reply(edit self, placed: Placed, words: Str) -> Reply? {
  var narrowest: Int? = none
  for reach in Reach.all {
    narrowest = @given.find_where(answer => {
      answer.place == placed.place_at(reach) and answer.words == words.upper_ascii()
    }) else narrowest

    if narrowest is some(at) { @matched.add(at) }
  }

  at = try narrowest
  @taken[at] = "answered: {@given[at].reply.text} \"{words}\""
  @given[at].reply
}

// Returns none for a remark.
fn Model.truth(edit self, placed: Placed, words: Str) -> Truth? {
  (@reply(placed, words) else return :unknown).truth
}

fn Model.truths_beside(edit self, placed: Placed) -> List<Truth> {
  var truths = List<Truth>()
  if placed.note.has_above and @truth(placed, line_above) is some(truth) { truths.push(truth) }
  if placed.note.has_below and @truth(placed, line_below) is some(truth) { truths.push(truth) }
  truths
}

fn Model.section(edit self, placed: Placed) -> Str {
  body = placed.note.body
  var truths = List<Truth>()
  for part in body.parts() {
    truth = if part.words.is_empty() { part.truth } else { @truth(placed, part.words) }
    truths.push(truth else continue)
  }

  if body is :either(_) {
    truths = [truths.max_by(truth => Int(truth)) else panic("a ticket")]
  }

  if placed.note.has_heading and @truth(placed, heading) is some(truth) { truths.push(truth) }
  if not body.parts().is_empty() { truths.append(@truths_beside(placed)) }
  if body.parts().is_empty() or truths.is_empty() {
    match @reply(placed, body.wording()) {
      some(reply) => {
        if reply.truth is some(truth) { truths.push(truth) }
        truths.append(@truths_beside(placed))
      }
      none => if body == :doubtful_task or placed.note.has_above or placed.note.has_below {
        truths.push(:unknown)
      }
    }
  }

  ["WAITING", "UNCLEAR", "DUE"][truths.map(truth => Int(truth)).min() else Int(Truth.unknown)]
}

// Returns the section, the place and the answers of each reminder that's shown in full.
fn entries_in(report: Str) -> List<Text> {
  var entries = List<Text>(), section = ""
  for line in report.lines() {
    if line.bytes is ['A'..='Z', ..] { section = line.cut(' ').0 }
    if line.starts_with("    lib") and not line.ends_with("(shown above)") {
      entries.push("{section} {line.trim()}")
    }

    if line.starts_with("      answered: ") { entries[entries.size - 1].add("\n{line.trim()}") }
  }

  entries
}

// Cuts a full report down to what a quiet run should print.
fn quiet_part_of(report: Str) -> Text {
  if not report.starts_with("DUE") { return "" }

  lines = report.lines()
  end = lines[1..].find_where(line => line.bytes is ['A'..='Z' | '0'..='9', ..])
    else panic("totals")
  "{lines[..=end].join("\n")}\n{lines[lines.size - 1]}\n"
}

fn check(notes: [Note], draws: [Draw]) {
  var sources = Map.of(File.all, file => (file.path, Text(""))), placed = List<Placed>()
  for note in notes {
    edit source = sources.get_or_insert(note.file.path, "")
    if note.has_heading { source.add("# {heading}\n") }
    if note.has_above { source.add("# {line_above}\n") }
    placed.push(Placed { note, line: source.count("\n") + 1 })
    source.add("# {note.body.wording()}\n")
    if note.has_below { source.add("#\n# {line_below}\n") }
    source.add("x = 1\n")
  }

  // A second answer for the same place and words would be refused, or only repeat the first.
  var model = Model { given: [] }
  for draw in draws {
    given = draw.given(placed)
    if model.given.any(other => (other.place, other.words) == (given.place, given.words)) {
      continue
    }

    model.given.push(given)
  }

  var expected = List<Text>()
  for one in placed {
    model.taken = Map()
    section = model.section(one)
    taken = model.taken.entry_list().sorted_by(entry => entry.key).map(entry => "\n{entry.value}")
    expected.push("{section} {one.place()}{taken.join("")}")
  }

  var answer_file = "", stderr = ""
  for at, answer in model.given {
    answer_file.add("{answer.reply.text} {answer.place} \"{answer.words}\"\n")
    if not model.matched.has(at) {
      stderr.add("reminders: answers: line {at + 1}: \"{answer.words}\" matches no unknown part\n")
    }
  }

  scenarios.run(main.main, autostart: false, () => {
    for path, source in sources { write_file(path, source) }
    write_file("tickets", "1 closed\n2 open\n")
    write_file("answers", answer_file)
    dates = "--written-by 2026-04-01 --today 2027-01-09"
    arguments = "lib library --tickets tickets --answers answers {dates}"
    result = run_command(arguments)
    expect entries_in(result.stdout).sorted() == expected.sorted()
    expect (result.exit_code, result.stderr) == (0, stderr)
    expect run_command("{arguments} --quiet")
      == CommandResult { stdout: quiet_part_of(result.stdout) }
  })
}

test "each reminder takes its answers, and is due exactly when they and the facts make it true" (
  first: Note,
  others: List<Note>,
  draws: List<Draw>,
) with scenarios {
  check([first] + others, draws)
}

test "the model agrees for every pair of answers to a heading and to what's below it"
    with scenarios {
  var notes = List<Note>(), draws = List<Draw>()
  bodies: List<Body> = [:task, :doubtful_task, :one(:client), :both(:client, :open), :either(false)]
  for body in bodies {
    for has_heading in [true, false] { notes.push(Note { file: :inner, has_heading, body }) }
  }

  replies: List<Reply?> = [none, :yes, :no, :today, :tomorrow, :remark]
  (above, own) = (each(replies), each(replies))
  for at in 0..notes.size {
    for topic in Topic.all {
      reply = (if topic == :heading { above } else { own }) else continue
      draws.push(Draw { note: u8(at), topic, reach: :line, reply })
    }
  }

  check(notes, draws)
}

test "the model agrees for every answer to a wording and to the lines beside it" with scenarios {
  var notes = List<Note>(), draws = List<Draw>()
  bodies: List<Body> = [:task, :doubtful_task, :one(:closed), :one(:client)]
  for body in bodies {
    for has_heading in [true, false] {
      for (has_above, has_below) in [(true, false), (false, true), (true, true)] {
        notes.push(Note { file: :inner, has_heading, has_above, body, has_below })
      }
    }
  }

  replies: List<Reply?> = [none, :yes, :no, :today, :tomorrow, :remark]
  (own, above, below) = (each(replies), each(replies), each(replies))
  for at in 0..notes.size {
    for topic in Topic.all {
      reply: Reply? = match topic {
        :heading => :yes
        :client => :remark
        :whole => own
        :above => above
        :below => below
        :yearless | :arrived | :ticket => none
      }

      draws.push(Draw { note: u8(at), topic, reach: :line, reply: reply else continue })
    }
  }

  check(notes, draws)
}
