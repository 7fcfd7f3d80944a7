// Turns a source file into its reminders.
import time { Date }
import ./beside { Beside }
import ./comment_lines { Line, joined }
import ./conditions { Condition, Facts }
import ./extents { Extent }
import ./headings
import ./labels { Label }
import ./languages { Language }
import ./markers
import ./parser
import ./scanner

// If it states no condition, `beside` has the words of the comment lines above and below it that
// would be unknown parts beside a date.
pub data Reminder {
  file: Text,
  lines: List<Line>,
  owners: List<Text>,
  condition: Condition,
  basis: Basis,
  beside: List<Text>,
}

// Where a reminder's condition comes from.
pub type Basis =
  | stated              // It states one, and may have a heading too.
  | heading             // It has only its heading.
  | heading_and_doubts  // The same, but it has words that would be unknown beside a date.
  | nothing

pub fn Reminder.line_number(self) -> Int { @lines[0].number }

// Returns all of its lines, joined by a space.
pub fn Reminder.wording(self) -> Text { @lines.map(line => line.text).join(" ").utf8_lossy() }

// `unclosed_line` is where the first comment or string starts that never ends. That often means
// that the delimiters don't fit the file, so it `may_hide_reminder` if a marker comes after it.
pub data Found { reminders: List<Reminder>, unclosed_line: Int?, may_hide_reminder: Bool }

pub fn Found.is_closed(self) -> Bool { @unclosed_line is none }

// The lines of all the source's comments.
pub spec fn lines_of(source: [u8], language: Language) -> [Line] {
  comment_lines.cut(source, scanner.scan(source, language))
}

// Whether the reminder's first line has a marker, which is on this line of the source.
pub spec fn has_marker_on(reminder: Reminder, source: [u8], number: Int) -> Bool {
  reminder.lines.first() is some(first)
    and markers.after_marker(first.text) is some(size)
    and markers.ends_with_marker(source, first.start + size)
    and number == 1 + source[..first.start + size].count(byte => byte == '\n')
}

// Whether the reminder has the line at `first`, all the lines that continue it, and no others.
pub spec fn is_complete(reminder: Reminder, lines: [Line], first: Int) -> Bool {
  end = first + reminder.lines.size
  0 <= first < end <= lines.size
    and reminder.lines == lines[first..end]
    and not extents.is_continuation(lines, end)
    and every index in first + 1..end { extents.is_continuation(lines, index) }
}

pub spec fn is_never_due(condition: Condition) -> Bool {
  every facts: Facts { not conditions.is_known_true(condition, facts) }
}

proof fn marker_is_on_its_line(line: Line, source: [u8], size: Int) {
  require comment_lines.is_exact(line, source) and comment_lines.is_whole(line, source)
  require markers.ends_with_marker(line.text, size)
  claim markers.ends_with_marker(source, line.start + size)
  claim line.number == 1 + source[..line.start + size].count(byte => byte == '\n')
}

pub fn find(file: Str, source: [u8], language: Language, written_by: Date) -> Found {
  claim every reminder in result.reminders {
    reminder.file == file and every line in reminder.lines {
      comment_lines.is_faithful(line, source, scanner.scan(source, language))
    }
  }

  // Each comment line with a marker starts one reminder, in the order of the file.
  claim result.reminders.map(reminder => reminder.lines[0])
    == lines_of(source, language).filter(line => markers.has_marker(line.text))

  // A reminder has all of its lines. Without answers, it's never due if there's a heading above it
  // in its comment.
  claim every reminder in result.reminders {
    lines = lines_of(source, language)
    any first in 0..lines.size {
      is_complete(reminder, lines, first)
        and (not headings.is_below_heading(lines, first) or is_never_due(reminder.condition))
    }
  }

  claim every reminder in result.reminders {
    has_marker_on(reminder, source, reminder.line_number())
  }

  claim not (result.is_closed() and result.may_hide_reminder)

  pieces = scanner.scan(source, language)
  lines = comment_lines.cut(source, pieces)
  reminders = extents.find(lines).map(extent => Reminder(file, lines, extent, written_by))
  prove every reminder in reminders { has_marker_on(reminder, source, reminder.line_number()) } by {
    first = reminder.lines[0]
    if markers.after_marker(first.text) is some(size) { marker_is_on_its_line(first, source, size) }
  }

  unclosed = pieces.first_where(piece => not piece.is_closed)
  unclosed_line = unclosed.map(piece => 1 + source[..piece.start].count(byte => byte == '\n'))
  may_hide_reminder = unclosed is some(piece) and has_marker(source[piece.body_start..], language)
  Found { reminders, unclosed_line, may_hide_reminder }
}

// Whether there's a marker in text whose comments aren't known. One may open at any delimiter,
// which matters for a marker that has to be a comment's first word, as in "x = 1  # todo: tidy".
fn has_marker(text: [u8], language: Language) -> Bool {
  text.split('\n').any(row => {
    markers.has_marker(row) or language.comments.any(comment => {
      open = comment.open.cut_text(languages.tag_placeholder).0
      row.split_bytes(open)[1..].any(part => markers.has_marker(part))
    })
  })
}

fn Reminder.new(file: Str, all_lines: [Line], extent: Extent, written_by: Date) -> Reminder {
  claim result.file == file and result.lines == all_lines[extent.first..extent.end]
  claim any condition_of returned read { (result.condition, result.basis, result.beside) == read }
  claim extent.heading is none or is_never_due(result.condition)
  claim if extent.heading is some(heading) {
    conditions.depends_on(result.condition, heading.wording(all_lines))
  }

  lines = all_lines[extent.first..extent.end]
  heading = extent.heading.map(found => found.wording(all_lines))
  label = labels.parse(joined(lines)[extent.marker_end..].utf8_lossy())

  (condition, basis, others) =
    condition_of(heading, beside.find(all_lines, extent), label, written_by)
  Reminder { file, lines, owners: label.owners, condition, basis, beside: others }
}

fn condition_of(
  heading: Text?,
  around: Beside,
  label: Label,
  written_by: Date,
) -> (Condition, Basis, List<Text>) {
  // It's due only if there's no heading, and if what's before the marker, the label, the text and
  // what's below all allow that.
  claim every facts: Facts {
    if conditions.is_known_true(result.0, facts) {
      parser.all_hold(beside.parse_lead_in(around.lead_in, written_by), facts)
        and parser.all_hold(parser.parse(label.body, written_by), facts)
        and heading is none
        and around.above is none
        and around.below is none
        and (label.condition.is_empty()
          or conditions.is_known_true(parser.parse_bare(label.condition, written_by), facts))
    }
  }

  claim if heading is some(text) { conditions.depends_on(result.0, text) }

  // A line above or below that's in doubt is kept, even if no condition is stated.
  claim if around.above is some(text) {
    conditions.depends_on(result.0, text) or result.2.has(text)
  }

  claim if around.below is some(text) {
    conditions.depends_on(result.0, text) or result.2.has(text)
  }

  var readings = List<parser.Reading>()
  if heading is some(text) { readings.push(:doubt(text)) }
  if around.above is some(text) { readings.push(:doubt(text)) }
  readings.append(beside.parse_lead_in(around.lead_in, written_by))
  if not label.condition.is_empty() {
    readings.push(:condition(parser.parse_bare(label.condition, written_by)))
  }

  readings.append(parser.parse(label.body, written_by))
  if around.below is some(text) { readings.push(:doubt(text)) }

  condition = parser.whole_condition(readings)
  if condition is not :event(:unstated) { return (condition, :stated, []) }

  var others = List<Text>()
  if around.above is some(text) { others.push(text) }
  if around.below is some(text) { others.push(text) }

  // Unlike other doubts, a heading is a condition even of a reminder that states none.
  text = heading else return (condition, :nothing, others)
  has_doubts = readings[1..].any(reading => reading is :doubt(_))  // The first is the heading.
  (:event(:unread(text)), if has_doubts { :heading_and_doubts } else { :heading }, others)
}
