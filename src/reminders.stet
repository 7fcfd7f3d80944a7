// Turns a source file into its reminders.
import time { Date }
import ./comment_lines { Line }
import ./conditions { Condition }
import ./extents { Extent }
import ./labels
import ./languages { Language }
import ./parser
import ./scanner

pub data Reminder { file: Text, lines: List<Line>, owners: List<Text>, condition: Condition }

pub fn Reminder.line_number(self) -> Int { @lines[0].number }

// `unclosed_line` is where the first comment or string starts that never ends. That often means
// that the delimiters don't fit the file.
pub data Found { reminders: List<Reminder>, unclosed_line: Int? }

pub fn find(file: Str, source: [u8], language: Language, written_by: Date) -> Found {
  claim every reminder in result.reminders {
    reminder.file == file and every line in reminder.lines {
      comment_lines.is_exact(line, source)
        and comment_lines.avoids_strings(line, scanner.scan(source, language))
    }
  }

  pieces = scanner.scan(source, language)
  lines = comment_lines.cut(source, pieces)
  reminders = extents.find(lines).map(extent => Reminder(file, lines, extent, written_by))
  unclosed_line = pieces
    .first_where(piece => not piece.is_closed)
    .map(piece => 1 + source[..piece.start].count(byte => byte == '\n'))
  Found { reminders, unclosed_line }
}

fn Reminder.new(file: Str, all_lines: [Line], extent: Extent, written_by: Date) -> Reminder {
  claim result.file == file and result.lines == all_lines[extent.first..extent.end]

  lines = all_lines[extent.first..extent.end]
  start = extents.after_marker(lines[0].text) else panic("a reminder starts with a marker")
  lead_in = extents.lead_in(lines[0].text, start)
  above = all_lines[extent.above..extent.first]
  label = labels.parse(joined(lines)[start..].utf8_lossy())

  var readings = parser.parse_preamble(joined(above).utf8_lossy(), lead_in.utf8_lossy(), written_by)
  if not label.condition.is_empty() {
    readings.push(:condition(parser.parse_bare(label.condition, written_by)))
  }

  readings.append(parser.parse(label.body, written_by))
  Reminder { file, lines, owners: label.owners, condition: parser.whole_condition(readings) }
}

fn joined(lines: [Line]) -> List<u8> { lines.map(line => line.text).join("\n") }
