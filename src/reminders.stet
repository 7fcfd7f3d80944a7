// Turns a source file into its reminders.
import time { Date }
import ./beside
import ./comment_lines { Line, joined }
import ./conditions { Condition, Facts }
import ./extents { Extent }
import ./headings
import ./labels
import ./languages { Language }
import ./markers
import ./scanner
import ./terms { Basis }
import ./unclosed { Unclosed }

// `beside` has the comment text above and below it that may add to its condition.
pub data Reminder {
  file: Text,
  lines: List<Line>,
  owners: List<Text>,
  condition: Condition,
  basis: Basis,
  beside: List<Text>,
}

pub fn Reminder.line_number(self) -> Int { @lines[0].number }

// Returns all of its lines, joined by a space.
pub fn Reminder.wording(self) -> Text { @lines.map(line => line.text).join(" ").utf8_lossy() }

pub data Found { reminders: List<Reminder>, unclosed: Unclosed? }

pub fn Found.is_closed(self) -> Bool { @unclosed is none }

// The lines of all the source's comments.
pub spec fn lines_of(source: [u8], language: Language) -> [Line] {
  comment_lines.cut(source, scanner.scan(source, language))
}

// Whether the reminder's first line has a marker, which is on this line of the source.
pub spec fn has_marker_on(reminder: Reminder, source: [u8], number: Int) -> Bool {
  reminder.lines.first() is some(first)
    and markers.after_marker(first.text) is some(size)
    and markers.ends_with_marker(source, first.start + size)
    and number == 1 + source[..first.start + size].count(byte => byte == '\n')
}

// Whether the reminder has the line at `first`, all the lines that continue it, and no others.
pub spec fn is_complete(reminder: Reminder, lines: [Line], first: Int) -> Bool {
  end = first + reminder.lines.size
  0 <= first < end <= lines.size
    and reminder.lines == lines[first..end]
    and not extents.is_continuation(lines, end)
    and every index in first + 1..end { extents.is_continuation(lines, index) }
}

pub spec fn is_never_due(condition: Condition) -> Bool {
  every facts: Facts { not conditions.is_known_true(condition, facts) }
}

proof fn marker_is_on_its_line(line: Line, source: [u8], size: Int) {
  require comment_lines.is_exact(line, source) and comment_lines.is_whole(line, source)
  require markers.ends_with_marker(line.text, size)
  claim markers.ends_with_marker(source, line.start + size)
  claim line.number == 1 + source[..line.start + size].count(byte => byte == '\n')
}

pub fn find(file: Str, source: [u8], language: Language, written_by: Date) -> Found {
  claim every reminder in result.reminders {
    reminder.file == file and every line in reminder.lines {
      comment_lines.is_faithful(line, source, scanner.scan(source, language))
    }
  }

  // Each comment line with a marker starts one reminder, in the order of the file.
  claim result.reminders.map(reminder => reminder.lines[0])
    == lines_of(source, language).filter(line => markers.has_marker(line.text))

  // A reminder has all of its lines. Without answers, it's never due if there's a heading above it
  // in its comment.
  claim every reminder in result.reminders {
    lines = lines_of(source, language)
    any first in 0..lines.size {
      is_complete(reminder, lines, first)
        and (not headings.is_below_heading(lines, first) or is_never_due(reminder.condition))
    }
  }

  claim every reminder in result.reminders {
    has_marker_on(reminder, source, reminder.line_number())
  }

  pieces = scanner.scan(source, language)
  lines = comment_lines.cut(source, pieces)
  reminders = extents.find(lines).map(extent => Reminder(file, lines, extent, written_by))
  prove every reminder in reminders { has_marker_on(reminder, source, reminder.line_number()) } by {
    first = reminder.lines[0]
    if markers.after_marker(first.text) is some(size) { marker_is_on_its_line(first, source, size) }
  }

  Found { reminders, unclosed: unclosed.find(file, source, pieces, language) }
}

fn Reminder.new(file: Str, all_lines: [Line], extent: Extent, written_by: Date) -> Reminder {
  claim result.file == file and result.lines == all_lines[extent.first..extent.end]
  claim any terms.gather returned written {
    result.condition == written.into_condition()
      and result.basis == written.basis()
      and result.beside == written.lines_beside()
  }

  claim extent.heading is none or is_never_due(result.condition)
  claim if extent.heading is some(heading) {
    conditions.depends_on(result.condition, heading.wording(all_lines))
  }

  lines = all_lines[extent.first..extent.end]
  label = labels.parse(joined(lines)[extent.marker_end..].utf8_lossy())
  heading = extent.heading.map(found => found.wording(all_lines))
  written = terms.gather(heading, beside.find(all_lines, extent), label, written_by)
  Reminder {
    file,
    lines,
    owners: label.owners,
    basis: written.basis(),
    beside: written.lines_beside(),
    condition: written.into_condition(),
  }
}
