// Settles whether a backslash is an escape, in a language such as SQL whose dialects disagree.
import time { Date }
import ./conditions { Condition }
import ./languages { Language }
import ./reminders { Found, Reminder }
import ./terms { Basis }
import ./unclosed { Unclosed }

// The file's reminders depend on that, and nothing in the file settles it.
pub data Unsettled {}

pub fn find_reminders(file: Str, source: [u8], language: Language, written_by: Date) -> Found {
  spec as_text = reminders.find(file, source, language, written_by)
  spec as_escape = reminders.find(file, source, language.with_escapes(), written_by)

  claim if succeeds {
    if has_two_ways(source, language) {
      result == as_text or result == as_escape or is_merged(result, as_text, as_escape)
    } else {
      result == as_text
    }
  }

  claim fails
    == (has_two_ways(source, language)
      and as_text.is_closed() == as_escape.is_closed()
      and not are_same(as_text, as_escape))

  // A valid file leaves nothing unclosed when it's read the way that it was written. So whichever
  // way that was, it gets those reminders and no warning, or else it's refused.
  claim if has_two_ways(source, language) and succeeds {
    (not as_text.is_closed() or (result.is_closed() and are_same(result, as_text)))
      and (not as_escape.is_closed() or (result.is_closed() and are_same(result, as_escape)))
  }

  // If nothing settles the way, a reminder that either may hide isn't passed over.
  claim if has_two_ways(source, language) and succeeds and result.unclosed is some(text) {
    as_text.unclosed is some(one)
      and as_escape.unclosed is some(other)
      and text.may_hide_reminder == (one.may_hide_reminder or other.may_hide_reminder)
  }

  plain = reminders.find(file, source, language, written_by)
  if not has_two_ways(source, language) { return plain }

  escaped = reminders.find(file, source, language.with_escapes(), written_by)
  if plain.is_closed() != escaped.is_closed() {
    return if plain.is_closed() { plain } else { escaped }
  }

  if not are_same(plain, escaped) { fail Unsettled {} }
  merge(plain, escaped)
}

// The lines beside a reminder matter only once it's answered, so they're no reason to refuse the
// file. Either way may be the right one, so the lines of both have to be answered.
fn merge(take found: Found, other: Found) -> Found {
  require found.reminders.size == other.reminders.size
  claim is_merged(result, old found, other)

  for index, edit reminder in found.reminders {
    reminder.beside.extend(other.reminders[index].beside)
  }

  if edit found.unclosed is some(text) and other.unclosed?.may_hide_reminder == true {
    text.may_hide_reminder = true
  }

  found
}

// Whether it's the first, but with the lines that either has beside each reminder, and with what
// either may hide.
spec fn is_merged(merged: Found, first: Found, second: Found) -> Bool {
  merged.unclosed == first.unclosed.map(text => Unclosed {
    ..text,
    may_hide_reminder: text.may_hide_reminder or second.unclosed?.may_hide_reminder == true,
  })
    and merged.reminders.size == first.reminders.size == second.reminders.size
    and every index, reminder in merged.reminders {
      one = first.reminders[index]
      reminder == Reminder { ..one, beside: reminder.beside }
        and reminder.beside == one.beside + second.reminders[index].beside
    }
}

fn has_two_ways(source: [u8], language: Language) -> Bool {
  language.strings.any(string => string.backslash_may_escape) and source.has('\\')
}

// All that a report says of a reminder. Its lines also record the layout around them, which can
// differ between two ways that agree on it.
data Reported {
  lines: List<(Int, List<u8>)>,
  owners: List<Text>,
  condition: Condition,
  basis: Basis,
}

fn reported(reminder: Reminder) -> Reported {
  lines = reminder.lines.map(line => (line.number, line.text))
  Reported { lines, owners: reminder.owners, condition: reminder.condition, basis: reminder.basis }
}

fn are_same(a: Found, b: Found) -> Bool { a.reminders.map(reported) == b.reminders.map(reported) }
