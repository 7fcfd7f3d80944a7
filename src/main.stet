// The command: reads the options and the files, and prints the report.
import cli
import io
import system
import time { Date }
import zone
import ./answers { Answers }
import ./conditions { Facts, TicketState }
import ./escapes
import ./languages { Language }
import ./outcomes
import ./questions
import ./report
import ./sources { Search }
import ./tickets
import ./unclosed { Unclosed }

// Lists the reminders in source comments as due, waiting or unclear.
data Options {
  paths: Paths,          // source files, or folders to search
  tickets: cli.File?,    // ticket states, with lines such as "42 closed"
  answers: cli.File?,    // answers to what can't be checked, with lines such as: yes "QA agrees"
  questions: Bool,       // print lines to fill in for --answers, in place of the report
  quiet: Bool,           // print only what's due, errors and what may hide a reminder
  languages: cli.File?,  // comment and string delimiters, tried before the built-in ones
  today: Date?,          // use this date in place of today's
  written_by: Date?,     // no comment is newer than this, which settles dates that have no year
  exclude: List<Text>,   // skip what matches this gitignore pattern
} where not (quiet and questions), "--quiet can't be used with --questions"

type Paths = List<cli.File> where it.size > 0

Options is cli.Cli {
  paths as "PATH"
  today as "--today DATE"
  written_by as "--written-by DATE"
  exclude as "--exclude PATTERN"
}

data BadInput { message: Text }

fn load_tickets(file: cli.File?) -> Map<Text, TicketState> {
  named = file else return Map()
  text = io.read_text(named.path()) catch e { fail BadInput { message: e.unquoted() } }
  tickets.parse(text) catch e { fail BadInput { message: "{named.text()}: {e}" } }
}

fn load_answers(file: cli.File?) -> Answers {
  named = file else return Answers()
  text = io.read_text(named.path()) catch e { fail BadInput { message: e.unquoted() } }
  answers.parse(text) catch e {
    for line in e.lines { warn("{named.text()}: {line}") }
    fail BadInput {
      message: "{named.text()} has {e.lines.size.with_noun("bad line", "bad lines")}",
    }
  }
}

fn load_languages(file: cli.File?) -> List<Language> {
  named = file else return languages.built_in()
  text = io.read(named.path()) catch e { fail BadInput { message: e.unquoted() } }
  supplied = languages.parse(text) catch e { fail BadInput { message: "{named.text()}: {e}" } }
  supplied + languages.built_in()
}

fn local_today() -> Date {
  local = zone.local(system.time_zone()) catch e { fail BadInput { message: "{e} (see --today)" } }
  local.to_local(Clock.now()).date
}

fn warn(message: Str) { io.print_error("reminders: {system.unquoted_line(message)}") }

// Returns whether every source file could be read.
fn run(options: Options) -> Bool {
  // Every reminder that was found in any file goes into the report.
  claim before report.write(reported, _, _, _) {
    every escapes.find_reminders returned found {
      every reminder in found.reminders { reported.has(reminder) }
    }
  }

  claim if succeeds and not options.questions {
    any report.write(_, _, _, is_quiet) returned text {
      is_quiet == options.quiet and io.printed() == text
    }
  }

  // The same goes for the questions.
  claim before questions.write(asked, _, _) {
    every escapes.find_reminders returned found {
      every reminder in found.reminders { asked.has(reminder) }
    }
  }

  claim if succeeds and options.questions {
    any questions.write returned text { io.printed() == text }
  }

  // A quiet run prints a message exactly when a file wasn't read, or may hide a reminder.
  claim if succeeds and options.quiet {
    (io.print_error never called)
      == (result and every escapes.find_reminders returned found {
        found.unclosed?.may_hide_reminder != true
      })
  }

  facts = Facts { today: options.today else local_today(), tickets: load_tickets(options.tickets) }
  given = load_answers(options.answers)
  written_by = options.written_by else facts.today
  var search = Search(load_languages(options.languages), options.exclude, written_by)
  for path in options.paths {
    invariant every text: Unclosed {
      search.unclosed.has(text)
        == any escapes.find_reminders returned found { found.unclosed == text }
    }

    search.visit(path.path(), path.text())
  }

  prove (every text in search.unclosed { not text.may_hide_reminder })
    == every escapes.find_reminders returned found { found.unclosed?.may_hide_reminder != true }

  output = if options.questions {
    questions.write(search.reminders, given, facts)
  } else {
    report.write(search.reminders, given, facts, options.quiet)
  }

  io.with_stdout(add => add(output))
  messages = if options.quiet {
    quiet_messages(search)
  } else {
    source_messages(search) + unmatched_messages(search, options.answers, given, facts)
  }

  for message in messages { warn(message) }
  search.problems.is_empty()
}

// A quiet run says only where it may have missed a reminder, since that one may be due.
fn quiet_messages(search: Search) -> List<Text> {
  claim result.is_empty()
    == (search.problems.is_empty() and every text in search.unclosed { not text.may_hide_reminder })

  hiding = search.unclosed.filter(text => text.may_hide_reminder)
  hiding.map(text => text.warning()) + search.problems
}

fn source_messages(search: Search) -> List<Text> {
  var messages = List<Text>()
  if search.describe_skipped() is some(message) { messages.push(message) }
  messages + search.unclosed.map(text => text.warning()) + search.problems
}

fn unmatched_messages(search: Search, file: cli.File?, given: Answers, facts: Facts) -> List<Text> {
  named = file else return []
  outcomes.unmatched(search.reminders, given, facts).map(answer => {
    "{named.text()}: line {answer.line_number}: \"{answer.words}\" matches no unknown part"
  })
}

fn main() -> u8 {
  claim never uses files except [files.read]

  options = cli.read<Options>("reminders") catch e { return cli.report(e) }
  is_complete = run(options) catch failure {
    return match failure {
      BadInput(bad) => io.report(2, "reminders: {system.unquoted_line(bad.message)}")
      io.Error(e) => io.report(3, "reminders: the report is incomplete: {e}")
    }
  }

  if is_complete { 0 } else { 1 }
}
