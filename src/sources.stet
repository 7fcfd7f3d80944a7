// Reads the files and folders that the user named, and collects their reminders.
import file_trees
import glob
import io
import system
import time { Date }
import ./escapes
import ./languages { Language }
import ./reminders { Reminder }
import ./unclosed { Unclosed }

const version_control_folders = ".git/\n.hg/\n.svn/\n"

// `problems` are files that should have been read and weren't. `unclosed` text doesn't fail the
// run.
pub type Search {
  languages: List<Language>,
  excluded: glob.Gitignore,
  written_by: Date,
  seen: Set<Text> = Set(),
  identities: Set<(Int, Int)> = Set(),  // the device and inode of each file that has been read
  pub readonly skipped_kinds: Map<Text, Int> = Map(),
  pub readonly reminders: List<Reminder> = [],
  pub readonly problems: List<Text> = [],
  pub readonly unclosed: List<Unclosed> = [],
}

pub fn Search.new(take languages: List<Language>, excluded: [Text], written_by: Date) -> Search {
  rules = glob.parse_gitignore(version_control_folders + excluded.join("\n"))
  Search { languages, excluded: rules, written_by }
}

// `name` is the path as the user wrote it.
pub fn Search.visit(edit self, path: Path, name: Str) {
  claim (old @reminders).is_prefix_of(@reminders)
  claim every escapes.find_reminders returned found {
    every reminder in found.reminders { @reminders.has(reminder) }
  }

  // All the unclosed text that's found is kept, and no other is added.
  claim every text: Unclosed {
    @unclosed.has(text)
      == ((old @unclosed).has(text)
        or any escapes.find_reminders returned found { found.unclosed == text })
  }

  @visit_or_fail(path, name) catch e { @problems.push(e.unquoted()) }
}

fn Search.visit_or_fail(edit self, path: Path, name: Str) {
  stat = io.stat(path) else fail io.error(path, :missing)
  if stat.kind == :folder { return @visit_folder(path, name) }

  if languages.for_file(@languages, name) is none {
    return @problems.push("{name}: no language matches this file (see --languages)")
  }

  @visit_file(path, tidy(name))
}

// This doesn't use io.walk, which gives up on a whole folder if it can't examine one entry.
fn Search.visit_folder(edit self, folder: Path, folder_name: Str) {
  var files = List<Text>()

  // With the dot, the folder may itself be a link. Links below it aren't followed.
  file_trees.walk("{folder}/.", entry => {
    below = system.decode_file_name(entry.relative_path)
    if @excluded.ignores(below, entry.event is :found(:folder)) { return :skip }
    match entry.event {
      :found(:file) => files.push(below)
      :found(:folder) | :leaving(..) => {}
      :found(:link) => @skipped_kinds.increment("link")
      :found(_) => @skipped_kinds.increment("special")
      :failed(reason) => @problems.push("{tidy("{folder_name}/{below}")}: {reason}")
    }

    :enter
  })

  for below in files.sorted() {
    path = folder.inside(below) else panic("a listed name is inside its folder")
    @visit_file(path, tidy("{folder_name}/{below}"))
  }
}

fn Search.visit_file(edit self, path: Path, name: Str) {
  // All that's found in the file is kept, under the file's name, and nothing else is added.
  claim escapes.find_reminders.calls.size <= 1
  claim before escapes.find_reminders(file, source, _, _) {
    file == name and any io.read(from, _) returned contents {
      from == path and source == with_line_feeds(contents)
    }
  }

  claim every escapes.find_reminders returned found {
    @reminders == old @reminders + found.reminders
  }

  claim escapes.find_reminders returned _ or @reminders == old @reminders

  // A file that was opened is either searched or named as a problem.
  claim (io.read never called and io.stat never failed)
    or escapes.find_reminders returned _
    or @problems.size == old @problems.size + 1

  if @seen.has(name) { return }
  @seen.add(name)
  language = languages.for_file(@languages, name) else {
    @skipped_kinds.increment(extension(name))
    return
  }

  // A file can have several names, through links or "..", and is reported under the first.
  stat = io.stat(path) catch e { return @problems.push("{name}: {e.reason}") }
  identity = stat.map(known => (known.device, known.inode))
  if identity is some(known) and @identities.has(known) { return }

  source = io.read(path) catch e { return @problems.push("{name}: {e.reason}") }
  if identity is some(known) { @identities.add(known) }
  if looks_binary(source) {
    return @problems.push("{name}: it's binary or UTF-16, so it wasn't read")
  }

  var found = escapes.find_reminders(name, with_line_feeds(source), language, @written_by) catch _ {
    return @problems.push(
      "{name}: its reminders depend on whether a backslash escapes a quote, so none is listed "
        + "(see --languages)"
    )
  }

  if found.unclosed is some(text) { @unclosed.push(text) }
  @reminders.append(take found.reminders)
}

// In a file from an old Mac, a line comment would otherwise swallow all the code after it.
fn with_line_feeds(take source: List<u8>) -> List<u8> {
  claim if (old source).has('\n') { result == old source }

  if source.has('\n') { source } else { source.replace("\r", "\n") }
}

// This is git's test.
fn looks_binary(source: [u8]) -> Bool { source.first_items(8000).has(0) }

// Drops "./" and doubled slashes, so that a file that's named twice has one name.
fn tidy(path: Str) -> Text {
  names = path.split('/').filter(name => name is not ("" | ".")).join("/")
  if path.starts_with("/") { "/{names}" } else { names }
}

fn extension(path: Str) -> Text {
  (_, some(last)) = path.cut_last('.') else return "no extension"
  if last.has('/') { "no extension" } else { ".{last}" }
}

const max_kinds_listed = 8

// Says what was passed over, so that a project in an unknown language doesn't seem to be clean.
pub fn Search.describe_skipped(self) -> Text? {
  kinds = @skipped_kinds.entry_list().sorted_by(kind => -kind.value)
  if kinds.is_empty() { return none }
  var listed = kinds.first_items(max_kinds_listed).map(kind => "{kind.key} ({kind.value})")
  if kinds.size > max_kinds_listed { listed.push("and others") }
  total = kinds.sum(kind => kind.value)
  "skipped {total.with_noun("file", "files")} in no known language: {listed.join(", ")}"
}
