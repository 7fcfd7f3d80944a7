// Splits a reminder's text into words and punctuation marks.

data Word { lower: Text, start: Size, end: Size }

pub type Words { text: Text, items: List<Word> }

const spaces = ascii_set(" \t\r\n")
const no_break_space = "\u{a0}"

fn is_mark_anywhere(char: Char) -> Bool {
  char is ',' | ';' | '(' | ')' | '[' | ']' | '"' | '“' | '”' | '—' | '…'
}

// Inside a word, as in a URL, a name or a version, these belong to it.
const marks_at_start: List<Str> = ["`", "'", "‘", "*", "_", "<", "\{"]
const marks_at_end: List<Str> = [".", ":", "!", "?", "`", "'", "’", "*", "_", ">", "}"]

// These quote or stress the words between them.
pub fn is_quote(word: Str) -> Bool {
  word is "\"" | "“" | "”" | "`" | "'" | "‘" | "’" | "*" | "_" | "<" | ">" | "\{" | "}"
}

pub fn Words.new(written: Str) -> Words {
  text = written.replace(no_break_space, " ")
  var items = List<Word>(), start = text.bytes.skip(0, spaces)
  while start < text.size {
    for part in split_edges(first_run(text[start..])) {
      items.push(Word { lower: part.lower_ascii(), start, end: start + part.size })
      start += part.size
    }

    start = text.bytes.skip(start, spaces)
  }

  Words { text, items }
}

// Returns the mark that the text starts with, or else all of it up to a space or a mark.
fn first_run(text: Str) -> Str {
  var size = 0
  for char in text.chars {
    if size == 0 and is_mark_anywhere(char) { return text[..char.utf8_size()] }
    if spaces.has(text[size]) or is_mark_anywhere(char) { break }
    size += char.utf8_size()
  }

  text[..size]
}

// Splits off the marks at each end. An arrow stays whole, and so does a name from the code, such as
// `if`.
fn split_edges(run: Str) -> List<Str> {
  var opening = List<Str>(), closing = List<Str>(), stem = run
  while stem != "->" and not is_code_name(stem) {
    if marks_at_end.first_where(mark => stem != mark and stem.ends_with(mark)) is some(mark) {
      closing.push(mark)
      stem = stem[..stem.size - mark.size]
    } else if marks_at_start.first_where(mark => stem != mark and stem.starts_with(mark))
        is some(mark) {
      opening.push(mark)
      stem = stem[mark.size..]
    } else {
      break
    }
  }

  opening + [stem] + closing.reversed()
}

fn is_code_name(word: Str) -> Bool {
  word.bytes is ['`', .., 'a'..='z', '`']
    and word.bytes[1..word.size - 1].all(byte => byte.is_letter())
}

pub fn Words.count(self) -> Size { @items.size }

// Returns the word in lower case, or "" if the position is before or after the text.
pub fn Words.at(self, position: Int) -> Str {
  if 0 <= position < @items.size { @items[position].lower } else { "" }
}

// Returns the position of the next word, or of the one before for a `step` of -1, past any quotes.
pub fn Words.beside(self, position: Int, step: Int) -> Int {
  var at = position + step
  while is_quote(@at(at)) { at += step }
  at
}

// If one of the lower-case phrases starts here, returns the position after the first that does.
pub fn Words.after_any(self, position: Int, phrases: [Str]) -> Int? {
  first = @at(position).get(0)
  for phrase in phrases {
    if phrase.get(0) != first { continue }  // This is only for speed.
    if @after(position, phrase) is some(end) { return end }
  }

  none
}

pub fn Words.after(self, position: Int, phrase: Str) -> Int? {
  var end = position
  for word in phrase.words() {
    if @at(end) != word { return none }
    end += 1
  }

  end
}

// Returns these words as they were written, on one line.
pub fn Words.wording(self, start: Int, end: Int) -> Text {
  if start >= end { return "" }
  @text[@items[start].start..@items[end - 1].end].words().list().join(" ")
}

// Returns the text without these runs of words, or the space before each. A run is the position of
// its first word and the one after its last. They're in order, and none starts the text.
pub fn Words.without(self, runs: [(Int, Int)]) -> Text {
  var text = "", kept_from = 0
  for (start, end) in runs {
    text.add(@text[kept_from..@items[start - 1].end])
    kept_from = @items[end - 1].end
  }

  text + @text[kept_from..]
}

// Whether this word is a quote that has no space before it.
pub fn Words.is_closing_quote(self, position: Int) -> Bool {
  position > 0 and is_quote(@at(position)) and @items[position - 1].end == @items[position].start
}

pub fn Words.is_capitalized(self, position: Int) -> Bool {
  0 <= position < @items.size and @text[@items[position].start] is 'A'..='Z'
}

pub fn Words.starts_line(self, position: Int) -> Bool {
  position == 0
    or (0 < position < @items.size
      and @text[@items[position - 1].end..@items[position].start].has('\n'))
}

// Whether this word starts a line with a capital, as a sentence may if the one above has no full
// stop.
pub fn Words.starts_line_with_capital(self, position: Int) -> Bool {
  position > 0 and @is_capitalized(position) and @starts_line(position)
}

// The same, but not for a word such as API, which has a capital anywhere in a sentence.
pub fn Words.starts_capitalized_line(self, position: Int) -> Bool {
  @starts_line_with_capital(position) and @text.get(@items[position].start + 1) is some('a'..='z')
}

fn split(text: Str) -> Text { Words(text).items.map(word => word.lower).join("|") }

expect split("Once #1,#2 (or V1.2) close...") == "once|#1|,|#2|(|or|v1.2|)|close|.|.|."
expect split("see: https://a.example/7.\n Été") == "see|:|https://a.example/7|.|Été"
expect split("**a_b's** `if`. `PAY-9` c—d ->") == "*|*|a_b's|*|*|`if`|.|`|pay-9|`|c|—|d|->"
expect Words("a B,\n  c d").wording(1, 4) == "B, c"

test "splitting drops nothing but spaces" (text: Text) {
  expect Words(text).items.map(word => word.lower).join("")
    == text.replace(no_break_space, " ").split_in(spaces).join("").lower_ascii()
}
