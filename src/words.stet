// Splits a reminder's text into words and punctuation marks.

data Word { lower: Text, start: Size, end: Size }

pub type Words { text: Text, items: List<Word> }

const spaces = ascii_set(" \t\r\n")
const marks_anywhere = ascii_set(",;()[]")

// Inside a word, as in a URL or a version, these belong to it.
const marks_at_end = ascii_set(".:!?")

pub fn Words.new(text: Str) -> Words {
  var items = List<Word>(), start = text.bytes.skip(0, spaces)
  while start < text.size {
    var end = start + 1
    if not marks_anywhere.has(text[start]) {
      while end < text.size and not spaces.has(text[end]) and not marks_anywhere.has(text[end]) {
        end += 1
      }
    }

    var stem_end = end
    while stem_end > start + 1 and marks_at_end.has(text[stem_end - 1]) { stem_end -= 1 }
    items.push(Word { lower: text[start..stem_end].lower_ascii(), start, end: stem_end })
    for at in stem_end..end {
      items.push(Word { lower: text[at..at + 1], start: at, end: at + 1 })
    }

    start = text.bytes.skip(end, spaces)
  }

  Words { text, items }
}

pub fn Words.count(self) -> Size { @items.size }

// Returns the word in lower case, or "" if the position is before or after the text.
pub fn Words.at(self, position: Int) -> Str {
  if 0 <= position < @items.size { @items[position].lower } else { "" }
}

// If one of the lower-case phrases starts here, returns the position after the first that does.
pub fn Words.after_any(self, position: Int, phrases: [Str]) -> Int? {
  first = @at(position).get(0)
  for phrase in phrases {
    if phrase.get(0) != first { continue }  // This is only for speed.
    if @after(position, phrase) is some(end) { return end }
  }

  none
}

pub fn Words.after(self, position: Int, phrase: Str) -> Int? {
  var end = position
  for word in phrase.words() {
    if @at(end) != word { return none }
    end += 1
  }

  end
}

// Returns these words as they were written, on one line.
pub fn Words.wording(self, start: Int, end: Int) -> Text {
  if start >= end { return "" }
  @text[@items[start].start..@items[end - 1].end].words().list().join(" ")
}

pub fn Words.is_capitalized(self, position: Int) -> Bool {
  0 <= position < @items.size and @text[@items[position].start] is 'A'..='Z'
}

// Whether this word starts a line with a capital, as a sentence may if the one above has no full
// stop.
pub fn Words.starts_line_with_capital(self, position: Int) -> Bool {
  position > 0
    and @is_capitalized(position)
    and @text[@items[position - 1].end..@items[position].start].has('\n')
}

// The same, but not for a word such as API, which has a capital anywhere in a sentence.
pub fn Words.starts_capitalized_line(self, position: Int) -> Bool {
  @starts_line_with_capital(position) and @text.get(@items[position].start + 1) is some('a'..='z')
}

fn split(text: Str) -> Text { Words(text).items.map(word => word.lower).join("|") }

expect split("Once #1,#2 (or V1.2) close...") == "once|#1|,|#2|(|or|v1.2|)|close|.|.|."
expect split("see: https://a.example/7.\n Été") == "see|:|https://a.example/7|.|Été"
expect Words("a B,\n  c d").wording(1, 4) == "B, c"

test "splitting drops nothing but spaces" (text: Text) {
  expect Words(text).items.map(word => word.lower).join("")
    == text.split_in(spaces).join("").lower_ascii()
}
