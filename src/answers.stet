// The answer file, and which of its answers are for given words in a given place.
import ./replies { Reply }
import ./report { printable }
import ./tickets { BadLine }

// An answer with no place has this one.
const everywhere = ""

pub data Answer { line_number: Int, reply: Reply, place: Text, words: Text, folded_words: Text }

fn Answer.subject(self) -> (Text, Text) { (@place, @folded_words) }

// `first` has the first answer for each place and folded words.
pub type Answers { all: List<Answer>, first: Map<(Text, Text), Answer> }
  claim every subject, answer in @first { subject == answer.subject() and @all.has(answer) }
  claim every answer in @all { @first.get(answer.subject())?.reply == answer.reply }

pub fn Answers.new() -> Answers { Answers { all: [], first: Map() } }
pub fn Answers.is_empty(self) -> Bool { @first.is_empty() }

pub data BadLines { lines: List<BadLine> }

// Reads lines such as `no lib "we drop Python 3.8"`.
pub fn parse(text: Str) -> Answers {
  var all = List<Answer>(), first = Map<(Text, Text), Answer>(), bad = List<BadLine>()
  for index, untrimmed in text.lines() {
    line = untrimmed.trim()
    line_number = index + 1
    if line.bytes is [] | ['?' | '#', ..] { continue }

    answer = parse_line(line, line_number) else {
      problem = `expected yes, no, remark or a date, any place, and then "words in quotes"`
      bad.push(BadLine { line_number, problem })
      continue
    }

    all.push(answer)
    earlier = first.get_or_insert(answer.subject(), answer)
    if earlier.reply != answer.reply {
      problem = "line {earlier.line_number} has another answer for the same place and words"
      bad.push(BadLine { line_number, problem })
    }
  }

  if not bad.is_empty() { fail BadLines { lines: bad } }
  Answers { all, first }
}

fn parse_line(line: Str, line_number: Int) -> Answer? {
  (start, some(rest)) = line.cut('"') else return none
  word = try start.words().first()
  words = try rest.strip_suffix("\"")
  place = start[word.size..].trim()
  Answer {
    line_number,
    reply: try replies.parse(word),
    place: if place == "/" { place } else { printable(place.trim_suffix("/")) },
    words,
    folded_words: folded(words),
  }
}

// Words match if the report shows them alike, apart from the case of A to Z.
pub fn folded(words: Str) -> Text { printable(words).lower_ascii() }

// Spells a file's name as the report does, but without what a line couldn't give back: a double
// quote would start the words, and a blank at either end would be trimmed.
pub fn place_of_file(file: Str) -> Text {
  name = printable(file).replace("\"", "\u{fffd}")
  leading = name.size - name.trim_start().size
  trailing = name.trim_start().size - name.trim().size
  "\u{fffd}".repeat(leading) + name.trim() + "\u{fffd}".repeat(trailing)
}

// Returns the places that a reminder is in, from the narrowest to the widest.
fn places_of(file: Str, line_number: Int) -> List<Text> {
  name = place_of_file(file)
  var places: List<Text> = ["{name}:{line_number}", name], path: Str = name
  while path.cut_last('/') is (folder, some(last)) and last != ".." {
    places.push(if folder.is_empty() { "/" } else { folder })
    path = folder
  }

  places.push(everywhere)
  places
}

// The answers as one reminder sees them. Its places run from the narrowest to the widest.
pub data Lookup { given: read Answers, places: List<Text> }

pub fn Answers.at(self, file: Str, line_number: Int) -> Lookup {
  Lookup { given: self, places: places_of(file, line_number) }
}

// Returns the answers for these words, in the order of their places.
pub fn Lookup.matching(self, wording: Str) -> List<Answer> {
  words = folded(wording)
  @places.filter_map(place => @given.first.get((place, words)))
}

pub fn Lookup.narrowest(self, wording: Str) -> Answer? {
  // It's a line of the file that has these words, in one of the reminder's places.
  claim if result is some(answer) {
    @given.all.has(answer) and @places.has(answer.place) and answer.folded_words == folded(wording)
  }

  // No such line is passed over, unless one in a narrower place, or one that it repeats, is taken.
  claim every other in @given.all {
    every at, place in @places {
      if other.subject() == (place, folded(wording)) {
        result is some(answer)
          and (@places[..at].has(answer.place)
            or (answer.place, answer.reply) == (place, other.reply))
      }
    }
  }

  words = folded(wording)
  for place in @places {
    if @given.first.get((place, words)) is some(answer) { return answer }
  }

  none
}

// Returns the answers on other lines than these, apart from those that only repeat one of them.
pub fn Answers.other_than(self, line_numbers: Set<Int>) -> List<Answer> {
  @all.filter(answer => {
    original = @first.get(answer.subject()) else panic("each answer's subject is listed")
    not line_numbers.has(original.line_number)
  })
}
