// Writes the lines of an answer file that the user has yet to fill in.
import ./answers { Answers }
import ./conditions { Facts }
import ./outcomes { Outcome }
import ./reminders { Reminder }
import ./replies
import ./report { printable }

// `indexes` are the positions of the reminders that it's about.
data Question { place: Text, words: Text, indexes: List<Int> }

pub fn write(found: [Reminder], given: Answers, facts: Facts) -> Text {
  answered = found.map(reminder => outcomes.of(reminder, given, facts))
  var questions = gather(found, answered, facts)
  questions.sort_by_int(question => {
    if question.indexes.any(index => has_true_part(answered[index], facts)) { 0 } else { 1 }
  })

  var out = ""
  for question in questions {
    for index in question.indexes { out.add(comment(found[index])) }
    out.add("? {question.place} \"{printable(question.words)}\"\n\n")
  }

  out
}

// Returns the questions in the report's order. Groups that one answer would settle share a
// question, since different answers to them would be refused.
fn gather(found: [Reminder], answered: [Outcome], facts: Facts) -> List<Question> {
  var questions = Map<(Text, Text), Question>(), spellings = Map<Text, Text>()
  for row in report.arrange(answered, facts) {
    wording = replies.unknown_wording(row.event, facts) else continue
    (place, folded) = (answers.place_of_file(found[row.index].file), answers.folded(wording))
    words = spellings.get_or_insert(folded, wording)
    edit question = questions.get_or_insert((place, folded), Question { place, words, indexes: [] })
    question.indexes.push(row.index)
  }

  questions.map((_, question) => Question { ..question, indexes: Set.of(question.indexes).keys() })
}

fn has_true_part(outcome: Outcome, facts: Facts) -> Bool {
  outcome.condition.events().any(event => event.status(facts) == :due)
}

fn comment(reminder: Reminder) -> Text {
  "# {printable(reminder.file)}:{reminder.line_number()} {printable(reminder.wording())}\n"
}
