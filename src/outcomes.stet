// What a reminder waits for, counting the user's answers.
import ./answers { Answers }
import ./conditions { Condition, Event, Facts }
import ./reminders { Reminder }
import ./replies { Reply }

// An answer that a reminder takes. `wording` is its words as the reminder spells them.
pub data Taken { line_number: Int, reply: Reply, wording: Text }

// `taken` is in the answer file's order.
pub data Outcome { condition: Condition, taken: List<Taken> }

pub fn of(reminder: Reminder, given: Answers, facts: Facts) -> Outcome {
  // This is only for speed.
  if given.is_empty() { return Outcome { condition: reminder.condition, taken: [] } }

  places = answers.places_of(reminder.file, reminder.line_number())
  var taken = unknown_parts(reminder, facts).filter_map(part => narrowest(given, part, places))
  by_wording = Map.of(taken, answer => (answer.wording, answer.reply))
  left = replies.apply(reminder.condition, by_wording, facts)

  // Its whole wording stands for the condition that it doesn't state.
  var own: Event? = none
  if (reminder.basis != :stated or left is none)
      and narrowest(given, reminder.wording(), places) is some(answer) {
    own = answer.reply.event(answer.wording)
    taken.push(answer)
  } else if reminder.basis == :heading_and_doubts and left?.status(facts) == :due {
    own = :unstated
  }

  taken.sort_by(answer => answer.line_number)
  taken.dedup_by(answer => answer.line_number)
  Outcome { condition: both(left, own), taken }
}

fn both(left: Condition?, own: Event?) -> Condition {
  condition = left else return :event(own else :unstated)
  if own is some(event) { :all([condition, :event(event)]) } else { condition }
}

fn unknown_parts(reminder: Reminder, facts: Facts) -> List<Text> {
  reminder.condition.events().filter_map(event => replies.unknown_wording(event, facts))
}

fn narrowest(given: Answers, wording: Str, places: [Text]) -> Taken? {
  matching = given.matching(wording, places)
  answer = try matching.first()
  Taken { line_number: answer.line_number, reply: answer.reply, wording }
}
