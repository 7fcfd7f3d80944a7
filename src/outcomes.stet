// What a reminder waits for, counting the user's answers.
import ./answers { Answer, Answers }
import ./conditions { Condition, Event, Facts }
import ./reminders { Reminder }
import ./replies { Reply }

// An answer that a reminder takes. `wording` is its words as the reminder spells them.
pub data Taken { line_number: Int, reply: Reply, wording: Text }

// `taken` is in the answer file's order.
pub data Outcome { condition: Condition, taken: List<Taken> }

pub fn of(reminder: Reminder, given: Answers, facts: Facts) -> Outcome {
  // This is only for speed.
  if given.is_empty() { return Outcome { condition: reminder.condition, taken: [] } }

  places = answers.places_of(reminder.file, reminder.line_number())
  var taken = taken_by_parts(reminder, given, places, facts)
  left = what_is_left(reminder, taken, facts)
  var own: Event? = none
  if states_none(reminder, left) and narrowest(given, reminder.wording(), places) is some(answer) {
    own = answer.reply.event(answer.wording)
    taken.push(answer)
  } else if reminder.basis == :heading_and_doubts and left?.status(facts) == :due {
    own = :unstated
  }

  taken.sort_by(answer => answer.line_number)
  taken.dedup_by(answer => answer.line_number)
  Outcome { condition: both(left, own), taken }
}

fn taken_by_parts(reminder: Reminder, given: Answers, places: [Text], facts: Facts) -> List<Taken> {
  unknown_parts(reminder, facts).filter_map(part => narrowest(given, part, places))
}

fn what_is_left(reminder: Reminder, taken: [Taken], facts: Facts) -> Condition? {
  replies.apply(reminder.condition, Map.of(taken, answer => (answer.wording, answer.reply)), facts)
}

// If so, its whole wording stands for its condition.
fn states_none(reminder: Reminder, left: Condition?) -> Bool {
  reminder.basis != :stated or left is none
}

fn both(left: Condition?, own: Event?) -> Condition {
  condition = left else return :event(own else :unstated)
  if own is some(event) { :all([condition, :event(event)]) } else { condition }
}

fn unknown_parts(reminder: Reminder, facts: Facts) -> List<Text> {
  reminder.condition.events().filter_map(event => replies.unknown_wording(event, facts))
}

fn narrowest(given: Answers, wording: Str, places: [Text]) -> Taken? {
  matching = given.matching(wording, places)
  answer = try matching.first()
  Taken { line_number: answer.line_number, reply: answer.reply, wording }
}

// Returns the answers that match no unknown part. One that loses to a narrower answer still
// matches.
pub fn unmatched(found: [Reminder], given: Answers, facts: Facts) -> List<Answer> {
  var matched = Set<Int>()
  for reminder in found {
    places = answers.places_of(reminder.file, reminder.line_number())
    left = what_is_left(reminder, taken_by_parts(reminder, given, places, facts), facts)
    var wordings = unknown_parts(reminder, facts)
    if states_none(reminder, left) { wordings.push(reminder.wording()) }
    for wording in wordings {
      for answer in given.matching(wording, places) { matched.add(answer.line_number) }
    }
  }

  given.other_than(matched)
}
