// What a reminder waits for, counting the user's answers.
import ./answers { Answer, Answers, Lookup }
import ./conditions { Condition, Event, Facts }
import ./reminders { Reminder }
import ./replies { Reply }

// An answer that a reminder takes. `wording` is its words as the reminder spells them.
pub data Taken { line_number: Int, reply: Reply, wording: Text }

// `taken` is in the answer file's order.
pub data Outcome { condition: Condition, taken: List<Taken> }

// Whether the reminder's whole condition is known to be true, counting the answers.
spec fn is_due(reminder: Reminder, here: Lookup, facts: Facts) -> Bool {
  holds = replies.holds(reminder.condition, here, facts)
  is_empty = replies.is_all_remarks(reminder.condition, here, facts)
  if reminder.basis == :stated and not is_empty { return holds }

  match here.narrowest(reminder.wording())?.reply {
    none => holds and reminder.basis != :heading_and_doubts
    some(:remark) => holds
    some(reply) => replies.says_true(reply, facts) and (holds or is_empty)
  }
}

pub fn of(reminder: Reminder, given: Answers, facts: Facts) -> Outcome {
  claim if given.is_empty() {
    result.condition == reminder.condition
  } else {
    (result.condition.status(facts) == :due)
      == is_due(reminder, given.at(reminder.file, reminder.line_number()), facts)
  }

  // No answer changes the status of a reminder that the dates and the tickets have settled.
  claim if reminder.basis == :stated and reminder.condition.status(facts) != :unclear {
    result.condition.status(facts) == reminder.condition.status(facts)
  }

  // A heading or a doubt holds its reminder back until those very words are answered.
  claim every wording: Text {
    if conditions.depends_on(reminder.condition, wording)
        and result.condition.status(facts) == :due {
      given.at(reminder.file, reminder.line_number()).narrowest(wording) is some(answer)
        and (answer.reply == :remark or replies.says_true(answer.reply, facts))
    }
  }

  // This is only for speed.
  if given.is_empty() { return Outcome { condition: reminder.condition, taken: [] } }

  here = given.at(reminder.file, reminder.line_number())
  left = replies.apply(reminder.condition, here, facts)
  var taken = unknown_parts(reminder, facts).filter_map(part => taken_for(part, here))
  var own: Event? = none
  if states_none(reminder, left) and taken_for(reminder.wording(), here) is some(answer) {
    own = answer.reply.event(answer.wording)
    taken.push(answer)
  } else if reminder.basis == :heading_and_doubts and left?.status(facts) == :due {
    own = :unstated
  }

  taken.sort_by(answer => answer.line_number)
  taken.dedup_by(answer => answer.line_number)
  Outcome { condition: both(left, own), taken }
}

// If so, its whole wording stands for its condition.
fn states_none(reminder: Reminder, left: Condition?) -> Bool {
  reminder.basis != :stated or left is none
}

fn both(left: Condition?, own: Event?) -> Condition {
  condition = left else return :event(own else :unstated)
  if own is some(event) { :all([condition, :event(event)]) } else { condition }
}

fn unknown_parts(reminder: Reminder, facts: Facts) -> List<Text> {
  reminder.condition.events().filter_map(event => replies.unknown_wording(event, facts))
}

fn taken_for(wording: Str, here: Lookup) -> Taken? {
  answer = try here.narrowest(wording)
  Taken { line_number: answer.line_number, reply: answer.reply, wording }
}

// Returns the answers that match no unknown part. One that loses to a narrower answer still
// matches.
pub fn unmatched(found: [Reminder], given: Answers, facts: Facts) -> List<Answer> {
  var matched = Set<Int>()
  for reminder in found {
    here = given.at(reminder.file, reminder.line_number())
    left = replies.apply(reminder.condition, here, facts)
    var wordings = unknown_parts(reminder, facts)
    if states_none(reminder, left) { wordings.push(reminder.wording()) }
    for wording in wordings {
      for answer in here.matching(wording) { matched.add(answer.line_number) }
    }
  }

  given.other_than(matched)
}
