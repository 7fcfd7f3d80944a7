// What a reminder waits for, counting the user's answers.
import ./answers { Answer, Answers, Lookup }
import ./conditions { Condition, Facts }
import ./reminders { Reminder }
import ./replies { Reply }

// An answer that a reminder takes. `wording` is its words as the reminder spells them.
pub data Taken { line_number: Int, reply: Reply, wording: Text }

// `taken` is in the answer file's order.
pub data Outcome { condition: Condition, taken: List<Taken> }

// Whether the reminder's whole condition is known to be true, counting the answers.
spec fn is_due(reminder: Reminder, here: Lookup, facts: Facts) -> Bool {
  holds = replies.holds(reminder.condition, here, facts)
  is_empty = replies.is_all_remarks(reminder.condition, here, facts)
  if reminder.basis == :stated and not is_empty { return holds }

  match here.narrowest(reminder.wording())?.reply {
    none => holds and reminder.basis != :heading_and_doubts
    some(_) => {
      own = [reminder.wording()] + reminder.beside
      (holds or is_empty)
        and (every wording in own { is_cleared(wording, here, facts) })
        and (holds or any wording in own { here.narrowest(wording)?.reply != :remark })
    }
  }
}

// Whether these words are answered as true, or as a remark.
spec fn is_cleared(wording: Str, here: Lookup, facts: Facts) -> Bool {
  here.narrowest(wording) is some(answer)
    and (answer.reply == :remark or replies.says_true(answer.reply, facts))
}

pub fn of(reminder: Reminder, given: Answers, facts: Facts) -> Outcome {
  claim if given.is_empty() {
    result.condition == reminder.condition
  } else {
    (result.condition.status(facts) == :due)
      == is_due(reminder, given.at(reminder.file, reminder.line_number()), facts)
  }

  // No answer changes the status of a reminder that the dates and the tickets have settled.
  claim if reminder.basis == :stated and reminder.condition.status(facts) != :unclear {
    result.condition.status(facts) == reminder.condition.status(facts)
  }

  // A heading or a doubt holds its reminder back until those very words are answered.
  claim every wording: Text {
    if conditions.depends_on(reminder.condition, wording)
        and result.condition.status(facts) == :due {
      is_cleared(wording, given.at(reminder.file, reminder.line_number()), facts)
    }
  }

  // Answering a whole wording never settles a line beside it.
  claim if not given.is_empty() and reminder.basis != :stated {
    lookup = given.at(reminder.file, reminder.line_number())
    if lookup.narrowest(reminder.wording()) is not none and result.condition.status(facts) == :due {
      every wording in reminder.beside { is_cleared(wording, lookup, facts) }
    }
  }

  // This is only for speed.
  if given.is_empty() { return Outcome { condition: reminder.condition, taken: [] } }

  here = given.at(reminder.file, reminder.line_number())
  Applied { left, stand_ins, wordings } = apply_answers(reminder, here, facts)
  var own: Condition? = none
  if stand_ins is some(parts) {
    own = left_of(parts, here, facts)
  } else if reminder.basis == :heading_and_doubts and left?.status(facts) == :due {
    own = :event(:unstated)
  }

  var taken = wordings.filter_map(wording => taken_for(wording, here))
  taken.sort_by(answer => answer.line_number)
  taken.dedup_by(answer => answer.line_number)
  Outcome { condition: both(left, own), taken }
}

// `left` is what the answers leave of a reminder's condition, and `wordings` has all the words of
// it that can be answered, including any `stand_ins`.
data Applied { left: Condition?, stand_ins: List<Text>?, wordings: List<Text> }

fn apply_answers(reminder: Reminder, here: Lookup, facts: Facts) -> Applied {
  left = replies.apply(reminder.condition, here, facts)
  stand_ins = stand_ins_for(reminder, left, here)
  events = reminder.condition.events()
  var wordings = events.filter_map(event => replies.unknown_wording(event, facts))
  if stand_ins is some(parts) { wordings.extend(parts) }
  Applied { left, stand_ins, wordings }
}

// If a reminder has no condition of its own left, and its whole wording has an answer, then that
// wording and the lines beside it stand in for one.
fn stand_ins_for(reminder: Reminder, left: Condition?, here: Lookup) -> List<Text>? {
  if reminder.basis == :stated and left is not none { return none }

  whole = reminder.wording()
  if here.narrowest(whole) is none { return none }
  [whole] + reminder.beside
}

// Returns what the answers leave of unknown parts that all have to hold.
fn left_of(wordings: [Text], here: Lookup, facts: Facts) -> Condition? {
  require wordings.size > 0
  claim (result is none) == every wording in wordings { here.narrowest(wording)?.reply == :remark }
  claim if result is some(left) {
    conditions.is_known_true(left, facts)
      == every wording in wordings { is_cleared(wording, here, facts) }
  }

  replies.apply(:all(wordings.map(wording => Condition.event(:unread(wording)))), here, facts)
}

fn both(left: Condition?, own: Condition?) -> Condition {
  condition = left else return (own else :event(:unstated))
  if own is some(other) { :all([condition, other]) } else { condition }
}

fn taken_for(wording: Str, here: Lookup) -> Taken? {
  answer = try here.narrowest(wording)
  Taken { line_number: answer.line_number, reply: answer.reply, wording }
}

// Returns the answers that match no unknown part. One that loses to a narrower answer still
// matches.
pub fn unmatched(found: [Reminder], given: Answers, facts: Facts) -> List<Answer> {
  var matched = Set<Int>()
  for reminder in found {
    here = given.at(reminder.file, reminder.line_number())
    for wording in apply_answers(reminder, here, facts).wordings {
      for answer in here.matching(wording) { matched.add(answer.line_number) }
    }
  }

  given.other_than(matched)
}
