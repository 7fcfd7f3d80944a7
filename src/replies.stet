// What's left of a condition once the user has said something of its unknown parts.
import time { Date }
import ./answers { Lookup }
import ./conditions { Condition, Event, Facts }

pub type Reply = yes | no | day(Date) | remark

pub fn parse(word: Str) -> Reply? {
  match word {
    "yes" => :yes
    "no" => :no
    "remark" => :remark
    else => :day(try Date.parse(word))
  }
}

pub Reply is Shown {
  fn text(self) -> Text {
    match self {
      :yes => "yes"
      :no => "no"
      :day(day) => "{day}"
      :remark => "remark"
    }
  }
}

// Returns the event that stands for these words, or none if they're no condition.
pub fn Reply.event(self, wording: Str) -> Event? {
  match self {
    :yes => :answered(wording, true)
    :no => :answered(wording, false)
    :day(day) => :day(day)
    :remark => none
  }
}

// Returns the words by which the event can be answered, if it's unknown.
pub fn unknown_wording(event: Event, facts: Facts) -> Text? {
  match event {
    :unread(wording) => wording
    :yearless_day(wording, latest) => if facts.today < latest { wording } else { none }
    :ticket(_) | :day(_) | :answered(..) | :unstated => none
  }
}

// The reply that an event takes. Only an unread part, or a day that may be still ahead, takes one.
spec fn reply_to(event: Event, here: Lookup, facts: Facts) -> Reply? {
  match event {
    :unread(wording) => here.narrowest(wording)?.reply
    :yearless_day(wording, latest) if facts.today < latest => here.narrowest(wording)?.reply
    else => none
  }
}

pub spec fn is_all_remarks(condition: Condition, here: Lookup, facts: Facts) -> Bool {
  match condition {
    :event(event) => event == :unstated or reply_to(event, here, facts) == :remark
    :all(parts) | :any(parts) => every part in parts { is_all_remarks(part, here, facts) }
  }
}

pub spec fn says_true(reply: Reply, facts: Facts) -> Bool {
  reply == :yes or (reply is :day(day) and day <= facts.today)
}

// Whether the facts and the replies show that the condition is true, leaving out its remarks.
pub spec fn holds(condition: Condition, here: Lookup, facts: Facts) -> Bool {
  match condition {
    :event(event) => match reply_to(event, here, facts) {
      some(reply) => says_true(reply, facts)
      none => conditions.is_known_true(condition, facts)
    }
    :all(parts) => not is_all_remarks(condition, here, facts) and every part in parts {
      is_all_remarks(part, here, facts) or holds(part, here, facts)
    }
    :any(parts) => any part in parts { holds(part, here, facts) }
  }
}

// Puts each reply in the place of the unknown part that has its words. Returns none if nothing is
// left of the condition.
pub fn apply(condition: Condition, here: Lookup, facts: Facts) -> Condition? {
  claim (result is none) == is_all_remarks(condition, here, facts)
  claim (result is some(left) and conditions.is_known_true(left, facts))
    == holds(condition, here, facts)

  // Whatever the replies are, they can't change what the dates and the tickets have settled.
  claim if conditions.is_known_true(condition, facts) { holds(condition, here, facts) }
  claim if conditions.is_known_false(condition, facts) {
    result is some(left) and conditions.is_known_false(left, facts)
  }

  match condition {
    :event(:unstated) => none
    :event(event) => {
      wording = unknown_wording(event, facts) else return condition
      answer = here.narrowest(wording) else return condition
      :event(try answer.reply.event(wording))
    }
    :all(parts) | :any(parts) => {
      var kept = List<Condition>()
      for at, part in parts {
        // What's kept stands for the parts so far that aren't remarks.
        invariant kept.is_empty() == every done in parts[..at] { is_all_remarks(done, here, facts) }
        invariant (every left in kept { conditions.is_known_true(left, facts) })
          == every done in parts[..at] {
            is_all_remarks(done, here, facts) or holds(done, here, facts)
          }

        invariant (any left in kept { conditions.is_known_true(left, facts) })
          == any done in parts[..at] { holds(done, here, facts) }
        invariant if any done in parts[..at] { conditions.is_known_false(done, facts) } {
          any left in kept { conditions.is_known_false(left, facts) }
        }

        if apply(part, here, facts) is some(left) { kept.push(left) }
      }

      prove if kept.is_empty() { not conditions.is_known_true(parts[0], facts) }
      if kept.is_empty() { return none }
      if condition is :all(_) { :all(kept) } else { :any(kept) }
    }
  }
}
