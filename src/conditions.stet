// What a reminder waits for, and whether that has happened.
import time { Date }

pub type Event =
  | ticket(Text)                               // this ticket closes
  | day(Date)                                  // this day arrives
  | yearless_day(wording: Text, latest: Date)  // a day whose year isn't stated arrives
  | unread(Text)                               // something that the program can't read
  | answered(wording: Text, is_yes: Bool)      // something that the user has said yes or no to
  | unstated                                   // the reminder doesn't say

pub type Condition = event(Event) | all(Parts) | any(Parts)

// With no parts, `all` would be true although nothing had happened.
pub type Parts = List<Condition> where it.size > 0

pub type TicketState = open | closed | unrecognized(Text)

pub data Facts { today: Date, tickets: Map<Text, TicketState> }

pub type Status = due | waiting | unclear

// One way that things could really stand, including all that the program can't know.
pub data World { closed_tickets: Set<Text>, true_wordings: Set<Text>, is_unstated_true: Bool }

pub spec fn fits(world: World, facts: Facts) -> Bool {
  every id, state in facts.tickets {
    (state != :closed or world.closed_tickets.has(id))
      and (state != :open or not world.closed_tickets.has(id))
  }
}

pub spec fn is_true(condition: Condition, today: Date, world: World) -> Bool {
  match condition {
    :event(:ticket(id)) => world.closed_tickets.has(id)
    :event(:day(day)) => day <= today
    :event(:yearless_day(wording, latest)) => latest <= today or world.true_wordings.has(wording)
    :event(:unread(wording)) => world.true_wordings.has(wording)
    :event(:answered(_, is_yes)) => is_yes
    :event(:unstated) => world.is_unstated_true
    :all(parts) => every part in parts { is_true(part, today, world) }
    :any(parts) => any part in parts { is_true(part, today, world) }
  }
}

// Whether the facts alone show that the condition is true.
pub spec fn is_known_true(condition: Condition, facts: Facts) -> Bool {
  match condition {
    :event(:ticket(id)) => facts.tickets.get(id) is some(:closed)
    :event(:day(day) | :yearless_day(_, day)) => day <= facts.today
    :event(:answered(_, is_yes)) => is_yes
    :event(:unread(_) | :unstated) => false
    :all(parts) => every part in parts { is_known_true(part, facts) }
    :any(parts) => any part in parts { is_known_true(part, facts) }
  }
}

pub spec fn is_known_false(condition: Condition, facts: Facts) -> Bool {
  match condition {
    :event(:ticket(id)) => facts.tickets.get(id) is some(:open)
    :event(:day(day)) => facts.today < day
    :event(:answered(_, is_yes)) => not is_yes
    :event(:yearless_day(..) | :unread(_) | :unstated) => false
    :all(parts) => any part in parts { is_known_false(part, facts) }
    :any(parts) => every part in parts { is_known_false(part, facts) }
  }
}

// Whether these unread words are the condition, or one of the parts that all have to hold.
pub spec fn depends_on(condition: Condition, wording: Str) -> Bool {
  match condition {
    :event(event) => event is :unread(unread) and unread == wording
    :all(parts) => any part in parts { part is :event(:unread(unread)) and unread == wording }
    :any(_) => false
  }
}

pub fn Event.status(self, facts: Facts) -> Status {
  match self {
    :ticket(id) => match facts.tickets.get(id) {
      some(:closed) => :due
      some(:open) => :waiting
      some(:unrecognized(_)) | none => :unclear
    }
    :day(day) => if day <= facts.today { :due } else { :waiting }
    // An earlier year may have been meant, so this is never known to be still ahead.
    :yearless_day(_, latest) => if latest <= facts.today { :due } else { :unclear }
    :answered(_, is_yes) => if is_yes { :due } else { :waiting }
    :unread(_) | :unstated => :unclear
  }
}

pub fn Condition.status(self, facts: Facts) -> Status {
  claim (result == :due) == is_known_true(self, facts)
  claim (result == :waiting) == is_known_false(self, facts)

  // However the unknown parts turn out, nobody acts too early, and nobody is told to keep waiting
  // for what has already happened.
  claim every world: World {
    if fits(world, facts) and result == :due { is_true(self, facts.today, world) }
  }

  claim every world: World {
    if fits(world, facts) and result == :waiting { not is_true(self, facts.today, world) }
  }

  match self {
    :event(event) => event.status(facts)
    :all(parts) => {
      var status = Status.due
      for part in parts {
        match part.status(facts) {
          :waiting => return :waiting
          :unclear => status = :unclear
          :due => {}
        }
      }

      status
    }
    :any(parts) => {
      var status = Status.waiting
      for part in parts {
        match part.status(facts) {
          :due => return :due
          :unclear => status = :unclear
          :waiting => {}
        }
      }

      status
    }
  }
}

pub fn Condition.events(self) -> List<Event> {
  match self {
    :event(event) => [event]
    :all(parts) | :any(parts) => parts.flat_map(part => part.events())
  }
}

// Returns the events that give the condition its status: those that made it due, those that it
// still waits for, or those that leave it unclear.
pub fn Condition.deciding_events(self, facts: Facts) -> List<Event> {
  match self {
    :event(event) => [event]
    :all(parts) | :any(parts) => {
      status = @status(facts)
      parts.flat_map(part => if part.status(facts) == status {
        part.deciding_events(facts)
      } else {
        []
      })
    }
  }
}

pub Event is Shown {
  fn text(self) -> Text {
    match self {
      :ticket(id) => "ticket {id} closes"
      :day(day) => "{day} arrives"
      :yearless_day(wording, _) | :unread(wording) | :answered(wording, _) => "\"{wording}\""
      :unstated => "none"
    }
  }
}

// Says how the condition was understood, as in "2026-04-01 arrives and ticket 42 closes".
pub fn Condition.describe(self) -> Text {
  match self {
    :event(event) => "{event}"
    :all(parts) => parts.map(describe_part).join(" and ")
    :any(parts) => parts.map(describe_part).join(" or ")
  }
}

fn describe_part(part: Condition) -> Text {
  if part is :event(_) { part.describe() } else { "({part.describe()})" }
}
