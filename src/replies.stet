// What's left of a condition once the user has said something of its unknown parts.
import time { Date }
import ./conditions { Condition, Event, Facts }

pub type Reply = yes | no | day(Date) | remark

pub fn parse(word: Str) -> Reply? {
  match word {
    "yes" => :yes
    "no" => :no
    "remark" => :remark
    else => :day(try Date.parse(word))
  }
}

pub Reply is Shown {
  fn text(self) -> Text {
    match self {
      :yes => "yes"
      :no => "no"
      :day(day) => "{day}"
      :remark => "remark"
    }
  }
}

// Returns the event that stands for these words, or none if they're no condition.
pub fn Reply.event(self, wording: Str) -> Event? {
  match self {
    :yes => :answered(wording, true)
    :no => :answered(wording, false)
    :day(day) => :day(day)
    :remark => none
  }
}

// Returns the words by which the event can be answered, if it's unknown.
pub fn unknown_wording(event: Event, facts: Facts) -> Text? {
  match event {
    :unread(wording) => wording
    :yearless_day(wording, latest) => if facts.today < latest { wording } else { none }
    :ticket(_) | :day(_) | :answered(..) | :unstated => none
  }
}

// Puts each reply in the place of the unknown part that has its words. Returns none if nothing is
// left of the condition.
pub fn apply(condition: Condition, replies: Map<Text, Reply>, facts: Facts) -> Condition? {
  match condition {
    :event(:unstated) => none
    :event(event) => {
      wording = unknown_wording(event, facts) else return condition
      reply = replies.get(wording) else return condition
      :event(try reply.event(wording))
    }
    :all(parts) | :any(parts) => {
      kept = parts.filter_map(part => apply(part, replies, facts))
      if kept.is_empty() { return none }
      if condition is :all(_) { :all(kept) } else { :any(kept) }
    }
  }
}
