// Gathers all that's written about when a reminder comes due, and makes one condition of it.
import time { Date }
import ./beside { Beside }
import ./conditions { Condition, Facts }
import ./labels { Label }
import ./parser { Reading }

// `own` is how the reminder's own wording was read. The others are comment text around it, which is
// never parsed.
pub data Terms { heading: Text?, above: Text?, own: List<Reading>, below: Text? }

// Where a reminder's condition comes from.
pub type Basis =
  | stated              // It states one, and may have a heading too.
  | heading             // It has only its heading.
  | heading_and_doubts  // The same, but it has words that would be unknown beside a date.
  | nothing

pub fn gather(take heading: Text?, take around: Beside, label: Label, written_by: Date) -> Terms {
  claim result.heading == old heading
  claim result.above == (old around).above and result.below == (old around).below

  // Its own wording holds only if what's before the marker, the label and the text all do.
  claim every facts: Facts {
    if parser.all_hold(result.own, facts) {
      parser.all_hold(beside.parse_lead_in((old around).lead_in, written_by), facts)
        and parser.all_hold(parser.parse(label.body, written_by), facts)
        and (label.condition.is_empty()
          or conditions.is_known_true(parser.parse_bare(label.condition, written_by), facts))
    }
  }

  var own = beside.parse_lead_in(around.lead_in, written_by)
  if not label.condition.is_empty() {
    own.push(:condition(parser.parse_bare(label.condition, written_by)))
  }

  own.append(parser.parse(label.body, written_by))
  Terms { heading, above: take around.above, own, below: take around.below }
}

pub fn Terms.basis(self) -> Basis {
  if @own.any(reading => reading is :condition(_)) { return :stated }
  if @heading is none { return :nothing }

  has_doubts = @above is not none or @below is not none or @own.any(reading => reading is :doubt(_))
  if has_doubts { :heading_and_doubts } else { :heading }
}

pub fn Terms.lines_beside(self) -> List<Text> {
  // A line above or below that's in doubt is kept, even if no condition is stated.
  claim if @above is some(text) { result.has(text) }
  claim if @below is some(text) { result.has(text) }

  var lines = List<Text>()
  if @above is some(text) { lines.push(text) }
  if @below is some(text) { lines.push(text) }
  lines
}

pub fn Terms.into_condition(take self) -> Condition {
  spec terms = old self

  // It's due only if its own wording holds, and it has no heading and no line beside it.
  claim every facts: Facts {
    if conditions.is_known_true(result, facts) {
      parser.all_hold(terms.own, facts)
        and terms.heading is none
        and terms.above is none
        and terms.below is none
    }
  }

  claim if terms.heading is some(text) { conditions.depends_on(result, text) }
  claim if terms.basis() == :stated {
    every text in terms.lines_beside() { conditions.depends_on(result, text) }
  }

  // Unlike other doubts, a heading is a condition even of a reminder that states none.
  if @basis() != :stated {
    return :event(if @heading is some(text) { :unread(text) } else { :unstated })
  }

  Terms { heading, above, own, below } = take self
  var readings = List<Reading>()
  if take heading is some(text) { readings.push(:doubt(text)) }
  if take above is some(text) { readings.push(:doubt(text)) }
  readings.append(own)
  if take below is some(text) { readings.push(:doubt(text)) }
  parser.whole_condition(readings)
}
