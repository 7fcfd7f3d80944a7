// The English that the program knows. The parser treats any other words in a condition as unread.
import ./dates { Edge }
import ./words { Words, is_quote }

// Words that introduce a condition, such as "once". `edge` applies to the dates that follow. After
// one that `names_time`, a lone number can be a year. After "blocked on", it may be a ticket's.
pub data Trigger { edge: Edge, names_time: Bool, end: Int }

pub type Joiner = all | any

// These always introduce a condition. A longer phrase comes before one that it starts with.
const waiting_phrases: List<Str> = [
  "until after", "not until", "after", "once", "when", "whenever", "if", "until", "till",
  "as soon as", "provided that", "provided", "assuming", "as long as", "so long as", "pending",
  "blocked on", "blocked by", "depends on", "wait for", "waiting for", "waiting on",
]

// These introduce a condition only when a date follows. "As of" isn't one, since comments use it to
// say when something was last true.
const date_phrases: List<Str> = [
  "on or after", "on", "in", "by", "at", "not before", "before", "from", "starting",
  "no later than", "due :", "due", "deadline :", "deadline", "expires :", "expires",
]

const actions: List<Str> = [
  "add", "bump", "change", "check", "clean", "compute", "consider", "convert", "delete",
  "deprecate", "disable", "do", "drop", "enable", "fix", "get", "inline", "make", "merge",
  "migrate", "move", "re-enable", "refactor", "remove", "rename", "renew", "replace", "restore",
  "revert", "review", "revisit", "rewrite", "rotate", "set", "simplify", "stop", "switch", "turn",
  "uncomment", "undo", "unpin", "update", "upgrade", "use",
]

pub fn starts_condition(words: Words, at: Int) -> Bool {
  trigger_at(words, at) is not none or is_exception(words.at(at))
}

pub fn trigger_at(words: Words, start: Int) -> Trigger? {
  at = words.after(start, "only") else start
  if words.after_any(at, date_phrases) is some(end) and looks_like_date(words, end) {
    return Trigger { edge: :starts, names_time: true, end }
  }

  end = try words.after_any(at, waiting_phrases)
  Trigger { edge: :is_over, names_time: words.at(end - 1) is "after" | "until" | "till", end }
}

// This includes dates that can't be read, such as 3/4/2026, so that they're reported.
fn looks_like_date(words: Words, start: Int) -> Bool {
  at = after_end_of(words, start) else start
  word = words.at(at)
  dates.starts_at(words, at)
    or (word.bytes is ['0'..='9', ..] and word.bytes.count(byte => byte is '/' | '-' | '.') == 2)
}

pub fn after_end_of(words: Words, at: Int) -> Int? { words.after_any(at, ["the end of", "end of"]) }

// Reads the verb in "once March is over" or "when March arrives".
pub fn date_verb_at(words: Words, at: Int) -> (Edge, Int)? {
  if words.at(at) is "arrives" | "starts" | "begins" { return (:starts, at + 1) }
  (:is_over, try words.after_any(at, ["is over", "has passed", "passes", "has ended", "ends"]))
}

pub fn is_ticket_noun(word: Str) -> Bool {
  word is "ticket" | "tickets" | "issue" | "issues" | "bug" | "bugs"
}

// Reads "closes", "is fixed" or "have both been resolved".
pub fn after_closing_verb(words: Words, start: Int) -> Int? {
  var at = start
  while words.at(at) is "is" | "are" | "has" | "have" | "been" | "gets" | "get" | "both" | "all" {
    at += 1
  }

  words.after_any(at, [
    "close", "closes", "closed", "fixed", "resolved", "done", "merged", "land", "lands", "landed",
  ])
}

pub fn joiner(word: Str) -> Joiner? {
  match word {
    "and" | "&" | "&&" | "but" => :all
    "or" | "||" => :any
    else => none
  }
}

pub fn is_pause(word: Str) -> Bool { word is "," | ":" | "-" | "--" | "–" | "—" }
pub fn ends_sentence(word: Str) -> Bool { word is "" | "." | "!" | "?" | ";" }
pub fn ends_clause(word: Str) -> Bool { word == "," or ends_sentence(word) }

// Like `ends_sentence`, but not for the dot of a short form, as in "e.g." or "Mar. 2026".
pub fn ends_whole_sentence(words: Words, at: Int) -> Bool {
  if words.at(at) != "." { return ends_sentence(words.at(at)) }

  words.at(at - 1) is not ("e.g" | "i.e" | "etc" | "vs")
    and not (dates.starts_at(words, at - 1) and words.at(at + 1).bytes is ['0'..='9', ..])
}

// Whether a date or a ticket that ends here is whole, and isn't changed by the next word.
pub fn can_follow_operand(words: Words, at: Int) -> Bool {
  if words.is_closing_quote(at + 1) { return false }  // It's only quoted, as in "Ends in 2020."

  word = words.at(at)
  ends_sentence(word)
    or is_pause(word)
    or word is ")" | "]"
    or joiner(word) is not none
    or trigger_at(words, at) is not none
    or is_exception(word)
    or starts_remark(words, at)
    or words.starts_capitalized_line(at)
}

// Whether the text turns here from the condition to what should be done, or why.
pub fn starts_remark(words: Words, start: Int) -> Bool {
  if words.after_any(start, ["because", "since", "so", "see", "( see"]) is not none { return true }

  at = words.after_any(start, ["then", "please"]) else start
  word = words.at(at)
  next = words.at(at + 1)
  if word is "we" | "this" | "it" | "these" {
    // In "once #1 closes and we can drop IE", both have to be so.
    return next is "can" | "should" | "will" | "could" and joiner(words.at(at - 1)) is none
  }

  // Many of these verbs are also nouns, as in "after March 2026 and upgrade testing".
  actions.has(word)
    and not is_subject(words, at)
    and (is_pause(words.at(start - 1))
      or next is "the" | "this" | "these" | "it" | "them" | "me" | "a")
}

// Whether this word is all that comes before a clause's verb, as in "fix lands".
fn is_subject(words: Words, at: Int) -> Bool {
  end = after_closing_verb(words, at + 1)
    else words.after_any(at + 1, ["completes", "ends", "finishes", "passes", "ships", "works"])
    else return false
  ends_clause(words.at(end)) or joiner(words.at(end)) is not none
}

// Whether a reason, a reference or an owner's name starts here.
pub fn starts_reason(words: Words, at: Int) -> Bool {
  words.after_any(at, ["because", "since", "so that", "so we", "see", "cf", "owner :"]) is not none
    and words.after_any(at, ["see that", "see to"]) is none
}

// These can come before a remark, and add nothing to it.
pub fn is_filler(word: Str) -> Bool {
  is_quote(word) or word is "(" | ")" | "[" | "]" | "and" | "also" | "then" | "please"
}

// These can lead from one condition to the next, and add nothing to either.
pub fn is_connective(word: Str) -> Bool {
  is_filler(word) or is_pause(word) or word is "but" | "wait" | "keep" | "it" | "this"
}

// Whether these words plainly say what to do, or describe the code. Once a reminder has a task,
// "check" and the like are more often what has to be done before it.
pub fn starts_task(words: Words, start: Int, is_first: Bool) -> Bool {
  word = words.at(start)
  next = words.at(start + 1)
  if word is "we" | "this" | "it" | "these" {
    if next == "is" { return is_description(words, start + 2) }
    verb = words.at(start + 2)
    return next is "can" | "should" | "will" | "could" | "may"
      and (verb == "go"
        or (verb == "be" and is_description(words, start + 3))
        or is_action(words, start + 2, is_first))
  }

  is_action(words, start, is_first)
    and (starts_remark(words, start)
      or words.at(start - 1) is "then" | "please" | "also"
      or word is "remove" | "delete" | "drop" | "replace" | "use" | "switch")
}

fn is_action(words: Words, at: Int, is_first: Bool) -> Bool {
  word = words.at(at)
  actions.has(word)
    and not is_subject(words, at)
    and words.at(at + 1) is not ("not" | "nothing" | "is" | "are" | "has" | "of")
    and (is_first or word is not ("check" | "consider" | "do" | "get" | "make" | "review"))
}

const descriptions: List<Str> = [
  "a hack", "a workaround", "deleted", "dropped", "inlined", "removed", "replaced", "reverted",
  "simplified", "slow", "temporary", "ugly",
]

fn is_description(words: Words, at: Int) -> Bool { words.after_any(at, descriptions) is not none }

pub fn is_negation(word: Str) -> Bool {
  word is "not" | "no" | "never" | "neither" | "nor" | "none" | "nothing" | "nobody" | "cannot"
      | "dont"
    or word.ends_with("n't")
    or word.ends_with("n’t")
}

// These put a condition on the reminder, in a way that the program never understands.
pub fn is_exception(word: Str) -> Bool { word is "unless" | "except" | "whichever" }

// A clause that starts with one of these is a condition, in a form that the program can't read.
const provisos: List<Str> = [
  "absent", "barring", "conditional", "contingent", "had", "in case", "in the event",
  "on condition", "should a", "should it", "should the", "should they", "should we", "supposing",
  "were", "with", "without",
]

pub fn starts_proviso(words: Words, at: Int) -> Bool { words.after_any(at, provisos) is not none }

// Before another task, these say what has to be done first.
pub fn is_preparation(word: Str) -> Bool {
  word is "ask" | "check" | "consult" | "discuss" | "ensure" | "get" | "notify" | "obtain" | "talk"
    | "verify"
}

// These often add a condition, as in "Needs Bob's approval first".
const hedges: List<Str> = [
  "agree", "agrees", "allows", "approval", "approve", "approved", "approves", "before", "blessing",
  "blocked", "but", "confirm", "confirms", "consent", "depending", "depends", "first", "following",
  "given", "however", "ok", "okay", "only", "permission", "permitting", "ready", "sign", "sign-off",
  "signoff", "signs", "subject", "sure", "while", "yet",
]

const needs: List<Str> = [
  "has to", "have to", "keep", "must", "need", "needs", "require", "requires", "wait", "waiting",
]

pub fn is_hedge(word: Str) -> Bool { hedges.has(word) or needs.has(word) }
pub fn is_need(words: Words, at: Int) -> Bool { words.after_any(at, needs) is not none }

const keeping_phrases: List<Str> = [
  "keep", "keeping", "kept", "wait", "waiting", "hold off", "on hold", "leave", "needed", "retain",
  "stay", "stays",
]

// Whether these words say to keep something or to wait, if an "until" follows.
pub fn starts_keeping(words: Words, at: Int) -> Bool {
  if words.after_any(at, ["do not", "don't", "don’t", "never"]) is some(verb_at) {
    return words.at(verb_at) is "remove" | "delete" | "drop" | "touch" | "change"
  }

  words.after_any(at, keeping_phrases) is not none
}

const offsets: List<Str> = [
  "minute", "hour", "day", "night", "week", "weekend", "fortnight", "month", "quarter", "year",
  "monday", "tuesday", "wednesday", "thursday", "friday", "saturday", "sunday", "sprint", "release",
  "version", "deploy", "deployment", "rollout", "cycle", "time", "sometime", "while", "ages",
  "shortly", "long", "well",
]

// Whether this word shifts the condition after it, as in "two weeks after #42 closes".
pub fn is_offset(word: Str) -> Bool { offsets.has(word) or offsets.has(word.trim_suffix("s")) }

// Whether these words name a time that the program can't check, such as "next year" or "in v3".
pub fn starts_other_time(words: Words, at: Int) -> Bool {
  next = words.at(at + 1)
  word = words.at(at)
  match word {
    "upon" | "tomorrow" | "later" | "next" | "q1" | "q2" | "q3" | "q4" => true
    // Spring is a library.
    "spring" | "summer" | "autumn" | "winter" => not words.is_capitalized(at)
    "in" | "by" | "at" | "with" | "on" => is_offset(next)
      or next.bytes is ['v', '0'..='9', ..]
      or next.bytes is ['0'..='9', ..] and (next.has('.') or is_offset(words.at(at + 2)))
    else => word.starts_with("post-")
      or (word.bytes is ['0'..='9', ..] and word.count("/") == 2)
      or (word.bytes is ['2', '0', '0'..='9', '0'..='9'] and words.at(at - 1) is not ("to" | "the"))
  }
}

// Whether this word is a time or a part of one, and so isn't somebody's name.
pub fn is_vague_time(word: Str) -> Bool {
  is_vague_day(word) or word is "never" | "mid" | "late" | "end" | "post"
}

pub fn is_vague_day(word: Str) -> Bool {
  word is "later" | "tomorrow" | "someday" | "eventually"
    or (word != "day" and word.ends_with("day") and is_offset(word))
}

// Whether a date after this word tells what happened, as in "added in March 2020".
pub fn is_past_tense(word: Str) -> Bool {
  word is "was" | "were" | "added" | "written" | "created" | "introduced" | "broke" | "noted"
    | "released"
}

// Whether the ticket that's named here is only background, as in "see #42".
pub fn is_cited(words: Words, at: Int) -> Bool {
  previous = words.beside(at, -1)
  before = words.at(previous - 1)
  match words.at(previous) {
    "see" | "cf" | "per" => true
    ":" | "also" => before == "see"
    "for" | "in" => is_past_tense(before) or before is "workaround" | "hack"
    else => false
  }
}

// Whether this word only looks like a ticket, as UTF-8 does.
pub fn is_standard(word: Str) -> Bool {
  word.cut('-').0 is "aes" | "crc" | "ieee" | "iso" | "latin" | "rfc" | "sha" | "utf" | "x86"
}

// Whether a condition can start with this word, so that it isn't somebody's name.
pub fn is_keyword(word: Str) -> Bool {
  (waiting_phrases + date_phrases).any(phrase => phrase.cut(' ').0 == word)
    or is_ticket_noun(word)
    or is_exception(word)
    or is_hedge(word)
    or joiner(word) is not none
}
