// Reads the label that may follow a marker, as in "TODO(ann, 2026-03-01):" or "TODO @ann #42:".
import ./dates
import ./phrases
import ./remarks
import ./tickets
import ./words { Words }

// `condition` is what the label has besides owners, and `body` is the text after it.
pub data Label { owners: List<Text>, condition: Text, body: Text }

// `text` is all of a reminder that follows its marker.
pub fn parse(text: Str) -> Label {
  (label, after_label) = cut_bracketed(text) else cut_before_colon(text) else ("", text)
  body = after_label.trim_start().trim_prefix(":")
  var owners = List<Text>(), others = List<Text>()
  items = label.split(',').list()
  for at, item in items {
    if has_month_of_year(items, at) {
      others.push(item.trim())
      continue
    }

    (names, rest) = cut_owners(item.words().list())
    owners.append(names)
    if not rest.is_empty() { others.push(rest) }
  }

  body_words = body.words().list()
  for word in body_words { owners.push(handle(word) else break) }
  if named_owner(body_words) is some(owner) { owners.push_unique(owner) }

  Label { owners, condition: others.join(", "), body }
}

fn cut_bracketed(text: Str) -> (Str, Str)? {
  start = text.trim_start()
  open = try start.get(0)
  if open is not ('(' | '[') { return none }
  (label, some(body)) = start[1..].cut(if open == '(' { ')' } else { ']' }) else return none

  // In "TODO (maybe) drop this", the parentheses are part of the sentence.
  is_prose = open == '(' and start.size < text.size and not body.starts_with(":")
  if is_prose or label.has(open) { none } else { (label, body) }
}

// With no brackets, a label has only handles, tickets and dates.
fn cut_before_colon(text: Str) -> (Str, Str)? {
  (label, some(body)) = text.cut(':') else return none
  is_label = label.words().all(word => {
    word.starts_with("@")
      or word[0].is_digit()
      or tickets.parse_id(word) is not none
      or tickets.has_joined_number(word)
  })

  if is_label { (label, body) } else { none }
}

// Returns "ann" for "@ann" or "@ann:".
fn handle(word: Str) -> Text? {
  name = (try word.strip_prefix("@")).trim_chars(ascii_set(",:."))
  if name.is_empty() { none } else { name }
}

// Reads "Owner: ann".
fn named_owner(words: [Str]) -> Text? {
  at = try words.find_where(word => word.equals_no_case_ascii("owner:"))
  handle("@{(try words.get(at + 1)).trim_prefix("@")}")
}

// "Dec" can be a name, but not in "Dec, 2027".
fn has_month_of_year(items: [Str], at: Int) -> Bool {
  (before, words, after) =
    (parts_of(items.get(at - 1) else ""), parts_of(items[at]), parts_of(items.get(at + 1) else ""))

  (dates.is_year(before.at(before.count() - 1)) and dates.starts_at(words, 0))
    or (dates.starts_at(words, words.count() - 1) and dates.is_year(after.at(0)))
}

// Splits "ann 2026-03-01" into its owners and the rest.
fn cut_owners(item: [Str]) -> (List<Text>, Text) {
  if hides_mention(item) { return ([], item.join(" ")) }

  var owners = item.filter_map(handle)
  others = item.filter(word => handle(word) is none)
  var count = 0
  while count < others.size and starts_with_name(others[count..]) { count += 1 }

  // "Ann Lee" is a name, but "next release" isn't. Any word may narrow a year, as in "H2 2027".
  if count == 0
      or (count > 1 and others[..count].any(word => word[0] is 'a'..='z'))
      or dates.is_year(Words(others.get(count) else "").at(0))
      or may_name_tracker(item, others[count - 1]) {
    return (owners, others.join(" "))
  }

  owners.push(others[..count].join(" "))
  (owners, others[count..].join(" "))
}

// Whether a ticket's number comes after this word, as in "upstream #42" or "upstream issue 42".
fn may_name_tracker(item: [Str], word: Str) -> Bool {
  for at in 1..item.size {
    if item[at - 1] == word and starts_with_ticket_number(item[at..]) { return true }
  }

  false
}

fn starts_with_ticket_number(item: [Str]) -> Bool {
  if item is [noun, number, ..] and phrases.is_ticket_noun(noun.lower_ascii()) {
    number.trim_prefix("#").bytes is ['0'..='9', ..]
  } else {
    item[0].bytes is ['#', '0'..='9', ..]
  }
}

fn starts_with_name(item: [Str]) -> Bool {
  word = item[0]
  words = Words(item.first_items(2).join(" "))  // "Jan" is a name, but not in "Jan 2026".
  lower = words.at(0)
  (word[0].is_letter() or word[0] >= 128)
    and lower.bytes is not ['v' | 'q', '0'..='9', ..]  // a version or a quarter
    and tickets.parse_id(lower) is none
    and not dates.surely_starts_at(words, 0)
    and not phrases.is_keyword(lower)
    and not has_mention(Words(word))
}

fn has_mention(words: Words) -> Bool {
  for at in 0..words.count() {
    word = words.at(at)
    if remarks.is_mention(words, at)
        or phrases.is_vague_time(word)
        or tickets.has_joined_number(word) {
      return true
    }
  }

  false
}

const separators = ascii_set(";:/|=#")

fn parts_of(text: Str) -> Words { Words(text.split_in(separators).join(" ")) }

// Whether a ticket or a time may be run together with a name, as in "ann;#57" or "@ann/Jun 2027".
fn hides_mention(item: [Str]) -> Bool {
  compounds = item.filter(word => {
    word.trim_chars(separators).find_in(separators) is not none
      and not word[0].is_digit()
      and tickets.parse_id(Words(word).at(0)) is none
  })

  compounds.any(word => word.has('#'))
    or (not compounds.is_empty() and has_mention(parts_of(item.join(" "))))
}
