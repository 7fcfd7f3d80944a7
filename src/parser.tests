import ./helpers { today }

fn read(text: Str) -> Text { whole_condition(parse(text, today())).describe() }

test "the spec's example has a date and a ticket" {
  expect read("remove this after March, once ticket 42 closes.")
    == `"after March" and ticket 42 closes`
  expect read("remove this after March 2026, once ticket 42 closes.")
    == "2026-04-01 arrives and ticket 42 closes"
}

test "the word before a date says which end of it counts" {
  expect read("drop it {each("in", "by", "before", "not before", "due:")} March 2026")
    == "2026-03-01 arrives"
  expect read("keep it {each("after", "until", "until after", "by the end of")} March 2026")
    == "2026-04-01 arrives"
  expect read("once March 2026 is over") == "2026-04-01 arrives"
  expect read("when March 2026 arrives") == "2026-03-01 arrives"
}

test "a ticket can be awaited in several ways" {
  text =
    each("after #42", "when issue 42 is fixed", "blocked on bug #42.", "If #42 has been closed")
  expect read(text) == "ticket 42 closes"
}

test "tickets can share a verb" {
  expect read("once tickets 1, 2 and 3 close")
    == "ticket 1 closes and ticket 2 closes and ticket 3 closes"
  expect read("once either #1, #2, or pay-3 is done")
    == "ticket 1 closes or ticket 2 closes or ticket PAY-3 closes"
  expect read("after ticket 1 and 2 March 2026") == "ticket 1 closes and 2026-03-03 arrives"
}

test "conditions combine" {
  either = "2027-01-01 arrives or ticket 1 closes"
  expect read("after 2026 or when #1 closes, whichever comes first") == either
  expect read("(after 2026). Or when #1 closes.") == either
  expect read("after 2026, but only if #1 closes") == "2027-01-01 arrives and ticket 1 closes"
  expect read("after 2026 or when #1 closes. Wait for #2.") == "({either}) and ticket 2 closes"
  expect read("after (2026 or #1) and #2") == "({either}) and ticket 2 closes"
  expect read("once #1 and #2 close, or after 2026")
    == "(ticket 1 closes and ticket 2 closes) or 2027-01-01 arrives"
}

test "what to do, and why, aren't part of the condition" {
  text = each(
    "Once #1 closes, remove the shim.",
    "once #1 closes we can drop this",
    "remove once #1 closes and use the new call",
    "remove once #1 closes, because the old API goes away",
    "remove once #1 closes (see the wiki)",
    "remove once #1 closes\nCompute the checksum",
  )
  expect read(text) == "ticket 1 closes"
}

test "words that aren't understood stay in the condition" {
  expect read("once #1 closes and QA agrees") == `ticket 1 closes and "QA agrees"`
  expect read("Once #1 closes, QA agrees, remove this") == `ticket 1 closes and "QA agrees"`
  expect read("when QA agrees, once #1 closes") == `"QA agrees" and ticket 1 closes`
  expect read("once #1 closes and upgrade testing ends")
    == `ticket 1 closes and "upgrade testing ends"`
  expect read("once #1 closes and") == `ticket 1 closes and "and"`
  expect read("once #1 closes in production") == `"#1 closes in production"`
  expect read("if #1 is not closed") == `"if #1 is not closed"`
  expect read("after 2000 retries") == `"2000 retries"`
  expect read("by 3/4/2026") == `"by 3/4/2026"`
}

test "a condition that could be grouped in two ways is unread" {
  text = each(
    "#1 closes and #2 closes or #3 closes",
    "#1 or #2 and #3 close",
    "2026 or #1 and #2",
    "#1 or its successor is deployed",
    "#1 closes or after 2026, whichever is later",
  )
  expect read("once {text}") == "\"{text}\""
}

test "text with no condition has none" {
  expect read(each("", "tidy up", "sort by name in place", "needs work, as #1 says")) == "none"
}

test "deep parentheses are unread" {
  nested = "{"(".repeat(5000)}#1{")".repeat(5000)}"
  expect read("after {nested}").starts_with(`"(((`)
}

test "an exception is unread" {
  expect read("after 2026 unless #1 closes") == `2027-01-01 arrives and "unless #1 closes"`
  expect read("once #1 closes, so long as QA agrees")
    == `ticket 1 closes and "so long as QA agrees"`
  expect read("once #1 closes and then QA agrees") == `ticket 1 closes and "then QA agrees"`
}

test "a clause that may add a condition is unread, before or after the condition" {
  doubt = each("Needs a nod from Bob", "Ticket 2 too", "PAY-2 is closed", "March at the earliest")
  expect read("Remove once #1 closes. {doubt}.") == "ticket 1 closes and \"{doubt}\""
  expect read("{doubt}, remove once #1 closes") == "ticket 1 closes and \"{doubt}\""
}

test "after a condition, a clause is unread unless it's known to be a remark" {
  doubt = each(
    "PAY-9 too",
    "Keep it for #57",
    "The client has to sign off too",
    "Legal gets a say",
    "We should hear from legal",
    "It will take some deploys",
    "Do not remove",
    "Check the contract",
    "Fix is outstanding",
    "Remove it - legal gets a say",
    "See the wiki and get a nod",
    "Delete it with PR 57",
    "See that legal is happy",
    "Use of it has ended",
    "Replace it as the client allows",
  )
  expect read("remove once #42 closes{each("; ", ". ", ".\n")}{doubt}.")
    == "ticket 42 closes and \"{doubt}\""
}

test "a remark doesn't hide what follows it" {
  rest = each(" (see the wiki) and QA is happy", "\nSee the wiki\nQA is happy", " so QA is happy")
  expect read("remove once #1 closes{rest}").ends_with(`QA is happy"`)
}

test "the words that lead to a condition may add to it" {
  lead = each(
    "keep it for #57",
    "remove with PAY-9",
    "remove with #57's fix",
    "needs a nod and then goes",
    "remove subject to a nod",
    "QA is happy and",
    "drop the flag added in v2 in 2 weeks",
  )
  expect read("{lead} once #1 closes") == "ticket 1 closes and \"{lead}\""
}

test "a task can be anything, and plain remarks can follow it" {
  text = each(
    "frobnicate the widget once #1 closes",
    "Legacy shim. Frobnicate it once #1 closes.",
    "Once #1 closes, check the output",
    "Once #1 closes, remove foo and bar. Also delete their tests.",
    "remove once #1 closes. This is a workaround. See: https://example.com/issues/2",
    "once #1 closes this can be removed",
  )
  expect read(text) == "ticket 1 closes"
  expect read("drop after 2026. Keep it until #1 closes.")
    == "2027-01-01 arrives and ticket 1 closes"
}

test "background isn't a condition" {
  text = each(
    "Needs to be removed once #1 closes",
    "Switch to UTF-8 once #1 closes. This may be slow.",
    "Workaround for ticket #2, drop once #1 closes. See #3.",
    "Drop the shim that was added for IE once #1 closes",
  )
  expect read(text) == "ticket 1 closes"
}

test "a date in the past tense, or with an offset, is unread" {
  text =
    each("added by Ann on 2020-01-01", "this broke after 2020", "drop two weeks after #1 closes")
  expect read(text) == "\"{text}\""
}

test "a condition that's negated is unread, but not until isn't negated" {
  expect read("after 2026. Not if #1 closes") == `2027-01-01 arrives and "Not if #1 closes"`
  expect read("after 2026. Not until #1 closes") == "2027-01-01 arrives and ticket 1 closes"
}

test "a delay makes the condition after it unread, whatever it counts" {
  delay = each(
    "90d",
    "3 deploys",
    "~2 canaries",
    "two audits",
    "a canary",
    "the Monday",
    "Foo 3 pushes",
    "T+90",
    "P90D",
    "shortly",
    "N audits",
  )
  text = "remove {delay} {each("after 2027-01-01", "after #42 closes", "only after #42", "from 2026-03")}"
  expect read(text) == "\"{text}\""
}

test "a length of time anywhere else is a doubt" {
  lead = each("remove in 90d", "remove +2w", "remove three deploys on")
  expect read("{lead}{each(",", "")} once #1 closes") == "ticket 1 closes and \"{lead}\""
}

test "a time in the task that can't be checked is a doubt" {
  lead = "remove {each("tomorrow", "later", "next spring", "in the summer", "in Q3", "on Monday", "3/4/2030", "2030", "post-launch", "and wait 3 audits")}"
  expect read("{lead} once #1 closes") == "ticket 1 closes and \"{lead}\""
}

test "a version or a new setting isn't a delay" {
  task = each("drop Python 2 support", "bump it to 2.0", "add a test", "remove the IE11 shims")
  expect read("{task} after #1 closes") == "ticket 1 closes"
  expect read("raise the timeout to 30 days once #1 closes") == "ticket 1 closes"
}

test "a lone number is a year only if it can't be an amount" {
  text = each(
    "raise the limit by 2000",
    "frobnicate by 2010",
    "drop the limit by 2010",
    "start at 2020",
    "give up after 2000",
    "fix it and scale by 2020",
  )
  expect read(text) == "\"{text}\""
  expect read(
    each("by 2026", "remove the shim by 2026", "raise the limit in 2026", "scale by 2026-01")
  ) == "2026-01-01 arrives"
  expect read("remove after 2000") == "2001-01-01 arrives"
}

test "dates that only describe things, from real comments, are never due" {
  expect read(each("URL valid as of January 2008", "as defined in 5280")) == "none"
  expect read("GCC 4.6, released in 2011") == `"released in 2011"`
  expect read("to be added in 2011") == "2011-01-01 arrives"
}

test "a release or a relative time before the condition is unread" {
  lead = each(
    "drop in v3",
    "drop with 2.0",
    "next major release",
    "30 days later",
    "in 2 weeks",
    "Not in 2026",
  )
  expect read("{lead}, once #1 closes").contains("\"{lead}\"")
  expect read("drop the flag added in v2 once #1 closes") == "ticket 1 closes"
}

test "a list of things to do can follow the condition" {
  expect read("when #1 closes:\n- remove the shim\n- bump the version") == "ticket 1 closes"
}

test "an or that comes after a remark leaves everything unread" {
  text = "drop after 2030, because it expires, or {each("once #1 closes", "sooner")}"
  expect read(text) == "\"{text}\""
}

const vocabulary: List<Str> = [
  "after", "once", "by", "unless", "and", "or", "(", ")", ",", ".", "#1", "ticket", "2", "closes",
  "March", "2026", "2026-03-01", "weeks", "needs", "was", "remove", "this", "whichever", "\nThe",
]

fn sentence(choices: [u8]) -> Text {
  choices.map(choice => vocabulary[Int(choice) % vocabulary.size]).join(" ")
}

test "any run of known words is parsed" (choices: List<u8>) {
  expect not read(sentence(choices)).is_empty()
}

test "whatever comes first, an unknown condition at the end is never dropped" (choices: List<u8>) {
  expect read("{sentence(choices)} once the moon is full").contains("the moon is full")
}

test "a number that may be a ticket's, or a count, isn't a year" {
  expect read("after tickets 42 and 2020") == "ticket 42 closes and ticket 2020 closes"
  expect read("once issues 2019, 2020 close") == "ticket 2019 closes and ticket 2020 closes"
  expect read("after ticket 42 and 2020") == `"ticket 42 and 2020"`
  expect read("blocked on 2019") == `"blocked on 2019"`
  expect read("retry after 2020") == `"retry after 2020"`
}

test "what's joined to a condition is part of it, even if it starts as a task does" {
  expect read("remove once #1 closes and we can drop IE") == `ticket 1 closes and "we can drop IE"`
  expect read("remove once #1 closes, fix lands") == `ticket 1 closes and "fix lands"`
}

test "an opening clause that comes before the task may be a condition" {
  opening = each("With a nod from legal", "Should the client go for it", "Get a nod from legal")
  expect read("{opening}, remove once #1 closes") == "ticket 1 closes and \"{opening}\""
}

test "what's so even after an event doesn't wait for it" {
  text = each("keep this even after #1 closes", "don't remove even if #1 closes")
  expect read(text) == "\"{text}\""
}

test "words that may start a condition can still start a task" {
  text = each(
    "get rid of this, once #1 closes",
    "should be gone once #1 closes",
    "once #1 closes, we can drop IE",
    "once #1 closes, remove this and we can drop IE",
    "once #1 closes, fix tests",
  )
  expect read(text) == "ticket 1 closes"
}
