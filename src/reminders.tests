import ./helpers { only_reminder_in, read, status_of, statuses_in }
import ./layouts { Layout }

test "a condition goes on in the next line" {
  expect read("TODO: drop after March\n// 2026, once ticket\n// 42 closes")
    == "|2026-04-01 arrives and ticket 42 closes"
}

test "bytes that aren't UTF-8 are kept" {
  comment = concat(["caf", [0xE9], ". TODO: once #1 closes"])
  reminder = only_reminder_in(concat(["\n// ", comment]))
  expect reminder.lines[0].text == comment and reminder.line_number() == 2
  expect reminder.condition.describe() == "ticket 1 closes"
}

test "an open ticket before the marker keeps a reminder waiting" {
  expect status_of("Once #57 closes, TODO: remove after 2026") == :waiting
}

test "a further clause, a delay or an amount makes a reminder unclear" {
  comment = each(
    "TODO: remove once #42 closes; PAY-9 too",
    "TODO: remove after 2026. Keep it for #57.",
    "TODO: remove 90d after 2027-01-01",
    "TODO: remove 3 deploys after #42 closes",
    "TODO: remove after 2026-03-01. The client has to sign off too.",
    "TODO: raise the limit by 2000",
  )
  expect status_of(comment) == :unclear
}

// These two are among the limits that README.md gives.
test "a date that only describes the task is taken for its condition" {
  expect status_of("TODO: fix orders placed after 2020-01-01") == :due
}

test "a finished sentence above a reminder doesn't keep it from being due" {
  expect status_of("Don't touch until #57 closes.\n// TODO: remove after 2026") == :due
}

// Each is due. The | comes before its first condition.
const due_comments: List<Str> = [
  "Slow . TODO: remove the shim | after March 2026 , once ticket 42 is closed .",
  "TODO( ann , #42 ): drop it | by the end of Q2 2026 and when issue 42 has been fixed",
  "TODO: | after ( 1 March 2026 and #42 ) ; wait till 2026-05-01 has passed",
  "TODO: | once both #42 and #42 close , but only if 2026 is over",
]

// Returns the comment with one more word, at each place from `first` on.
fn with_word(comment: Str, word: Str, first: Int) -> List<Text> {
  words = comment.words().filter(each_word => each_word != "|")
  var variants = List<Text>()
  for at in first..=words.size {
    variants.push((words[..at] + [word] + words[at..]).join(" "))
  }

  variants
}

test "wherever something that hasn't happened is named, a reminder isn't due" {
  comment = each(due_comments)
  expect status_of(comment.replace("| ", "")) == :due
  word = each("#57", "PAY-9", "ticket 57", "2030-01-01", "March 2030", "90d", "v3 unless")
  for variant in with_word(comment, word, 0) { expect status_of(variant) != :due }
}

test "an unknown word in a condition, or right after it, keeps a reminder from being due" {
  comment = each(due_comments)
  first = try comment.words().list().find("|")
  for variant in with_word(comment, each("not", "perhaps", "QA", "7x"), first + 1) {
    expect status_of(variant) != :due
  }
}

test "a ticket keeps its # right after a delimiter" {
  expect status_of("TODO: remove after\n//#2020") == :unclear
  expect status_of("\n//#57 too. TODO: remove after 2026") == :unclear
}

test "a line that only looks like the end of a reminder doesn't end it" {
  expect status_of("TODO: remove after 2026\n// @seema has to agree") == :unclear
  expect status_of("TODO: remove after 2026\n// &&\n// #57 closes") == :waiting
  expect status_of("TODO: remove after 2026. See f :)\n// Keep it for #57") == :unclear
}

// None is due, but each has a part that would be.
const early_comments: List<Str> = [
  "TODO: remove after 2026 and only once #57 closes",
  "TODO: remove once #42 closes in production",
  "TODO: remove after 2026 && #57 closes",
  "TODO: remove after 2026, as soon as @seema agrees",
  "TODO: remove after 2026 @author-team permitting",
  "TODO: remove after 2026 ( once #57 closes )",
  "TODO: remove after 2026. Only if #57 closes.",
  "TODO: remove after 2026; #57 too",
  "TODO(#42): remove in March 2030",
  "When #57 closes TODO: remove after 2026",
]

// Starts a new line at each space whose bit is set in `breaks`.
fn wrap(comment: Str, breaks: Int) -> Text {
  var text = "", bits = breaks
  for index, word in comment.words().list() {
    if index > 0 {
      text.add(if bits % 2 == 1 { "\n" } else { " " })
      bits /= 2
    }

    text.add(word)
  }

  text
}

test "however a comment is wrapped, that doesn't make it due" {
  (comment, layout) = (each(early_comments), each(Layout.all))
  for breaks in 0..2.pow(comment.count(" ")) {
    source = layout.comment_of(wrap(comment, breaks))
    expect (source, statuses_in(source)) is (_, [:waiting | :unclear])
  }
}

test "the stars that close a comment, or border it, aren't part of its condition" {
  source = each("/** TODO: remove after 2026 **/", "/*****\n * TODO: once #42 closes  *\n *****/")
  expect statuses_in(source) == [:due]
}

test "however a due comment is wrapped, it's still due" {
  comment =
    each("TODO(ann): remove after March 2026, once #42 closes", "Slow. XXX by 2026. See #3.")
  layout = each(Layout.all.filter(layout => layout != :unaligned))
  for breaks in 0..2.pow(comment.count(" ")) {
    source = layout.comment_of(wrap(comment, breaks))
    expect (source, statuses_in(source)) == (source, [:due])
  }
}

test "quotes don't hide a ticket or a condition" {
  comment = each(
    "TODO: remove with `PAY-9` after 2026",
    `TODO: "once legal nods" remove after 2026`,
    "TODO: remove—once legal nods—it all after 2026",
  )
  expect status_of(comment) == :unclear
}

test "a condition that's only quoted isn't read" {
  expect status_of("TODO: reword \"it ends after 2020{each("", ".", ",")}\"") == :unclear
}

test "quotes in a remark are still a remark" {
  comment = each(
    "TODO: remove this `if` after 2026",
    "TODO: remove the \"old\" *shim* after 2026. See `PAY-9`.",
    "TODO: don't use the users' old_next_if after\u{a0}2026",
  )
  expect status_of(comment) == :due
}

test "no marks around it hide something that hasn't happened" {
  (open, close) = each(
    ("`", "`"),
    ("\"", "\""),
    ("'", "'"),
    ("“", "”"),
    ("‘", "’"),
    ("*", "*"),
    ("**", "**"),
    ("_", "_"),
    ("<", ">"),
    ("\{", "}"),
    ("it—", "—it"),
    ("it…", "…"),
    ("it\u{a0}", "\u{a0}it"),
    ("(`", "`)."),
  )
  pending =
    each("#57", "PAY-9", "ticket 57", "2030-01-01", "May 2030", "once legal nods", "unless sold")
  for comment in due_comments {
    for variant in with_word(comment, "{open}{pending}{close}", 1) {
      expect (variant, status_of(variant)) is (_, :waiting | :unclear)
    }
  }
}

test "whatever its number, a ticket that isn't listed is never taken for a date" {
  number = each(1960..2110)
  for form in [
    "after tickets 42 and N",
    "after ticket 42 and N",
    "until issues 42, N",
    "after bugs N and 42",
    "once tickets 42 and N close",
    "after ticket N",
    "after #N",
    "blocked on N",
    "blocked by #42 and N",
    "depends on N",
    "pending N",
    "waiting for N",
    "once N",
    "when N",
  ] {
    comment = "TODO: remove {form.replace("N", "{number}")}"
    expect (comment, status_of(comment)) == (comment, :unclear)
  }
}

// None of these names a ticket or a time, or has a word that's listed as starting a condition.
test "a statement that's joined to a condition keeps a reminder from being due" {
  statement = each(
    "{each("we", "it", "this", "these")} {each("can", "could", "will", "should")} {each("use generics", "be removed", "go")}",
    "{each("fix", "merge", "update", "upgrade", "switch")} {each("lands", "ships", "done", "completes")}",
  )
  for condition in ["once #42 closes", "after 2026", "when #42 is fixed and 2026 is over"] {
    for joiner in [" and", ", and", " &&", ", but", "\n// and"] {
      expect status_of("TODO: remove {condition}{joiner} {statement}") == :unclear
      expect status_of("TODO: {condition}{joiner} {statement}, remove this") == :unclear
    }
  }
}

test "a proviso keeps a reminder from being due, wherever it stands" {
  proviso = each(
    "with a nod from legal",
    "without a veto",
    "barring a veto",
    "in case legal objects",
    "supposing legal nods",
    "should the client go for it",
    "were we to sell it",
    "on condition that legal nods",
    "ask legal",
    "get a nod",
    "verify that nobody calls it",
  )
  for form in ["P, T C", "P. T C", "P; C, T", "T, P, C", "T C, P", "T C. P.", "C, P, T"] {
    text = form.replace("T", "remove this").replace("C", "once #42 closes").replace("P", proviso)
    expect (text, status_of("TODO: {text}")) == (text, :unclear)
  }
}
