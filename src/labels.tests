// The owners, tickets and dates in the label after a marker.
import server/scenarios { CommandResult }
import ./commands { report_on, with_project }
import ./helpers { read, reminders_in, status_of }

test "an owner can be written in several ways" {
  comment = each("TODO(ann): x", "TODO[@ann] x", "TODO (ann): x", "TODO @ann: x", "TODO: @ann x")
  expect read(comment) == "ann|none"
  expect read("FIXME(Zoë Lee, jan, @a @b): x") == "Zoë Lee+jan+a+b|none"
  expect read("TODO: once #1 closes\n// Owner: {each("ann", "@ann.")}") == "ann|ticket 1 closes"
  expect read("TODO (maybe) drop @Override") == "|none"
}

test "a label can have a date or a ticket" {
  comment = each("TODO(ann, 2026-03-01)", "TODO(ann Mar 1, 2026): x", "TODO @ann 2026-03: x")
  expect read(comment) == "ann|2026-03-01 arrives"
  expect read(each("TODO(#42)", "TODO #42: x", "TODO[once issue 42 closes]")) == "|ticket 42 closes"
  expect read("TODO(Mar 2026, ann)") == "ann|2026-03-01 arrives"
}

test "both the label and the text have to hold" {
  expect read("TODO(pay-7): drop after 2026") == "|ticket PAY-7 closes and 2027-01-01 arrives"
  expect read("TODO(pay-7): needs a review") == `|ticket PAY-7 closes and "needs a review"`
}

test "a label doesn't settle how long something is kept for" {
  expect read("TODO(#42): keep for the client") == `|ticket 42 closes and "keep for the client"`
  expect read("TODO(#42): keep it until 2026") == "|ticket 42 closes and 2027-01-01 arrives"
}

test "what a label has besides owners is never dropped" {
  label = each("v2.0", "next release", "March", "2026-02-30", "#1 because #2", ";", "later")
  expect read("TODO({label}): once #9 closes") == "|\"{label}\" and ticket 9 closes"
}

test "any label is read" (label: Text, body: Text) {
  expect reminders_in("// TODO({label}){body}").size >= 1
}

test "part of a date, or a ticket, isn't taken for an owner" {
  expect read("TODO(Dec, 2027): x") == "|2027-12-01 arrives"
  expect read("TODO(ann, late 2027): x") == `ann|"late 2027"`
  label =
    each("summer 2027", "H2 2027", "mid January 2027", "2027, Dec", "ann;#57", "@ann#57", "Monday")
  expect status_of("TODO({label}): remove after 2026") != :due
}

test "a name can come before a whole date" {
  expect read("TODO({each("Jan 2026-03-01", "Jan, March 2026", "Jan March 2026")})")
    == "Jan|2026-03-01 arrives"
  expect read("TODO(ann/bo, cy 2026/3/1)") == "ann/bo+cy|2026-03-01 arrives"
  expect read(each("TODO(ann, 2026)", "TODO(@ann 2026)")) == "ann|2026-01-01 arrives"
}

test "however a label sets it beside an owner, what hasn't happened keeps a reminder from being due" {
  pending = each(
    "#57",
    "PAY-9",
    "ticket 57",
    "2027-06-01",
    "2027/6",
    "June 2027",
    "Jun 2027",
    "Jun, 2027",
    "2027, Jun",
    "1 Jun, 2027",
    "Q2 2027",
    "Q2, 2027",
    "H2 2027",
    "Fall 2027",
    "summer, 2027",
    "late 2027",
    "mid-2027",
    "end Jan 2027",
    "Friday",
    "90d",
  )
  owner = each("ann", "@ann", "Ann Lee")
  for between in [" ", ", ", ",", ";", "; ", ":", ": ", "/", " / ", "|", " - ", "="] {
    for label in [pending, "{owner}{between}{pending}", "{pending}{between}{owner}"] {
      expect (label, status_of("TODO({label}): remove after 2026")) is (_, :waiting | :unclear)
    }
  }
}

// Returns labels that have `part` among other things, which are all owners or have all happened.
fn labels_with(part: Str) -> List<Text> {
  forms = [
    "(P)", "[P]", " (P)", "(@cy P)", "(P @cy)", "(cy, P)", "(P, cy)", "(2020-01-01, P)", "(P, #42)",
  ]
  forms.map(form => "TODO{form.replace("P", part)}")
}

// Whether the reminder is unclear, and has no owner but cy.
fn is_unknown_label(label: Str) -> Bool {
  comment = "{label}: remove after 2026"
  status_of(comment) == :unclear and read(comment).cut('|').0 is "" | "cy"
}

test "our closed ticket says nothing about one that a label puts after a bare word" {
  word = each("upstream", "ann", "Ann Lee", "LLVM", "gh", "PR", "ann2", "Zoë", "acme/shop", "go:")
  for between in [" ", "\t", "\n// ", "\u{a0}"] {
    for label in labels_with("{word}{between}{each("#42", "#42 closes")}") {
      expect (label, is_unknown_label(label)) == (label, true)
    }
  }
}

test "our closed ticket says nothing about one whose noun a label puts after a bare word" {
  expect read("TODO(upstream issue #42): remove this") == `|"upstream issue #42"`
  word = each("upstream", "ann", "Ann Lee", "LLVM", "go:")
  for ticket in [
    "issue #42", "Bug #42 closes", "ticket 42", "issues #42 and #42", "issue\n// #42",
  ] {
    for label in labels_with("{word} {ticket}") {
      expect (label, is_unknown_label(label)) == (label, true)
    }
  }
}

test "a ticket that's joined to its number is unknown, however it's spelled and placed" {
  noun = each("issue", "ticket", "bug", "gh", "pr")
  for spelled in [noun.lower_ascii(), noun.upper_ascii(), noun[..1].upper_ascii() + noun[1..]] {
    for ticket in ["{spelled}42", "{spelled}_42", "{spelled}5", "{spelled}_2020"] {
      others = ["TODO P", "TODO @cy P", "TODO(cy P)", "TODO(bo/P)", "TODO(bo-P)", "TODO(P_fix)"]
      for label in labels_with(ticket) + others.map(form => form.replace("P", ticket)) {
        expect (label, is_unknown_label(label)) == (label, true)
      }
    }
  }
}

test "a label that names no other tracker keeps its owners and its ticket" {
  expect read(each("TODO(ann, #42)", "TODO(@ann #42)", "TODO(#42, ann)", "TODO(ann after #42)"))
    == "ann|ticket 42 closes"
  expect read(each("TODO(issue #42)", "TODO(Bug #42)")) == "|ticket 42 closes"
  expect read(each("TODO(ann, issue #42)", "TODO(@ann issue #42)")) == "ann|ticket 42 closes"
  expect read("TODO(ann issue PAY-7)") == "ann|ticket PAY-7 closes"
  expect read("TODO(bo @ann #42)") == "ann+bo|ticket 42 closes"
  owner = each("ann2", "hugh57", "gh0st", "pr", "priya_2", "debug1")
  expect read("TODO({owner}): after 2026") == "{owner}|2027-01-01 arrives"
}

test "a word before a ticket in a label may name another tracker" with scenarios {
  with_project(() => {
    source = """
      # TODO(upstream #42): remove this
      x = 1
      # TODO(ann, #42): remove this
      x = 2
      # TODO(@bob #42): remove this

      """
    stdout = """
      DUE (2)

        Ticket 42 is closed
          a.py:3 [ann]
            | TODO(ann, #42): remove this
          a.py:5 [bob]
            | TODO(@bob #42): remove this

      UNCLEAR (1)

        Can't check "upstream #42"
          a.py:1
            | TODO(upstream #42): remove this

      2 due, 0 waiting, 1 unclear as of 2027-01-09

      """
    expect report_on([("a.py", source)]) == CommandResult { stdout }
  })
}

test "a ticket that's written as one word in a label isn't an owner" with scenarios {
  with_project(() => {
    source = "# TODO(issue57): remove after 2026\nx = 1\n# TODO(ann2): remove after 2026\n"
    stdout = """
      DUE (1)

        2027-01-01 has arrived
          a.py:3 [ann2]
            | TODO(ann2): remove after 2026

      UNCLEAR (1)

        Can't check "issue57"
          a.py:1
            | TODO(issue57): remove after 2026
            read as: "issue57" and 2027-01-01 arrives

      1 due, 0 waiting, 1 unclear as of 2027-01-09

      """
    expect report_on([("a.py", source)]) == CommandResult { stdout }
  })
}
