# reminders

Finds the reminders in source comments, checks their conditions against today's date and a file of
ticket states, and lists them as due, waiting or unclear, grouped by event.

    stet build -o tmp/reminders
    tmp/reminders example/app --tickets example/tickets.txt --today 2027-01-09

prints

    DUE (1)

      Ticket 42 is closed
        example/app/billing.py:3 [ann]
          | TODO(ann): remove this after March 2026,
          | once ticket 42 closes.
          read as: 2026-04-01 arrives and ticket 42 closes

      2026-04-01 has arrived
        example/app/billing.py:3 (shown above)

    WAITING (2)

      Until ticket 57 closes
        example/app/billing.py:6
          | FIXME: use Decimal once #57 is fixed
        example/app/cart.js:1 [bob]
          | TODO(bob): drop the polyfill when #57 closes
          | or after 2027-06-30, whichever comes first
          read as: ticket 57 closes or 2027-07-01 arrives

      Until 2027-07-01, in 173 days
        example/app/cart.js:1 (shown above)

    UNCLEAR (2)

      "after March" has no year, and may be as late as 2027-04-01
        example/app/billing.py:9
          | TODO: remove this after March, once ticket 42 closes.
          read as: "after March" and ticket 42 closes

      Can't check "the client signs off"
        example/app/cart.js:5
          | HACK: delete once the client signs off

    1 due, 2 waiting, 2 unclear as of 2027-01-09

| Option | |
|-|-|
| `--tickets FILE` | Ticket states, one on each line, as in `42 closed` or `PAY-7,open`. |
| `--answers FILE` | Your answers to what it can't check. See [Answers](#answers). |
| `--questions` | In place of the report, print lines to fill in for `--answers`. |
| `--quiet` | Print only what's due, errors and what may hide a reminder. See [A morning run](#a-morning-run). |
| `--today DATE` | Use this date in place of the local one. |
| `--written-by DATE` | No comment is newer than this. Without it, "after March" is unclear, since it has no year. Add `--written-by 2026-01-01` above, and that reminder is due. |
| `--languages FILE` | Delimiters for more languages, tried before the built-in ones. |
| `--exclude PATTERN` | In folders, skip what matches this gitignore pattern, such as `node_modules`. It can be repeated. |

It exits with 0 whatever is due, with 1 if a source file couldn't be read (the rest are reported),
with 2 for a bad option, ticket file, answer file or language file, and with 3 if the output was lost.

## A morning run
For a scheduler that mails you whatever a command prints, add `--quiet`. With the program on cron's
PATH, this crontab line runs it at seven each morning:

    0 7 * * * cd ~/shop && reminders src --tickets tickets.txt --answers answers.txt --quiet

On the example,

    tmp/reminders example/app --tickets example/tickets.txt --today 2027-01-09 --quiet

prints just the DUE section and the last line:

    DUE (1)

      Ticket 42 is closed
        example/app/billing.py:3 [ann]
          | TODO(ann): remove this after March 2026,
          | once ticket 42 closes.
          read as: 2026-04-01 arrives and ticket 42 closes

      2026-04-01 has arrived
        example/app/billing.py:3 (shown above)

    1 due, 2 waiting, 2 unclear as of 2027-01-09

With `--today 2026-03-31` nothing is due, so it prints nothing at all, and there's no mail.

It still warns of a string or a comment that never closes, on standard error, if a marker comes
anywhere after the place where that opens, since a reminder may be hidden. That doesn't change the exit
code. A stray quote that pairs with a later one can hide a reminder without this warning.

It leaves out the other notices: skipped files, answers that match nothing, and unclosed text with no
marker after it. Run it without `--quiet` now and then to see those. Errors are still printed, with
their usual exit codes. So a source file that can't be read is named even when nothing else is due,
until you mend it or `--exclude` it. `--quiet` with `--questions` is a bad option.

## Answers
To settle the unclear reminders above without editing them, first ask for the questions:

    tmp/reminders example/app --tickets example/tickets.txt --today 2027-01-09 --questions > tmp/answers.txt

That file now has a question for each "Can't check" or "has no year" group, once for each file in it.
Those about a reminder that has a part that's already true come first.

    # example/app/billing.py:9 TODO: remove this after March, once ticket 42 closes.
    ? example/app/billing.py "after March"

    # example/app/cart.js:5 HACK: delete once the client signs off
    ? example/app/cart.js "the client signs off"

Replace each `?` that you can answer, as [example/answers.txt](example/answers.txt) does:

    2026-04-01 example/app/billing.py "after March"
    no example/app/cart.js "the client signs off"

Then

    tmp/reminders example/app --tickets example/tickets.txt --today 2027-01-09 --answers example/answers.txt

prints, among the rest,

    DUE (2)

      Ticket 42 is closed
        …
        example/app/billing.py:9
          | TODO: remove this after March, once ticket 42 closes.
          read as: "after March" and ticket 42 closes
          answered: 2026-04-01 "after March"
    …
      Until "the client signs off"
        example/app/cart.js:5
          | HACK: delete once the client signs off
          answered: no "the client signs off"

    2 due, 3 waiting, 0 unclear as of 2027-01-09

With both options, it asks only what's still open. Add that to your answer file, for the next round.

A line has an answer, an optional place, and words that run from its first double quote to its last.
Blank lines, and those that start with `?` or `#`, are ignored.

| Answer | The part is |
|-|-|
| `yes` | true |
| `no` | false |
| a date, as in `2027-04-01` | true from that day on |
| `remark` | dropped from the condition. With nothing left, the reminder has "No date or condition". |

- **The words** are a whole unknown part, as the report quotes it, ignoring case in A–Z. To answer a
  reminder that states no condition, quote its whole wording, with its lines joined by a space.
  A known date or a ticket can't be answered.
- **A whole wording** settles only those words. Once it has any answer, a comment line above or below
  that would be unknown beside a date is an unknown part too. So with "Once #57 closes," on the line
  above, a `yes` to "TODO: remove this" moves it under `Can't check "Once #57 closes,"`, which the next
  round of questions asks about.
- **The place** is a folder, a file, or a file and a reminder's starting line, spelled as in the report:
  `lib`, `lib/a.py` or `lib/a.py:9`. With none, the answer applies everywhere. The narrowest wins.
- **A heading** can be answered. Once it's true, a reminder below it that states no condition is due.
  But one with words that would be unknown beside a date, such as "remove in v2.0", goes under
  "No date or condition" until it's answered itself.

An answer that matches no unknown part is named on standard error, and doesn't change the exit code.
A malformed line, or two different answers for the same place and words, gives 2 and no report.

## Reminders
A reminder starts at `TODO`, `FIXME`, `HACK`, `XXX` or `REMINDER`. It ends at a blank line, the next
reminder or the end of the comment.

| To say | Write |
|-|-|
| an owner | `TODO(ann)`, `TODO @ann:`, `Owner: ann` |
| once a date is over | `after 2026-03-01`, `until March 2026`, `by the end of Q2 2026` |
| once a date starts | `on 1 March 2026`, `by 2026-03`, `not before 2027`, `TODO(2026-03-01)` |
| once a ticket closes | `once ticket 42 closes`, `when PAY-7 is fixed`, `TODO(#42)` |
| several of these | `after 2026, once #1 and #2 close`, `after (2026 or #1) and #2` |

Anything else in a condition, such as "and QA agrees", "unless…" or "90d after", keeps the reminder
from being due until you answer it. So does any further clause, such as "The client has to sign off
too", unless it starts as a known remark does: "delete the tests", "because…" or "see #3".

Right after another condition, "and before DATE" or "but before DATE" is a deadline, and holds nothing
back. The reminder is reported as if those words weren't there, apart from its wording. So this is due as
soon as ticket 42 closes. Until then it waits, and nothing tells you when the deadline passes.

    # TODO: remove once #42 closes, but before 2027-06-01

Every other "before DATE" waits for that date, as in "remove before 2028" or "once #42 closes, remove
this, but before 2028". So does one in a sentence with a negation, such as "not before" or "don't". A
heading, or a line above or below, is quoted with any deadline that it has.

In a label, a bare word before a ticket's number may name another tracker, so `TODO(upstream #42)`,
`TODO(upstream issue #42)` and `TODO(ann #42)` have an unknown condition and no owner. For your own
ticket, write `TODO(ann, #42)`, `TODO(@ann #42)` or `TODO(issue #42)`. "issue", "ticket", "bug", "gh"
or "pr" joined to a number, as in `TODO(issue57)` or `TODO(GH_57)`, is an unknown condition too.

A heading, such as "When #57 closes:", is comment text with no marker that ends with a colon and
names a ticket, a time or a condition. "Cleanup:" isn't one. It counts as an unknown condition of
every reminder below it, up to the next heading or the end of the comment, past blank comment lines
too. Line comments on consecutive lines, with no code between them, are one comment.

Unfinished text right above a reminder is an unknown part if any of its lines would count alone, as
"Blocked on #57" does, or says to keep or wait until something. It's quoted whole, so this is under
`Can't check "Legacy shim for IE Blocked on #57"`:

    # Legacy shim for IE
    # Blocked on #57
    # TODO: remove after 2026

A finished sentence, background such as "Workaround for #57", and another reminder's lines hold
nothing back.

When a line below a reminder counts, its part runs on to where a reminder would end, with the lines
joined by a space. So this is under `Can't check "Once QA agrees and #57 closes."`, and an answer to
just "Once QA agrees" matches nothing:

    # TODO: remove after 2026
    #
    # Once QA agrees
    # and #57 closes.

Read a due reminder before you act on it, since these can come due too early:
- **A task in any words.** There, and inside a remark, a condition is noticed only by lists of
  words, and a date that only describes the task is taken for its condition. This is due:

      # TODO: fix orders placed after 2020-01-01

- **A finished sentence above a reminder.** It doesn't bind the reminder, so this is due in 2027
  even if ticket 57 is open. End the first line with a colon, and it's a heading.

      # Don't touch until #57 closes.
      # TODO: remove after 2026

- **A condition in the middle of a line above.** "Legacy shim, blocked on #57" holds nothing back,
  since it doesn't open with its condition, end with a comma, or say to keep or wait until something.
- **A second paragraph below.** Only the first can count, so your `yes` to it settles all that's below.

## Languages
C, C++, C#, CSS, Go, Java, JavaScript, Kotlin, Lua, Python, Rust, shell, SQL, TOML and
TypeScript are built in. [LANGUAGES.md](LANGUAGES.md) says how to add more.

## What's proved, and what's tested
The proofs start from what the program has read, and **the reading itself is only tested**:
- where comments and strings begin and end
- which lines carry a reminder on, which lines above or below it bear on it, and what's a heading
- what a comment's English means: its dates, deadlines, tickets, owners, conditions and remarks
- the options, the ticket file and the answer file

So a reminder that's misread can still come due too early, or be missed. [REVIEWS.md](REVIEWS.md) has
known cases. Given that reading, these are proved whenever the program finishes:

| Rule | What's proved | What else is only tested |
|-|-|-|
| No string becomes a reminder | Each line of a reminder is inside a comment, and overlaps no string. | |
| Due only when known, and always then | A condition is due exactly when today's date and the ticket states show it to be true. However its unknown parts turn out, a due one is true and a waiting one is false. | |
| No part of a condition is skipped | After the label, a word that's recognized as a ticket, a time or the start of a condition is never dropped as a remark. That's of the words left once any deadline is cut out, and nothing is cut from a text with no "and before" or "but before". Without answers, a reminder is due only if every part that was read holds, including those from its label and the lines beside it. | That a part means all that its words say, and that just a deadline's words are left out. |
| Answers count | With answers, a reminder is due exactly when the date, the tickets and its answers show it to be true. Parts that are answered `remark` are left out. | Telling waiting from unclear when that rests on answers, the "answered" lines, naming unmatched answers, and what `--questions` writes. |
| An answer counts only where it should | An answer applies only to an unknown part with the same words, or to the whole wording of a reminder with no condition left. It never changes the status of a stated condition that the date and the tickets settle. | Comparing the words, which places a reminder is in, and which of those is narrowest. |
| A whole wording settles only itself | A reminder whose wording is answered isn't due until the lines that were found beside it are answered too, as true or as remarks. Below a reminder, only one paragraph is ever found. | |
| A heading holds | A reminder below a heading isn't due until its heading is answered as true, or as a remark. It has just one: a later heading replaces an earlier one, even if it's indented under it. | That its heading is the nearest one above it. |
| A SQL file's backslashes aren't guessed at | The file is read with and without backslash escapes. If just one way leaves nothing unclosed, that way's reminders are used. Otherwise the file is refused exactly when the two ways' reminders differ. | Which files are read both ways, what counts as the same reminders, and keeping both ways' lines beside a reminder. |
| The wording is kept | A reminder's entry has each of its lines, in order, as the source has them. Only white space, and marks such as `*` or `#` at the start of a line, are left off. | Replacing what isn't safe to print. |
| The place is exact | An entry starts with its file's name, and the number of the line that its marker is on. | Forming that name from the path, and counting lines that end with only a CR. |
| None is lost or repeated | A comment line with a marker in capitals and a colon, such as `TODO:`, starts exactly one reminder, unless the marker ends a longer word or opens a quote. A second marker on that line starts none. The full report prints every reminder that was found. | Other forms of marker, searching folders, reading a file with several names once, and printing each reminder just once and in the right section. |
| An unreadable file is named | A source file whose read fails, or that's refused for its backslashes, is recorded as a problem. | Printing the problems, the exit code, and paths or folders that can't be opened. |
| A quiet run has just what's due | A quiet report has each due reminder in full, and no other. It's empty exactly when nothing is due. | That its headings, order and last line match the full report's, and refusing `--questions`. |
| A quiet run says what it may have missed | Given valid options and input files, and output that isn't lost, it prints a message exactly when it recorded a problem with a source, or found a marker after unclosed text. | Finding that marker, and what the message says. |
| Files aren't changed | The program can only read files. | |

The tests include generated source files in every built-in language, whose reminders are known. Those
run the whole command, with varied dates, owners, comment layouts and line ends. Others wrap a comment
at every place, and hide what hasn't happened in its label, in quotes and in provisos. Others write
SQL strings both ways and scripts with DELIMITER lines, draw comments of headings and reminders, wrap
the conditions above and below a reminder, add deadlines to every kind of condition, and leave text
unclosed above every form of marker. Generated answers are checked against a model of their rules,
with each quiet run compared to its full report, and questions about any file name and words are
answered and read back. The scripts in test/ run the built program on real files, links and large
inputs. JSX and the SQL dialects are tested only on written and generated cases, and not on a real
project.
