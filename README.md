# reminders

Code collects comments such as "TODO: remove this after March, once ticket 42 closes", and nobody
notices when their time comes. This command finds those reminders and checks them against today's date
and a file of ticket states. It lists each one as due, waiting or unclear, grouped by the event that it
awaits. It never changes your files.

## Running it
Build it, and run it on the example from the top of this project:

    stet build -o tmp/reminders
    tmp/reminders example/app --tickets example/tickets.txt --today 2027-01-09

It prints this report:

    DUE (1)

      Ticket 42 is closed
        example/app/billing.py:3 [ann]
          | TODO(ann): remove this after March 2026,
          | once ticket 42 closes.
          read as: 2026-04-01 arrives and ticket 42 closes

      2026-04-01 has arrived
        example/app/billing.py:3 (shown above)

    WAITING (2)

      Until ticket 57 closes
        example/app/billing.py:6
          | FIXME: use Decimal once #57 is fixed
        example/app/cart.js:1 [bob]
          | TODO(bob): drop the polyfill when #57 closes
          | or after 2027-06-30, whichever comes first
          read as: ticket 57 closes or 2027-07-01 arrives

      Until 2027-07-01, in 173 days
        example/app/cart.js:1 (shown above)

    UNCLEAR (2)

      "after March" has no year, and may be as late as 2027-04-01
        example/app/billing.py:9
          | TODO: remove this after March, once ticket 42 closes.
          read as: "after March" and ticket 42 closes

      Can't check "the client signs off"
        example/app/cart.js:5
          | HACK: delete once the client signs off

    1 due, 2 waiting, 2 unclear as of 2027-01-09

A reminder is **due** when its whole condition is known to be true, and **waiting** when it's known to
be false. Otherwise it's **unclear**, as it is when it names an unlisted ticket, has words that the
program can't read, or states no condition.

For your own code, name any files or folders, and leave out `--today`. C, C++, C#, CSS, Go, Java,
JavaScript, Kotlin, Lua, Python, Rust, shell, SQL, TOML and TypeScript are built in.

| Option | What it does |
|-|-|
| `--tickets FILE` | Reads ticket states, one on each line, as in `42 closed` or `PAY-7,open`. |
| `--answers FILE` | Reads your answers to what the program can't check. |
| `--questions` | Prints lines to fill in for `--answers`, in place of the report. |
| `--quiet` | Prints only what's due, errors and what may hide a reminder. |
| `--today DATE` | Uses this date in place of the local one. |
| `--written-by DATE` | Says that no comment is newer than this date, so that "after March" can come due. |
| `--languages FILE` | Adds the delimiters of more languages, as [LANGUAGES.md](LANGUAGES.md) describes. |
| `--exclude PATTERN` | Skips what matches this gitignore pattern in a folder. You can repeat it. |

A second `--answers` or `--tickets` replaces the first. An `--exclude` pattern starts at the folder
that's searched, so in a search of `src`, write `vendor/a.py` and not `src/vendor/a.py`.

The exit code is 0 whatever is due. It's 1 if a source file couldn't be read, though the rest are still
reported. It's 2 for a bad option or input file, and 3 if the output was lost.

## Writing a reminder
A reminder starts at `TODO`, `FIXME`, `HACK`, `XXX` or `REMINDER`. It ends at a blank line, the next
reminder or the end of the comment.

| To say | Write |
|-|-|
| who owns it | `TODO(ann)`, `TODO @ann:`, `Owner: ann` |
| once a date is over | `after 2026-03-01`, `until March 2026`, `by the end of Q2 2026` |
| once a date starts | `on 1 March 2026`, `by 2026-03`, `not before 2027`, `TODO(2026-03-01)` |
| once a ticket closes | `once ticket 42 closes`, `when PAY-7 is fixed`, `TODO(#42)` |
| several of these | `after 2026, once #1 and #2 close`, `after (2026 or #1) and #2` |

Anything else in a condition, such as "and QA agrees", is an unknown part, which never counts as true
until you answer it. A heading such as "When #57 closes:", or a condition on the lines just above or
below the reminder, is an unknown part too. [NOTES.md](NOTES.md) has the finer rules.

## Answering what's unclear
You can settle an unknown part without editing the comment. Add `--questions` to the command above, and
it prints lines such as `? example/app/cart.js "the client signs off"`. Save those in a file, and
replace each `?` that you can answer, as [example/answers.txt](example/answers.txt) does. With
`--answers example/answers.txt` in place of `--questions`, the report has 2 due, 3 waiting, 0 unclear.

An answer is `yes`, `no`, a date from which the part is true, or `remark` if the words are no condition.

## A morning run
With `--quiet`, the report has only its due section and its last line, and is empty when nothing is due.
So this crontab line mails you only when there's something to do:

    0 7 * * * cd ~/shop && reminders src --tickets tickets.txt --answers answers.txt --quiet

A quiet run still prints errors, and warns of a string or a comment that never closes if a marker comes
after the place where that opens. Run it in full now and then to hear of skipped files, other unclosed
text and answers that match nothing.

## Limits
The program reads English by lists of words, so read a due reminder before you act on it.

**These can make a reminder due too early:**
- **A condition beside the reminder can be dropped.** Above it, that happens to a finished sentence, to
  text that a blank line follows, to another reminder's lines, and to a condition in mid-line, as in
  "Legacy shim, blocked on #57". Below it, that happens to "Not before #57 closes.", to a line that
  starts with a mark such as `<p>` or `1.`, and to any second paragraph.
- **A sentence can be cut short** by code between its lines, even JSX's braces, or by a word such as
  HACK that wraps to the start of a line.
- **A heading can be lost.** A border of `─`, `~` or `|` hides it, a heading indented under it replaces
  it, and it doesn't reach past code or into the next `/* … */`. A `yes` to it does reach past a plain
  title such as "Phase 2:".
- **A date can be missed or misread.** `06/2028`, `2028Q1` and "at Christmas" are ignored in a task,
  while "fix orders placed after 2020-01-01" is taken for a condition. "Late in 2027" is due on
  1 January. With `--written-by`, March gets no year from "March or April 2028", and `TODO(april)` is
  a date.
- **A label can be ignored.** `TODO-PAY-57:`, `TODO(postponed)` and a ticket's URL with a query hold
  nothing back.
- **"Don't remove before June 2026 or until #57 closes"** is due as soon as either is true.
- **An answer can settle too much.** "Once QA agrees and #57 closes" is one unknown part, so a `yes`
  covers the open ticket too. A `no` whose place isn't spelled as in the report loses to a wider `yes`.

**These can hide a reminder, or keep it from coming due:**
- **A stray quote can pair with a later one,** and hide the reminders between them. A quiet run warns
  only if a marker comes after the quote that's left open.
- **Some syntax defeats the delimiters,** so that a comment is missed or a string is taken for one.
  [LANGUAGES.md](LANGUAGES.md) lists it. Comments in `$$…$$` or in interpolated code are never read.
- **Other text can spoil a condition,** as `# noqa`, `</summary>`, a box's edge, ", owner: ann" or
  "Thanks!" does. The reminder is then unclear, so a quiet run never shows it.
- **Some dates are taken for tickets,** as `mid-2026` and `Q1/2026` are, and can't be answered.
- **Two markers on one line** make one reminder, which waits for both conditions.
- **A deadline never brings a reminder forward,** and nothing tells you when it passes.

An owner can be misread too. "Owner: Ann Lee" is shown as Ann.

## What's proved, and what's only tested
**The reading itself is only tested.** That covers where comments and strings begin and end, which lines
carry on a reminder or bear on it, what's a heading, what a comment's English means, the options and the
input files. Given that reading, these are proved whenever the program finishes:

- **No string becomes a reminder.** Each line of a reminder is in a comment, and overlaps no string.
- **A condition is due exactly when it's known to be true,** by the date, the tickets and your answers.
  Without answers, a waiting one is false however its unknown parts turn out. Telling waiting from
  unclear when that rests on answers is only tested.
- **No part of a condition is skipped.** After the label, no word that's recognized as a ticket, a time
  or the start of a condition is dropped as a remark, once any deadline is cut out. Nothing is cut from
  a text with no "and before" or "but before". Without answers, a reminder is due only if every part
  that was read holds. That just a deadline's words are cut is only tested.
- **An answer counts only for the words that it quotes,** and never changes the status of a stated
  condition that the date and the tickets settle. Comparing words and places, naming the answers that
  match nothing, and what `--questions` writes are only tested.
- **A heading holds a reminder back** until it's answered as true or as a remark. So do the lines that
  were found beside a reminder whose whole wording is answered. Picking the nearest heading is only
  tested.
- **The report keeps the wording and the place.** It has each of a reminder's lines, less white space
  and leading marks such as `*`, under its file's name and the number of its marker's line. Forming that
  name, replacing unprintable characters and counting lines that end with only a CR are only tested.
- **No reminder is lost.** A comment line with a marker in capitals and a colon starts exactly one,
  unless the marker ends a longer word or opens a quote, and the full report prints all that were found.
  Other markers, searching folders, and printing each just once in the right section are only tested.
- **A SQL file's backslashes aren't guessed at.** If just one way to read them closes everything, it's
  used. Otherwise the file is refused exactly when the two ways' reminders differ. Which files are read
  both ways, and comparing their reminders, are only tested.
- **A source file that's refused that way, or whose read fails, is recorded as a problem.** Printing
  the problems, the exit code, and paths that can't be opened are only tested.
- **A quiet report has every due reminder and no other,** and is empty exactly when nothing is due. Given
  valid input files and output that isn't lost, a quiet run prints a message exactly when it recorded a
  problem or found a marker after unclosed text. Finding that marker, what the messages say, and
  matching the full report's layout are only tested.
- **The program can only read files.**

The tests run the whole command on generated sources in every built-in language, and check generated
answers against a model of their rules. The scripts in test/ run the built program on real files and
large inputs. JSX and the SQL dialects haven't been tested on a real project. To run it all, use
`stet prove --thorough` and then `stet test --thorough --scripts`.
