# Notes

## Rules that must always hold
1. Text inside a string literal never becomes a reminder.
2. A reminder is due exactly when its whole condition is known to be true, counting my answers,
   wherever its lines wrap. A ticket that isn't listed, or a part that can't be read and isn't
   answered, never counts as true.
3. Each reminder is reported exactly once, with the comment's own wording, its exact file and the line
   that it starts on.
4. I'm told, even in a quiet run, of a file that can't be read, a bad option or input file, lost
   output, and unclosed text with a marker after the place where it opens.
5. Apart from those messages, a quiet run shows exactly the due reminders that the full report shows.
   With nothing due and no such message, it prints nothing, so it sends no mail.
6. An answer affects only the words that it quotes, in its place, and never overrides a known date or
   ticket state.
7. Replacing the `?` of a question with an answer always works.
8. My files are never changed.

## Other rules
- A date with no year is unknown, unless `--written-by DATE` says how old the comments are. It's
  then true once the first such date after DATE has come.
- A date in a label, as in `TODO(ann, 2026-03-01)`, is the day that it comes due, and not the day of
  writing. Any condition in the text has to hold as well.
- The number in `TODO(2026)` is a year. A ticket needs its #.
- Any other lone word in a label is an owner, unless it's a known time or ticket, or comes right
  before a `#42`. So `TODO(Dec)` and `TODO(postponed)` hold nothing back.
- A deadline's "and before" or "but before" may follow a comma, a dash or a full stop, or be in
  parentheses. It may follow an unknown condition too, whose words then leave it out.
- It isn't a deadline if the date can't be read, if unknown words or "or" and another date come right
  after it, or if its sentence or its condition's has "not", "no", "never", "-n't" or the like.
- A sentence beside the condition is an unknown part of it, unless it's a known kind of remark. So
  "Remove after 2026. Thanks!" is unclear.
- A task can be in any words, and still come due. So a date that's only part of the task can be
  taken for its condition, and a count in it can be missed.
- A finished sentence above a reminder doesn't bind it.
- A line above counts alone if it opens as a condition does, or leads on to the marker, as one that
  ends with a comma does. A condition that opens on any line there may wrap, and so may background.
- "Keep", "wait", "leave", "stay", "retain", "needed", "hold off" and "don't remove" or "don't touch"
  all say to keep or wait, if "until" or "till" comes later in that sentence. "Loops until" doesn't.
- Common languages have built-in delimiters, and those in `--languages FILE` come first.
- A reminder with no condition is unclear until it's answered. One with a part that's known to be
  false is waiting, even if an "and" joins that to something unknown.
- Conditions in separate clauses or sentences all have to hold, unless an "or" joins them.
- The opening clause, and the words that lead to the first condition, are the task. Any other clause
  counts as an unknown condition, unless it starts as a known action, reason or reference does.
- A ticket or a time that's named outside the condition counts as an unknown one. That doesn't apply
  to background, as in "see #3", "workaround for #3" or "added in v2", or to names such as UTF-8.
- A ticket, a time or a condition in quotes or emphasis is unknown. One word in backticks is code.
- "Keep it for the client" is an unknown condition, and so is one that follows "not" or "even", as
  in "not if #1 closes". "Not until" and "not before" are read as usual.
- So is "and we can…" right after a condition, a clause that starts as "with…", "in case…" or
  "should the…" does, and one such as "ask…" or "check…" that comes before the task.
- A condition is unclear as a whole if it mixes "and" with "or" and neither parentheses nor a shared
  verb groups them, or if an "or" joins it to words that can't be read.
- A count before "after", as in "90d after" or "3 deploys after", makes that condition unknown. A
  version, as in "Python 2 support", or a setting, as in "to 30", doesn't.
- A lone number after "by", "at", "from" or "on", or a round one such as 2000, is a year only if the
  task is known to take no amount, as "remove" is. Otherwise it's unknown. So is one that may be a
  count or a ticket, as in "retry after 2020", "blocked on 2019" or "after ticket 42 and 2020".
- In a label, a word right before a lone year isn't an owner, since it may narrow the year, as in
  `TODO(late 2027)`. Nor is a month beside one, a weekday, or a name run together with a ticket.
- In a label, the whole name before `#42` is no owner, as in `TODO(Ann Lee #42)`, even if a colon
  follows it. Nor is one before "issue", "ticket" or "bug" and a number, as in
  `TODO(upstream issue #42)` or `TODO(ann ticket 42)`.
- A ticket such as `issue57` counts as part of a longer word too, as in `bo/issue57`, and in a label
  with no brackets, as in `TODO issue57:`. `gh0st` and `@gh57` are owners. Tickets and dates after
  such an unknown one are unknown with it, as in `TODO(upstream #42, #57)`. Outside a label or a
  heading it names no ticket, so "remove with issue57 after 2026" comes due.
- A numeric date has to start with its year, which is 1970 or later. Quarters are the calendar's.
- A ticket is closed if its state is closed, done, fixed, resolved or merged. It's open if that's
  open, reopened, new, todo, in progress, in review or blocked. Any other state is unknown.
- In a comment, "is fixed", "is merged" and the like all mean that the ticket is closed.
- Ticket ids ignore case and a leading #, but `PAY-42` and `acme/shop#42` aren't ticket 42.
- The ticket file may have blank lines, and comments that start with "# ". Two different states for
  one ticket are an error.
- A marker in capitals counts at the start of a line or after punctuation, and after a word only
  before `:` or `(`. One in lower case counts only as a line's first word before `:` or `(`, or as
  `@todo` or `\todo`. Part of a name, such as docs/TODO.md, isn't one, nor is one that opens a
  quote.
- A line starts at most one reminder. Text before its marker is shown, and a condition that opens it
  counts. Anything else there that looks like a condition counts as an unknown one. So does a
  sentence that runs into the marker from the lines above, though those aren't part of the reminder.
- A wrapped heading starts below the nearest blank line, marker, line that ends with a colon, or
  finished sentence that a capital follows. A border may follow its colon, as in "== Later: ==".
- In a heading, background counts too, as in "Workaround for #57:". A heading is never read, so
  "When #42 closes:" stays unknown until it's answered. A reminder that states no condition is listed
  under its heading, and a heading that's the last line of a reminder is also read as part of that one.
- Each block comment is a comment of its own, so a heading's reach ends with its block.
- A row of dashes or a tag such as `@param` ends a reminder. A reminder beside code goes on in the
  next line only if that comment is aligned with it, or the sentence plainly runs on.
- The comment line below a reminder, even past a blank one, counts as an unknown condition if it may
  go on with the sentence, or opens as a condition does, or by saying to keep or wait until
  something. It isn't part of the reminder's wording.
- Wording is shown without delimiters, leading stars or indentation, but a mark that touches a word
  is kept, as in `//#57`. Control characters other than tab, and bytes that aren't UTF-8, are shown
  as U+FFFD.
- A reminder with several events is shown in full under the first, and referred to under the others.
- Docstrings and JSX text are strings, and so is all the code that's interpolated in a string. A
  comment in JSX's braces is a comment.
- In folders, .git, .hg and .svn are passed over. Links and files in no known language are skipped,
  and counted on standard error. Naming a file in no known language is an error.
- A file that has several names, through links or `..`, is reported under the first that's reached.
- A source file with a zero byte near its start, as UTF-16 has, counts as one that can't be read.
- The two ways to read a SQL file give the same reminders if each has the same lines, wording, owners
  and condition, and a true heading would do the same for it. A line beside an answered wording then
  counts if either way has it. If neither way closes everything, the warning is about the standard
  way. Postgres's `E'…'` has escapes either way.
- Any line of SQL code that starts with DELIMITER and another delimiter ends the reach of
  `DELIMITER $$`, even with a comment after it. A column inside a statement, as in
  `delimiter CHAR(1)` or `delimiter = ','`, doesn't.
- A string or a comment that never closes gets a warning, which doesn't change the exit code.
- After unclosed text, a marker is one that would start a reminder if its line, or what follows a
  comment's delimiter there, were a comment. So "the TODO list" leaves a quiet run silent. If neither
  way to read a SQL file closes everything, a marker after what either leaves open counts.
- An answer is `yes`, `no` or `remark` in lower case, or a date as YYYY-MM-DD. Nothing may follow the
  last quote. An answer that's repeated counts once, at its first line. Every bad line is named.
- A place may have spaces in it, and a folder may end with a slash. `./lib` and `.` aren't how the
  report spells a folder, so they match nothing, and `lib` doesn't hold `lib/../a.py`.
- In a place, U+FFFD stands for a double quote in a file's name, or a blank at either end of it.
  Names or words that differ only where U+FFFD is shown take the same answers.
- A part takes its answer even if other parts settle the reminder. An answer that always loses to a
  narrower one still matches, so it isn't named on standard error.
- A date with no year stops taking its answer once it has arrived whichever year was meant.
- A reminder whose every part is answered `remark` can then be answered by its whole wording.
- Below a true heading, a reminder with no condition is also held back by a line above or below it
  that would be unknown beside a date. Answering its whole wording with `remark` leaves just the
  heading and those lines.
- Once a whole wording has any answer, the lines beside it are unknown parts, in the words that they'd
  have beside a date. So a sentence that runs into the marker is one part, with any text before the
  marker, and a heading that only follows the reminder counts too. Until then, an answer to such a
  line matches nothing there. If the wording is a `remark`, those lines alone can make it due.
- A question spells its words as its group does. Two groups with the same words share one question in
  a file, since one answer settles both. A part that's answered as true counts as already true.
