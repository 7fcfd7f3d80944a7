# Notes

## Rules that must always hold
1. Text inside a string literal never becomes a reminder.
2. A reminder is due exactly when its whole condition is known to be true, counting my answers,
   wherever its lines wrap. A ticket that isn't listed, or a part that can't be read and isn't
   answered, never counts as true.
3. Each reminder is reported exactly once, with the comment's own wording, its exact file and the line
   that it starts on.
4. I'm told, even in a quiet run, of a file that can't be read, a bad option or input file, lost
   output, and unclosed text with a marker after the place where it opens.
5. Apart from those messages, a quiet run shows exactly the due reminders that the full report shows.
   With nothing due and no such message, it prints nothing, so it sends no mail.
6. An answer affects only the words that it quotes, in its place, and never overrides a known date or
   ticket state.
7. Replacing the `?` of a question with an answer always works.
8. My files are never changed.

## Other rules
README.md has the basics, and LANGUAGES.md has the rules for delimiters.

### Where a reminder starts and ends
- A marker in capitals counts at the start of a line or after punctuation, and after a word only
  before `:` or `(`. One in lower case counts only as a line's first word before `:` or `(`, or as
  `@todo` or `\todo`. Part of a name, such as docs/TODO.md, isn't one, nor is one that opens a quote.
- A row of dashes or a tag such as `@param` ends a reminder. A reminder beside code goes on in the
  next line only if that comment is aligned with it, or the sentence plainly runs on.
- Docstrings and JSX text are strings, and so is all the code that's interpolated in a string. A
  comment in JSX's braces is a comment.

### Labels
- A date in a label, as in `TODO(ann, 2026-03-01)`, is the day that it comes due, and not the day of
  writing. Any condition in the text has to hold as well.
- The number in `TODO(2026)` is a year. A ticket needs its #.
- A lone word in a label is an owner, unless it's a known time or ticket. So `TODO(Dec)` holds nothing
  back. A word right before a lone year isn't one, since it may narrow the year, as in
  `TODO(late 2027)`. Nor is a month beside a year, a weekday, or a name run together with a ticket.
- A bare name before a ticket's number may be another tracker's, even if a colon follows it. So
  `TODO(upstream #42)`, `TODO(Ann Lee #42)` and `TODO(ann ticket 42)`, or the same with "issue" or
  "bug", have an unknown condition and no owner. `TODO(ann, #42)`, `TODO(@ann #42)` and
  `TODO(issue #42)` name my own ticket.
- In a label, "issue", "ticket", "bug", "gh" or "pr" joined to a number is an unknown condition, as in
  `TODO(issue57)`, `TODO(GH_57)`, `TODO(bo/issue57)` or `TODO issue57:`. `gh0st` and `@gh57` are owners.
  Outside a label or a heading it names no ticket, so "remove with issue57 after 2026" comes due.
- Tickets and dates after an unknown one are unknown with it, as in `TODO(upstream #42, #57)`.

### Conditions
- The opening clause, and the words that lead to the first condition, are the task. It can be in any
  words, so a count in it can be missed. Any other clause or sentence is an unknown part, unless it
  starts as a known action, reason or reference does, such as "delete the tests", "because…" or "see #3".
- Conditions in separate clauses or sentences all have to hold, unless an "or" joins them. One that's
  known to be false makes the reminder wait, even if an "and" joins it to something unknown.
- A condition is unclear as a whole if it mixes "and" with "or" and neither parentheses nor a shared
  verb groups them, or if an "or" joins it to words that can't be read.
- A ticket or a time that's named outside the condition is an unknown part. That doesn't apply to
  background, as in "see #3", "workaround for #3" or "added in v2", or to names such as UTF-8.
- A ticket, a time or a condition in quotes or emphasis is unknown. One word in backticks is code.
- These are unknown too: "unless…", "keep it for the client", a condition after "not" or "even", "and we
  can…" right after a condition, a clause that starts as "with…", "in case…" or "should the…" does, and
  one such as "ask…" or "check…" before the task. "Not until" and "not before" are read as usual.
- A count before "after", as in "90d after" or "3 deploys after", makes that condition unknown. A
  version, as in "Python 2 support", or a setting, as in "to 30", doesn't.

### Dates and deadlines
- A numeric date has to start with its year, which is 1970 or later. Quarters are the calendar's.
- A date with no year is unknown. With `--written-by DATE`, it's true once the first such date after
  DATE has come.
- A lone number after "by", "at", "from" or "on", or a round one such as 2000, is a year only if the
  task is known to take no amount, as "remove" is. Otherwise it's unknown. So is one that may be a
  count or a ticket, as in "retry after 2020", "blocked on 2019" or "after ticket 42 and 2020".
- Right after another condition, known or not, "and before DATE" or "but before DATE" is a deadline. It
  may follow a comma, a dash or a full stop, or be in parentheses. It holds nothing back, and the
  reminder is reported as if it weren't there, apart from its wording. A heading, or a line above or
  below, is quoted with any deadline that it has.
- It isn't a deadline if the date can't be read, if unknown words or "or" and another date come right
  after it, or if its sentence or its condition's has "not", "no", "never", "-n't" or the like.
- Any other "before DATE" waits for that date, as in "remove before 2028" or "once #42 closes, remove
  this, but before 2028".

### Tickets
- A ticket is closed if its state is closed, done, fixed, resolved or merged. It's open if that's
  open, reopened, new, todo, in progress, in review or blocked. Any other state is unknown.
- In a comment, "is fixed", "is merged" and the like all mean that the ticket is closed.
- Ticket ids ignore case and a leading #, but `PAY-42` and `acme/shop#42` aren't ticket 42.
- The ticket file may have blank lines, and comments that start with "# ". Two different states for
  one ticket are an error.

### Headings
- A heading is comment text with no marker that ends with a colon and names a ticket, a time or a
  condition, even as background, as in "Workaround for #57:". "Cleanup:" isn't one. A border may follow
  its colon, as in "== Later: ==".
- A wrapped heading starts below the nearest blank line, marker, line that ends with a colon, or
  finished sentence that a capital follows.
- It holds every reminder below it, past blank comment lines too, up to the next heading or the end of
  the comment. Line comments on consecutive lines, with no code between them, are one comment.
- A heading is never read, so "When #42 closes:" stays unknown until it's answered. A reminder that
  states no condition is listed under its heading. A heading that's the last line of a reminder is also
  read as part of that one.

### The text beside a reminder
- Text before the marker is shown, and a condition that opens it counts. Anything else there that looks
  like a condition is an unknown part, together with any sentence that runs into it from above.
- Unfinished text right above a reminder is one unknown part, quoted whole, if any line of it opens as
  a condition does, leads on to the marker as one that ends with a comma does, or says to keep or wait
  until something. A condition there may wrap, and so may background such as "Workaround for #57",
  which holds nothing back.
- The comment line below a reminder, even past a blank one, is an unknown part if it may go on with the
  sentence, opens as a condition does, or opens by saying to keep or wait until something. That part
  runs on to where a reminder would end.
- Lines above or below aren't in the reminder's wording. As a part, they're joined by a space.
- "Keep", "wait", "leave", "stay", "retain", "needed", "hold off" and "don't remove" or "don't touch"
  all say to keep or wait, if "until" or "till" comes later in that sentence. "Loops until" doesn't.

### Answers
- A line has an answer in lower case or a date as YYYY-MM-DD, an optional place, and words that run
  from its first double quote to its last, which ends the line. Blank lines, and those that start with
  `?` or `#`, are ignored.
- Every malformed line is named, and so are two different answers for the same place and words. Either
  makes it a bad input file. An answer that's repeated counts once, at its first line.
- The words are a whole unknown part, as the report quotes it, ignoring case in A–Z. A date with no
  year stops taking its answer once it has arrived whichever year was meant.
- The place is a folder, a file, or a file and a reminder's starting line, spelled as in the report:
  `lib`, `lib/a.py` or `lib/a.py:9`. With none, the answer applies everywhere. The narrowest wins.
- A place may have spaces in it, and a folder may end with a slash. `./lib` and `.` match nothing, and
  `lib` doesn't hold `lib/../a.py`. In a place, U+FFFD stands for a double quote in a file's name, or a
  blank at either end of it. Names or words that differ only where U+FFFD is shown take the same answers.
- A part takes its answer even if other parts settle the reminder, and the report shows each that it
  takes. An answer that matches no unknown part is named on standard error, and doesn't change the
  exit code. One that always loses to a narrower one still matches.
- A `remark` drops its part. With nothing left, the reminder has "No date or condition".
- A reminder that states no condition, or whose every part is a `remark`, is answered by its whole
  wording, with its lines joined by a space.
- Once a whole wording has any answer, the lines beside it are unknown parts, in the words that they'd
  have beside a date, and a heading that only follows the reminder counts too. Until then, an answer to
  such a line matches nothing there. If the wording is a `remark`, those lines alone can make it due.
- Below a true heading, a reminder that states no condition is due. But if it, or a line beside it, has
  words that would be unknown beside a date, such as "remove in v2.0", it goes under "No date or
  condition" until its wording is answered. A `remark` to that leaves just the heading and those lines.

### Questions
- There's one for each "Can't check" or "has no year" group that's still open, once for each file in
  it, spelled as its group is. Two groups with the same words share one question in a file.
- Those about a reminder that has a part that's already true, even by an answer, come first.
- `--questions` with `--quiet` is a bad option.

### The report
- Wording is shown without delimiters, leading stars or indentation, but a mark that touches a word
  is kept, as in `//#57`. Control characters other than tab, and bytes that aren't UTF-8, are shown
  as U+FFFD.
- A reminder with several events is shown in full under the first, and referred to under the others.

### Files
- In folders, .git, .hg and .svn are passed over. Links and files in no known language are skipped,
  and counted on standard error. Naming a file in no known language is an error.
- A file that has several names, through links or `..`, is reported under the first that's reached.
- A source file with a zero byte near its start, as UTF-16 has, counts as one that can't be read.
- A string or a comment that never closes gets a warning on standard error, which doesn't change the
  exit code. A marker after it is one that would start a reminder if its line, or what follows a
  comment's delimiter there, were a comment. So "the TODO list" leaves a quiet run silent.
- The two ways to read a SQL file give the same reminders if each has the same lines, wording, owners
  and condition, and a true heading would do the same for it. A line beside an answered wording then
  counts if either way has it. Postgres's `E'…'` has escapes either way.
- If neither way closes everything, the warning is about the standard way, and a marker after what
  either leaves open counts.
- Any line of SQL code that starts with DELIMITER and another delimiter ends the reach of
  `DELIMITER $$`, even with a comment after it. A column inside a statement, as in
  `delimiter CHAR(1)` or `delimiter = ','`, doesn't.
