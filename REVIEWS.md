# Reviews

## 2027-01-09, at b6e496d
I tried about 250 written comments: dates, labels, wrapped lines, headings and the lines beside a
reminder, with and without answers. I also tried quiet runs, piping `--questions` into `--answers`,
links, odd file names, byte order marks, time zones, a full disk, and 27 large or repetitive files
(each under 2 s). Python's library, the C headers and Go's sources gave no warning and nothing
falsely due. With a `TODO:` put after every `#` in 11,654 Python files, it found exactly the 269,996
comments that Python's tokenizer does.

Each case below ran with `--today 2027-01-09` and a ticket file of `42 closed` and `57 open`. The
source is a.py unless it says otherwise. Each exits with 0 and gives no warning. Rules are numbered
as in NOTES.md.

### Bugs, worst first
**1. Only the first line of a condition below a reminder counts, so a true answer makes it due.**

    # TODO: remove after 2026
    #
    # Once QA agrees
    # and #57 closes.

`--questions` asks only `? a.py "Once QA agrees"`. Answer that with `yes`.
- Right: not due. Ticket 57 is open, and an answer affects only the words that it quotes (rules 2
  and 7).
- Did: DUE, `read as: 2027-01-01 arrives and "Once QA agrees"`. Neither the question nor the report
  shows #57. It's the same for "TODO: remove this" with its wording answered too.

**2. "Once #57 closes," doesn't hold back the reminder below it if another reminder is right above.**

    # FIXME: slow.
    # Once #57 closes,
    # TODO: remove this

with the answer `yes "TODO: remove this"`.
- Right: line 3 isn't due. These two lines are the last ticket's own example, and NOTES.md says that
  a sentence that runs into a marker is an unknown part. Without line 1, it's unclear, as it should be.
- Did: line 3 is DUE, and line 1 waits for ticket 57. It needs no answers: with "TODO: rename this
  after 2026." on line 1 and "TODO: remove this after 2026" on line 3, the wrong one of the two is due.

**3. A marker's word that wraps to the start of a line cuts the condition short.**

    # TODO: after 2026, remove the
    # HACK below once #57 closes

- Right: line 1 isn't due (rule 2). It stops in the middle of a sentence that waits for ticket 57.
  Wrapped after "HACK", the same words are one reminder, which waits.
- Did: "TODO: after 2026, remove the" is DUE, and line 2 is a second reminder that waits. The same
  happens to "TODO: once #42 closes, delete this and the" above "FIXME in cart.js, but not until #57
  closes."

**4. MySQL's `DELIMITER $$` hides reminders.** In a.sql:

    DELIMITER $$
    CREATE PROCEDURE p()
    BEGIN
      -- TODO: remove after 2026
      SELECT 1;
    END$$
    DELIMITER ;

- Right: line 4 is due, or I'm told that the file can't be read (rules 3 and 5). This is a usual way
  to write a MySQL procedure. README.md says that a .sql file is tried as MySQL too, and its list of
  what delimiters can't settle doesn't have this.
- Did: `0 due, 0 waiting, 0 unclear`. It's found with `--languages example/mysql.json`.

**5. A condition right above a reminder is dropped if the line above that has no full stop.**

    # Legacy shim for IE
    # Blocked on #57
    # TODO: remove this after 2026

- Right: not due (rule 2). Line 2 isn't a finished sentence, which is the only exception that
  README.md gives. Without line 1, or with a full stop after "IE", it's unclear.
- Did: DUE. So is the same with "Once #57 closes" on line 2, or with "Keep until #57 closes" as the
  only line above.

**6. "Not before #57 closes." below a reminder is dropped.**

    # TODO: remove after 2026
    #
    # Not before #57 closes.

- Right: not due. NOTES.md says that a line below counts, even past a blank one, if it opens as a
  condition does. "Not before 2028.", "Not until #57 closes." and "Wait for #57." all count there.
- Did: DUE. So is the same with "Wait until #57 closes." or "Keep until #57 closes."

**7. With `--written-by`, a year that two months share is given only to the second.**
`# TODO: remove in March or April 2028`, with `--written-by 2026-01-01`.
- Right: waiting or unclear. Both months are in 2028 (rule 2).
- Did: DUE, under `"March" has arrived, whichever year was meant`. So are "by June or July 2027" and
  "after March 1 or March 15, 2028".

**8. A date written as month/year is ignored.** `# TODO: remove in 06/2028, once #42 closes`
- Right: not due. NOTES.md says that a time outside the condition is an unknown part.
- Did: DUE, under "Ticket 42 is closed". So is "TODO: remove 01.06.2028 once #42 closes".

### For the owner to decide
README.md or NOTES.md allows each of these. I saw them all, and each could hurt.

Due too early:
- **A heading inside another replaces it.** Put "When #57 closes:", "If QA agrees:" and "TODO: remove
  this" on three lines, each indented further. Only the second is asked about, and a `yes` makes the
  reminder due. #57 is shown nowhere.
- **A `no` whose place is spelled another way loses to a wider `yes`.** With `no ./src/lib "QA agrees"`
  and `yes "QA agrees"`, a run on `./src` lists src/lib/a.py as due. So does `no src/lib …` when the
  run is given an absolute path, as a scheduler may be. `--quiet` hides the notice that would say so.
- **A finished sentence above.** "Don't touch until #57 closes." doesn't hold back the reminder below
  it. Nor does "Once #57 closes...", or "Once #57 closes," with a blank comment line after it.
- **Words that aren't on its lists.** These are due: "TODO: fix orders placed after 2020-01-01",
  "TODO: once #42 closes, remove at Christmas", "TODO: remove with issue57 after 2026", and "remove
  after 2026" with the label `(postponed)`, `(Dec)`, `(FY28)` or `(@2028-01-01)`.

Missed, or mailed:
- **`--quiet` prints nothing for a reminder that an unclosed string hides** (open in NOTES.md), or for
  one such as "TODO: remove after 2026. Thanks!", which is unclear though its date has passed.
- **Comments inside `$$…$$` or interpolated code are never read.** That's the whole body of a Postgres
  function, a callback in a JavaScript template, and a shell's `"$(…)"`. Nothing says so in the run.
- **Two markers on one line are one reminder,** so in "TODO: remove a after 2026. FIXME: remove b
  after 2028" the first waits until 2029.
- **`--exclude` doesn't take the name that the error gives.** `reminders src --quiet` names
  src/vendor/bad.py, and still does with `--exclude src/vendor/bad.py`, so the mail goes on. Patterns
  start at the folder that's searched, as in `vendor/bad.py`, which README.md doesn't say.
- **The limits of delimiters that README.md lists are real.** A string's text became a reminder after
  SQL Server's `[it's]` and after a regex that follows `/`. A reminder in MySQL's `#` comment was missed.
