# Reviews

Each review describes the code at its commit. Since then, bugs 1, 4, 5 and 11 have been mended. So have
"Keep until" and "Wait until" in bug 6, the line above in bug 14, and the quiet run that said nothing of
an unclosed string. The other cases still stand.

## 2027-01-09, at b6e496d
I tried about 250 written comments: dates, labels, wrapped lines, headings and the lines beside a
reminder, with and without answers. I also tried quiet runs, piping `--questions` into `--answers`,
links, odd file names, byte order marks, time zones, a full disk, and 27 large or repetitive files
(each under 2 s). Python's library, the C headers and Go's sources gave no warning and nothing
falsely due. With a `TODO:` put after every `#` in 11,654 Python files, it found exactly the 269,996
comments that Python's tokenizer does.

Each case below ran with `--today 2027-01-09` and a ticket file of `42 closed` and `57 open`. The
source is a.py unless it says otherwise. Each exits with 0 and gives no warning. Rules are numbered
as in NOTES.md.

### Bugs, worst first
**1. Only the first line of a condition below a reminder counts, so a true answer makes it due.**

    # TODO: remove after 2026
    #
    # Once QA agrees
    # and #57 closes.

`--questions` asks only `? a.py "Once QA agrees"`. Answer that with `yes`.
- Right: not due. Ticket 57 is open, and an answer affects only the words that it quotes (rules 2
  and 7).
- Did: DUE, `read as: 2027-01-01 arrives and "Once QA agrees"`. Neither the question nor the report
  shows #57. It's the same for "TODO: remove this" with its wording answered too.

**2. "Once #57 closes," doesn't hold back the reminder below it if another reminder is right above.**

    # FIXME: slow.
    # Once #57 closes,
    # TODO: remove this

with the answer `yes "TODO: remove this"`.
- Right: line 3 isn't due. These two lines are the last ticket's own example, and NOTES.md says that
  a sentence that runs into a marker is an unknown part. Without line 1, it's unclear, as it should be.
- Did: line 3 is DUE, and line 1 waits for ticket 57. It needs no answers: with "TODO: rename this
  after 2026." on line 1 and "TODO: remove this after 2026" on line 3, the wrong one of the two is due.

**3. A marker's word that wraps to the start of a line cuts the condition short.**

    # TODO: after 2026, remove the
    # HACK below once #57 closes

- Right: line 1 isn't due (rule 2). It stops in the middle of a sentence that waits for ticket 57.
  Wrapped after "HACK", the same words are one reminder, which waits.
- Did: "TODO: after 2026, remove the" is DUE, and line 2 is a second reminder that waits. The same
  happens to "TODO: once #42 closes, delete this and the" above "FIXME in cart.js, but not until #57
  closes."

**4. MySQL's `DELIMITER $$` hides reminders.** In a.sql:

    DELIMITER $$
    CREATE PROCEDURE p()
    BEGIN
      -- TODO: remove after 2026
      SELECT 1;
    END$$
    DELIMITER ;

- Right: line 4 is due, or I'm told that the file can't be read (rules 3 and 5). This is a usual way
  to write a MySQL procedure. README.md says that a .sql file is tried as MySQL too, and its list of
  what delimiters can't settle doesn't have this.
- Did: `0 due, 0 waiting, 0 unclear`. It's found with `--languages example/mysql.json`.

**5. A condition right above a reminder is dropped if the line above that has no full stop.**

    # Legacy shim for IE
    # Blocked on #57
    # TODO: remove this after 2026

- Right: not due (rule 2). Line 2 isn't a finished sentence, which is the only exception that
  README.md gives. Without line 1, or with a full stop after "IE", it's unclear.
- Did: DUE. So is the same with "Once #57 closes" on line 2, or with "Keep until #57 closes" as the
  only line above.

**6. "Not before #57 closes." below a reminder is dropped.**

    # TODO: remove after 2026
    #
    # Not before #57 closes.

- Right: not due. NOTES.md says that a line below counts, even past a blank one, if it opens as a
  condition does. "Not before 2028.", "Not until #57 closes." and "Wait for #57." all count there.
- Did: DUE. So is the same with "Wait until #57 closes." or "Keep until #57 closes."

**7. With `--written-by`, a year that two months share is given only to the second.**
`# TODO: remove in March or April 2028`, with `--written-by 2026-01-01`.
- Right: waiting or unclear. Both months are in 2028 (rule 2).
- Did: DUE, under `"March" has arrived, whichever year was meant`. So are "by June or July 2027" and
  "after March 1 or March 15, 2028".

**8. A date written as month/year is ignored.** `# TODO: remove in 06/2028, once #42 closes`
- Right: not due. NOTES.md says that a time outside the condition is an unknown part.
- Did: DUE, under "Ticket 42 is closed". So is "TODO: remove 01.06.2028 once #42 closes".

### For the owner to decide
README.md or NOTES.md allows each of these. I saw them all, and each could hurt.

Due too early:
- **A heading inside another replaces it.** Put "When #57 closes:", "If QA agrees:" and "TODO: remove
  this" on three lines, each indented further. Only the second is asked about, and a `yes` makes the
  reminder due. #57 is shown nowhere.
- **A `no` whose place is spelled another way loses to a wider `yes`.** With `no ./src/lib "QA agrees"`
  and `yes "QA agrees"`, a run on `./src` lists src/lib/a.py as due. So does `no src/lib …` when the
  run is given an absolute path, as a scheduler may be. `--quiet` hides the notice that would say so.
- **A finished sentence above.** "Don't touch until #57 closes." doesn't hold back the reminder below
  it. Nor does "Once #57 closes...", or "Once #57 closes," with a blank comment line after it.
- **Words that aren't on its lists.** These are due: "TODO: fix orders placed after 2020-01-01",
  "TODO: once #42 closes, remove at Christmas", "TODO: remove with issue57 after 2026", and "remove
  after 2026" with the label `(postponed)`, `(Dec)`, `(FY28)` or `(@2028-01-01)`.

Missed, or mailed:
- **`--quiet` prints nothing for a reminder that an unclosed string hides** (open in NOTES.md), or for
  one such as "TODO: remove after 2026. Thanks!", which is unclear though its date has passed.
- **Comments inside `$$…$$` or interpolated code are never read.** That's the whole body of a Postgres
  function, a callback in a JavaScript template, and a shell's `"$(…)"`. Nothing says so in the run.
- **Two markers on one line are one reminder,** so in "TODO: remove a after 2026. FIXME: remove b
  after 2028" the first waits until 2029.
- **`--exclude` doesn't take the name that the error gives.** `reminders src --quiet` names
  src/vendor/bad.py, and still does with `--exclude src/vendor/bad.py`, so the mail goes on. Patterns
  start at the folder that's searched, as in `vendor/bad.py`, which README.md doesn't say.
- **The limits of delimiters that README.md lists are real.** A string's text became a reminder after
  SQL Server's `[it's]` and after a regex that follows `/`. A reminder in MySQL's `#` comment was missed.

## 2027-01-09, second review, at f1006e8
The code is the same as above, so those bugs still stand. I looked where that review didn't, with
about 240 written cases: borders, comments with code between them, deadlines, the order of a
condition's parts, owners, supplied languages, ticket files and repeated options.

These held up:
- With a `TODO:` put in every line comment, it found exactly the comments that Go's scanner does in
  7,677 files, and that bash does in 422 scripts. A reminder added to the end of each of 5,036 real
  JavaScript, CSS and SQL files was found, with no warning.
- 180,000 random comment lines and 60,000 files of random delimiters gave no panic. All 90,933
  questions about those lines could be answered, and each quiet run matched its full report.
- The slowest of 25 large or repetitive files took 3 s.

The cases below ran as those above did, and each exits with 0 and gives no warning.

### Bugs, worst first
**9. A heading is dropped if its border is drawn with `─`, `~` or `|`.**

    # ── When #57 closes: ──
    # TODO: remove the shim after 2026

- Right: unclear, as it is with `== When #57 closes: ==`. NOTES.md says that a border may follow a
  heading's colon, and ticket 57 is open (rule 2).
- Did: DUE, and #57 is shown nowhere. It's the same with `~~ … ~~`, and with `| When #57 closes: |`
  in a box. Below an earlier "When #42 closes:", the reminder takes that heading's `yes` instead.

**10. A sentence is cut short where any code lies between its lines, even JSX's braces.** In a.jsx:

    const a = <div>
      {/* TODO: after 2026, remove the banner */}
      {/* below once #57 closes */}
    </div>

and in a.py:

    host = "a"  # TODO: after 2026, remove these two
    port = 80   # settings once #57 closes

- Right: neither is due (rule 2). NOTES.md says that the comment line below counts if it may go on
  with the sentence. Without the braces, or without `port = 80`, each waits for ticket 57.
- Did: both are DUE, and #57 is shown nowhere. A line above is lost too. The last ticket's example,
  written as `{/* Once #57 closes, */}` above `{/* TODO: remove this */}`, is DUE on a `yes` to the
  wording. So is "# Once #57 closes," above `retries = 2  # TODO: remove this`.

**11. "And before" is read as "and not before", so a reminder is hidden until it's too late.**
`# TODO: remove after 2026 and before 2028`
- Right: due, since both parts are true today (rule 3), or at least unclear.
- Did: WAITING, "Until 2028-01-01". It comes due on the very day that its condition stops being true,
  and until then `--quiet` and `--questions` print nothing. "Once #42 closes, but before 2027-06-01"
  waits until June in the same way.

**12. A ticket or a date that's joined to the marker is ignored.** `# TODO-PAY-57: remove after 2026`
- Right: not due, as with `TODO PAY-57:`. Nothing says that PAY-57 is closed, and NOTES.md says that
  a ticket or a time that's named outside the condition is an unknown one.
- Did: DUE. So are `TODO-57: remove after 2026` and `TODO-2028-01-01: remove once #42 closes`.

**13. A ticket's URL in a label is taken for an owner if it has a query.**
`# TODO(https://jira.example.org/browse/PAY-57?focused=true): remove after 2026`
- Right: not due, and no owner (rule 2). `TODO(https://example.org/issues/57)` is read as a ticket,
  and is unknown with a slash at its end.
- Did: DUE, with the URL as its owner. So is Bugzilla's usual form, `…/show_bug.cgi?id=57`.

**14. A box's right edge hides a condition beside a reminder, or a date in one.** In a.c:

    /*****************************
     * If QA agrees,             *
     * TODO: remove after 2026.  *
     *****************************/

- Right: unclear, as it is without the stars on the right (rule 2).
- Did: DUE. The opposite happens to `# TODO: remove after 2026 #` in a box of `#`. That should be due
  (rule 3), but is under `Can't check "2026 #"`, so a quiet run never shows it.

**15. A rule or a closing tag below a reminder keeps it from coming due.** In a.cs:

    /// <summary>
    /// TODO: remove after 2026
    /// </summary>

- Right: due (rule 3). NOTES.md says that a row of dashes or a tag such as `@param` ends a reminder.
- Did: `Can't check "2026 </summary>"`, so a quiet run never shows it. It's the same with a row of
  `─`, and with Doxygen's `\param` or `@brief`. A row of `-` works.

**16. An unknown part swallows an open ticket that comes after it.**
`# TODO: remove once QA agrees and #57 closes`
- Right: waiting for ticket 57, as "once #57 closes and QA agrees" is. NOTES.md says that a part
  that's known to be false makes it waiting, "even if an 'and' joins that to something unknown".
- Did: `Can't check "QA agrees and #57 closes"`. It's missing from ticket 57's group, and an answer to
  "QA agrees" matches nothing. A `yes` to the whole question makes it DUE while 57 is open.

**17. Some dates are taken for tickets, and so can't be answered.** `# TODO: remove after mid-2026`
- Right: due, or else an unknown part that `--questions` asks about and I can answer.
- Did: "Ticket MID-2026 has no known state". It's never asked about, and no answer matches it. It's
  the same for `Jan-2026`, `Q1-2026`, `Q1/2026` and `March/2026`.

**18. Apostrophes that open no string hide reminders.** In a.sh:

    echo "${1:-it's empty}"
    # TODO: remove after 2026
    echo "${2:-it's empty}"

- Right: line 2 is due, or I'm told (rule 5). dash and `bash --posix` print "it's empty" twice, though
  plain bash refuses it. README.md's list of what delimiters can't settle doesn't have this.
- Did: `0 due, 0 waiting, 0 unclear`. It's the same in a.sql, for a comment between two of pg_dump's
  `COPY … FROM stdin;` blocks whose rows have O'Brien and Ann's. And a row whose text is
  "shopping -- TODO: remove after 2020" is listed as DUE.

**19. `Owner:` is misread.** `# TODO: remove after 2026, owner: ann`
- Right: due, with the owner ann, as it is with a full stop in place of the comma.
- Did: it has the owner ann, but is under `Can't check "owner: ann"`. And "Owner: Ann Lee" and
  "Owner: Ann Smith" are both shown as `[Ann]`, and "Owner: ann; see #3" as `[ann;]`.

### More cases of the first review's bugs
- **6:** below a blank comment line, "Once #57 closes." is dropped if it has Javadoc's `<p>` or "1."
  before it, or if the comment has a margin of `|` or `~`, or is commented out twice, as in `# # `.
- **7:** with `--written-by 2026-01-01`, "remove after March in 2027" and `TODO(2027): remove after
  March` are due now.
- **8:** "once #42 closes, remove in 2028/29" is due now, and so are `2028-2029`, `2028Q1` and
  "on 20280101".

### For the owner to decide
I saw each of these. None is plainly ruled out, but each could hurt.
- **A second `--answers` replaces the first, without a word.** With `no a.py "QA agrees"` in the first
  file and `yes "QA agrees"` in the second, the reminder is due. With both in one file, it waits.
- **A deadline never brings a reminder forward.** "Remove once #57 closes, but no later than
  2026-12-01" still waits for ticket 57, so a quiet run says nothing of the missed date.
- **A linter's comment spoils the condition that it follows.** In
  `# TODO: remove after 2026, once #57 closes # noqa: E501`, the ticket and the `noqa` are one unknown
  part. No answer drops just the `noqa`, and `remark` drops the open ticket too, which makes it due.
  `eslint-disable-next-line` or `@ts-ignore` on the next line is swallowed in the same way.
- **A heading's reach can surprise.** It doesn't hold back `b = 2  # TODO: remove this after 2026` on
  the next line, or the second of two `/* TODO … */` comments below it, which is all that CSS has.
  But a `yes` to it does reach past "Post launch:" or "Phase 2:", and makes their reminders due.
- **"Don't remove before 2026-06-01 or until #57 closes" is due,** though a writer likely meant both.
- **A narrowed year is due on 1 January,** in "remove this late in 2027" and `TODO(2027, H2)`.
- **An owner called April is a date.** With `--written-by 2026-01-01`, `TODO(april): split this` is due.
