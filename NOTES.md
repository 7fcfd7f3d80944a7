# Notes

## Open questions
- **Which March is "after March"?** The spec's example gives no year, and a comment doesn't say when
  it was written. Taking this year's would make a comment from November due at once. So a date with
  no year is unknown, unless `--written-by DATE` says how old the comments are. It's then true once
  the first such date after DATE has come.
- **Is the date in `TODO(ann, 2026-03-01)` a deadline, or the day of writing?** It's read as a
  deadline. Any condition in the text has to hold as well.
- **Who supplies the delimiters?** Common languages are built in, and `--languages FILE` comes first.

## Rules that must always hold
1. Text inside a string literal never becomes a reminder.
2. A reminder is due only when its whole condition is known to be true. A ticket that isn't listed,
   or a part of the condition that can't be read, never counts as true.
3. A reminder whose condition is known to be true is reported as due.
4. Each report has the comment's own wording, its exact file and the line that it starts on.
5. No reminder is lost or reported twice. If a file can't be read, I'm told.
6. My files are never changed.
