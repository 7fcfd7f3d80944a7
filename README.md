# reminders

Finds the reminders in source comments, checks their conditions against today's date and a file of
ticket states, and lists them as due, waiting or unclear, grouped by event.

    stet build -o tmp/reminders
    tmp/reminders example/app --tickets example/tickets.txt --today 2027-01-09

prints

    DUE (1)

      Ticket 42 is closed
        example/app/billing.py:3 [ann]
          | TODO(ann): remove this after March 2026,
          | once ticket 42 closes.
          read as: 2026-04-01 arrives and ticket 42 closes

      2026-04-01 has arrived
        example/app/billing.py:3 (shown above)

    WAITING (2)

      Until ticket 57 closes
        example/app/billing.py:6
          | FIXME: use Decimal once #57 is fixed
        example/app/cart.js:1 [bob]
          | TODO(bob): drop the polyfill when #57 closes
          | or after 2027-06-30, whichever comes first
          read as: ticket 57 closes or 2027-07-01 arrives

      Until 2027-07-01, in 173 days
        example/app/cart.js:1 (shown above)

    UNCLEAR (2)

      "after March" has no year, and may be as late as 2027-04-01
        example/app/billing.py:9
          | TODO: remove this after March, once ticket 42 closes.
          read as: "after March" and ticket 42 closes

      Can't check "the client signs off"
        example/app/cart.js:5
          | HACK: delete once the client signs off

    1 due, 2 waiting, 2 unclear as of 2027-01-09

| Option | |
|-|-|
| `--tickets FILE` | Ticket states, one on each line, as in `42 closed` or `PAY-7,open`. |
| `--today DATE` | Use this date in place of the local one. |
| `--written-by DATE` | No comment is newer than this. Without it, "after March" is unclear, since it has no year. Add `--written-by 2026-01-01` above, and that reminder is due. |
| `--languages FILE` | Delimiters for more languages, tried before the built-in ones. |
| `--exclude PATTERN` | In folders, skip what matches this gitignore pattern, such as `node_modules`. It can be repeated. |

It exits with 0 whatever is due, with 1 if a source file couldn't be read (the rest are reported),
with 2 for a bad option, ticket file or language file, and with 3 if the output was lost.

## Reminders
A reminder starts at `TODO`, `FIXME`, `HACK`, `XXX` or `REMINDER`. It ends at a blank line, the next
reminder or the end of the comment.

| To say | Write |
|-|-|
| an owner | `TODO(ann)`, `TODO @ann:`, `Owner: ann` |
| once a date is over | `after 2026-03-01`, `until March 2026`, `by the end of Q2 2026` |
| once a date starts | `on 1 March 2026`, `by 2026-03`, `not before 2027`, `TODO(2026-03-01)` |
| once a ticket closes | `once ticket 42 closes`, `when PAY-7 is fixed`, `TODO(#42)` |
| several of these | `after 2026, once #1 and #2 close`, `after (2026 or #1) and #2` |

Anything else in a condition, such as "and QA agrees", "unless…" or "two weeks after", keeps the
reminder from being due. So do words nearby that look like one more condition, such as "Needs Bob's
approval". That goes by lists of words, so read a due reminder before you act on it.

## Languages
C, C++, C#, CSS, Go, Java, JavaScript, Kotlin, Lua, Python, Rust, shell, standard SQL, TOML and
TypeScript are built in. [example/languages.json](example/languages.json) shows how to add one, and
[src/languages.json](src/languages.json) uses every field. Where two delimiters match, the longer wins.

| In | Fields |
|-|-|
| a language | `name`, `files` (patterns for a file's name), `comments` and `strings`. Optionally `heredocs`, `jsx`, and `code` for sequences that open nothing |
| a comment | `open`. Optionally `close` (or else it ends with the line), `nests`, `starts_word` and `tag` |
| a string | `open` (a list) and `close`. Optionally `escape`, `multiline`, `tag`, `plain` for sequences that are only text, `greedy` if `""""` is a quote and then the close, `quotes` that open strings inside it, `holes` for interpolated code, and a `kind` of `character` or `regex` |
| a hole | `open`, and `ends`, the characters that end it. Optionally `brackets` that nest in it, a `block` with the `open` and `close` commands that hide brackets, and `comments: false` |
| a heredoc | `open`. Optionally `indented`, if its last line may be |

`<tag>` in a delimiter stands for a run of the characters in `tag`, which the close has to repeat.

A generic `<T>(…) =>` in a JSX or TSX file that also has a `</T>` tag is taken for an element. MySQL's
`\'` needs delimiters of its own.

## What's proved, and what's tested
Proved, for every input:
- A condition, as it was read, is due exactly when the date and the ticket states show it to be true.
  However its unknown parts turn out, a due one is true and a waiting one is false.
- No line of a reminder overlaps a string literal that the scanner found.
- Each line of a reminder is a run of the source's own bytes, and has the right line number.
- Each comment line in which a marker was found starts a reminder, and no line is in two.
- The report's plan has each reminder in full exactly once, under its own status.
- The program can only read files.

Only tested: where strings and comments begin and end, what counts as a marker, where a reminder
ends, reading English into a condition, working out the day that a date means, reading the ticket
file, searching folders, and printing the report.
