# Language files

`--languages FILE` reads a JSON list of languages, which are tried before the built-in ones and used
just as they're given. [example/languages.json](example/languages.json) shows how to add one, and
[src/languages.json](src/languages.json) uses every field.

| In | Fields |
|-|-|
| a language | `name`, `files` (patterns for a file's name), `comments` and `strings`. Optionally `heredocs`, `jsx`, `terminator`, and `code` for sequences that open nothing |
| a comment | `open`. Optionally `close` (or else it ends with the line), `nests`, `starts_word` and `tag` |
| a string | `open` (a list) and `close`. Optionally `escape`, `backslash_may_escape` to try each file both ways as SQL does, `multiline`, `tag`, `max_tag` for its greatest length, `plain` for sequences that are only text, `greedy` if `""""` is a quote and then the close, `after_word: false` if it can't open inside a word, `quotes` that open strings inside it, `holes` for interpolated code, and a `kind` of `character`, `regex` or `arithmetic` |
| a hole | `open`, and `ends`, the characters that end it. Optionally `brackets` that nest in it, a `block` with the `open` and `close` commands that hide brackets, and `comments: false` |
| a heredoc | `open`. Optionally `indented`, if its last line may be, and `posix`, if only tabs indent it and its word may be a number |
| a terminator | `command` and `text`. After a line with just those, the text opens nothing, until the next line with that command |

Where two delimiters match, the longer wins. `<tag>` in a delimiter stands for a run of the characters
in `tag`, which the close has to repeat.

## The built-in SQL
SQL has Postgres's `E'…'` and `$$…$$` strings, and Oracle's `q'[…]'`, also with `Q` or `nq`, and
with `()`, `{}` or `<>`.

After a line that says only `DELIMITER $$`, in capitals or not, `$$` opens no string until the next
DELIMITER line, so the reminders in a MySQL procedure are found. Such a line changes nothing inside a
string or a comment, or for delimiters that you supply with no `terminator`.

In a single- or double-quoted SQL string, a backslash is an escape for MySQL, and plain text in the
standard. So a .sql file is tried both ways. If just one way leaves nothing unclosed, that's used.
Otherwise both have to give the same reminders, or else the file counts as one that can't be read.
To say which way yours are written, add `--languages example/mysql.json` or
`--languages example/standard-sql.json`.

## What delimiters can't settle
After any of these, text in a string can be taken for a comment, or a comment can be missed:
- in SQL, SQL Server's `[it's]`, Oracle's `q'!it's!'` with no brackets, MySQL's `#` comments and its
  `1--1`, or a `/*` inside a comment where those don't nest. These need delimiters of their own.
- in SQL, a `DELIMITER $$` that shares its line with anything, even a comment, or another delimiter
  that looks like a string, such as `$x$`
- a SQL file that has backslashes as escapes in some strings and as plain text in others, or one
  with a backslash that's cut off inside a string, since the wrong way may then close everything
- in SQL, an apostrophe or a `--` in the rows of a `COPY … FROM stdin;` block
- in JavaScript, a regex right after `/` or `<`, or a division after `>` or a variable named `of`
- in a shell, a comment that touches a `case` pattern's `)`, a `#` in a `=~` pattern, a backslash that
  ends a line in a heredoc or inside a word, or a lone apostrophe as in `"${1:-it's empty}"`
- Kotlin's `$$"…"` strings
- a lone CR as a line end, in a file that also has an LF
