import server/scenarios { CommandResult }
import ./commands { report_on, with_project }
import ./helpers { language_for }
import ./languages { Language }

// Returns the bodies of the comments, with a bar between them.
fn comments_in(language: Language, source: Str) -> Text {
  scan(source, language)
    .filter(piece => piece.kind != :string)
    .map(piece => source.bytes[piece.body_start..piece.body_end].trim().utf8_lossy())
    .join("|")
}

fn comments(file: Str, source: Str) -> Text { comments_in(language_for(file), source) }

test "line and block comments are found" {
  expect comments("a.go", "x // a\ny /* b\nc */ z /**/ // d") == "a|b\nc||d"
}

test "a string hides comment delimiters" {
  literal =
    each(`"// no"`, `"\" /* no */"`, `"\\"`, `'"'`, `'\''`, `""`, "\"\"\"\n\" // no\n\"\"\"")
  expect comments("a.java", "x = {literal}; // yes") == "yes"
  expect comments("a.go", "x = `\n// no\\` // yes") == "yes"
}

test "a comment hides quotes and other comments" {
  expect comments("a.go", "// don't /*\n/* \" // */ x // b") == "don't /*|\" //|b"
}

test "an escaped line break continues a string" {
  expect comments("a.java", "\"a\\{each("\n", "\r\n")}// no\" // yes") == "yes"
}

test "an unclosed string ends with its line, unless it can span lines" {
  expect comments("a.go", "\"a // no\n// yes") == "yes"
  expect comments("a.go", "`a // no\n// no") == ""
  expect comments("a.go", "\"a\\") == ""
}

test "a supplied language can have comments that nest" {
  supplied = languages.parse(
    `[{"name": "ML", "files": [], "comments": [{"open": "(*", "close": "*)", "nests": true}],`
      + `"strings": [{"open": ["\""], "close": "\""}]}]`
  )
  expect comments_in(supplied[0], `(* a (* b *) c *) "(* no *)"`) == "a (* b *) c"
}

test "a raw string ends only at its own tag" {
  expect comments("a.rs", `r##"a"# // no "## // yes`) == "yes"
  expect comments("a.rs", `br"\" // yes`) == "yes"
  expect comments("a.cc", `u8R"x-y()" // no )x-y" // yes`) == "yes"
  expect comments("a.cc", `R"sixteen_letters!()" // no )sixteen_letters!" // yes`) == "yes"
  expect comments("a.lua", "[==[ ]] -- no ]==] --[=[ a ]] b ]=]") == "a ]] b"
  expect comments("a.sql", "$1 $f$ $$ -- no $f$ -- yes") == "yes"
}

test "a word that ends in a prefix doesn't open a raw string" {
  expect comments("a.cc", `ERROR"(\" // no" // yes`) == "yes"
}

test "a lone apostrophe is code, but a character literal is a string" {
  expect comments("a.rs", `f<'a>("' // no", '"', '\'', 'é') // yes`) == "yes"
  expect comments("a.c", `1'000 + '"' // yes`) == "yes"
}

test "a quote that's part of a string's text doesn't close it" {
  expect comments("a.sql", `'it''s -- no\' E'a''\' -- no' -- yes`) == "yes"
  expect comments("a.toml", `a = ["""b"""", "# no"] # yes`) == "yes"
  expect comments("a.css", `url(a/*.png) url(") /* no */") /* yes */`) == "yes"
}

test "a string goes on after code that's inside it" {
  expect comments("a.js", "`a $\{f(\{}, `// no`, '`')} // no` // yes") == "yes"
  expect comments("a.kt", `"${f("// no")} // no" // yes`) == "yes"
  literal = each(`f"{a["# no"]} # no"`, `f"{a:'>#9} {{"`, `rf"\{{ # no"`, "\"\"\"\n# no\n\"\"\"")
  expect comments("a.py", "{literal} # yes") == "yes"
}

test "a quote that opens nothing doesn't turn the next string inside out" {
  expect comments("a.css", `.content-\[\'\] { a: '/* no */' } /* yes */`) == "yes"
  expect comments("a.c", `f('a"', "// no"); // yes`) == "yes"
  expect comments("a.py", `rf"\{a["# no"]}" # yes`) == "yes"
  expect comments("a.sql", "select `it's`, '-- no' -- yes") == "yes"
  expect comments("a.sql", "select a$b$c, '$b$ -- no' -- yes") == "yes"
}

// The spellings in each language that have a quote, a brace or a comment's delimiter in them.
fn spellings(file: Str) -> List<Text> {
  var tokens = List<Text>()
  match file {
    "a.c" => {
      for prefix in ["", "L", "u8", "case"] {
        for body in [`"`, `\'`, `\\`] { tokens.push("{prefix}'{body}'") }
      }

      tokens.extend([`'a"'`, `'"a'`, "'//'", "'/*'", "1'000", "0xf'f'f", `"// no"`, `"' // no"`])
    }
    "a.css" => {
      for mark in [`"`, "'", `\`, "/*"] { tokens.push(".a\\{mark}") }
      for open in ["url(", "URL(", "url( "] {
        for body in ["a/*b", `")/* no */"`, `')/* no */'`] { tokens.push("{open}{body})") }
      }

      tokens.extend([`"/* no */"`, `'/* no */'`])
    }
    "a.py" => for prefix in ["f", "F", "rf", "fR", "t", "T", "Rt", "tR"] {
      for quote in [`"`, "'", `"""`] {
        for before in ["", `\`, `\\`, `{{`, `\{{`] {
          tokens.push("{prefix}{quote}{before}\{a[{quote}# no{quote}]}{quote}")
        }
      }
    }
    else => tokens.extend(["`it's`", `"it's"`, "a$b$c", "$1", "'$b$ -- no'", "$b$ ' -- no $b$"])
  }

  tokens
}

test "no way to spell a string changes how the next one is read" {
  (file, comment) =
    each(("a.c", "// yes"), ("a.css", "/* yes */"), ("a.py", "# yes"), ("a.sql", "-- yes"))
  language = language_for(file)
  for first in spellings(file) {
    for second in spellings(file) {
      source = "{first} {second} {comment}"
      expect (source, comments_in(language, source)) == (source, "yes")
    }
  }
}

test "an Oracle string ends only at its own bracket and a quote" {
  prefix = each("q", "Q", "nq", "nQ", "Nq", "NQ")
  brackets = ["[]", "()", "\{}", "<>"]
  pair = each(brackets)
  (open, close) = (pair[..1], pair[1..])
  other_closes = brackets.filter(other => other != pair).map(other => "{other[1..]}'")
  contents: List<Text> = ["", "'", "\"", "\\", "\n", "/*", open, "{close} "] + other_closes
  for first in contents {
    for last in contents {
      source = "select {prefix}'{open}{first} -- no {last}{close}', '-- no' -- yes"
      expect (source, closed_comments("a.sql", source)) == (source, "yes")
    }
  }
}

test "a word that ends in q doesn't open an Oracle string" {
  expect closed_comments("a.sql", "select seq'[a', 'q'[1], ']' -- yes") == "yes"
}

test "C# has several kinds of string" {
  literal = each(`@"a\"" // no\"`, `$"{f("// no")}{{"`, `$$"""" """ // no """"`, `""`)
  expect comments("a.cs", "{literal} // yes") == "yes"
}

test "a regex is a string, and a division isn't" {
  code = each(`x = /[/"]\/*/`, `return /'/`, `f(!/"/.test(a), "// no")`, `a / b + "/ // no"`)
  expect comments("a.ts", "{code} // yes") == "yes"
  expect comments("a.tsx", "{each("i++ / 2", "a! / 2", "a.in / 2", "<a b=\{c} />", "</a>")} // yes")
    == "yes"
  expect comments("a.js", `x = /* a */ /"/ // b`) == "a|b"
}

test "a regex can start a statement" {
  before = each(
    "if (a)",
    "while (f(a, `)`))",
    "for await (a of b)",
    "if (a) \{ b }",
    "class A \{}",
    "if (a)!",
  )
  expect comments("a.jsx", "{before} /\"/.test(b); s = \"// no\"; // yes") == "yes"
}

test "a slash after a bracket that ends a value is a division" {
  before = each("f(a)", "if (a) (b)", "a.if(b)", "await (a)", "x = \{}", "f(a)!", "a[0]", ")")
  expect comments("a.ts", "{before} / 2 + \"/ // no\" // yes") == "yes"
}

// Returns the comments, if everything in the source is closed.
fn closed_comments(file: Str, source: Str) -> Text? {
  language = language_for(file)
  if scan(source, language).all(piece => piece.is_closed) { comments(file, source) } else { none }
}

test "an element's text and attributes are strings" {
  element = each(
    `<p>Don't</p>`,
    `<p>Don't {"it's // no"}</p>`,
    `<>http://no /* no */ <b>"</b>'</>`,
    `<A.B c="\" d='"' e=<i>'</i> {...f} g={{h: "// no"}} />`,
    `<ul>{xs.map(x => x > 1 ? <li>it's</li> : <br/>)}'</ul>`,
    `<List<Row<() => 1>> a="'">it's</List >`,
    "<a b=\"\n// no\">\n// no\n`</a>",
    "`$\{<p>`\{a}'</p>} // no`",
    `a < /"/.lastIndex`,
  )
  expect closed_comments(each("a.jsx", "a.js", "a.tsx"), "e = {element}; // yes\n'// no'") == "yes"
}

test "an element can hold comments" {
  expect closed_comments("a.jsx", "<a // b\n /* c */ d=\{/* e */ 1}>'\{/* f */}</a> // g")
    == "b|c|e|f|g"
}

test "a comparison or a type isn't an element" {
  code = each(
    "a <b> c",
    "a << b > c",
    "f<b>(c)",
    "<T,>(a) => a",
    "<T extends U<'>'>>(a) => a",
    "<T>(a: T) => T",
  )
  expect closed_comments("a.tsx", "x = {code} // yes\ny = <b></b>") == "yes"
  expect closed_comments("a.ts", `x = <b>a // yes </b>`) == "yes </b>"
}

test "a type parameter isn't an element, even if an element has its name" {
  source = "const f = <T extends U>(a: T) => a // yes\ns = \"</T> // no\"\ne = <T>a</T>"
  expect closed_comments("a.tsx", source) == "yes"
  expect closed_comments("a.tsx", "type F = <T>(a: T) => T // yes\ne = <T>a</T>") == "yes"
}

test "every form of generic is code, and every element that looks like one is an element" {
  parameters = each("<T>", "<T,>", "<T, U>", "<T extends U>", "<T\n  extends V<U>>", "<const T>")
  arguments =
    each("()", "(a: T)", "(a?: V<T>, ...b)", "(\{a}: P<T>)", "(f: (a: T) => U)", "(\n a: T\n)")
  element = each("<T>(it's // no)</T>", "<T>(note): it's // no</T>", "<T extends='// no'>(a)</T>")
  for code in [
    "type F = {parameters}{arguments} => T",
    "type G = \{ {parameters}{arguments}: T }",
  ] {
    source = "{code} // a\ns = \"</T> // no\"\ne = {element} // b"
    expect (source, closed_comments("a.tsx", source)) == (source, "a|b")
  }
}

test "an element that never closes is noticed" {
  expect closed_comments("a.jsx", each("<p><p></p>\n", `<p a="`)) is none
}

test "strings that nest too deeply hide the rest of the file" {
  expect comments("a.js", "`$\{".repeat(50_000) + "\n// no") == ""
}

test "in a shell, a comment has to start a word" {
  code =
    each(`$# a#b ${#a}`, `\" \' a\ #b`, `${a%% #*} "${a%% #*}"`, `"$(f "a # no")"`, `$'\' # no'`)
  expect comments("a.sh", "echo {code} # yes") == "yes"
}

test "in a shell, a case's patterns don't end the code in a string" {
  code = each(
    `case a in a) f " # no";; (b) case b in b) f " # no";; esac;; esac`,
    "f; case a in\n a) f \" # no\"\nesac",
    `echo case; showcase " # no"; cases`,
  )
  expect closed_comments("a.sh", "x=\"$({code}) # no\" # yes") == "yes"
}

test "in a shell, a quoted brace doesn't end an expansion" {
  expect closed_comments("a.sh", "x={each(`${a:-"} # no"}`, `${a:-'} # no'}`, `${a//\"/}`)} # yes")
    == "yes"
  expect comments("a.sh", "$\{\"".repeat(50_000) + "\n# no") == ""
}

test "a heredoc starts on the next line" {
  expect comments("a.sh", "cat <<A <<-'B C' # a\n# no\n A\nA\n# no'\n\tB C\n# b") == "a|b"
  expect comments("a.sh", "x=\"$(cat <<\\A\r\n\" # no\r\nA\r\n)\" # yes") == "yes"
  expect comments("a.sh", "cat <<A\n# no") == ""
}

test "a shift or a here-string isn't a heredoc" {
  code = each("a=$(((1) << n))", "(( a << n ))", "a[1<<2]=3", "cat <<< A")
  expect comments("a.sh", "{code}\n# yes") == "yes"
}

test "a heredoc ends only where the shell ends it" {
  expect comments("a.sh", "cat <<404\n# no\n404\n# yes") == "yes"
  expect comments("a.sh", "cat <<-A\n  A\n# no\n\tA\n# yes") == "yes"
}

test "a shift or a pattern doesn't hide the rest of a script" {
  code = each("((a=1<<n))", "a[1<<n]=3", `a="${b/<</c}"`)
  expect comments("a.sh", "{code}\n# yes") == "yes"
}

// Bash accepts each of these, and none has a comment.
fn shell_commands() -> List<Text> {
  var commands = List<Text>()
  for (word, last_line) in [("A", "A"), ("404", "404"), ("'1 B'", "1 B"), (`\A`, "A"), (`""`, "")] {
    for open in ["<<", "<< ", "<<-", "<<- "] {
      commands.push("cat {open}{word}\n {last_line}\n# no'\n{last_line}")
    }
  }

  for sum in ["1<<n", "1 << 2", "(1)<<n", "1 <<\n n", "16#f"] {
    for form in ["((a=S))", "(( S ))", "a=$((S))", `a="$((S))"`, "for ((a=S;0;)); do :; done"] {
      commands.push(form.replace("S", sum))
    }
  }

  commands + [
    "a[1<<n]=3",
    "a=$[1<<2]",
    `a="${b/<</c}"`,
    "((:) | : ' # no')",
    "a=$((:) | : ' # no')",
    ": a\\;#b '\n# no'",
    ": a\\|#b '\n# no'",
    ": \\(#b '\n# no'",
    ": \\&#b '\n# no'",
    `a="$(if case a in b) : " # no";; esac; then :; fi)"`,
  ]
}

test "whichever commands a comment is between, it's the only one" {
  (first, second) = (each(shell_commands()), each(shell_commands()))
  expect closed_comments("a.sh", "{first}\n# yes\n{second}\n") == "yes"
}

test "two parentheses in a shell aren't always arithmetic" {
  expect comments("a.sh", "((a) | b '\n# no') # yes") == "yes"
}

const fragments: List<Str> = [
  "\"",
  "'",
  "`",
  "\\",
  "/",
  "*",
  "#",
  "\n",
  " ",
  "r",
  "f",
  "R",
  "$",
  "\{",
  "}",
  "(",
  ")",
  "[",
  "]",
  "<<",
  "<a",
  "</a>",
  ">",
  "--",
  "=",
  "é",
]

test "any source is scanned, in every language" (choices: List<u8>) {
  source = choices.map(choice => fragments[Int(choice) % fragments.size]).join("")
  for language in languages.built_in() {
    expect scan(source, language).all(piece => piece.start < piece.end <= source.size)
  }
}

test "a template, an element's text and a heredoc give no reminder, but the comments near them do"
    with scenarios {
  with_project(() => {
    jsx = """
      const a = `
      // TODO: remove after 2020`
      const b = <p>Don't // TODO: remove after 2020
        \{/* TODO: remove after 2026 */}
      </p>
      /**
       * HACK: remove
       * after 2026
       * @param x once #57 closes
       */

      """
    shell = """
      cat <<END
      # TODO: remove after 2020
      END
      echo $# # XXX: remove after 2026

      """
    stdout = """
      DUE (3)

        2027-01-01 has arrived
          a.jsx:4
            | TODO: remove after 2026
          a.jsx:7
            | HACK: remove
            | after 2026
          b.sh:4
            | XXX: remove after 2026

      3 due, 0 waiting, 0 unclear as of 2027-01-09

      """
    expect report_on([("a.jsx", jsx), ("b.sh", shell)]) == CommandResult { stdout }
  })
}
