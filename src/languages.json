[
  {
    "name": "Java",
    "files": ["*.java"],
    "comments": [{"open": "//"}, {"open": "/*", "close": "*/"}],
    "strings": [
      {"open": ["\""], "close": "\"", "escape": "\\"},
      {"open": ["'"], "close": "'", "escape": "\\"},
      {"open": ["\"\"\""], "close": "\"\"\"", "escape": "\\", "multiline": true}
    ]
  },
  {
    "name": "Go",
    "files": ["*.go"],
    "comments": [{"open": "//"}, {"open": "/*", "close": "*/"}],
    "strings": [
      {"open": ["\""], "close": "\"", "escape": "\\"},
      {"open": ["'"], "close": "'", "escape": "\\"},
      {"open": ["`"], "close": "`", "multiline": true}
    ]
  },
  {
    "name": "TOML",
    "files": ["*.toml"],
    "comments": [{"open": "#"}],
    "strings": [
      {"open": ["\""], "close": "\"", "escape": "\\"},
      {"open": ["'"], "close": "'"},
      {"open": ["\"\"\""], "close": "\"\"\"", "escape": "\\", "multiline": true, "greedy": true},
      {"open": ["'''"], "close": "'''", "multiline": true, "greedy": true}
    ]
  },
  {
    "name": "C or C++",
    "files": ["*.c", "*.h", "*.cc", "*.cpp", "*.cxx", "*.hh", "*.hpp", "*.hxx"],
    "comments": [{"open": "//"}, {"open": "/*", "close": "*/"}],
    "strings": [
      {"open": ["\""], "close": "\"", "escape": "\\"},
      {"open": ["'"], "close": "'", "escape": "\\", "after_word": false},
      {"kind": "character", "open": ["'"], "close": "'", "escape": "\\"},
      {
        "open": ["R\"<tag>(", "LR\"<tag>(", "uR\"<tag>(", "UR\"<tag>(", "u8R\"<tag>("],
        "close": ")<tag>\"", "tag": "!-'*-~", "max_tag": 16, "multiline": true
      }
    ]
  },
  {
    "name": "Rust",
    "files": ["*.rs"],
    "comments": [{"open": "//"}, {"open": "/*", "close": "*/", "nests": true}],
    "strings": [
      {"open": ["\""], "close": "\"", "escape": "\\", "multiline": true},
      {"kind": "character", "open": ["'"], "close": "'", "escape": "\\"},
      {"open": ["r<tag>\"", "br<tag>\"", "cr<tag>\""], "close": "\"<tag>", "tag": "#", "multiline": true}
    ]
  },
  {
    "name": "Lua",
    "files": ["*.lua"],
    "comments": [{"open": "--"}, {"open": "--[<tag>[", "close": "]<tag>]", "tag": "="}],
    "strings": [
      {"open": ["\""], "close": "\"", "escape": "\\", "multiline": true},
      {"open": ["'"], "close": "'", "escape": "\\", "multiline": true},
      {"open": ["[<tag>["], "close": "]<tag>]", "tag": "=", "multiline": true}
    ]
  },
  {
    "name": "standard SQL",
    "files": ["*.sql"],
    "comments": [{"open": "--"}, {"open": "/*", "close": "*/", "nests": true}],
    "strings": [
      {"open": ["'"], "close": "'", "multiline": true, "backslash_may_escape": true},
      {"open": ["\""], "close": "\"", "multiline": true, "backslash_may_escape": true},
      {"open": ["`"], "close": "`"},
      {"open": ["E'", "e'"], "close": "'", "escape": "\\", "plain": ["''"], "multiline": true},
      {"open": ["q'[", "Q'[", "nq'[", "nQ'[", "Nq'[", "NQ'["], "close": "]'", "multiline": true},
      {"open": ["q'(", "Q'(", "nq'(", "nQ'(", "Nq'(", "NQ'("], "close": ")'", "multiline": true},
      {"open": ["q'{", "Q'{", "nq'{", "nQ'{", "Nq'{", "NQ'{"], "close": "}'", "multiline": true},
      {"open": ["q'<", "Q'<", "nq'<", "nQ'<", "Nq'<", "NQ'<"], "close": ">'", "multiline": true},
      {"open": ["$<tag>$"], "close": "$<tag>$", "tag": "A-Za-z0-9_", "multiline": true, "after_word": false}
    ],
    "terminator": {"command": "DELIMITER", "text": "$$"}
  },
  {
    "name": "CSS",
    "files": ["*.css"],
    "comments": [{"open": "/*", "close": "*/"}],
    "strings": [
      {"open": ["\""], "close": "\"", "escape": "\\"},
      {"open": ["'"], "close": "'", "escape": "\\"},
      {"open": ["url(", "URL("], "close": ")", "escape": "\\", "multiline": true, "quotes": "\"'"}
    ],
    "code": ["\\\\", "\\\"", "\\'", "\\/"]
  },
  {
    "name": "JavaScript or TSX",
    "files": ["*.js", "*.mjs", "*.cjs", "*.jsx", "*.tsx"],
    "comments": [{"open": "//"}, {"open": "/*", "close": "*/"}],
    "strings": [
      {"open": ["\""], "close": "\"", "escape": "\\"},
      {"open": ["'"], "close": "'", "escape": "\\"},
      {"kind": "regex", "open": ["/"], "close": "/", "escape": "\\"},
      {
        "open": ["`"], "close": "`", "escape": "\\", "multiline": true,
        "holes": [{"open": "${", "ends": "}", "brackets": "{}"}]
      }
    ],
    "jsx": true
  },
  {
    "name": "TypeScript",
    "files": ["*.ts", "*.mts", "*.cts"],
    "comments": [{"open": "//"}, {"open": "/*", "close": "*/"}],
    "strings": [
      {"open": ["\""], "close": "\"", "escape": "\\"},
      {"open": ["'"], "close": "'", "escape": "\\"},
      {"kind": "regex", "open": ["/"], "close": "/", "escape": "\\"},
      {
        "open": ["`"], "close": "`", "escape": "\\", "multiline": true,
        "holes": [{"open": "${", "ends": "}", "brackets": "{}"}]
      }
    ]
  },
  {
    "name": "Kotlin",
    "files": ["*.kt", "*.kts"],
    "comments": [{"open": "//"}, {"open": "/*", "close": "*/", "nests": true}],
    "strings": [
      {"open": ["'"], "close": "'", "escape": "\\"},
      {"open": ["`"], "close": "`"},
      {
        "open": ["\""], "close": "\"", "escape": "\\",
        "holes": [{"open": "${", "ends": "}", "brackets": "{}"}]
      },
      {
        "open": ["\"\"\""], "close": "\"\"\"", "multiline": true, "greedy": true,
        "holes": [{"open": "${", "ends": "}", "brackets": "{}"}]
      }
    ]
  },
  {
    "name": "C#",
    "files": ["*.cs"],
    "comments": [{"open": "//"}, {"open": "/*", "close": "*/"}],
    "strings": [
      {"open": ["\""], "close": "\"", "escape": "\\"},
      {"kind": "character", "open": ["'"], "close": "'", "escape": "\\"},
      {"open": ["@\""], "close": "\"", "plain": ["\"\""], "multiline": true},
      {"open": ["\"\"\"<tag>", "$\"\"\"<tag>"], "close": "\"\"\"<tag>", "tag": "\"", "multiline": true},
      {
        "open": ["$\""], "close": "\"", "escape": "\\", "plain": ["{{"],
        "holes": [{"open": "{", "ends": "}:", "brackets": "()[]{}"}]
      },
      {
        "open": ["$@\"", "@$\""], "close": "\"", "plain": ["\"\"", "{{"], "multiline": true,
        "holes": [{"open": "{", "ends": "}:", "brackets": "()[]{}"}]
      }
    ]
  },
  {
    "name": "Python",
    "files": ["*.py", "*.pyi", "*.pyw"],
    "comments": [{"open": "#"}],
    "strings": [
      {"open": ["\""], "close": "\"", "escape": "\\"},
      {"open": ["'"], "close": "'", "escape": "\\"},
      {"open": ["\"\"\""], "close": "\"\"\"", "escape": "\\", "multiline": true},
      {"open": ["'''"], "close": "'''", "escape": "\\", "multiline": true},
      {
        "open": [
          "f\"", "F\"", "rf\"", "fr\"", "Rf\"", "fR\"", "rF\"", "Fr\"", "RF\"", "FR\"",
          "t\"", "T\"", "rt\"", "tr\"", "Rt\"", "tR\"", "rT\"", "Tr\"", "RT\"", "TR\""
        ],
        "close": "\"", "escape": "\\", "plain": ["{{", "\\{{"],
        "holes": [{"open": "{", "ends": "}:", "brackets": "()[]{}"}, {"open": "\\{", "ends": "}:", "brackets": "()[]{}"}]
      },
      {
        "open": [
          "f'", "F'", "rf'", "fr'", "Rf'", "fR'", "rF'", "Fr'", "RF'", "FR'",
          "t'", "T'", "rt'", "tr'", "Rt'", "tR'", "rT'", "Tr'", "RT'", "TR'"
        ],
        "close": "'", "escape": "\\", "plain": ["{{", "\\{{"],
        "holes": [{"open": "{", "ends": "}:", "brackets": "()[]{}"}, {"open": "\\{", "ends": "}:", "brackets": "()[]{}"}]
      },
      {
        "open": [
          "f\"\"\"", "F\"\"\"", "rf\"\"\"", "fr\"\"\"", "Rf\"\"\"", "fR\"\"\"", "rF\"\"\"", "Fr\"\"\"", "RF\"\"\"", "FR\"\"\"",
          "t\"\"\"", "T\"\"\"", "rt\"\"\"", "tr\"\"\"", "Rt\"\"\"", "tR\"\"\"", "rT\"\"\"", "Tr\"\"\"", "RT\"\"\"", "TR\"\"\""
        ],
        "close": "\"\"\"", "escape": "\\", "multiline": true, "plain": ["{{", "\\{{"],
        "holes": [{"open": "{", "ends": "}:", "brackets": "()[]{}"}, {"open": "\\{", "ends": "}:", "brackets": "()[]{}"}]
      },
      {
        "open": [
          "f'''", "F'''", "rf'''", "fr'''", "Rf'''", "fR'''", "rF'''", "Fr'''", "RF'''", "FR'''",
          "t'''", "T'''", "rt'''", "tr'''", "Rt'''", "tR'''", "rT'''", "Tr'''", "RT'''", "TR'''"
        ],
        "close": "'''", "escape": "\\", "multiline": true, "plain": ["{{", "\\{{"],
        "holes": [{"open": "{", "ends": "}:", "brackets": "()[]{}"}, {"open": "\\{", "ends": "}:", "brackets": "()[]{}"}]
      }
    ]
  },
  {
    "name": "shell",
    "files": ["*.sh", "*.bash", "*.ksh"],
    "comments": [{"open": "#", "starts_word": true}],
    "strings": [
      {"open": ["'"], "close": "'", "multiline": true},
      {"open": ["$'"], "close": "'", "escape": "\\", "multiline": true},
      {"open": ["`"], "close": "`", "escape": "\\", "multiline": true},
      {
        "kind": "arithmetic", "open": ["$((", "(("], "close": "))", "multiline": true,
        "holes": [{"open": "(", "ends": ")", "brackets": "()", "comments": false}]
      },
      {
        "open": ["\""], "close": "\"", "escape": "\\", "multiline": true,
        "holes": [
          {"open": "$(", "ends": ")", "brackets": "()", "block": {"open": "case", "close": "esac"}},
          {"open": "${", "ends": "}", "comments": false},
          {"open": "`", "ends": "`", "comments": false}
        ]
      },
      {
        "open": ["${"], "close": "}", "escape": "\\", "multiline": true, "quotes": "\"'`",
        "holes": [
          {"open": "$(", "ends": ")", "brackets": "()", "block": {"open": "case", "close": "esac"}},
          {"open": "${", "ends": "}", "comments": false}
        ]
      }
    ],
    "heredocs": [{"open": "<<", "posix": true}, {"open": "<<-", "indented": true, "posix": true}],
    "code": [
      "\\ #", "\\;#", "\\&#", "\\|#", "\\(#",
      "<<<", "$$", "\\\\", "\\\"", "\\'", "\\`", "\\$", "\\(", "\\)", "\\<"
    ]
  }
]
