[
  {
    "name": "standard SQL",
    "files": ["*.sql"],
    "comments": [{"open": "--"}, {"open": "/*", "close": "*/", "nests": true}],
    "strings": [
      {"open": ["'"], "close": "'", "multiline": true},
      {"open": ["\""], "close": "\"", "multiline": true},
      {"open": ["`"], "close": "`"},
      {"open": ["E'", "e'"], "close": "'", "escape": "\\", "plain": ["''"], "multiline": true},
      {"open": ["q'[", "Q'[", "nq'[", "nQ'[", "Nq'[", "NQ'["], "close": "]'", "multiline": true},
      {"open": ["q'(", "Q'(", "nq'(", "nQ'(", "Nq'(", "NQ'("], "close": ")'", "multiline": true},
      {"open": ["q'{", "Q'{", "nq'{", "nQ'{", "Nq'{", "NQ'{"], "close": "}'", "multiline": true},
      {"open": ["q'<", "Q'<", "nq'<", "nQ'<", "Nq'<", "NQ'<"], "close": ">'", "multiline": true},
      {"open": ["$<tag>$"], "close": "$<tag>$", "tag": "A-Za-z0-9_", "multiline": true, "after_word": false}
    ]
  }
]
