[
  {
    "name": "MySQL",
    "files": ["*.sql"],
    "comments": [{"open": "--"}, {"open": "#"}, {"open": "/*", "close": "*/"}],
    "strings": [
      {"open": ["'"], "close": "'", "escape": "\\", "multiline": true},
      {"open": ["\""], "close": "\"", "escape": "\\", "multiline": true},
      {"open": ["`"], "close": "`"}
    ]
  }
]
