[
  {
    "name": "Java",
    "files": ["*.java"],
    "comments": [{"open": "//"}, {"open": "/*", "close": "*/"}],
    "strings": [
      {"open": ["\""], "close": "\"", "escape": "\\"},
      {"open": ["'"], "close": "'", "escape": "\\"},
      {"open": ["\"\"\""], "close": "\"\"\"", "escape": "\\", "multiline": true}
    ]
  },
  {
    "name": "Go",
    "files": ["*.go"],
    "comments": [{"open": "//"}, {"open": "/*", "close": "*/"}],
    "strings": [
      {"open": ["\""], "close": "\"", "escape": "\\"},
      {"open": ["'"], "close": "'", "escape": "\\"},
      {"open": ["`"], "close": "`", "multiline": true}
    ]
  },
  {
    "name": "TOML",
    "files": ["*.toml"],
    "comments": [{"open": "#"}],
    "strings": [
      {"open": ["\""], "close": "\"", "escape": "\\"},
      {"open": ["'"], "close": "'"},
      {"open": ["\"\"\""], "close": "\"\"\"", "escape": "\\", "multiline": true},
      {"open": ["'''"], "close": "'''", "multiline": true}
    ]
  }
]
