[
  {
    "name": "Pascal",
    "files": ["*.pas"],
    "comments": [{"open": "//"}, {"open": "{", "close": "}"}, {"open": "(*", "close": "*)"}],
    "strings": [{"open": ["'"], "close": "'"}]
  }
]
