test "a marker is found in capitals, before a label, or as a tag" {
  line = each("TODO", "FIXME x", "todo: x", "Hack(ann)", "@todo x", "Slow. XXX x", "slow TODO: x")
  expect after_marker(line) is not none
}

test "prose or code that only mentions a marker has none" {
  line = each("the TODO list", "hack around it", "TODOS: x", "MY_TODO: x", `print("TODO: x")`, "")
  expect after_marker(line) is none
}

test "a marker can follow any punctuation" {
  line = each(
    "[TODO] x",
    "Slow (TODO cache it)",
    "!!!TODO: x",
    "--TODO x",
    "=== FIXME x",
    "⚠ TODO x",
    "- todo: x",
    `\todo x`,
    "note:TODO: x",
    "f();TODO(ann) x",
    "f();//TODO x",
    "Why? TODO x",
    "1) TODO x",
  )
  expect after_marker(line) is not none
}

test "part of a name isn't a marker" {
  line = each(
    "mail ann@hack.example",
    "see docs/TODO.md",
    "TODO.txt has more",
    "in /tmp/XXX",
    "ctx = context.TODO()",
    "555-XXX-XXXX",
    "rows[XXX]",
  )
  expect after_marker(line) is none
}
