fn settings_of(text: Str) -> Settings { parse(text).settings }

test "each kind of line is read" {
  contents = parse("root\n# Note\n\n a=1 \nlock b = x = #y\r\nunset c\nlock unset d\nlock =")
  expect contents.is_root
  expect contents.settings == Map.of_pairs([
    ("a", Setting { value: "1" }),
    ("b", Setting { value: "x = #y", is_locked: true }),
    ("c", Setting { value: none }),
    ("d", Setting { value: none, is_locked: true }),
    ("lock", Setting { value: "" }),
  ])
}

expect parse("a = 1\ncurrency") fails BadLine { line_number: 2, mistake: :bad_line }
expect parse("unset a = 1") fails BadLine { line_number: 1, mistake: :bad_line }
expect parse("= 1") fails BadLine { line_number: 1, mistake: :bad_line }
expect parse("a/b = 1") fails BadLine { line_number: 1, mistake: :bad_key }
expect parse("a = 1\nunset a") fails BadLine { line_number: 2, mistake: :repeated_key }

test "a rewrite keeps comments, spacing and line ends" {
  text = "# Ours\r\n a=1\r\nb = 2\r\nc = 3\r\n# End"
  expect rewrite(text, settings_of(text)) == text
  expect rewrite(text, settings_of("z = 9\na = 1\nc = 4\nunset d"))
    == "# Ours\r\n a=1\r\nc = 4\r\n# End\r\nunset d\r\nz = 9\r\n"
}

test "a file is dropped only if it has nothing left in it" {
  expect rewrite("\na = 1\n", Settings()) is none
  expect rewrite("# Ours\na = 1\n", Settings()) == "# Ours\n"
  expect rewrite("root\na = 1\n", Settings()) == "root\n"
}

test "a byte-order mark stays at the start" {
  expect rewrite("\u{feff}a = 1\n", settings_of("b = 2")) == "\u{feff}b = 2\n"
  expect rewrite("\u{feff}", Settings()) is none
}

// Some keys are the format's own words.
type Key = a | b | lock | unset | root

fn drawn_settings(lines: [(Key, Text?, Bool)]) -> Settings {
  Map.of(lines, ((key, value, is_locked)) => {
    // Values only ever come from a line, so they're trimmed and have no line break.
    one_line = value.map(text => Text(text.replace("\n", " ").trim()))
    (Text(key.name), Setting { value: one_line, is_locked })
  })
}

test "what's written reads back" (first: [(Key, Text?, Bool)], second: [(Key, Text?, Bool)]) {
  text = rewrite("", drawn_settings(first)) else ""
  expect settings_of(text) == drawn_settings(first)
  expect settings_of(rewrite(text, drawn_settings(second)) else "") == drawn_settings(second)
}

test "no comment is lost, changed or reordered" (
  lines: [(Key, Bool, Text)],
  wanted: [(Key, Text?, Bool)],
) {
  var text = "", comments = List<Text>(), used = Set<Key>()
  for (key, is_indented, words) in lines {
    comments.push("{if is_indented { " \t" } else { "" }}#{words.replace("\n", " ")}\n")
    text.add(comments[comments.size - 1])
    if used.add(key) { text.add("{key} = 1\n") }
  }

  rewritten = rewrite(text, drawn_settings(wanted)) else ""
  kept = rewritten.split_inclusive('\n').filter(line => line.trim().starts_with("#"))
  expect kept.join("") == comments.join("")
}

test "any text is refused, or can be rewritten" (text: Text) {
  contents = parse(text) catch _ { return }
  expect settings_of(rewrite(text, contents.settings) else "") == contents.settings
}
