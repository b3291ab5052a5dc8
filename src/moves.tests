test "a list has moves, comments and blank lines" {
  expect parse("# Plan\n\na/b -> c/d\n'old ones/' -> c/ inherit x y.*  # Why\r\na/e -> /") == [
    Move { line_number: 3, from: "a/b", to: "c/d" },
    Move { line_number: 4, from: "old ones", to: "c/old ones", inherit: ["x", "y.*"] },
    Move { line_number: 5, from: "a/e", to: "e" },
  ]
}

test "a line with the wrong shape is refused" {
  line = each("a", "a b", "a => b", "a -> b c", "a -> b inherit", "a -> b keep x", "'a -> b")
  expect parse("x -> y\n{line}") fails BadMove { line_number: 2, .. }
}

test "no path leaves the tree, or names its top" {
  path = each("..", "../a", "a/../b", "./a", "/a", "a//b", "''", "a\u{0}")
  expect parse("{path} -> x") fails BadMove { .. }
  expect parse("x -> {path}") fails BadMove { .. }
}

expect parse("/ -> x") fails BadMove { .. }
expect parse("a -> b inherit x,y") fails BadMove { .. }
expect parse("a -> b inherit *.x") fails BadMove { .. }

expect matches("*", "currency") and matches("filter.*", "filter.region") and matches("a", "a")
expect not matches("filter.*", "filters") and not matches("filter", "filter.region")

test "any text is read or refused" (text: Text) {
  _ = parse(text) catch _ {}
}

test "`new` and a path makes a folder, and one that's called new can still be moved" {
  expect parse("new a/b\nnew 'c d/'  # Why\nnew -> e\nnew new") == [
    Move { line_number: 1, from: none, to: "a/b" },
    Move { line_number: 2, from: none, to: "c d" },
    Move { line_number: 3, from: "new", to: "e" },
    Move { line_number: 4, from: none, to: "new" },
  ]
}

test "a new folder needs just one path, which a move could have" {
  rest = each("", "->", "a b", "a inherit k", "/", "..", "/a", "a//b", "''", "a".repeat(256))
  expect parse("new {rest}") fails BadMove { line_number: 1, .. }
}
