// Reads a list of moves. Each line is FROM -> TO, and may go on with `inherit` and some keys, or
// else `new` and a path.
import shlex
import system
import ./settings_file
import ./tree_path { max_name_bytes, name_of }

// Both paths are relative to the top, and describe the tree as the earlier moves leave it.
// `inherit` has patterns for the keys that what moves takes from its new parent. A line with no
// `from` makes a new folder.
pub data Move { line_number: Int, from: Text?, to: Text, inherit: List<Text> = [] }

pub data BadMove { line_number: Int, message: Text }

// A pattern is a key, or the start of one followed by a star.
pub fn matches(pattern: Str, key: Str) -> Bool {
  claim result
    == if pattern.bytes.last() == '*' {
      pattern.bytes[..pattern.size - 1].is_prefix_of(key.bytes)
    } else {
      key == pattern
    }

  if pattern.strip_suffix("*") is some(start) { key.starts_with(start) } else { key == pattern }
}

fn is_pattern(word: Str) -> Bool { word == "*" or settings_file.is_key(word.trim_suffix("*")) }

fn check_below_top(path: Str, line_number: Int) {
  if path.split('/').any(name => name is "" | "." | ".." or name.has(0)) {
    fail BadMove { line_number, message: "a path has to lead down from the top, as a/b does" }
  }
}

// A name is measured as the disk holds it, where an escape for a raw byte is just that byte.
fn check_new_name(name: Str, line_number: Int) {
  if system.raw_name_bytes(name).size > max_name_bytes {
    message = "the new name is over the limit of {max_name_bytes} bytes"
    fail BadMove { line_number, message }
  }

  if system.encode_file_name(name) is none {
    fail BadMove { line_number, message: "no folder can have the new name" }
  }
}

fn parse_new_folder(path: Str, line_number: Int) -> Move {
  to = path.trim_suffix("/")
  check_below_top(to, line_number)
  check_new_name(name_of(to), line_number)
  Move { line_number, from: none, to }
}

fn parse_move(words: [Text], line_number: Int) -> Move {
  if words is ["new", path] and path != "->" { return parse_new_folder(path, line_number) }

  has_keys = words.size > 4 and words[3] == "inherit"
  if not (words.size == 3 or has_keys) or words[1] != "->" {
    other = if words[0] == "new" { "new PATH, " } else { "" }
    message = "expected {other}FROM -> TO, or FROM -> TO inherit KEY..."
    fail BadMove { line_number, message }
  }

  from = words[0].trim_suffix("/")
  to: Text = if words[2].strip_suffix("/") is some(parent) {
    tree_path.join(parent, name_of(from))
  } else {
    words[2]
  }

  check_below_top(from, line_number)
  check_below_top(to, line_number)
  check_new_name(name_of(to), line_number)

  inherit: List<Text> = if has_keys { words[4..] } else { [] }
  if inherit.first_where(word => not is_pattern(word)) is some(word) {
    fail BadMove { line_number, message: "{word} isn't a key, or the start of one and a *" }
  }

  Move { line_number, from, to, inherit }
}

pub fn parse(text: Str) -> List<Move> {
  var moves = List<Move>()
  for index, line in text.lines() {
    line_number = index + 1
    words = shlex.split(line, skip_comments: true)
      else fail BadMove { line_number, message: "a quote or an escape isn't finished" }

    if not words.is_empty() { moves.push(parse_move(words, line_number)) }
  }

  moves
}
