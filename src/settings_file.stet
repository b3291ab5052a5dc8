// Reads and rewrites the text of a settings file.
import ./settings { Setting, Settings }
import ./tree_path

pub const name = "settings.conf"

pub fn path_in(folder_path: Str) -> Text { tree_path.join(folder_path, name) }

// `is_root` is true if the file says that its folder is the top of a tree.
pub data Contents { settings: Settings, is_root: Bool = false }

pub table Mistake | message: Str {
  bad_line        | "expected KEY = VALUE or unset KEY, with or without lock before it"
  bad_key         | "a key can only have letters, digits, dots, dashes and underscores"
  repeated_key    | "this key is already set on an earlier line"
}

pub data BadLine { line_number: Int, mistake: Mistake }

type Line = blank_or_comment | root | setting(Text, Setting)

// Some editors begin a file with this. `lines` skips it.
const byte_order_mark = "\u{feff}"

const key_bytes = ascii_set_where(c => c is 'a'..='z' | 'A'..='Z' | '0'..='9' | '.' | '-' | '_')

pub fn is_key(word: Str) -> Bool { not word.is_empty() and word.skip(0, key_bytes) == word.size }

fn is_comment(line: Str) -> Bool { line.trim().starts_with("#") }

pub fn has_comment(text: Str) -> Bool { text.lines().any(is_comment) }

fn parse_line(line: Str) -> Line {
  trimmed = line.trim()
  if trimmed.is_empty() or is_comment(trimmed) { return :blank_or_comment }
  if trimmed == "root" { return :root }

  (left, right) = trimmed.cut('=')
  words = left.words().list()
  is_locked = if right is none {
    match words {
      ["unset", _] => false
      ["lock", "unset", _] => true
      else => fail Mistake.bad_line
    }
  } else {
    match words {
      [_] => false
      ["lock", _] => true
      else => fail Mistake.bad_line
    }
  }

  key = words[words.size - 1]
  if not is_key(key) { fail Mistake.bad_key }
  :setting(key, Setting { value: right.map(text => Text(text.trim())), is_locked })
}

pub fn parse(text: Str) -> Contents {
  var contents = Contents { settings: Settings() }
  for index, line in text.lines() {
    line_number = index + 1
    match parse_line(line) catch mistake { fail BadLine { line_number, mistake } } {
      :blank_or_comment => {}
      :root => contents.is_root = true
      :setting(key, setting) => {
        if contents.settings.has(key) { fail BadLine { line_number, mistake: :repeated_key } }
        contents.settings[key] = setting
      }
    }
  }

  contents
}

pub fn format_line(key: Str, setting: Setting) -> Text {
  lock = if setting.is_locked { "lock " } else { "" }
  if setting.value is some(value) { "{lock}{key} = {value}" } else { "{lock}unset {key}" }
}

// Edits a valid file's text so that it says `wanted`. Comments and the lines that stay are kept
// byte for byte, and new keys go at the end, in order. Returns none if nothing is left to keep.
pub fn rewrite(text: Str, wanted: Settings) -> Text? {
  line_end = if text.contains("\r\n") { "\r\n" } else { "\n" }
  var output = "", written = Set<Text>(), rest = text.trim_prefix(byte_order_mark)
  while not rest.is_empty() {
    size = if rest.find('\n') is some(at) { at + 1 } else { rest.size }
    line = rest[..size]
    rest = rest[size..]
    parsed = parse_line(line) catch _ { panic("the text was parsed when it was read") }
    if parsed is :setting(key, had) {
      setting = wanted.get(key) else continue
      output.add(if setting == had { line } else { format_line(key, setting) + line_end })
      written.add(key)
    } else {
      output.add(line)
    }
  }

  for key in wanted.keys().sorted() {
    if written.has(key) { continue }
    if not output.is_empty() and not output.ends_with("\n") { output.add(line_end) }
    output.add(format_line(key, wanted[key]) + line_end)
  }

  if output.is_blank() { return none }
  if text.starts_with(byte_order_mark) { byte_order_mark + output } else { output }
}
