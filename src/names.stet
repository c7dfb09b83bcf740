// How the path of an evidence file is spelled in a document or a report.
//
// Inside the program a path is a Text from `system.decode_file_name`, relative to the folder. It
// has just one spelling there, so two paths name the same file exactly when they're equal.
import system

pub table BadPath | message: Str {
  not_plain       | "a path must be relative, with no empty, . or .. part"
  has_nul         | "a path can't hold a zero byte"
  unclosed        | "a quoted path has no closing quote"
  bad_escape      | `a quoted path can only use the escapes \\, \" and \xHH`
  trailing_text   | "there's text after a quoted path"
  no_arrow        | "expected OLD -> NEW"
  unclear_arrow   | "quote a path that has an arrow in it"
}

const arrow = " -> "

// Reads a path that fills all of `field`, bare or in quotes.
pub fn parse(field: [u8]) -> Text {
  quoted = field.strip_prefix("\"") else return checked(field)
  (name, rest) = unquote(quoted)
  if not rest.is_empty() { fail BadPath.trailing_text }
  checked(name)
}

// Reads the two paths of "OLD -> NEW".
pub fn parse_pair(field: [u8]) -> (Text, Text) {
  if field.strip_prefix("\"") is some(quoted) {
    (name, rest) = unquote(quoted)
    second = rest.strip_prefix(arrow) else fail BadPath.no_arrow
    return (checked(name), parse(second))
  }

  at = field.find_bytes(arrow) else fail BadPath.no_arrow
  second = field[at + arrow.size..]
  if not second.starts_with("\"") and field[at + 1..].contains(arrow) { fail BadPath.unclear_arrow }
  (checked(field[..at]), parse(second))
}

// The last part of a path.
pub fn file_name(path: Str) -> Str { path.cut_last('/').1 else path }

// Spells a path so that `parse` reads it back, and so that it can't forge a line of a report or
// control a terminal.
pub fn spell(path: Str) -> Text {
  if not needs_quotes(path) { return path }
  var spelled = "\""
  for character in path.chars {
    if character.is_unsafe_to_print() {
      for byte in system.raw_name_bytes("{character}") { spelled.add("\\x{byte.hex(2)}") }
    } else {
      if character is '"' | '\\' { spelled.push('\\') }
      spelled.push_char(character)
    }
  }

  spelled + "\""
}

fn needs_quotes(path: Str) -> Bool {
  path.starts_with("\"")
    or path.trim() != path
    or path.contains("->")
    or path.chars.any(character => character.is_unsafe_to_print())
}

// Takes what follows an opening quote. Returns the name's bytes, and what follows the closing one.
fn unquote(quoted: [u8]) -> (List<u8>, [u8]) {
  var name = List<u8>(), rest = quoted
  loop {
    match rest {
      [] => fail BadPath.unclosed
      ['"', ..] => return (name, rest[1..])
      ['\\', 'x', _, _, ..] => {
        name.push(u8(rest[2..4].parse_digits(16) else fail BadPath.bad_escape))
        rest = rest[4..]
      }
      ['\\', '\\' | '"', ..] => {
        name.push(rest[1])
        rest = rest[2..]
      }
      ['\\', ..] => fail BadPath.bad_escape
      [byte, ..] => {
        name.push(byte)
        rest = rest[1..]
      }
    }
  }
}

fn checked(name: [u8]) -> Text {
  relative = name.strip_prefix("./") else name  // `find .` begins each path with this.
  if relative.has(0) { fail BadPath.has_nul }
  path = system.decode_file_name(relative)
  if path.split('/').any(segment => segment is "" | "." | "..") { fail BadPath.not_plain }
  path
}
