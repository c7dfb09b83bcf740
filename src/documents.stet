// Reads manifests and amendments. README.md describes both formats.
import ./fingerprints { Fingerprint }
import ./names

pub type Action =
  | add(path: Text, file: Fingerprint)
  | replace(path: Text, file: Fingerprint)
  | move(from: Text, to: Text)
  | withdraw(path: Text)

pub data Change { line: Int, action: Action }

// The original manifest has the number 0, and adds each of its files to an empty folder.
pub data Amendment { number: Int, changes: List<Change> }

pub data Malformed { line: Int, message: Text }

table BadLine    | message: Str {
  no_header      | `expected "amendment N" first, where N is 1 or more`
  unknown_action | "expected add, replace, move or withdraw"
  bad_checksum   | "expected a checksum, in decimal, from 0 to 4294967295"
  bad_size       | "expected a size in bytes after the checksum"
  no_path        | "expected a path"
}

pub fn parse_manifest(text: [u8]) -> Amendment fails Malformed {
  var changes = List<Change>()
  each_line(text, (line, content) => {
    (path, file) = parse_listing(content)
    changes.push(Change { line, action: :add(path, file) })
  })

  Amendment { number: 0, changes }
}

pub fn parse_amendment(text: [u8]) -> Amendment fails Malformed {
  var header: Int? = none, changes = List<Change>()
  each_line(text, (line, content) => {
    if header is none {
      header = parse_header(content)
    } else {
      changes.push(Change { line, action: parse_action(content) })
    }
  })

  number = header else fail Malformed { line: 1, message: BadLine.no_header.message }
  Amendment { number, changes }
}

// Passes on each line that isn't blank or a comment, and adds its number to any failure.
fn each_line(text: [u8], handle: fn(Int, [u8]) fails BadLine | names.BadPath) fails Malformed {
  byte_order_mark: [u8; 3] = [0xef, 0xbb, 0xbf]
  var line = 0
  for raw in (text.strip_prefix(byte_order_mark) else text).split('\n') {
    line += 1
    content = raw.strip_suffix("\r") else raw
    if content.trim().is_empty() or content.starts_with("#") { continue }
    handle(line, content) catch e {
      message = match e {
        BadLine(problem) => problem.message
        names.BadPath(problem) => problem.message
      }

      fail Malformed { line, message }
    }
  }
}

fn parse_header(content: [u8]) -> Int {
  digits = content.strip_prefix("amendment ") else fail BadLine.no_header
  number = whole_number(digits.trim()) else fail BadLine.no_header
  if number < 1 { fail BadLine.no_header }
  number
}

fn parse_action(content: [u8]) -> Action {
  (verb, after_verb) = content.cut(' ')
  rest = after_verb else []
  match verb.utf8() else fail BadLine.unknown_action {
    "add" => {
      (path, file) = parse_listing(rest)
      :add(path, file)
    }
    "replace" => {
      (path, file) = parse_listing(rest)
      :replace(path, file)
    }
    "move" => {
      (from, to) = names.parse_pair(rest)
      :move(from, to)
    }
    "withdraw" => :withdraw(names.parse(rest))
    else => fail BadLine.unknown_action
  }
}

// Reads "CHECKSUM SIZE PATH".
fn parse_listing(content: [u8]) -> (Text, Fingerprint) {
  (first, after_first) = content.cut(' ')
  number = whole_number(first) else fail BadLine.bad_checksum
  checksum = u32.of(number) else fail BadLine.bad_checksum
  (second, path) = (after_first else fail BadLine.bad_size).cut(' ')
  size = whole_number(second) else fail BadLine.bad_size
  (names.parse(path else fail BadLine.no_path), Fingerprint { checksum, size })
}

fn whole_number(digits: [u8]) -> Int? { Int.of(try digits.to_u64()) }
