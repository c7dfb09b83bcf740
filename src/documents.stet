// Reads manifests and amendments. README.md describes both formats.
import ./fingerprints { Fingerprint }
import ./names

pub type Action =
  | add(path: Text, file: Fingerprint)
  | replace(path: Text, file: Fingerprint)
  | move(from: Text, to: Text)
  | withdraw(path: Text)

pub data Change { line: Int, action: Action }

// The original manifest has the number 0, and adds each of its files to an empty folder.
pub data Amendment { number: Int, changes: List<Change> }

pub data Malformed { line: Int, message: Text }

// `count` is how many changes the amendment says that it has, if it says.
data Header { number: Int, count: Int? }

table BadLine    | message: Str {
  no_header      | `expected "amendment N" first, where N is 1 or more`
  bad_count      | `expected "with N changes" after the number, where N is 0 or more`
  cut_short      | "the last change has no line break, so it may have been cut short"
  split_comment  | "a comment can't have a carriage return before the end of its line"
  unknown_action | "expected add, replace, move or withdraw"
  bad_checksum   | "expected a checksum, in decimal, from 0 to 4294967295"
  bad_size       | "expected a size in bytes after the checksum"
  no_path        | "expected a path"
}

const byte_order_mark: [u8; 3] = [0xef, 0xbb, 0xbf]

spec fn raw_lines(text: [u8]) -> [[u8]] {
  (if text.starts_with(byte_order_mark) { text[3..] } else { text }).parts('\n')
}

// What a line has before its ending. The first line's number is 1.
spec fn content_at(text: [u8], line: Int) -> [u8] {
  raw = raw_lines(text).get(line - 1) else return []
  if raw.ends_with("\r") { raw[..raw.size - 1] } else { raw }
}

// The numbers of the lines, up to `last`, that are neither blank nor comments.
spec fn statements(text: [u8], last: Int) -> [Int] {
  range_list(1, last + 1).filter(line => {
    content = content_at(text, line)
    content.first() != '#' and not content.trim().is_empty()
  })
}

spec fn is_split_comment(content: [u8]) -> Bool { content.first() == '#' and content.has('\r') }

spec fn comments_hide_nothing(text: [u8]) -> Bool {
  every line in 1..=raw_lines(text).size { not is_split_comment(content_at(text, line)) }
}

// Each statement gives one change, in order. How a line is read is only tested.
pub fn parse_manifest(text: [u8]) -> Amendment fails Malformed {
  claim if succeeds {
    result.changes.map(change => change.line) == statements(text, raw_lines(text).size)
  }

  claim if succeeds {
    every change in result.changes {
      change.action == parse_addition(content_at(text, change.line))
    }
  }

  claim if succeeds { comments_hide_nothing(text) }

  Amendment { number: 0, changes: parse_changes(proof_only(text), lines_of(text), parse_addition) }
}

// The first statement is the header, and each of the others gives one change, in order.
pub fn parse_amendment(text: [u8]) -> Amendment fails Malformed {
  claim if succeeds {
    lines = statements(text, raw_lines(text).size)
    lines.size > 0
      and result.number == parse_header(content_at(text, lines[0])).number
      and result.changes.map(change => change.line) == lines[1..]
  }

  claim if succeeds {
    every change in result.changes { change.action == parse_action(content_at(text, change.line)) }
  }

  claim if succeeds { result.number > 0 }
  claim if succeeds { comments_hide_nothing(text) }

  // With a count, it has just that many changes, and a line break follows each of them.
  claim if succeeds {
    lines = statements(text, raw_lines(text).size)
    lines.size > 0
      and if parse_header(content_at(text, lines[0])).count is some(count) {
        result.changes.size == count
          and every change in result.changes { change.line < raw_lines(text).size }
      }
  }

  lines = lines_of(text)
  first = lines.first() else fail Malformed { line: 1, message: BadLine.no_header.message }
  header = parse_line(first, parse_header)
  changes = parse_changes(proof_only(text), lines[1..], parse_action)
  if header.count is some(count) { refuse_incomplete(first, lines[1..], count) }
  Amendment { number: header.number, changes }
}

// A statement is a header or a change. A split comment is one with a carriage return inside, which
// is refused, since an editor may show the rest of it as a line of its own.
type LineKind = statement | split_comment

data Line { number: Int, kind: LineKind, content: [u8], has_line_break: Bool }

// Returns none for a line that's skipped: a blank one, or a comment that isn't split.
fn kind_of(content: [u8]) -> LineKind? {
  if content.starts_with("#") {
    return if content.has('\r') { :split_comment } else { none }
  }

  if content.trim().is_empty() { none } else { :statement }
}

spec fn are_statements(lines: [Line]) -> Bool {
  every line in lines { line.kind is :statement }
}

fn refuse_incomplete(header: Line, changes: [Line], count: Int) fails Malformed {
  claim succeeds == (changes.size == count and every line in changes { line.has_line_break })

  if changes.size != count {
    promised = count.with_noun("change", "changes")
    fail Malformed {
      line: header.number,
      message: "the header says {promised}, but the amendment has {changes.size}",
    }
  }

  if changes.first_where(line => not line.has_line_break) is some(cut) {
    fail Malformed { line: cut.number, message: BadLine.cut_short.message }
  }
}

// The lines that have to be parsed or refused, in order, so that the first bad one is blamed.
fn lines_of(text: [u8]) -> List<Line> {
  claim if are_statements(result) {
    result.map(line => line.number) == statements(text, raw_lines(text).size)
      and comments_hide_nothing(text)
  }

  claim every line in result { line.content == content_at(text, line.number) }
  claim every line in result { line.has_line_break == (line.number < raw_lines(text).size) }

  body = text.strip_prefix(byte_order_mark) else text
  last = body.split('\n').count()
  var lines = List<Line>(), number = 0
  for raw in body.split('\n') {
    invariant 0 <= number <= raw_lines(text).size and _rest.remaining() == raw_lines(text)[number..]
    invariant every line in lines { line.content == content_at(text, line.number) }
    invariant if are_statements(lines) {
      lines.map(line => line.number) == statements(text, number)
        and every line in 1..=number { not is_split_comment(content_at(text, line)) }
    }

    number += 1
    content = raw.strip_suffix("\r") else raw
    prove content == content_at(text, number)
    kind = kind_of(content) else continue
    lines.push(Line { number, kind, content, has_line_break: number < last })
  }

  lines
}

// `text` is the document that the lines come from.
fn parse_changes(
  text: ProofOnly<[u8]>,
  lines: [Line],
  parse: fn([u8]) -> Action fails BadLine | names.BadPath,
) -> List<Change> fails Malformed {
  proved require every line in lines { line.content == content_at(text, line.number) }
  claim if succeeds {
    result.map(change => change.line) == lines.map(line => line.number)
  }

  claim if succeeds {
    every change in result {
      parse(content_at(text, change.line)) returns action and change.action == action
    }
  }

  claim if succeeds { are_statements(lines) }

  var changes = List<Change>()
  for line in lines {
    changes.push(Change { line: line.number, action: parse_line(line, parse) })
  }

  changes
}

// Parses a statement, or refuses a split comment. Any failure has the line's number.
fn parse_line<T: Owned>(line: Line, parse: fn([u8]) -> T fails BadLine | names.BadPath) -> T
    fails Malformed {
  if line.kind is :split_comment {
    fail Malformed { line: line.number, message: BadLine.split_comment.message }
  }

  parse(line.content) catch e {
    message = match e {
      BadLine(problem) => problem.message
      names.BadPath(problem) => problem.message
    }

    fail Malformed { line: line.number, message }
  }
}

fn parse_addition(content: [u8]) -> Action {
  (path, file) = parse_listing(content)
  :add(path, file)
}

// Reads "amendment N", or "amendment N with COUNT changes".
fn parse_header(content: [u8]) -> Header {
  words = (content.strip_prefix("amendment ") else fail BadLine.no_header).words().list()
  digits = words.first() else fail BadLine.no_header
  number = whole_number(digits) else fail BadLine.no_header
  if number < 1 { fail BadLine.no_header }
  count: Int? = match words[1..] {
    [] => none
    ["with", counted, "change" | "changes"] => whole_number(counted) else fail BadLine.bad_count
    ["with", ..] => fail BadLine.bad_count
    else => fail BadLine.no_header
  }

  Header { number, count }
}

fn parse_action(content: [u8]) -> Action {
  (verb, after_verb) = content.cut(' ')
  rest = after_verb else []
  match verb.utf8() else fail BadLine.unknown_action {
    "add" => parse_addition(rest)
    "replace" => {
      (path, file) = parse_listing(rest)
      :replace(path, file)
    }
    "move" => {
      (from, to) = names.parse_pair(rest)
      :move(from, to)
    }
    "withdraw" => :withdraw(names.parse(rest))
    else => fail BadLine.unknown_action
  }
}

// Reads "CHECKSUM SIZE PATH".
fn parse_listing(content: [u8]) -> (Text, Fingerprint) {
  (first, after_first) = content.cut(' ')
  number = whole_number(first) else fail BadLine.bad_checksum
  checksum = u32.of(number) else fail BadLine.bad_checksum
  (second, path) = (after_first else fail BadLine.bad_size).cut(' ')
  size = whole_number(second) else fail BadLine.bad_size
  (names.parse(path else fail BadLine.no_path), Fingerprint { checksum, size })
}

fn whole_number(digits: [u8]) -> Int? { Int.of(try digits.to_u64()) }
