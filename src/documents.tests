import system
import ./samples { Few, Piece, bytes_of, path_of }

const small = Fingerprint { checksum: 7, size: 3 }
const largest = Fingerprint { checksum: 4_294_967_295, size: Int.max_value() }

test "a manifest is read as cksum prints it" {
  expect parse_manifest("7 3 ./logs/run 1.txt\n4294967295 9223372036854775807 b") == Amendment {
    number: 0,
    changes: [
      Change { line: 1, action: :add("logs/run 1.txt", small) },
      Change { line: 2, action: :add("b", largest) },
    ],
  }

  expect parse_manifest("") == Amendment { number: 0, changes: [] }
}

test "an amendment has a number and four kinds of change" {
  text = "amendment 12\nadd 7 3 a\nreplace 7 3 b\nmove c -> \"d\"\nwithdraw e f\n"
  expect parse_amendment(text) == Amendment {
    number: 12,
    changes: [
      Change { line: 2, action: :add("a", small) },
      Change { line: 3, action: :replace("b", small) },
      Change { line: 4, action: :move("c", "d") },
      Change { line: 5, action: :withdraw("e f") },
    ],
  }
}

test "comments, blank lines and what a Windows editor adds are skipped" {
  expect parse_amendment("\u{feff}# Why\r\n\r\namendment 1\r\n  \r\nwithdraw #a\r\n")
    == Amendment { number: 1, changes: [Change { line: 5, action: :withdraw("#a") }] }
}

test "an amendment has to begin with its number" {
  text = each("", "withdraw a", "7 3 a", "amendment 0", "amendment -1", "amendment one")
  expect parse_amendment(text) fails Malformed { line: 1, .. }
}

fn refusal_of(text: Str) -> Malformed {
  _ = parse_amendment(text) catch e { return e }
  panic("it was accepted")
}

test "a header may give a count, and is otherwise read as it is without one" {
  (count, rest) = each(
    (0, ""),
    (0, "\n# Nothing to change."),
    (1, "\nwithdraw a\n"),
    (2, " \r\n\r\nmove a -> b\r\n# Why\r\nwithdraw c\r\n# The end."),
    (1, "\nwithdraw a\n  "),
  )

  expect parse_amendment("amendment 2 with {count} {each("change", "changes")}{rest}")
    == parse_amendment("amendment 2{rest}")
}

test "a header with a mistake after its number is refused" {
  (rest, problem): (Str, BadLine) = each(
    ("with", :bad_count),
    ("with 0", :bad_count),
    ("with changes", :bad_count),
    ("with no changes", :bad_count),
    ("with -0 changes", :bad_count),
    ("with 0 files", :bad_count),
    ("with 0 changes more", :bad_count),
    ("with 9223372036854775808 changes", :bad_count),
    ("0 changes", :no_header),
    ("wit", :no_header),
  )

  expect refusal_of("amendment 2 {rest}\n") == Malformed { line: 1, message: problem.message }
}

test "an amendment that doesn't keep to its count is refused, with the reason" {
  expect refusal_of("# Why\namendment 1 with 1 changes\n# withdraw a\n")
    == Malformed { line: 2, message: "the header says 1 change, but the amendment has 0" }
  expect refusal_of("amendment 1 with 0 changes\nwithdraw a\n")
    == Malformed { line: 1, message: "the header says 0 changes, but the amendment has 1" }
  expect refusal_of("amendment 1 with 1 change\n\nwithdraw a{each("", "\r", " ")}")
    == Malformed { line: 3, message: BadLine.cut_short.message }
}

test "a bad line is refused, with its number and the reason" {
  (content, message) = each(
    ("delete a", BadLine.unknown_action.message),
    ("amendment 2", BadLine.unknown_action.message),
    ("add", BadLine.bad_checksum.message),
    ("add 4294967296 3 a", BadLine.bad_checksum.message),
    ("add 7", BadLine.bad_size.message),
    ("add 7 -3 a", BadLine.bad_size.message),
    ("add 7 9223372036854775808 a", BadLine.bad_size.message),
    ("replace 7 3", BadLine.no_path.message),
    ("move a", names.BadPath.no_arrow.message),
    ("withdraw ../a", names.BadPath.not_plain.message),
  )

  expect refusal_of("amendment 1\n\n{content}\n") == Malformed { line: 3, message }
}

test "a comment may have a carriage return only as the last byte of its line" {
  (above, below, line) = each(
    ("", "", 1),
    ("\u{feff}", "\namendment 1", 1),
    ("amendment 1\n", "", 2),
    ("amendment 1 with 1 change\r\n", "\r\n", 2),
    ("amendment 1\n\n", "\ndelete a", 3),
  )

  expect refusal_of("{above}{each("#\r\r", "#\r ", "#\r#", "# why\rwithdraw a")}{below}")
    == Malformed { line, message: BadLine.split_comment.message }
}

test "a bad line is blamed before a later comment with a carriage return" {
  expect refusal_of("amendment 1\ndelete a\n#\ra")
    == Malformed { line: 2, message: BadLine.unknown_action.message }
}

test "a blank line or a path may have a carriage return in it" {
  expect parse_amendment("amendment 1\n\r \r\r\nwithdraw #\ra\n#\r").changes
    == [Change { line: 3, action: :withdraw("#\ra") }]
}

// The rest draws documents, and writes them out as README.md says, with no help from the program.
type Spelling = bare | after_dot | quoted | in_hex
data DrawnPath { pieces: List<Piece>, spelling: Spelling }

type Drawn =
  | add(DrawnPath, Fingerprint)
  | replace(DrawnPath, Fingerprint)
  | move(DrawnPath, DrawnPath)
  | withdraw(DrawnPath)

type Filler = comment(List<Piece>) | empty | spaces
data Framing { fillers: List<Filler>, has_carriage_return: Bool }
data Ends { has_byte_order_mark: Bool, has_last_line_feed: Bool }

fn DrawnPath.meaning(self) -> Text { system.decode_file_name(path_of(@pieces)) }

// A path that can't go bare is quoted, whatever its spelling.
fn DrawnPath.written(self, is_moved: Bool = false) -> List<u8> {
  name = path_of(@pieces)
  can_go_bare =
    not name.has('\n') and not name.ends_with("\r") and not (is_moved and name.contains("->"))
  match @spelling {
    :bare if can_go_bare and not name.starts_with(`"`) => name
    :after_dot if can_go_bare => concat(["./", name])
    :in_hex => concat([`"`, name.map(byte => "\\x{byte.hex(2)}").join(""), `"`])
    else => concat([`"`, name.replace(`\`, `\\`).replace(`"`, `\"`).replace("\n", `\x0A`), `"`])
  }
}

fn listing_of(path: DrawnPath, file: Fingerprint) -> List<u8> {
  concat(["{file.checksum} {file.size} ", path.written()])
}

fn Drawn.written(self) -> List<u8> {
  match self {
    :add(path, file) => concat(["add ", listing_of(path, file)])
    :replace(path, file) => concat(["replace ", listing_of(path, file)])
    :move(from, to) => concat(["move ", from.written(true), " -> ", to.written(true)])
    :withdraw(path) => concat(["withdraw ", path.written()])
  }
}

fn Drawn.meaning(self) -> Action {
  match self {
    :add(path, file) => :add(path.meaning(), file)
    :replace(path, file) => :replace(path.meaning(), file)
    :move(from, to) => :move(from.meaning(), to.meaning())
    :withdraw(path) => :withdraw(path.meaning())
  }
}

data Page { lines: List<List<u8>> = [] }

// Returns the number of the line that `content` is on.
fn Page.write(edit self, content: [u8], framing: Framing) -> Int {
  ending = if framing.has_carriage_return { "\r" } else { "" }
  for filler in framing.fillers {
    @lines.push(match filler {
      :comment(pieces) =>
        concat(["#", bytes_of(pieces).filter(byte => byte is not '\n' | '\r'), ending])
      :empty => concat([ending])
      :spaces => concat([" \t ", ending])
    })
  }

  @lines.push(concat([content, ending]))
  @lines.size
}

fn Page.text(self, ends: Ends) -> List<u8> {
  concat([
    if ends.has_byte_order_mark { "\u{feff}" } else { "" },
    @lines.join(['\n']),
    if ends.has_last_line_feed { "\n" } else { "" },
  ])
}

test "each line of a drawn manifest is read as it was meant" (
  listed: List<(DrawnPath, Fingerprint, Framing)>,
  ends: Ends,
) {
  var page = Page {}, changes = List<Change>()
  for (path, file, framing) in listed {
    line = page.write(listing_of(path, file), framing)
    changes.push(Change { line, action: :add(path.meaning(), file) })
  }

  expect parse_manifest(page.text(ends)) == Amendment { number: 0, changes }
}

type Number = Int where it >= 1

test "each line of a drawn amendment is read as it was meant" (
  number: Number,
  top: Framing,
  drawn: List<(Drawn, Framing)>,
  ends: Ends,
) {
  var page = Page {}, changes = List<Change>()
  _ = page.write("amendment {number}", top)
  for (change, framing) in drawn {
    changes.push(Change { line: page.write(change.written(), framing), action: change.meaning() })
  }

  expect parse_amendment(page.text(ends)) == Amendment { number, changes }
}

test "a drawn amendment with a count is read whole, and refused wherever it's cut short" (
  number: Number,
  top: Framing,
  drawn: Few<(Drawn, Framing), 1, 3>,
  has_byte_order_mark: Bool,
) {
  var page = Page {}, changes = List<Change>()
  _ = page.write("amendment {number} with {drawn.size} {each("change", "changes")}", top)
  header_size = page.text(Ends { has_byte_order_mark, has_last_line_feed: false }).size
  for (change, framing) in drawn {
    changes.push(Change { line: page.write(change.written(), framing), action: change.meaning() })
  }

  text = page.text(Ends { has_byte_order_mark, has_last_line_feed: true })
  expect parse_amendment(text) == Amendment { number, changes }

  start = text[..header_size].find_last_bytes("with") else panic("the header has a count")
  for size in start + 1..text.size { expect parse_amendment(text[..size]) fails Malformed { .. } }
}

test "a line with a mistake at its start is refused, and not skipped" (
  slip: Piece,
  path: DrawnPath,
  change: Drawn,
  framing: Framing,
  ends: Ends,
) {
  // These would leave a comment, two lines or another checksum.
  start = bytes_of([slip])
  if start is ['#' | '\n' | '0'..='9'] { return }

  is_manifest = each(true, false)
  first = if is_manifest { listing_of(path, small) } else { concat(["amendment 1"]) }
  good = if is_manifest { first } else { change.written() }
  var page = Page {}
  _ = page.write(first, framing)
  line = page.write(concat([start, good]), framing)
  _ = page.write(good, framing)
  text = page.text(ends)
  refused_at = {
    _ = if is_manifest { parse_manifest(text) } else { parse_amendment(text) }
    panic("it was accepted")
  } catch e {
    e.line
  }

  expect refused_at == line
}
