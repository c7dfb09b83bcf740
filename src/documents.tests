const small = Fingerprint { checksum: 7, size: 3 }
const largest = Fingerprint { checksum: 4_294_967_295, size: Int.max_value() }

test "a manifest is read as cksum prints it" {
  expect parse_manifest("7 3 ./logs/run 1.txt\n4294967295 9223372036854775807 b") == Amendment {
    number: 0,
    changes: [
      Change { line: 1, action: :add("logs/run 1.txt", small) },
      Change { line: 2, action: :add("b", largest) },
    ],
  }

  expect parse_manifest("") == Amendment { number: 0, changes: [] }
}

test "an amendment has a number and four kinds of change" {
  text = "amendment 12\nadd 7 3 a\nreplace 7 3 b\nmove c -> \"d\"\nwithdraw e f\n"
  expect parse_amendment(text) == Amendment {
    number: 12,
    changes: [
      Change { line: 2, action: :add("a", small) },
      Change { line: 3, action: :replace("b", small) },
      Change { line: 4, action: :move("c", "d") },
      Change { line: 5, action: :withdraw("e f") },
    ],
  }
}

test "comments, blank lines and what a Windows editor adds are skipped" {
  expect parse_amendment("\u{feff}# Why\r\n\r\namendment 1\r\n  \r\nwithdraw #a\r\n")
    == Amendment { number: 1, changes: [Change { line: 5, action: :withdraw("#a") }] }
}

test "an amendment has to begin with its number" {
  text = each("", "withdraw a", "7 3 a", "amendment 0", "amendment -1", "amendment one")
  expect parse_amendment(text) fails Malformed { line: 1, .. }
}

test "a bad line is refused, with its number and the reason" {
  (content, message) = each(
    ("delete a", BadLine.unknown_action.message),
    ("amendment 2", BadLine.unknown_action.message),
    ("add", BadLine.bad_checksum.message),
    ("add 4294967296 3 a", BadLine.bad_checksum.message),
    ("add 7", BadLine.bad_size.message),
    ("add 7 -3 a", BadLine.bad_size.message),
    ("add 7 9223372036854775808 a", BadLine.bad_size.message),
    ("replace 7 3", BadLine.no_path.message),
    ("move a", names.BadPath.no_arrow.message),
    ("withdraw ../a", names.BadPath.not_plain.message),
  )

  failure = {
    _ = parse_amendment("amendment 1\n\n{content}\n")
    panic("it was accepted")
  } catch e {
    e
  }

  expect failure == Malformed { line: 3, message }
}
