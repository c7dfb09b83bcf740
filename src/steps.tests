const one = Fingerprint { checksum: 1, size: 1 }
const two = Fingerprint { checksum: 2, size: 2 }
const three = Fingerprint { checksum: 3, size: 3 }

// The previous revision has the files a and b.
fn steps_of(lines: Str) -> Steps {
  previous: Contents = Map.of_pairs([("a", one), ("b", two)])
  work_out(previous, documents.parse_amendment("amendment 1\n{lines}").changes)
}

test "each kind of change" {
  expect steps_of("add 3 3 c") == Map.of_pairs([("c", Step { old_file: :absent, after: three })])
  expect steps_of("replace 3 3 a")
    == Map.of_pairs([("a", Step { old_file: :replaced(one), after: three })])
  expect steps_of("withdraw a")
    == Map.of_pairs([("a", Step { old_file: :withdrawn(one), after: none })])
  expect steps_of("move a -> c") == Map.of_pairs([
    ("a", Step { old_file: :moved(one, "c"), after: none }),
    ("c", Step { old_file: :absent, after: one }),
  ])
}

test "changes take effect together" {
  swapped = steps_of("move a -> b\nmove b -> a")
  expect swapped["a"].after == two and swapped["b"].after == one

  refilled = steps_of("add 3 3 a\nmove a -> old/a")
  expect refilled["a"].after == three and refilled["old/a"].after == one
}

test "what's absent from the previous revision can't be changed, even if it has just been added" {
  change = each("replace 1 1 c", "move c -> d", "withdraw c")
  expect steps_of(change) fails Invalid { line: 2, path: "c", fault: :absent }
  expect steps_of("add 3 3 c\n{change}") fails Invalid { line: 3, path: "c", fault: :absent }
}

test "no file is overwritten in passing" {
  expect steps_of(each("add 3 3 b", "move a -> b")) fails Invalid {
    path: "b",
    fault: :occupied,
    ..,
  }
}

test "two changes can't compete for a path" {
  expect steps_of("withdraw a\nmove a -> c") fails Invalid { line: 3, fault: :taken_twice, .. }
  expect steps_of("add 3 3 c\nmove a -> c") fails Invalid { line: 3, fault: :filled_twice, .. }
  expect steps_of("replace 3 3 b\nmove a -> b") fails Invalid { line: 3, fault: :filled_twice, .. }
}
