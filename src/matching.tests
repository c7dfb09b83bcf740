import ./samples { chain_of, entries_listed }

fn sample() -> Chain {
  chain_of("1 1 a\n2 2 b", ["1\nreplace 3 3 a", "2\nwithdraw b\nadd 4 4 c"])
}

fn counts_for(listing: Str) -> List<Size> {
  count_differences(sample().revisions, entries_listed(listing))
}

test counts_for {
  "1 1 a\n2 2 b"            => [0, 1, 3]
  "3 3 a\n2 2 b"            => [1, 0, 2]
  "3 3 a\n4 4 c"            => [3, 2, 0]
  "3 3 a\n4 4 c\n9 9 stray" => [4, 3, 1]
  ""                        => [2, 2, 2]
}

test closest {
  [0]          => 0
  [1, 0, 2]    => 1
  [1, 3, 1, 2] => 2
}

test "only the latest revision passes" {
  expect passes(sample(), entries_listed("3 3 a\n4 4 c"))
  expect not passes(sample(), entries_listed("3 3 a\n2 2 b"))
}

test "the size and the checksum both have to agree" {
  expect not passes(sample(), entries_listed(each("3 9 a\n4 4 c", "9 3 a\n4 4 c")))
}

test "a withdrawn file that's still present fails, whatever it now is" {
  var entries = entries_listed("3 3 a\n4 4 c")
  entries["b"] = each(Entry.file(samples.file(2)), :file(samples.file(9)), :link, :special)
  expect not passes(sample(), entries)
}

test "a link or a pipe doesn't stand in for a file" {
  var entries = entries_listed("3 3 a")
  entries["c"] = each(Entry.link, :special)
  expect not passes(sample(), entries)
}

test "nothing passes against a broken chain" {
  expect not passes(chain_of("1 1 a", ["1\nreplace 2 2 b"]), entries_listed("1 1 a"))
}
