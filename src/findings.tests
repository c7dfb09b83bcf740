import ./samples { chain_of, entries_listed, file }

fn sample() -> Chain {
  chain_of("1 1 a\n2 2 b\n3 3 c", ["1\nreplace 4 4 a\nmove b -> d", "2\nreplace 5 5 a\nwithdraw c"])
}

// What's said of a folder at the latest revision, once one path holds something else.
fn after_putting(path: Str, entry: Entry?) -> (List<Problem>, List<Text>) {
  var entries = entries_listed("5 5 a\n2 2 d")
  if entry is some(found) { entries[path] = found } else { _ = entries.swap_remove(path) }
  (differences(sample(), entries).map(finding => finding.problem), unexplained(sample(), entries))
}

test after_putting {
  "a", :file(file(5)) => ([], [])
  "a", none           => ([:missing], [])
  "a", :file(file(1)) => ([:outdated(0)], [])
  "a", :file(file(4)) => ([:outdated(1)], [])
  "a", :file(file(2)) => ([:altered(file(2), file(5))], ["a"])
  "a", :link          => ([:not_a_file(:link)], ["a"])
  "b", :file(file(2)) => ([:left_behind(1, "d")], [])
  "c", :file(file(3)) => ([:withdrawn(2)], [])
  "c", :file(file(9)) => ([:withdrawn(2)], ["c"])
  "c", :link          => ([:withdrawn(2)], ["c"])
  "e", :file(file(3)) => ([:unlisted], ["e"])
}

test "paths come in order" {
  entries = entries_listed("9 9 z\n9 9 b")
  expect differences(sample(), entries).map(finding => finding.path) == ["a", "b", "d", "z"]
  expect unexplained(sample(), entries) == ["b", "z"]
}

test "an invalid amendment explains nothing" {
  chain = chain_of("", ["1\nadd 1 1 a\nreplace 1 1 b"])
  expect unexplained(chain, entries_listed("1 1 a")) == ["a"]
}
