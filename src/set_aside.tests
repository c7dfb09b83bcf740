import ./samples { chain_after, chain_of, entries_listed }
import ./verdicts

// Whether a file new/x that's listed as `contents` is ignored, after amendments that are parted by
// " / ".
fn ignores(amendments: Str, contents: Str) -> Bool {
  chain = chain_after("1 1 a\n2 2 b\n4294967295 0 empty", amendments)
  survey = Survey { entries: entries_listed("{contents} new/x"), documents: [] }
  for_chain(chain, survey, ["x"]).ignored == ["new/x"]
}

test "withdrawn contents aren't ignored, whatever becomes of them or of their path" {
  rest = each("", "\nadd 3 3 a", "\nmove b -> a", "\nadd 1 1 c", " / add 1 1 a", " / withdraw z")
  expect not ignores("withdraw a{rest}", "1 1")
  expect not ignores("add 3 3 a\nwithdraw a", "1 1")
}

test "a file's contents count as they were listed when it was withdrawn" {
  expect not ignores("move a -> c / withdraw c", "1 1")
  expect not ignores("replace 3 3 a / withdraw a", "3 3")
  expect ignores("replace 3 3 a / withdraw a", each("1 1", "3 1", "1 3"))
}

test "only a valid amendment's withdraw line counts, and not for an empty file" {
  expect ignores(each("replace 3 3 a", "move a -> c"), "1 1")
  expect ignores("withdraw a\n{each("withdraw z", "add 3 3 b/c")}", "1 1")
  expect ignores("withdraw z / withdraw a", "1 1")
  expect ignores("withdraw empty", "4294967295 0")
}

test "a document is left out, even with withdrawn contents" {
  survey = Survey { entries: entries_listed("1 1 x"), documents: ["x"] }
  verdict = verdicts.decide(chain_of("1 1 a", ["1\nwithdraw a"]), survey, ["x"])
  expect verdict.passes and verdict.aside.left_out == ["x"] and verdict.aside.ignored == []
}
