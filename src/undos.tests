import ./documents
import ./samples { chain_after, chain_of }

// Whether `line` is an undo, after amendments that are parted by " / ".
fn undoes(amendments: Str, line: Str) -> Bool {
  chain = chain_after("1 1 a\n2 2 b", amendments)
  expect chain.broken is none
  actions = documents.parse_amendment("amendment 9\n{line}").changes.map(change => change.action)
  among(actions, chain) == actions
}

test "a path may not get back contents that it had" {
  expect undoes("replace 3 3 a\nadd 1 1 copy", "replace 1 1 a")
  expect undoes("move a -> c", each("add 1 1 a", "move c -> a"))
  expect undoes("move a -> c / move c -> d / add 3 3 e", each("move d -> a", "move d -> c"))
  expect not undoes("move a -> c", each("move b -> a", "move c -> d", "add 3 3 a"))
}

test "contents that the latest revision has nowhere may not come back anywhere" {
  expect undoes(each("withdraw a", "replace 3 3 a"), each("add 1 1 c", "replace 1 1 b"))
  expect undoes("add 3 3 c / withdraw c", "add 3 3 d")
  expect not undoes("withdraw a\nadd 1 1 copy", each("add 1 1 c", "replace 1 1 b"))
  expect not undoes("withdraw a", each("add 1 2 c", "add 2 1 c"))
}

test "only a path that every revision has had may be withdrawn" {
  expect undoes(each("add 3 3 c", "move a -> c", "add 3 3 c / withdraw b"), "withdraw c")
  expect undoes("withdraw a / add 1 1 a", "withdraw a")
  expect not undoes(each("replace 3 3 a", "move a -> b\nmove b -> a"), "withdraw a")
  expect not undoes("add 3 3 c", "move c -> d")
}

test "nothing is an undo before the first amendment" {
  expect among([:withdraw("a"), :add("c", samples.file(1))], chain_of("1 1 a", [])) == []
}
