import ./samples { chain_of, file }

test "each revision has its own contents" {
  chain = chain_of("1 1 a\n2 2 b", ["1\nreplace 3 3 a\nadd 4 4 c", "2\nmove a -> d\nwithdraw b"])
  expect chain.broken is none and chain.last() == 2
  expect chain.contents_at(0) == Map.of_pairs([("a", file(1)), ("b", file(2))])
  expect chain.contents_at(1) == Map.of_pairs([("a", file(3)), ("b", file(2)), ("c", file(4))])
  expect chain.contents_at(2) == Map.of_pairs([("c", file(4)), ("d", file(3))])
  expect chain.latest == chain.contents_at(2)
}

test "amendments go by their numbers, and not the order that they're given in" {
  chain = chain_of("1 1 a", ["2\nmove b -> c", "1\nmove a -> b"])
  expect chain.broken is none and chain.latest.keys() == ["c"]
}

test "replacing what's absent invalidates the chain from there on" {
  chain = chain_of("1 1 a\n2 2 b", ["1\nwithdraw a", "2\nadd 5 5 c\nreplace 3 3 a", "3\nadd 4 4 d"])

  expect chain.describe_break() == "amendment 2, line 3: a is absent from the previous revision"
  expect chain.last() == 1 and chain.latest.keys() == ["b"]
}

test "a gap in the numbers breaks the chain" {
  chain = chain_of("", ["1\nadd 1 1 a", each("3", "9223372036854775807")])
  expect chain.describe_break() == "amendment 2 is missing"
  expect chain.last() == 1
}

test "of two amendments with one number, neither is applied" {
  chain = chain_of("", ["2\nadd 1 1 a", "1", "3", "2\nadd 1 1 b"])
  expect chain.describe_break() == "amendment 2 was given more than once"
  expect chain.last() == 1 and chain.latest.is_empty()
}

test "a manifest that lists a path twice defines no revision" {
  expect chain_of("1 1 a\n1 1 ./a", []) fails steps.Invalid { line: 2, fault: :filled_twice, .. }
}

test "a name can't be both a file and a folder" {
  expect chain_of(each("1 1 a\n1 1 a/b/c", "1 1 a/b/c\n1 1 a/b"), []) fails steps.Invalid {
    line: 2,
    fault: :file_and_folder,
    ..,
  }

  chain = chain_of("1 1 a/b\n1 1 a/c", ["1\nmove a/b -> a"])
  expect chain.describe_break()
    == "amendment 1, line 2: a would need one name to be both a file and a folder"
  expect chain.latest.keys() == ["a/b", "a/c"]
}

test "a file can give way to a folder of its name, and the other way around" {
  chain = chain_of("1 1 a\n1 1 a.txt", ["1\nmove a -> a/a", "2\nadd 2 2 a\nwithdraw a/a"])
  expect chain.broken is none and chain.latest["a"] == file(2)
}

type SmallNumber = Int where 1 <= it <= 4

test "the chain ends before the first number that isn't given just once" (
  numbers: List<SmallNumber>,
) {
  chain = chain_of("", numbers.map(number => "{number}\nadd 1 1 {number}"))
  var last = 0
  while numbers.count(number => number == last + 1) == 1 { last += 1 }
  expect chain.last() == last and chain.latest.size == last
  expect (chain.broken is none) == (numbers.size == last)
}
