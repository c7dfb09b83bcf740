import system

test parse {
  "logs/run 1.txt" => "logs/run 1.txt"
  "./a"            => "a"
  `./"a`           => `"a`
  `a\x41`          => `a\x41`
  `"a\x0a\"b\\"`   => "a\n\"b\\"
  `"caf\xc3\xa9"`  => "café"
}

test parse_pair {
  "a b -> c d"    => ("a b", "c d")
  `"a -> b" -> c` => ("a -> b", "c")
  `a -> "b -> c"` => ("a", "b -> c")
}

test file_name {
  "a"       => "a"
  "a/b/.c"  => ".c"
  `a/b\c d` => `b\c d`
}

test spell {
  "logs/café 1.txt" => "logs/café 1.txt"
  "a\nPASS"         => `"a\x0aPASS"`
  "a "              => `"a "`
  `"a\`             => `"\"a\\"`
}

test "a path can't leave the folder, or have a second spelling" {
  path = each("", "/a", "a/", "a//b", ".", "..", "../a", "a/../b", "a/./b", `"\x2e\x2e/a"`)
  expect parse(path) fails :not_plain
}

test "badly written paths are refused" {
  expect parse(`"a\x00"`) fails :has_nul
  expect parse(`"a`) fails :unclosed
  expect parse(each(`"a\n"`, `"a\x4"`, `"a\x+1"`, `"a\`)) fails :bad_escape
  expect parse(`"a" b`) fails :trailing_text
  expect parse_pair(each("a b", `"a" b`)) fails :no_arrow
  expect parse_pair(each("a -> b -> c", "a -> -> c")) fails :unclear_arrow
}

test "any name that Linux allows is spelled safely, and reads back" (bytes: List<u8>) {
  name = system.decode_file_name(bytes.filter(byte => byte is not 0 | '/'))
  if name is "" | "." | ".." { return }
  spelled = spell(name)
  expect not spelled.chars.any(character => character.is_unsafe_to_print())
  expect parse(spelled) == name
  expect parse_pair("{spelled} -> {spelled}") == (name, name)
}
