// The text that the commands print.
import ./names
import ./steps { Contents }

// A revision's files, as a manifest.
pub fn listing(contents: Contents) -> Text {
  contents.keys().sorted().map(path => "{contents[path]} {names.spell(path)}\n").join("")
}
