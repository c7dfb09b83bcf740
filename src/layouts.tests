// Compares a layout with a plain list of paths.
import ./documents { Action }
import ./samples { file }

// These share parents, repeat a name at another depth, and begin with each other's names.
table Name | path: Str {
  a        | "a"
  a_a      | "a/a"
  a_a_b    | "a/a/b"
  a_b      | "a/b"
  a_b_a    | "a/b/a"
  ab       | "ab"
  b        | "b"
  b_a      | "b/a"
}

fn has_clash(files: [Name]) -> Bool {
  files.any(above => files.any(below => below.path.starts_with("{above.path}/")))
}

// Each round is an amendment that withdraws the names that are present, and adds the others.
test "just the revisions with a file above another are refused" (rounds: List<Set<Name>>) {
  var layout = Layout.new(), files = List<Name>()
  for names in rounds {
    changes = names.keys().map(name => {
      action: Action = if files.has(name) { :withdraw(name.path) } else { :add(name.path, file(1)) }
      Change { line: 1, action }
    })

    next = Name.all.filter(name => files.has(name) != names.has(name))
    if has_clash(next) {
      var spoiled = copy layout
      expect spoiled.amend(changes) fails steps.Invalid { fault: :file_and_folder, .. }
    } else {
      layout.amend(changes)
      files = next
    }
  }
}
