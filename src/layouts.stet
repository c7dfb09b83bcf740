// Notices a revision that no folder could hold, since it needs a name to be both a file and a
// folder, as in "logs" and "logs/run.txt".
import ./documents { Change }
import ./steps

// `files` counts the files at or below the name.
type Node { id: Size, files: Size = 0, is_file: Bool = false }

// A tree of names, each under its parent's id. The top folder's id is 0.
pub type Layout { nodes: Map<(Size, Text), Node> = Map() }

pub fn Layout.new() -> Layout { Layout {} }

// The changes must have passed `steps.work_out`. After a failure the layout is of no further use.
pub fn Layout.amend(edit self, changes: [Change]) fails steps.Invalid {
  for change in changes {
    if steps.source(change.action) is some(path) { @remove(path) }
  }

  for change in changes {
    if steps.target(change.action) is some(path) and not @add(path) {
      fail steps.Invalid { line: change.line, path, fault: :file_and_folder }
    }
  }
}

// Returns false if there's a file above `path` or below it.
fn Layout.add(edit self, path: Str) -> Bool {
  segments = path.split('/').list()
  var parent: Size = 0
  for depth, segment in segments {
    is_last = depth == segments.size - 1
    id = @nodes.size + 1
    edit node = @nodes.get_or_insert((parent, segment), Node { id })
    if node.is_file or (is_last and node.files > 0) { return false }
    node.files += 1
    node.is_file = is_last
    parent = node.id
  }

  true
}

fn Layout.remove(edit self, path: Str) {
  var parent: Size = 0
  for segment in path.split('/') {
    edit node = @nodes.get((parent, segment)) else panic("only a file that was added is removed")
    node.files -= 1
    node.is_file = false
    parent = node.id
  }
}
