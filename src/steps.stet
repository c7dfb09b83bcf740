// What one amendment does to each path that it names. Its changes are all measured against the
// previous revision and take effect together, so their order doesn't matter.
import ./documents { Action, Change }
import ./fingerprints { Fingerprint }

// The files of one revision, by path.
pub type Contents = Map<Text, Fingerprint>

// What a path holds in the previous revision and in the new one. A move takes two steps.
pub data Step { before: Fingerprint?, after: Fingerprint?, moved_to: Text? = none }

pub type Steps = Map<Text, Step>

// Each message follows the path that's at fault.
pub table Fault   | message: Str {
  absent          | "is absent from the previous revision"
  occupied        | "is already in the previous revision"
  taken_twice     | "is replaced, moved or withdrawn twice"
  filled_twice    | "is listed twice"
  file_and_folder | "would need one name to be both a file and a folder"
}

pub data Invalid { line: Int, path: Text, fault: Fault }

// The path whose file an action takes away.
pub fn source(action: Action) -> Str? {
  match action {
    :add(_, _) => none
    :replace(path, _) | :move(path, _) | :withdraw(path) => path
  }
}

// The path at which an action puts a file.
pub fn target(action: Action) -> Str? {
  match action {
    :add(path, _) | :replace(path, _) | :move(_, path) => path
    :withdraw(_) => none
  }
}

pub fn work_out(previous: Contents, changes: [Change]) -> Steps fails Invalid {
  var steps = take_sources(previous, changes)
  for change in changes {
    path = target(change.action) else continue
    if steps.get(path) is some(step) {
      if step.after is not none {
        fail Invalid { line: change.line, path, fault: :filled_twice }
      }
    } else if previous.has(path) {
      fail Invalid { line: change.line, path, fault: :occupied }
    }

    edit step = steps.get_or_insert(path, Step { before: none, after: none })
    step.after = new_file(previous, change.action)
  }

  steps
}

// Empties each path that's replaced, moved or withdrawn.
fn take_sources(previous: Contents, changes: [Change]) -> Steps fails Invalid {
  var steps = Steps()
  for change in changes {
    path = source(change.action) else continue
    file = previous.get(path) else fail Invalid { line: change.line, path, fault: :absent }
    if steps.has(path) {
      fail Invalid { line: change.line, path, fault: :taken_twice }
    }

    moved_to: Text? = if change.action is :move(_, to) { to } else { none }
    steps[path] = Step { before: file, after: none, moved_to }
  }

  steps
}

fn new_file(previous: Contents, action: Action) -> Fingerprint? {
  match action {
    :add(_, file) | :replace(_, file) => file
    :move(from, _) => previous.get(from)
    :withdraw(_) => none
  }
}
