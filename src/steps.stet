// What one amendment does to each path that it names. Its changes are all measured against the
// previous revision and take effect together, so their order doesn't matter.
import ./documents { Action, Change }
import ./fingerprints { Fingerprint }

// The files of one revision, by path.
pub type Contents = Map<Text, Fingerprint>

// The file that the previous revision has at a path, and what the amendment does with it. That's
// the same whether or not another line then fills the path.
pub type OldFile =
  | absent
  | replaced(Fingerprint)
  | moved(Fingerprint, to: Text)
  | withdrawn(Fingerprint)

// `after` is what the new revision has at the path. A move takes two steps.
pub data Step { old_file: OldFile, after: Fingerprint? }

pub fn Step.before(self) -> Fingerprint? {
  match @old_file {
    :absent => none
    :replaced(file) | :moved(file, _) | :withdrawn(file) => file
  }
}

pub type Steps = Map<Text, Step>

// What `path` should hold after all of `revisions`.
pub spec fn expected(revisions: [Steps], path: Str) -> Fingerprint? {
  last = revisions.last() else return none
  if last.get(path) is some(step) {
    step.after
  } else {
    expected(revisions[..revisions.size - 1], path)
  }
}

// Each file of a revision was put there by a step of that revision or an earlier one.
pub proof fn comes_from_a_step(revisions: [Steps], path: Str) {
  claim every number in 0..revisions.size {
    if expected(revisions[..number + 1], path) is some(file) {
      any earlier in 0..=number { revisions[earlier].get(path)?.after == file }
    }
  }
}

// Each message follows the path that's at fault.
pub table Fault   | message: Str {
  absent          | "is absent from the previous revision"
  occupied        | "is already in the previous revision"
  taken_twice     | "is replaced, moved or withdrawn twice"
  filled_twice    | "is listed twice"
  file_and_folder | "would need one name to be both a file and a folder"
}

pub data Invalid { line: Int, path: Text, fault: Fault }

// The path whose file an action takes away.
pub fn source(action: Action) -> Str? {
  match action {
    :add(_, _) => none
    :replace(path, _) | :move(path, _) | :withdraw(path) => path
  }
}

// The path at which an action puts a file.
pub fn target(action: Action) -> Str? {
  match action {
    :add(path, _) | :replace(path, _) | :move(_, path) => path
    :withdraw(_) => none
  }
}

// Whether an action takes away only a file that's there, and `steps` has what it asks for.
pub spec fn honors(steps: Steps, previous: Contents, action: Action) -> Bool {
  match action {
    :add(path, file) => steps.get(path)?.after == file
    :replace(path, file) => previous.has(path) and steps.get(path)?.after == file
    :move(from, to) =>
      previous.has(from) and steps.has(from) and steps.get(to)?.after == previous.get(from)
    :withdraw(path) => previous.has(path) and steps.has(path)
  }
}

pub spec fn fills(action: Action, path: Str) -> Bool {
  match action {
    :add(filled, _) | :replace(filled, _) | :move(_, filled) => filled == path
    :withdraw(_) => false
  }
}

pub spec fn takes(action: Action, path: Str) -> Bool {
  match action {
    :add(_, _) => false
    :replace(taken, _) | :move(taken, _) | :withdraw(taken) => taken == path
  }
}

pub spec fn marks_withdrawals(steps: Steps, changes: [Change]) -> Bool {
  every path: Text {
    (steps.get(path) is some(step) and step.old_file is :withdrawn(_))
      == any change in changes { change.action is :withdraw(taken) and taken == path }
  }
}

spec fn times_taken(changes: [Change], path: Str) -> Int {
  changes.count(change => takes(change.action, path))
}

spec fn times_filled(changes: [Change], path: Str) -> Int {
  changes.count(change => fills(change.action, path))
}

spec fn files_at(contents: Contents, path: Str) -> Int {
  if contents.has(path) { 1 } else { 0 }
}

// Whether no path has more files taken from it than it had, and none ends up with two.
pub spec fn is_possible(previous: Contents, changes: [Change]) -> Bool {
  every path: Text {
    times_taken(changes, path) <= files_at(previous, path)
      and files_at(previous, path) - times_taken(changes, path) + times_filled(changes, path) <= 1
  }
}

pub fn work_out(previous: Contents, changes: [Change]) -> Steps fails Invalid {
  claim succeeds == is_possible(previous, changes)
  claim if succeeds {
    every change in changes { honors(result, previous, change.action) }
  }

  // No file appears unless a change puts it there, and none is lost unless a change takes it away.
  claim if succeeds {
    every path, step in result {
      (step.after is none or any change in changes { fills(change.action, path) })
        and (not previous.has(path) or any change in changes { takes(change.action, path) })
    }
  }

  // Each step starts from what the previous revision has, and is about a real file.
  claim if succeeds {
    every path, step in result {
      step.before() == previous.get(path) and (step.before() is not none or step.after is not none)
    }
  }

  claim if succeeds { marks_withdrawals(result, changes) }

  var steps = take_sources(previous, changes)
  for done, change in changes {
    invariant every earlier in changes[..done] { honors(steps, previous, earlier.action) }
    invariant every other in changes {
      if source(other.action) is some(taken) { previous.has(taken) and steps.has(taken) }
    }

    invariant every other: Text {
      times_filled(changes[..done], other) == (if steps.get(other)?.after is none { 0 } else { 1 })
        and steps.has(other)
          == (times_taken(changes, other) + times_filled(changes[..done], other) > 0)
        and files_at(previous, other)
            - times_taken(changes, other)
            + times_filled(changes[..done], other)
          <= 1
    }

    path = target(change.action) else continue
    prove times_filled(changes, path) > times_filled(changes[..done], path)
    if steps.get(path) is some(step) {
      if step.after is not none {
        fail Invalid { line: change.line, path, fault: :filled_twice }
      }
    } else if previous.has(path) {
      fail Invalid { line: change.line, path, fault: :occupied }
    }

    edit step = steps.get_or_insert(path, Step { old_file: :absent, after: none })
    step.after = new_file(previous, change.action)
  }

  steps
}

// Empties each path that's replaced, moved or withdrawn.
fn take_sources(previous: Contents, changes: [Change]) -> Steps fails Invalid {
  claim if succeeds {
    every change in changes {
      if source(change.action) is some(path) { previous.has(path) and result.has(path) }
    }
  }

  claim if succeeds {
    every path, step in result {
      step.after is none and any change in changes { takes(change.action, path) }
    }
  }

  claim if succeeds {
    every path, step in result { previous.has(path) and step.before() == previous.get(path) }
  }

  claim succeeds == every path: Text { times_taken(changes, path) <= files_at(previous, path) }
  claim if succeeds {
    every path: Text {
      times_taken(changes, path) == if result.has(path) { 1 } else { 0 }
    }
  }

  claim if succeeds { marks_withdrawals(result, changes) }

  var steps = Steps()
  for done, change in changes {
    invariant every other: Text {
      times_taken(changes[..done], other) == if steps.has(other) { 1 } else { 0 }
    }

    path = source(change.action) else continue
    file = previous.get(path) else fail Invalid { line: change.line, path, fault: :absent }
    if steps.has(path) {
      fail Invalid { line: change.line, path, fault: :taken_twice }
    }

    steps[path] = Step { old_file: taken_by(change.action, file), after: none }
  }

  steps
}

fn taken_by(action: Action, file: Fingerprint) -> OldFile {
  match action {
    :add(_, _) => :absent
    :replace(_, _) => :replaced(file)
    :move(_, to) => :moved(file, to)
    :withdraw(_) => :withdrawn(file)
  }
}

fn new_file(previous: Contents, action: Action) -> Fingerprint? {
  match action {
    :add(_, file) | :replace(_, file) => file
    :move(from, _) => previous.get(from)
    :withdraw(_) => none
  }
}
