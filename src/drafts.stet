// Works out the documents that `freeze` and `draft` print, or why they can't.
import ./chains { Chain }
import ./documents { Action }
import ./fingerprints { Fingerprint }
import ./steps { Contents, fills, takes }
import ./surveys { Entry, Survey, Surveyed }
import ./undos
import ./verdicts

pub type Refusal = output_listed(path: Text) | not_files(List<(Text, Entry)>) | undos(List<Action>)

// The files of the folder's manifest.
pub fn freeze(folder: Surveyed) -> Contents fails Refusal {
  regular_files(folder.entries, Set.of(folder.documents))
}

// The changes that take the chain's last valid revision to what the folder holds.
pub fn draft(chain: Chain, folder: Surveyed, may_undo: Bool) -> List<Action> fails Refusal {
  if folder.output.first_where(path => chain.ever_lists(path)) is some(listed) {
    fail Refusal.output_listed(listed)
  }

  found = regular_files(folder.entries, Set.of(verdicts.excused_paths(chain, folder)))
  actions = changes_between(chain.latest, found)
  if not may_undo {
    undoing = undos.among(actions, chain)
    if not undoing.is_empty() { fail Refusal.undos(undoing) }
  }

  actions
}

fn regular_files(entries: Survey, left_out: Set<Text>) -> Contents fails Refusal {
  claim succeeds == every _, entry in entries { entry is :file(_) }
  claim if succeeds {
    every path: Text {
      result.get(path)
        == if entries.get(path) is some(:file(file)) and not left_out.has(path) {
          file
        } else {
          none
        }
    }
  }

  var files = Contents(), others = List<(Text, Entry)>()
  for path, entry in entries {
    match entry {
      :file(file) => if not left_out.has(path) { files[path] = file }
      :link | :special => others.push((path, entry))
    }
  }

  if not others.is_empty() {
    fail Refusal.not_files(others.sorted_by(other => other.0[..]))
  }

  files
}

// Whether the line says what really became of its paths.
spec fn is_true(action: Action, latest: Contents, found: Contents) -> Bool {
  match action {
    :add(path, file) => not latest.has(path) and found.get(path) == file
    :replace(path, file) => latest.has(path) and found.get(path) == file
    :move(from, to) => latest.has(from)
      and not found.has(from)
      and not latest.has(to)
      and found.get(to) == latest.get(from)
    :withdraw(path) => latest.has(path) and not found.has(path)
  }
}

spec fn times_named(actions: [Action], path: Str) -> Int {
  actions.count(action => takes(action, path) or fills(action, path))
}

// Whether each path that differs is in just one line, no other is in any, and each line is true.
spec fn is_difference(actions: [Action], latest: Contents, found: Contents) -> Bool {
  (every action in actions { is_true(action, latest, found) }) and every path: Text {
    times_named(actions, path) == if latest.get(path) == found.get(path) { 0 } else { 1 }
  }
}

// In the order of their first paths.
fn changes_between(latest: Contents, found: Contents) -> List<Action> {
  claim is_difference(result, latest, found)

  gone = only_in(latest, found)
  arrived = only_in(found, latest)
  var actions = List<Action>()
  for rank, from in gone {
    invariant every action in actions { is_true(action, latest, found) }
    invariant every at, path in gone {
      times_named(actions, path) == if _rest.has(at) { 0 } else { 1 }
    }

    invariant every at, path in arrived {
      times_named(actions, path) == if gone.has(at) and not _rest.has(at) { 1 } else { 0 }
    }

    invariant every path: Text {
      latest.has(path) != found.has(path) or times_named(actions, path) == 0
    }

    actions.push(if arrived.get(rank) is some(to) { :move(from, to) } else { :withdraw(from) })
  }

  for rank, path in arrived {
    invariant every action in actions { is_true(action, latest, found) }
    invariant every at, other in arrived {
      times_named(actions, other) == if gone.has(at) or not _rest.has(at) { 1 } else { 0 }
    }

    invariant every other: Text {
      (found.has(other) and not latest.has(other))
        or times_named(actions, other) == if latest.has(other) == found.has(other) { 0 } else { 1 }
    }

    if not gone.has(rank) { actions.push(:add(path, rank.file)) }
  }

  for path, file in found {
    invariant every action in actions { is_true(action, latest, found) }
    invariant every other: Text {
      times_named(actions, other)
        == if latest.get(other) == found.get(other) or (latest.has(other) and _rest.has(other)) {
          0
        } else {
          1
        }
    }

    if latest.get(path) is some(listed) and listed != file { actions.push(:replace(path, file)) }
  }

  actions.sort_by(action => first_path(action))
  actions
}

// Tells apart the paths that have the same contents, by how many of them come earlier.
data Rank { file: Fingerprint, earlier: Int }

// The paths of `files` that `others` lacks.
fn only_in(files: Contents, others: Contents) -> Map<Rank, Text> {
  claim every rank, path in result { files.get(path) == rank.file and not others.has(path) }
  claim every path, _ in files {
    others.has(path) or any _, ranked in result { ranked == path }
  }

  claim every rank, path in result {
    every other_rank, other in result { other != path or other_rank == rank }
  }

  var ranked = Map<Rank, Text>(), counts = Map<Fingerprint, Int>()
  paths = files.keys().filter(path => not others.has(path)).sorted()
  prove every path in paths { paths.count(other => other == path) == 1 }
  for done, path in paths {
    invariant every rank, _ in ranked { rank.earlier < (counts.get(rank.file) else 0) }
    invariant every other: Text {
      paths[..done].has(other) == any _, seen in ranked { seen == other }
    }

    invariant every rank, seen in ranked {
      every other_rank, other in ranked { other != seen or other_rank == rank }
    }

    prove not paths[..done].has(path)
    file = files[path]
    earlier = counts.get(file) else 0
    ranked[Rank { file, earlier }] = path
    counts[file] = earlier + 1
  }

  ranked
}

fn first_path(action: Action) -> Str {
  match action {
    :add(path, _) | :replace(path, _) | :move(path, _) | :withdraw(path) => path
  }
}
