// Works out the documents that `freeze` and `draft` print, or why they can't.
import ./chains { Chain }
import ./documents { Action }
import ./fingerprints { Fingerprint }
import ./steps { Contents }
import ./surveys { Entry, Survey, Surveyed }
import ./undos
import ./verdicts

pub type Refusal = output_listed(path: Text) | not_files(List<(Text, Entry)>) | undos(List<Action>)

// The files of the folder's manifest.
pub fn freeze(folder: Surveyed) -> Contents fails Refusal {
  regular_files(folder.entries, Set.of(folder.documents))
}

// The changes that take the chain's last valid revision to what the folder holds.
pub fn draft(chain: Chain, folder: Surveyed, may_undo: Bool) -> List<Action> fails Refusal {
  if folder.output.first_where(path => chain.ever_lists(path)) is some(listed) {
    fail Refusal.output_listed(listed)
  }

  found = regular_files(folder.entries, Set.of(verdicts.excused_paths(chain, folder)))
  actions = changes_between(chain.latest, found)
  if not may_undo {
    undoing = undos.among(actions, chain)
    if not undoing.is_empty() { fail Refusal.undos(undoing) }
  }

  actions
}

fn regular_files(entries: Survey, left_out: Set<Text>) -> Contents fails Refusal {
  var files = Contents(), others = List<(Text, Entry)>()
  for path, entry in entries {
    match entry {
      :file(file) => if not left_out.has(path) { files[path] = file }
      :link | :special => others.push((path, entry))
    }
  }

  if not others.is_empty() {
    fail Refusal.not_files(others.sorted_by(other => other.0[..]))
  }

  files
}

// In the order of their first paths.
fn changes_between(latest: Contents, found: Contents) -> List<Action> {
  gone = only_in(latest, found)
  arrived = only_in(found, latest)
  var actions = List<Action>()
  for rank, from in gone {
    actions.push(if arrived.get(rank) is some(to) { :move(from, to) } else { :withdraw(from) })
  }

  for rank, path in arrived {
    if not gone.has(rank) { actions.push(:add(path, rank.file)) }
  }

  for path, file in found {
    if latest.get(path) is some(listed) and listed != file { actions.push(:replace(path, file)) }
  }

  actions.sort_by(action => first_path(action))
  actions
}

// Tells apart the paths that have the same contents, by how many of them come earlier.
data Rank { file: Fingerprint, earlier: Int }

// The paths of `files` that `others` lacks.
fn only_in(files: Contents, others: Contents) -> Map<Rank, Text> {
  var ranked = Map<Rank, Text>(), counts = Map<Fingerprint, Int>()
  for path in files.keys().filter(path => not others.has(path)).sorted() {
    file = files[path]
    earlier = counts.get(file) else 0
    ranked[Rank { file, earlier }] = path
    counts[file] = earlier + 1
  }

  ranked
}

fn first_path(action: Action) -> Str {
  match action {
    :add(path, _) | :replace(path, _) | :move(path, _) | :withdraw(path) => path
  }
}
