// Finds the lines of a draft that would reverse earlier amendments, and so could hide that those
// weren't carried out.
import ./chains { Chain }
import ./documents { Action }
import ./fingerprints { Fingerprint }
import ./steps { Steps }

// What the steps of some revisions did: the files that they put anywhere, where they put them, and
// the paths that they emptied.
data History {
  files: Set<Fingerprint> = Set(),
  placed: Set<(Text, Fingerprint)> = Set(),
  emptied: Set<Text> = Set(),
}

fn history_of(revisions: [Steps]) -> History {
  var history = History {}
  for revision in revisions {
    for path, step in revision {
      if step.after is some(file) {
        history.files.add(file)
        history.placed.add((path, file))
      } else {
        history.emptied.add(path)
      }
    }
  }

  history
}

// Those of `actions` that are undos, in the same order.
pub fn among(actions: [Action], chain: Chain) -> List<Action> {
  if chain.revisions.size < 2 { return [] }  // No revision is earlier than the latest.

  earlier = history_of(chain.revisions[..chain.last()])
  kept = Set.of(chain.latest.values())
  actions.filter(action => match action {
    :add(path, file) | :replace(path, file) =>
      earlier.placed.has((path, file)) or (earlier.files.has(file) and not kept.has(file))
    :move(from, to) => chain.latest.get(from) is some(file) and earlier.placed.has((to, file))
    :withdraw(path) => not chain.revisions[0].has(path) or earlier.emptied.has(path)
  })
}
