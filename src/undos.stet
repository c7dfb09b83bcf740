// Finds the lines of a draft that would reverse earlier amendments, and so could hide that those
// weren't carried out.
import ./chains { Chain }
import ./documents { Action }
import ./fingerprints { Fingerprint }
import ./steps { Steps, expected }

// Whether a revision before the last of `revisions` has `file` at `path`, or nothing if it's none.
pub spec fn was_earlier(revisions: [Steps], path: Str, file: Fingerprint?) -> Bool {
  any number in 0..revisions.size - 1 { expected(revisions[..number + 1], path) == file }
}

pub spec fn is_undo(action: Action, revisions: [Steps]) -> Bool {
  match action {
    :add(path, file) | :replace(path, file) => was_earlier(revisions, path, file)
      or ((any other: Text { was_earlier(revisions, other, file) })
        and every other: Text { expected(revisions, other) != file })
    :move(from, to) => expected(revisions, from) is some(file) and was_earlier(revisions, to, file)
    :withdraw(path) => was_earlier(revisions, path, none)
  }
}

// What the steps of some revisions did: the files that they put anywhere, where they put them, and
// the paths that they emptied.
data History {
  files: Set<Fingerprint> = Set(),
  placed: Set<(Text, Fingerprint)> = Set(),
  emptied: Set<Text> = Set(),
}

// Whether a step of one of `revisions` leaves `file` at `path`, or nothing if it's none.
spec fn is_left(revisions: [Steps], path: Str, file: Fingerprint?) -> Bool {
  any revision in revisions { revision.get(path) is some(step) and step.after == file }
}

spec fn History.has(self, path: Text, file: Fingerprint?) -> Bool {
  if file is some(placed) { @placed.has((path, placed)) } else { @emptied.has(path) }
}

fn history_of(revisions: [Steps]) -> History {
  claim every path: Text, file: Fingerprint? {
    result.has(path, file) == is_left(revisions, path, file)
  }

  claim every file: Fingerprint {
    result.files.has(file) == any path: Text { result.placed.has((path, file)) }
  }

  var history = History {}
  for done, revision in revisions {
    invariant every other: Text, file: Fingerprint? {
      history.has(other, file) == is_left(revisions[..done], other, file)
    }

    for path, step in revision {
      invariant every other: Text, file: Fingerprint? {
        history.has(other, file)
          == (is_left(revisions[..done], other, file)
            or (not _rest.has(other) and revision.get(other) is some(seen) and seen.after == file))
      }

      if step.after is some(file) {
        history.files.add(file)
        history.placed.add((path, file))
      } else {
        history.emptied.add(path)
      }
    }
  }

  history
}

// What a revision has at a path was left there by a step, unless the manifest lacks the path too.
proof fn steps_tell(revisions: [Steps], count: Int, path: Str, file: Fingerprint?) {
  require 1 <= count <= revisions.size
  claim (any number in 0..count { expected(revisions[..number + 1], path) == file })
    == (is_left(revisions[..count], path, file) or (file is none and not revisions[0].has(path)))

  if count > 1 { steps_tell(revisions, count - 1, path, file) }
}

// Those of `actions` that are undos, in the same order.
pub fn among(actions: [Action], chain: Chain) -> List<Action> {
  claim result == actions.filter(action => is_undo(action, chain.revisions))

  if chain.revisions.size < 2 { return [] }  // No revision is earlier than the latest.

  earlier = history_of(chain.revisions[..chain.last()])
  kept = Set.of(chain.latest.values())
  prove every path: Text, file: Fingerprint? {
    was_earlier(chain.revisions, path, file)
      == (earlier.has(path, file) or (file is none and not chain.revisions[0].has(path)))
  } by {
    steps_tell(chain.revisions, chain.last(), path, file)
  }

  prove every file: Fingerprint {
    earlier.files.has(file) == any path: Text { was_earlier(chain.revisions, path, file) }
  }

  prove every file: Fingerprint {
    kept.has(file) == any path: Text { expected(chain.revisions, path) == file }
  }

  actions.filter(action => {
    undoes = match action {
      :add(path, file) | :replace(path, file) =>
        earlier.placed.has((path, file)) or (earlier.files.has(file) and not kept.has(file))
      :move(from, to) => chain.latest.get(from) is some(file) and earlier.placed.has((to, file))
      :withdraw(path) => not chain.revisions[0].has(path) or earlier.emptied.has(path)
    }

    prove undoes == is_undo(action, chain.revisions)
    undoes
  })
}
