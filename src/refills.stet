// Finds the paths that one amendment empties and a later one fills again.
import ./steps { Steps }

// By the number of the amendment that empties a path, and that path: the next one to fill it.
pub type Refills = Map<(Int, Text), Int>

// The first revision after `number` that puts a file at `path`.
pub spec fn next_fill(revisions: [Steps], number: Int, path: Str) -> Int? {
  claim (result is none) == every later, revision in revisions {
    number < -1 or later <= number or revision.get(path)?.after is none
  }

  decreases max(revisions.size - number, 0)

  next = revisions.get(number + 1) else return none
  if next.get(path)?.after is none { next_fill(revisions, number + 1, path) } else { number + 1 }
}

pub spec fn empties(revisions: [Steps], number: Int, path: Str) -> Bool {
  number > 0 and revisions.get(number)?.get(path) is some(step) and step.after is none
}

pub fn find(revisions: [Steps]) -> Refills {
  claim every number: Int, path: Text {
    if empties(revisions, number, path) {
      result.get((number, path)) == next_fill(revisions, number, path)
    }
  }

  var refills = Refills(), next_fills = Map<Text, Int>()
  for number in reverse 1..revisions.size {
    invariant every path: Text {
      next_fills.get(path) == next_fill(revisions, number - 1, path)
    }

    invariant every key, filler in refills { next_fill(revisions, key.0, key.1) == filler }

    revision = revisions[number]
    for path, step in revision {
      invariant every other: Text {
        since = if _rest.has(other) { number } else { number - 1 }
        next_fills.get(other) == next_fill(revisions, since, other)
      }

      invariant every key, filler in refills { next_fill(revisions, key.0, key.1) == filler }

      if step.after is not none {
        next_fills[path] = number
      } else if next_fills.get(path) is some(later) {
        refills[(number, path)] = later
      }
    }
  }

  refills
}
