// Finds the paths that one amendment empties and a later one fills again.
import ./steps { Steps }

// By the number of the amendment that empties a path, and that path: the next one to fill it.
pub type Refills = Map<(Int, Text), Int>

// The first revision after `number` that puts a file at `path`.
spec fn next_fill(revisions: [Steps], number: Int, path: Str) -> Int? {
  claim (result is none) == every later, revision in revisions {
    number < -1 or later <= number or revision.get(path)?.after is none
  }

  decreases max(revisions.size - number, 0)

  next = revisions.get(number + 1) else return none
  if next.get(path)?.after is none { next_fill(revisions, number + 1, path) } else { number + 1 }
}

// The same if amendment `number` empties `path`, and otherwise none.
pub spec fn refill(revisions: [Steps], number: Int, path: Str) -> Int? {
  step = try revisions.get(number)?.get(path)
  if number > 0 and step.after is none { next_fill(revisions, number, path) } else { none }
}

pub fn find(revisions: [Steps]) -> Refills {
  claim every number: Int, path: Text {
    result.get((number, path)) == refill(revisions, number, path)
  }

  var refills = Refills(), next_fills = Map<Text, Int>()
  for number in reverse 1..revisions.size {
    invariant every path: Text {
      next_fills.get(path) == next_fill(revisions, number - 1, path)
    }

    invariant every later: Int, path: Text {
      refills.get((later, path))
        == if later >= number { refill(revisions, later, path) } else { none }
    }

    revision = revisions[number]
    for path, step in revision {
      invariant every other: Text {
        since = if _rest.has(other) { number } else { number - 1 }
        next_fills.get(other) == next_fill(revisions, since, other)
      }

      invariant every later: Int, other: Text {
        is_done = later > number or (later == number and not _rest.has(other))
        refills.get((later, other)) == if is_done { refill(revisions, later, other) } else { none }
      }

      if step.after is not none {
        next_fills[path] = number
      } else if next_fills.get(path) is some(later) {
        refills[(number, path)] = later
      }
    }
  }

  refills
}
