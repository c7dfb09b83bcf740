// Follows the file of each step through the later amendments that move it.
import ./matching { holds }
import ./steps { Steps, expected }
import ./surveys { Survey }

// The revision that next moves the file that revision `number` has at `path`, and where to. It's
// none if the file stays, or is replaced or withdrawn first.
spec fn next_move(revisions: [Steps], number: Int, path: Str) -> (Int, Text)? {
  claim if result is some((later, _)) { number < later < revisions.size }

  next = revisions.get(number + 1) else return none
  step = next.get(path) else return next_move(revisions, number + 1, path)
  (number + 1, try step.moved_to)
}

// Whether revision `number` is the first whose step leaves `path` as the folder has it.
spec fn is_first_arrival(revisions: [Steps], survey: Survey, number: Int, path: Str) -> Bool {
  0 <= number < revisions.size and every other in 0..=number {
    (revisions[other].get(path) is some(step) and holds(survey, path, step.after))
      == (other == number)
  }
}

// Whether the folder has the file where later moves take it, and no earlier revision had it there.
spec fn has_moved_on(revisions: [Steps], survey: Survey, number: Int, path: Str) -> Bool {
  next_move(revisions, number, path) is some((later, to))
    and (is_first_arrival(revisions, survey, later, to)
      or has_moved_on(revisions, survey, later, to))
}

// Whether `path` is as revision `number`, or a later one, has it.
pub spec fn has_reached(revisions: [Steps], survey: Survey, number: Int, path: Str) -> Bool {
  any later in number..revisions.size {
    holds(survey, path, expected(revisions[..later + 1], path))
  }
}

// Whether nothing is left to do for a step. A path that a later move empties isn't enough, since
// the file has to be accounted for wherever it went.
pub spec fn is_settled(revisions: [Steps], survey: Survey, number: Int, path: Str) -> Bool {
  if not 0 <= number < revisions.size { return false }
  if holds(survey, path, expected(revisions[..number + 1], path)) { return true }
  if has_moved_on(revisions, survey, number, path) { return true }
  has_reached(revisions, survey, number, path)
    and (next_move(revisions, number, path) is not some((later, to))
      or is_settled(revisions, survey, later, to))
}
