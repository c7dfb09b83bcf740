// Follows each step through the later amendments that move its file.
import ./matching { agrees, holds, is_first_arrival }
import ./steps { Steps, expected }
import ./surveys { Entries }

// A step has moved on if its file is plainly where later amendments moved it.
pub type Standing = moved_on | settled | unsettled

// What became of a step's file. `destination` is where the last of the later moves put it, if any
// did.
pub data Trail { standing: Standing, destination: Text? }

// The revision that next moves the file that revision `number` has at `path`, and where to. It's
// none if the file stays, or is replaced or withdrawn first.
spec fn next_move(revisions: [Steps], number: Int, path: Str) -> (Int, Text)? {
  claim if result is some((later, _)) { max(number, -1) < later < revisions.size }
  decreases max(revisions.size - number, 0)

  next = revisions.get(number + 1) else return none
  step = next.get(path) else return next_move(revisions, number + 1, path)
  if step.old_file is :moved(_, to) { (number + 1, to) } else { none }
}

// Where later moves leave that file, until it's replaced or withdrawn. It's none if nothing moves
// it.
pub spec fn last_move(revisions: [Steps], number: Int, path: Str) -> Text? {
  decreases max(revisions.size - number, 0)

  (later, to) = try next_move(revisions, number, path)
  last_move(revisions, later, to) else to
}

// Whether the folder has the file where later moves take it, and no earlier revision had it there.
spec fn has_moved_on(revisions: [Steps], entries: Entries, number: Int, path: Str) -> Bool {
  decreases max(revisions.size - number, 0)

  next_move(revisions, number, path) is some((later, to))
    and (is_first_arrival(revisions, entries, later, to)
      or has_moved_on(revisions, entries, later, to))
}

// Whether `path` is as revision `number`, or a later one, has it.
spec fn has_reached(revisions: [Steps], entries: Entries, number: Int, path: Str) -> Bool {
  any later in max(number, 0)..revisions.size {
    holds(entries, path, expected(revisions[..later + 1], path))
  }
}

// Whether nothing is left to do for a step. A path that a later move empties isn't enough, since
// the file has to be accounted for wherever it went.
pub spec fn is_settled(revisions: [Steps], entries: Entries, number: Int, path: Str) -> Bool {
  decreases max(revisions.size - number, 0)

  if not 0 <= number < revisions.size { return false }
  if holds(entries, path, expected(revisions[..number + 1], path)) { return true }
  if has_moved_on(revisions, entries, number, path) { return true }
  has_reached(revisions, entries, number, path)
    and (next_move(revisions, number, path) is not some((later, to))
      or is_settled(revisions, entries, later, to))
}

spec fn is_trail_of(
  trail: Trail,
  revisions: [Steps],
  entries: Entries,
  number: Int,
  path: Str,
) -> Bool {
  (trail.standing is :moved_on) == has_moved_on(revisions, entries, number, path)
    and (trail.standing is not :unsettled) == is_settled(revisions, entries, number, path)
    and trail.destination == last_move(revisions, number, path)
}

// A path that's as revision `number` or a later one has it got that way by one of their steps.
proof fn reached_by_a_step(revisions: [Steps], entries: Entries, number: Int, path: Str) {
  require 0 <= number < revisions.size, revisions[number].has(path)
  claim every later in number..revisions.size {
    if holds(entries, path, expected(revisions[..later + 1], path)) {
      any by_step in number..=later {
        revisions[by_step].get(path) is some(step) and holds(entries, path, step.after)
      }
    }
  }
}

// The trail of each amendment's steps, by its number and their paths.
pub fn follow(revisions: [Steps], entries: Entries) -> Map<(Int, Text), Trail> {
  claim every key, trail in result { is_trail_of(trail, revisions, entries, key.0, key.1) }

  first_arrivals = matching.first_arrivals(revisions, entries)
  last_arrivals = matching.last_arrivals(revisions, entries)
  var trails = Map<(Int, Text), Trail>(), next_moves = Map<Text, (Int, Text)>()

  // A step's trail depends on that of the move which takes its file, so later ones come first.
  for number in reverse 1..revisions.size {
    invariant every key, trail in trails { is_trail_of(trail, revisions, entries, key.0, key.1) }
    invariant every path: Text {
      next_moves.get(path) == next_move(revisions, number - 1, path)
    }

    revision = revisions[number]
    for path, step in revision {
      invariant every key, trail in trails { is_trail_of(trail, revisions, entries, key.0, key.1) }
      invariant every other: Text {
        since = if _rest.has(other) { number } else { number - 1 }
        next_moves.get(other) == next_move(revisions, since, other)
      }

      var onward: Standing? = none, destination: Text? = none
      if next_moves.swap_remove(path) is some((later, to)) {
        next = trails[(later, to)]
        onward = if first_arrivals.get(to) == later { :moved_on } else { next.standing }
        destination = next.destination else to
      }

      as_later = last_arrivals.get(path) is some(arrival) and arrival > number
      prove expected(revisions[..number + 1], path) == step.after
      prove has_reached(revisions, entries, number, path)
          == (as_later or agrees(entries.get(path), step.after)) by {
        reached_by_a_step(revisions, entries, number, path)
      }

      standing = standing_of(agrees(entries.get(path), step.after), as_later, onward)
      trail = Trail { standing, destination }
      prove is_trail_of(trail, revisions, entries, number, path)
      trails[(number, path)] = trail
      if step.old_file is :moved(_, to) { next_moves[path] = (number, to) }
    }
  }

  trails
}

// The columns say whether the path is as the amendment leaves it, whether it's as some later one
// leaves it, and what became of its file, if that was moved.
table standing_of(as_amended: Bool, as_later: Bool, onward: Standing?) -> Standing {
  _     | _     | some(:moved_on)  => :moved_on
  true  | _     | _                => :settled
  false | false | _                => :unsettled
  false | true  | some(:unsettled) => :unsettled
  false | true  | _                => :settled
}
