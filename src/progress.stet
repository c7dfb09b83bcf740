// Judges how far each amendment was carried out, from what the folder holds now.
import ./matching { agrees }
import ./steps { Steps }
import ./surveys { Entries }
import ./trails { Standing, Trail, is_settled, last_move }

// What the folder shows of one step. It's superseded if the path has moved on to what a later
// amendment asks for, and unclear if the path would look the same had the step never been taken.
pub type Outcome = done | outstanding | superseded | unclear

pub type Status = fully | partly | not_at_all

// One step, as it was judged.
pub data Judged { path: Text, outcome: Outcome, trail: Trail }

pub data Progress { status: Status, steps: List<Judged> }

// The last two columns say whether the path is as it may have been before the amendment, and as the
// amendment leaves it.
table outcome(standing: Standing, is_change: Bool, as_before: Bool, as_amended: Bool) -> Outcome {
  :unsettled | _     | _     | _     => :outstanding
  :moved_on  | true  | _     | _     => :done
  :moved_on  | false | _     | _     => :unclear
  :settled   | _     | true  | _     => :unclear
  :settled   | _     | false | true  => :done
  :settled   | _     | false | false => :superseded
}

fn status(judged: [Judged], is_past_closest: Bool) -> Status {
  has_done = judged.any(step => step.outcome is :done)
  if judged.any(step => step.outcome is :outstanding) {
    return if has_done { :partly } else { :not_at_all }
  }

  // With nothing to go on, an amendment shares the fate of those around it.
  if is_past_closest and judged.all(step => step.outcome is :unclear) {
    :not_at_all
  } else {
    :fully
  }
}

// Whether the status is inferred. It is if no step is plainly done or plainly outstanding, and
// "never" is if even one step may have been taken.
pub fn Progress.is_presumed(self) -> Bool {
  @steps.all(step => step.outcome is :superseded | :unclear)
    or (@status is :not_at_all and @steps.any(step => step.outcome is not :outstanding))
}

pub fn Progress.is_flatly_never(self) -> Bool { @status is :not_at_all and not @is_presumed() }

spec fn has_nothing_left(revisions: [Steps], entries: Entries, number: Int) -> Bool {
  every path, _ in revisions[number] { is_settled(revisions, entries, number, path) }
}

spec fn has_everything_left(revisions: [Steps], entries: Entries, number: Int) -> Bool {
  revisions[number].size > 0
    and every path, _ in revisions[number] { not is_settled(revisions, entries, number, path) }
}

spec fn gets_credit(amendment: Progress, is_past_closest: Bool) -> Bool {
  amendment.status is :fully
    or amendment.status is :not_at_all
      and is_past_closest
      and every step in amendment.steps { step.outcome is :unclear }
}

// Returns the progress of amendments 1, 2 and so on. `closest` is the revision that the folder is
// most like.
pub fn judge(revisions: [Steps], entries: Entries, closest: Int) -> List<Progress> {
  claim result.size == max(revisions.size - 1, 0)
  claim every index, amendment in result {
    if amendment.status is :fully { has_nothing_left(revisions, entries, index + 1) }
  }

  // One with nothing left is never called partly done. If it's called never done, that's only
  // presumed, since it comes after the closest revision.
  claim every index, amendment in result {
    if has_nothing_left(revisions, entries, index + 1) {
      gets_credit(amendment, index + 1 > closest)
    }
  }

  // It's flatly called never carried out exactly when it has steps, and all are left to do.
  claim every index, amendment in result {
    amendment.is_flatly_never() == has_everything_left(revisions, entries, index + 1)
  }

  claim every index, amendment in result {
    every step in amendment.steps {
      step.trail.destination == last_move(revisions, index + 1, step.path)
    }
  }

  followed = trails.follow(revisions, entries)
  var seen_before = Set<Text>(), progress = List<Progress>()
  for number in 1..revisions.size {
    invariant progress.size == number - 1

    var judged = List<Judged>()
    revision = revisions[number]
    for path, step in revision {
      invariant every other: Text {
        not revision.has(other)
          or _rest.has(other)
          or is_settled(revisions, entries, number, other)
          or judged.any(earlier => earlier.outcome is :outstanding)
      }

      invariant if has_nothing_left(revisions, entries, number) {
        every earlier in judged { earlier.outcome is not :outstanding }
      }

      invariant judged.all(earlier => earlier.outcome is :outstanding)
        == every other, _ in revision {
          _rest.has(other) or not is_settled(revisions, entries, number, other)
        }

      found = entries.get(path)
      if agrees(found, step.before()) { seen_before.add(path) }
      trail = followed[(number, path)]
      judged.push(Judged {
        path,
        outcome: outcome(
          trail.standing,
          step.before() != step.after,
          seen_before.has(path),
          agrees(found, step.after),
        ),
        trail,
      })
    }

    amendment = Progress { status: status(judged, number > closest), steps: judged }
    prove amendment.is_flatly_never() == has_everything_left(revisions, entries, number)
    if amendment.status is :fully {
      // Its paths have moved on, so if one looks as it used to, a later amendment put it back.
      for path, _ in revision { _ = seen_before.swap_remove(path) }
    }

    progress.push(amendment)
  }

  progress
}
