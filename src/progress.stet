// Judges how far each amendment was carried out, from what the folder holds now.
import ./matching { agrees }
import ./steps { Steps }
import ./surveys { Survey }

// What the folder shows of one step. It's superseded if the path has moved on to what a later
// amendment asks for, and unclear if the path would look the same had the step never been taken.
pub type Outcome = done | outstanding | superseded | unclear

pub type Status = fully | partly | not_at_all

pub data Judged { path: Text, outcome: Outcome }
pub data Progress { status: Status, steps: List<Judged> }

// The columns say whether the path is as it was at some revision before the amendment, as the
// amendment leaves it, and as some later amendment leaves it.
table outcome(as_before: Bool, as_amended: Bool, as_later: Bool) -> Outcome {
  _     | false | false => :outstanding
  true  | _     | _     => :unclear
  false | true  | _     => :done
  false | false | true  => :superseded
}

fn status(judged: [Judged], is_past_closest: Bool) -> Status {
  has_done = judged.any(step => step.outcome is :done)
  if judged.any(step => step.outcome is :outstanding) {
    return if has_done { :partly } else { :not_at_all }
  }

  // With nothing to go on, an amendment shares the fate of those around it.
  if is_past_closest and judged.all(step => step.outcome is :unclear) {
    :not_at_all
  } else {
    :fully
  }
}

// Whether the status is inferred, as no step is plainly done or plainly outstanding.
pub fn Progress.is_presumed(self) -> Bool {
  @steps.all(step => step.outcome is :superseded | :unclear)
}

// Returns the progress of amendments 1, 2 and so on. `closest` is the revision that the folder is
// most like.
pub fn judge(revisions: [Steps], survey: Survey, closest: Int) -> List<Progress> {
  arrivals = matching.last_arrivals(revisions, survey)
  var seen_before = Set<Text>(), progress = List<Progress>()
  for number in 1..revisions.size {
    var judged = List<Judged>()
    for path, step in revisions[number] {
      found = survey.get(path)
      if agrees(found, step.before) { seen_before.add(path) }
      as_later = arrivals.get(path) is some(arrival) and arrival > number
      judged.push(Judged {
        path,
        outcome: outcome(seen_before.has(path), agrees(found, step.after), as_later),
      })
    }

    progress.push(Progress { status: status(judged, number > closest), steps: judged })
  }

  progress
}
