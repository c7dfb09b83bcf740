// Compares one survey with every revision.
import ./chains { Chain }
import ./fingerprints { Fingerprint }
import ./steps { Steps }
import ./surveys { Entry, Survey }

// Whether what was found at a path is what a revision expects there, which may be nothing.
pub fn agrees(found: Entry?, expected: Fingerprint?) -> Bool {
  match found {
    none => expected is none
    some(:file(file)) => expected == file
    some(:link | :special) => false
  }
}

// For each revision, the number of paths at which the folder differs from it.
pub fn count_differences(revisions: [Steps], survey: Survey) -> List<Size> {
  // Only the paths that a revision changes can start or stop differing.
  var differing = Set.of(survey.keys()), counts = List<Size>()
  for revision in revisions {
    for path, step in revision {
      if agrees(survey.get(path), step.after) {
        _ = differing.swap_remove(path)
      } else {
        differing.add(path)
      }
    }

    counts.push(differing.size)
  }

  counts
}

// The revision with the fewest differences. Of several, it's the latest.
pub fn closest(counts: [Size]) -> Int {
  require not counts.is_empty()

  var best = 0
  for number, count in counts {
    if count <= counts[best] { best = number }
  }

  best
}

// For each path, the last revision whose step left it as the survey found it, if any did.
pub fn last_arrivals(revisions: [Steps], survey: Survey) -> Map<Text, Int> {
  var numbers = Map<Text, Int>()
  for number, revision in revisions {
    for path, step in revision {
      if agrees(survey.get(path), step.after) { numbers[path] = number }
    }
  }

  numbers
}

pub fn passes(chain: Chain, survey: Survey) -> Bool {
  chain.broken is none and count_differences(chain.revisions, survey).last() == 0
}
