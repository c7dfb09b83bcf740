// Compares one survey with every revision.
import ./chains { Chain }
import ./fingerprints { Fingerprint }
import ./steps { Steps, expected }
import ./surveys { Entry, Survey }

// Whether the folder has a regular file like `wanted` at `path`, or has nothing there if it's none.
pub spec fn holds(survey: Survey, path: Str, wanted: Fingerprint?) -> Bool {
  if wanted is some(file) {
    survey.get(path) is some(:file(found)) and found == file
  } else {
    not survey.has(path)
  }
}

// Whether the folder has the files of the last of `revisions`, and nothing else.
pub spec fn is_exactly(survey: Survey, revisions: [Steps]) -> Bool {
  every path: Text { holds(survey, path, expected(revisions, path)) }
}

// Whether some revision lists what the folder has at `path`.
pub spec fn is_explained(revisions: [Steps], survey: Survey, path: Str) -> Bool {
  any number in 0..revisions.size {
    expected(revisions[..number + 1], path) is some(file) and holds(survey, path, file)
  }
}

// Whether what was found at a path is what a revision expects there, which may be nothing.
pub fn agrees(found: Entry?, wanted: Fingerprint?) -> Bool {
  match found {
    none => wanted is none
    some(:file(file)) => wanted == file
    some(:link | :special) => false
  }
}

// For each revision, the number of paths at which the folder differs from it.
pub fn count_differences(revisions: [Steps], survey: Survey) -> List<Size> {
  claim result.size == revisions.size
  claim every number, count in result {
    (count == 0) == is_exactly(survey, revisions[..number + 1])
  }

  // Only the paths that a revision changes can start or stop differing.
  var differing = Set.of(survey.keys()), counts = List<Size>()
  for done, revision in revisions {
    invariant counts.size == done
    invariant every number, count in counts {
      (count == 0) == is_exactly(survey, revisions[..number + 1])
    }

    invariant every path: Text {
      differing.has(path) != holds(survey, path, expected(revisions[..done], path))
    }

    for path, step in revision {
      invariant every other: Text {
        differing.has(other) != holds(
          survey,
          other,
          expected(revisions[..if _rest.has(other) { done } else { done + 1 }], other),
        )
      }

      if agrees(survey.get(path), step.after) {
        _ = differing.swap_remove(path)
      } else {
        differing.add(path)
      }
    }

    counts.push(differing.size)
  }

  counts
}

// The revision with the fewest differences. Of several, it's the latest.
pub fn closest(counts: [Size]) -> Int {
  require not counts.is_empty()
  claim 0 <= result < counts.size
  claim every number, count in counts {
    if number <= result { counts[result] <= count } else { counts[result] < count }
  }

  var best = 0
  for number, count in counts {
    if count <= counts[best] { best = number }
  }

  best
}

// Whether revision `number` has a step that leaves `path` as the folder has it.
spec fn arrives(revisions: [Steps], survey: Survey, number: Int, path: Str) -> Bool {
  revisions.get(number)?.get(path) is some(step) and holds(survey, path, step.after)
}

pub spec fn is_first_arrival(revisions: [Steps], survey: Survey, number: Int, path: Str) -> Bool {
  arrives(revisions, survey, number, path)
    and every earlier in 0..number { not arrives(revisions, survey, earlier, path) }
}

// For each path, the first revision whose step left it as the survey found it, if any did.
pub fn first_arrivals(revisions: [Steps], survey: Survey) -> Map<Text, Int> {
  claim every path, number in result { is_first_arrival(revisions, survey, number, path) }
  claim every revision in revisions {
    every path, step in revision { result.has(path) or not holds(survey, path, step.after) }
  }

  var numbers = Map<Text, Int>()
  for number, revision in revisions {
    for path, step in revision {
      if agrees(survey.get(path), step.after) and not numbers.has(path) { numbers[path] = number }
    }
  }

  numbers
}

// For each path, the last revision whose step left it as the survey found it, if any did.
pub fn last_arrivals(revisions: [Steps], survey: Survey) -> Map<Text, Int> {
  claim every path, number in result {
    0 <= number < revisions.size and holds(survey, path, expected(revisions[..number + 1], path))
  }

  // No revision is overlooked: if one has the path as it was found, its step was seen.
  claim every number, revision in revisions {
    every path, step in revision {
      if holds(survey, path, step.after) { result.get(path) is some(last) and last >= number }
    }
  }

  claim every path, _ in survey { result.has(path) == is_explained(revisions, survey, path) } by {
    steps.comes_from_a_step(revisions, path)
  }

  var numbers = Map<Text, Int>()
  for number, revision in revisions {
    for path, step in revision {
      if agrees(survey.get(path), step.after) { numbers[path] = number }
    }
  }

  numbers
}

pub fn passes(chain: Chain, survey: Survey) -> Bool {
  claim result
    == (chain.broken is none and chain.revisions.size > 0 and is_exactly(survey, chain.revisions))

  // No link or pipe is ever accepted, no withdrawn file stays, and no required one is lacking.
  claim if result {
    every path, found in survey { found is :file(_) and chain.latest.has(path) }
  }

  claim if result {
    every path, file in chain.latest { survey.get(path) == :file(file) }
  }

  chain.broken is none and count_differences(chain.revisions, survey).last() == 0
}
