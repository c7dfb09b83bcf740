// Compares the folder's entries with every revision.
import ./chains { Chain }
import ./fingerprints { Fingerprint }
import ./steps { Steps, expected }
import ./surveys { Entries, Entry }

// Whether the folder has a regular file like `wanted` at `path`, or has nothing there if it's none.
pub spec fn holds(entries: Entries, path: Str, wanted: Fingerprint?) -> Bool {
  if wanted is some(file) {
    entries.get(path) is some(:file(found)) and found == file
  } else {
    not entries.has(path)
  }
}

// Whether the folder has the files of the last of `revisions`, and nothing else.
pub spec fn is_exactly(entries: Entries, revisions: [Steps]) -> Bool {
  every path: Text { holds(entries, path, expected(revisions, path)) }
}

// Whether some revision lists what the folder has at `path`.
pub spec fn is_explained(revisions: [Steps], entries: Entries, path: Str) -> Bool {
  any number in 0..revisions.size {
    expected(revisions[..number + 1], path) is some(file) and holds(entries, path, file)
  }
}

// Whether what was found at a path is what a revision expects there, which may be nothing.
pub fn agrees(found: Entry?, wanted: Fingerprint?) -> Bool {
  match found {
    none => wanted is none
    some(:file(file)) => wanted == file
    some(:link | :special) => false
  }
}

// For each revision, the number of paths at which the folder differs from it.
pub fn count_differences(revisions: [Steps], entries: Entries) -> List<Size> {
  claim result.size == revisions.size
  claim every number, count in result {
    (count == 0) == is_exactly(entries, revisions[..number + 1])
  }

  // Only the paths that a revision changes can start or stop differing.
  var differing = Set.of(entries.keys()), counts = List<Size>()
  for done, revision in revisions {
    invariant counts.size == done
    invariant every number, count in counts {
      (count == 0) == is_exactly(entries, revisions[..number + 1])
    }

    invariant every path: Text {
      differing.has(path) != holds(entries, path, expected(revisions[..done], path))
    }

    for path, step in revision {
      invariant every other: Text {
        differing.has(other) != holds(
          entries,
          other,
          expected(revisions[..if _rest.has(other) { done } else { done + 1 }], other),
        )
      }

      if agrees(entries.get(path), step.after) {
        _ = differing.swap_remove(path)
      } else {
        differing.add(path)
      }
    }

    counts.push(differing.size)
  }

  counts
}

// The revision with the fewest differences. Of several, it's the latest.
pub fn closest(counts: [Size]) -> Int {
  require not counts.is_empty()
  claim 0 <= result < counts.size
  claim every number, count in counts {
    if number <= result { counts[result] <= count } else { counts[result] < count }
  }

  var best = 0
  for number, count in counts {
    if count <= counts[best] { best = number }
  }

  best
}

// Whether revision `number` has a step that leaves `path` as the folder has it.
spec fn arrives(revisions: [Steps], entries: Entries, number: Int, path: Str) -> Bool {
  revisions.get(number)?.get(path) is some(step) and holds(entries, path, step.after)
}

pub spec fn is_first_arrival(revisions: [Steps], entries: Entries, number: Int, path: Str) -> Bool {
  arrives(revisions, entries, number, path)
    and every earlier in 0..number { not arrives(revisions, entries, earlier, path) }
}

// For each path, the first revision whose step left it as the survey found it, if any did.
pub fn first_arrivals(revisions: [Steps], entries: Entries) -> Map<Text, Int> {
  claim every path, number in result { is_first_arrival(revisions, entries, number, path) }
  claim every revision in revisions {
    every path, step in revision { result.has(path) or not holds(entries, path, step.after) }
  }

  var numbers = Map<Text, Int>()
  for number, revision in revisions {
    for path, step in revision {
      if agrees(entries.get(path), step.after) and not numbers.has(path) { numbers[path] = number }
    }
  }

  numbers
}

// For each path, the last revision whose step left it as the survey found it, if any did.
pub fn last_arrivals(revisions: [Steps], entries: Entries) -> Map<Text, Int> {
  claim every path, number in result {
    0 <= number < revisions.size and holds(entries, path, expected(revisions[..number + 1], path))
  }

  // No revision is overlooked: if one has the path as it was found, its step was seen.
  claim every number, revision in revisions {
    every path, step in revision {
      if holds(entries, path, step.after) { result.get(path) is some(last) and last >= number }
    }
  }

  claim every path, _ in entries { result.has(path) == is_explained(revisions, entries, path) } by {
    steps.comes_from_a_step(revisions, path)
  }

  var numbers = Map<Text, Int>()
  for number, revision in revisions {
    for path, step in revision {
      if agrees(entries.get(path), step.after) { numbers[path] = number }
    }
  }

  numbers
}

pub fn passes(chain: Chain, entries: Entries) -> Bool {
  claim result
    == (chain.broken is none and chain.revisions.size > 0 and is_exactly(entries, chain.revisions))

  // No link or pipe is ever accepted, no withdrawn file stays, and no required one is lacking.
  claim if result {
    every path, found in entries { found is :file(_) and chain.latest.has(path) }
  }

  claim if result {
    every path, file in chain.latest { entries.get(path) == :file(file) }
  }

  chain.broken is none and count_differences(chain.revisions, entries).last() == 0
}
