// Explains each path at which the folder differs from the last valid revision.
import ./chains { Chain }
import ./fingerprints { Fingerprint }
import ./matching { agrees }
import ./steps { Steps }
import ./surveys { Entry, Survey }

pub type Problem =
  | missing
  | not_a_file(found: Entry)
  | outdated(listed_in: Int)
  | altered(found: Fingerprint, expected: Fingerprint)
  | withdrawn(amendment: Int)
  | left_behind(amendment: Int, moved_to: Text)
  | unlisted

pub data Finding { path: Text, problem: Problem }

// Sorted by path.
pub fn differences(chain: Chain, survey: Survey) -> List<Finding> {
  changed_in = last_changes(chain.revisions)
  listed_in = matching.last_arrivals(chain.revisions, survey)
  var findings = List<Finding>()
  for path, _ in chain.latest {
    if not survey.has(path) { findings.push(Finding { path, problem: :missing }) }
  }

  for path, found in survey {
    if agrees(found, chain.latest.get(path)) { continue }
    problem: Problem = if chain.latest.get(path) is some(expected) {
      wrong_entry(found, expected, listed_in.get(path))
    } else if changed_in.get(path) is some(amendment) {
      if chain.revisions[amendment][path].moved_to is some(to) {
        :left_behind(amendment, to)
      } else {
        :withdrawn(amendment)
      }
    } else {
      :unlisted
    }

    findings.push(Finding { path, problem })
  }

  findings.sort_by(finding => finding.path[..])
  findings
}

fn wrong_entry(found: Entry, expected: Fingerprint, listed_in: Int?) -> Problem {
  :file(file) = found else return :not_a_file(found)
  if listed_in is some(revision) { :outdated(revision) } else { :altered(file, expected) }
}

// For each path that any revision names, the last revision that changed it.
fn last_changes(revisions: [Steps]) -> Map<Text, Int> {
  var numbers = Map<Text, Int>()
  for number, revision in revisions {
    for path, _ in revision { numbers[path] = number }
  }

  numbers
}

// The paths, in order, of what the folder holds that no valid revision lists with those contents.
pub fn unexplained(chain: Chain, survey: Survey) -> List<Text> {
  listed_in = matching.last_arrivals(chain.revisions, survey)
  survey.keys().filter(path => not listed_in.has(path)).sorted()
}
