// Explains each path at which the folder differs from the last valid revision.
import ./chains { Chain, is_ever_listed }
import ./fingerprints { Fingerprint }
import ./matching { agrees, holds, is_explained }
import ./steps { Steps, expected }
import ./surveys { Entries, Entry }

pub type Problem =
  | missing
  | not_a_file(found: Entry)
  | outdated(listed_in: Int)
  | altered(found: Fingerprint, expected: Fingerprint)
  | withdrawn(amendment: Int)
  | left_behind(amendment: Int, moved_to: Text)
  | unlisted

pub data Finding { path: Text, problem: Problem }

// Whether amendment `number` took away the file at `path`, and no later one put one back.
spec fn is_gone_since(revisions: [Steps], number: Int, path: Str, moved_to: Text?) -> Bool {
  0 < number < revisions.size
    and expected(revisions[..number], path) is not none
    and (every later in number..revisions.size { expected(revisions[..later + 1], path) is none })
    and revisions[number].get(path) is some(step)
    and if step.old_file is :moved(_, to) { moved_to == to } else { moved_to is none }
}

spec fn explains_difference(finding: Finding, revisions: [Steps], entries: Entries) -> Bool {
  path = finding.path
  required = expected(revisions, path)
  not holds(entries, path, required) and match finding.problem {
    :missing => not entries.has(path)
    :not_a_file(found) =>
      required is not none and entries.get(path) == found and found is not :file(_)
    :outdated(number) => required is not none
      and entries.has(path)
      and 0 <= number < revisions.size
      and holds(entries, path, expected(revisions[..number + 1], path))
    :altered(found, wanted) => required == wanted
      and holds(entries, path, found)
      and not is_explained(revisions, entries, path)
    :withdrawn(number) => is_gone_since(revisions, number, path, none)
    :left_behind(number, to) => is_gone_since(revisions, number, path, to)
    :unlisted => not is_ever_listed(revisions, path)
  }
}

// Sorted by path.
pub fn differences(chain: Chain, entries: Entries) -> List<Finding> {
  claim every finding in result { explains_difference(finding, chain.revisions, entries) }
  claim every path: Text {
    holds(entries, path, expected(chain.revisions, path))
      or any finding in result { finding.path == path }
  }

  changed_in = last_changes(chain.revisions)
  listed_in = matching.last_arrivals(chain.revisions, entries)
  var findings = List<Finding>()
  for path, _ in chain.latest {
    invariant every finding in findings { explains_difference(finding, chain.revisions, entries) }
    invariant every other, _ in chain.latest {
      _rest.has(other) or entries.has(other) or any finding in findings { finding.path == other }
    }

    if not entries.has(path) { findings.push(Finding { path, problem: :missing }) }
  }

  for path, found in entries {
    invariant every finding in findings { explains_difference(finding, chain.revisions, entries) }
    invariant every other: Text {
      _rest.has(other)
        or holds(entries, other, expected(chain.revisions, other))
        or any finding in findings { finding.path == other }
    }

    if agrees(found, chain.latest.get(path)) { continue }
    problem = if chain.latest.get(path) is some(required) {
      wrong_entry(found, required, listed_in.get(path))
    } else {
      unwanted_entry(chain, path, changed_in.get(path))
    }

    prove explains_difference(Finding { path, problem }, chain.revisions, entries)
    findings.push(Finding { path, problem })
  }

  findings.sort_by(finding => finding.path[..])
  findings
}

fn unwanted_entry(chain: Chain, path: Str, changed_in: Int?) -> Problem {
  proved require not chain.latest.has(path)
  proved require is_last_change(chain.revisions, path, changed_in)
  claim match result {
    :withdrawn(number) => is_gone_since(chain.revisions, number, path, none)
    :left_behind(number, to) => is_gone_since(chain.revisions, number, path, to)
    else => result is :unlisted and not is_ever_listed(chain.revisions, path)
  }

  proof stays_after_last_change(chain.revisions, path, changed_in)
  amendment = changed_in else return :unlisted
  if chain.revisions[amendment][path].old_file is :moved(_, to) {
    :left_behind(amendment, to)
  } else {
    :withdrawn(amendment)
  }
}

fn wrong_entry(found: Entry, required: Fingerprint, listed_in: Int?) -> Problem {
  :file(file) = found else return :not_a_file(found)
  if listed_in is some(revision) { :outdated(revision) } else { :altered(file, required) }
}

// Whether `last` is the last revision that names `path`, or is none if none does.
spec fn is_last_change(revisions: [Steps], path: Str, last: Int?) -> Bool {
  (last is not some(number) or (0 <= number < revisions.size and revisions[number].has(path)))
    and every later, revision in revisions { later <= (last else -1) or not revision.has(path) }
}

proof fn stays_after_last_change(revisions: [Steps], path: Str, last: Int?) {
  require is_last_change(revisions, path, last)
  claim every end in (last else -1) + 1..=revisions.size {
    expected(revisions[..end], path)
      == if last is some(number) { revisions[number][path].after } else { none }
  }
}

// For each path that any revision names, the last revision that changed it.
fn last_changes(revisions: [Steps]) -> Map<Text, Int> {
  claim every path: Text { is_last_change(revisions, path, result.get(path)) }

  var numbers = Map<Text, Int>()
  for number, revision in revisions {
    for path, _ in revision { numbers[path] = number }
  }

  numbers
}

// The paths, in order, of what the folder holds that no valid revision lists with those contents.
pub fn unexplained(chain: Chain, entries: Entries) -> List<Text> {
  claim every path: Text {
    result.has(path) == (entries.has(path) and not is_explained(chain.revisions, entries, path))
  }

  listed_in = matching.last_arrivals(chain.revisions, entries)
  entries.keys().filter(path => not listed_in.has(path)).sorted()
}
