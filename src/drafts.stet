// Works out the documents that `freeze` and `draft` print, or why they can't.
import ./chains { Chain, is_ever_listed, is_withdrawn }
import ./documents { Action, Amendment, Change }
import ./fingerprints { Fingerprint }
import ./matching { holds }
import ./names
import ./set_aside { SetAside, is_ignored, is_left_out, is_nonempty_copy, is_set_aside }
import ./steps { Contents, Steps, expected, fills, takes }
import ./surveys { Entries, Entry, Survey }
import ./undos
import ./verdicts

pub type Refusal =
  | output_listed(path: Text)
  | not_files(List<(Text, Entry)>)
  | undos(List<Action>)
  | withdraws_ignored(paths: List<Text>)

spec fn is_output_listed(chain: Chain, survey: Survey) -> Bool {
  any path in survey.output { is_ever_listed(chain.revisions, path) }
}

spec fn has_only_files(entries: Entries) -> Bool {
  every _, entry in entries { entry is :file(_) }
}

spec fn has_no_undo(actions: [Action], chain: Chain) -> Bool {
  every action in actions { not undos.is_undo(action, chain.revisions) }
}

// Whether `evidence` is all that the folder holds, apart from what a check would set aside.
spec fn is_evidence(evidence: Contents, chain: Chain, survey: Survey, ignore: [Text]) -> Bool {
  every path: Text {
    if is_set_aside(chain, survey, ignore, path) {
      not evidence.has(path)
    } else {
      holds(survey.entries, path, evidence.get(path))
    }
  }
}

// Whether `entry` is a file that isn't empty, and a line withdraws one with the same contents.
spec fn withdraws_contents(actions: [Action], latest: Contents, entry: Entry?) -> Bool {
  entry is some(:file(file))
    and file.size > 0
    and any action in actions { action is :withdraw(path) and latest.get(path) == file }
}

// The files of the folder's manifest.
pub fn freeze(survey: Survey, ignore: [Text]) -> Contents fails Refusal {
  claim succeeds == has_only_files(survey.entries)
  claim if succeeds {
    every path: Text {
      if survey.documents.has(path) or ignore.has(names.file_name(path)) {
        not result.has(path)
      } else {
        holds(survey.entries, path, result.get(path))
      }
    }
  }

  regular_files(survey.entries, set_aside.for_new_manifest(survey, ignore))
}

// The changes that take the chain's last valid revision to what the folder holds.
pub fn draft(chain: Chain, survey: Survey, ignore: [Text], may_undo: Bool) -> List<Action>
    fails Refusal {
  claim if succeeds {
    any evidence: Contents {
      is_evidence(evidence, chain, survey, ignore) and is_difference(result, chain.latest, evidence)
    }
  }

  claim if succeeds and not may_undo { has_no_undo(result, chain) }

  // A folder that was left at an earlier revision gets no change drafted, unless that's asked for.
  claim if succeeds and not may_undo {
    every number in 0..chain.last() {
      result.is_empty() or not every path: Text {
        is_set_aside(chain, survey, ignore, path)
          or holds(survey.entries, path, expected(chain.revisions[..number + 1], path))
      }
    }
  }

  // What's ignored now is still ignored afterward.
  claim if succeeds {
    every path: Text {
      if is_ignored(chain, survey, ignore, path) {
        not withdraws_contents(result, chain.latest, survey.entries.get(path))
      }
    }
  }

  // There are four refusals, and the first that applies is given. Output at a listed path is first.
  claim (fails :output_listed(_)) == is_output_listed(chain, survey)

  // The second is for a link or the like.
  claim (fails :not_files(_))
    == (not is_output_listed(chain, survey) and not has_only_files(survey.entries))

  // The third has every undo, and no other line.
  claim if fails :undos(lines) {
    not may_undo and not lines.is_empty() and any changes_between(_, _) returned actions {
      lines == actions.filter(action => undos.is_undo(action, chain.revisions))
    }
  }

  // The last has every ignored file whose contents would be withdrawn, and no other.
  claim if fails :withdraws_ignored(paths) {
    not paths.is_empty() and any changes_between(_, _) returned actions {
      (may_undo or has_no_undo(actions, chain)) and every path: Text {
        paths.has(path)
          == (is_ignored(chain, survey, ignore, path)
            and withdraws_contents(actions, chain.latest, survey.entries.get(path)))
      }
    }
  }

  if survey.output.first_where(path => chain.ever_lists(path)) is some(listed) {
    fail Refusal.output_listed(listed)
  }

  aside = set_aside.for_chain(chain, survey, ignore)
  evidence = regular_files(survey.entries, aside)
  prove is_evidence(evidence, chain, survey, ignore)
  actions = changes_between(chain.latest, evidence)
  if not may_undo {
    undoing = undos.among(actions, chain)
    if not undoing.is_empty() { fail Refusal.undos(undoing) }
  }

  // A check wouldn't ignore these any longer, so the folder would fail.
  withdrawn = withdrawn_by(actions, chain.latest)
  exposed = aside.ignored.filter(path => is_nonempty_copy(survey.entries[path], withdrawn))
  if not exposed.is_empty() { fail Refusal.withdraws_ignored(exposed.sorted()) }

  actions
}

fn withdrawn_by(actions: [Action], latest: Contents) -> Set<Fingerprint> {
  claim every file: Fingerprint {
    result.has(file)
      == any action in actions { action is :withdraw(path) and latest.get(path) == file }
  }

  var files = Set<Fingerprint>()
  for action in actions {
    if action is :withdraw(path) { files.add(latest[path]) }
  }

  files
}

// A draft takes no file that's absent, takes none twice and leaves no two at one path. Once it has
// made the chain's next revision, the folder passes with the same names ignored.
pub proof fn folder_passes(
  chain: Chain,
  survey: Survey,
  ignore: [Text],
  may_undo: Bool,
  amendment: Amendment,
  next: Chain,
) {
  require amendment.changes.map(change => change.action) == draft(chain, survey, ignore, may_undo)
  claim steps.is_possible(chain.latest, amendment.changes)
  claim if next.broken is none
      and chains.ends_with(next.revisions, amendment)
      and identical(next.revisions[..next.last()], chain.revisions) {
    verdicts.should_pass(next, survey, ignore)
  }

  actions = amendment.changes.map(change => change.action)
  prove every evidence: Contents {
    if is_difference(actions, chain.latest, evidence) {
      steps.is_possible(chain.latest, amendment.changes)
    }
  }

  if next.broken is none
      and chains.ends_with(next.revisions, amendment)
      and identical(next.revisions[..next.last()], chain.revisions) {
    prove every evidence: Contents {
      if is_evidence(evidence, chain, survey, ignore)
          and is_difference(actions, chain.latest, evidence) {
        verdicts.should_pass(next, survey, ignore)
      }
    } by {
      prove every path: Text { next.latest.get(path) == evidence.get(path) } by {
        difference_leads_there(amendment, next.revisions, chain.latest, evidence, path)
      }

      prove every path: Text {
        if is_left_out(chain, survey, path) { is_left_out(next, survey, path) }
      }

      prove every file: Fingerprint {
        if is_withdrawn(next.revisions, file) {
          is_withdrawn(chain.revisions, file) or any action in actions {
            action is :withdraw(path) and chain.latest.get(path) == file
          }
        }
      }

      prove every path: Text {
        if is_ignored(chain, survey, ignore, path) { is_ignored(next, survey, ignore, path) }
      }
    }
  }
}

// A true line takes a path that it names if a file was there, and fills it if one is there now.
proof fn counts_agree(changes: [Change], latest: Contents, evidence: Contents, path: Str) {
  require every change in changes { really_happened(change.action, latest, evidence) }
  claim changes.count(change => takes(change.action, path))
    == if latest.has(path) { times_named(changes.map(change => change.action), path) } else { 0 }
  claim changes.count(change => fills(change.action, path))
    == if evidence.has(path) { times_named(changes.map(change => change.action), path) } else { 0 }

  if not changes.is_empty() {
    counts_agree(changes[..changes.size - 1], latest, evidence, path)
  }
}

proof fn difference_leads_there(
  amendment: Amendment,
  revisions: [Steps],
  latest: Contents,
  evidence: Contents,
  path: Text,
) {
  require is_difference(amendment.changes.map(change => change.action), latest, evidence)
  require chains.ends_with(revisions, amendment)
  require every other: Text {
    latest.get(other) == expected(revisions[..revisions.size - 1], other)
  }

  claim expected(revisions, path) == evidence.get(path)

  counts_agree(amendment.changes, latest, evidence, path)
}

// The files that aren't set aside. Fails if there's a link or the like, even one that's a document.
fn regular_files(entries: Entries, aside: SetAside) -> Contents fails Refusal {
  claim succeeds == has_only_files(entries)
  claim succeeds or fails :not_files(_)
  claim if succeeds {
    every path: Text {
      result.get(path)
        == if entries.get(path) is some(:file(file))
            and not aside.left_out.has(path)
            and not aside.ignored.has(path) {
              file
            } else {
              none
            }
    }
  }

  aside_paths = Set.of(aside.paths())
  var files = Contents(), others = List<(Text, Entry)>()
  for path, entry in entries {
    match entry {
      :file(file) => if not aside_paths.has(path) { files[path] = file }
      :link | :special => others.push((path, entry))
    }
  }

  if not others.is_empty() {
    fail Refusal.not_files(others.sorted_by(other => other.0[..]))
  }

  files
}

// Whether the line says what really became of its paths.
spec fn really_happened(action: Action, latest: Contents, evidence: Contents) -> Bool {
  match action {
    :add(path, file) => not latest.has(path) and evidence.get(path) == file
    :replace(path, file) => latest.has(path) and evidence.get(path) == file
    :move(from, to) => latest.has(from)
      and not evidence.has(from)
      and not latest.has(to)
      and evidence.get(to) == latest.get(from)
    :withdraw(path) => latest.has(path) and not evidence.has(path)
  }
}

spec fn times_named(actions: [Action], path: Str) -> Int {
  actions.count(action => takes(action, path) or fills(action, path))
}

// Whether each path that differs is in just one line, no other is in any, and each line is true.
spec fn is_difference(actions: [Action], latest: Contents, evidence: Contents) -> Bool {
  (every action in actions { really_happened(action, latest, evidence) }) and every path: Text {
    times_named(actions, path) == if latest.get(path) == evidence.get(path) { 0 } else { 1 }
  }
}

// In the order of their first paths.
fn changes_between(latest: Contents, evidence: Contents) -> List<Action> {
  claim is_difference(result, latest, evidence)

  gone = only_in(latest, evidence)
  arrived = only_in(evidence, latest)
  var actions = List<Action>()
  for rank, from in gone {
    invariant every action in actions { really_happened(action, latest, evidence) }
    invariant every at, path in gone {
      times_named(actions, path) == if _rest.has(at) { 0 } else { 1 }
    }

    invariant every at, path in arrived {
      times_named(actions, path) == if gone.has(at) and not _rest.has(at) { 1 } else { 0 }
    }

    invariant every path: Text {
      latest.has(path) != evidence.has(path) or times_named(actions, path) == 0
    }

    actions.push(if arrived.get(rank) is some(to) { :move(from, to) } else { :withdraw(from) })
  }

  for rank, path in arrived {
    invariant every action in actions { really_happened(action, latest, evidence) }
    invariant every at, other in arrived {
      times_named(actions, other) == if gone.has(at) or not _rest.has(at) { 1 } else { 0 }
    }

    invariant every other: Text {
      (evidence.has(other) and not latest.has(other))
        or times_named(actions, other)
          == if latest.has(other) == evidence.has(other) { 0 } else { 1 }
    }

    if not gone.has(rank) { actions.push(:add(path, rank.file)) }
  }

  for path, file in evidence {
    invariant every action in actions { really_happened(action, latest, evidence) }
    invariant every other: Text {
      times_named(actions, other)
        == if latest.get(other) == evidence.get(other) or (latest.has(other) and _rest.has(other)) {
          0
        } else {
          1
        }
    }

    if latest.get(path) is some(listed) and listed != file { actions.push(:replace(path, file)) }
  }

  actions.sort_by(action => first_path(action))
  actions
}

// Tells apart the paths that have the same contents, by how many of them come earlier.
data Rank { file: Fingerprint, earlier: Int }

// The paths of `files` that `others` lacks.
fn only_in(files: Contents, others: Contents) -> Map<Rank, Text> {
  claim every rank, path in result { files.get(path) == rank.file and not others.has(path) }
  claim every path, _ in files {
    others.has(path) or any _, ranked in result { ranked == path }
  }

  claim every rank, path in result {
    every other_rank, other in result { other != path or other_rank == rank }
  }

  var ranked = Map<Rank, Text>(), counts = Map<Fingerprint, Int>()
  paths = files.keys().filter(path => not others.has(path)).sorted()
  for done, path in paths {
    invariant every rank, _ in ranked { rank.earlier < (counts.get(rank.file) else 0) }
    invariant every other: Text {
      paths[..done].has(other) == any _, seen in ranked { seen == other }
    }

    prove not paths[..done].has(path)
    file = files[path]
    earlier = counts.get(file) else 0
    ranked[Rank { file, earlier }] = path
    counts[file] = earlier + 1
  }

  ranked
}

fn first_path(action: Action) -> Str {
  match action {
    :add(path, _) | :replace(path, _) | :move(path, _) | :withdraw(path) => path
  }
}
