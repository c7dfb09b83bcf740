// The revisions that a manifest and its amendments define, up to the first amendment that's
// invalid.
import ./documents { Action, Amendment }
import ./fingerprints { Fingerprint }
import ./layouts { Layout }
import ./names
import ./steps { Contents, Steps, expected, fills, takes }

// Why the amendment after the last valid revision can't be applied.
pub type Break = missing | repeated | invalid(steps.Invalid)

// Revision 0 is the manifest, and revision N follows amendment N. Each is kept as its steps, so
// that a long chain doesn't hold a copy of the whole manifest for each amendment.
pub type Chain {
  pub readonly revisions: List<Steps> = [],
  pub readonly latest: Contents = Map(),
  pub readonly broken: Break? = none,
  layout: Layout = Layout.new(),
}
  claim every path: Text { @latest.get(path) == expected(@revisions, path) }
  claim every number in 0..@revisions.size { follows(@revisions[number], @revisions[..number]) }

// Whether each step starts from what the `earlier` revisions leave, and has a file on one side.
pub spec fn follows(revision: Steps, earlier: [Steps]) -> Bool {
  every path, step in revision {
    step.before() == expected(earlier, path)
      and (step.before() is not none or step.after is not none)
  }
}

// Whether any of `revisions` has a file at `path`.
pub spec fn is_ever_listed(revisions: [Steps], path: Str) -> Bool {
  any number in 0..revisions.size { expected(revisions[..number + 1], path) is not none }
}

// Whether any of `revisions` withdrew a file that was listed as `file`.
pub spec fn is_withdrawn(revisions: [Steps], file: Fingerprint) -> Bool {
  any revision in revisions {
    any _, step in revision { step.old_file == :withdrawn(file) }
  }
}

// Whether the last of `revisions` is the one before it, changed just as `amendment` says.
pub spec fn ends_with(revisions: [Steps], amendment: Amendment) -> Bool {
  if revisions.is_empty() { return false }
  before = revisions[..revisions.size - 1]
  (every change in amendment.changes { is_applied(change.action, before, revisions) })
    and steps.marks_withdrawals(revisions[revisions.size - 1], amendment.changes)
    and every path: Text {
      (any change in amendment.changes { fills(change.action, path) })
        or expected(revisions, path)
          == if (any change in amendment.changes { takes(change.action, path) }) {
            none
          } else {
            expected(before, path)
          }
    }
}

spec fn is_applied(action: Action, before: [Steps], after: [Steps]) -> Bool {
  match action {
    :add(path, file) => expected(after, path) == file
    :replace(path, file) => expected(before, path) is not none and expected(after, path) == file
    :move(from, to) =>
      expected(before, from) is not none and expected(after, to) == expected(before, from)
    :withdraw(path) => expected(before, path) is not none
  }
}

// Whether `reason` really keeps revision `number` from being made out of `previous`.
spec fn is_why(reason: Break, previous: Contents, amendments: [Amendment], number: Int) -> Bool {
  match reason {
    :missing => every amendment in amendments { amendment.number != number }
    :repeated => amendments.count(amendment => amendment.number == number) > 1
    :invalid(invalid) => any amendment in amendments {
      amendment.number == number
        and (invalid.fault is :file_and_folder
          or not steps.is_possible(previous, amendment.changes))
    }
  }
}

// The amendments may come in any order. Fails if the manifest itself is invalid.
pub fn build(manifest: Amendment, amendments: [Amendment]) -> Chain fails steps.Invalid {
  claim if succeeds {
    result.revisions.size > 0 and ends_with(result.revisions[..1], manifest)
  }

  // Each later revision comes from the amendment of its number, so none follows an invalid one.
  claim if succeeds {
    every number in 1..result.revisions.size {
      any amendment in amendments {
        amendment.number == number and ends_with(result.revisions[..number + 1], amendment)
      }
    }
  }

  // No amendment is dropped without breaking the chain.
  claim if succeeds and result.broken is none { result.revisions.size == amendments.size + 1 }

  // The chain breaks only for the reason that's given. Which names clash is only tested.
  claim if succeeds
      and result.broken is some(reason)
      and every amendment in amendments { amendment.number > 0 } {
    is_why(reason, result.latest, amendments, result.revisions.size)
  }

  var chain = Chain {}
  chain.amend(manifest)
  if chain.broken is some(:invalid(invalid)) { fail invalid }

  ordered = amendments.sorted_by(amendment => amendment.number)
  for at, amendment in ordered {
    invariant chain.broken is not none or chain.revisions.size == at + 1
    invariant every number in 1..chain.revisions.size {
      ordered[number - 1].number == number
        and ends_with(chain.revisions[..number + 1], ordered[number - 1])
    }

    invariant if chain.broken is none and 0 < at < ordered.size { ordered[at].number > at }

    if chain.broken is not none { break }
    if amendment.number != chain.revisions.size {
      chain.broken = :missing
    } else if ordered.get(at + 1)?.number == amendment.number {
      chain.broken = :repeated
    } else {
      chain.amend(amendment)
    }
  }

  chain
}

fn Chain.amend(edit self, amendment: Amendment) {
  require @broken is none
  claim if @broken is none {
    @revisions.size == (old @revisions).size + 1
      and identical(@revisions[..@revisions.size - 1], old @revisions)
      and ends_with(@revisions, amendment)
  } else {
    @broken is some(:invalid(_)) and identical(@revisions, old @revisions)
  }

  claim if @broken is none { steps.is_possible(old @latest, amendment.changes) }
  claim if @broken is some(:invalid(invalid)) {
    invalid.fault is :file_and_folder or not steps.is_possible(@latest, amendment.changes)
  }

  revision = steps.work_out(@latest, amendment.changes) catch invalid {
    @broken = :invalid(invalid)
    return
  }

  @layout.amend(amendment.changes) catch invalid {
    @broken = :invalid(invalid)
    return
  }

  apply(edit @latest, revision)
  @revisions.push(revision)
}

fn apply(edit contents: Contents, revision: Steps) {
  claim every path: Text {
    contents.get(path)
      == if revision.get(path) is some(step) { step.after } else { (old contents).get(path) }
  }

  for path, step in revision {
    if step.after is some(file) { contents[path] = file } else { _ = contents.swap_remove(path) }
  }
}

// Breaks a chain that's unbroken but ends before revision `due`, since its next amendment is
// missing.
pub fn Chain.expect_revision(edit self, due: Int) {
  claim identical(@revisions, old @revisions)
  claim @broken
    == if old @broken is none and @revisions.size <= due { :missing } else { old @broken }

  if @broken is none and @last() < due { @broken = :missing }
}

// The number of the last valid revision.
pub fn Chain.last(self) -> Int { @revisions.size - 1 }

// Whether any valid revision has a file at `path`.
pub fn Chain.ever_lists(self, path: Str) -> Bool {
  claim result == is_ever_listed(@revisions, path)

  @revisions.any(revision => revision.has(path))
}

// The same for all paths at once, which is quicker if there are many to look up.
pub fn Chain.listed_paths(self) -> Set<Text> {
  claim every path: Text { result.has(path) == is_ever_listed(@revisions, path) }

  Set.of(@revisions.flat_map(revision => revision.keys()))
}

// The contents of each file that a valid amendment withdrew.
pub fn Chain.withdrawn_files(self) -> Set<Fingerprint> {
  claim every file: Fingerprint { result.has(file) == is_withdrawn(@revisions, file) }

  var files = Set<Fingerprint>()
  for revision in @revisions {
    for _, step in revision {
      if step.old_file is :withdrawn(file) { files.add(file) }
    }
  }

  files
}

pub fn Chain.contents_at(self, number: Int) -> Contents {
  require 0 <= number < @revisions.size
  claim every path: Text { result.get(path) == expected(@revisions[..number + 1], path) }

  var contents = Contents()
  for revision in @revisions[..number + 1] { apply(edit contents, revision) }
  contents
}

// Says where and why the chain is broken, if it is.
pub fn Chain.describe_break(self) -> Text? {
  amendment = "amendment {@revisions.size}"
  match try @broken {
    :missing => "{amendment} is missing"
    :repeated => "{amendment} was given more than once"
    :invalid(invalid) => "{amendment}, line {invalid.line}: {describe(invalid)}"
  }
}

pub fn describe(invalid: steps.Invalid) -> Text {
  "{names.spell(invalid.path)} {invalid.fault.message}"
}
