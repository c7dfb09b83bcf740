// The revisions that a manifest and its amendments define, up to the first amendment that's
// invalid.
import ./documents { Amendment }
import ./layouts { Layout }
import ./names
import ./steps { Contents, Steps }

// Why the amendment after the last valid revision can't be applied.
pub type Break = missing | repeated | invalid(steps.Invalid)

// Revision 0 is the manifest, and revision N follows amendment N. Each is kept as its steps, so
// that a long chain doesn't hold a copy of the whole manifest for each amendment.
pub type Chain {
  pub readonly revisions: List<Steps> = [],
  pub readonly latest: Contents = Map(),
  pub readonly broken: Break? = none,
  layout: Layout = Layout.new(),
}

// The amendments may come in any order. Fails if the manifest itself is invalid.
pub fn build(manifest: Amendment, amendments: [Amendment]) -> Chain fails steps.Invalid {
  var chain = Chain {}
  chain.amend(manifest)
  if chain.broken is some(:invalid(invalid)) { fail invalid }

  ordered = amendments.sorted_by(amendment => amendment.number)
  for at, amendment in ordered {
    if chain.broken is not none { break }
    if amendment.number != chain.revisions.size {
      chain.broken = :missing
    } else if ordered.get(at + 1)?.number == amendment.number {
      chain.broken = :repeated
    } else {
      chain.amend(amendment)
    }
  }

  chain
}

fn Chain.amend(edit self, amendment: Amendment) {
  revision = steps.work_out(@latest, amendment.changes) catch invalid {
    @broken = :invalid(invalid)
    return
  }

  @layout.amend(amendment.changes) catch invalid {
    @broken = :invalid(invalid)
    return
  }

  apply(edit @latest, revision)
  @revisions.push(revision)
}

fn apply(edit contents: Contents, revision: Steps) {
  for path, step in revision {
    if step.after is some(file) { contents[path] = file } else { _ = contents.swap_remove(path) }
  }
}

// The number of the last valid revision.
pub fn Chain.last(self) -> Int { @revisions.size - 1 }

// Whether any valid revision has a file at `path`.
pub fn Chain.ever_lists(self, path: Str) -> Bool { @revisions.any(revision => revision.has(path)) }

pub fn Chain.contents_at(self, number: Int) -> Contents {
  require 0 <= number < @revisions.size

  var contents = Contents()
  for revision in @revisions[..number + 1] { apply(edit contents, revision) }
  contents
}

// Says where and why the chain is broken, if it is.
pub fn Chain.describe_break(self) -> Text? {
  amendment = "amendment {@revisions.size}"
  match try @broken {
    :missing => "{amendment} is missing"
    :repeated => "{amendment} was given more than once"
    :invalid(invalid) => "{amendment}, line {invalid.line}: {describe(invalid)}"
  }
}

pub fn describe(invalid: steps.Invalid) -> Text {
  "{names.spell(invalid.path)} {invalid.fault.message}"
}
