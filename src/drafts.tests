// Compares drafts with a slow model, which keeps a full copy of every revision.
import ./reports
import ./samples { Few, chain_of }

// In list's order. With so few names and contents, files often move, tie or come back.
table Name | path: Str {
  upper    | "Z"
  a        | "a"
  beside_a | "a.txt"
  below_a  | "a/x"
  ten      | "b10"
  two      | "b2"
}

type Content = u32 where it <= 3  // It's the size too, so 0 is an empty file.
type Files = Map<Name, Content>

// Each edit sets or removes one file. No folder could hold both a and a/x.
fn edited(files: Files, edits: [(Name, Content?)]) -> Files {
  var next = copy files
  for (name, content) in edits {
    if name is :a | :below_a { next.retain((other, _) => other is not :a | :below_a) }
    if content is some(n) { next[name] = n } else { _ = next.swap_remove(name) }
  }

  next
}

data Line { text: Text, is_undo: Bool, withdraws: Content? = none }

// The lines that take the last of `copies` to `folder`.
fn model_lines(copies: [Files], folder: Files) -> List<Line> {
  latest = copies[copies.size - 1]
  earlier = copies[..copies.size - 1]
  var unpaired = Name.all.filter(name => folder.has(name) and not latest.has(name))
  var moves = Map<Name, Name>()
  for name in Name.all.filter(name => latest.has(name) and not folder.has(name)) {
    at = unpaired.find_where(new => folder[new] == latest[name]) else continue
    moves[name] = unpaired.remove(at)
  }

  var lines = List<Line>()
  for name in Name.all {
    if latest.get(name) == folder.get(name) or moves.values().has(name) { continue }
    lines.push(
      if moves.get(name) is some(to) {
        is_undo = earlier.any(files => files.get(to) == folder[to])
        Line { text: "move {name.path} -> {to.path}\n", is_undo }
      } else if folder.get(name) is some(n) {
        is_undo = earlier.any(files => files.get(name) == n)
          or (earlier.any(files => files.values().has(n)) and not latest.values().has(n))
        Line {
          text: "{if latest.has(name) { "replace" } else { "add" }} {n} {n} {name.path}\n",
          is_undo,
        }
      } else {
        is_undo = earlier.any(files => not files.has(name))
        Line { text: "withdraw {name.path}\n", is_undo, withdraws: latest[name] }
      }
    )
  }

  lines
}

fn text_of(lines: [Line]) -> Text { lines.map(line => line.text).join("") }

fn manifest_of(files: Files) -> Text { files.map((name, n) => "{n} {n} {name.path}\n").join("") }

fn survey_of(files: Files) -> Survey {
  Survey { entries: samples.entries_listed(manifest_of(files)), documents: [] }
}

// What's printed, on standard output or else on standard error after the first line.
fn printed(chain: Chain, folder: Files, ignore: [Text], may_undo: Bool) -> Text {
  survey = survey_of(folder)
  actions = draft(chain, survey, ignore, may_undo) catch e {
    return "{reports.refusal(e).cut('\n').1 else ""}\n"
  }

  reports.amendment_text(chain.last() + 1, actions)
}

fn expect_agreement(first: [(Name, Content?)], later: [List<(Name, Content?)>], ignored: [Name]) {
  ignore = ignored.map(name => "{name.path.trim_prefix("a/")}")
  var copies: List<Files> = [edited(Files(), first)], amendments = List<Text>()
  var withdrawn = List<Content>()
  for edits in later {
    chain = chain_of(manifest_of(copies[0]), amendments)
    whole = edited(copies[copies.size - 1], edits)
    var folder = copy whole
    folder.retain((name, n) => {
      not ignored.has(name) or withdrawn.has(n) or copies.any(files => files.has(name))
    })

    lines = model_lines(copies, folder)
    amendment = "{copies.size} with {lines.size} change{if lines.size == 1 { "" } else { "s" }}\n{text_of(lines)}"

    // It's refused if it would leave a file that's neither listed nor ignored any longer.
    withdrawn += lines.filter_map(line => line.withdraws).filter(size => size > 0)
    exposed = Name.all.filter(
      name => not folder.has(name) and whole.get(name) is some(n) and withdrawn.has(n)
    )
    answer = if exposed.is_empty() {
      "amendment {amendment}"
    } else {
      exposed.map(name => "{name.path}\n").join("")
    }

    expect printed(chain, whole, ignore, true) == answer

    undoing = text_of(lines.filter(line => line.is_undo))
    expect printed(chain, whole, ignore, false) == if undoing == "" { answer } else { undoing }

    // A folder that was left at an earlier revision never gets a draft that puts that one back,
    // unless it's the same as the latest.
    for stale in copies.filter(files => files != copies[copies.size - 1]) {
      expect draft(chain, survey_of(stale), ignore, false) fails Refusal.undos(_)
    }

    amendments.push(amendment)
    copies.push(folder)
  }
}

test "each draft of a drawn history is as the model has it, and so are its undos" (
  first: List<(Name, Content?)>,
  later: Few<List<(Name, Content?)>, 0, 4>,
  ignored: Few<Name, 0, 4>,
) {
  expect_agreement(first, later, [])
  expect_agreement(first, later, ignored)
}
