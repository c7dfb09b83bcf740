// Compares the whole check with a slow model, which keeps a full copy of every revision.
import system
import ./fingerprints { Fingerprint }
import ./samples { Piece, chain_of, file, folder_of, path_of }
import ./documents

// With so few names and contents, amendments often undo or collide with each other.
table Name | path: Str {
  a        | "a"
  b        | "b"
  c        | "c"
  below_a  | "a/x"
}

type Content = u32 where 1 <= it <= 2
type Edit = add(Name, Content) | replace(Name, Content) | move(Name, Name) | withdraw(Name)
type Item = file(Content) | link | nothing
type Files = Map<Name, Item>

fn at(files: Files, name: Name) -> Item { files.get(name) else :nothing }

// Returns none if the amendment is invalid.
fn amended(previous: Files, edits: [Edit]) -> Files? {
  var next = copy previous, arriving = List<(Name, Item)>()
  for change in edits {
    match change {
      :add(name, content) => arriving.push((name, :file(content)))
      :replace(name, content) => {
        _ = try next.swap_remove(name)
        arriving.push((name, :file(content)))
      }
      :move(from, to) => arriving.push((to, try next.swap_remove(from)))
      :withdraw(name) => _ = try next.swap_remove(name)
    }
  }

  for (name, item) in arriving {
    if next.has(name) { return none }
    next[name] = item
  }

  if next.has(:a) and next.has(:below_a) { none } else { next }
}

fn named_by(edits: [Edit]) -> Set<Name> {
  var named = Set<Name>()
  for change in edits {
    match change {
      :add(name, _) | :replace(name, _) | :withdraw(name) => named.add(name)
      :move(from, to) => named.extend([from, to])
    }
  }

  named
}

fn line_of(change: Edit) -> Text {
  match change {
    :add(name, n) => "add {n} {n} {name.path}"
    :replace(name, n) => "replace {n} {n} {name.path}"
    :move(from, to) => "move {from.path} -> {to.path}"
    :withdraw(name) => "withdraw {name.path}"
  }
}

// Most random edits are invalid, so those are dropped unless `is_careless` is true.
data Draft { edits: List<Edit>, is_careless: Bool }

data Model { copies: List<Files>, named: List<Set<Name>>, texts: List<Text>, is_broken: Bool }

fn model_of(drafts: [Draft]) -> Model {
  original: Files = Map.of_pairs([(Name.a, Item.file(1)), (Name.b, Item.file(2))])
  var model = Model { copies: [original], named: [Set()], texts: [], is_broken: false }
  for index, draft in drafts {
    previous = copy model.copies[model.copies.size - 1]
    var edits = List<Edit>()
    for change in draft.edits {
      if draft.is_careless or amended(previous, edits + [change]) is not none { edits.push(change) }
    }

    model.texts.push("{index + 1}\n{edits.map(line_of).join("\n")}")
    if not model.is_broken and amended(previous, edits) is some(next) {
      model.copies.push(next)
      model.named.push(named_by(edits))
    } else {
      model.is_broken = true
    }
  }

  model
}

// `earlier` has the statuses of the revisions before this one, starting with the manifest's.
fn model_status(
  model: Model,
  folder: Files,
  earlier: [progress.Status],
  closest: Int,
) -> progress.Status {
  number = earlier.size
  var done = 0, outstanding = 0, superseded = 0
  for name in model.named[number] {
    same = model.copies.map(files => at(files, name) == at(folder, name))
    var since = 0
    for other, status in earlier {
      if status is :fully and model.named[other].has(name) { since = other }
    }

    if not same[number..].has(true) {
      outstanding += 1
    } else if not same[since..number].has(true) {
      if same[number] { done += 1 } else { superseded += 1 }
    }
  }

  if outstanding > 0 {
    return if done > 0 { :partly } else { :not_at_all }
  }

  if done + superseded > 0 or number <= closest { :fully } else { :not_at_all }
}

fn survey_of(folder: Files) -> Survey {
  var survey = Survey()
  for name, item in folder {
    match item {
      :file(content) => survey[name.path] = :file(file(content))
      :link => survey[name.path] = :link
      :nothing => {}
    }
  }

  survey
}

fn paths_where(test_name: fn(Name) -> Bool) -> List<Text> {
  Name.all.filter(test_name).map(name => "{name.path}").sorted()
}

test "the check agrees with a slow model" (
  drafts: List<Draft>,
  start: u8,
  slips: List<(Name, Item)>,
) {
  model = model_of(drafts)
  chain = chain_of("1 1 a\n2 2 b", model.texts.map(text => text[..]))
  expect (chain.broken is not none) == model.is_broken
  expect chain.revisions.size == model.copies.size

  for number, files in model.copies {
    expect folder_of(listing(chain.contents_at(number))) == survey_of(files)
  }

  // The folder starts as some revision, and drifts from it one slip at a time.
  var folder = copy model.copies[Int(start) % model.copies.size]
  expect_agreement(chain, model, folder)
  for (name, item) in slips {
    folder[name] = item
    expect_agreement(chain, model, folder)
  }
}

fn expect_agreement(chain: Chain, model: Model, folder: Files) {
  survey = survey_of(folder)
  wrong = model.copies.map(files => paths_where(name => at(files, name) != at(folder, name)))
  counts = matching.count_differences(chain.revisions, survey)
  expect counts == wrong.map(paths => paths.size)
  expect findings.differences(chain, survey).map(finding => finding.path) == wrong.last()
  expect matching.passes(chain, survey) == (not model.is_broken and counts.last() == 0)
  expect findings.unexplained(chain, survey) == paths_where(name => {
    at(folder, name) is not :nothing
      and model.copies.all(files => at(files, name) != at(folder, name))
  })

  closest = counts.find_last_where(count => count == counts.min()) else panic("there's a revision")
  expect matching.closest(counts) == closest
  var statuses: List<progress.Status> = [:fully]
  for index, amendment in progress.judge(chain.revisions, survey, closest) {
    number = index + 1
    statuses.push(model_status(model, folder, statuses, closest))
    expect amendment.status == statuses[number]

    // Whatever the rules, a folder that's exactly a revision has had just the amendments up to it.
    if counts[closest] == 0 {
      expect amendment.status == if number <= closest { :fully } else { :not_at_all }
    }
  }
}

test "a listing reads back as the same files" (drawn: List<(List<Piece>, Fingerprint)>) {
  contents: Contents =
    Map.of(drawn, ((pieces, listed)) => (system.decode_file_name(path_of(pieces)), listed))
  text = listing(contents)
  expect not text.chars.any(character => character != '\n' and character.is_unsafe_to_print())
  expect documents.parse_manifest(text).changes.map(change => change.action)
    == contents.keys().sorted().map(path => documents.Action.add(path, contents[path]))
}
