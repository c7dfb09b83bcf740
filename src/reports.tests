// Compares the whole check with a slow model, which keeps a full copy of every revision.
import system
import ./fingerprints { Fingerprint }
import ./samples { Piece, chain_of, entries_listed, file, path_of }
import ./documents

// With so few names and contents, amendments often undo or collide with each other.
table Name | path: Str | last_part: Str {
  a        | "a"       | "a"
  b        | "b"       | "b"
  c        | "c"       | "c"
  below_a  | "a/x"     | "x"
}

type Content = u32 where it <= 2  // It's the size too, so 0 is an empty file.
type Edit = add(Name, Content) | replace(Name, Content) | move(Name, Name) | withdraw(Name)
type Item = file(Content) | link | pipe | nothing
type Files = Map<Name, Item>

fn at(files: Files, name: Name) -> Item { files.get(name) else :nothing }

// Returns none if the amendment is invalid.
fn amended(previous: Files, edits: [Edit]) -> Files? {
  var next = copy previous, arriving = List<(Name, Item)>()
  for change in edits {
    match change {
      :add(name, content) => arriving.push((name, :file(content)))
      :replace(name, content) => {
        _ = try next.swap_remove(name)
        arriving.push((name, :file(content)))
      }
      :move(from, to) => arriving.push((to, try next.swap_remove(from)))
      :withdraw(name) => _ = try next.swap_remove(name)
    }
  }

  for (name, item) in arriving {
    if next.has(name) { return none }
    next[name] = item
  }

  if next.has(:a) and next.has(:below_a) { none } else { next }
}

fn named_by(edits: [Edit]) -> Set<Name> {
  var named = Set<Name>()
  for change in edits {
    match change {
      :add(name, _) | :replace(name, _) | :withdraw(name) => named.add(name)
      :move(from, to) => named.extend([from, to])
    }
  }

  named
}

fn line_of(change: Edit) -> Text {
  match change {
    :add(name, n) => "add {n} {n} {name.path}"
    :replace(name, n) => "replace {n} {n} {name.path}"
    :move(from, to) => "move {from.path} -> {to.path}"
    :withdraw(name) => "withdraw {name.path}"
  }
}

// Most random edits are invalid, so those are dropped unless `is_careless` is true.
data DrawnAmendment { edits: List<Edit>, is_careless: Bool }

data Model { copies: List<Files>, edits: List<List<Edit>>, texts: List<Text>, is_broken: Bool }

fn model_of(drawn: [DrawnAmendment]) -> Model {
  original: Files = Map.of_pairs([(Name.a, Item.file(1)), (Name.b, Item.file(2))])
  var model = Model {
    copies: [original],
    edits: [[:add(:a, 1), :add(:b, 2)]],
    texts: [],
    is_broken: false,
  }

  for index, amendment in drawn {
    previous = copy model.copies[model.copies.size - 1]
    var edits = List<Edit>()
    for change in amendment.edits {
      if amendment.is_careless or amended(previous, edits + [change]) is not none {
        edits.push(change)
      }
    }

    model.texts.push("{index + 1}\n{edits.map(line_of).join("\n")}")
    if not model.is_broken and amended(previous, edits) is some(next) {
      model.copies.push(next)
      model.edits.push(edits)
    } else {
      model.is_broken = true
    }
  }

  model
}

// For each revision, whether it has `name` as the folder does.
fn Model.likeness(self, folder: Files, name: Name) -> List<Bool> {
  @copies.map(files => at(files, name) == at(folder, name))
}

// What each withdraw line of a valid amendment took away.
fn Model.withdrawn(self) -> List<Item> {
  var items = List<Item>()
  for number, edits in @edits {
    for change in edits {
      if change is :withdraw(name) { items.push(at(@copies[number - 1], name)) }
    }
  }

  items
}

// Each revision that moves the file which revision `number` has at `name`, and its new name there.
fn model_trail(model: Model, number: Int, name: Name) -> List<(Int, Name)> {
  var trail = List<(Int, Name)>(), place = name
  if not model.copies[number].has(name) { return trail }
  for later in number + 1..model.copies.size {
    if not named_by(model.edits[later]).has(place) { continue }
    mover = model.edits[later].first_where(change => change is :move(from, _) and from == place)
    some(:move(_, to)) = mover else break
    trail.push((later, to))
    place = to
  }

  trail
}

// `earlier` has the statuses of the revisions before this one, starting with the manifest's.
fn model_outcome(model: Model, folder: Files, earlier: [progress.Status], name: Name) -> Outcome {
  number = earlier.size
  same = model.likeness(folder, name)
  var since = 0
  for other, status in earlier {
    if status is :fully and named_by(model.edits[other]).has(name) { since = other }
  }

  trail = model_trail(model, number, name)
  if trail.any(((later, to)) => model.likeness(folder, to).find(true) == later) {
    is_change = at(model.copies[number - 1], name) != at(model.copies[number], name)
    return if is_change { :done } else { :unclear }
  }

  // Each place that the file has left is as a later revision has it, and so is its last.
  for (arrival, place) in [(number, name)] + trail {
    if model.likeness(folder, place)[arrival] { break }
    if not model.likeness(folder, place)[arrival..].has(true) { return :outstanding }
  }

  if same[since..number].has(true) { return :unclear }
  if same[number] { :done } else { :superseded }
}

fn model_status(outcomes: [Outcome], number: Int, closest: Int) -> progress.Status {
  if outcomes.has(:outstanding) {
    return if outcomes.has(:done) { :partly } else { :not_at_all }
  }

  if outcomes.has(:done) or outcomes.has(:superseded) or number <= closest {
    :fully
  } else {
    :not_at_all
  }
}

fn entries_of(folder: Files) -> Entries {
  var entries = Entries()
  for name, item in folder {
    match item {
      :file(content) => entries[name.path] = :file(file(content))
      :link => entries[name.path] = :link
      :pipe => entries[name.path] = :special
      :nothing => {}
    }
  }

  entries
}

fn paths_where(test_name: fn(Name) -> Bool) -> List<Text> {
  Name.all.filter(test_name).map(name => "{name.path}").sorted()
}

test "the check agrees with a slow model" (
  drawn: List<DrawnAmendment>,
  start: u8,
  slips: List<(Name, Item)>,
  ignore: List<Name>,
) {
  model = model_of(drawn)
  chain = chain_of("1 1 a\n2 2 b", model.texts)
  expect (chain.broken is not none) == model.is_broken
  expect chain.revisions.size == model.copies.size

  for number, files in model.copies {
    expect entries_listed(listing(chain.contents_at(number))) == entries_of(files)
  }

  // The folder starts as some revision, and drifts from it one slip at a time.
  var folder = copy model.copies[Int(start) % model.copies.size]
  expect_agreement(chain, model, folder, [])
  for (name, item) in slips {
    folder[name] = item
    expect_agreement(chain, model, folder, [])
    if not ignore.is_empty() { expect_agreement(chain, model, folder, ignore) }
  }
}

fn expect_agreement(chain: Chain, model: Model, whole: Files, ignore: [Name]) {
  ignored = names_in_order().filter(name => {
    ignore.has(name)
      and at(whole, name) is :file(size)
      and (size == 0 or not model.withdrawn().has(at(whole, name)))
      and model.copies.all(files => not files.has(name))
  })

  var folder = copy whole
  folder.retain((name, _) => not ignored.has(name))
  entries = entries_of(folder)
  wrong = model.copies.map(files => paths_where(name => at(files, name) != at(folder, name)))
  counts = matching.count_differences(chain.revisions, entries)
  expect counts == wrong.map(paths => paths.size)
  expect findings.differences(chain, entries).map(finding => finding.path) == wrong.last()
  expect matching.passes(chain, entries) == (not model.is_broken and counts.last() == 0)
  expect findings.unexplained(chain, entries) == paths_where(name => {
    at(folder, name) is not :nothing
      and model.copies.all(files => at(files, name) != at(folder, name))
  })

  closest = counts.find_last_where(count => count == counts.min()) else panic("there's a revision")
  expect matching.closest(counts) == closest
  var statuses: List<progress.Status> = [:fully], amendments = List<Text>()
  for index, amendment in progress.judge(chain.revisions, entries, closest) {
    number = index + 1
    outcomes = Map.of(
      named_by(model.edits[number]).keys(),
      name => (name, model_outcome(model, folder, statuses, name)),
    )
    statuses.push(model_status(outcomes.values(), number, closest))
    expect amendment.status == statuses[number]
    amendments += model_amendment(model, number, statuses[number], outcomes)

    // Whatever the rules, a folder that's exactly a revision has had just the amendments up to it.
    if counts[closest] == 0 {
      expect amendment.status == if number <= closest { :fully } else { :not_at_all }
    }
  }

  // The model doesn't say why a chain is broken, which is the first section.
  verdict = verdicts.decide(
    chain,
    surveys.Survey { entries: entries_of(whole), documents: [] },
    ignore.map(name => "{name.last_part}"),
  )
  reason = chain.describe_break().map(text => "Broken chain\n  {text}\n\n") else ""
  expect check_report(chain, verdict)
    == reason + model_report(model, folder, counts, closest, amendments, ignored)
}

fn names_in_order() -> List<Name> { Name.all.sorted_by(name => name.path) }

fn model_amendment(
  model: Model,
  number: Int,
  status: progress.Status,
  outcomes: Map<Name, Outcome>,
) -> List<Text> {
  kinds = outcomes.values()
  is_presumably_never = kinds.has(:outstanding)
    and not kinds.has(:done)
    and (kinds.has(:superseded) or kinds.has(:unclear))

  is_presumed = is_presumably_never or kinds.all(outcome => outcome is not :done | :outstanding)
  words = ["carried out fully", "carried out partly", "never carried out"][Int(status)]
  tallies = [Outcome.done, :outstanding, :superseded, :unclear]
    .map(kind => "{kinds.count(outcome => outcome == kind)} {kind.name}")
    .filter(tally => not tally.starts_with("0"))

  tally = if outcomes.is_empty() { "no changes" } else { tallies.join(", ") }
  var lines: List<Text> = [
    "{number}: {if is_presumed { "presumably " } else { "" }}{words} ({tally})",
  ]
  for name in names_in_order() {
    if status is not :partly and not is_presumably_never { break }
    if outcomes.get(name) != :outstanding { continue }
    if model.copies[number..].find_where(files => files.has(name)) is some(wait) and wait > 0 {
      lines.push("  still to check: {name.path}, filled again by amendment {number + wait}")
      continue
    }

    work = match (model.copies[number - 1].has(name), model.copies[number].has(name)) {
      (false, _) => "add"
      (true, true) => "replace"
      (true, false) => "remove"
    }

    home = model_trail(model, number, name).last()?.1 else name
    onward = if home == name { "" } else { ", later moved to {home.path}" }
    lines.push("  still to {work}: {name.path}{onward}")
  }

  lines
}

fn Item.words(self) -> Text {
  match self {
    :file(content) => "checksum {content} and size {content}"
    :link => "a symbolic link"
    :pipe => "a pipe, socket or device"
    :nothing => "missing"
  }
}

// What the report says of a path at which the folder differs from the last revision.
fn model_problem(model: Model, name: Name, found: Item) -> Text {
  history = model.copies.map(files => at(files, name))
  last_listed =
    history.find_last_where(item => item is :file(_)) else return "not listed in any revision"
  if last_listed < history.size - 1 {
    start = "still present, though amendment {last_listed + 1}"
    for change in model.edits[last_listed + 1] {
      if change is :move(from, to) and from == name { return "{start} moved it to {to.path}" }
    }

    return "{start} withdrew it"
  }

  if found is :nothing { return found.words() }
  if found is :link | :pipe { return "{found.words()}, where a regular file is required" }
  for number in reverse 0..history.size {
    if history[number] == found and named_by(model.edits[number]).has(name) {
      return "outdated, still as in revision {number}"
    }
  }

  "altered, with {found.words()} in place of {history[last_listed].words()}"
}

fn model_report(
  model: Model,
  folder: Files,
  counts: [Size],
  closest: Int,
  take amendments: List<Text>,
  ignored: [Name],
) -> Text {
  last = model.copies.size - 1
  amounts = counts.map(count => "{count} difference{if count == 1 { "" } else { "s" }}")
  var revisions = List<Text>(), problems = List<Text>(), unexplained = List<Text>()
  for number, count in counts {
    revisions.push("{number}: {if count == 0 { "matches" } else { amounts[number] }}")
  }

  if model.is_broken {
    amendments.push("{last + 1} and later: invalid, so not judged")
  }

  for name in names_in_order() {
    found = at(folder, name)
    if found != at(model.copies[last], name) {
      problems.push("{name.path}: {model_problem(model, name, found)}")
    }

    if found is not :nothing and model.copies.all(files => at(files, name) != found) {
      unexplained.push("{name.path}: {found.words()}")
    }
  }

  var report = ""
  sections: List<(Text, List<Text>)> = [
    ("Revisions", revisions),
    ("Amendments", amendments),
    ("Differences from revision {last}", problems),
    ("Files that no revision explains", unexplained),
    ("Ignored", ignored.map(name => "{name.path}")),
  ]

  for (title, lines) in sections {
    if not lines.is_empty() { report.add("{title}\n  {lines.join("\n  ")}\n\n") }
  }

  report.add(if problems.is_empty() and not model.is_broken { "PASS" } else { "FAIL" })
  report.add(
    if counts.has(0) {
      ": the folder matches revision {closest}. "
    } else {
      ": the folder matches no revision, and is closest to {closest} ({amounts[closest]}). "
    }
  )

  report
    + if model.is_broken {
      "The chain is broken at amendment {last + 1}.\n"
    } else {
      "The latest is {last}.\n"
    }
}

test "a listing reads back as the same files" (drawn: List<(List<Piece>, Fingerprint)>) {
  contents: Contents =
    Map.of(drawn, ((pieces, listed)) => (system.decode_file_name(path_of(pieces)), listed))
  text = listing(contents)
  expect not text.chars.any(character => character != '\n' and character.is_unsafe_to_print())
  expect documents.parse_manifest(text).changes.map(change => change.action)
    == contents.keys().sorted().map(path => documents.Action.add(path, contents[path]))
}

test "an amendment's number and count are plain digits, however large" {
  text = amendment_text(1000, List.filled_by(1000, n => Action.withdraw("{n}")))
  expect text.starts_with("amendment 1000 with 1000 changes\nwithdraw 0\n")
}
