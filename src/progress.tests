import ./chains { Chain }
import ./reports
import ./samples { chain_of, entries_listed }
import ./surveys { Survey }
import ./verdicts

// The manifest lists "1 1 a" and "2 2 b". A presumed status ends with a question mark.
fn statuses(amendments: [Text], listing: Str) -> Text {
  chain = chain_of("1 1 a\n2 2 b", amendments)
  entries = entries_listed(listing)
  closest = matching.closest(matching.count_differences(chain.revisions, entries))
  judge(chain.revisions, entries, closest)
    .map(progress => "{progress.status.name}{if progress.is_presumed() { "?" } else { "" }}")
    .join(" ")
}

test "an amendment is carried out fully, partly or never" {
  amendments: List<Text> = ["1\nreplace 3 3 a\nwithdraw b"]
  expect statuses(amendments, "3 3 a") == "fully"
  expect statuses(amendments, "3 3 a\n2 2 b") == "partly"
  expect statuses(amendments, "9 9 a") == "partly"
  expect statuses(amendments, "1 1 a\n2 2 b") == "not_at_all"
  expect statuses(amendments, "9 9 a\n9 9 b") == "not_at_all"
}

test "a file that was copied and not moved is half of a move" {
  expect statuses(["1\nmove a -> c"], "1 1 a\n2 2 b\n1 1 c") == "partly"
}

test "an amendment can be skipped while a later one is carried out" {
  expect statuses(["1\nadd 3 3 c", "2\nadd 4 4 d"], "1 1 a\n2 2 b\n4 4 d") == "not_at_all fully"
}

test "a superseded step counts neither for nor against an amendment" {
  amendments: List<Text> = ["1\nreplace 3 3 a\nadd 5 5 c", "2\nreplace 4 4 a"]
  expect statuses(amendments, "4 4 a\n2 2 b\n5 5 c") == "fully fully"
  expect statuses(amendments, "4 4 a\n2 2 b") == "not_at_all? fully"
  expect statuses(["1\nreplace 3 3 a", "2\nreplace 4 4 a"], "4 4 a\n2 2 b") == "fully? fully"
}

test "a file that was never added doesn't count as withdrawn" {
  expect statuses(["1\nmove a -> c", "2\nmove c -> d"], "1 1 a\n2 2 b") == "not_at_all not_at_all?"
  expect statuses(["1\nmove a -> c", "2\nmove c -> d"], "1 1 d\n2 2 b") == "fully fully"
}

test "an amendment gets the credit for undoing one that was carried out fully" {
  amendments: List<Text> = ["1\nadd 3 3 c\nadd 4 4 d", "2\nwithdraw c\nadd 5 5 e"]
  expect statuses(amendments, "1 1 a\n2 2 b\n4 4 d") == "fully partly"
  expect statuses(amendments, "1 1 a\n2 2 b") == "not_at_all? not_at_all?"
}

test "where the folder would look the same either way, the closest revision decides" {
  amendments: List<Text> = ["1\nadd 3 3 c\nadd 4 4 d", "2\nwithdraw c"]
  expect statuses(amendments, "1 1 a\n2 2 b") == "not_at_all? not_at_all?"
  expect statuses(amendments, "1 1 a\n2 2 b\n4 4 d") == "fully fully"
  expect statuses(["1\nadd 3 3 c", "2\nwithdraw c"], "1 1 a\n2 2 b") == "fully? fully"
}

test "moving a file doesn't hide that it was never replaced or added" {
  replaced = "1\nreplace 3 3 a\nadd 5 5 e"
  expect statuses([replaced, "2\nmove a -> d"], "1 1 d\n2 2 b\n5 5 e") == "partly partly"
  expect statuses([replaced, "2\nmove a -> d", "3\nreplace 4 4 d"], "1 1 d\n2 2 b\n5 5 e")
    == "partly partly not_at_all"
  expect statuses(["1\nadd 3 3 c\nadd 5 5 e", "2\nmove c -> d"], "1 1 a\n2 2 b\n5 5 e")
    == "partly not_at_all?"
}

test "an amendment keeps the credit for a file that a later one moved" {
  expect statuses(["1\nadd 3 3 c\nwithdraw b", "2\nmove c -> d"], "1 1 a\n2 2 b\n3 3 d")
    == "partly fully"

  // A log was rotated, and the new one is lacking.
  expect statuses(["1\nadd 3 3 c", "2\nmove c -> d\nadd 4 4 c"], "1 1 a\n2 2 b\n3 3 d")
    == "fully partly"
}

test "a move earns an earlier amendment no credit where the folder would look the same anyway" {
  // The manifest has these contents at b already.
  expect statuses(["1\nreplace 2 2 a", "2\nwithdraw b\nmove a -> b"], "1 1 a\n2 2 b")
    == "not_at_all not_at_all?"
  expect statuses(["1\nreplace 1 1 a\nadd 5 5 e", "2\nmove a -> d"], "1 1 d\n2 2 b")
    == "not_at_all? fully"
}

// The rest acts out drawn amendments on a folder, and forgets some of their lines. No two files
// have the same contents, so each one shows which amendment supplied it, wherever it is now.
type Place = a | b | c | d
type Files = Map<Place, Int>

// Whether a line adds or replaces depends on what's there.
type Work = supply(Place) | move(Place, Place) | withdraw(Place)
data Task { work: Work, is_forgotten: Bool, starts_amendment: Bool }

data History {
  texts: List<Text> = [],
  copies: List<Files>,
  suppliers: Map<Int, Int> = Map(),  // the amendment that supplied each contents
  folder: Files,
}

// Skips any task that would make its amendment invalid.
fn History.amend(edit self, tasks: [Task]) {
  number = @copies.size
  previous = copy @copies[number - 1]
  found = copy @folder
  var text = "{number}", next = copy previous, filled = Set<Place>()
  for task in tasks {
    (from, to): (Place?, Place?) = match task.work {
      :supply(place) => (if next.has(place) { place } else { none }, place)
      :move(source, target) => (source, target)
      :withdraw(place) => (place, none)
    }

    if from is some(place) and (not next.has(place) or filled.has(place)) { continue }
    if to is some(place) and next.has(place) and from != to { continue }
    if from is some(place) {
      _ = next.swap_remove(place)
      if not task.is_forgotten { _ = @folder.swap_remove(place) }
    }

    match task.work {
      :supply(place) => {
        contents = @suppliers.size + 3
        @suppliers[contents] = number
        text.add("\n{if from is none { "add" } else { "replace" }} {contents} 1 {place.name}")
        next[place] = contents
        if not task.is_forgotten { @folder[place] = contents }
      }
      :move(source, target) => {
        text.add("\nmove {source.name} -> {target.name}")
        next[target] = previous[source]
        if not task.is_forgotten and found.get(source) is some(moved) { @folder[target] = moved }
      }
      :withdraw(place) => text.add("\nwithdraw {place.name}")
    }

    if to is some(place) { filled.add(place) }
  }

  @texts.push(text)
  @copies.push(next)
}

fn listing_of(files: Files) -> Text {
  files.map((place, contents) => "{contents} 1 {place.name}").join("\n")
}

fn History.chain(self) -> Chain { chain_of(listing_of(@copies[0]), @texts) }

fn History.entries(self) -> Entries { entries_listed(listing_of(@folder)) }

// Checks the folder after each amendment.
fn act_out(tasks: [Task], check: fn(History, [Progress])) {
  original: Files = Map.of_pairs([(Place.a, 1), (Place.b, 2)])
  var history = History { copies: [original], folder: original }, start = 0
  for end in 1..=tasks.size {
    if end < tasks.size and not tasks[end].starts_amendment { continue }
    history.amend(tasks[start..end])
    start = end
    chain = history.chain()
    expect chain.broken is none
    entries = history.entries()
    closest = matching.closest(matching.count_differences(chain.revisions, entries))
    check(history, judge(chain.revisions, entries, closest))
  }
}

test "an amendment isn't carried out fully while a required file of its own is nowhere" (
  tasks: List<Task>,
) {
  act_out(tasks, (history, judged) => {
    for _, contents in history.copies[judged.size] {
      supplier = history.suppliers.get(contents) else continue
      expect history.folder.values().has(contents) or judged[supplier - 1].status is not :fully
    }
  })
}

test "an amendment whose file is where some revision has it was at least begun" (
  tasks: List<Task>,
) {
  act_out(tasks, (history, judged) => {
    for place, contents in history.folder {
      supplier = history.suppliers.get(contents) else continue
      if history.copies.any(files => files.get(place) == contents) {
        expect judged[supplier - 1].status is not :not_at_all
      }
    }
  })
}

// The report's lines that say "still to" and one of `verbs`, each with its amendment's number.
fn History.requests(self, verbs: [Str]) -> List<(Int, Text)> {
  chain = @chain()
  verdict = verdicts.decide(chain, Survey { entries: @entries(), documents: [] }, [])
  var requests = List<(Int, Text)>(), number = 0
  for line in reports.check_report(chain, verdict).lines() {
    if line.contains("carried out") { number += 1 }
    if verbs.any(verb => line.contains("still to {verb}")) { requests.push((number, line)) }
  }

  requests
}

// Where the last revision that has these contents keeps them.
fn History.home_of(self, contents: Int) -> Place {
  for files in reverse @copies {
    for place, held in files {
      if held == contents { return place }
    }
  }

  panic("an amendment supplied these contents")
}

test "a file that's still to be supplied is asked for where the revisions last have it" (
  tasks: List<Task>,
) {
  act_out(tasks, (history, _) => {
    for (number, line) in history.requests(["add", "replace"]) {
      places = line.words().filter_map(word => Place.from_name(word.trim_suffix(",")))
      expect places.last() == history.home_of(history.copies[number][places[0]])
    }
  })
}

test "no file is to be removed from a path where a later revision has one" (
  tasks: List<Task>,
  damaged: List<Place>,
) {
  act_out(tasks, (intact, _) => {
    var history = copy intact
    for place in damaged { history.folder[place] = 0 }
    for (number, line) in history.requests(["remove"]) {
      places = line.words().filter_map(Place.from_name)
      expect history.copies[number..].all(files => not files.has(places[0]))
    }
  })
}
