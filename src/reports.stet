// The text that the commands print.
import ./chains { Chain }
import ./documents { Action }
import ./drafts { Refusal }
import ./findings { Finding }
import ./matching
import ./names
import ./progress { Judged, Outcome, Progress }
import ./refills { Refills }
import ./steps { Contents, Steps }
import ./surveys { Entries, Entry }
import ./verdicts { Verdict }

// A revision's files, as a manifest.
pub fn listing(contents: Contents) -> Text {
  contents.keys().sorted().map(path => "{contents[path]} {names.spell(path)}\n").join("")
}

// An amendment, with its count.
pub fn amendment_text(number: Int, actions: [Action]) -> Text {
  // `with_noun` would put a comma in a count of 1,000 or more, and that can't be read back.
  noun = if actions.size == 1 { "change" } else { "changes" }
  header = "amendment {number} with {actions.size} {noun}\n"
  header + actions.map(action => "{change_line(action)}\n").join("")
}

fn change_line(action: Action) -> Text {
  match action {
    :add(path, file) => "add {file} {names.spell(path)}"
    :replace(path, file) => "replace {file} {names.spell(path)}"
    :move(from, to) => "move {names.spell(from)} -> {names.spell(to)}"
    :withdraw(path) => "withdraw {names.spell(path)}"
  }
}

// Why no document was printed. It may have several lines, and no break after the last.
pub fn refusal(reason: Refusal) -> Text {
  match reason {
    :output_listed(path) => "standard output is {names.spell(path)}, which a revision lists"
    :not_files(entries) => "only regular files can be evidence, and the folder has these:\n"
      + entries.map(((path, entry)) => "{names.spell(path)}: {describe(entry)}").join("\n")
    :undos(actions) => "these lines would reverse earlier amendments, so they need --undo:\n"
      + actions.map(change_line).join("\n")
    :withdraws_ignored(paths) =>
      "the draft would withdraw the contents of these files, which --ignore then wouldn't cover:\n"
        + paths.map(path => names.spell(path)).join("\n")
  }
}

// The report of a check. Its last line is the verdict.
pub fn check_report(chain: Chain, verdict: Verdict) -> Text {
  claim every path in verdict.aside.ignored { result.contains("  {names.spell(path)}\n") }

  entries = verdict.evidence
  counts = matching.count_differences(chain.revisions, entries)
  sections = [
    section("Broken chain", if chain.describe_break() is some(reason) { [reason] } else { [] }),
    section("Revisions", revision_lines(counts)),
    section("Amendments", amendment_lines(chain, entries, matching.closest(counts))),
    section(
      "Differences from revision {chain.last()}",
      findings.differences(chain, entries).map(finding_line),
    ),
    section(
      "Files that no revision explains",
      findings.unexplained(chain, entries)
        .map(path => "{names.spell(path)}: {describe(entries[path])}"),
    ),
    section(
      "Left out, as documents of this check",
      verdict.aside.left_out.map(path => names.spell(path)),
    ),
    section("Ignored", verdict.aside.ignored.sorted().map(path => names.spell(path))),
    "{if verdict.passes { "PASS" } else { "FAIL" }}: {summary(chain, counts)}\n",
  ]

  sections.join("")
}

// A section with no lines is left out.
fn section(title: Str, lines: [Text]) -> Text {
  if lines.is_empty() { return "" }
  "{title}\n{lines.map(line => "  {line}\n").join("")}\n"
}

fn revision_lines(counts: [Size]) -> List<Text> {
  var lines = List<Text>()
  for number, count in counts {
    lines.push("{number}: {if count == 0 { "matches" } else { differences(count) }}")
  }

  lines
}

fn differences(count: Size) -> Text { count.with_noun("difference", "differences") }

fn amendment_lines(chain: Chain, entries: Entries, closest: Int) -> List<Text> {
  refilled = refills.find(chain.revisions)
  var lines = List<Text>()
  for index, amendment in progress.judge(chain.revisions, entries, closest) {
    number = index + 1
    lines.push("{number}: {describe_progress(amendment)}")
    if amendment.is_flatly_never() { continue }  // That says that every step is outstanding.
    outstanding = amendment.steps.filter(step => step.outcome is :outstanding)
    for step in outstanding.sorted_by(step => step.path[..]) {
      lines.push("  still to {work_left(chain.revisions, refilled, number, step)}")
    }
  }

  if chain.broken is not none {
    lines.push("{chain.last() + 1} and later: invalid, so not judged")
  }

  lines
}

fn describe_progress(amendment: Progress) -> Text {
  status = match amendment.status {
    :fully => "carried out fully"
    :partly => "carried out partly"
    :not_at_all => "never carried out"
  }

  var tallies = List<Text>()
  for outcome in Outcome.all {
    count = amendment.steps.count(step => step.outcome == outcome)
    if count > 0 { tallies.push("{count} {outcome.name}") }
  }

  tally = if tallies.is_empty() { "no changes" } else { tallies.join(", ") }
  "{if amendment.is_presumed() { "presumably " } else { "" }}{status} ({tally})"
}

// What's still to do for an outstanding step of amendment `number`.
fn work_left(revisions: [Steps], refilled: Refills, number: Size, judged: Judged) -> Text {
  proved require number > 0
  proved require refilled.get((number, judged.path))
    == refills.refill(revisions, number, judged.path)

  // Nobody is told to remove what may be a later amendment's file.
  claim if result.starts_with("remove") {
    every later in number + 1..revisions.size { revisions[later].get(judged.path)?.after is none }
  }

  step = revisions[number][judged.path]
  if step.after is not none {
    "{if step.before() is none { "add" } else { "replace" }}: {whereabouts(judged)}"
  } else if refilled.get((number, judged.path)) is some(amendment) {
    "check: {names.spell(judged.path)}, filled again by amendment {amendment}"
  } else {
    "remove: {names.spell(judged.path)}"
  }
}

// A step's own path may have to stay empty, if a later amendment moves its file.
fn whereabouts(step: Judged) -> Text {
  if step.trail.destination is some(to) and to != step.path {
    return "{names.spell(step.path)}, later moved to {names.spell(to)}"
  }

  names.spell(step.path)
}

fn finding_line(finding: Finding) -> Text {
  explanation = match finding.problem {
    :missing => "missing"
    :not_a_file(found) => "{describe(found)}, where a regular file is required"
    :outdated(revision) => "outdated, still as in revision {revision}"
    :altered(found, expected) =>
      "altered, with {describe(:file(found))} in place of {describe(:file(expected))}"
    :withdrawn(amendment) => "still present, though amendment {amendment} withdrew it"
    :left_behind(amendment, to) =>
      "still present, though amendment {amendment} moved it to {names.spell(to)}"
    :unlisted => "not listed in any revision"
  }

  "{names.spell(finding.path)}: {explanation}"
}

fn describe(entry: Entry) -> Text {
  match entry {
    :file(file) => "checksum {file.checksum} and size {file.size}"
    :link => "a symbolic link"
    :special => "a pipe, socket or device"
  }
}

fn summary(chain: Chain, counts: [Size]) -> Text {
  closest = matching.closest(counts)
  standing = if counts[closest] == 0 {
    "the folder matches revision {closest}"
  } else {
    "the folder matches no revision, and is closest to {closest} ({differences(counts[closest])})"
  }

  if chain.broken is not none {
    return "{standing}. The chain is broken at amendment {chain.last() + 1}."
  }

  "{standing}. The latest is {chain.last()}."
}
