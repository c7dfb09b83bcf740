// The text that the commands print.
import ./chains { Chain }
import ./findings { Finding }
import ./matching
import ./names
import ./steps { Contents }
import ./surveys { Entry, Survey }

// A revision's files, as a manifest.
pub fn listing(contents: Contents) -> Text {
  contents.keys().sorted().map(path => "{contents[path]} {names.spell(path)}\n").join("")
}

// The report of a check. Its last line is the verdict.
pub fn check_report(chain: Chain, survey: Survey, passes: Bool) -> Text {
  counts = matching.count_differences(chain.revisions, survey)
  sections = [
    section("Broken chain", if chain.describe_break() is some(reason) { [reason] } else { [] }),
    section("Revisions", revision_lines(counts)),
    section(
      "Differences from revision {chain.last()}",
      findings.differences(chain, survey).map(finding_line),
    ),
    section(
      "Files that no revision explains",
      findings.unexplained(chain, survey)
        .map(path => "{names.spell(path)}: {describe(survey[path])}"),
    ),
    "{if passes { "PASS" } else { "FAIL" }}: {summary(chain, counts)}\n",
  ]

  sections.join("")
}

// A section with no lines is left out.
fn section(title: Str, lines: [Text]) -> Text {
  if lines.is_empty() { return "" }
  "{title}\n{lines.map(line => "  {line}\n").join("")}\n"
}

fn revision_lines(counts: [Size]) -> List<Text> {
  var lines = List<Text>()
  for number, count in counts {
    lines.push("{number}: {if count == 0 { "matches" } else { differences(count) }}")
  }

  lines
}

fn differences(count: Size) -> Text { count.with_noun("difference", "differences") }

fn finding_line(finding: Finding) -> Text {
  explanation = match finding.problem {
    :missing => "missing"
    :not_a_file(found) => "{describe(found)}, where a regular file is required"
    :outdated(revision) => "outdated, still as in revision {revision}"
    :altered(found, expected) =>
      "altered, with {describe(:file(found))} in place of {describe(:file(expected))}"
    :withdrawn(amendment) => "still present, though amendment {amendment} withdrew it"
    :left_behind(amendment, to) =>
      "still present, though amendment {amendment} moved it to {names.spell(to)}"
    :unlisted => "not listed in any revision"
  }

  "{names.spell(finding.path)}: {explanation}"
}

fn describe(entry: Entry) -> Text {
  match entry {
    :file(file) => "checksum {file.checksum} and size {file.size}"
    :link => "a symbolic link"
    :special => "a pipe, socket or device"
  }
}

fn summary(chain: Chain, counts: [Size]) -> Text {
  closest = matching.closest(counts)
  standing = if counts[closest] == 0 {
    "the folder matches revision {closest}"
  } else {
    "the folder matches no revision, and is closest to {closest} ({differences(counts[closest])})"
  }

  if chain.broken is not none {
    return "{standing}. The chain is broken at amendment {chain.last() + 1}."
  }

  "{standing}. The latest is {chain.last()}."
}
