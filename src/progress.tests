import ./samples { chain_of, folder_of }

// The manifest lists "1 1 a" and "2 2 b". A presumed status ends with a question mark.
fn statuses(amendments: [Str], listing: Str) -> Text {
  chain = chain_of("1 1 a\n2 2 b", amendments)
  survey = folder_of(listing)
  closest = matching.closest(matching.count_differences(chain.revisions, survey))
  judge(chain.revisions, survey, closest)
    .map(progress => "{progress.status.name}{if progress.is_presumed() { "?" } else { "" }}")
    .join(" ")
}

test "an amendment is carried out fully, partly or never" {
  amendments = ["1\nreplace 3 3 a\nwithdraw b"]
  expect statuses(amendments, "3 3 a") == "fully"
  expect statuses(amendments, "3 3 a\n2 2 b") == "partly"
  expect statuses(amendments, "9 9 a") == "partly"
  expect statuses(amendments, "1 1 a\n2 2 b") == "not_at_all"
  expect statuses(amendments, "9 9 a\n9 9 b") == "not_at_all"
}

test "a file that was copied and not moved is half of a move" {
  expect statuses(["1\nmove a -> c"], "1 1 a\n2 2 b\n1 1 c") == "partly"
}

test "an amendment can be skipped while a later one is carried out" {
  expect statuses(["1\nadd 3 3 c", "2\nadd 4 4 d"], "1 1 a\n2 2 b\n4 4 d") == "not_at_all fully"
}

test "a superseded step counts neither for nor against an amendment" {
  amendments = ["1\nreplace 3 3 a\nadd 5 5 c", "2\nreplace 4 4 a"]
  expect statuses(amendments, "4 4 a\n2 2 b\n5 5 c") == "fully fully"
  expect statuses(amendments, "4 4 a\n2 2 b") == "not_at_all fully"
  expect statuses(["1\nreplace 3 3 a", "2\nreplace 4 4 a"], "4 4 a\n2 2 b") == "fully? fully"
}

test "a file that was never added doesn't count as withdrawn" {
  expect statuses(["1\nmove a -> c", "2\nmove c -> d"], "1 1 a\n2 2 b") == "not_at_all not_at_all"
  expect statuses(["1\nmove a -> c", "2\nmove c -> d"], "1 1 d\n2 2 b") == "fully fully"
}

test "an amendment gets the credit for undoing one that was carried out fully" {
  amendments = ["1\nadd 3 3 c\nadd 4 4 d", "2\nwithdraw c\nadd 5 5 e"]
  expect statuses(amendments, "1 1 a\n2 2 b\n4 4 d") == "fully partly"
  expect statuses(amendments, "1 1 a\n2 2 b") == "not_at_all not_at_all"
}

test "where the folder would look the same either way, the closest revision decides" {
  amendments = ["1\nadd 3 3 c\nadd 4 4 d", "2\nwithdraw c"]
  expect statuses(amendments, "1 1 a\n2 2 b") == "not_at_all not_at_all?"
  expect statuses(amendments, "1 1 a\n2 2 b\n4 4 d") == "fully fully"
  expect statuses(["1\nadd 3 3 c", "2\nwithdraw c"], "1 1 a\n2 2 b") == "fully? fully"
}

test "moving a file doesn't hide that it was never replaced or added" {
  replaced = "1\nreplace 3 3 a\nadd 5 5 e"
  expect statuses([replaced, "2\nmove a -> d"], "1 1 d\n2 2 b\n5 5 e") == "partly partly"
  expect statuses([replaced, "2\nmove a -> d", "3\nreplace 4 4 d"], "1 1 d\n2 2 b\n5 5 e")
    == "partly partly not_at_all"
  expect statuses(["1\nadd 3 3 c\nadd 5 5 e", "2\nmove c -> d"], "1 1 a\n2 2 b\n5 5 e")
    == "partly not_at_all"
}

test "an amendment keeps the credit for a file that a later one moved" {
  expect statuses(["1\nadd 3 3 c\nwithdraw b", "2\nmove c -> d"], "1 1 a\n2 2 b\n3 3 d")
    == "partly fully"

  // A log was rotated, and the new one is lacking.
  expect statuses(["1\nadd 3 3 c", "2\nmove c -> d\nadd 4 4 c"], "1 1 a\n2 2 b\n3 3 d")
    == "fully partly"
}
