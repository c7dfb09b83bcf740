// The lines of a report that say what's still to do for an amendment.
import server/scenarios { CommandResult, run_command, write_file }
import ../main { on_empty_machine }
import ./checksums { checksum, cksum }
import ./fixtures { write_plan_and_draft, write_rotated_log }

test "a forgotten replacement is asked for where a later amendment moved the file" with scenarios {
  on_empty_machine(() => {
    write_file("manifest", "{cksum("old\n")} a\n")
    write_file("a1", "amendment 1\nreplace {cksum("new\n")} a\nadd {cksum("z\n")} z\n")
    write_file("a2", "amendment 2\nmove a -> d\n")
    write_file("run/d", "old\n")
    write_file("run/z", "z\n")
    expect run_command("check run manifest a1 a2").stdout
        .lines()
        .filter(line => line.contains("still to"))
      == ["    still to replace: a, later moved to d", "    still to add: d"]
  })
}

test "the steps of an amendment that's presumably never carried out are listed" with scenarios {
  on_empty_machine(() => {
    write_file("manifest", "{cksum("old\n")} a\n")
    write_file("a1", "amendment 1\nreplace {cksum("new\n")} a\nadd {cksum("z\n")} z\n")
    write_file("a2", "amendment 2\nmove a -> d\n")
    write_file("a3", "amendment 3\nmove d -> archive/e\n")
    write_file("run/archive/e", "old\n")
    write_file("run/z", "z\n")
    expect run_command("check run manifest a1 a2 a3") == CommandResult {
      exit_code: 1,
      stdout: """
        Revisions
          0: 3 differences
          1: 2 differences
          2: 2 differences
          3: 1 difference

        Amendments
          1: carried out partly (1 done, 1 outstanding)
            still to replace: a, later moved to archive/e
          2: carried out partly (1 done, 1 outstanding)
            still to add: d, later moved to archive/e
          3: presumably never carried out (1 outstanding, 1 unclear)
            still to add: archive/e

        Differences from revision 3
          archive/e: altered, with checksum {checksum("old\n")} and size 4 in place of checksum {checksum("new\n")} and size 4

        Files that no revision explains
          archive/e: checksum {checksum("old\n")} and size 4

        FAIL: the folder matches no revision, and is closest to 3 (1 difference). The latest is 3.

        """,
    }
  })
}

test "with a superseded step, an amendment is only presumably never carried out" with scenarios {
  on_empty_machine(() => {
    write_plan_and_draft("v3\n")
    write_file("a1", "amendment 1\nreplace {cksum("v2\n")} plan.txt\nwithdraw draft.txt\n")
    write_file("a2", "amendment 2\nreplace {cksum("v3\n")} plan.txt\n")
    expect run_command("check run manifest a1 a2") == CommandResult {
      exit_code: 1,
      stdout: """
        Revisions
          0: 1 difference
          1: 2 differences
          2: 1 difference

        Amendments
          1: presumably never carried out (1 outstanding, 1 superseded)
            still to remove: draft.txt
          2: carried out fully (1 done)

        Differences from revision 2
          draft.txt: still present, though amendment 1 withdrew it

        FAIL: the folder matches no revision, and is closest to 2 (1 difference). The latest is 2.

        """,
    }
  })
}

test "a file is followed to its last move, until it's replaced or withdrawn" with scenarios {
  (second, third, onward) = each(
    ("move a -> d", "move d -> e", ", later moved to e"),
    ("add 1 1 other", "move a -> e", ", later moved to e"),
    ("move a -> d\nadd 1 1 a", "move a -> e", ", later moved to d"),
    ("move a -> z\nmove z -> a", "move a -> e", ", later moved to z"),
    ("move a -> d", "replace 1 1 d", ", later moved to d"),
    ("move a -> d", "withdraw d", ", later moved to d"),
    ("move a -> d", `move d -> "e\x0aPASS"`, `, later moved to "e\x0aPASS"`),
    ("move a -> d", "move d -> a", ""),
    ("replace 1 1 a", "move a -> e", ""),
    ("move a -> d", "move d -> e\nwithdraw absent", ", later moved to d"),
  )

  on_empty_machine(() => {
    write_file("manifest", "")
    write_file("a1", "amendment 1\nadd 2 2 a\nadd {cksum("z\n")} z\nadd {cksum("z\n")} kept")
    write_file("a2", "amendment 2\n{second}")
    write_file("a3", "amendment 3\n{third}")
    write_file("run/kept", "z\n")
    write_file("run/a", "stale")
    report = run_command("check run manifest a1 a2 a3").stdout
    expect report.lines().first_where(line => line.contains("still to"))
      == "    still to add: a{onward}"
  })
}

test "a path that a later amendment fills is to be checked, and not removed" with scenarios {
  on_empty_machine(() => {
    write_rotated_log()
    write_file("manifest", "{cksum("one\n")} run.log\n")
    write_file("a2", "amendment 2\nadd {cksum("two\n")} run.log\n")
    expect run_command("check run manifest a1 a2") == CommandResult {
      exit_code: 1,
      stdout: """
        Revisions
          0: 2 differences
          1: 1 difference
          2: 1 difference

        Amendments
          1: carried out partly (1 done, 1 outstanding)
            still to check: run.log, filled again by amendment 2
          2: never carried out (1 outstanding)

        Differences from revision 2
          run.log: altered, with checksum {checksum("two\nmore\n")} and size 9 in place of checksum {checksum("two\n")} and size 4

        Files that no revision explains
          run.log: checksum {checksum("two\nmore\n")} and size 9

        FAIL: the folder matches no revision, and is closest to 2 (1 difference). The latest is 2.

        """,
    }
  })
}

test "a move fills a path too, even if its file is then withdrawn" with scenarios {
  on_empty_machine(() => {
    write_rotated_log()
    write_file("manifest", "{cksum("two\n")} next.log\n{cksum("one\n")} run.log\n")
    write_file("a2", "amendment 2\nmove next.log -> run.log\n")
    write_file("a3", "amendment 3\nwithdraw run.log\nadd {cksum("ok\n")} summary.txt\n")
    write_file("run/summary.txt", "ok\n")
    expect run_command("check run manifest a1 a2 a3") == CommandResult {
      exit_code: 1,
      stdout: """
        Revisions
          0: 4 differences
          1: 3 differences
          2: 2 differences
          3: 1 difference

        Amendments
          1: carried out partly (1 done, 1 outstanding)
            still to check: run.log, filled again by amendment 2
          2: carried out partly (1 done, 1 outstanding)
            still to add: run.log
          3: carried out partly (1 done, 1 outstanding)
            still to remove: run.log

        Differences from revision 3
          run.log: still present, though amendment 3 withdrew it

        Files that no revision explains
          run.log: checksum {checksum("two\nmore\n")} and size 9

        FAIL: the folder matches no revision, and is closest to 3 (1 difference). The latest is 3.

        """,
    }
  })
}

test "the first valid amendment to fill a path again is the one that's named" with scenarios {
  path = `"a\x0aPASS"`
  (later, line): ([Text; 3], Text) = each(
    (
      ["add 2 2 {path}", "withdraw {path}", "add 3 3 {path}"],
      "check: {path}, filled again by amendment 2",
    ),
    (["", "add 2 2 {path}", "move {path} -> d"], "check: {path}, filled again by amendment 3"),
    (["", "add 2 2 {path}\nwithdraw absent", ""], "remove: {path}"),
    (["withdraw absent", "add 2 2 {path}", ""], "remove: {path}"),
  )

  on_empty_machine(() => {
    write_file("manifest", "1 1 {path}\n1 1 gone")
    write_file("a1", "amendment 1\nwithdraw {path}\nwithdraw gone")
    for at, changes in later { write_file("a{at + 2}", "amendment {at + 2}\n{changes}") }
    write_file("run/a\nPASS", "stale")
    report = run_command("check run manifest a1 a2 a3 a4").stdout
    expect report.lines().first_where(text => text.contains("still to")) == "    still to {line}"
  })
}

test "a file that was copied and not moved is still to be removed" with scenarios {
  on_empty_machine(() => {
    write_file("manifest", "{cksum("one\n")} run.log\n")
    write_file("a1", "amendment 1\nmove run.log -> logs/1.log\n")
    write_file("run/run.log", "one\n")
    write_file("run/logs/1.log", "one\n")
    expect run_command("check run manifest a1") == CommandResult {
      exit_code: 1,
      stdout: """
        Revisions
          0: 1 difference
          1: 1 difference

        Amendments
          1: carried out partly (1 done, 1 outstanding)
            still to remove: run.log

        Differences from revision 1
          run.log: still present, though amendment 1 moved it to logs/1.log

        FAIL: the folder matches no revision, and is closest to 1 (1 difference). The latest is 1.

        """,
    }
  })
}
