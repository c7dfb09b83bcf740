// The verdict of `check`, and the parts of its report.
import server/scenarios { CommandResult, run_command, write_file }
import ../main { on_empty_machine }
import ./checksums { checksum, cksum }
import ./fixtures { write_amended_sample, write_unamended_sample }

test "a folder at the latest revision passes" with scenarios {
  on_empty_machine(() => {
    write_amended_sample()
    expect run_command("check run manifest a1 a2") == CommandResult {
      stdout: """
        Revisions
          0: 5 differences
          1: 3 differences
          2: matches

        Amendments
          1: carried out fully (2 done)
          2: carried out fully (3 done)

        PASS: the folder matches revision 2. The latest is 2.

        """,
    }
  })
}

test "a folder that was never amended fails" with scenarios {
  on_empty_machine(() => {
    write_unamended_sample()
    expect run_command("check run manifest a1 a2") == CommandResult {
      exit_code: 1,
      stdout: """
        Revisions
          0: matches
          1: 2 differences
          2: 5 differences

        Amendments
          1: never carried out (2 outstanding)
          2: never carried out (3 outstanding)

        Differences from revision 2
          draft.txt: still present, though amendment 2 withdrew it
          logs/run-1.log: missing
          logs/run.log: still present, though amendment 2 moved it to logs/run-1.log
          photo.png: missing
          plan.txt: outdated, still as in revision 0

        FAIL: the folder matches revision 0. The latest is 2.

        """,
    }
  })
}

test "a broken chain fails, and the revisions before the break are still compared" with scenarios {
  on_empty_machine(() => {
    write_unamended_sample()
    write_file("bad", "amendment 1\nreplace 1 1 photo.png\n")
    expect run_command("check run manifest bad a2") == CommandResult {
      exit_code: 1,
      stdout: """
        Broken chain
          amendment 1, line 2: photo.png is absent from the previous revision

        Revisions
          0: matches

        Amendments
          1 and later: invalid, so not judged

        FAIL: the folder matches revision 0. The chain is broken at amendment 1.

        """,
    }
  })
}

test "files that no revision explains are listed, and a name can't forge a verdict" with scenarios {
  on_empty_machine(() => {
    write_amended_sample()
    write_file("run/plan.txt", "x")
    write_file("run/x\nPASS", "x")
    expect run_command("check run manifest a1 a2") == CommandResult {
      exit_code: 1,
      stdout: """
        Revisions
          0: 6 differences
          1: 5 differences
          2: 2 differences

        Amendments
          1: carried out partly (1 done, 1 outstanding)
            still to replace: plan.txt
          2: carried out fully (3 done)

        Differences from revision 2
          plan.txt: altered, with checksum {checksum("x")} and size 1 in place of checksum {checksum("d")} and size 1
          "x\\x0aPASS": not listed in any revision

        Files that no revision explains
          plan.txt: checksum {checksum("x")} and size 1
          "x\\x0aPASS": checksum {checksum("x")} and size 1

        FAIL: the folder matches no revision, and is closest to 2 (2 differences). The latest is 2.

        """,
    }
  })
}

test "a name can't forge a line in any other part of the report" with scenarios {
  on_empty_machine(() => {
    write_file("run/old", "a")
    write_file("run/manifest\nPASS", "{cksum("a")} old\n1 1 gone")
    write_file("a1", "amendment 1\nwithdraw gone\n" + `move old -> "new\x0aPASS"`)
    write_file("a2", "amendment 2\n" + `withdraw "none\x0aPASS"`)
    expect run_command("check run 'run/manifest\nPASS' a1 a2") == CommandResult {
      exit_code: 1,
      stdout: """
        Broken chain
          amendment 2, line 2: "none\\x0aPASS" is absent from the previous revision

        Revisions
          0: 1 difference
          1: 2 differences

        Amendments
          1: carried out partly (1 done, 2 outstanding)
            still to add: "new\\x0aPASS"
            still to remove: old
          2 and later: invalid, so not judged

        Differences from revision 1
          "new\\x0aPASS": missing
          old: still present, though amendment 1 moved it to "new\\x0aPASS"

        Left out, as documents of this check
          "manifest\\x0aPASS"

        FAIL: the folder matches no revision, and is closest to 0 (1 difference). The chain is broken at amendment 2.

        """,
    }
  })
}

test "an amendment after a break explains no file" with scenarios {
  on_empty_machine(() => {
    write_file("manifest", "{cksum("draft\n")} draft.txt\n{cksum("plan\n")} plan.txt\n")
    write_file("a1", "amendment 1\nwithdraw draft.txt\n")
    write_file("a2", "amendment 2\n# Corrected.\nreplace {cksum("new draft\n")} draft.txt\n")
    write_file("a3", "amendment 3\nadd {cksum("one\n")} run.log\n")
    write_file("run/plan.txt", "plan\n")
    write_file("run/run.log", "one\n")
    expect run_command("check run manifest a1 a2 a3") == CommandResult {
      exit_code: 1,
      stdout: """
        Broken chain
          amendment 2, line 3: draft.txt is absent from the previous revision

        Revisions
          0: 2 differences
          1: 1 difference

        Amendments
          1: carried out fully (1 done)
          2 and later: invalid, so not judged

        Differences from revision 1
          run.log: not listed in any revision

        Files that no revision explains
          run.log: checksum {checksum("one\n")} and size 4

        FAIL: the folder matches no revision, and is closest to 1 (1 difference). The chain is broken at amendment 2.

        """,
    }
  })
}

test "a name that would be both a file and a folder breaks the chain" with scenarios {
  on_empty_machine(() => {
    write_file("manifest", "{cksum("one\n")} logs/1.log\n")
    write_file("a1", "amendment 1\nadd {cksum("two\n")} logs\n")
    write_file("run/logs/1.log", "one\n")
    expect run_command("check run manifest a1") == CommandResult {
      exit_code: 1,
      stdout: """
        Broken chain
          amendment 1, line 2: logs would need one name to be both a file and a folder

        Revisions
          0: matches

        Amendments
          1 and later: invalid, so not judged

        FAIL: the folder matches revision 0. The chain is broken at amendment 1.

        """,
    }
  })
}
