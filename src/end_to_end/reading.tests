// How the commands read a chain: bad documents, counts and --latest.
import server/scenarios { CommandResult, run_command, write_file }
import ../main { on_empty_machine }
import ./checksums { cksum }
import ./fixtures { refusal, write_amended_sample, write_plan_and_draft, write_sample_chain }

test "a document that can't be read is named" with scenarios {
  on_empty_machine(() => {
    write_sample_chain()
    write_file("twice", "1 1 a\n2 2 a\n")
    expect run_command("list manifest x") == refusal("x: no such file or folder")
    expect run_command("list twice") == refusal("twice, line 2: a is listed twice")
    expect run_command("list manifest manifest")
      == refusal(`manifest, line 1: expected "amendment N" first, where N is 1 or more`)
  })
}

test "a comment can't hide a line behind a carriage return" with scenarios {
  on_empty_machine(() => {
    write_file("run/a", "a\n")
    write_file("manifest", "{cksum("a\n")} a\n")
    write_file("a1", "amendment 1\n# why\rwithdraw a\r")
    message = "line 2: a comment can't have a carriage return before the end of its line"
    command = each("check run", "list", "draft run")
    expect run_command("{command} manifest a1") == refusal("a1, {message}")

    write_file("manifest", "{cksum("a\n")} a\n# rig 4\r{cksum("b\n")} b\n")
    expect run_command("{command} manifest") == refusal("manifest, {message}")
  })
}

test "the first bad line is blamed, though a later comment has a carriage return" with scenarios {
  on_empty_machine(() => {
    write_file("manifest", "{cksum("a\n")} a\n")
    write_file("a1", "amendment 1\nwithdraw ../a\n# why\rwithdraw a\n")
    expect run_command("list manifest a1")
      == refusal("a1, line 2: a path must be relative, with no empty, . or .. part")
  })
}

test "amendments with counts pass, up to the revision that's due" with scenarios {
  on_empty_machine(() => {
    write_file("manifest", "{cksum("v1\n")} plan.txt\n{cksum("draft\n")} draft.txt\n")
    write_file(
      "a1",
      "# Approved.\r\namendment 1 with 2 changes\r\n\r\nreplace {cksum("v2\n")} plan.txt\r\n"
        + "# No longer needed.\r\nwithdraw draft.txt\r\n# The end.",
    )
    write_file("a2", "amendment 2 with 1 change\nmove plan.txt -> final plan.txt\n")
    write_file("a3", "amendment 3 with 0 changes\n")
    write_file("run/final plan.txt", "v2\n")
    expect run_command("check --latest 3 run manifest a3 a1 a2") == CommandResult {
      stdout: """
        Revisions
          0: 3 differences
          1: 2 differences
          2: matches
          3: matches

        Amendments
          1: carried out fully (2 done)
          2: carried out fully (2 done)
          3: presumably carried out fully (no changes)

        PASS: the folder matches revision 3. The latest is 3.

        """,
    }
  })
}

test "check and list refuse an amendment with a count that's cut short" with scenarios {
  on_empty_machine(() => {
    write_plan_and_draft("v2\n")
    command = each("check run manifest a1", "list manifest a1", "list -r 0 manifest a1")
    write_file("a1", "amendment 1 with 2 changes\nreplace {cksum("v2\n")} plan.txt\n")
    expect run_command(command)
      == refusal("a1, line 1: the header says 2 changes, but the amendment has 1")

    // What's left of "withdraw draft.txt.bak" names another file.
    write_file(
      "manifest",
      "{cksum("v1\n")} plan.txt\n{cksum("draft\n")} draft.txt\n{cksum("old\n")} draft.txt.bak\n",
    )
    write_file("a1", "amendment 1 with 1 change\nwithdraw draft.txt")
    expect run_command(command)
      == refusal("a1, line 2: the last change has no line break, so it may have been cut short")
  })
}

test "an amendment without a count needs no last line break" with scenarios {
  on_empty_machine(() => {
    write_plan_and_draft("v1\n")
    write_file("a1", "amendment 1\nreplace {cksum("v2\n")} plan.txt\nwithdraw draft.txt")
    write_file("a2", "amendment 2 with 1 changes\nreplace {cksum("v3\n")} plan.txt\n")
    expect run_command("check --latest 2 run manifest a1 a2") == CommandResult {
      exit_code: 1,
      stdout: """
        Revisions
          0: matches
          1: 2 differences
          2: 2 differences

        Amendments
          1: never carried out (2 outstanding)
          2: never carried out (1 outstanding)

        Differences from revision 2
          draft.txt: still present, though amendment 1 withdrew it
          plan.txt: outdated, still as in revision 0

        FAIL: the folder matches revision 0. The latest is 2.

        """,
    }
  })
}

test "with --latest, a chain that ends too soon is broken at the next amendment" with scenarios {
  on_empty_machine(() => {
    write_plan_and_draft("v2\n")
    write_file("a1", "amendment 1\nreplace {cksum("v2\n")} plan.txt\n")
    expect run_command("check run manifest a1").exit_code == 0
    expect run_command("check --latest {each(2, 3, Int.max_value())} run manifest a1")
      == CommandResult {
        exit_code: 1,
        stdout: """
          Broken chain
            amendment 2 is missing

          Revisions
            0: 1 difference
            1: matches

          Amendments
            1: carried out fully (1 done)
            2 and later: invalid, so not judged

          FAIL: the folder matches revision 1. The chain is broken at amendment 2.

          """,
      }
  })
}

test "an amendment above --latest gets no report, whatever else is wrong" with scenarios {
  on_empty_machine(() => {
    write_plan_and_draft("v3\n")
    write_file("a2", "amendment 2\nreplace {cksum("v3\n")} plan.txt\n")
    write_file("twice", "1 1 a\n2 2 a\n")
    expect run_command("check --latest 1 {each("run manifest", "run twice", "absent manifest")} a2")
      == refusal("a2: amendment 2 is above --latest 1")
  })
}

test "--latest changes nothing else, whichever amendments are given" with scenarios {
  on_empty_machine(() => {
    // The folder is revision 2, and "bad" is an amendment 2 that breaks the chain.
    write_amended_sample()
    write_file("bad", "amendment 2\nwithdraw absent")
    write_file("a3", "amendment 3")
    write_file("far", "amendment 9")
    (given, highest, is_broken) = each(
      ("", 0, false),
      ("a1", 1, false),
      ("a2 a1", 2, false),
      ("a1 a2 a3", 3, false),
      ("a2", 2, true),
      ("a1 a1", 1, true),
      ("a1 bad", 2, true),
      ("a3 a1 bad", 3, true),
    )

    latest = each(0..=4)
    checked = run_command("check --latest {latest} run manifest {given}")
    if highest > latest {
      expect checked.exit_code == 2 and checked.stdout == "" and checked.stderr.contains("--latest")
    } else if highest < latest and not is_broken {
      expect checked.exit_code == 1 and checked == run_command("check run manifest {given} far")
    } else {
      expect checked == run_command("check run manifest {given}")
    }
  })
}
