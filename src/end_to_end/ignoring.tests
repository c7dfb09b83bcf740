// What --ignore does to `check`, and then to `freeze` and `draft`.
import io
import server/scenarios { CommandResult, main_host, run_command, write_file }
import ../main { on_empty_machine }
import ./checksums { checksum, cksum }
import ./fixtures {
  add_link_and_pipe, redirect_output, refusal, refusal_of_ignored, refusal_of_link_and_pipe,
  refusal_of_undos, write_amended_sample, write_plan_and_draft, write_plan_and_log,
  write_unamended_sample,
}

test "check ignores files by name at any depth, and names each once" with scenarios {
  on_empty_machine(() => {
    write_plan_and_log()
    write_file("run/.DS_Store", "bud1\n")
    write_file("run/logs/.DS_Store", "bud2\n")
    write_file("run/photos/rig/Thumbs.db", "thumbs\n")
    write_file("run/Icon\r", "")
    options = ["Thumbs.db", ".DS_Store", "Icon\r", "desktop.ini", ".DS_Store"].map(
      name => "--ignore '{name}'"
    )
    expect run_command("check {options.join(" ")} run manifest") == CommandResult {
      stdout: """
        Revisions
          0: matches

        Ignored
          .DS_Store
          "Icon\\x0d"
          logs/.DS_Store
          photos/rig/Thumbs.db

        PASS: the folder matches revision 0. The latest is 0.

        """,
    }

    expect run_command("check run manifest").exit_code == 1
  })
}

test "only a file's whole name is ignored, as it's spelled, and no folder's" with scenarios {
  on_empty_machine(() => {
    write_plan_and_log()
    write_file("run/Thumbs.db.bak", "a\n")
    write_file("run/Thumbs.db/2.log", "two\n")
    write_file("run/old Thumbs.db", "b\n")
    write_file("run/thumbs.db", "c\n")
    write_file("run/Thumbs.db/Thumbs.db", "thumbs\n")
    expect run_command("check --ignore Thumbs.db --ignore '*.db' run manifest") == CommandResult {
      exit_code: 1,
      stdout: """
        Revisions
          0: 4 differences

        Differences from revision 0
          Thumbs.db.bak: not listed in any revision
          Thumbs.db/2.log: not listed in any revision
          old Thumbs.db: not listed in any revision
          thumbs.db: not listed in any revision

        Files that no revision explains
          Thumbs.db.bak: checksum {checksum("a\n")} and size 2
          Thumbs.db/2.log: checksum {checksum("two\n")} and size 4
          old Thumbs.db: checksum {checksum("b\n")} and size 2
          thumbs.db: checksum {checksum("c\n")} and size 2

        Ignored
          Thumbs.db/Thumbs.db

        FAIL: the folder matches no revision, and is closest to 0 (4 differences). The latest is 0.

        """,
    }
  })
}

test "a document with an ignored name is only left out" with scenarios {
  on_empty_machine(() => {
    write_plan_and_log()
    io.rename("manifest", "run/manifest")
    write_file(
      "run/amendment-1",
      "amendment 1 with 1 change\nreplace {cksum("better plan\n")} plan.txt\n",
    )
    write_file("run/logs/.DS_Store", "bud1\n")
    options = "--latest 1 --ignore .DS_Store --ignore manifest"
    expect run_command("check {options} run run/manifest run/amendment-1") == CommandResult {
      exit_code: 1,
      stdout: """
        Revisions
          0: matches
          1: 1 difference

        Amendments
          1: never carried out (1 outstanding)

        Differences from revision 1
          plan.txt: outdated, still as in revision 0

        Left out, as documents of this check
          amendment-1
          manifest

        Ignored
          logs/.DS_Store

        FAIL: the folder matches revision 0. The latest is 1.

        """,
    }
  })
}

test "a name that matches nothing changes nothing" with scenarios {
  on_empty_machine(() => {
    write_plan_and_log()
    name = each(".DS_Store", "logs", ".", "..", "-x", `'"plan.txt"'`)
    expect run_command("check --ignore {name} run manifest") == CommandResult {
      stdout: "Revisions\n  0: matches\n\nPASS: the folder matches revision 0. The latest is 0.\n",
    }
  })
}

test "ignored files are in list's order, and not a walk's" with scenarios {
  on_empty_machine(() => {
    write_plan_and_log()
    for path in ["logs/-x", "logs.old/-x", "Z/-x"] { write_file("run/{path}", "") }
    expect run_command("check --ignore -x run manifest").stdout
      .contains("Ignored\n  Z/-x\n  logs.old/-x\n  logs/-x\n\nPASS")
  })
}

test "a file at a path that a revision lists isn't ignored" with scenarios {
  on_empty_machine(() => {
    write_amended_sample()
    options = "--ignore plan.txt --ignore draft.txt --ignore run.log --ignore photo.png"
    expect run_command("check {options} run manifest a1 a2")
      == run_command("check run manifest a1 a2")

    // It's altered or outdated, or is still there after it was withdrawn or moved.
    write_file("run/{each("plan.txt", "photo.png", "draft.txt", "logs/run.log")}", each("b", "c"))
    checked = run_command("check {options} run manifest a1 a2")
    expect checked.exit_code == 1 and checked == run_command("check run manifest a1 a2")
  })
}

test "a link, a pipe or a file that can't be read isn't ignored" with scenarios {
  on_empty_machine(() => {
    write_unamended_sample()
    add_link_and_pipe()
    checked = run_command("check --ignore pipe --ignore 'to\nplan' run manifest")
    expect checked.exit_code == 1 and checked == run_command("check run manifest")

    write_file("run/.DS_Store", "")
    main_host().edit_disk(disk => { disk.denied = ["run/.DS_Store"] })
    expect run_command("check --ignore .DS_Store run manifest")
      == refusal("run/.DS_Store: access is denied")
  })
}

test "a withdrawn file isn't ignored at a new path, unless it's empty" with scenarios {
  on_empty_machine(() => {
    write_file(
      "manifest",
      "{cksum("")} errors.log\n{cksum("one\n")} logs/1.log\n{cksum("thumbs\n")} logs/Thumbs.db\n",
    )
    write_file(
      "a1",
      "amendment 1\r\n# Not evidence.\r\nwithdraw logs/Thumbs.db\r\n"
        + "withdraw errors.log\r\n# The end.\r",
    )
    write_file("a2", "amendment 2\nmove logs/1.log -> bench/1.log\n")
    write_file("run/bench/1.log", "one\n")
    write_file("run/bench/Thumbs.db", "thumbs\n")
    write_file("run/Thumbs.db", "other\n")
    write_file("run/-lock", "")
    expect run_command("check --ignore Thumbs.db --ignore -lock run manifest a1 a2")
      == CommandResult {
        exit_code: 1,
        stdout: """
          Revisions
            0: 5 differences
            1: 3 differences
            2: 1 difference

          Amendments
            1: carried out fully (2 done)
            2: carried out fully (2 done)

          Differences from revision 2
            bench/Thumbs.db: not listed in any revision

          Files that no revision explains
            bench/Thumbs.db: checksum {checksum("thumbs\n")} and size 7

          Ignored
            -lock
            Thumbs.db

          FAIL: the folder matches no revision, and is closest to 2 (1 difference). The latest is 2.

          """,
      }
  })
}

test "a copy of a replaced or moved file is ignored, but not one of a withdrawn file"
    with scenarios {
  on_empty_machine(() => {
    write_file("manifest", "{cksum("old a\n")} a\n{cksum("old b\n")} b\n{cksum("old c\n")} c\n")
    write_file(
      "a1",
      "amendment 1\nwithdraw a\nadd {cksum("new a\n")} a\n"
        + "replace {cksum("new b\n")} b\nmove c -> d\n",
    )
    write_file("run/a", "new a\n")
    write_file("run/b", "new b\n")
    write_file("run/d", "old c\n")
    write_file("run/1/backup", "old a\n")
    write_file("run/2/backup", "old b\n")
    write_file("run/3/backup", "old c\n")
    expect run_command("check --ignore backup run manifest a1") == CommandResult {
      exit_code: 1,
      stdout: """
        Revisions
          0: 5 differences
          1: 1 difference

        Amendments
          1: carried out fully (4 done)

        Differences from revision 1
          1/backup: not listed in any revision

        Files that no revision explains
          1/backup: checksum {checksum("old a\n")} and size 6

        Ignored
          2/backup
          3/backup

        FAIL: the folder matches no revision, and is closest to 1 (1 difference). The latest is 1.

        """,
    }
  })
}

test "freeze says nothing of an ignored file" with scenarios {
  on_empty_machine(() => {
    write_plan_and_log()
    write_file("run/.env", "rig=4\n")
    write_file("run/.DS_Store", "bud1\n")
    write_file("run/logs/Thumbs.db", "thumbs\n")
    expect run_command("freeze --ignore .DS_Store --ignore Thumbs.db run") == CommandResult {
      stdout: "{cksum("rig=4\n")} .env\n{cksum("one\n")} logs/1.log\n{cksum("plan\n")} plan.txt\n",
    }
  })
}

test "an ignored file gets no line in a draft, and is never part of a move" with scenarios {
  on_empty_machine(() => {
    write_file(
      "manifest",
      "{cksum("")} errors.log\n{cksum("one\n")} logs/1.log\n{cksum("plan\n")} plan.txt\n",
    )
    write_file("run/bench/1.log", "one\n")
    write_file("run/plan.txt", "plan\n")
    write_file("run/.DS_Store", "")
    write_file("run/bench/.DS_Store", "bud1\n")
    expect run_command("draft --ignore .DS_Store run manifest") == CommandResult {
      stdout: "amendment 1 with 2 changes\nwithdraw errors.log\nmove logs/1.log -> bench/1.log\n",
    }
  })
}

test "a file at a path that a revision lists is drafted, whatever its name" with scenarios {
  on_empty_machine(() => {
    write_amended_sample()
    options = "--ignore plan.txt --ignore draft.txt --ignore photo.png"
    write_file("run/plan.txt", "x")
    write_file("run/draft.txt", "c")
    write_file("run/logs/draft.txt", "y")
    expect run_command("draft {options} run manifest a1 a2")
      == refusal_of_undos("add {cksum("c")} draft.txt\n")

    drafted = run_command("draft --undo {options} run manifest a1 a2")
    expect drafted == CommandResult {
      stdout: "amendment 3 with 2 changes\n"
        + "add {cksum("c")} draft.txt\nreplace {cksum("x")} plan.txt\n",
    }

    write_file("a3", drafted.stdout)
    expect run_command("check --latest 3 {options} run manifest a1 a2 a3").exit_code == 0
  })
}

test "--ignore doesn't get past a refusal for a link, a pipe or the output" with scenarios {
  on_empty_machine(() => {
    write_unamended_sample()
    add_link_and_pipe()
    options = "--ignore pipe --ignore 'to\nplan' --ignore plan.txt"
    expect run_command(each("freeze {options} run", "draft {options} run manifest"))
      == refusal_of_link_and_pipe()
    redirect_output("run/plan.txt")
    expect run_command("draft {options} run manifest")
      == refusal("standard output is plan.txt, which a revision lists")
  })
}

test "a withdrawn file that was renamed is drafted as it is without --ignore" with scenarios {
  on_empty_machine(() => {
    write_plan_and_draft("v1\n")
    write_file("a1", "amendment 1\nwithdraw draft.txt\n")
    io.rename("run/draft.txt", "run/Thumbs.db")
    line = "add {cksum("draft\n")} Thumbs.db\n"
    expect run_command("draft --ignore Thumbs.db run manifest a1") == refusal_of_undos(line)

    drafted = run_command("draft --undo --ignore Thumbs.db run manifest a1")
    expect drafted == CommandResult { stdout: "amendment 2 with 1 change\n{line}" }
    write_file("a2", drafted.stdout)
    expect run_command("check --ignore Thumbs.db run manifest a1 a2").exit_code == 0
  })
}

test "a draft doesn't withdraw what ignored files hold, and names them in list's order"
    with scenarios {
  on_empty_machine(() => {
    write_plan_and_draft("v1\n")
    io.remove("run/draft.txt")
    for folder in ["old", "old.2", "Z\n"] { write_file("run/{folder}/Thumbs.db", "draft\n") }
    write_file("run/Thumbs.db", "v1\n")
    command = "draft {each("", "--undo")} --ignore Thumbs.db run manifest"
    expect run_command(command)
      == refusal_of_ignored(`"Z\x0a/Thumbs.db"` + "\nold.2/Thumbs.db\nold/Thumbs.db\n")

    write_file("run/kept.txt", "draft\n")
    expect run_command(command)
      == CommandResult { stdout: "amendment 1 with 1 change\nmove draft.txt -> kept.txt\n" }
  })
}

test "the refusal for ignored files comes after every other" with scenarios {
  on_empty_machine(() => {
    write_amended_sample()
    io.rename("run/photo.png", "run/Thumbs.db")
    command = "draft --ignore Thumbs.db run manifest a1 a2"
    expect run_command("{command} --undo") == refusal_of_ignored("Thumbs.db\n")
    expect run_command(command) == refusal_of_undos("withdraw photo.png\n")
    add_link_and_pipe()
    expect run_command("{command} --undo") == refusal_of_link_and_pipe()
  })
}
