// What `draft` prints, and when it refuses.
import server/scenarios { CommandResult, main_host, run_command, write_file }
import ../main { on_empty_machine }
import ./checksums { cksum }
import ./fixtures {
  add_link_and_pipe, redirect_output, refusal, refusal_of_link_and_pipe, refusal_of_undos,
  write_amended_sample, write_moved_plan, write_unamended_sample,
}

test "draft prints the next amendment, and leaves out the documents" with scenarios {
  on_empty_machine(() => {
    write_file(
      "run/manifest",
      "{cksum("one\n")} bench-a/1.log\n{cksum("draft\n")} draft.txt\n"
        + "{cksum("notes\n")} notes.txt\n{cksum("plan\n")} plan.txt\n",
    )
    write_file(
      "run/amendment-1",
      "amendment 1 with 2 changes\nadd {cksum("two\n")} bench-a/2.log\nwithdraw draft.txt\n",
    )
    write_file("run/bench-1/1.log", "one\n")
    write_file("run/bench-1/2.log", "two\n")
    write_file("run/draft.txt", "new draft\n")
    write_file("run/plan.txt", "better plan\n")
    expect run_command("draft --latest 1 run run/manifest run/amendment-1") == CommandResult {
      stdout: """
        amendment 2 with 5 changes
        move bench-a/1.log -> bench-1/1.log
        move bench-a/2.log -> bench-1/2.log
        add {cksum("new draft\n")} draft.txt
        withdraw notes.txt
        replace {cksum("better plan\n")} plan.txt

        """,
    }
  })
}

test "files with the same contents are paired in order, and a swap is no move" with scenarios {
  on_empty_machine(() => {
    write_file(
      "manifest",
      "{cksum("same\n")} a\n{cksum("same\n")} b\n{cksum("same\n")} c\n"
        + "{cksum("log\n")} log\n{cksum("PASS\n")} p\n{cksum("FAIL\n")} q\n",
    )
    write_file("run/x", "same\n")
    write_file("run/y -> z", "same\n")
    write_file("run/log/1", "log\n")
    write_file("run/log/2", "log\n")
    write_file("run/p", "FAIL\n")
    write_file("run/q", "PASS\n")
    expect run_command("draft run manifest") == CommandResult {
      stdout: """
        amendment 1 with 7 changes
        move a -> x
        move b -> "y -> z"
        withdraw c
        move log -> log/1
        add {cksum("log\n")} log/2
        replace {cksum("FAIL\n")} p
        replace {cksum("PASS\n")} q

        """,
    }
  })
}

test "a draft has no changes if nothing differs" with scenarios {
  on_empty_machine(() => {
    write_moved_plan("better plan\n")
    expect run_command("draft run manifest a2 a1")
      == CommandResult { stdout: "amendment 3 with 0 changes\n" }
  })
}

test "draft treats the documents and --latest as check does" with scenarios {
  on_empty_machine(() => {
    write_amended_sample()
    add_link_and_pipe()
    write_file("twice", "1 1 a\n2 2 a\n")
    write_file("cut", "amendment 1 with 1 change\n")
    given = each(
      "manifest x",
      "twice a2",
      "manifest manifest",
      "manifest cut",
      "manifest a2 --latest 1",
      "twice a2 --latest 1",
    )
    drafted = run_command("draft run {given}")
    expect drafted.exit_code == 2 and drafted == run_command("check run {given}")
  })
}

test "a broken chain gets no draft, whatever is wrong with the folder" with scenarios {
  on_empty_machine(() => {
    write_amended_sample()
    add_link_and_pipe()
    write_file("bad", "amendment 2\nwithdraw absent")
    (given, like) = each(
      ("manifest a2", "manifest a2"),
      ("manifest a1 a1", "manifest a1 a1"),
      ("manifest a1 bad", "manifest a1 bad"),
      ("--latest 1 manifest", "manifest a2"),
    )

    drafted = run_command("draft {each("run", "absent")} {given}")
    expect drafted.exit_code == 1 and drafted == run_command("list {like}")
  })
}

test "draft names each link and pipe, if it can read the whole folder" with scenarios {
  on_empty_machine(() => {
    write_unamended_sample()
    add_link_and_pipe()
    expect run_command("draft run manifest a1 a2") == refusal_of_link_and_pipe()

    write_file("run/z/draft.txt", "c")
    main_host().edit_disk(disk => { disk.denied = ["run/z"] })
    expect run_command("draft run manifest a1 a2") == refusal("run/z: access is denied")
  })
}

test "a forgotten replacement is drafted only with --undo, though its file was moved"
    with scenarios {
  on_empty_machine(() => {
    write_moved_plan("plan\n")
    expect run_command("draft run manifest a1 a2")
      == refusal_of_undos("replace {cksum("plan\n")} docs/plan.txt\n")
    expect run_command("draft --undo run manifest a1 a2") == CommandResult {
      stdout: "amendment 3 with 1 change\nreplace {cksum("plan\n")} docs/plan.txt\n",
    }
  })
}

test "a refusal gives each undo, and no other line" with scenarios {
  on_empty_machine(() => {
    write_file("manifest", "{cksum("plan\n")} plan.txt\n{cksum("ok\n")} run.log\n")
    write_file("a1", "amendment 1\nadd {cksum("ok again\n")} rerun.log\n")
    write_file("run/plan.txt", "plan\n")
    write_file("run/run.log", "ok\n")
    write_file("run/summary.txt", "all good\n")
    expect run_command("draft run manifest a1") == refusal_of_undos("withdraw rerun.log\n")

    write_file("a2", "amendment 2\n" + `move run.log -> "x\x0a\\"`)
    expect run_command("draft run manifest a1 a2")
      == refusal_of_undos("withdraw rerun.log\n" + `move "x\x0a\\" -> run.log` + "\n")
  })
}

test "--undo doesn't get past any other refusal" with scenarios {
  on_empty_machine(() => {
    write_moved_plan("better plan\n")
    expect run_command("draft --undo --latest 2 run manifest a1") == CommandResult {
      exit_code: 1,
      stderr: "evidence: the chain is broken: amendment 2 is missing\n",
    }

    write_file("run/plan.txt", "plan\n")  // A draft would need --undo to add this.
    add_link_and_pipe()
    expect run_command("draft --undo run manifest a1 a2") == refusal_of_link_and_pipe()
    redirect_output("run/plan.txt")
    expect run_command("draft --undo run manifest a1 a2")
      == refusal("standard output is plan.txt, which a revision lists")
  })
}
