// What `list` prints.
import server/scenarios { CommandResult, run_command, write_file }
import ../main { on_empty_machine }
import ./checksums { cksum }
import ./checksums { cksum }
import ./fixtures { refusal, write_sample_chain }

test "list prints any revision as a manifest" with scenarios {
  on_empty_machine(() => {
    write_sample_chain()
    expect run_command("list manifest a2 a1") == CommandResult {
      stdout: "{cksum("b")} logs/run-1.log\n{cksum("a")} photo.png\n{cksum("d")} plan.txt\n",
    }

    expect run_command("list --revision 0 manifest a1 a2") == CommandResult {
      stdout: "{cksum("c")} draft.txt\n{cksum("b")} logs/run.log\n{cksum("a")} plan.txt\n",
    }

    expect run_command("list -r 3 manifest a1 a2") == refusal("the latest revision is 2")
  })
}

test "list prints only the revisions before a break" with scenarios {
  on_empty_machine(() => {
    write_sample_chain()
    broken = CommandResult {
      exit_code: 1,
      stderr: "evidence: the chain is broken: amendment 1 is missing\n",
    }

    expect run_command("list manifest a2") == broken
    expect run_command("list -r 1 manifest a2") == broken
    expect run_command("list -r 0 manifest a2") == run_command("list manifest")
  })
}

test "list follows a swap and a file that becomes a folder, however their paths are spelled"
    with scenarios {
  on_empty_machine(() => {
    write_file(
      "manifest",
      "\u{feff}# Rig 4\r\n{cksum("FAIL\n")} ./unit-b.txt\r\n"
        + "{cksum("PASS\n")} ./unit-a.txt\r\n{cksum("one\n")} ./log\r\n",
    )
    write_file("a1", "amendment 1\nmove unit-a.txt -> unit-b.txt\nmove unit-b.txt -> unit-a.txt\n")
    write_file(
      "a2",
      "amendment 2\nmove log -> \"log/in -> out\"\nadd {cksum("ok\n")} \"\\x5a.txt\"\n",
    )
    expect run_command("list manifest a2 a1") == CommandResult {
      stdout: """
        {cksum("ok\n")} Z.txt
        {cksum("one\n")} "log/in -> out"
        {cksum("FAIL\n")} unit-a.txt
        {cksum("PASS\n")} unit-b.txt

        """,
    }
  })
}

test "list prints the revision before an amendment that's given twice" with scenarios {
  on_empty_machine(() => {
    write_file("manifest", "{cksum("plan\n")} plan.txt\n")
    write_file("a1", "amendment 1\nadd {cksum("one\n")} run.log\n")
    write_file("a2", "amendment 2\nwithdraw plan.txt\n")
    write_file("a2-again", "amendment 2\nwithdraw run.log\n")
    expect run_command("list --revision 1 manifest a1 a2 a2-again")
      == CommandResult { stdout: "{cksum("plan\n")} plan.txt\n{cksum("one\n")} run.log\n" }
  })
}
