// What `list` prints.
import server/scenarios { CommandResult, run_command }
import ../main { on_empty_machine }
import ./checksums { cksum }
import ./fixtures { refusal, write_sample_chain }

test "list prints any revision as a manifest" with scenarios {
  on_empty_machine(() => {
    write_sample_chain()
    expect run_command("list manifest a2 a1") == CommandResult {
      stdout: "{cksum("b")} logs/run-1.log\n{cksum("a")} photo.png\n{cksum("d")} plan.txt\n",
    }

    expect run_command("list --revision 0 manifest a1 a2") == CommandResult {
      stdout: "{cksum("c")} draft.txt\n{cksum("b")} logs/run.log\n{cksum("a")} plan.txt\n",
    }

    expect run_command("list -r 3 manifest a1 a2") == refusal("the latest revision is 2")
  })
}

test "list prints only the revisions before a break" with scenarios {
  on_empty_machine(() => {
    write_sample_chain()
    broken = CommandResult {
      exit_code: 1,
      stderr: "evidence: the chain is broken: amendment 1 is missing\n",
    }

    expect run_command("list manifest a2") == broken
    expect run_command("list -r 1 manifest a2") == broken
    expect run_command("list -r 0 manifest a2") == run_command("list manifest")
  })
}
