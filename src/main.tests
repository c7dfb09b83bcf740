// These tests run the real main on a simulated machine.
import server/scenarios { CommandResult, run_command, start_command, write_file }

// The files hold "a", "b", "c" and "d", whose fingerprints here come from GNU cksum.
const manifest = """
  1220704766 1 ./plan.txt
  975775277 1 ./logs/run.log
  3895519217 1 ./draft.txt
  """

const first_amendment = """
  amendment 1
  replace 3758070155 1 plan.txt
  add 1220704766 1 photo.png
  """

const second_amendment = """
  amendment 2
  move logs/run.log -> logs/run-1.log
  withdraw draft.txt
  """

// Runs a test's commands on a machine that has the documents m, a1 and a2.
fn with_documents(scene: fn()) {
  files: List<(Str, [u8])> = [("m", manifest), ("a1", first_amendment), ("a2", second_amendment)]
  scenarios.run(main, autostart: false, files: files, scene)
}

fn refusal(message: Str) -> CommandResult {
  CommandResult { exit_code: 2, stderr: "evidence: {message}\n" }
}

test "list prints any revision as a manifest" with scenarios {
  with_documents(() => {
    expect run_command("list m a2 a1") == CommandResult {
      stdout: "975775277 1 logs/run-1.log\n1220704766 1 photo.png\n3758070155 1 plan.txt\n",
    }

    expect run_command("list --revision 0 m a1 a2") == CommandResult {
      stdout: "3895519217 1 draft.txt\n975775277 1 logs/run.log\n1220704766 1 plan.txt\n",
    }

    expect run_command("list -r 3 m a1 a2") == refusal("the latest revision is 2")
  })
}

test "list prints only the revisions before a break" with scenarios {
  with_documents(() => {
    broken = CommandResult {
      exit_code: 1,
      stderr: "evidence: the chain is broken: amendment 1 is missing\n",
    }

    expect run_command("list m a2") == broken
    expect run_command("list -r 1 m a2") == broken
    expect run_command("list -r 0 m a2") == run_command("list m")
  })
}

test "a document that can't be read is named" with scenarios {
  with_documents(() => {
    write_file("twice", "1 1 a\n2 2 a\n")
    expect run_command("list m x") == refusal("x: no such file or folder")
    expect run_command("list twice") == refusal("twice, line 2: a is listed twice")
    expect run_command("list m m")
      == refusal(`m, line 1: expected "amendment N" first, where N is 1 or more`)
  })
}

test "a reader that goes away ends the tool with 141" with scenarios {
  with_documents(() => {
    process = start_command("list m")
    process.close_output()
    expect process.wait_for_exit(1m) == 141
  })
}
