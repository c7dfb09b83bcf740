// These tests run the real main on a simulated machine, and are about its arguments and its exit.
// The rest are in end_to_end/, beside the fixtures and checksums that they share:
// - listing.tests: the list command
// - reporting.tests: check's verdict, and the parts of its report
// - work_left.tests: the report's "still to" lines
// - reading.tests: bad documents, counts and --latest
// - surveying.tests: a folder that can't be read, or that changes
// - leaving_out.tests: documents and output that are in the folder
// - freezing.tests: the freeze command
// - drafting.tests: the draft command, and --undo
// - ignoring.tests: --ignore
// - drawn_folders.tests: all the commands together, on files with odd names
import server/scenarios { run_command, start_command, write_file }
import ./end_to_end/fixtures { write_plan_and_log, write_sample_chain, write_unamended_sample }

// Runs a test's commands on a machine with no files. Its standard output is a device.
pub fn on_empty_machine(scene: fn()) {
  scenarios.run(main, autostart: false, files: [("/dev/stdout", "")], scene)
}

test "a reader that goes away ends the tool with 141" with scenarios {
  on_empty_machine(() => {
    write_sample_chain()
    process = start_command("list manifest")
    process.close_output()
    expect process.wait_for_exit(1m) == 141
  })
}

test "--latest takes a whole number, 0 or more" with scenarios {
  on_empty_machine(() => {
    write_unamended_sample()
    expect run_command("check --latest 0 run manifest").exit_code == 0
    checked = run_command("check run manifest --latest {each("-1", "1.5", "two", "''", "")}")
    expect checked.exit_code == 2 and checked.stdout == "" and checked.stderr.contains("--latest")
  })
}

test "freeze and draft refuse bad arguments" with scenarios {
  on_empty_machine(() => {
    write_unamended_sample()
    refused = run_command(
      each(
        "freeze",
        "freeze run manifest",
        "freeze --undo run",
        "draft run",
        "draft --latest -1 run manifest",
      )
    )
    expect refused.exit_code == 2 and refused.stdout == "" and refused.stderr != ""
  })
}

test "a name to ignore can't be empty or have a slash, and list takes none" with scenarios {
  on_empty_machine(() => {
    write_plan_and_log()
    name = each("''", "logs/.DS_Store", "logs/", "/", "./a")
    for command in [
      "check --ignore a --ignore {name} run manifest",
      "freeze --ignore {name} run",
      "draft --ignore {name} run manifest",
      "list --ignore a manifest",
    ] {
      refused = run_command(command)
      expect refused.exit_code == 2 and refused.stdout == "" and refused.stderr.contains("--ignore")
    }
  })
}

test "a name to ignore can't begin with two dashes" with scenarios {
  on_empty_machine(() => {
    write_plan_and_log()
    option = each("--ignore --latest=1", "--ignore=--x", "--ignore --", "--ignore a --ignore ---")
    refused = run_command(
      each("check {option} run manifest", "freeze {option} run", "draft {option} run manifest")
    )
    expect refused.exit_code == 2 and refused.stdout == "" and refused.stderr.contains("--ignore")
  })
}

test "an option whose value is forgotten is named, and never swallows the next" with scenarios {
  (command, option, operands) = each(
    ("check", "--ignore", "run manifest"),
    ("check", "--latest", "run manifest"),
    ("list", "--revision", "manifest"),
    ("freeze", "--ignore", "run"),
    ("draft", "--ignore", "run manifest"),
    ("draft", "--latest", "run manifest"),
  )

  on_empty_machine(() => {
    write_plan_and_log()
    for next in ["--latest=1", "--latest 1", "--ignore=a", "--ignore a", "--undo", "--help", "--"] {
      refused = run_command("{command} {option} {next} {operands}")
      expect refused.exit_code == 2 and refused.stdout == ""
      expect refused.stderr.lines()[0].contains(option)
    }
  })
}

test "--ignore is named even if the name that it lacks leaves an extra operand" with scenarios {
  on_empty_machine(() => {
    write_file("run/a", "a\n")
    refused = run_command("freeze --ignore --ignore Thumbs.db run")
    expect refused.exit_code == 2 and refused.stdout == "" and refused.stderr.contains("--ignore")
  })
}
