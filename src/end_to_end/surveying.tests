// A folder that can't be read in full, or that changes during the survey.
import file_details
import io
import sim
import tasks
import server/scenarios { CommandResult, main_host, remove_file, run_command, write_file }
import ../main { on_empty_machine }
import ./fixtures { refusal, write_amended_sample }

test "a folder that can't be read in full gets no verdict" with scenarios {
  on_empty_machine(() => {
    write_amended_sample()
    write_file("run/locked/draft.txt", "c")
    main_host().edit_disk(disk => { disk.denied = ["run/locked"] })
    expect run_command("check run manifest a1 a2") == refusal("run/locked: access is denied")
    expect run_command("check x manifest") == refusal("x: no such file or folder")
    expect run_command("check manifest manifest") == refusal("manifest: it isn't a folder")
  })
}

// Runs `command`, and makes `change` just before one of its file operations. The test is repeated
// for each of them, and fails if `operation_limit` is too low to reach them all.
fn run_while_changing(
  command: Str,
  operation_limit: Int,
  change: concurrent fn(),
) -> CommandResult {
  operation = each(1..=operation_limit)
  (answer, changed) = sim.pause_at_file_operation(
    operation,
    1m,
    () => run_command(command),
    _ => {
      _ = tasks.sleep(1s)  // The change then has a later time than any that the survey saw.
      change()
    },
  )

  if operation == operation_limit { expect changed is none }
  answer
}

test "a withdrawn file that's moved about during the check doesn't slip past it" with scenarios {
  on_empty_machine(() => {
    write_amended_sample()
    write_file("run/z/draft.txt", "c")
    checked = run_while_changing("check run manifest a1 a2", 90, () => {
      write_file(each("run/draft.txt", "run/logs/draft.txt"), "c")
      remove_file("run/z/draft.txt")
    })

    expect checked.exit_code is 1 | 2
  })
}

// Changes a file in place and sets its time of modification back, as `rsync --inplace -t` does.
// Its folder isn't touched, so only the file's own time of change shows it.
fn rewrite(path: Path, contents: Str) {
  before = file_details.metadata(path, false) else panic("the test wrote this file")
  io.open_to_write(path).write_at(0, contents)
  file_details.set_times(path, before.modified, before.accessed)
}

type Damage =
  | rewritten
  | grown_within_a_tick
  | removed
  | swapped_for_link
  | swapped_for_pipe
  | stray_below
  | stray_on_top

// Each of these is at a place that the walk reaches before plan.txt.
fn inflict(damage: Damage) {
  match damage {
    :rewritten => rewrite("run/logs/run-1.log", "x")
    // No time changes.
    :grown_within_a_tick =>
      main_host().edit_disk(disk => disk.files["run/logs/run-1.log"].push('x'))
    :removed => io.remove("run/logs/run-1.log")
    :swapped_for_link => {
      io.rename("run/logs/run-1.log", "outside")
      file_details.make_symlink("../../outside", "run/logs/run-1.log")
    }
    :swapped_for_pipe => {
      io.remove("run/logs/run-1.log")
      file_details.make_pipe("run/logs/run-1.log", 0o644)
    }
    :stray_below => write_file("run/logs/draft.txt", "c")
    :stray_on_top => write_file("run/draft.txt", "c")
  }
}

test "a folder that changes during the check is reported as it was, as it is, or not at all"
    with scenarios {
  on_empty_machine(() => {
    // The folder is wrong at every moment, but a walk could see each part while it's right.
    write_amended_sample()
    write_file("run/plan.txt", "x")
    before = run_command("check run manifest a1 a2")
    damage = each(Damage.all)
    checked = run_while_changing("check run manifest a1 a2", 50, () => {
      inflict(damage)
      rewrite("run/plan.txt", "d")
    })

    after = run_command("check run manifest a1 a2")
    expect before.exit_code == 1 and after.exit_code == 1
    changeable = ["", "/draft.txt", "/logs", "/logs/draft.txt", "/logs/run-1.log", "/plan.txt"]
    var refusals = changeable.map(path => refusal("run{path}: it has changed since it was read"))

    // These are for a swap that comes just before the file is opened.
    if damage is :swapped_for_link {
      refusals.push(refusal("run/logs/run-1.log: access is denied"))
    }

    if damage is :swapped_for_pipe {
      refusals.push(
        refusal("run/logs/run-1.log: it's a pipe, a socket or a device that can't be used here")
      )
    }

    expect checked == before or checked == after or refusals.has(checked)
  })
}

test "a folder that changes meanwhile is frozen or drafted as it was, as it is, or not at all"
    with scenarios {
  on_empty_machine(() => {
    write_amended_sample()
    command = each("freeze run", "draft --undo run manifest a1 a2")
    before = run_command(command)
    printed = run_while_changing(command, 60, () => {
      inflict(:rewritten)
      rewrite("run/plan.txt", "x")
    })

    refusals = ["logs/run-1.log", "plan.txt"].map(
      path => refusal("run/{path}: it has changed since it was read")
    )
    expect printed == before or printed == run_command(command) or refusals.has(printed)
  })
}
