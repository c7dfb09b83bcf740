// The files that end-to-end tests start from, and the refusals that several of them expect. The
// folder is always run, its manifest is manifest, and its amendments are a1, a2 and so on.
import file_details
import io
import system
import server/scenarios { CommandResult, write_file }
import ./checksums { cksum }

pub const sample_manifest = """
  {cksum("a")} ./plan.txt
  {cksum("b")} ./logs/run.log
  {cksum("c")} ./draft.txt
  """

pub const first_amendment = """
  amendment 1
  replace {cksum("d")} plan.txt
  add {cksum("a")} photo.png
  """

const second_amendment = """
  amendment 2
  move logs/run.log -> logs/run-1.log
  withdraw draft.txt
  """

// Those three documents, and no folder.
pub fn write_sample_chain() {
  write_file("manifest", sample_manifest)
  write_file("a1", first_amendment)
  write_file("a2", second_amendment)
}

// The sample chain, and a folder that's still its revision 0.
pub fn write_unamended_sample() {
  write_sample_chain()
  write_file("run/plan.txt", "a")
  write_file("run/logs/run.log", "b")
  write_file("run/draft.txt", "c")
}

// The sample chain, and a folder that's its revision 2.
pub fn write_amended_sample() {
  write_sample_chain()
  write_file("run/plan.txt", "d")
  write_file("run/photo.png", "a")
  write_file("run/logs/run-1.log", "b")
}

// A manifest with no amendments, and a folder with just its files.
pub fn write_plan_and_log() {
  write_file("manifest", "{cksum("one\n")} logs/1.log\n{cksum("plan\n")} plan.txt\n")
  write_file("run/logs/1.log", "one\n")
  write_file("run/plan.txt", "plan\n")
}

// A manifest of a draft and the plan's first version, and a folder with that draft and `plan`.
pub fn write_plan_and_draft(plan: Str) {
  write_file("manifest", "{cksum("v1\n")} plan.txt\n{cksum("draft\n")} draft.txt\n")
  write_file("run/plan.txt", plan)
  write_file("run/draft.txt", "draft\n")
}

// A chain that replaces the plan and then moves it, and a folder that has `plan` at the new path.
pub fn write_moved_plan(plan: Str) {
  write_file("manifest", "{cksum("plan\n")} plan.txt\n{cksum("ok\n")} run.log\n")
  write_file("a1", "amendment 1\nreplace {cksum("better plan\n")} plan.txt\n")
  write_file("a2", "amendment 2\nmove plan.txt -> docs/plan.txt\n")
  write_file("run/docs/plan.txt", plan)
  write_file("run/run.log", "ok\n")
}

// An amendment 1 that rotates the log, and a folder in which the new log has since gained a line.
pub fn write_rotated_log() {
  write_file("a1", "amendment 1\nmove run.log -> run1.log\n")
  write_file("run/run1.log", "one\n")
  write_file("run/run.log", "two\nmore\n")
}

pub fn add_link_and_pipe() {
  io.make_folders("run/logs")
  file_details.make_symlink("plan.txt", "run/to\nplan")
  file_details.make_pipe("run/logs/pipe", 0o644)
}

// As after `> path`, apart from where the printed text goes.
pub fn redirect_output(path: Str) {
  write_file(path, "")
  io.remove("/dev/stdout")
  file_details.make_symlink(system.any_path("/here/{path}"), "/dev/stdout")
}

pub fn refusal(message: Str) -> CommandResult {
  CommandResult { exit_code: 2, stderr: "evidence: {message}\n" }
}

pub fn refusal_of_link_and_pipe() -> CommandResult {
  CommandResult {
    exit_code: 1,
    stderr: """
      evidence: only regular files can be evidence, and the folder has these:
      logs/pipe: a pipe, socket or device
      "to\\x0aplan": a symbolic link

      """,
  }
}

pub fn refusal_of_undos(lines: Str) -> CommandResult {
  CommandResult {
    exit_code: 1,
    stderr: "evidence: these lines would reverse earlier amendments, so they need --undo:\n{lines}",
  }
}

pub fn refusal_of_ignored(paths: Str) -> CommandResult {
  CommandResult {
    exit_code: 1,
    stderr: "evidence: the draft would withdraw the contents of these files, "
      + "which --ignore then wouldn't cover:\n{paths}",
  }
}
