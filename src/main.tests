// These tests run the real main on a simulated machine. So do those in end_to_end/:
// - listing.tests: the list command
// - reporting.tests: check's verdict, and the parts of its report
// - work_left.tests: the report's "still to" lines
// - reading.tests: bad documents, counts and --latest
// - surveying.tests: a folder that can't be read, or that changes
// - leaving_out.tests: documents and output that are in the folder
// - freezing.tests: the freeze command
// - drafting.tests: the draft command, and --undo
// - ignoring.tests: --ignore
import shlex
import server/scenarios { CommandResult, run_command, start_command, write_file }
import ./fingerprints { Summer }
import ./samples { Piece, path_of }
import ./end_to_end/fixtures {
  refusal_of_ignored, write_plan_and_log, write_sample_chain, write_unamended_sample,
}

// Runs a test's commands on a machine with no files. Its standard output is a device.
pub fn on_empty_machine(scene: fn()) {
  scenarios.run(main, autostart: false, files: [("/dev/stdout", "")], scene)
}

test "a reader that goes away ends the tool with 141" with scenarios {
  on_empty_machine(() => {
    write_sample_chain()
    process = start_command("list manifest")
    process.close_output()
    expect process.wait_for_exit(1m) == 141
  })
}

test "--latest takes a whole number, 0 or more" with scenarios {
  on_empty_machine(() => {
    write_unamended_sample()
    expect run_command("check --latest 0 run manifest").exit_code == 0
    checked = run_command("check run manifest --latest {each("-1", "1.5", "two", "''", "")}")
    expect checked.exit_code == 2 and checked.stdout == "" and checked.stderr.contains("--latest")
  })
}

type Few<T> = List<T> where it.size <= 5

// Leaves out a drawn file that no disk could hold, since it has a name of over 255 bytes, or an
// earlier file is at its path, above it or below it.
fn files_of(drawn: [(List<Piece>, List<u8>)]) -> Map<Text, List<u8>> {
  var files = Map<Text, List<u8>>()
  for (pieces, contents) in drawn {
    if path_of(pieces).split('/').any(name => name.size > 255) { continue }
    path = system.decode_file_name(path_of(pieces))
    has_clash =
      files.any((other, _) => "{path}/".starts_with("{other}/") or other.starts_with("{path}/"))
    if not has_clash { files[path] = contents }
  }

  files
}

fn in_hex(path: Str) -> Text {
  "\"{system.raw_name_bytes(path).map(byte => "\\x{byte.hex(2)}").join("")}\""
}

test "what list prints is a manifest of the same files, whatever their names" (
  drawn: Few<(List<Piece>, List<u8>)>,
) with scenarios {
  on_empty_machine(() => {
    io.make_folders("run")
    var amendment = "amendment 1\n"
    for path, contents in files_of(drawn) {
      write_file("run/{path}", contents)
      var summer = Summer.new()
      summer.add(contents)
      amendment.add("add {summer.finish()} {in_hex(path)}\n")
    }

    write_file("manifest", "")
    write_file("a1", amendment)
    expect run_command("check run manifest a1").exit_code == 0

    listed = run_command("list manifest a1")
    write_file("listed", listed.stdout)
    expect run_command("list listed") == listed
    expect run_command("check run listed") == CommandResult {
      stdout: "Revisions\n  0: matches\n\nPASS: the folder matches revision 0. The latest is 0.\n",
    }
  })
}

test "a folder passes with what freeze prints, whatever its files are called" (
  drawn: Few<(List<Piece>, List<u8>)>,
) with scenarios {
  on_empty_machine(() => {
    io.make_folders("run")
    for path, contents in files_of(drawn) { write_file("run/{path}", contents) }
    frozen = run_command("freeze run")
    write_file("manifest", frozen.stdout)
    expect run_command("list manifest") == frozen
    expect run_command("check run manifest").exit_code == 0
  })
}

test "freeze and draft refuse bad arguments" with scenarios {
  on_empty_machine(() => {
    write_unamended_sample()
    refused = run_command(
      each(
        "freeze",
        "freeze run manifest",
        "freeze --undo run",
        "draft run",
        "draft --latest -1 run manifest",
      )
    )
    expect refused.exit_code == 2 and refused.stdout == "" and refused.stderr != ""
  })
}

// Few contents, so that many files are taken for moved.
type Contents = Int where 0 <= it <= 2

fn numbered_files(drawn: [(List<Piece>, Contents)]) -> Map<Text, List<u8>> {
  files_of(drawn.map(((pieces, n)) => (copy pieces, concat(["{n}"]))))
}

fn fill_folder(drawn: [(List<Piece>, Contents)]) {
  io.remove_tree("run")
  io.make_folders("run")
  for path, contents in numbered_files(drawn) { write_file("run/{path}", contents) }
}

test "a folder passes with each draft, whatever its files are called" (
  first: Few<(List<Piece>, Contents)>,
  second: Few<(List<Piece>, Contents)>,
) with scenarios {
  on_empty_machine(() => {
    fill_folder(first)
    write_file("manifest", run_command("freeze run").stdout)

    // One file keeps its path and gets other contents, unless a new one is in its way.
    fill_folder(
      second + first.first_items(1).map(((pieces, n)) => (copy pieces, Contents((n + 1) % 3)))
    )
    write_file("a1", run_command("draft run manifest").stdout)
    expect run_command("check --latest 1 run manifest a1").exit_code == 0

    fill_folder(first)
    write_file("a2", run_command("draft --undo run manifest a1").stdout)
    expect run_command("check --latest 2 run manifest a1 a2").exit_code == 0
    expect run_command("list manifest a1 a2") == run_command("list manifest")
  })
}

test "a name to ignore can't be empty or have a slash, and list takes none" with scenarios {
  on_empty_machine(() => {
    write_plan_and_log()
    name = each("''", "logs/.DS_Store", "logs/", "/", "./a")
    for command in [
      "check --ignore a --ignore {name} run manifest",
      "freeze --ignore {name} run",
      "draft --ignore {name} run manifest",
      "list --ignore a manifest",
    ] {
      refused = run_command(command)
      expect refused.exit_code == 2 and refused.stdout == "" and refused.stderr.contains("--ignore")
    }
  })
}

test "a name to ignore can't begin with two dashes" with scenarios {
  on_empty_machine(() => {
    write_plan_and_log()
    option = each("--ignore --latest=1", "--ignore=--x", "--ignore --", "--ignore a --ignore ---")
    refused = run_command(
      each("check {option} run manifest", "freeze {option} run", "draft {option} run manifest")
    )
    expect refused.exit_code == 2 and refused.stdout == "" and refused.stderr.contains("--ignore")
  })
}

test "an option whose value is forgotten is named, and never swallows the next" with scenarios {
  (command, option, operands) = each(
    ("check", "--ignore", "run manifest"),
    ("check", "--latest", "run manifest"),
    ("list", "--revision", "manifest"),
    ("freeze", "--ignore", "run"),
    ("draft", "--ignore", "run manifest"),
    ("draft", "--latest", "run manifest"),
  )

  on_empty_machine(() => {
    write_plan_and_log()
    for next in ["--latest=1", "--latest 1", "--ignore=a", "--ignore a", "--undo", "--help", "--"] {
      refused = run_command("{command} {option} {next} {operands}")
      expect refused.exit_code == 2 and refused.stdout == ""
      expect refused.stderr.lines()[0].contains(option)
    }
  })
}

test "a folder passes with the same names ignored, and each file is listed or named as ignored" (
  first: Few<(List<Piece>, Contents)>,
  second: Few<(List<Piece>, Contents)>,
) with scenarios {
  expect_pass_after_each_document(first, second)
}

test "a draft is refused while an ignored file matches one that a new folder displaced"
    with scenarios {
  expect_pass_after_each_document([([:dash], 0), ([:letter], 0)], [([:letter, :slash, :hash], 1)])
}

fn expect_pass_after_each_document(
  first: [(List<Piece>, Contents)],
  second: [(List<Piece>, Contents)],
) {
  on_empty_machine(() => {
    // One name comes from each folder, unless --ignore would refuse it.
    paths = (first.first_items(1) + second.first_items(1)).map(((pieces, _)) => path_of(pieces))
    ignore = paths
      .filter_map(path => path.split('/').last().map(system.decode_file_name))
      .filter(name => not name.starts_with("--"))
    options = shlex.join(ignore.flat_map(name => ["--ignore", name[..]]))

    fill_folder(first)
    write_file("manifest", run_command("freeze {options} run").stdout)
    expect_pass_that_hides_nothing(options, ignore, "manifest")

    fill_folder(second + first)
    exposed = exposed_paths(numbered_files(first), numbered_files(second + first), ignore)
    if not exposed.is_empty() {
      expect run_command("draft {options} run manifest")
        == refusal_of_ignored(exposed.map(path => "{names.spell(path)}\n").join(""))
      for path in exposed { write_file("run/{path}", "") }
    }

    write_file("a1", run_command("draft {options} run manifest").stdout)
    expect_pass_that_hides_nothing(options, ignore, "manifest a1")
  })
}

fn has_name_in(ignore: [Text], path: Str) -> Bool {
  ignore.any(name => "/{path}".ends_with("/{name}"))
}

// The ignored files in `now` whose contents are withdrawn, since more paths lost them than got
// them.
fn exposed_paths(
  frozen: Map<Text, List<u8>>,
  now: Map<Text, List<u8>>,
  ignore: [Text],
) -> List<Text> {
  gone = frozen.keys().filter(path => not has_name_in(ignore, path) and not now.has(path))
  new = now.keys().filter(path => not has_name_in(ignore, path) and not frozen.has(path))
  now.keys().sorted().filter(path => {
    has_name_in(ignore, path)
      and gone.count(other => frozen[other] == now[path])
        > new.count(other => now[other] == now[path])
  })
}

// For a chain whose documents were all made with `options`, which give the names in `ignore`.
fn expect_pass_that_hides_nothing(options: Str, ignore: [Text], chain: Str) {
  var listed = "", ignored = ""
  everything = run_command("freeze run").stdout
  for line in everything.lines() {
    spelled = line.cut(' ').1?.cut(' ').1 else panic("a line has a checksum, a size and a path")
    path = names.parse(spelled)
    if has_name_in(ignore, path) { ignored.add("  {spelled}\n") } else { listed.add("{line}\n") }
  }

  expect run_command("list {chain}") == CommandResult { stdout: listed }
  checked = run_command("check {options} run {chain}")
  expect checked.exit_code == 0
  if ignored == "" {
    expect not checked.stdout.contains("Ignored")
  } else {
    expect checked.stdout.contains("\n\nIgnored\n{ignored}\nPASS: ")
  }
}
