// On drawn folders with odd names, what one command prints is accepted by the others.
import io
import shlex
import system
import server/scenarios { CommandResult, run_command, write_file }
import ../fingerprints { Summer }
import ../main { on_empty_machine }
import ../names
import ../samples { Few, Piece, path_of }
import ./fixtures { refusal_of_ignored }

// Each file has a path and its contents.
type DrawnFiles<T> = Few<(List<Piece>, T), 0, 5>

// Leaves out a drawn file that no disk could hold, since it has a name of over 255 bytes, or an
// earlier file is at its path, above it or below it.
fn files_of(drawn: [(List<Piece>, List<u8>)]) -> Map<Text, List<u8>> {
  var files = Map<Text, List<u8>>()
  for (pieces, contents) in drawn {
    if path_of(pieces).split('/').any(name => name.size > 255) { continue }
    path = system.decode_file_name(path_of(pieces))
    has_clash =
      files.any((other, _) => "{path}/".starts_with("{other}/") or other.starts_with("{path}/"))
    if not has_clash { files[path] = contents }
  }

  files
}

fn in_hex(path: Str) -> Text {
  "\"{system.raw_name_bytes(path).map(byte => "\\x{byte.hex(2)}").join("")}\""
}

test "what list prints is a manifest of the same files, whatever their names" (
  drawn: DrawnFiles<List<u8>>,
) with scenarios {
  on_empty_machine(() => {
    io.make_folders("run")
    var amendment = "amendment 1\n"
    for path, contents in files_of(drawn) {
      write_file("run/{path}", contents)
      var summer = Summer.new()
      summer.add(contents)
      amendment.add("add {summer.finish()} {in_hex(path)}\n")
    }

    write_file("manifest", "")
    write_file("a1", amendment)
    expect run_command("check run manifest a1").exit_code == 0

    listed = run_command("list manifest a1")
    write_file("listed", listed.stdout)
    expect run_command("list listed") == listed
    expect run_command("check run listed") == CommandResult {
      stdout: "Revisions\n  0: matches\n\nPASS: the folder matches revision 0. The latest is 0.\n",
    }
  })
}

test "a folder passes with what freeze prints, whatever its files are called" (
  drawn: DrawnFiles<List<u8>>,
) with scenarios {
  on_empty_machine(() => {
    io.make_folders("run")
    for path, contents in files_of(drawn) { write_file("run/{path}", contents) }
    frozen = run_command("freeze run")
    write_file("manifest", frozen.stdout)
    expect run_command("list manifest") == frozen
    expect run_command("check run manifest").exit_code == 0
  })
}

// Few contents, so that many files are taken for moved.
type Contents = Int where 0 <= it <= 2

fn numbered_files(drawn: [(List<Piece>, Contents)]) -> Map<Text, List<u8>> {
  files_of(drawn.map(((pieces, n)) => (copy pieces, concat(["{n}"]))))
}

fn fill_folder(drawn: [(List<Piece>, Contents)]) {
  io.remove_tree("run")
  io.make_folders("run")
  for path, contents in numbered_files(drawn) { write_file("run/{path}", contents) }
}

test "a folder passes with each draft, whatever its files are called" (
  first: DrawnFiles<Contents>,
  second: DrawnFiles<Contents>,
) with scenarios {
  on_empty_machine(() => {
    fill_folder(first)
    write_file("manifest", run_command("freeze run").stdout)

    // One file keeps its path and gets other contents, unless a new one is in its way.
    fill_folder(
      second + first.first_items(1).map(((pieces, n)) => (copy pieces, Contents((n + 1) % 3)))
    )
    write_file("a1", run_command("draft run manifest").stdout)
    expect run_command("check --latest 1 run manifest a1").exit_code == 0

    fill_folder(first)
    write_file("a2", run_command("draft --undo run manifest a1").stdout)
    expect run_command("check --latest 2 run manifest a1 a2").exit_code == 0
    expect run_command("list manifest a1 a2") == run_command("list manifest")
  })
}

test "a folder passes with the same names ignored, and each file is listed or named as ignored" (
  first: DrawnFiles<Contents>,
  second: DrawnFiles<Contents>,
) with scenarios {
  expect_pass_after_each_document(first, second)
}

test "a draft is refused while an ignored file matches one that a new folder displaced"
    with scenarios {
  expect_pass_after_each_document([([:dash], 0), ([:letter], 0)], [([:letter, :slash, :hash], 1)])
}

fn expect_pass_after_each_document(
  first: [(List<Piece>, Contents)],
  second: [(List<Piece>, Contents)],
) {
  on_empty_machine(() => {
    // One name comes from each folder, unless --ignore would refuse it.
    paths = (first.first_items(1) + second.first_items(1)).map(((pieces, _)) => path_of(pieces))
    ignore = paths
      .filter_map(path => path.split('/').last().map(system.decode_file_name))
      .filter(name => not name.starts_with("--"))
    options = shlex.join(ignore.flat_map(name => ["--ignore", name[..]]))

    fill_folder(first)
    write_file("manifest", run_command("freeze {options} run").stdout)
    expect_pass_that_hides_nothing(options, ignore, "manifest")

    fill_folder(second + first)
    exposed = exposed_paths(numbered_files(first), numbered_files(second + first), ignore)
    if not exposed.is_empty() {
      expect run_command("draft {options} run manifest")
        == refusal_of_ignored(exposed.map(path => "{names.spell(path)}\n").join(""))
      for path in exposed { write_file("run/{path}", "") }
    }

    write_file("a1", run_command("draft {options} run manifest").stdout)
    expect_pass_that_hides_nothing(options, ignore, "manifest a1")
  })
}

fn has_name_in(ignore: [Text], path: Str) -> Bool {
  ignore.any(name => "/{path}".ends_with("/{name}"))
}

// The ignored files in `now` whose contents are withdrawn, since more paths lost them than got
// them.
fn exposed_paths(
  frozen: Map<Text, List<u8>>,
  now: Map<Text, List<u8>>,
  ignore: [Text],
) -> List<Text> {
  gone = frozen.keys().filter(path => not has_name_in(ignore, path) and not now.has(path))
  new = now.keys().filter(path => not has_name_in(ignore, path) and not frozen.has(path))
  now.keys().sorted().filter(path => {
    has_name_in(ignore, path)
      and gone.count(other => frozen[other] == now[path])
        > new.count(other => now[other] == now[path])
  })
}

// For a chain whose documents were all made with `options`, which give the names in `ignore`.
fn expect_pass_that_hides_nothing(options: Str, ignore: [Text], chain: Str) {
  var listed = "", ignored = ""
  everything = run_command("freeze run").stdout
  for line in everything.lines() {
    spelled = line.cut(' ').1?.cut(' ').1 else panic("a line has a checksum, a size and a path")
    path = names.parse(spelled)
    if has_name_in(ignore, path) { ignored.add("  {spelled}\n") } else { listed.add("{line}\n") }
  }

  expect run_command("list {chain}") == CommandResult { stdout: listed }
  checked = run_command("check {options} run {chain}")
  expect checked.exit_code == 0
  if ignored == "" {
    expect not checked.stdout.contains("Ignored")
  } else {
    expect checked.stdout.contains("\n\nIgnored\n{ignored}\nPASS: ")
  }
}
