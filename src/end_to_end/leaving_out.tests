// A command's documents and its output are left out, if they're in the folder.
import file_details
import io
import system
import server/scenarios { CommandResult, run_command, write_file }
import ../main { on_empty_machine }
import ./checksums { cksum }
import ./fixtures {
  add_link_and_pipe, first_amendment, redirect_output, refusal, sample_manifest,
  write_amended_sample, write_unamended_sample,
}

test "the documents may be kept in the folder, but not copies of them" with scenarios {
  on_empty_machine(() => {
    write_amended_sample()
    write_file("run/docs/manifest", sample_manifest)
    write_file("run/docs/a1", first_amendment)
    checked = run_command("check run run/docs/manifest run/docs/a1 a2")
    expect checked.exit_code == 0
    expect checked.stdout.contains(
      "Left out, as documents of this check\n  docs/a1\n  docs/manifest\n"
    )
    expect run_command("check run run/docs/manifest a1 a2").stdout.contains("docs/a1: not listed")
  })
}

test "a document at a withdrawn path still fails the check" with scenarios {
  on_empty_machine(() => {
    write_amended_sample()
    write_file("run/draft.txt", sample_manifest)
    checked = run_command("check run run/draft.txt a1 a2")
    expect checked.exit_code == 1 and checked.stdout.contains("draft.txt: still present")
  })
}

test "a document at a path that only amendments have listed still fails the check" with scenarios {
  on_empty_machine(() => {
    write_file("run/manifest", "")
    write_file("a1", "amendment 1\nadd {cksum("")} manifest")
    write_file("a2", "amendment 2\n{each("withdraw manifest", "move manifest -> n")}")
    expect run_command("check run run/manifest a1").exit_code == 0
    checked = run_command("check run run/manifest a1 a2")
    expect checked.exit_code == 1 and checked.stdout.contains("manifest: still present")
  })
}

test "a document may be named through a link, which isn't itself left out" with scenarios {
  on_empty_machine(() => {
    write_amended_sample()
    write_file("run/docs/manifest", sample_manifest)
    file_details.make_symlink("run/docs/manifest", "current")
    expect run_command("check run current a1 a2").exit_code == 0

    file_details.make_symlink("docs/manifest", "run/current")
    checked = run_command("check run run/current a1 a2")
    expect checked.exit_code == 1 and checked.stdout.contains("current: a symbolic link")
  })
}

test "a document at a path that a revision lists is drafted like any file" with scenarios {
  on_empty_machine(() => {
    write_file("manifest", "1 1 old\n")
    write_file("run/old", "amendment 1\nwithdraw old\n")
    drafted = run_command("draft run manifest run/old")
    expect drafted == CommandResult {
      stdout: "amendment 2 with 1 change\nadd {cksum("amendment 1\nwithdraw old\n")} old\n",
    }

    write_file("a2", drafted.stdout)
    expect run_command("check run manifest run/old a2").exit_code == 0
  })
}

test "freeze leaves out its output, under each of its names" with scenarios {
  on_empty_machine(() => {
    write_unamended_sample()
    redirect_output("elsewhere")
    expect run_command("freeze run") == run_command("list manifest")

    redirect_output("run/logs/manifest")
    file_details.make_hard_link("run/logs/manifest", "run/hard")
    frozen = run_command("freeze run")
    expect frozen == run_command("list manifest")

    io.open_to_write("run/logs/manifest").add(frozen.stdout)
    expect run_command("check run run/logs/manifest").exit_code == 0
  })
}

test "only check and list work where there's no telling what the output is" with scenarios {
  on_empty_machine(() => {
    write_unamended_sample()
    io.remove("/dev/stdout")
    expect run_command("freeze run") == refusal("/dev/stdout: no such file or folder")
    expect run_command(each("check run manifest", "list manifest")).exit_code == 0
  })
}

test "draft leaves out its output" with scenarios {
  on_empty_machine(() => {
    write_amended_sample()
    write_file("run/notes.txt", "a")
    output = each("elsewhere", "run/a3", "run/logs/a3")
    redirect_output(output)
    drafted = run_command("draft run manifest a1 a2")
    expect drafted
      == CommandResult { stdout: "amendment 3 with 1 change\nadd {cksum("a")} notes.txt\n" }

    write_file(output, drafted.stdout)
    expect run_command("check --latest 3 run manifest a1 a2 {output}").exit_code == 0
  })
}

test "output at a path that any revision lists is refused, after a broken chain and before a link"
    with scenarios {
  on_empty_machine(() => {
    write_amended_sample()
    add_link_and_pipe()
    path = each("plan.txt", "photo.png", "draft.txt", "logs/run.log")
    redirect_output("run/{path}")
    file_details.make_hard_link(system.any_path("run/{path}"), "run/a3")
    expect run_command("draft run manifest a1 a2")
      == refusal("standard output is {path}, which a revision lists")
    expect run_command("draft run manifest a2") == run_command("list manifest a2")
  })
}

test "a draft isn't printed into one of its own documents" with scenarios {
  on_empty_machine(() => {
    write_amended_sample()
    output = each("manifest", "run/manifest")
    redirect_output(output)  // This empties it, which leaves a valid manifest.
    expect run_command("draft run {output}") == refusal("standard output is one of the documents")
  })
}
