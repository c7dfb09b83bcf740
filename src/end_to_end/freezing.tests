// What `freeze` prints, and when it refuses.
import io
import server/scenarios { CommandResult, main_host, run_command, write_file }
import ../main { on_empty_machine }
import ./checksums { cksum }
import ./fixtures { add_link_and_pipe, refusal, refusal_of_link_and_pipe, write_unamended_sample }

test "freeze prints the folder's manifest, as list would" with scenarios {
  on_empty_machine(() => {
    write_file("run/plan.txt", "plan\n")
    write_file("run/logs/run 1.log", "ok\n")
    write_file("run/logs.txt", "")
    write_file("run/.env", "rig=4\n")
    write_file("run/in->out.csv", "1,2\n")
    write_file(`run/"final".txt`, "ok\n")
    write_file("run/Icon\r", "")
    expect run_command("freeze run") == CommandResult {
      stdout: """
        {cksum("ok\n")} "\\"final\\".txt"
        {cksum("rig=4\n")} .env
        {cksum("")} "Icon\\x0d"
        {cksum("1,2\n")} "in->out.csv"
        {cksum("")} logs.txt
        {cksum("ok\n")} logs/run 1.log
        {cksum("plan\n")} plan.txt

        """,
    }
  })
}

test "a folder with no files gives an empty manifest" with scenarios {
  on_empty_machine(() => {
    io.make_folders(each("run", "run/logs/old"))
    expect run_command("freeze run") == CommandResult {}
  })
}

test "freeze names each link and pipe, if it can read the whole folder" with scenarios {
  on_empty_machine(() => {
    write_unamended_sample()
    add_link_and_pipe()
    expect run_command("freeze run") == refusal_of_link_and_pipe()

    write_file("run/z/draft.txt", "c")
    main_host().edit_disk(disk => { disk.denied = ["run/z"] })
    expect run_command("freeze run") == refusal("run/z: access is denied")
    expect run_command("freeze x") == refusal("x: no such file or folder")
    expect run_command("freeze manifest") == refusal("manifest: it isn't a folder")
  })
}
