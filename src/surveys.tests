import system { FakeDisk }

// GNU cksum gives these for "a" and "b".
const a = Entry.file(Fingerprint { checksum: 1220704766, size: 1 })
const b = Entry.file(Fingerprint { checksum: 975775277, size: 1 })

fn sample_disk() -> FakeDisk {
  var disk = FakeDisk.new()
  disk.write_file("e/.hidden", "a")
  disk.write_file("e/logs/old/run", "b")
  disk.write_file("outside/run", "b")
  disk
}

with Fs, Disk, FileInfo, FileControl = sample_disk()

fn sample_entries() -> Entries { Map.of_pairs([(".hidden", a), ("logs/old/run", b)]) }

test "every file is found, and no folder" {
  io.make_folders("e/empty")
  expect survey("e").entries == sample_entries()
  expect Fs.open_count() == 0
}

test "no link is followed, and no pipe is opened" {
  file_details.make_symlink(each(".hidden", "../outside", "../outside/run", ".", "gone"), "e/link")
  file_details.make_pipe("e/pipe", 0o644)
  var expected = sample_entries()
  expected["link"] = :link
  expected["pipe"] = :special
  expect survey("e").entries == expected
}

test "the folder itself may be named by a link" {
  file_details.make_symlink("e", "current")
  expect survey("current").entries == sample_entries()
}

fn metadata(path: Path) -> Metadata { file_details.metadata(path, true) else panic("it's there") }

test "a document is found under each of its names, and a copy or a link isn't taken for it" {
  file_details.make_hard_link("outside/run", "e/hard")
  file_details.make_symlink("../outside/run", "e/soft")
  documents = [metadata("outside/run"), metadata("e/.hidden")]
  expect survey("e", documents).documents == [".hidden", "hard"]
}

test "the output is found under each of its names, as one more document" {
  file_details.make_hard_link("e/logs/old/run", "e/hard")
  with_output = survey("e", [metadata("e/.hidden")], metadata("e/logs/old/run"))
  expect with_output.documents == [".hidden", "hard", "logs/old/run"]
  expect with_output.output == ["hard", "logs/old/run"]
}

test "a file isn't taken for a document that has its inode number on another disk" {
  hidden = metadata("e/.hidden")
  expect survey("e", [Metadata { ..hidden, device: hidden.device + 1 }]).documents == []
}

test "there's no survey of a folder that can't be read in full" {
  file_details.chmod(each("e", "e/.hidden", "e/logs", "e/logs/old/run"), 0)
  expect survey("e") fails io.Error { reason: :denied, .. }
}

test "whichever call fails, the survey is right or there's none" {
  call = each(0..120)
  Fs.failing_calls = [call]
  entries: Entries? = (survey("e").entries) catch _ { none }
  expect entries is none or entries == sample_entries()
  if call == 0 { expect entries is none }
  if call == 119 { expect Fs.failing_calls != [] and entries is not none }  // No call was left out.
}

test "a name that's swapped for a link or a pipe during the survey is never read through" {
  turn = each(0..120)
  Fs.simulate_swap_attack("e", turn)
  _ = survey("e") catch _ {}  // The fake disk fails the test if the attack works.
  if turn == 119 { expect not Fs.was_swapped() }  // No lookup was left out.
}
