// Looks once at everything in the evidence folder, without following a link.
import file_trees { WalkEntry }
import io
import system
import unix { FileInfo }
import ./fingerprints { Fingerprint, Summer }

// Only a regular file has a fingerprint, so nothing else can be taken for a required file.
pub type Entry = file(Fingerprint) | link | special

// All that's in the folder, by path, apart from the folders themselves.
pub type Survey = Map<Text, Entry>

// Fails unless it could read everything, since what it missed might be a withdrawn file.
pub fn survey(path: Path) -> Survey fails io.Error {
  top = io.Folder.open_to_read(path)
  at_start = top.stat()
  var found = Survey()
  file_trees.walk_in(top, entry => {
    name = system.decode_file_name(entry.relative_path)
    match entry.event {
      :found(:folder) => {}
      :found(:file) => found[name] = :file(read_fingerprint(entry))
      :found(:link) => found[name] = :link
      :found(:pipe | :socket | :char_device | :block_device) => found[name] = :special
      :found(:unknown) => fail file_trees.error_at(entry, :unsupported)
      :leaving(when_found) => fail_if_folder_changed(entry, when_found)
      :failed(reason) => fail file_trees.error_at(entry, reason)
    }

    :enter
  })

  if top.stat() != at_start { fail top.error("", :changed) }
  found
}

fn read_fingerprint(entry: WalkEntry) -> Fingerprint {
  // This refuses a link or a pipe that has taken the file's place since the folder was listed.
  file = file_trees.open_entry(entry) else fail file_trees.error_at(entry, :changed)
  file.fail_if_changed(() => {
    var summer = Summer.new()
    file.read_with(piece => summer.add(piece))
    summer.finish()
  })
}

// A name that's added or moved while its folder is being walked could be missed.
fn fail_if_folder_changed(entry: WalkEntry, when_found: unix.Metadata) {
  match FileInfo.stat(:below(entry.folder, entry.name), false) {
    :ok(now) => if now.changed != when_found.changed { fail file_trees.error_at(entry, :changed) }
    :failed(reason) => fail file_trees.error_at(entry, reason)
  }
}
