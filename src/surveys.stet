// Reads each file in the evidence folder once, without following a link.
import file_details
import file_trees { WalkEntry }
import io
import system
import unix { Metadata }
import ./fingerprints { Fingerprint, Summer }

// Only a regular file has a fingerprint, so nothing else can be taken for a required file.
pub type Entry = file(Fingerprint) | link | special

// All that's in the folder, by path, apart from the folders themselves.
pub type Entries = Map<Text, Entry>

// What one walk of the folder showed. `documents` has the paths of the entries that are the
// command's documents. That counts the one that it's about to print, whose paths are in `output`
// too.
pub data Survey { entries: Entries, documents: List<Text>, output: List<Text> = [] }

// Each disk numbers its own inodes.
fn identity(metadata: Metadata) -> (Int, Int) { (metadata.device, metadata.inode) }

// What shows that a file or folder is still as it was. Unlike the time of modification, the time of
// change can't be set back.
data Stamp { device: Int, inode: Int, size: Int, changed: system.FileTime }

fn stamp(metadata: Metadata) -> Stamp {
  Stamp {
    device: metadata.device,
    inode: metadata.inode,
    size: metadata.size,
    changed: metadata.changed,
  }
}

// Fails unless it could read everything, since what it missed might be a withdrawn file.
pub fn survey(folder: Path, documents: [Metadata] = [], output: Metadata? = none) -> Survey
    fails io.Error {
  top = io.Folder.open_to_read(folder)
  identities = Set.of(documents.map(identity))
  var entries = Entries(), document_paths = List<Text>(), output_paths = List<Text>()
  var stamps = Map<Text, Stamp>()
  stamps[""] = stamp(file_details.metadata_of(top))
  each_entry(top, (name, metadata, entry) => {
    stamps[name] = stamp(metadata)
    is_output = output.map(identity) == identity(metadata)
    if is_output { output_paths.push(name) }
    if is_output or identities.has(identity(metadata)) { document_paths.push(name) }
    match metadata.kind {
      :folder => {}
      :file => entries[name] = :file(read_fingerprint(entry))
      :link => entries[name] = :link
      :pipe | :socket | :char_device | :block_device | :unknown => entries[name] = :special
    }
  })

  fail_if_changed(top, stamps)
  Survey { entries, documents: document_paths, output: output_paths }
}

// A walk isn't a snapshot. It would miss a file that's moved to a folder that it has already left.
fn fail_if_changed(top: io.Folder, stamps: Map<Text, Stamp>) {
  var seen = 1  // the top folder
  each_entry(top, (name, metadata, entry) => {
    if stamps.get(name) != stamp(metadata) { fail file_trees.error_at(entry, :changed) }
    seen += 1
  })

  if seen != stamps.size or stamps[""] != stamp(file_details.metadata_of(top)) {
    fail top.error("", :changed)
  }
}

// Visits everything below `top`, and fails at the first thing that can't be examined.
fn each_entry(top: io.Folder, visit: fn(Str, Metadata, WalkEntry) fails io.Error) {
  file_trees.walk_in(top, entry => {
    name = system.decode_file_name(entry.relative_path)
    match entry.event {
      :found(_) => {
        metadata = file_trees.metadata_of(entry) else fail file_trees.error_at(entry, :changed)
        visit(name, metadata, entry)
      }
      :leaving(_) => {}
      :failed(reason) => fail file_trees.error_at(entry, reason)
    }

    :enter
  }) catch e {
    fail top.error(e.path, e.reason)
  }  // A walk's paths leave out the folder's name.
}

fn read_fingerprint(entry: WalkEntry) -> Fingerprint {
  // This refuses a link that has taken the file's place since it was examined.
  file = file_trees.open_entry(entry) else fail file_trees.error_at(entry, :changed)
  if file.stat().kind is not :file { fail file_trees.error_at(entry, :changed) }
  var summer = Summer.new()
  file.read_with(piece => summer.add(piece))
  summer.finish()
}
