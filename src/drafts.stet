// Works out the documents that `freeze` and `draft` print, or why they can't.
import ./steps { Contents }
import ./surveys { Entry, Survey, Surveyed }

pub type Refusal = not_files(List<(Text, Entry)>)

// The files of the folder's manifest.
pub fn freeze(folder: Surveyed) -> Contents fails Refusal {
  regular_files(folder.entries, Set.of(folder.documents))
}

fn regular_files(entries: Survey, left_out: Set<Text>) -> Contents fails Refusal {
  var files = Contents(), others = List<(Text, Entry)>()
  for path, entry in entries {
    match entry {
      :file(file) => if not left_out.has(path) { files[path] = file }
      :link | :special => others.push((path, entry))
    }
  }

  if not others.is_empty() {
    fail Refusal.not_files(others.sorted_by(other => other.0[..]))
  }

  files
}
