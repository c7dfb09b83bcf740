// Works out the documents that `freeze` and `draft` print, or why they can't.
import ./steps { Contents }
import ./surveys { Entry, Survey }

pub type Refusal = not_files(List<(Text, Entry)>)

// The files of the folder's manifest.
pub fn freeze(entries: Survey) -> Contents fails Refusal {
  var files = Contents(), others = List<(Text, Entry)>()
  for path, entry in entries {
    if entry is :file(file) { files[path] = file } else { others.push((path, entry)) }
  }

  if not others.is_empty() {
    fail Refusal.not_files(others.sorted_by(other => other.0[..]))
  }

  files
}
