// Decides which of the folder's files aren't evidence. Such a file is "set aside", in one of two
// ways: it's "left out" as one of the command's documents, or "ignored" for its name.
import ./chains { Chain, is_ever_listed, is_withdrawn }
import ./fingerprints { Fingerprint }
import ./names
import ./surveys { Entries, Entry, Survey }

pub data SetAside { left_out: List<Text>, ignored: List<Text> }

pub fn SetAside.paths(self) -> List<Text> { @left_out + @ignored }

// The documents may be kept in the folder, where the last of them could never be listed.
pub spec fn is_left_out(chain: Chain, survey: Survey, path: Str) -> Bool {
  survey.documents.has(path)
    and survey.entries.get(path) is some(:file(_))
    and not is_ever_listed(chain.revisions, path)
}

// `ignore` has the names that were given to --ignore. A path that a revision lists is never
// ignored, or a withdrawn or altered file could pass. Nor are a withdrawn file's contents, unless
// it's empty, since all empty files look the same.
pub spec fn is_ignored(chain: Chain, survey: Survey, ignore: [Text], path: Str) -> Bool {
  ignore.has(names.file_name(path))
    and survey.entries.get(path) is some(:file(file))
    and not survey.documents.has(path)
    and not is_ever_listed(chain.revisions, path)
    and (file.size == 0 or not is_withdrawn(chain.revisions, file))
}

pub spec fn is_set_aside(chain: Chain, survey: Survey, ignore: [Text], path: Str) -> Bool {
  is_left_out(chain, survey, path) or is_ignored(chain, survey, ignore, path)
}

// For `check` and `draft`.
pub fn for_chain(chain: Chain, survey: Survey, ignore: [Text]) -> SetAside {
  SetAside {
    left_out: left_out_paths(chain, survey),
    ignored: ignored_paths(chain, survey, ignore),
  }
}

// For `freeze`, when no revision has listed or withdrawn anything yet.
pub fn for_new_manifest(survey: Survey, ignore: [Text]) -> SetAside {
  SetAside { left_out: survey.documents, ignored: files_named(survey.entries, ignore) }
}

fn left_out_paths(chain: Chain, survey: Survey) -> List<Text> {
  claim every path: Text { result.has(path) == is_left_out(chain, survey, path) }

  survey.documents.filter(
    path => survey.entries.get(path) is some(:file(_)) and not chain.ever_lists(path)
  )
}

fn ignored_paths(chain: Chain, survey: Survey, ignore: [Text]) -> List<Text> {
  claim every path: Text { result.has(path) == is_ignored(chain, survey, ignore, path) }

  if ignore.is_empty() { return [] }
  listed = chain.listed_paths()
  documents = Set.of(survey.documents)
  withdrawn = chain.withdrawn_files()
  files_named(survey.entries, ignore).filter(path => {
    not documents.has(path)
      and not listed.has(path)
      and not is_nonempty_copy(survey.entries[path], withdrawn)
  })
}

// Whether `entry` has the contents of one of `files`. Empty files all look the same, so one of
// those is never taken for a copy.
pub fn is_nonempty_copy(entry: Entry, files: Set<Fingerprint>) -> Bool {
  entry is :file(file) and file.size > 0 and files.has(file)
}

// The paths of the regular files that have one of these names.
fn files_named(entries: Entries, wanted: [Text]) -> List<Text> {
  claim every path: Text {
    result.has(path) == (entries.get(path) is some(:file(_)) and wanted.has(names.file_name(path)))
  }

  var paths = List<Text>()
  for path, entry in entries {
    if entry is :file(_) and wanted.has(names.file_name(path)) { paths.push(path) }
  }

  paths
}
