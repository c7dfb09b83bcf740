// Decides which of the folder's files are left out as documents or ignored, and whether the rest
// pass.
import ./chains { Chain, is_ever_listed, is_withdrawn }
import ./fingerprints { Fingerprint }
import ./matching { holds }
import ./names
import ./steps { expected }
import ./surveys { Entries, Entry, Survey }

// `evidence` is all that the folder holds, apart from what's left out or ignored.
pub type Verdict {
  pub readonly evidence: Entries,
  pub readonly left_out: List<Text>,
  pub readonly ignored: List<Text>,
  pub readonly passes: Bool,
}

// The documents may be kept in the folder, where the last of them could never be listed.
pub spec fn is_excused(chain: Chain, survey: Survey, path: Str) -> Bool {
  survey.documents.has(path)
    and survey.entries.get(path) is some(:file(_))
    and not is_ever_listed(chain.revisions, path)
}

// `ignore` has the names that were given to --ignore. A path that a revision lists is never
// ignored, or a withdrawn or altered file could pass. Nor are a withdrawn file's contents, unless
// it's empty, since all empty files look the same.
pub spec fn is_ignored(chain: Chain, survey: Survey, ignore: [Text], path: Str) -> Bool {
  ignore.has(names.file_name(path))
    and survey.entries.get(path) is some(:file(file))
    and not survey.documents.has(path)
    and not is_ever_listed(chain.revisions, path)
    and (file.size == 0 or not is_withdrawn(chain.revisions, file))
}

pub spec fn should_pass(chain: Chain, survey: Survey, ignore: [Text]) -> Bool {
  chain.broken is none and chain.revisions.size > 0 and every path: Text {
    is_excused(chain, survey, path)
      or is_ignored(chain, survey, ignore, path)
      or holds(survey.entries, path, expected(chain.revisions, path))
  }
}

pub fn excused_paths(chain: Chain, survey: Survey) -> List<Text> {
  claim every path: Text { result.has(path) == is_excused(chain, survey, path) }

  survey.documents.filter(
    path => survey.entries.get(path) is some(:file(_)) and not chain.ever_lists(path)
  )
}

pub fn ignored_paths(chain: Chain, survey: Survey, ignore: [Text]) -> List<Text> {
  claim every path: Text { result.has(path) == is_ignored(chain, survey, ignore, path) }

  if ignore.is_empty() { return [] }
  listed = chain.listed_paths()
  documents = Set.of(survey.documents)
  withdrawn = chain.withdrawn_files()
  files_named(survey.entries, ignore).filter(path => {
    not documents.has(path)
      and not listed.has(path)
      and not is_one_of(survey.entries[path], withdrawn)
  })
}

// Whether its contents show `entry` to be one of `files`, as those of an empty file can't.
pub fn is_one_of(entry: Entry, files: Set<Fingerprint>) -> Bool {
  entry is :file(file) and file.size > 0 and files.has(file)
}

// The paths of the regular files that have one of these names.
pub fn files_named(entries: Entries, wanted: [Text]) -> List<Text> {
  claim every path: Text {
    result.has(path) == (entries.get(path) is some(:file(_)) and wanted.has(names.file_name(path)))
  }

  var paths = List<Text>()
  for path, entry in entries {
    if entry is :file(_) and wanted.has(names.file_name(path)) { paths.push(path) }
  }

  paths
}

pub fn decide(chain: Chain, take survey: Survey, ignore: [Text]) -> Verdict {
  claim result.passes == should_pass(chain, old survey, ignore)
  claim every path: Text {
    result.left_out.has(path) == is_excused(chain, old survey, path)
  }

  claim every path: Text {
    result.ignored.has(path) == is_ignored(chain, old survey, ignore, path)
  }

  claim every path: Text {
    result.evidence.get(path)
      == if result.left_out.has(path) or result.ignored.has(path) {
        none
      } else {
        (old survey).entries.get(path)
      }
  }

  // Whichever files are documents, and whichever names are ignored, no link or pipe passes, and no
  // required file is lacking or altered.
  claim if result.passes {
    (every _, found in (old survey).entries { found is :file(_) })
      and every path, file in chain.latest { (old survey).entries.get(path) == :file(file) }
  }

  // Nor does anything remain of a file that was withdrawn or moved away, and not put back.
  claim if result.passes {
    every revision in chain.revisions {
      every path, _ in revision { chain.latest.has(path) or not (old survey).entries.has(path) }
    }
  }

  // Under any other name, a withdrawn file passes only if it's empty, a document or required there.
  claim if result.passes {
    every path, found in (old survey).entries {
      if found is :file(file) and is_withdrawn(chain.revisions, file) {
        file.size == 0 or (old survey).documents.has(path) or chain.latest.get(path) == file
      }
    }
  }

  left_out = excused_paths(chain, survey)
  ignored = ignored_paths(chain, survey, ignore)
  set_aside = left_out + ignored
  var evidence = take survey.entries
  for done, path in set_aside {
    invariant every other: Text {
      evidence.get(other)
        == if set_aside[..done].has(other) { none } else { (old survey).entries.get(other) }
    }

    _ = evidence.swap_remove(path)
  }

  prove every path: Text { left_out.has(path) == is_excused(chain, old survey, path) }
  passes = matching.passes(chain, evidence)
  Verdict { evidence, left_out, ignored, passes }
}
