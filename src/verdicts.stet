// Decides whether the folder passes, once the files that aren't evidence have been set aside.
import ./chains { Chain, is_withdrawn }
import ./matching { holds }
import ./set_aside { SetAside, is_ignored, is_left_out, is_set_aside }
import ./steps { expected }
import ./surveys { Entries, Survey }

// `evidence` is all that the folder holds, apart from what's set aside.
pub type Verdict {
  pub readonly evidence: Entries,
  pub readonly aside: SetAside,
  pub readonly passes: Bool,
}

pub spec fn should_pass(chain: Chain, survey: Survey, ignore: [Text]) -> Bool {
  chain.broken is none and chain.revisions.size > 0 and every path: Text {
    is_set_aside(chain, survey, ignore, path)
      or holds(survey.entries, path, expected(chain.revisions, path))
  }
}

pub fn decide(chain: Chain, take survey: Survey, ignore: [Text]) -> Verdict {
  claim result.passes == should_pass(chain, old survey, ignore)
  claim every path: Text {
    result.aside.left_out.has(path) == is_left_out(chain, old survey, path)
  }

  claim every path: Text {
    result.aside.ignored.has(path) == is_ignored(chain, old survey, ignore, path)
  }

  claim every path: Text {
    result.evidence.get(path)
      == if is_set_aside(chain, old survey, ignore, path) {
        none
      } else {
        (old survey).entries.get(path)
      }
  }

  // Whichever files are documents, and whichever names are ignored, no link or pipe passes, and no
  // required file is lacking or altered.
  claim if result.passes {
    (every _, found in (old survey).entries { found is :file(_) })
      and every path, file in chain.latest { (old survey).entries.get(path) == :file(file) }
  }

  // Nor does anything remain of a file that was withdrawn or moved away, and not put back.
  claim if result.passes {
    every revision in chain.revisions {
      every path, _ in revision { chain.latest.has(path) or not (old survey).entries.has(path) }
    }
  }

  // Under any other name, a withdrawn file passes only if it's empty, a document or required there.
  claim if result.passes {
    every path, found in (old survey).entries {
      if found is :file(file) and is_withdrawn(chain.revisions, file) {
        file.size == 0 or (old survey).documents.has(path) or chain.latest.get(path) == file
      }
    }
  }

  aside = set_aside.for_chain(chain, survey, ignore)
  paths = aside.paths()
  var evidence = take survey.entries
  for done, path in paths {
    invariant every other: Text {
      evidence.get(other)
        == if paths[..done].has(other) { none } else { (old survey).entries.get(other) }
    }

    _ = evidence.swap_remove(path)
  }

  prove every path: Text {
    aside.left_out.has(path) == is_left_out(chain, old survey, path)
  }

  passes = matching.passes(chain, evidence)
  Verdict { evidence, aside, passes }
}
