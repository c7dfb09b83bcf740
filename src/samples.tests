// Helpers that the tests of several modules share.
import ./chains { Chain }
import ./documents
import ./fingerprints { Fingerprint }
import ./surveys { Entry, Survey }

// The file that a document lists as "N N".
pub fn file(n: u32) -> Fingerprint { Fingerprint { checksum: n, size: n } }

// Each amendment is its text after the word "amendment".
pub fn chain_of(manifest: Str, amendments: [Str]) -> Chain {
  chains.build(
    documents.parse_manifest(manifest),
    amendments.map(text => documents.parse_amendment("amendment {text}")),
  )
}

// A folder of regular files, written as a manifest.
pub fn folder_of(listing: Str) -> Survey {
  Map.of_pairs(chain_of(listing, []).latest.map((path, found) => (copy path, Entry.file(found))))
}
