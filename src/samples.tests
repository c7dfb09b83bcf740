// Helpers that the tests of several modules share.
import ./chains { Chain }
import ./documents
import ./fingerprints { Fingerprint }
import ./surveys { Entries, Entry }

// The file that a document lists as "N N".
pub fn file(n: u32) -> Fingerprint { Fingerprint { checksum: n, size: n } }

// Each amendment is its text after the word "amendment".
pub fn chain_of(manifest: Str, amendments: [Text]) -> Chain {
  chains.build(
    documents.parse_manifest(manifest),
    amendments.map(text => documents.parse_amendment("amendment {text}")),
  )
}

// The same for amendments 1, 2 and so on, whose changes are parted by " / " in `amendments`.
pub fn chain_after(manifest: Str, amendments: Str) -> Chain {
  var texts = List<Text>()
  for changes in amendments.split_text(" / ") { texts.push("{texts.size + 1}\n{changes}") }
  chain_of(manifest, texts)
}

// A folder of regular files, written as a manifest.
pub fn entries_listed(listing: Str) -> Entries {
  Map.of_pairs(chain_of(listing, []).latest.map((path, found) => (copy path, Entry.file(found))))
}

// A drawn list that's short enough for a slow test.
pub type Few<T, least, most> = List<T> where least <= it.size <= most

// Part of a drawn name. Random bytes would seldom make the ones that mean something in a document.
pub type Piece =
  | letter
  | space
  | tab
  | carriage_return
  | line_feed
  | quote
  | backslash
  | hex_escape
  | hash
  | dot
  | dash
  | arrow
  | slash
  | accent
  | byte_order_mark
  | escape_code_point
  | byte(u8)

pub fn bytes_of(pieces: [Piece]) -> List<u8> {
  var bytes = List<u8>()
  for piece in pieces {
    match piece {
      :letter => bytes.extend("a")
      :space => bytes.extend(" ")
      :tab => bytes.extend("\t")
      :carriage_return => bytes.extend("\r")
      :line_feed => bytes.extend("\n")
      :quote => bytes.extend(`"`)
      :backslash => bytes.extend(`\`)
      :hex_escape => bytes.extend(`\x41`)
      :hash => bytes.extend("#")
      :dot => bytes.extend(".")
      :dash => bytes.extend("-")
      :arrow => bytes.extend(" -> ")
      :slash => bytes.extend("/")
      :accent => bytes.extend("é")
      :byte_order_mark => bytes.extend("\u{feff}")
      :escape_code_point => bytes.extend("\u{10fee9}")  // as stands for the byte 0xe9 in a path
      :byte(byte) => bytes.push(byte)
    }
  }

  bytes
}

// A relative path that a document may name.
pub fn path_of(pieces: [Piece]) -> List<u8> {
  bytes = bytes_of(pieces).filter(byte => byte != 0)
  bytes.split('/')
    .map(name => if name.trim_chars(".").is_empty() { concat([name, "..."]) } else { copy name })
    .join(['/'])
}
