fn of_pieces(pieces: [List<u8>]) -> Fingerprint {
  var summer = Summer.new()
  for piece in pieces { summer.add(piece) }
  summer.finish()
}

test "fingerprints are the ones that cksum prints" {
  expect "{of_pieces([])}" == "4294967295 0"
  expect "{of_pieces([copy "123456789".bytes])}" == "930766865 9"
  expect "{of_pieces([List.filled(256, u8(0))])}" == "4215202376 256"
  expect "{of_pieces([List.filled(70_000, u8(0))])}" == "1774371287 70000"
}

test "it doesn't matter where the pieces are cut" (pieces: List<List<u8>>) {
  expect of_pieces(pieces) == of_pieces([pieces.flat_map(piece => piece)])
}
