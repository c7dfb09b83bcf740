// A file's checksum and size, as POSIX `cksum` computes and prints them.
import crc

pub type ByteCount = Int where it >= 0
pub data Fingerprint { checksum: u32, size: ByteCount }

pub Fingerprint is Shown {
  fn text(self) -> Text { "{@checksum} {@size}" }
}

const posix_crc = crc.HighCrc.of(0x04c1_1db7, 32)

// Works out the fingerprint of bytes that arrive in pieces.
pub type Summer { register: u32 = 0, size: ByteCount = 0 }

pub fn Summer.new() -> Summer { Summer {} }

pub fn Summer.add(edit self, piece: [u8]) {
  @register = posix_crc.update_raw(@register, piece)
  @size += piece.size
}

pub fn Summer.finish(self) -> Fingerprint {
  // POSIX appends the size, low byte first, in as few bytes as will hold it.
  var register = @register, rest: Int = @size
  while rest > 0 {
    register = posix_crc.update_raw(register, [u8(rest % 256)])
    rest /= 256
  }

  Fingerprint { checksum: ~register, size: @size }
}
