// An attic as bytes, which are the same in a file, on the shelf and for coming back. They're a line
// that says what they are, a checksum, and then the attic in Stet's binary format.
import bytes
import crc
import ../world { Kept, World }

pub const first_line = "Paper of Many Colors attic\n"

pub fn pack(attic: Kept) -> List<u8> { sealed(bytes.encode(attic)) }

pub fn unpack(packed: [u8]) -> World? {
  (try bytes.try_decode<Kept>(try unsealed(packed))).opened()
}

// Damage can leave an attic that keeps every rule, but isn't the one that was kept.
fn sealed(body: [u8]) -> List<u8> {
  claim unsealed(result) == body

  var packed = List<u8>()
  packed.extend(first_line)
  packed.put_le32(crc.crc32(0, body))
  packed.extend(body)
  packed
}

fn unsealed(packed: [u8]) -> [u8]? {
  rest = try packed.strip_prefix(first_line)
  checksum = try rest.le32(0)
  if crc.crc32(0, rest[4..]) == checksum { rest[4..] } else { none }
}
