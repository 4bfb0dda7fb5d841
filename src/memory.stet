// What one session of a run leaves for the next.
import bytes { Bytes }
import crc
import ./shares { Usual }

// A share that `is_known` stays so, though a session with a longer window would learn for longer.
pub data Remembered { name: Text, last_reading: Moment, usual: Usual, is_known: Bool }

// The panels are in the order of their rows.
pub data Memory { panels: List<Remembered> = [] }

pub Memory is Bytes { is_saved = true }

// A damaged share would get healthy panels flagged, so a checksum comes first.
pub fn Memory.encode(self) -> List<u8> {
  body = bytes.encode(self)
  concat([crc.crc32(0, body).be_bytes(), body])
}

// Returns none if it's damaged.
pub fn Memory.decode(saved: [u8]) -> Memory? {
  checksum = try saved.be32(0)
  if checksum != crc.crc32(0, saved[4..]) { return none }
  bytes.try_decode<Memory>(saved[4..])
}

test "it reads back, unless a byte is changed or it's cut short" (
  memory: Memory,
  place: u16,
  flips: u8,
) {
  var saved = memory.encode()
  expect Memory.decode(saved) == memory

  at = Int(place) % saved.size
  expect Memory.decode(saved[..at]) is none
  saved[at] ^= flips
  expect (Memory.decode(saved) is none) == (flips != 0)
}
