// What one session of a run leaves for the next.
import bytes { Bytes }
import codec
import crc
import ./shares { Usual }

// A share that `is_known` stays so, though a session with a longer window would learn for longer.
pub data Remembered { name: Text, last_reading: Moment, usual: Usual, is_known: Bool }

// The panels are in the order of their rows.
pub data Memory { panels: List<Remembered> = [] }

pub Memory is Bytes { is_saved = true }

// A damaged share would get healthy panels flagged, so a checksum comes first.
pub fn Memory.encode(self) -> List<u8> {
  body = bytes.encode(self)
  concat([crc.crc32(0, body).be_bytes(), body])
}

// Returns none if it's damaged.
pub fn Memory.decode(saved: [u8]) -> Memory? {
  checksum = try saved.be32(0)
  if checksum != crc.crc32(0, saved[4..]) { return none }
  bytes.try_decode<Memory>(saved[4..])
}

test "shares that were saved without their elders' counts still open" {
  saved = codec.from_hex(
    "f1a63618815313a204df30ff878a962df0414183945c5cab7ae2e27aaef33fb2260540e21d75adbd4f550540e272e78e072b9c8b40011ef0b32ecb8d6406414283945c5cab7ae2e27aaef33fb2260540e21d75adbd4f550540e2952dab4520b5a440011ef0b32ecb8d6406"
  ) else panic("it's hex")
  expect Memory.decode(saved) is some(earlier)
    and earlier.panels is [a, b]
    and a.name == "A"
    and a.is_known
    and b.usual.counts > a.usual.counts
    and b.usual.elder_counts == 0.0
}

test "it reads back, unless a byte is changed or it's cut short" (
  memory: Memory,
  place: u16,
  flips: u8,
) {
  var saved = memory.encode()
  expect Memory.decode(saved) == memory

  at = Int(place) % saved.size
  expect Memory.decode(saved[..at]) is none
  saved[at] ^= flips
  expect (Memory.decode(saved) is none) == (flips != 0)
}
