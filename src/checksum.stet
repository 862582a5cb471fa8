// Guards a snapshot against damage. Its body follows a mark and the body's CRC-32.

import crc

must only panic explicitly

const mark: [u8; 4] = ['S', 'L', 'D', '1']
pub const header_size = 8

// Earlier versions saved just the body, which always starts like this. No single damaged byte can
// turn the mark into it.
const bare_start: [u8; 5] = [0x82, 0x26, 0xa5, 0x42, 0xf4]

pub spec fn is_intact(saved: [u8]) -> Bool {
  saved.size >= header_size
    and saved[..mark.size] == mark
    and saved.be32(mark.size) == crc.crc32_of(0, saved[header_size..])
}

// These bytes are the intact ones, but for another byte at one place.
pub spec fn is_altered(saved: [u8], intact: [u8], at: Int, byte: u8) -> Bool {
  0 <= at < intact.size and byte != intact[at] and saved == intact.with_item_at(at, byte)
}

pub fn wrap(body: [u8]) -> List<u8> {
  claim is_intact(result) and result[header_size..] == body

  var saved = List<u8>()
  saved.extend(mark)
  saved.put_be32(crc.crc32(0, body))
  saved.extend(body)
  saved
}

// Returns none if the bytes are damaged. A bare body has no checksum, so it's returned as it is.
pub fn unwrap(saved: [u8]) -> [u8]? {
  claim if is_intact(saved) { result == saved[header_size..] }
  claim every intact: List<u8>, at: Int, byte: u8 {
    if is_intact(intact) and is_altered(saved, intact, at, byte) { result is none }
  } by {
    damage_shows(saved, intact, at, byte)
  }

  if saved.starts_with(bare_start) { return saved }
  if not saved.starts_with(mark) { return none }
  stated = try saved.be32(mark.size)
  body = saved[header_size..]
  if crc.crc32(0, body) == stated { body } else { none }
}

proof fn damage_shows(saved: [u8], intact: [u8], at: Int, byte: u8) {
  require is_intact(intact), is_altered(saved, intact, at, byte)
  claim not is_intact(saved)

  // A change to the header leaves the body's CRC as it was, so only the body needs a lemma.
  if at >= header_size {
    crc.crc32_shows_change(0, intact[header_size..], at - header_size, byte)
  }
}
