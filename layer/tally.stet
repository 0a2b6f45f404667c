// Tells a torn write from a whole one. Programming only clears bits, so data that was cut short has
// fewer zeros than it should. A CRC alone won't do: some ordinary data, such as a number followed
// by its own CRC, has the same one as erased bytes.

must not panic

// The largest prime that fits in the header's 15 bits. With a prime, a run of equal pages can't add
// up to a multiple unless each of them does.
pub const modulus = 32_749

// How many bits of some data are zero, modulo that.
pub type Tally = Int where 0 <= it < modulus

pub spec fn zero_count(data: [u8]) -> Int { data.sum(byte => (~byte).count_ones()) }

pub simd fn of(data: [u8]) -> Tally {
  claim result == zero_count(data) % modulus

  var zeros = 0
  for byte in data { zeros += (~byte).count_ones() }
  zeros % modulus
}

// Whether some of the bits that were to be programmed are erased, as a power cut can leave them.
pub spec fn is_torn_from(found: [u8], written: [u8]) -> Bool {
  found.size == written.size
    and found != written
    and every at, byte in written { (found[at] & byte) == byte }
}

pub proof fn a_tear_loses_zeros(found: [u8], written: [u8]) {
  require found.size == written.size, every at, byte in written { (found[at] & byte) == byte }
  claim 0 <= zero_count(found) <= zero_count(written) <= 8 * written.size
  claim found == written or zero_count(found) < zero_count(written)

  if written.size > 0 {
    last = written.size - 1
    a_tear_loses_zeros(found[..last], written[..last])
    a_torn_byte_loses_zeros(found[last], written[last])
  }
}

proof fn a_torn_byte_loses_zeros(found: u8, written: u8) {
  require (found & written) == written
  claim (~written).count_ones() <= 8
  claim found == written or (~found).count_ones() < (~written).count_ones()
}
