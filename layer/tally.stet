// Tells a torn write from a whole one. Programming only clears bits, so data that was cut short has
// fewer zeros than it should. A CRC alone won't do: some ordinary data, such as a number followed
// by its own CRC, has the same one as erased bytes.

must not panic

// Enough for every bit of the largest block.
pub type ZeroCount = Int where 0 <= it < 1 << 35

const modulus = 32_749
pub type Remainder = Int where 0 <= it < modulus

// How many bits of a copy's data are zero. Version 1 of the format kept only a remainder, which
// some tears leave the same, and its earliest copies have nothing.
pub type Tally = full(ZeroCount) | short(Remainder) | missing

pub spec fn zero_count(data: [u8]) -> Int { data.sum(byte => (~byte).count_ones()) }

pub fn of(data: [u8]) -> Tally {
  require data.size <= u32.max_value()

  :full(count_zeros(data))
}

pub fn Tally.matches(self, data: [u8]) -> Bool {
  match self {
    :full(zeros) => zeros == count_zeros(data)
    :short(remainder) => remainder == count_zeros(data) % modulus
    :missing => true
  }
}

pub simd fn count_zeros(data: [u8]) -> Int {
  claim result == zero_count(data) and 0 <= result <= 8 * data.size

  var zeros = 0
  for byte in data { zeros += (~byte).count_ones() }
  zeros
}

// Whether some of the bits that were to be programmed are erased, as a power cut can leave them.
pub spec fn is_torn_from(found: [u8], written: [u8]) -> Bool {
  found.size == written.size
    and found != written
    and every at, byte in written { (found[at] & byte) == byte }
}

pub proof fn a_tear_loses_zeros(found: [u8], written: [u8]) {
  require found.size == written.size, every at, byte in written { (found[at] & byte) == byte }
  claim 0 <= zero_count(found) <= zero_count(written) <= 8 * written.size
  claim found == written or zero_count(found) < zero_count(written)

  if written.size > 0 {
    last = written.size - 1
    a_tear_loses_zeros(found[..last], written[..last])
    a_torn_byte_loses_zeros(found[last], written[last])
  }
}

proof fn a_torn_byte_loses_zeros(found: u8, written: u8) {
  require (found & written) == written
  claim (~written).count_ones() <= 8
  claim found == written or (~found).count_ones() < (~written).count_ones()
}
