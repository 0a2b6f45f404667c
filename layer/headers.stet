// The format on the chip. A block has three parts, each of which starts on a page of its own:
//
//     wear header     written as soon as the block has been erased
//     owner header    written when the block is given a copy of a logical block
//     data            written straight after the owner header
//
// Numbers are little-endian, and each header ends with the CRC-32C of the rest of it.
//
// Version 2 needed more fields in the same room. It marks a header by a bit that version 1 never
// sets, and keeps the magic number and the CRC. So an older program finds a sound header that it
// has to refuse, and doesn't take the block for debris, or the chip for unformatted.
//
// Version 3 adds the owner headers that an update writes, and changes no others. It marks them in
// the same way, by a sequence that version 2 refuses.

must not panic

import crc
import ../flash { Geometry }
import ./tally { Remainder, Tally }

pub const header_size = 32

// The owner header is written twice over. With one, a single bad byte would silently lose a block.
pub const owner_size = 2 * header_size

const wear_magic: u32 = 0x5742_454c   // "LEBW"
const owner_magic: u32 = 0x4f42_454c  // "LEBO"
const checksum_offset = header_size - 4

// No chip could be written this often, so a larger count didn't come from this layer. Refusing one
// leaves room to go on counting.
pub const max_count = 1 << 62
pub const max_sequence = 1 << 41

// In version 2, the sequence shares its 64 bits with the mark and the high 20 bits of the tally.
const sequence_limit = 1 << 43
const owner_mark: u64 = 1 << 63
const low_tally_limit = 1 << 15

// This is added to the sequence in an update's headers. It's the lowest that version 2 refuses.
const update_mark = (1 << 42) + 1
const update_sequence_limit = sequence_limit - update_mark

// In version 2, the wear header has the block count in place of the version's number. The mark goes
// beside the page size, which is at most a third of a block.
const wear_mark: u32 = 1 << 31
pub type PageSize = u32 where it < wear_mark

pub type Header = [u8; header_size]

// Where the parts of a block are, and how many bytes of data it holds.
pub data Layout { geometry: Geometry, owner_offset: Size, data_offset: Size, capacity: Size }
  where geometry.page_size < wear_mark

// Returns none if the headers would leave no room for data.
pub fn Layout.new(geometry: Geometry) -> Layout? {
  owner_offset = header_size.round_up(geometry.page_size)
  data_offset = owner_offset + owner_size.round_up(geometry.page_size)
  if data_offset >= geometry.block_size { return none }
  Layout { geometry, owner_offset, data_offset, capacity: geometry.block_size - data_offset }
}

// Version 2 is the one with a block count. Version 1, and any later one, has its number.
pub type Version = with_block_count(u32) | numbered(u32)

// What decides where the rest of a block is found. If we guessed it wrong, the chip would look
// empty, and its data would be erased.
pub data Format { version: Version, block_size: u32, page_size: PageSize }

pub fn Layout.format(self) -> Format {
  Format {
    version: :with_block_count(u32(@geometry.block_count)),
    block_size: u32(@geometry.block_size),
    page_size: u32(@geometry.page_size),
  }
}

pub fn Layout.old_format(self) -> Format { Format { ..@format(), version: :numbered(1) } }

pub data Wear {
  format: Format,
  erase_count: u64,
  // The low bits of the sum of all the counts on the chip, once this one had been written. Headers
  // from before there were totals have 0, which is behind any real sum.
  chip_total: u32,
}

// Names a logical block.
pub data Address { volume: u16, index: u32 }

// The sequence at which an update was begun. Whatever it stages has a higher one.
pub type UpdateId = u64 where it < 1 << 47

// What a copy is of. A staged one keeps its header after the commit, until it's replaced or moved.
// The last two are an update's records, which have no data, and are gone once it has ended.
pub type Slot = logical(Address) | staged(Address) | open(UpdateId) | committed(UpdateId)

pub fn Slot.is_record(self) -> Bool { self is :open(_) | :committed(_) }

// Returns none for a record.
pub fn Slot.address(self) -> Address? {
  match self {
    :logical(address) | :staged(address) => address
    :open(_) | :committed(_) => none
  }
}

// Describes one copy.
pub data Owner {
  slot: Slot,
  // Goes up with each copy that's written, anywhere on the chip.
  sequence: u64,
  // Whether the logical block had no other copy when this one was written. Only version 1 did that.
  is_first: Bool,
  data_size: u32,
  data_checksum: u32,
  data_tally: Tally,
} where can_encode(slot, sequence, is_first, data_tally)

fn can_encode(slot: Slot, sequence: u64, is_first: Bool, data_tally: Tally) -> Bool {
  if slot is not :logical(_) {
    return data_tally is :full(_) and sequence < update_sequence_limit and not is_first
  }

  sequence < (if data_tally is :full(_) { u64(update_mark) } else { owner_mark })
}

pub fn checksum(bytes: [u8]) -> u32 { crc.crc32c(0, bytes) }

pub fn Owner.new(slot: Slot, sequence: u64, data: [u8]) -> Owner {
  require sequence < update_sequence_limit, data.size <= u32.max_value()

  Owner {
    slot,
    sequence,
    is_first: false,
    data_size: u32(data.size),
    data_checksum: checksum(data),
    data_tally: tally.of(data),
  }
}

// A copy with no data is there only to say that others don't count. It's either an update's record,
// or a copy that empties its block.
pub fn Owner.overrules_others(self) -> Bool { @data_size == 0 }

// Whether the copy says that its logical block is empty, or will be once it's committed.
pub fn Owner.empties_block(self) -> Bool { @overrules_others() and not @slot.is_record() }

// Whether it says that the block is empty now, and so needn't outlast the older copies.
pub fn Owner.is_discard(self) -> Bool { @empties_block() and @slot is :logical(_) }

// Whether this layer could have written the header on such a chip.
pub fn Owner.fits(self, layout: Layout) -> Bool {
  @sequence <= max_sequence and @data_size <= layout.capacity
}

// Whether these could be the copy's bytes, as far as its header can tell.
pub fn Owner.matches(self, data: [u8]) -> Bool {
  data.size == @data_size and checksum(data) == @data_checksum and @data_tally.matches(data)
}

pub spec fn Owner.describes(self, data: [u8]) -> Bool {
  data.size == @data_size
    and checksum(data) == @data_checksum
    and @data_tally is :full(zeros)
    and zeros == tally.zero_count(data)
}

pub fn encode_wear(wear: Wear) -> Header {
  claim decode_wear(result) == wear

  (number, mark) = match wear.format.version {
    :with_block_count(count) => (count, wear_mark)
    :numbered(version) => (version, u32(0))
  }

  var header = [u8(0); header_size]
  header.store_le32(0, wear_magic)
  header.store_le32(4, number)
  header.store_le32(8, wear.format.block_size)
  header.store_le32(12, mark + wear.format.page_size)
  header.store_le64(16, wear.erase_count)
  header.store_le32(24, wear.chip_total)
  seal(edit header)
  header
}

pub fn decode_wear(header: [u8]) -> Wear? {
  require header.size == header_size

  if not is_sealed(header, wear_magic) { return none }
  number = header.load_le32(4)
  packed = header.load_le32(12)
  format = Format {
    version: if packed >= wear_mark { :with_block_count(number) } else { :numbered(number) },
    block_size: header.load_le32(8),
    page_size: packed % wear_mark,
  }

  Wear { format, erase_count: header.load_le64(16), chip_total: header.load_le32(24) }
}

pub fn encode_owner(owner: Owner) -> [u8; owner_size] {
  claim decode_owner(result) == owner

  // Version 2 refuses a sequence of over 2^42, which an update's headers have, and no others do.
  claim if owner.data_tally is :full(_) {
    (result.load_le64(12) % (1 << 43) > 1 << 42) == (owner.slot is not :logical(_))
  }

  (tally_code, above_sequence) = match owner.data_tally {
    :full(zeros) => {
      (zeros % low_tally_limit, owner_mark + u64(zeros / low_tally_limit * sequence_limit))
    }
    :short(remainder) => (remainder + 1, u64(0))
    :missing => (0, u64(0))
  }

  // An update has no first copies, so that flag tells its records from its staged blocks.
  (address, flag) = match owner.slot {
    :logical(named) => (named, owner.is_first)
    :staged(named) => (named, false)
    :open(id) => (encode_record(id, is_committed: false), true)
    :committed(id) => (encode_record(id, is_committed: true), true)
  }

  sequence = if owner.slot is :logical(_) { owner.sequence } else { update_mark + owner.sequence }
  var header = [u8(0); header_size]
  header.store_le32(0, owner_magic)
  header.store_le16(4, u16(2 * tally_code + Int(flag)))
  header.store_le16(6, address.volume)
  header.store_le32(8, address.index)
  header.store_le64(12, above_sequence + sequence)
  header.store_le32(20, owner.data_size)
  header.store_le32(24, owner.data_checksum)
  seal(edit header)

  var pair = [u8(0); owner_size]
  pair[..header_size].copy_from(header)
  pair[header_size..].copy_from(header)
  pair
}

pub fn decode_owner(pair: [u8]) -> Owner? {
  require pair.size == owner_size

  decode_one_owner(pair[..header_size]) else decode_one_owner(pair[header_size..])
}

// Decodes a header that's one bit from sound, for a pair that has none better. The CRC keeps sound
// headers at least six bits apart, so it can't be one bit from another.
pub fn mend_owner(pair: [u8]) -> Owner? {
  require pair.size == owner_size

  mend_one_owner(pair[..header_size]) else mend_one_owner(pair[header_size..])
}

fn mend_one_owner(header: [u8]) -> Owner? {
  require header.size == header_size

  var guess = [u8(0); header_size]
  for bit in 0..8 * header_size {
    guess.copy_from(header)
    guess[bit / 8] ^= u8(1) << (bit % 8)
    if decode_one_owner(guess) is some(owner) { return owner }
  }

  none
}

fn decode_one_owner(header: [u8]) -> Owner? {
  require header.size == header_size

  if not is_sealed(header, owner_magic) { return none }
  packed = Int(header.load_le16(4))
  (sequence, data_tally) = decode_sequence_and_tally(header.load_le64(12), packed / 2)
  address = Address { volume: header.load_le16(6), index: header.load_le32(8) }
  flag = packed % 2 == 1
  is_update = data_tally is :full(_) and sequence >= update_mark
  Owner {
    slot: if not is_update {
      :logical(address)
    } else if flag {
      decode_record(address)
    } else {
      :staged(address)
    },
    sequence: if is_update { sequence - update_mark } else { sequence },
    is_first: flag and not is_update,
    data_size: header.load_le32(20),
    data_checksum: header.load_le32(24),
    data_tally,
  }
}

// A record names no block, so it goes where the address would. There it's written twice over.
fn encode_record(id: UpdateId, is_committed: Bool) -> Address {
  Address { volume: u16(2 * (id / (1 << 32)) + u64(is_committed)), index: u32(id % (1 << 32)) }
}

fn decode_record(address: Address) -> Slot {
  id = u64(address.volume / 2) * (1 << 32) + address.index
  if address.volume % 2 == 1 { :committed(id) } else { :open(id) }
}

fn decode_sequence_and_tally(word: u64, tally_code: Int) -> (u64, Tally) {
  require 0 <= tally_code < low_tally_limit

  if word >= owner_mark {
    high = Int((word - owner_mark) / sequence_limit)
    return (word % sequence_limit, :full(high * low_tally_limit + tally_code))
  }

  (word, if Remainder.of(tally_code - 1) is some(remainder) { :short(remainder) } else { :missing })
}

fn seal(edit header: Header) {
  sum = checksum(header[..checksum_offset])
  header.store_le32(checksum_offset, sum)
}

fn is_sealed(header: [u8], magic: u32) -> Bool {
  require header.size == header_size

  header.load_le32(0) == magic
    and header.load_le32(checksum_offset) == checksum(header[..checksum_offset])
}
