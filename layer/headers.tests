import codec

const sample_wear = Wear {
  format: Format { version: :numbered(1), block_size: 4096, page_size: 256 },
  erase_count: 7,
  chip_total: 0,
}

const sample_owner = Owner {
  slot: :logical(Address { volume: 2, index: 3 }),
  sequence: 4,
  is_first: true,
  data_size: 9,
  data_checksum: checksum("123456789"),
  data_tally: :missing,
}

// These were worked out separately. Chips in the field depend on them.
test "the bytes on the chip don't change" {
  expect codec.hex(encode_wear(sample_wear))
    == "4c454257010000000010000000010000070000000000000000000000fb4454ec"
  expect codec.hex(encode_wear(Wear { ..sample_wear, chip_total: 300 }))
    == "4c45425701000000001000000001000007000000000000002c0100001b905613"
  counted = Format { ..sample_wear.format, version: :with_block_count(64) }
  expect codec.hex(encode_wear(Wear { ..sample_wear, format: counted, chip_total: 300 }))
    == "4c45425740000000001000000001008007000000000000002c0100008344d5ac"
  expect codec.hex(encode_owner(sample_owner))
    == "4c45424f0100020003000000040000000000000009000000839206e30d0b9902".repeat(2)
  expect codec.hex(encode_owner(Owner { ..sample_owner, data_tally: :short(39) }))
    == "4c45424f5100020003000000040000000000000009000000839206e378f3469a".repeat(2)
  expect codec.hex(encode_owner(Owner { ..sample_owner, data_tally: :full(1_000_000) }))
    == "4c45424f81840200030000000400000000f0008009000000839206e3f5f5f310".repeat(2)
}

test "the bytes of an update's headers don't change" {
  expect codec.hex(
    encode_owner(Owner.new(:staged(Address { volume: 2, index: 3 }), 4, "123456789"))
  ) == "4c45424f4e00020003000000050000000004008009000000839206e30ca26ef4".repeat(2)
  expect codec.hex(encode_owner(Owner.new(:open(0), 0, [])))
    == "4c45424f0100000000000000010000000004008000000000000000005933c931".repeat(2)
  expect codec.hex(encode_owner(Owner.new(:committed((5 << 32) + 6), 6 << 32, [])))
    == "4c45424f01000b000600000001000000060400800000000000000000e9512c2a".repeat(2)
}

// Version 1 fails with `incompatible` for a sound header whose sequence is over 2^62.
test "an older program refuses a copy that has a full tally" (zeros: tally.ZeroCount) {
  pair = encode_owner(Owner { ..sample_owner, data_tally: :full(zeros) })
  expect is_sealed(pair[..header_size], owner_magic) and pair.load_le64(12) > 1 << 62
}

test "headers read back as they were written" (wear: Wear, owner: Owner) {
  expect decode_wear(encode_wear(wear)) == wear
  expect decode_owner(encode_owner(owner)) == owner
}

test "erased or zeroed flash is no header, and nor is the other kind" {
  byte = each(u8(0), u8(0xff))
  expect decode_wear([byte; header_size]) is none and decode_owner([byte; owner_size]) is none
  expect decode_wear(encode_owner(sample_owner)[..header_size]) is none
}

test "a wear header with a bad bit is refused" {
  var header = encode_wear(sample_wear)
  header[each(0..header_size)] ^= u8(1) << each(0..8)
  expect decode_wear(header) is none
}

test "an owner header survives damage to either half, but not to both" {
  at = each(0..owner_size)
  var pair = encode_owner(sample_owner)
  pair[at] ^= 0x10
  expect decode_owner(pair) == sample_owner
  pair[(at + header_size) % owner_size] ^= 0x10
  expect decode_owner(pair) is none
}

test "a header with one bad bit is mended, whatever has become of the other" (owner: Owner) {
  half = each(0, header_size)
  var pair = encode_owner(owner)
  pair[header_size - half..owner_size - half].fill(each(u8(0), flash.erased))
  for bit in 0..8 * header_size {
    var damaged = copy pair
    damaged[half + bit / 8] ^= u8(1) << (bit % 8)
    expect mend_owner(damaged) == owner
  }
}

test "a header with two bad bits isn't taken for another" {
  var pair = encode_owner(sample_owner)
  pair[header_size..].fill(flash.erased)
  later = each(1..8 * header_size)
  for bit in [each(0..later), later] { pair[bit / 8] ^= u8(1) << (bit % 8) }
  expect mend_owner(pair) is none
}

fn capacity(block_size: flash.Dimension, page_size: flash.Dimension) -> Size? {
  Layout.new(Geometry { block_count: 1, block_size, page_size })?.capacity
}

test capacity {
  131072, 2048 => 126976
  4096, 1      => 4000
  97, 1        => 1
  96, 1        => none
  512, 256     => none
}
