import crc
import ../flash { Flash, Geometry, NoResponse }
import ../leb { Device, Volume }
import ../simulated { Chip, Tear }
import ./contents { fill, home, is_filled, sample }
import ./fixtures {
  all_headers_size, data_offset, erase_count_offset, events, firmware, formatted, header_size,
  last_offset, reattach, set_count, small, tears, writes_so_far,
}
import ./traffic_light as light

with Flash = Chip.new(small)

const nand = Geometry { block_count: 8, block_size: 128 << 10, page_size: 2048 }

// Replaces the first block of events while the power fails. Returns whether that finished first.
fn interrupt(edit device: Device, data: [u8], after: Size, tear: Tear) -> Bool {
  Flash.cut_power(after, tear)
  is_done = {
    device.replace(events, 0, data)
    true
  } catch NoResponse(_) {
    false
  }

  Flash.restore_power()
  is_done
}

// Does that, and attaches again. Checks that the block is then wholly old or wholly new, and
// returns which.
fn cut_and_reattach(edit device: Device, data: [u8], after: Size, tear: Tear) -> List<u8> {
  before = device.read(events, 0)
  is_done = interrupt(edit device, data, after, tear)
  device = reattach()
  found = device.read(events, 0)
  expect found == data or (found == before and not is_done)
  found
}

// A first write takes six operations.
test "two power cuts in a row, at any two points, leave a whole block" {
  var device = formatted()
  fill(edit device, firmware)
  if each(false, true) { fill(edit device, events) }
  _ = cut_and_reattach(edit device, sample(7, 50), each(0..7), each(tears))
  kept = cut_and_reattach(edit device, sample(8, 50), each(0..7), each(tears))

  // A torn copy mustn't be taken for a whole one once it's no longer the newest.
  for _ in 0..2 { fill(edit device, firmware) }
  device = reattach()
  expect device.read(events, 0) == kept and is_filled(device, firmware)
}

// Eight erased bytes are such a record too, so a tear between records leaves the block's CRC as is.
fn counters(count: Size, from: Size = 0) -> List<u8> {
  var records = List<u8>()
  for counter in from..from + count {
    bytes = u32(counter).le_bytes()
    records.extend(bytes)
    records.put_le32(crc.crc32c(0, bytes))
  }

  records
}

test "a cut leaves whole a log of counters that each carry their own CRC-32C" {
  var device = formatted()
  if each(false, true) { fill(edit device, events) }
  _ = cut_and_reattach(edit device, counters(8), each(0..4), each(tears))
}

test "a NAND block of counters with their own CRCs is left whole, at whichever page it's cut" {
  volume = Volume { id: 1, block_count: 1 }
  var chip = Chip.new(Geometry { block_count: 2, block_size: 128 << 10, page_size: 2048 })
  var device = with Flash = edit chip {
    leb.format()
    leb.attach([volume], wear_threshold: 0)
  }

  with Flash = edit chip { device.replace(volume, 0, "old") }
  chip.cut_power(1, :only(0, 2048 * each(0..62)))
  with Flash = edit chip {
    expect device.replace(volume, 0, counters(62 * 256)) fails NoResponse {}
  }

  chip.restore_power()
  with Flash = edit chip {
    expect leb.attach([volume], wear_threshold: 0).read(volume, 0) == "old".bytes
  }
}

// The pages that this loses have a multiple of 32,749 zero bits.
test "a tear that would get past the tally of version 1 leaves the old block"
    with Flash = Chip.new(nand) {
  var device = formatted()
  device.replace(events, 0, "old")
  data = counters(62 * 256, from: 1066)
  expect cut_and_reattach(edit device, data, 1, :only(0, 43 * 2048)) == "old".bytes
}

// Returns bytes that have the same CRC-32C as erased ones. Each shift adds in its polynomial.
fn forged(size: Size, shifts: [u32]) -> List<u8> {
  var bytes = List.filled(size, flash.erased)
  for shift in shifts {
    start = Int(shift) % (8 * size - 32)
    for bit in 0..33 {
      if (0x1_05ec_76f1 >> bit) % 2 == 1 {
        bytes[(start + bit) / 8] ^= u8(1) << ((start + bit) % 8)
      }
    }
  }

  expect crc.crc32c(0, bytes) == crc.crc32c(0, List.filled(size, flash.erased))
  bytes
}

type Offset = Int where 0 <= it <= 24
type Length = Int where 5 <= it <= 40

test "data whose tear its CRC can't show is left whole by a cut replacement" (
  from: Offset,
  size: Length,
  shifts: List<u32>,
) {
  data = sample(7, from) + forged(size, shifts)
  var device = formatted()
  is_first = each(false, true)
  if not is_first { fill(edit device, events) }
  _ = cut_and_reattach(edit device, data, 1 + Int(is_first), :only(0, from))
}

// The log's write takes operations 0 to 3, and the move's header is the next.
test "data whose tear its CRC can't show is left whole by a cut move" (shifts: List<u32>) {
  data = forged(64, shifts)
  var device = formatted(2)
  for index in 0..4 { device.replace(firmware, index, data) }
  for round in 0..4 { device.replace(events, 0, sample(round)) }
  Flash.cut_power(5, :nothing)
  expect device.replace(events, 0, sample(9)) fails NoResponse {}
  Flash.restore_power()
  device = reattach()
  for index in 0..4 { expect device.read(firmware, index) == data }
}

test "an interrupted discard leaves the whole block or nothing, and it never comes back" {
  var device = formatted()
  fill(edit device, events)
  _ = cut_and_reattach(edit device, [], each(0..6), each(tears))
  expected = device.read(events, 0)

  // The next change may be interrupted too.
  Flash.cut_power(each(0..6), each(tears))
  device.replace(firmware, 0, sample(0)) catch NoResponse(_) {}
  Flash.restore_power()
  device = reattach()
  expect device.read(events, 0) == expected
  fill(edit device, firmware)
  expect reattach().read(events, 0) == expected
}

test "the new block counts from the moment that its last page is programmed" {
  var device = formatted()
  fill(edit device, events)
  after = each(0..6)
  found = cut_and_reattach(edit device, sample(7, 50), after, :nothing)
  expect found == if after < 3 { sample(0) } else { sample(7, 50) }
}

test "after an interruption, the device has to be attached again" {
  var device = formatted()
  Flash.cut_power(1, :everything)
  expect device.replace(events, 0, sample(0)) fails NoResponse {}
  Flash.restore_power()
  expect device.read(events, 0) fails :interrupted
  expect device.replace(events, 1, sample(1)) fails :interrupted
  expect device.recover() fails :interrupted
}

test "a read that gets no response leaves nothing in the list, and can be tried again" {
  var device = formatted(), data = List<u8>()
  fill(edit device, events)
  Flash.cut_power(0, :nothing)
  expect Flash.erase(7) fails NoResponse {}
  expect device.read_into(events, 0, edit data) fails NoResponse {}
  expect data.is_empty()
  Flash.restore_power()
  expect is_filled(device, events)
}

test "a count that's lost to a power cut is worked out, and the erase is counted" {
  var device = formatted()
  fill(edit device, firmware)
  set_count(7, 50)
  device = reattach()
  for round in 0..41 { device.replace(events, 0, sample(round)) }
  block = home(device, events, 0)
  counts = copy device.erase_counts()
  _ = cut_and_reattach(edit device, sample(7, 50), 3, each(Tear.everything, Tear.scattered(1)))

  // Attaching has erased it again, and written the count down.
  expect device.erase_counts() == List.filled_by(8, at => counts[at] + 2 * Int(at == block))
  expect reattach().erase_counts() == device.erase_counts()

  // The next change gives the work to another block.
  device.replace(events, 0, sample(1))
  expect reattach().erase_counts()[block] == counts[block] + 2 and home(device, events, 0) != block
}

test "a lost count is worked out beside a damaged one, whose block is taken to be the most worn" {
  var device = formatted()
  fill(edit device, firmware)
  set_count(7, 50)
  Flash.flip_bits(0, erase_count_offset, 1)
  device = reattach()
  for round in 0..41 { device.replace(events, 0, sample(round)) }
  block = home(device, events, 0)
  had = device.erase_counts()[block]
  _ = cut_and_reattach(edit device, sample(7, 50), 3, :everything)
  expect device.erase_counts()[block] == had + 2 and device.erase_counts()[0] == 51
}

test "a worn block isn't given the count of the firmware's" with Flash = Chip.new(light.geometry) {
  var device = light.installed(threshold: 1000)
  for number in 0..2400 { light.save(edit device, number) }
  block = home(device, light.events, 0)
  had = device.erase_counts()[block]
  Flash.cut_power_at_erase(block, :everything)
  expect light.save(edit device, 2400) fails NoResponse {}
  Flash.restore_power()
  expect had > 100 and light.boot(threshold: 1000).erase_counts()[block] == had + 2
}

test "counts that are lost together come back as the highest, and are erased again" {
  leb.format()
  set_count(7, 50)
  for block in [2, 3] { Flash.erase(block) }
  expect reattach().erase_counts() == [2, 2, 52, 52, 2, 2, 2, 50]
}

test "a block that only looks erased is erased again before it's used" {
  _ = formatted()
  Flash.flip_bits(0, each(data_offset, last_offset), 1)
  var device = reattach()
  device.replace(events, 0, sample(0))
  expect home(device, events, 0) == 0 and Flash.erase_counts[0] == 2
  expect device.read(events, 0) == sample(0)
}

test "a block with leftovers only in its owner header's padding is erased again before it's used" {
  var chip = Chip.new(Geometry { block_count: 8, block_size: 512, page_size: 128 })
  with Flash = edit chip { leb.format() }
  end_of_owner_page = 255
  chip.flip_bits(0, end_of_owner_page, 1)
  with Flash = edit chip {
    var device = reattach()
    device.replace(events, 0, sample(0))
  }

  expect chip.erase_counts[0] == 2
}

test "attaching erases a block whose owner header was torn" {
  var device = formatted()
  _ = cut_and_reattach(edit device, sample(0), 0, :only(0, 8))
  expect Flash.erase_counts == [1, 2, 1, 1, 1, 1, 1, 1]
}

// Returns how many bytes an attach reads, beyond each block's headers.
fn data_read_by_attach() -> Int {
  before = Flash.bytes_read
  _ = reattach()
  Flash.bytes_read - before - all_headers_size * small.block_count
}

test "attaching reads only the headers, and a newest copy that may be unfinished" {
  var device = formatted()
  expect data_read_by_attach() == 0
  fill(edit device, firmware)
  device.replace(events, 0, sample(0, 20))
  expect data_read_by_attach() == 0
  device.replace(events, 0, sample(1))
  expect data_read_by_attach() == 0

  // It also reads back the leftover's erased headers, and the wear header that it gives it.
  _ = interrupt(edit device, sample(2, 50), each(1, 3), :nothing)
  expect data_read_by_attach() == 50 + all_headers_size + header_size
}

test "damage to a finished replacement is reported, even if it's the newest copy" {
  var device = formatted()
  for round in 0..2 { device.replace(events, 0, sample(round)) }
  Flash.flip_bits(home(device, events, 0), data_offset + 4, 1)
  expect reattach().read(events, 0) fails :damaged(_)
}

test "damage to an interrupted write that has been read is reported, with or without recovering" {
  var device = formatted()
  is_first = each(false, true)
  if not is_first { fill(edit device, events) }
  expect cut_and_reattach(edit device, sample(7), 2 + Int(is_first), each(tears)) == sample(7)
  if each(false, true) { device.recover() }
  Flash.flip_bits(home(device, events, 0), each(data_offset, last_offset), 1)
  expect reattach().read(events, 0) fails :damaged(_)
}

// Starts again from a formatted chip, on which the block may have been written.
fn prepared(is_first: Bool) -> Device {
  var device = formatted()
  if not is_first { fill(edit device, events) }
  device
}

test "a cut while attaching changes no block's bytes, and the leftovers are only paid for once" {
  is_first = each(false, true)
  (data, after, tear) = (sample(7, each(0, 50)), each(0..6), each(tears))
  var device = prepared(is_first)
  kept = cut_and_reattach(edit device, data, after, tear)

  device = prepared(is_first)
  _ = interrupt(edit device, data, after, tear)
  Flash.cut_power(each(0..4), each(tears))
  _ = reattach() catch NoResponse(_) {}
  Flash.restore_power()
  expect reattach().read(events, 0) == kept

  writes = writes_so_far()
  device = reattach()
  device.recover()
  expect device.read(events, 0) == kept and writes_so_far() == writes
}

test "a chip that's refused keeps its leftovers" {
  var device = prepared(is_first: false)
  _ = interrupt(edit device, sample(7), each(0..4), :scattered(1))
  writes = writes_so_far()
  expect leb.attach([events, events], 0) fails :duplicate_volume(_)
  expect leb.attach([Volume { id: 1, block_count: 8 }], 0) fails :chip_too_small(_)
  expect writes_so_far() == writes
}

test "a discarded block doesn't come back when a copy that was misread reads well again" {
  var device = formatted()
  device.replace(events, 0, sample(0))
  block = home(device, events, 0)
  Flash.flip_bits(block, data_offset + 4, 1)
  device = reattach()
  device.discard(events, 0)
  Flash.flip_bits(block, data_offset + 4, 1)
  expect reattach().read(events, 0).is_empty()
}

test "a moved copy isn't doubtful, even if it was its block's first" {
  var device = formatted(2)
  fill(edit device, firmware)
  for round in 0..5 { device.replace(events, 0, sample(round)) }
  moved = try [0, 1, 2, 3].first_where(index => home(device, firmware, index) != 2 * index)
  expect device.move_count == 1 and data_read_by_attach() == 0
  Flash.flip_bits(home(device, firmware, moved), data_offset + 4, 1)
  expect reattach().read(firmware, moved) fails :damaged(_)
}

type PageSize = Int where 1 <= it <= 130
type PageCount = Int where 1 <= it <= 5

// The smallest chip that works has one block for the volume, and one to spare.
test "a cut is survived at any geometry" (page_size: PageSize, pages: PageCount, tear: Tear) {
  header_room = header_size.round_up(page_size) + (2 * header_size).round_up(page_size)
  block_size = header_room + pages * page_size
  volume = Volume { id: 0xffff, block_count: 1 }
  before = sample(1, pages * page_size)
  wanted = sample(2, pages * page_size - 1)
  for after in 0..6 {
    var chip = Chip.new(Geometry { block_count: 2, block_size, page_size })
    var device = with Flash = edit chip {
      leb.format()
      leb.attach([volume], wear_threshold: 0)
    }

    with Flash = edit chip { device.replace(volume, 0, before) }
    chip.cut_power(after, tear)
    with Flash = edit chip {
      device.replace(volume, 0, wanted) catch NoResponse(_) {}
    }

    chip.restore_power()
    with Flash = edit chip {
      device = leb.attach([volume], wear_threshold: 0)
      found = device.read(volume, 0)
      expect found == before or found == wanted
      device.replace(volume, 0, before)
      expect device.read(volume, 0) == before
    }
  }
}
