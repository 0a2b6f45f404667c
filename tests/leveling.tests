import ../flash { Flash, Geometry, NoResponse }
import ../leb { Device, Volume }
import ../simulated { Chip }
import ./contents { fill, home, is_filled, sample }
import ./fixtures {
  all_headers_size, data_offset, events, firmware, formatted, header_size, owner_offset, reattach,
  set_count, small, tears,
}
import ./loads { wear_of }

with Flash = Chip.new(small)

fn log(edit device: Device, rounds: Size) {
  for round in 0..rounds { device.replace(events, 0, sample(round)) }
}

// The log has the four blocks that the firmware doesn't, each of which the install has erased once.
// So write number 4 * threshold - 3 is the first to open a gap of more than the threshold.
test "firmware stays while the gap equals the threshold, and then moves to the most worn block" {
  threshold = each(2, 3, 10)
  var device = formatted(threshold)
  fill(edit device, firmware)
  log(edit device, 4 * threshold - 4)
  expect wear_of(Flash.erase_counts).gap() == threshold and device.move_count == 0

  if each(false, true) { device = reattach(threshold) }
  before = List.filled_by(4, index => home(device, firmware, index))
  log(edit device, 1)
  expect device.move_count == 1 and is_filled(device, firmware)
  vacated = try before.first_where(block => Flash.erase_counts[block] == 2)
  expect Flash.erase_counts[home(device, firmware, try before.find(vacated))] == threshold + 2

  // The fresh block now shares the work.
  log(edit device, 1)
  expect home(device, events, 0) == vacated
}

test "a log that never stops wears the whole chip evenly, however often it restarts" {
  // At a threshold of 0 nearly every block qualifies to move, so the least worn may be passed over.
  (threshold, widest_gap) = each((0, 5), (1, 3), (5, 7), (20, 22))
  restart_every = each(1, 7, 1000)
  ring = each(1, 3)

  // Each format gives the random picks another starting point.
  for _ in 0..each(0..4) { leb.format() }
  var device = formatted(threshold)
  fill(edit device, firmware)
  fill(edit device, events)
  for round in 0..600 {
    if round % restart_every == 0 { device = reattach(threshold) }
    device.replace(events, round % ring, sample(round))
    expect wear_of(Flash.erase_counts).gap() <= widest_gap
  }

  expect is_filled(device, firmware)
}

test "a log's own blocks aren't moved, and the moves add little wear" {
  var chip = Chip.new(Geometry { ..small, block_count: 64 })
  big_firmware = Volume { id: 1, block_count: 32 }
  ring = Volume { id: 2, block_count: each(u32(1), u32(8), u32(31)) }
  with Flash = edit chip {
    leb.format()
    var device = leb.attach([big_firmware, ring], wear_threshold: 10)
    fill(edit device, big_firmware)
    for round in 0..4000 {
      others = List.filled_by(ring.block_count, index => device.locate(ring, index))
      index = round % Int(ring.block_count)
      device.replace(ring, index, sample(round, 1))
      for at, block in others {
        if at != index { expect device.locate(ring, at) == block }
      }
    }

    expect is_filled(device, big_firmware) and 32 <= device.move_count <= 4000 / 15
  }

  expect wear_of(chip.erase_counts).gap() <= 12
}

// The log's write takes four operations, and the move four more.
test "a move that's interrupted at any point loses nothing" {
  var device = formatted(2)
  fill(edit device, firmware)
  log(edit device, 4)
  Flash.cut_power(each(4..8), each(tears))
  expect device.replace(events, 0, sample(99)) fails NoResponse {}
  Flash.restore_power()
  device = reattach(2)
  expect is_filled(device, firmware) and device.read(events, 0) == sample(99)
  log(edit device, 20)
  expect is_filled(reattach(2), firmware)
}

test "long-lived firmware goes to the most worn block, even one that's far ahead of the rest" {
  var device = formatted()
  fill(edit device, firmware)
  log(edit device, 40)
  worn = try [1, 3, 5, 7].first_where(block => block != home(device, events, 0))
  set_count(worn, 500)
  device = reattach(2)

  // A block that's this far ahead has a turn once in about 500 / 3 writes.
  for _ in 0..167 {
    if device.move_count == 0 { log(edit device, 1) }
  }

  expect [0, 1, 2, 3].any(index => home(device, firmware, index) == worn)
}

test "a damaged copy stays where it is, and doesn't hold up the others" {
  var device = formatted(2)
  fill(edit device, firmware)
  block = home(device, firmware, 0)
  Flash.flip_bits(block, data_offset + 4, 1)
  log(edit device, 100)
  expect device.read(firmware, 0) fails :damaged(_)
  expect home(device, firmware, 0) == block and Flash.erase_counts.count(count => count < 10) == 1

  // It isn't tried again, and nor is any free block read through again. Each write reads back a
  // copy, an erased block's headers and its new wear header, and a move reads its data too.
  bytes_read = Flash.bytes_read
  move_count = device.move_count
  log(edit device, 100)
  per_write = (small.block_size - owner_offset) + all_headers_size + header_size
  per_move = per_write + device.block_capacity()
  expect Flash.bytes_read - bytes_read
    == 100 * per_write + per_move * (device.move_count - move_count)

  // The fault was in the reading, and has passed.
  Flash.flip_bits(block, data_offset + 4, 1)
  expect is_filled(device, firmware)
}

test "blocks outside the declared volumes share the wear too" {
  var device = formatted(2)
  fill(edit device, firmware)
  device = leb.attach([events], wear_threshold: 2)
  log(edit device, 100)
  expect wear_of(Flash.erase_counts).gap() <= 4 and is_filled(reattach(), firmware)
}

// Runs a log that alternates with a block of its own bookkeeping, on a chip of 64 blocks of which
// one starts out well ahead in wear. Returns how far the most worn block ends up above the mean.
fn lead_after_logging(firmware_blocks: u32, ring_blocks: u32) -> Int {
  var chip = Chip.new(Geometry { ..small, block_count: 64 })
  image = Volume { id: 1, block_count: firmware_blocks }
  ring = Volume { id: 2, block_count: ring_blocks }
  cursor = Volume { id: 3, block_count: 1 }
  with Flash = edit chip {
    leb.format()
    for count in 3..15 { set_count(63, count) }
    var device = leb.attach([image, ring, cursor], wear_threshold: 8)
    fill(edit device, image)
    for round in 0..3000 {
      device.replace(ring, round % Int(ring_blocks), "event")
      device.replace(cursor, 0, "position")
    }
  }

  wear = wear_of(chip.erase_counts)
  wear.worst - wear.mean
}

// If data counts as undisturbed just before its turn to be replaced, then moving it onto the most
// worn block only gets that block erased again, over and over.
test "no length of log wears out the block that's already the most worn" {
  set_time_limit(120s)
  ring_blocks = each(u32(4), u32(5), u32(31), u32(33), u32(35), u32(45))
  firmware_blocks = each(u32(0), 62 - ring_blocks)
  expect lead_after_logging(firmware_blocks, ring_blocks) <= 3 * 8
}

// Each first write uses both free blocks, so the more worn one is never resting.
test "a log that discards each save wears a full chip evenly" {
  var chip = Chip.new(Geometry { ..small, block_count: 64 })
  image = Volume { id: 1, block_count: 62 }
  queue = Volume { id: 2, block_count: 1 }
  with Flash = edit chip {
    leb.format()
    var device = leb.attach([image, queue], wear_threshold: 0)
    fill(edit device, image)
    for _ in 0..3000 {
      device.replace(queue, 0, "event")
      device.discard(queue, 0)
    }
  }

  expect wear_of(chip.erase_counts).gap() <= 8
}
