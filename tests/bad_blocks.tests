import ../flash { Flash, Geometry, NoResponse }
import ../simulated { Chip }
import ./contents { fill, home, is_filled, sample }
import ./fixtures { events, firmware, formatted, reattach, set_count, small, tears }

// The volumes leave two blocks to spare.
with Flash = Chip.new(Geometry { ..small, block_count: 10 })

test "blocks that are bad from the factory, or fail as they're formatted, are never used" {
  Flash.mark_bad(0)
  Flash.wear_out(1, :nothing)
  var device = formatted(2)
  expect device.spare_blocks() == 0 and Flash.is_bad(1)
  fill(edit device, firmware)
  for _ in 0..20 { fill(edit device, events) }
  expect is_filled(reattach(), firmware) and Flash.erase_counts[..2] == [0, 1]
}

// This reaches blocks that fail as a write's target, and as they're erased.
test "any block can wear out at any time without losing data" {
  var device = formatted(1)
  fill(edit device, firmware)
  for _ in 0..each(0..12) { device.replace(events, 0, sample(9)) }
  block = each(0..10)
  Flash.wear_out(block, each(tears[..3]))
  for _ in 0..15 { fill(edit device, events) }
  expect Flash.is_bad(block) and device.spare_blocks() == 1
  device = reattach()
  expect is_filled(device, firmware) and is_filled(device, events) and device.spare_blocks() == 1
}

test "a move's target that wears out is counted, and the data stays where it was" {
  var device = formatted()
  fill(edit device, firmware)
  for _ in 0..14 { fill(edit device, events) }

  // Only a move would go to a block that's this far ahead.
  used = List.filled_by(3, index => home(device, events, index))
  target = try [1, 3, 5, 7].first_where(block => not used.has(block))
  set_count(target, 14)
  Flash.wear_out(target, each(tears))
  device = reattach(2)
  device.replace(events, 0, sample(0))
  expect Flash.is_bad(target) and device.spare_blocks() == 1 and device.move_count == 0
  expect is_filled(device, firmware) and is_filled(reattach(), firmware)
}

test "the power can fail while a block is being retired" {
  var device = formatted()
  fill(edit device, events)
  Flash.wear_out(each(home(device, events, 0), 6), each(tears))
  Flash.cut_power(each(0..7), each(tears))
  device.replace(events, 0, sample(9)) catch NoResponse(_) {}
  Flash.restore_power()
  device = reattach()
  found = device.read(events, 0)
  expect found == sample(0) or found == sample(9)
  fill(edit device, firmware)
  expect reattach().read(events, 0) == found
}

test "the last good block is kept for replacements" {
  for block in 0..5 { Flash.mark_bad(block) }
  var device = formatted()
  fill(edit device, firmware)
  expect device.spare_blocks() == -3
  expect device.replace(events, 0, sample(0)) fails :out_of_good_blocks
  device.discard(firmware, 3)
  device.replace(events, 0, sample(0))
  expect device.read(events, 0) == sample(0)
}

test "a first write that has a block only for its placeholder is refused, and gives that back" {
  for block in 2..10 { Flash.mark_bad(block) }
  var device = formatted()
  Flash.wear_out(0, each(tears))
  expect device.replace(events, 0, sample(0)) fails :out_of_good_blocks
  expect Flash.erase_counts[1] == 2 and reattach().read(events, 0).is_empty()
}

test "a chip that has worn out refuses changes, and can still be read" {
  var device = formatted()
  fill(edit device, firmware)
  for block in 0..10 { Flash.wear_out(block, :everything) }
  expect device.replace(firmware, 0, sample(9)) fails :out_of_good_blocks
  expect is_filled(device, firmware) and is_filled(reattach(), firmware)
}

test "a worn-out chip whose leftovers can't be erased can still be read" {
  var device = formatted()
  fill(edit device, firmware)
  after = each(1, 2)
  Flash.cut_power(after, :nothing)
  expect device.replace(firmware, 0, sample(9)) fails NoResponse {}
  Flash.restore_power()
  tear = each(tears)
  for block in 0..10 { Flash.wear_out(block, tear) }
  for _ in 0..2 {
    device = reattach()
    expect device.read(firmware, 0) == sample(if after == 1 { 0 } else { 9 })
    expect device.spare_blocks() == 1
  }
}

test "a chip whose last good block loses its header is worn out, and not unformatted" {
  var device = formatted()
  device.replace(events, 0, sample(0))
  for block in 0..9 { Flash.wear_out(block, :nothing) }
  expect device.replace(firmware, 0, sample(0)) fails :out_of_good_blocks
  Flash.cut_power(3, :everything)
  expect device.discard(events, 0) fails NoResponse {}
  Flash.restore_power()
  device = reattach()
  expect device.read(events, 0).is_empty()
  expect device.replace(events, 0, sample(0)) fails :out_of_good_blocks
}

test "a blank chip with just two good blocks is unformatted" {
  for block in 0..8 { Flash.mark_bad(block) }
  expect reattach() fails :not_formatted
}
