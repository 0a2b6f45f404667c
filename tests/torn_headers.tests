// A cut can leave just one of a copy's two owner headers whole, and then one bit of that can go
// bad.

import ../flash { Flash, NoResponse }
import ../leb
import ../simulated { Chip }
import ./fixtures { block_with, home }
import ./traffic_light {
  boot, firmware, geometry, installed, owner_offset, read_all, roomy, save, stage_v2, texts,
  version,
}

with Flash = Chip.new(roomy)

fn flip_header_bit(block: Size, bit: Size) {
  Flash.flip_bits(block, owner_offset + bit / 8, u8(1) << (bit % 8))
}

test "a cut commit that a reader has shown isn't undone by one bad bit" {
  var device = installed()
  device.begin_update(firmware)
  stage_v2(edit device, 0, 40)
  written = each(32, 40)
  Flash.cut_power(0, :only(0, written))
  expect device.commit_update() fails NoResponse {}
  Flash.restore_power()
  expect read_all(leb.attach_read_only([firmware]), firmware) == version(2)
  flip_header_bit(block_with("LEBO"), each(0..8 * written))
  expect texts(boot(), firmware) == version(2)
}

test "nor is a cut discard" {
  var device = installed()
  written = each(32, 40)
  Flash.cut_power(0, :only(0, written))
  expect device.discard(firmware, 7) fails NoResponse {}
  Flash.restore_power()
  expect leb.attach_read_only([firmware]).read(firmware, 7).is_empty()
  flip_header_bit(block_with("LEBO"), each(0..8 * written))
  expect boot().read(firmware, 7).is_empty()
}

// The save takes four operations, and its move four more.
test "a block of padding whose move was cut isn't emptied by one" with Flash = Chip.new(geometry) {
  padding = List.filled(3584, flash.erased)
  leb.format()
  var device = boot()
  for index in 0..39 { device.replace(firmware, index, "v1 part {index}") }
  device.replace(firmware, 39, padding)
  first_home = home(device, firmware, 39)
  for number in 0..4521 { save(edit device, number) }

  after = each(0..8)
  Flash.cut_power(after, :only(0, 40))
  expect save(edit device, 4521) fails NoResponse {}
  Flash.restore_power()
  device = boot()
  expect (home(device, firmware, 39) != first_home) == (after >= 4)
  expect device.read(firmware, 39) == padding
  flip_header_bit(home(device, firmware, 39), 0)
  expect boot().read(firmware, 39) == padding
}
