// Damage to data that has been written or read has to be reported.

import ../flash { Flash, NoResponse }
import ../leb
import ../simulated { Chip }
import ./contents { home, texts }
import ./traffic_light {
  boot, data_offset, events, firmware, geometry, installed, owner_offset, roomy, save,
  second_owner_offset, v1_without, version,
}

with Flash = Chip.new(geometry)

test "a bad bit in the last block of an install is reported, and the copy is kept" {
  block = home(installed(), firmware, 39)
  Flash.flip_bits(block, data_offset, 1)
  expect boot().read(firmware, 39) fails :damaged(_)
  Flash.flip_bits(block, data_offset, 1)
  expect boot().read(firmware, 39) == "v1 part 39".bytes
}

test "a block that has been read as new never goes back to its old bytes" {
  var device = installed()
  Flash.cut_power(after: 2, tear: :nothing)
  expect device.replace(firmware, 0, "v2") fails NoResponse {}
  Flash.restore_power()
  device = boot()
  expect device.read(firmware, 0) == "v2".bytes
  Flash.flip_bits(home(device, firmware, 0), data_offset, 1)
  expect boot().read(firmware, 0) fails :damaged(_)
}

fn flip_in_both_owner_headers(block: Size, mask: u8) {
  for offset in [owner_offset, second_owner_offset] { Flash.flip_bits(block, offset, mask) }
}

test "a copy with one bad bit in each owner header is read, and gets sound ones when it moves" {
  expect home(installed(), firmware, 7) == 14
  flip_in_both_owner_headers(14, 0x01)
  erases = copy Flash.erase_counts
  expect texts(leb.attach_read_only([firmware, events]), firmware) == version(1)
  var device = boot()
  expect texts(device, firmware) == version(1) and Flash.erase_counts == erases

  for number in 0..10_000 { save(edit device, number) }
  expect home(device, firmware, 7) != 14
  flip_in_both_owner_headers(home(device, firmware, 7), 0x02)
  expect texts(boot(), firmware) == version(1)
}

// README.md gives this as a limit.
test "a copy with two bad bits in each owner header reads as empty, and only it is erased"
    with Flash = Chip.new(roomy) {
  _ = installed()
  flip_in_both_owner_headers(14, 0x03)
  var erases = copy Flash.erase_counts
  reader = leb.attach_read_only([firmware, events])
  expect texts(reader, firmware) == v1_without(7) and reader.erase_counts()[14] == 2

  device = boot()
  erases[14] += 1
  expect texts(device, firmware) == v1_without(7) and Flash.erase_counts == erases
  expect device.erase_counts()[14] == 3 and device.spare_blocks() == 67
}
