// Damage to data that has been written or read has to be reported.

import ../flash { Flash, NoResponse }
import ../simulated { Chip }
import ./fixtures { home }
import ./traffic_light { boot, data_offset, firmware, geometry, installed }

with Flash = Chip.new(geometry)

test "a bad bit in the last block of an install is reported, and the copy is kept" {
  block = home(installed(), firmware, 39)
  Flash.flip_bits(block, data_offset, 1)
  var device = boot()
  device.recover()
  expect device.read(firmware, 39) fails :damaged(_)
  Flash.flip_bits(block, data_offset, 1)
  expect boot().read(firmware, 39) == "v1 part 39".bytes
}

test "a block that has been read as new never goes back to its old bytes" {
  var device = installed()
  Flash.cut_power(after: 2, tear: :nothing)
  expect device.replace(firmware, 0, "v2") fails NoResponse {}
  Flash.restore_power()
  device = boot()
  expect device.read(firmware, 0) == "v2".bytes
  Flash.flip_bits(home(device, firmware, 0), data_offset, 1)
  expect boot().read(firmware, 0) fails :damaged(_)
}
