// Damage to data that has been written or read has to be reported.

import ../flash { Flash }
import ../simulated { Chip }
import ./fixtures { home }
import ./traffic_light { boot, data_offset, firmware, geometry, installed }

with Flash = Chip.new(geometry)

test "a bad bit in the last block of an install is reported, and the copy is kept" {
  block = home(installed(), firmware, 39)
  Flash.flip_bits(block, data_offset, 1)
  var device = boot()
  device.recover()
  expect device.read(firmware, 39) fails :damaged(_)
  Flash.flip_bits(block, data_offset, 1)
  expect boot().read(firmware, 39) == "v1 part 39".bytes
}
