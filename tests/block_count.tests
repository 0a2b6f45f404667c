// Drivers that report the wrong number of blocks.

import ../flash { Flash }
import ../simulated { Chip }
import ./traffic_light { boot, expect_contents, geometry, installed, save }
import ./fixtures { writes_so_far }

with Flash = Chip.new(geometry)

test "a chip that seems to have lost blocks is refused, and left as it is" {
  var device = installed()
  for number in 0..24 { save(edit device, number) }
  writes = writes_so_far()
  Flash.report_block_count(62)
  expect boot() fails :incompatible(_)
  Flash.report_block_count(64)
  expect_contents(boot(), saves: 24)
  expect writes_so_far() == writes
}
