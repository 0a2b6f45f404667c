// Drivers that report the wrong number of blocks.

import ../flash { Flash, NoResponse }
import ../leb { Volume }
import ../simulated { Chip, Tear }
import ./traffic_light { boot, geometry, installed, is_intact, save }
import ./fixtures { writes_so_far }

with Flash = Chip.new(geometry)

test "a chip that seems to have lost blocks is refused, and left as it is" {
  var device = installed()
  for number in 0..24 { save(edit device, number) }
  writes = writes_so_far()
  Flash.report_block_count(62)
  expect boot() fails :incompatible(_)
  Flash.report_block_count(64)
  expect is_intact(boot(), saves: 24)
  expect writes_so_far() == writes
}

type BlockCount = Int where 2 <= it <= 64
type Reported = Int where 1 <= it <= 64
type Delay = Int where 0 <= it <= 40

test "a chip attaches only with the count that it was formatted with, wherever it was cut" (
  real: BlockCount,
  reported: Reported,
  after: Delay,
  tear: Tear,
) {
  volume = Volume { id: 1, block_count: 1 }
  Flash.report_block_count(real)
  leb.format()
  var device = leb.attach([volume], 0)
  Flash.cut_power(after, tear)
  loop {
    device.replace(volume, 0, "event") catch NoResponse(_) { break }
  }

  Flash.restore_power()
  Flash.report_block_count(reported)
  writes = writes_so_far()
  _ = leb.attach([volume], 0) catch leb.Error(error) {
    // A single block may be the one whose wear header the cut took.
    expect error is :incompatible(_) or (reported == 1 and error is :chip_too_small(_))
    expect reported != real and writes_so_far() == writes
    return
  }

  expect reported == real
}
