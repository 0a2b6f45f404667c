// Wear on a chip with no spare block. test/wear_with_no_spare.stet has longer runs.

import ../flash { Flash, Geometry, NoResponse }
import ../leb { Volume }
import ../simulated { Chip }
import ./contents { fill, is_filled, sample }
import ./fixtures { small }
import ./loads { Load, wear_of }

const geometry = Geometry { ..small, block_count: 16 }

type RingBlocks = u32 where 1 <= it <= 8
type Threshold = Int where 0 <= it <= 20
type Pattern = List<Bool> where 1 <= it.size <= 9

test "no pattern of cuts gives a block over twice the mean wear" (
  ring_blocks: RingBlocks,
  pattern: Pattern,
  threshold: Threshold,
  has_bad_block: Bool,
  is_attached_for_each_save: Bool,
) {
  set_time_limit(120s)
  load = Load {
    firmware_blocks: 15 - ring_blocks - u32(has_bad_block),
    log: :ring(ring_blocks),
    threshold,
    cuts: pattern,
    saves_per_attach: if is_attached_for_each_save { 1 } else { none },
  }

  var chip = Chip.new(geometry)
  var device = with Flash = edit chip {
    leb.format()
    if has_bad_block { Flash.mark_bad(0) }
    load.install()
  }

  with Flash = edit chip { fill(edit device, load.events()) }
  load.keep_saving(edit chip, edit device, 0, 3000)
  with Flash = edit chip { expect is_filled(device, load.firmware()) }
  expect wear_of(chip.erase_counts).is_within(percent_of_mean: 200)
}

// A save is whole after two programs, and a move of this firmware would need three.
test "moves that never get enough power hold up few of the saves" with Flash = Chip.new(geometry) {
  firmware = Volume { id: 1, block_count: 14 }
  ring = Volume { id: 2, block_count: 1 }
  leb.format()
  var device = leb.attach([firmware, ring], 10), held_up = 0
  for index in 0..14 { device.replace(firmware, index, sample(index, 50)) }
  fill(edit device, ring)
  for number in 0..2000 {
    Flash.cut_power(after: 2, tear: :nothing)
    expect device.replace(ring, 0, sample(number, 8)) fails NoResponse {}
    Flash.restore_power()
    device = leb.attach([firmware, ring], 10)
    if device.read(ring, 0) != sample(number, 8) { held_up += 1 }
  }

  expect 0 < held_up <= 2000 / 16
}
