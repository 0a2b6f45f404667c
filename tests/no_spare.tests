// Wear on a chip with no spare block. test/wear_with_no_spare.stet has longer runs.

import ../flash { Flash, Geometry, NoResponse }
import ../leb { Volume }
import ../simulated { Chip }
import ./contents { fill, home, is_filled, sample }
import ./fixtures { small }

with Flash = Chip.new(Geometry { ..small, block_count: 16 })

type RingBlocks = u32 where 1 <= it <= 8
type Threshold = Int where 0 <= it <= 20

// Which saves are cut. It repeats for as long as the log runs.
type Pattern = List<Bool> where 1 <= it.size <= 9

test "no pattern of cuts gives a block over twice the mean wear" (
  ring_blocks: RingBlocks,
  pattern: Pattern,
  threshold: Threshold,
  has_bad_block: Bool,
  is_attached_for_each_save: Bool,
) {
  set_time_limit(120s)
  firmware = Volume { id: 1, block_count: 15 - ring_blocks - u32(has_bad_block) }
  ring = Volume { id: 2, block_count: ring_blocks }
  leb.format()
  if has_bad_block { Flash.mark_bad(0) }
  var device = leb.attach([firmware, ring], threshold)
  for volume in [firmware, ring] { fill(edit device, volume) }
  for number in 0..3000 {
    if is_attached_for_each_save { device = leb.attach([firmware, ring], threshold) }
    index = number % Int(ring_blocks)
    if pattern[number % pattern.size] {
      Flash.cut_power_at_erase(home(device, ring, index), :scattered(number))
    }

    device.replace(ring, index, sample(number, 8)) catch NoResponse(_) {
      Flash.restore_power()
      device = leb.attach([firmware, ring], threshold)
    }

    expect device.read(ring, index) == sample(number, 8)
  }

  expect is_filled(device, firmware)
  expect 16 * (Flash.erase_counts.max() else 0) <= 2 * Flash.erase_counts.sum()
}

// A save is whole after two programs, and a move of this firmware would need three.
test "moves that never get enough power hold up few of the saves" {
  firmware = Volume { id: 1, block_count: 14 }
  ring = Volume { id: 2, block_count: 1 }
  leb.format()
  var device = leb.attach([firmware, ring], 10), held_up = 0
  for index in 0..14 { device.replace(firmware, index, sample(index, 50)) }
  fill(edit device, ring)
  for number in 0..2000 {
    Flash.cut_power(after: 2, tear: :nothing)
    expect device.replace(ring, 0, sample(number, 8)) fails NoResponse {}
    Flash.restore_power()
    device = leb.attach([firmware, ring], 10)
    if device.read(ring, 0) != sample(number, 8) { held_up += 1 }
  }

  expect 0 < held_up <= 2000 / 16
}
