// Wear beside copies that can't be moved. test/wear_with_damage.stet has a longer run.

import ../flash { Flash, Geometry, NoResponse }
import ../leb { Volume }
import ../simulated { Chip }
import ./contents { fill, home }
import ./fixtures { small }

with Flash = Chip.new(Geometry { ..small, block_count: 16 })

type Index = Int where 0 <= it < 8
type RingBlocks = u32 where 1 <= it <= 4
type SpareBlocks = u32 where it <= 3
type Period = Int where 1 <= it <= 4
type Threshold = Int where 0 <= it <= 10

// The program restarts after every `period` saves.
data Load { damaged: [Index; 3], ring_blocks: RingBlocks, period: Period, threshold: Threshold }

// Returns the erases of each block that has no damaged data, as percentages of their mean.
fn Load.shares(self, spare_blocks: SpareBlocks, is_cut: Bool) -> List<Int> {
  firmware = Volume { id: 1, block_count: 15 - @ring_blocks - spare_blocks }
  ring = Volume { id: 2, block_count: @ring_blocks }
  leb.format()
  var device = leb.attach([firmware, ring], @threshold)
  for volume in [firmware, ring] { fill(edit device, volume) }
  stuck = Set.of(@damaged.map(index => home(device, firmware, index)))
  for block in stuck { Flash.flip_bits(block, 100, 1) }

  for number in 1..=1200 {
    (index, is_last) = (number % Int(@ring_blocks), number % @period == 0)
    if is_cut and is_last {
      Flash.cut_power_at_erase(home(device, ring, index), :scattered(number))
    }

    device.replace(ring, index, "event") catch NoResponse(_) {}
    Flash.restore_power()
    if is_last { device = leb.attach([firmware, ring], @threshold) }
  }

  expect Set.of(@damaged.map(index => home(device, firmware, index))) == stuck
  var counts = List<Int>()
  for block, count in Flash.erase_counts {
    if not stuck.has(block) { counts.push(count) }
  }

  counts.map(count => 100 * count * counts.size / counts.sum())
}

test "whichever blocks are damaged, the rest share the wear" (
  load: Load,
  spare_blocks: SpareBlocks,
) {
  set_time_limit(120s)
  for share in load.shares(spare_blocks, is_cut: false) { expect 75 <= share <= 125 }
}

test "so they do under cuts, with no spare block" (load: Load) {
  set_time_limit(120s)
  for share in load.shares(spare_blocks: 0, is_cut: true) { expect share <= 200 }
}
