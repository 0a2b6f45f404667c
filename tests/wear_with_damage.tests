// Wear beside copies that can't be moved. test/wear_with_damage.stet has a longer run.

import ../flash { Flash, Geometry }
import ../leb
import ../simulated { Chip }
import ./contents { fill, home }
import ./fixtures { data_offset, small }
import ./loads { Load, one_in }

type Index = Int where 0 <= it < 8
type RingBlocks = u32 where 1 <= it <= 4
type SpareBlocks = u32 where it <= 3
type Period = Int where 1 <= it <= 4
type Threshold = Int where 0 <= it <= 10

// The program restarts after every `period` saves.
data Trial { damaged: [Index; 3], ring_blocks: RingBlocks, period: Period, threshold: Threshold }

// Returns the erases of each block that has no damaged data, as percentages of their mean. If
// `is_cut`, it's a power cut that causes each restart.
fn Trial.shares(self, spare_blocks: SpareBlocks, is_cut: Bool) -> List<Int> {
  var load = Load {
    firmware_blocks: 15 - @ring_blocks - spare_blocks,
    log: :ring(@ring_blocks),
    threshold: @threshold,
  }

  if is_cut { load.cuts = one_in(@period) } else { load.saves_per_attach = @period }
  var chip = Chip.new(Geometry { ..small, block_count: 16 })
  var device = with Flash = edit chip {
    leb.format()
    load.install()
  }

  with Flash = edit chip { fill(edit device, load.events()) }
  stuck = Set.of(@damaged.map(index => home(device, load.firmware(), index)))
  for block in stuck { chip.flip_bits(block, data_offset + 4, 1) }
  load.keep_saving(edit chip, edit device, 0, 1200)

  expect Set.of(@damaged.map(index => home(device, load.firmware(), index))) == stuck
  var counts = List<Int>()
  for block, count in chip.erase_counts {
    if not stuck.has(block) { counts.push(count) }
  }

  counts.map(count => 100 * count * counts.size / counts.sum())
}

test "whichever blocks are damaged, the rest share the wear" (
  trial: Trial,
  spare_blocks: SpareBlocks,
) {
  set_time_limit(120s)
  for share in trial.shares(spare_blocks, is_cut: false) { expect 75 <= share <= 125 }
}

test "whichever blocks are damaged, the rest share the wear under cuts, with no spare block" (
  trial: Trial,
) {
  set_time_limit(120s)
  for share in trial.shares(spare_blocks: 0, is_cut: true) { expect share <= 200 }
}
