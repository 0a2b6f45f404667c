// A copy that's given up is erased from the block that it went to, and no other block is erased.

import ../flash { Flash, Geometry, NoResponse }
import ../leb { Device }
import ../simulated { Chip }
import ./contents { fill, sample }
import ./fixtures { events, firmware, reattach, set_count, small }

with Flash = Chip.new(Geometry { ..small, block_count: 12 })

type Try = abandoned | dropped | cut_beginning | cut_replacement | cut_first_write

// If `loses_count`, the power fails as the copy is being erased.
fn Try.make(self, edit device: Device, loses_count: Bool) {
  if self is not :abandoned | :dropped { Flash.cut_power(0, :scattered(1)) }
  {
    match self {
      :abandoned | :dropped | :cut_beginning => device.begin_update(firmware)
      :cut_replacement => device.replace(firmware, 0, sample(9))
      :cut_first_write => device.replace(events, 2, sample(9))
    }
  } catch NoResponse(_) {
    Flash.restore_power()
  }

  if loses_count { Flash.cut_power(0, :scattered(1)) }
  {
    if self is :abandoned { device.abandon_update() } else { device = reattach() }
  } catch NoResponse(_) {
    Flash.restore_power()
    device = reattach()
  }
}

type SpareBlocks = Int where 1 <= it <= 4
type Lag = Int where 0 <= it <= 100
type Period = Int where 1 <= it <= 20

test "however fruitless writes are cut, the free blocks share them, and their counts keep up" (
  tries: [Try; 2],
  spare_blocks: SpareBlocks,
  lags: [Lag; 12],
  period: Period,
  is_attached_for_each_try: Bool,
) {
  set_time_limit(120s)
  Flash.report_block_count(8 + spare_blocks)
  leb.format()
  for block in 0..8 + spare_blocks { set_count(block, 200 - lags[block]) }
  var device = reattach()
  fill(edit device, firmware)
  for index in 0..2 { device.replace(events, index, "event") }

  (real_before, least_before) = (copy Flash.erase_counts, try device.erase_counts().min())
  for number in 0..600 {
    if is_attached_for_each_try { device = reattach() }
    tries[number % 2].make(edit device, loses_count: number % period == 0)
  }

  all_erases = Flash.erase_counts.sum() - real_before.sum()
  for block, count in reattach().erase_counts() {
    erases = Flash.erase_counts[block] - real_before[block]
    expect 4 * erases <= 3 * all_erases

    // A lost count is kept among the others, so a block may lose the lead that it started with.
    expect 2 * (count - least_before) >= erases
  }
}
