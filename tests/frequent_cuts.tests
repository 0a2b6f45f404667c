// Measures real erases while the power keeps failing. test/wear_under_cuts.stet has longer runs.

import ../flash { Flash, Geometry }
import ../simulated { Chip }
import ./fixtures { small }
import ./loads { Load, Log, Wear, one_in, wear_of }

const geometry = Geometry { ..small, block_count: 32 }
const threshold = 10

// One save in `period` is cut, during an operation that's drawn from `points`.
fn cut_load(
  firmware_blocks: Size,
  log: Log,
  period: Size,
  points: [Size],
  is_attached_for_each_save: Bool = false,
) -> Load {
  Load {
    firmware_blocks: u32(firmware_blocks),
    log,
    threshold,
    cuts: one_in(period),
    cut_point: :drawn_from(points),
    saves_per_attach: if is_attached_for_each_save { 1 } else { none },
  }
}

fn wear_after(load: Load, saves: Size) -> Wear {
  var chip = Chip.new(geometry)
  load.run(edit chip, saves)
  wear_of(chip.erase_counts)
}

test "a queue that's often empty when the power fails still wears the chip evenly" {
  load = cut_load(each(26, 0), :queue, period: 10, points: [8])
  expect wear_after(load, saves: 3000).is_within(percent_of_mean: 125)
}

test "a program that attaches for every save wears the chip evenly under cuts" {
  load = cut_load(20, :ring(5), period: 10, points: [2], is_attached_for_each_save: true)
  expect wear_after(load, saves: 3000).is_within(percent_of_mean: 125)
}

test "firmware grows old even if every later copy is discarded before the next attach" {
  load = Load { firmware_blocks: 2, log: :queue, threshold, saves_per_attach: 1 }
  expect wear_after(load, saves: 1000).least > 3 * threshold
}

// Each save then costs at most two erases, which the twelve blocks without firmware should share.
test "if the power lasts for a save but never for a move, no block takes all the tries" {
  load = cut_load(20, :ring(5), period: 1, points: [5])
  expect wear_after(load, saves: 1200).worst <= 2 * 1200 / 12 + 3 * threshold
}

test "cuts that keep in step with a short ring don't open a gap that grows" {
  load = cut_load(23, :ring(4), period: 4, points: [2])
  expect wear_after(load, saves: each(1000, 10_000)).gap() <= 3 * threshold
}

// With ties always going the same way, one block had 2,003 erases here, and the rest about 3,000.
test "cuts that keep in step with a queue don't leave one block under-used" {
  set_time_limit(120s)
  (saves, is_attached_for_each_save) = each((30_000, false), (1000, true))
  load = cut_load(
    0,
    :queue,
    period: 6,
    points: [7],
    is_attached_for_each_save: is_attached_for_each_save,
  )
  expect wear_after(load, saves).gap() <= 3 * threshold
}

type FirmwareBlocks = Int where 0 <= it <= 24
type RingBlocks = Int where 0 <= it <= 6
type Period = Int where 4 <= it <= 20
type Point = Int where 0 <= it <= 9

fn ring_or_queue(blocks: RingBlocks) -> Log {
  if blocks == 0 { :queue } else { :ring(u32(blocks)) }
}

// Everything that levels the wear relies on the counts, so they mustn't drift from the real erases.
test "under any cuts, the counts keep up with the real wear, and that stays even" (
  firmware_blocks: FirmwareBlocks,
  ring_blocks: RingBlocks,
  period: Period,
  points: [Point; 2],
  is_attached_for_each_save: Bool,
) {
  set_time_limit(120s)
  (log, operations) = (ring_or_queue(ring_blocks), points.map(point => Size(point)))
  load = cut_load(firmware_blocks, log, period, operations, is_attached_for_each_save)
  var chip = Chip.new(geometry)
  load.run(edit chip, saves: 1000)
  real = wear_of(chip.erase_counts)
  recorded = with Flash = edit chip { load.boot().erase_counts().sorted() }

  // A count that's worked out is kept among the others, which can put it out by the gap either way.
  expect (recorded[31] - real.worst).abs() <= 2 * threshold
  expect real.gap() <= 3 * threshold and real.worst - recorded[0] <= 3 * threshold
}

type ShortPeriod = Int where 1 <= it <= 3

// Only a try shows whether a move can finish, so the most worn block may pay for some that don't.
test "if nearly every save is cut, the blocks without firmware still share the wear" (
  firmware_blocks: FirmwareBlocks,
  ring_blocks: RingBlocks,
  period: ShortPeriod,
  points: [Point; 2],
) {
  set_time_limit(120s)
  (log, operations) = (ring_or_queue(ring_blocks), points.map(point => Size(point)))
  var chip = Chip.new(geometry)
  cut_load(firmware_blocks, log, period, operations).run(edit chip, saves: 600)
  fair_share = chip.erase_counts.sum() / (32 - firmware_blocks)
  expect wear_of(chip.erase_counts).worst <= fair_share + 15 * threshold
}
