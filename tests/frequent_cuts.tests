// Measures real erases while the power keeps failing. test/wear_under_cuts.stet has longer runs.

import random
import ../flash { Flash, Geometry, NoResponse }
import ../leb { Device, Volume }
import ../simulated { Chip }
import ./contents { fill, is_filled }
import ./fixtures { small }

with Flash = Chip.new(Geometry { ..small, block_count: 32 })

const threshold = 10

// A ring overwrites its oldest block. A queue discards each one as soon as it has been sent.
type Log = ring(u32) | queue

// One save in `period` is cut, during an operation that's drawn from `points`. A ring programs its
// copy in operations 0 and 1, and erases the old one in 2 and 3, and a move takes 4 to 7. A queue's
// first write takes 0 to 4, and its discard 5 to 9.
data Load {
  firmware_blocks: u32,
  log: Log,
  period: Size,
  points: List<Size>,
  is_attached_for_each_save: Bool = false,
}

fn Load.volumes(self) -> [Volume; 2] {
  log_blocks = if @log is :ring(size) { size } else { 1 }
  [Volume { id: 1, block_count: @firmware_blocks }, Volume { id: 2, block_count: log_blocks }]
}

fn Load.boot(self) -> Device {
  var device = leb.attach(@volumes(), threshold)
  device.recover()
  device
}

fn Load.save(self, edit device: Device, number: Int) {
  events = @volumes()[1]
  index = number % Int(events.block_count)
  device.replace(events, index, "event")
  if @log is :queue { device.discard(events, index) }
}

fn Load.run(self, saves: Size) {
  leb.format()
  var device = @boot(), rng = random.new(1)
  fill(edit device, @volumes()[0])
  for number in 1..=saves {
    if @is_attached_for_each_save { device = @boot() }
    if number % @period == 0 {
      Flash.cut_power(@points[rng.below(@points.size)], :scattered(number))
    }

    @save(edit device, number) catch NoResponse(_) {
      Flash.restore_power()
      device = @boot()
    }

    // The cut is called off if the save didn't get that far.
    Flash.restore_power()
  }

  expect is_filled(device, @volumes()[0])
}

// Returns the erases of the most worn block, as a percentage of the mean.
fn worst_wear() -> Int {
  100 * (Flash.erase_counts.max() else 0) * 32 / Flash.erase_counts.sum()
}

test "a queue that's often empty when the power fails still wears the chip evenly" {
  Load { firmware_blocks: each(u32(26), u32(0)), log: :queue, period: 10, points: [8] }.run(3000)
  expect worst_wear() <= 125
}

test "so does a program that attaches for every save" {
  load = Load { firmware_blocks: 20, log: :ring(5), period: 10, points: [2] }
  Load { ..load, is_attached_for_each_save: true }.run(3000)
  expect worst_wear() <= 125
}

test "firmware grows old even if every later copy is discarded before the next attach" {
  load = Load { firmware_blocks: 2, log: :queue, period: 10_000, points: [] }
  Load { ..load, is_attached_for_each_save: true }.run(1000)
  expect (Flash.erase_counts.min() else 0) > 3 * threshold
}

// Each save then costs at most two erases, which the twelve blocks without firmware should share.
test "if the power lasts for a save but never for a move, no block takes all the tries" {
  Load { firmware_blocks: 20, log: :ring(5), period: 1, points: [5] }.run(1200)
  expect (Flash.erase_counts.max() else 0) <= 2 * 1200 / 12 + 3 * threshold
}

test "cuts that keep in step with a short ring don't open a gap that grows" {
  Load { firmware_blocks: 23, log: :ring(4), period: 4, points: [2] }.run(each(1000, 10_000))
  expect (Flash.erase_counts.max() else 0) - (Flash.erase_counts.min() else 0) <= 3 * threshold
}

// With ties always going the same way, one block had 2,003 erases here, and the rest about 3,000.
test "nor do cuts that keep in step with a queue leave one block under-used" {
  set_time_limit(120s)
  (saves, is_attached_for_each_save) = each((30_000, false), (1000, true))
  load = Load { firmware_blocks: 0, log: :queue, period: 6, points: [7], is_attached_for_each_save }
  load.run(saves)
  expect (Flash.erase_counts.max() else 0) - (Flash.erase_counts.min() else 0) <= 3 * threshold
}

type FirmwareBlocks = Int where 0 <= it <= 24
type RingBlocks = Int where 0 <= it <= 6  // With none, the log is a queue.
type Period = Int where 4 <= it <= 20
type Point = Int where 0 <= it <= 9

fn drawn(firmware: FirmwareBlocks, ring: RingBlocks, period: Size, points: [Point]) -> Load {
  Load {
    firmware_blocks: u32(firmware),
    log: if ring == 0 { :queue } else { :ring(u32(ring)) },
    period,
    points: points.map(point => Size(point)),
  }
}

// Everything that levels the wear relies on the counts, so they mustn't drift from the real erases.
test "under any cuts, the counts keep up with the real wear, and that stays even" (
  firmware_blocks: FirmwareBlocks,
  ring_blocks: RingBlocks,
  period: Period,
  points: [Point; 2],
  is_attached_for_each_save: Bool,
) {
  set_time_limit(120s)
  load = Load { ..drawn(firmware_blocks, ring_blocks, period, points), is_attached_for_each_save }
  load.run(1000)
  real = Flash.erase_counts.sorted()
  recorded = load.boot().erase_counts().sorted()

  // A count that's worked out is kept among the others, which can put it out by the gap either way.
  expect (recorded[31] - real[31]).abs() <= 2 * threshold
  expect real[31] - real[0] <= 3 * threshold and real[31] - recorded[0] <= 3 * threshold
}

type ShortPeriod = Int where 1 <= it <= 3

// Only a try shows whether a move can finish, so the most worn block may pay for some that don't.
test "if nearly every save is cut, the blocks without firmware still share the wear" (
  firmware_blocks: FirmwareBlocks,
  ring_blocks: RingBlocks,
  period: ShortPeriod,
  points: [Point; 2],
) {
  set_time_limit(120s)
  drawn(firmware_blocks, ring_blocks, period, points).run(600)
  fair_share = Flash.erase_counts.sum() / (32 - firmware_blocks)
  expect (Flash.erase_counts.max() else 0) <= fair_share + 15 * threshold
}
