// Measures how often blocks are really erased while the power keeps failing, over a whole life of
// saves.
import random
import ../flash { Flash, Geometry, NoResponse }
import ../leb { Volume }
import ../simulated { Chip }

const geometry = Geometry { block_count: 64, block_size: 160, page_size: 16 }
const saves = 200_000
const threshold = 100

// One save in `period` is cut, during an operation that's drawn from `points`. A save programs its
// copy in operations 0 and 1, and erases the old one in 2 and 3. A move takes 4 to 7.
data Cuts { period: Size, points: List<Size> }

const cut_points: List<List<Size>> = [[2], [0, 1, 2, 3], [0, 1, 2, 3, 4, 5, 6, 7]]

// Logs to a ring beside some firmware, and returns the erases of the most worn block.
fn worst_wear(firmware: Volume, ring: Volume, cuts: Cuts?) -> Size {
  var chip = Chip.new(geometry), rng = random.new(1)
  var device = with Flash = edit chip {
    leb.format()
    leb.attach([firmware, ring], threshold)
  }

  for index in 0..Int(firmware.block_count) {
    with Flash = edit chip { device.replace(firmware, index, "part {index}") }
  }

  for number in 1..=saves {
    if cuts is some(plan) and number % plan.period == 0 {
      chip.cut_power(plan.points[rng.below(plan.points.size)], :scattered(number))
    }

    index = number % Int(ring.block_count)
    with Flash = edit chip { device.replace(ring, index, "event") } catch NoResponse(_) {
      chip.restore_power()
      device = with Flash = edit chip { leb.attach([firmware, ring], threshold) }
    }

    // The cut is called off if the save didn't get that far.
    chip.restore_power()
  }

  for index in 0..Int(firmware.block_count) {
    found = with Flash = edit chip { device.read(firmware, index) }
    if found != "part {index}".bytes { panic("firmware block {index} didn't read back") }
  }

  chip.erase_counts.max() else 0
}

fn compare(firmware_blocks: u32, ring_blocks: u32) {
  firmware = Volume { id: 1, block_count: firmware_blocks }
  ring = Volume { id: 2, block_count: ring_blocks }
  uncut = worst_wear(firmware, ring, none)
  Console.print("{firmware_blocks} of firmware and a ring of {ring_blocks}: {uncut} with no cuts")
  for period in [7, 10, 100] {
    worst = cut_points.map(points => worst_wear(firmware, ring, Cuts { period, points }))
    Console.print("  one save in {period} cut: {worst}")
    if worst.any(erases => erases > uncut * 5 / 4) { panic("the cuts wore out a block") }
  }
}

fn main() {
  compare(40, 20)
  compare(40, 5)
  compare(57, 5)
  compare(58, 5)  // This leaves no block spare.
  compare(0, 20)
}
