// Measures how often blocks are really erased while the power keeps failing, over a whole life of
// saves.
import ../flash { Geometry }
import ../simulated { Chip }
import ../tests/loads { Load, one_in, wear_of }

const geometry = Geometry { block_count: 64, block_size: 160, page_size: 16 }
const saves = 200_000

// The cuts fall on the erase of the old copy, anywhere in the save, or anywhere in it and its move.
const cut_points: List<List<Size>> = [[2], [0, 1, 2, 3], [0, 1, 2, 3, 4, 5, 6, 7]]

fn worst_wear(load: Load) -> Size {
  var chip = Chip.new(geometry)
  load.run(edit chip, saves)
  wear_of(chip.erase_counts).worst
}

fn compare(firmware_blocks: u32, ring_blocks: u32) {
  load = Load { firmware_blocks, log: :ring(ring_blocks), threshold: 100 }
  uncut = worst_wear(load)
  Console.print("{firmware_blocks} of firmware and a ring of {ring_blocks}: {uncut} with no cuts")
  for period in [7, 10, 100] {
    worst = cut_points.map(points => {
      worst_wear(Load { ..load, cuts: one_in(period), cut_point: :drawn_from(points) })
    })

    Console.print("  one save in {period} cut: {worst}")
    if worst.any(erases => erases > uncut * 5 / 4) { panic("the cuts wore out a block") }
  }
}

fn main() {
  compare(40, 20)
  compare(40, 5)
  compare(57, 5)
  compare(58, 5)  // This leaves no block spare.
  compare(0, 20)
}
