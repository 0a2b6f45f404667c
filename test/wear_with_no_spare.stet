// Measures real erases on chips with no spare block, under cuts that keep in step with the log.
import ../simulated { Chip }
import ../tests/loads { Load, check_wear, one_in }
import ../tests/traffic_light { geometry }

// One save in `period` is cut during the erase of its old copy.
fn measure(ring_blocks: u32, period: Size) {
  load = Load {
    firmware_blocks: 63 - ring_blocks,
    log: :ring(ring_blocks),
    threshold: 100,
    cuts: one_in(period),
  }

  var chip = Chip.new(geometry)
  load.run(edit chip, saves: 200_000)
  label = "a ring of {ring_blocks}, one save in {period} cut"
  check_wear(label, chip.erase_counts, percent_of_mean: 200)
}

fn main() {
  measure(ring_blocks: 20, period: 7)
  measure(ring_blocks: 1, period: 2)
}
