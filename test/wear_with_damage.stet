// Measures real erases beside a damaged block of firmware, in a program that attaches for each
// save.
import ../flash { Flash }
import ../leb
import ../simulated { Chip }
import ../tests/contents { home, sample }
import ../tests/loads { Load, check_wear }
import ../tests/traffic_light { data_offset, geometry }

const load = Load { firmware_blocks: 58, log: :ring(2), threshold: 100, saves_per_attach: 1 }

fn damaged_blocks() -> List<Int> {
  device = load.boot()
  var damaged = List<Int>()
  for index in 0..58 {
    found = device.read(load.firmware(), index) catch leb.Error.damaged(_) {
      damaged.push(index)
      continue
    }

    if found != sample(index) { panic("firmware block {index} is wrong") }
  }

  damaged
}

fn main() {
  var chip = Chip.new(geometry)
  var device = with Flash = edit chip {
    leb.format()
    load.install()
  }

  block = home(device, load.firmware(), 30)
  chip.flip_bits(block, data_offset, 1)
  load.keep_saving(edit chip, edit device, 0, 200_000)
  with Flash = edit chip {
    if damaged_blocks() != [30] { panic("the damage wasn't reported") }
  }

  chip.flip_bits(block, data_offset, 1)
  with Flash = edit chip {
    if not damaged_blocks().is_empty() { panic("the damaged copy didn't stay where it was") }
  }

  check_wear("beside a damaged block", chip.erase_counts, percent_of_mean: 125)
}
