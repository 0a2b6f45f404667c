// Measures real erases beside a damaged block of firmware, in a program that attaches for each
// save.
import ../flash { Flash, Geometry }
import ../leb { Device, Volume }
import ../simulated { Chip }

const geometry = Geometry { block_count: 64, block_size: 4096, page_size: 256 }
const firmware = Volume { id: 1, block_count: 58 }
const events = Volume { id: 2, block_count: 2 }
const data_offset = 512

fn boot() -> Device { leb.attach([firmware, events], wear_threshold: 100) }

// Returns the physical block that firmware block 30 is in.
fn install() -> Size {
  leb.format()
  var device = boot()
  for index in 0..58 { device.replace(firmware, index, "v1 part {index}") }
  device.locate(firmware, 30) else panic("the block is empty")
}

fn damaged_blocks() -> List<Int> {
  device = boot()
  var damaged = List<Int>()
  for index in 0..58 {
    found = device.read(firmware, index) catch leb.Error.damaged(_) {
      damaged.push(index)
      continue
    }

    if found != "v1 part {index}".bytes { panic("firmware block {index} is wrong") }
  }

  damaged
}

fn main() {
  var chip = Chip.new(geometry)
  block = with Flash = edit chip { install() }
  chip.flip_bits(block, data_offset, 1)
  with Flash = edit chip {
    for number in 0..200_000 {
      var device = boot()
      device.replace(events, number % 2, "event {number}")
    }

    if damaged_blocks() != [30] { panic("the damage wasn't reported") }
  }

  chip.flip_bits(block, data_offset, 1)
  with Flash = edit chip {
    if not damaged_blocks().is_empty() { panic("the damaged copy didn't stay where it was") }
  }

  (worst, mean) = (chip.erase_counts.max() else 0, chip.erase_counts.sum() / 64)
  Console.print("mean {mean}, worst {worst}")
  if 4 * worst > 5 * mean { panic("a block is wearing out") }
}
