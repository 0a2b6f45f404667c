// Measures real erases on chips with no spare block, under cuts that keep in step with the log.
import ../flash { Flash, Geometry, NoResponse }
import ../leb { Volume }
import ../simulated { Chip }

const geometry = Geometry { block_count: 64, block_size: 4096, page_size: 256 }
const saves = 200_000
const threshold = 100

// One save in `period` is cut during the erase of its old copy.
fn measure(ring_blocks: u32, period: Size) {
  firmware = Volume { id: 1, block_count: 63 - ring_blocks }
  ring = Volume { id: 2, block_count: ring_blocks }
  var chip = Chip.new(geometry)
  var device = with Flash = edit chip {
    leb.format()
    leb.attach([firmware, ring], threshold)
  }

  for index in 0..Int(firmware.block_count) {
    with Flash = edit chip { device.replace(firmware, index, "v1 part {index}") }
  }

  for number in 0..saves {
    index = number % Int(ring_blocks)
    if (number + 1) % period == 0 and device.locate(ring, index) is some(block) {
      chip.cut_power_at_erase(block, :scattered(number))
    }

    with Flash = edit chip { device.replace(ring, index, "event {number}") } catch NoResponse(_) {
      chip.restore_power()
      device = with Flash = edit chip { leb.attach([firmware, ring], threshold) }
    }

    found = with Flash = edit chip { device.read(ring, index) }
    if found != "event {number}".bytes { panic("save {number} was lost") }
  }

  for index in 0..Int(firmware.block_count) {
    found = with Flash = edit chip { device.read(firmware, index) }
    if found != "v1 part {index}".bytes { panic("firmware block {index} didn't read back") }
  }

  worst = chip.erase_counts.max() else 0
  mean = chip.erase_counts.sum() / geometry.block_count
  Console.print("a ring of {ring_blocks}, one save in {period} cut: worst {worst}, mean {mean}")
  if worst > 2 * mean { panic("the cuts wore out a block") }
}

fn main() {
  measure(ring_blocks: 20, period: 7)
  measure(ring_blocks: 1, period: 2)
}
