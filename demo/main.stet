// A traffic light keeps its firmware and an event log on one simulated chip, and loses power now
// and then. It's run with and without wear leveling.
import random
import ../flash { Flash, Geometry, NoResponse }
import ../leb { Device, Volume }
import ../simulated { Chip }

const geometry = Geometry { block_count: 16, block_size: 4096, page_size: 256 }
const firmware = Volume { id: 1, block_count: 10 }
const events = Volume { id: 2, block_count: 3 }
const saves = 3000

fn boot(wear_threshold: Size) -> Device {
  leb.attach([firmware, events], wear_threshold) catch leb.Error.not_formatted {
    leb.format()
    leb.attach([firmware, events], wear_threshold)
  }
}

fn firmware_part(index: Int) -> Text { "firmware part {index}; ".repeat(100) }

fn install_firmware(edit device: Device) {
  for index in 0..Int(firmware.block_count) {
    device.replace(firmware, index, firmware_part(index))
  }
}

// The log is a ring, in which each save replaces the oldest.
fn save_events(edit device: Device, number: Int) {
  device.replace(events, number % Int(events.block_count), "cycle {number}: red, green, amber")
}

fn run(wear_threshold: Size) {
  var chip = Chip.new(geometry), rng = random.new(1), power_cuts = 0
  var device = with Flash = edit chip { boot(wear_threshold) }
  with Flash = edit chip { install_firmware(edit device) }
  for number in 0..saves {
    if number % 500 == 250 {
      chip.cut_power(after: rng.below(4), tear: :scattered(number))
    }

    with Flash = edit chip { save_events(edit device, number) } catch NoResponse(_) {
      power_cuts += 1
      chip.restore_power()
      device = with Flash = edit chip { boot(wear_threshold) }
    }
  }

  Console.print("Threshold {wear_threshold}, after {saves} saves and {power_cuts} power cuts:")
  with Flash = edit chip { print_contents(device) }
  print_wear(device, chip.erase_counts)
}

fn print_contents(device: Device) {
  parts = List.filled_by(firmware.block_count, index => index)
  intact = parts.count(index => device.read(firmware, index) == firmware_part(index).bytes)
  newest = device.read(events, (saves - 1) % Int(events.block_count))
  Console.print("  {intact} of {parts.size} firmware blocks are intact")
  Console.print("  the log ends with \"{newest.utf8_lossy()}\"")
}

fn print_wear(device: Device, erase_counts: [Size]) {
  var labels = List.filled(erase_counts.size, "free")
  for (volume, name) in [(firmware, "firmware"), (events, "events")] {
    for index in 0..Int(volume.block_count) {
      if device.locate(volume, index) is some(block) { labels[block] = name }
    }
  }

  for block, count in erase_counts {
    bar = "#".repeat(count.ceil_div(10))
    Console.print("  block {block.zero_pad(2)}  {labels[block].pad_end(8)} {bar} {count} erases")
  }
}

fn main() {
  run(wear_threshold: 100_000)
  Console.print("")
  run(wear_threshold: 20)
}
