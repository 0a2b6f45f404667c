// Cuts 100 saves at each operation in turn, while they keep the firmware moving. The bootloader has
// to read all of it every time.
import ../flash { Flash, Geometry, NoResponse }
import ../leb { Device, Volume }
import ../simulated { Chip, Tear }

const geometry = Geometry { block_count: 128, block_size: 4096, page_size: 256 }
const firmware = Volume { id: 1, block_count: 40 }
const events = Volume { id: 2, block_count: 20 }

// These spare or take the wear header, either owner header and the data, in a program or an erase.
const tears: List<Tear> = [
  :nothing,
  :everything,
  :scattered(1),
  :only(0, 8),
  :only(0, 40),
  :only(8, 4096),
  :only(256, 288),
  :only(256, 512),
  :only(512, 4096),
]

fn save(edit device: Device, from: Int, to: Int) {
  for number in from..to { device.replace(events, number % 20, "event {number}") }
}

fn in_service() -> Device {
  leb.format()
  var device = leb.attach([firmware, events], wear_threshold: 0)
  for index in 0..40 { device.replace(firmware, index, "v1 part {index}") }
  save(edit device, 0, 100)
  device
}

fn load_firmware() {
  reader = leb.attach_read_only([firmware])
  for index in 0..40 {
    if reader.read(firmware, index) != "v1 part {index}".bytes { panic("block {index} is wrong") }
  }
}

// Returns false if the saves ended before the cut.
fn trial(after: Size, tear: Tear) -> Bool {
  var chip = Chip.new(geometry)
  var device = with Flash = edit chip { in_service() }
  chip.cut_power(after, tear)
  with Flash = edit chip { save(edit device, 100, 200) } catch NoResponse(_) {
    // The power is back, but any program, erase or mark would cut it, and fail the reads.
    chip.cut_power(0, :nothing)
    with Flash = edit chip { load_firmware() }
    return true
  }

  false
}

fn main() {
  for tear in tears {
    var after = 0
    while trial(after, tear) { after += 1 }
    Console.print("{tear}: cut at each of {after} operations")

    // A save takes four operations, and so does a move.
    if after <= 400 { panic("nothing was moved") }
  }
}
