// Cuts 100 saves at each operation in turn, while they keep the firmware moving. The bootloader has
// to read all of it every time.
import ../flash { Flash, NoResponse }
import ../leb { Device }
import ../simulated { Chip, Tear }
import ../tests/traffic_light { firmware, installed, load_firmware, roomy, save, tears, version }

fn in_service() -> Device {
  var device = installed(threshold: 0)
  for number in 0..100 { save(edit device, number) }
  device
}

// Returns false if the saves ended before the cut.
fn trial(after: Size, tear: Tear) -> Bool {
  var chip = Chip.new(roomy)
  var device = with Flash = edit chip { in_service() }
  chip.cut_power(after, tear)
  with Flash = edit chip {
    for number in 100..200 { save(edit device, number) }
  } catch NoResponse(_) {
    // The power is back, but any program, erase or mark would cut it, and fail the reads.
    chip.cut_power(0, :nothing)
    image = with Flash = edit chip { load_firmware() }
    if image != version(1) { panic("the firmware is wrong: {image}") }
    return true
  }

  false
}

fn main() {
  for tear in tears {
    var after = 0
    while trial(after, tear) { after += 1 }
    Console.print("{tear}: cut at each of {after} operations")

    // A save takes four operations, and so does a move.
    if after <= 400 { panic("nothing was moved") }
  }
}
