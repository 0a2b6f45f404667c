// A chip and a load of a realistic size, for the tests and the scripts in test/.

import ../flash { Geometry }
import ../leb { Device, Volume }
import ../simulated { Tear }
import ./contents { texts }

pub const geometry = Geometry { block_count: 64, block_size: 4096, page_size: 256 }

// This one has room to stage all of the firmware.
pub const roomy = Geometry { ..geometry, block_count: 128 }

// Where the parts of a block are. The wear header is at 0.
pub const owner_offset = 256
pub const second_owner_offset = 288
pub const data_offset = 512

pub const firmware = Volume { id: 1, block_count: 40 }
pub const events = Volume { id: 2, block_count: 20 }

// These spare or take the wear header, either owner header and the data, in a program or an erase.
pub const tears: List<Tear> = [
  :nothing,
  :everything,
  :scattered(1),
  :only(0, 8),   // Part of one header.
  :only(0, 40),  // All of one, and part of the next.
  :only(8, geometry.block_size),
  :only(owner_offset, second_owner_offset),
  :only(owner_offset, data_offset),
  :only(data_offset, geometry.block_size),
]

pub fn boot(threshold: Size = 100) -> Device { leb.attach([firmware, events], threshold) }

// Formats the chip, and writes the firmware.
pub fn installed(threshold: Size = 100) -> Device {
  leb.format()
  var device = boot(threshold)
  for index in 0..40 { device.replace(firmware, index, "v1 part {index}") }
  device
}

pub fn save(edit device: Device, number: Int) {
  device.replace(events, number % 20, "event {number}")
}

// Returns every block of the ring after this many saves.
pub fn log_after(saves: Size) -> List<Text> {
  var ring = List<Text>.filled(20, "")
  for number in 0..saves { ring[number % 20] = "event {number}" }
  ring
}

// Whether every block is as the install and this many saves left it.
pub fn is_intact(device: Device, saves: Size) -> Bool {
  texts(device, firmware) == version(1) and texts(device, events) == log_after(saves)
}

// Reads the firmware as a bootloader does.
pub fn load_firmware() -> List<Text> { texts(leb.attach_read_only([firmware]), firmware) }

pub fn stage_v2(edit device: Device, from: Int, to: Int) {
  for index in from..to { device.stage(index, "v2 part {index}") }
}

// Returns every block of one version of the firmware.
pub fn version(number: Int) -> List<Text> { List.filled_by(40, index => "v{number} part {index}") }

// Returns every block of version 1, with one of them empty.
pub fn v1_without(index: Int) -> List<Text> {
  var parts = version(1)
  parts[index] = ""
  parts
}
