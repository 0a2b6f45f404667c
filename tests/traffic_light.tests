// A chip and a load of a realistic size.

import ../flash { Geometry }
import ../leb { Device, Reader, Volume }

pub const geometry = Geometry { block_count: 64, block_size: 4096, page_size: 256 }

// This one has room to stage all of the firmware.
pub const roomy = Geometry { ..geometry, block_count: 128 }
pub const owner_offset = 256
pub const data_offset = 512

pub const firmware = Volume { id: 1, block_count: 40 }
pub const events = Volume { id: 2, block_count: 20 }

pub fn boot(threshold: Size = 100) -> Device { leb.attach([firmware, events], threshold) }

// Formats the chip, and writes the firmware.
pub fn installed(threshold: Size = 100) -> Device {
  leb.format()
  var device = boot(threshold)
  for index in 0..40 { device.replace(firmware, index, "v1 part {index}") }
  device
}

pub fn save(edit device: Device, number: Int) {
  device.replace(events, number % 20, "event {number}")
}

// Checks every block, once the ring has been filled.
pub fn expect_contents(device: Device, saves: Size) {
  for index in 0..40 {
    expect device.read(firmware, index) == "v1 part {index}".bytes
  }

  for number in saves - 20..saves {
    expect device.read(events, number % 20) == "event {number}".bytes
  }
}

pub fn stage_v2(edit device: Device, from: Int, to: Int) {
  for index in from..to { device.stage(index, "v2 part {index}") }
}

// Returns every block of one version of the firmware.
pub fn version(number: Int) -> List<Text> { List.filled_by(40, index => "v{number} part {index}") }

// Returns every block of version 1, with one of them empty.
pub fn v1_without(index: Int) -> List<Text> {
  var parts = version(1)
  parts[index] = ""
  parts
}

pub fn texts(device: Device, volume: Volume) -> List<Text> {
  List.filled_by(volume.block_count, index => device.read(volume, index).utf8_lossy())
}

pub fn read_all(reader: Reader, volume: Volume) -> List<Text> {
  List.filled_by(volume.block_count, index => reader.read(volume, index).utf8_lossy())
}
