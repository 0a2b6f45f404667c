// Chips that were written in version 1 of the format.

import codec
import ../flash { Flash, NoResponse }
import ../simulated { Chip }
import ./fixtures { tears }
import ./traffic_light { boot, events, expect_contents, firmware, geometry, save }

with Flash = Chip.new(geometry)

// The package wrote this in version 1: the firmware, 100 saves, and a replacement of firmware block
// 0 that was cut before its data. It has a line for each block, and a word for each page in use.
const image: [u8] = embed "version_1_chip.hex"

// Puts that on the chip, and returns the counts in its wear headers.
fn load_old_chip() -> List<Int> {
  var counts = List<Int>()
  for block, line in image.utf8_lossy().lines() {
    for page, word in line.words().list() {
      var bytes = codec.from_hex(word) else panic("the image isn't hex")
      bytes.grow_to(256, flash.erased)
      Flash.program(block, 256 * page, bytes)
      if page == 0 { counts.push(Int(bytes.load_le64(16))) }
    }
  }

  counts
}

test "an old chip attaches with its data and counts, and takes changes" {
  counts = load_old_chip()
  var device = boot()
  expect_contents(device, saves: 100)
  for block, count in counts {
    expect device.erase_counts()[block] == count + Flash.erase_counts[block]
  }

  for number in 100..10_100 { save(edit device, number) }
  expect_contents(boot(), saves: 10_100)
}

// The first free block is number 44.
test "its first change records its block count, without moving any data" {
  _ = load_old_chip()
  var device = boot()
  device.replace(events, 19, each("", "event"))
  expect device.move_count == 0 and Flash.erase_counts[..40] == [0; 40]
  Flash.report_block_count(each(45..64))
  expect boot() fails :incompatible(_)
}

test "attaching it once with the wrong count doesn't record that" {
  _ = load_old_chip()
  Flash.report_block_count(62)
  _ = boot()
  Flash.report_block_count(64)
  expect_contents(boot(), saves: 100)
}

test "its first change can be cut at any point" {
  _ = load_old_chip()
  var device = boot()
  Flash.cut_power(each(0..8), each(tears))
  expect device.replace(firmware, 0, "v2") fails NoResponse {}
  Flash.restore_power()
  device = boot()
  found = device.read(firmware, 0)
  expect found == "v2".bytes or found == "v1 part 0".bytes

  device.replace(firmware, 0, "v1 part 0")
  expect_contents(boot(), saves: 100)
  Flash.report_block_count(62)
  expect boot() fails :incompatible(_)
}
