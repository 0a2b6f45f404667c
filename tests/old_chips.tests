// Chips that were written in version 1 of the format.

import codec
import ../flash { Flash }
import ../simulated { Chip }
import ./traffic_light { boot, expect_contents, geometry, save }

with Flash = Chip.new(geometry)

// The package wrote this in version 1: the firmware, 100 saves, and a replacement of firmware block
// 0 that was cut before its data. It has a line for each block, and a word for each page in use.
const image: [u8] = embed "version_1_chip.hex"

// Puts that on the chip, and returns the counts in its wear headers.
fn load_old_chip() -> List<Int> {
  var counts = List<Int>()
  for block, line in image.utf8_lossy().lines() {
    for page, word in line.words().list() {
      var bytes = codec.from_hex(word) else panic("the image isn't hex")
      bytes.grow_to(256, flash.erased)
      Flash.program(block, 256 * page, bytes)
      if page == 0 { counts.push(Int(bytes.load_le64(16))) }
    }
  }

  counts
}

test "an old chip attaches with its data and counts, and takes changes" {
  counts = load_old_chip()
  var device = boot()
  expect_contents(device, saves: 100)
  for block, count in counts {
    expect device.erase_counts()[block] == count + Flash.erase_counts[block]
  }

  for number in 100..10_100 { save(edit device, number) }
  expect_contents(boot(), saves: 10_100)
}
