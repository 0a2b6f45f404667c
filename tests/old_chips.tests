// Chips that were written in versions 1 and 2 of the format.

import codec
import crc
import ../flash { Flash, NoResponse }
import ../leb
import ../simulated { Chip }
import ./contents { texts }
import ./fixtures { tears }
import ./traffic_light {
  boot, events, firmware, geometry, is_intact, load_firmware, roomy, save, stage_v2, version,
}

with Flash = Chip.new(geometry)

// The package wrote this in version 1: the firmware, 100 saves, and a replacement of firmware block
// 0 that was cut before its data. It has a line for each block, and a word for each page in use.
const version_1: [u8] = embed "version_1_chip.hex"

// And this in version 2, on 128 blocks: the firmware and 100 saves.
const version_2: [u8] = embed "version_2_chip.hex"

type OldFormat = version_1 | version_2

// Puts one on the chip, and returns the counts in its wear headers.
fn load_old_chip(format: OldFormat) -> List<Int> {
  image = if format is :version_1 { version_1 } else { version_2 }
  var counts = List<Int>()
  for block, line in image.utf8_lossy().lines() {
    for page, word in line.words().list() {
      var bytes = codec.from_hex(word) else panic("the image isn't hex")
      bytes.grow_to(geometry.page_size, flash.erased)
      Flash.program(block, geometry.page_size * page, bytes)
      if page == 0 { counts.push(Int(bytes.load_le64(16))) }
    }
  }

  counts
}

test "an old chip attaches with its data and counts, and takes changes" {
  counts = load_old_chip(:version_1)
  var device = boot()
  expect is_intact(device, saves: 100)
  for block, count in counts {
    expect device.erase_counts()[block] == count + Flash.erase_counts[block]
  }

  for number in 100..10_100 { save(edit device, number) }
  expect is_intact(boot(), saves: 10_100)
}

// The first free block is number 44.
test "a version 1 chip's first change records its block count, without moving any data" {
  _ = load_old_chip(:version_1)
  var device = boot()
  device.replace(events, 19, each("", "event"))
  expect device.move_count == 0 and Flash.erase_counts[..40] == [0; 40]
  Flash.report_block_count(each(45..64))
  expect boot() fails :incompatible(_)
}

test "attaching a version 1 chip once with the wrong block count doesn't record that" {
  _ = load_old_chip(:version_1)
  Flash.report_block_count(62)
  _ = boot()
  Flash.report_block_count(64)
  expect is_intact(boot(), saves: 100)
}

test "a version 1 chip's first change can be cut at any point" {
  _ = load_old_chip(:version_1)
  var device = boot()
  Flash.cut_power(each(0..8), each(tears))
  expect device.replace(firmware, 0, "v2") fails NoResponse {}
  Flash.restore_power()
  device = boot()
  found = device.read(firmware, 0)
  expect found == "v2".bytes or found == "v1 part 0".bytes

  device.replace(firmware, 0, "v1 part 0")
  expect is_intact(boot(), saves: 100)
  Flash.report_block_count(62)
  expect boot() fails :incompatible(_)
}

test "a version 1 chip takes an update, which records its block count as any change does" {
  _ = load_old_chip(:version_1)
  var device = boot()
  device.begin_update(firmware)
  stage_v2(edit device, 0, 2)
  device.commit_update()
  expect texts(boot(), firmware) == version(2)[..2] + version(1)[2..]
  Flash.report_block_count(62)
  expect boot() fails :incompatible(_)
}

// The two copies have different kinds of tally.
test "a reader takes the cut move of a version 1 copy for a move" {
  _ = load_old_chip(:version_1)
  var device = boot(threshold: 0)
  Flash.cut_power_at_erase(try device.locate(firmware, 1), each(tears))
  loop {
    save(edit device, 0) catch NoResponse(_) { break }
  }

  Flash.restore_power()
  expect load_firmware() == version(1)
}

fn is_sound(header: [u8], magic: Str) -> Bool {
  header.starts_with(magic) and header.load_le32(28) == crc.crc32c(0, header[..28])
}

// Stands in for version 2's attach, with none of the layer's code. Returns none if that would fail
// with `incompatible`, and otherwise every copy of the firmware that it would find, in order.
fn firmware_seen_by_version_2() -> List<Text>? {
  var copies = List<(u32, Text)>(), raw = [u8(0); 600]
  for block in 0..128 {
    Flash.read(block, 0, edit raw)
    if is_sound(raw, "LEBW") and codec.hex(raw[4..16]) != "800000000010000000010080" { return none }
    at = [256, 288].first_where(offset => is_sound(raw[offset..], "LEBO")) else continue
    if raw.load_le64(at + 12) % (1 << 43) > 1 << 42 { return none }
    text = raw[512..512 + raw.load_le32(at + 20)].utf8_lossy()
    if raw.load_le16(at + 6) == firmware.id { copies.push((raw.load_le32(at + 8), text)) }
  }

  copies.sorted().map(((_, text)) => text)
}

// The update takes 326 operations.
test "version 2 attaches its chip until an update begins, and never sees a mixture"
    with Flash = Chip.new(roomy) {
  set_time_limit(120s)
  counts = load_old_chip(:version_2)
  var device = boot()
  expect is_intact(device, saves: 100)
  expect device.erase_counts() == counts
  for number in 100..200 { save(edit device, number) }
  expect firmware_seen_by_version_2() == version(1)

  (after, tear) = (each(0..=326), each(tears[..3]))
  Flash.cut_power(after, tear)
  {
    device.begin_update(firmware)
    for number in 0..40 {
      stage_v2(edit device, 39 - number, 40 - number)
      save(edit device, number)
    }

    device.commit_update()
  } catch NoResponse(_) {
    expect after < 326
  }

  Flash.restore_power()
  is_begun = after > 0 or tear is :everything
  expect firmware_seen_by_version_2() == if is_begun { none } else { version(1) }
  if after == 326 { expect texts(boot(), firmware) == version(2) }
}

test "version 2 attaches its chip again once an update has been given up"
    with Flash = Chip.new(roomy) {
  _ = load_old_chip(:version_2)
  var device = boot()
  device.begin_update(firmware)
  stage_v2(edit device, 0, 40)
  if each(false, true) { device.abandon_update() } else { _ = boot() }
  expect firmware_seen_by_version_2() == version(1)
}
