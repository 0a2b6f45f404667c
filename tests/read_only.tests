// Attaching just to read. read_only_cuts.tests has the blocks that a cut left with two copies.

import ../flash { Flash, NoResponse }
import ../leb { Reader, Volume }
import ../simulated { Chip }
import ./contents { home, texts }
import ./fixtures { all_headers_size, tears, writes_so_far }
import ./traffic_light {
  boot, data_offset, events, firmware, installed, roomy, save, stage_v2, version,
}

with Flash = Chip.new(roomy)

test "with nothing unfinished, a reader's answers are those of an ordinary attach" {
  var device = installed()
  for number in 0..100 { save(edit device, number) }
  (writes, start) = (writes_so_far(), Flash.bytes_read)
  reader = leb.attach_read_only([firmware, events])
  expect Flash.bytes_read - start == 128 * all_headers_size
  expect texts(reader, firmware) == version(1)
  expect texts(reader, events) == List.filled_by(20, index => "event {80 + index}")
  expect reader.block_capacity() == 3584 and reader.spare_blocks() == 67

  device = boot()
  expect reader.erase_counts() == device.erase_counts()
  for volume in [firmware, events] {
    for index in 0..Int(volume.block_count) {
      expect reader.locate(volume, index) == home(device, volume, index)
    }
  }

  expect writes_so_far() == writes
}

test "a reader leaves an open update on the chip, and counts its blocks as spare" {
  var device = installed()
  device.begin_update(firmware)
  stage_v2(edit device, 0, 40)
  (writes, erases) = (writes_so_far(), Flash.erase.calls.size)
  for _ in 0..2 {
    reader = leb.attach_read_only([firmware, events])
    expect texts(reader, firmware) == version(1) and reader.spare_blocks() == 67
    expect reader.erase_counts() == device.erase_counts() and writes_so_far() == writes
  }

  device = boot()
  expect Flash.erase.calls.size - erases == 41
  expect texts(device, firmware) == version(1) and device.spare_blocks() == 67
}

test "a reader reports damage for that block alone, and only while it lasts" {
  var device = installed(), data: List<u8> = [1]
  for number in 0..100 { save(edit device, number) }
  (block, writes) = (home(device, firmware, 30), writes_so_far())
  Flash.flip_bits(block, data_offset, 1)
  reader = leb.attach_read_only([firmware, events])
  expect reader.read_into(firmware, 30, edit data) fails :damaged(leb.Address {
    volume: 1,
    index: 30,
  })

  expect data.is_empty()
  for index, text in version(1) {
    if index != 30 { expect reader.read(firmware, index) == text.bytes }
  }

  Flash.flip_bits(block, data_offset, 1)
  expect reader.read(firmware, 30) == "v1 part 30".bytes and writes_so_far() == writes
}

test "a read-only attach refuses the chips and volumes that an ordinary one does" {
  expect leb.attach_read_only([firmware, events]) fails :not_formatted
  expect writes_so_far() == 0

  _ = installed()
  writes = writes_so_far()
  expect leb.attach_read_only([firmware, firmware]) fails :duplicate_volume(1)
  longer = Volume { ..events, block_count: 88 }
  expect leb.attach_read_only([firmware, longer]) fails :chip_too_small(129)
  Flash.report_block_count(126)
  expect leb.attach_read_only([firmware, events]) fails :incompatible(_)
  expect writes_so_far() == writes
}

test "a reader gives no bytes for a block that's empty, undeclared or out of reach" {
  _ = installed()
  reader = leb.attach_read_only([firmware, events])
  var data: List<u8> = [1]
  reader.read_into(events, 0, edit data)
  expect data.is_empty() and reader.locate(events, 0) is none
  expect reader.read(firmware, each(-1, 40)) fails :no_such_block(1, _)
  expect reader.locate(Volume { ..firmware, block_count: 41 }, 0) fails :unknown_volume(1)

  Flash.cut_power(0, :nothing)
  expect Flash.erase(127) fails NoResponse {}
  expect reader.read_into(firmware, 0, edit data) fails NoResponse {}
  expect data.is_empty()
}

// The commit takes 85 operations.
test "wherever a commit is cut, a reader gives the whole version that an ordinary attach does" {
  var device = installed()
  device.begin_update(firmware)
  stage_v2(edit device, 0, 40)
  after = each(0..=85)
  Flash.cut_power(after, each(tears))
  device.commit_update() catch NoResponse(_) { expect after < 85 }
  Flash.restore_power()

  writes = writes_so_far()
  reader = leb.attach_read_only([firmware, events])
  shown = texts(reader, firmware)
  expect shown == version(1) or shown == version(2)
  expect reader.spare_blocks() == 67 and writes_so_far() == writes
  expect texts(boot(), firmware) == shown
}
