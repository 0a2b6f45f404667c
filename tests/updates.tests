// Updates with the power on. update_cuts.tests has the rest.

import ../flash { Flash, Geometry, NoResponse }
import ../leb { Device, Volume }
import ../simulated { Chip }
import ./contents { home, sample, texts }
import ./fixtures { block_with, tears, writes_so_far }
import ./traffic_light {
  boot, data_offset, events, firmware, installed, owner_offset, roomy, save, second_owner_offset,
  stage_v2, v1_without, version,
}

with Flash = Chip.new(roomy)

fn updating() -> Device {
  var device = installed()
  device.begin_update(firmware)
  device
}

// Checks the firmware and the spare blocks, before and after an attach that has to write nothing.
fn expect_ended(device: Device, expected: [Text], spare: Int = 67) {
  expect texts(device, firmware) == expected and device.spare_blocks() == spare
  writes = writes_so_far()
  again = boot()
  expect texts(again, firmware) == expected and again.spare_blocks() == spare
  expect texts(again, events) == texts(device, events) and writes_so_far() == writes
}

test "staged blocks show only in a preview, and each takes one spare block" {
  var device = updating()
  expect device.spare_blocks() == 66
  device.stage(3, "a")
  device.stage(3, sample(1, 3584))
  device.stage(4, [])
  expect device.spare_blocks() == 64 and texts(device, firmware) == version(1)
  expect device.preview(3) == sample(1, 3584) and device.preview(4).is_empty()
  expect device.preview(5) == "v1 part 5".bytes
  expect device.preview(each(-1, 40)) fails :no_such_block(1, _)
}

test "an update that's abandoned, or dropped by an attach, leaves the old data and all the room" {
  var device = updating()
  stage_v2(edit device, 0, each(0, 1, 40))
  save(edit device, 0)
  if each(false, true) { device.abandon_update() } else { device = boot() }
  expect_ended(device, version(1))
  expect device.read(events, 0) == "event 0".bytes
  device.replace(firmware, 0, "v3")
  expect boot().read(firmware, 0) == "v3".bytes
}

test "an update can't be used unless one is open, or begun on an unknown volume" {
  var device = installed()
  writes = writes_so_far()
  expect device.begin_update(Volume { id: 1, block_count: 41 }) fails :unknown_volume(1)
  expect device.stage(0, "x") fails :no_update
  expect device.preview(0) fails :no_update
  expect device.commit_update() fails :no_update
  expect device.abandon_update() fails :no_update
  expect writes_so_far() == writes
}

test "an update can't be used after an interruption" {
  var device = updating()
  Flash.cut_power(0, :everything)
  expect device.stage(0, "x") fails NoResponse {}
  Flash.restore_power()
  expect device.begin_update(events) fails :interrupted
  expect device.stage(0, "x") fails :interrupted
  expect device.preview(0) fails :interrupted
  expect device.commit_update() fails :interrupted
  expect device.abandon_update() fails :interrupted
}

test "an update can't be used after the power fails while a commit is checking the staged blocks" {
  var device = updating()
  device.stage(0, "x")
  Flash.cut_power(0, :nothing)
  expect Flash.erase(127) fails NoResponse {}
  expect device.commit_update() fails NoResponse {}
  Flash.restore_power()
  expect device.commit_update() fails :interrupted
  expect_ended(boot(), version(1))
}

test "with no spare block, beginning an update is refused"
    with Flash = Chip.new(Geometry { ..roomy, block_count: 61 }) {
  var device = installed()
  writes = writes_so_far()
  expect device.begin_update(firmware) fails :no_room_for_update
  expect device.stage(0, "x") fails :no_update
  expect device.spare_blocks() == 0 and writes_so_far() == writes
}

test "on a chip that has worn out, staging and committing fail, and abandoning works" {
  var device = updating()
  stage_v2(edit device, 0, 10)
  tear = each(tears[..3])
  for block in 0..128 { Flash.wear_out(block, tear) }
  if each(false, true) {
    expect device.stage(each(0, 10), "v3") fails :out_of_good_blocks
  }

  expect device.commit_update() fails :out_of_good_blocks
  expect texts(device, firmware) == version(1)
  expect device.preview(0) == "v2 part 0".bytes and device.preview(10) == "v1 part 10".bytes
  if each(false, true) { device.abandon_update() } else { device = boot() }
  expect_ended(device, version(1), spare: -21)
}

test "a beginning that finds the chip worn out opens no update" {
  var device = installed()
  for block in 0..128 { Flash.wear_out(block, :everything) }
  expect device.begin_update(firmware) fails :out_of_good_blocks
  expect device.abandon_update() fails :no_update
  expect_ended(device, version(1), spare: -21)
}

test "all the firmware is updated while the log runs" {
  var device = updating()
  for number in 0..40 {
    stage_v2(edit device, 39 - number, 40 - number)
    save(edit device, number)
  }

  expect device.spare_blocks() == 26
  expect device.read(firmware, 7) == "v1 part 7".bytes and device.preview(7) == "v2 part 7".bytes
  device.commit_update()
  expect device.read(events, 0) == "event 20".bytes
  expect_ended(device, version(2))
}

test "the last bytes staged count, and nothing else may change the volume" {
  var device = updating(), expected = version(1)
  device.stage(3, "a")
  device.stage(3, "b")
  device.stage(4, [])
  writes = writes_so_far()
  expect device.replace(firmware, 9, "x") fails :volume_being_updated(1)
  expect device.discard(firmware, 9) fails :volume_being_updated(1)
  expect device.begin_update(each(events, firmware)) fails :update_already_open(1)
  expect device.stage(40, "x") fails :no_such_block(1, 40)
  expect device.stage(3, sample(0, 3585)) fails :too_much_data(3584)
  expect writes_so_far() == writes and device.spare_blocks() == 64

  device.commit_update()
  expected[3] = "b"
  expected[4] = ""
  expect device.locate(firmware, 4) is none
  expect device.commit_update() fails :no_update
  expect_ended(device, expected)
}

test "a block that's empty already can be staged with no bytes, and takes a spare one" {
  var device = installed()
  erases = Flash.erase_counts.sum()
  for _ in 0..2 {
    device.discard(firmware, 7)
    expect Flash.erase_counts.sum() == erases + 2
  }

  device.begin_update(firmware)
  device.stage(7, [])
  expect device.spare_blocks() == 65
  device.commit_update()
  expect device.locate(firmware, 7) is none
  expect_ended(device, v1_without(7))
}

test "a volume that's left out, or updated while it's declared with no blocks, keeps its data" {
  _ = installed()
  var device = leb.attach([], wear_threshold: 100)
  expect device.spare_blocks() == 87
  expect device.read(firmware, 0) fails :unknown_volume(1)

  shrunk = Volume { id: 1, block_count: 0 }
  device = leb.attach([shrunk], wear_threshold: 100)
  expect device.spare_blocks() == 87
  expect device.read(shrunk, 0) fails :no_such_block(1, 0)
  device.begin_update(shrunk)
  expect device.stage(0, "x") fails :no_such_block(1, 0)
  device.commit_update()
  expect_ended(boot(), version(1))
}

test "a later commit doesn't bring back what was abandoned or dropped" {
  var device = updating(), expected = version(1)
  stage_v2(edit device, 0, 10)
  device.abandon_update()
  device.begin_update(firmware)
  stage_v2(edit device, 10, 20)
  device = boot()
  device.begin_update(firmware)
  device.stage(20, "v3")
  device.commit_update()
  expected[20] = "v3"
  expect_ended(device, expected)
}

test "giving up a later update doesn't undo a commit" {
  var device = updating()
  stage_v2(edit device, 0, 40)
  device.commit_update()
  if each(false, true) { device = boot() }
  device.begin_update(firmware)
  device.stage(39, "v3")
  if each(false, true) { device.abandon_update() } else { device = boot() }
  expect_ended(device, version(2))
}

test "with nothing staged, a commit succeeds, even on a chip that has worn out" {
  var device = updating()
  is_worn_out = each(false, true)
  for block in 0..128 {
    if is_worn_out { Flash.wear_out(block, :nothing) }
  }

  device.commit_update()
  expect_ended(device, version(1), spare: 67 - Int(is_worn_out))
}

test "damage stops a commit until it's staged again, and later harms only its own block" {
  var device = updating()
  stage_v2(edit device, 20, 40)
  stage_v2(edit device, 0, 20)
  for index in [12, 30] {
    Flash.flip_bits(block_with("v2 part {index}"), data_offset, 1)
  }

  for index in [12, 30] {
    address = leb.Address { volume: 1, index: u32(index) }
    expect device.preview(index) fails :damaged(address)
    expect device.commit_update() fails :damaged(address)
    expect texts(device, firmware) == version(1)
    stage_v2(edit device, index, index + 1)
  }

  device.commit_update()
  block = home(device, firmware, 30)
  Flash.flip_bits(block, data_offset, 1)
  device = boot()
  expect device.read(firmware, 30) fails :damaged(leb.Address { volume: 1, index: 30 })
  for index, text in version(2) {
    if index != 30 { expect device.read(firmware, index) == text.bytes }
  }

  Flash.flip_bits(block, data_offset, 1)
  expect_ended(device, version(2))
}

test "a staged block with damage in both its owner headers stops a commit" {
  var device = updating()
  stage_v2(edit device, 0, 3)
  for offset in [owner_offset, second_owner_offset] {
    Flash.flip_bits(block_with("v2 part 1"), offset, 1)
  }

  expect device.commit_update() fails :damaged(leb.Address { volume: 1, index: 1 })
  expect_ended(boot(), version(1))
}

test "one sound header is enough to show that an update was left open" {
  var device = updating()
  record = block_with("LEBO")
  stage_v2(edit device, 0, 3)
  for offset in [0, each(owner_offset, second_owner_offset) + 8, data_offset] {
    Flash.flip_bits(record, offset, 1)
  }

  expect_ended(boot(), version(1))
}

test "an update that takes every spare block leaves room for the log and the commit"
    with Flash = Chip.new(Geometry { ..roomy, block_count: 64 }) {
  var device = updating()
  stage_v2(edit device, 0, 2)
  writes = writes_so_far()
  expect device.stage(2, each("", "v2 part 2")) fails :no_room_for_update
  expect device.spare_blocks() == 0 and writes_so_far() == writes
  stage_v2(edit device, 1, 2)
  for number in 0..1000 { save(edit device, number) }
  device.commit_update()
  expect_ended(device, version(2)[..2] + version(1)[2..], spare: 3)
}
