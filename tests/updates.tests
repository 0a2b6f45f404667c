// Updates with the power on. update_cuts.tests has the rest.

import ../flash { Flash, Geometry, NoResponse }
import ../leb { Device, Volume }
import ../simulated { Chip }
import ./fixtures { sample, tears, writes_so_far }
import ./traffic_light { boot, events, firmware, installed, roomy, save, stage_v2, texts, version }

with Flash = Chip.new(roomy)

fn updating() -> Device {
  var device = installed()
  device.begin_update(firmware)
  device
}

// Checks the firmware and the spare blocks, before and after an attach that has to write nothing.
fn expect_ended(device: Device, expected: [Text], spare: Int = 67) {
  expect texts(device, firmware) == expected and device.spare_blocks() == spare
  writes = writes_so_far()
  again = boot()
  expect texts(again, firmware) == expected and again.spare_blocks() == spare
  expect texts(again, events) == texts(device, events) and writes_so_far() == writes
}

test "staged blocks show only in a preview, and each takes one spare block" {
  var device = updating()
  expect device.spare_blocks() == 66
  device.stage(3, "a")
  device.stage(3, sample(1, 3584))
  device.stage(4, [])
  expect device.spare_blocks() == 64 and texts(device, firmware) == version(1)
  expect device.preview(3) == sample(1, 3584) and device.preview(4).is_empty()
  expect device.preview(5) == "v1 part 5".bytes
  expect device.preview(each(-1, 40)) fails :no_such_block(1, _)
}

test "an update that's abandoned, or dropped by an attach, leaves the old data and all the room" {
  var device = updating()
  stage_v2(edit device, 0, each(0, 1, 40))
  save(edit device, 0)
  if each(false, true) { device.abandon_update() } else { device = boot() }
  expect_ended(device, version(1))
  expect device.read(events, 0) == "event 0".bytes
  device.replace(firmware, 0, "v3")
  expect boot().read(firmware, 0) == "v3".bytes
}

test "an update can't be used unless one is open, or begun on an unknown volume" {
  var device = installed()
  writes = writes_so_far()
  expect device.begin_update(Volume { id: 1, block_count: 41 }) fails :unknown_volume(1)
  expect device.stage(0, "x") fails :no_update
  expect device.preview(0) fails :no_update
  expect device.abandon_update() fails :no_update
  expect writes_so_far() == writes
}

test "an update can't be used after an interruption" {
  var device = updating()
  Flash.cut_power(0, :everything)
  expect device.stage(0, "x") fails NoResponse {}
  Flash.restore_power()
  expect device.begin_update(events) fails :interrupted
  expect device.stage(0, "x") fails :interrupted
  expect device.preview(0) fails :interrupted
  expect device.abandon_update() fails :interrupted
}

test "with no spare block, beginning is refused"
    with Flash = Chip.new(Geometry { ..roomy, block_count: 61 }) {
  var device = installed()
  writes = writes_so_far()
  expect device.begin_update(firmware) fails :no_room_for_update
  expect device.stage(0, "x") fails :no_update
  expect device.spare_blocks() == 0 and writes_so_far() == writes
}

test "on a chip that has worn out, staging fails and abandoning works" {
  var device = updating()
  stage_v2(edit device, 0, 10)
  tear = each(tears[..3])
  for block in 0..128 { Flash.wear_out(block, tear) }
  expect device.stage(each(0, 10), "v3") fails :out_of_good_blocks
  expect device.preview(0) == "v2 part 0".bytes and device.preview(10) == "v1 part 10".bytes
  device.abandon_update()
  expect_ended(device, version(1), spare: -21)
}

test "a beginning that finds the chip worn out opens no update" {
  var device = installed()
  for block in 0..128 { Flash.wear_out(block, :everything) }
  expect device.begin_update(firmware) fails :out_of_good_blocks
  expect device.abandon_update() fails :no_update
  expect_ended(device, version(1), spare: -21)
}
