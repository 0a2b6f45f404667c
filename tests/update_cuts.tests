// Cuts a small update at every point. test/update_under_cuts.stet does that to a whole firmware.

import ../flash { Flash, Geometry, NoResponse }
import ../leb { Device }
import ../simulated { Chip, Tear }
import ./contents { home, texts }
import ./fixtures {
  all_headers_size, data_offset, events, firmware, formatted, header_size, reattach, small, tears,
  writes_so_far,
}

with Flash = Chip.new(Geometry { ..small, block_count: 12 })

// The update replaces one block, empties one, leaves one alone, and gives one its first data.
const before: List<Text> = ["old 0", "old 1", "old 2", ""]
const after: List<Text> = ["new 0", "", "old 2", "new 3"]

// The old data came from an update too. Each save moves some copy, whether old, staged or a record.
fn staged(saves: Size) -> Device {
  var device = formatted(threshold: if saves == 0 { 100 } else { 0 })
  device.begin_update(firmware)
  for index in 0..3 { device.stage(index, before[index]) }
  device.commit_update()
  device.begin_update(firmware)
  for index in [3, 0, 1] { device.stage(index, after[index]) }
  for _ in 0..saves { device.replace(events, 0, "event") }
  device
}

fn attach_with_cut(operations: Size, tear: Tear) {
  Flash.cut_power(operations, tear)
  _ = reattach() catch NoResponse(_) {}
  Flash.restore_power()
}

// Returns the firmware that a reader finds. Two ordinary attaches have to find the same, and the
// second nothing to erase.
fn firmware_after_restart() -> List<Text> {
  found = texts(leb.attach_read_only([firmware]), firmware)
  expect texts(reattach(), firmware) == found
  writes = writes_so_far()
  expect texts(reattach(), firmware) == found and writes_so_far() == writes
  found
}

// The commit's record is operation 0, and five erases take the next ten.
test "a commit that's cut leaves all old or all new, wherever the attach is cut" {
  set_time_limit(120s)
  var device = staged(saves: each(0, 12))
  (operations, tear) = (each(0..11), each(tears))
  Flash.cut_power(operations, tear)
  expect device.commit_update() fails NoResponse {}
  Flash.restore_power()
  expect device.read(firmware, 0) fails :interrupted
  attach_with_cut(each(0..=10), each(tears))

  // These tears leave one of the record's two headers whole.
  is_recorded = operations > 0 or tear is :everything | :only(0, 40) | :only(8 | 32, _)
  expect firmware_after_restart() == if is_recorded { after } else { before }
}

test "abandoning leaves all old, wherever it and the attach are cut" {
  set_time_limit(120s)
  var device = staged(saves: each(0, 12))
  Flash.cut_power(each(0..8), each(tears))
  expect device.abandon_update() fails NoResponse {}
  attach_with_cut(each(0..=8), each(tears))
  expect firmware_after_restart() == before

  device = reattach()
  device.begin_update(firmware)
  device.stage(2, before[2])
  device.commit_update()
  expect firmware_after_restart() == before
}

test "an open update leaves all old if a save, a staging or the move that follows either is cut" {
  var device = staged(saves: each(1..16))
  Flash.cut_power(each(0..8), each(tears))
  is_save = each(false, true)
  loop {
    {
      if is_save { device.replace(events, 0, "event") } else { device.stage(0, "newer") }
    } catch NoResponse(_) {
      break
    }
  }

  Flash.restore_power()
  expect firmware_after_restart() == before
}

test "any block can wear out during a commit that's cut" {
  var device = staged(saves: 0)
  Flash.wear_out(each(0..12), each(tears[..3]))
  Flash.cut_power(each(0..11), each(tears[..3]))
  expect device.commit_update() fails NoResponse {}
  Flash.restore_power()
  found = firmware_after_restart()
  expect found == before or found == after
}

test "damage after a cut commit is reported for that block alone" {
  var device = staged(saves: each(0, 12))
  Flash.cut_power(each(1..11), each(tears))
  expect device.commit_update() fails NoResponse {}
  Flash.restore_power()
  if each(false, true) { expect firmware_after_restart() == after }
  call = try Flash.program.calls.last_where(call => call.args.data.starts_with("new 0"))
  Flash.flip_bits(call.args.block, data_offset, 1)
  device = reattach()
  expect device.read(firmware, 0) fails :damaged(_)
  for index in 1..4 { expect device.read(firmware, index) == after[index].bytes }
}

test "an old copy that was moved beside a staged one isn't taken for torn when it's damaged" {
  device = staged(saves: each(1..30))
  Flash.flip_bits(home(device, firmware, 0), data_offset, 1)
  expect reattach().read(firmware, 0) fails :damaged(_)
}

test "attaching reads no data to drop an update or to finish a commit" {
  var device = staged(saves: each(0, 12))
  Flash.cut_power(each(0..11), each(tears))
  expect device.commit_update() fails NoResponse {}
  Flash.restore_power()
  (bytes, erases) = (Flash.bytes_read, Flash.erase.calls.size)
  _ = reattach()
  read_back = (all_headers_size + header_size) * (Flash.erase.calls.size - erases)
  expect Flash.bytes_read - bytes == 12 * all_headers_size + read_back
}

test "a format that's cut doesn't let an open update's bytes appear" {
  _ = staged(saves: each(0..12))
  Flash.cut_power(each(0..24), each(tears[..3]))
  expect leb.format() fails NoResponse {}
  Flash.restore_power()
  expect not firmware_after_restart().any(text => text.starts_with("new"))
}
