// Blocks that report success for an erase, and keep what they had.

import ../flash { Flash }
import ../leb { Device }
import ../simulated { Chip }
import ./changes { Change, Kind, ample, blocks, is_done, shown_blocks }
import ./contents { home, texts }
import ./fixtures { block_with, look, marked_blocks, reattach, tears }
import ./traffic_light {
  boot, events, firmware, installed, load_firmware, roomy, save, stage_v2, v1_without, version,
}

with Flash = Chip.new(roomy)

// Returns the update's own block.
fn stage_all(edit device: Device) -> Size {
  device.begin_update(firmware)
  record = block_with("LEBO")
  stage_v2(edit device, 0, 40)
  record
}

test "with no marks, a commit whose own block won't erase loses no firmware" {
  Flash.keep_no_marks()
  var device = installed()
  record = stage_all(edit device)
  Flash.deaden(record)
  expect device.commit_update() fails :cannot_erase(record)
  expect load_firmware() == version(2)
  expect boot() fails :cannot_erase(record)
  expect load_firmware() == version(2)
}

test "with marks, a commit whose own block won't erase succeeds, and retires just that block" {
  // The smaller chip has no free block left at that point.
  block_count = each(128, 102)
  Flash.report_block_count(block_count)
  var device = installed()
  record = stage_all(edit device)
  Flash.deaden(record)
  device.commit_update()
  device = boot()
  expect marked_blocks() == [record] and device.spare_blocks() == block_count - 62
  expect texts(device, firmware) == version(2)
}

test "with no marks, a discard fails if the block won't erase" {
  Flash.keep_no_marks()
  var device = installed()
  block = home(device, firmware, 7)
  Flash.deaden(block)
  expect device.discard(firmware, 7) fails :cannot_erase(block)
  expect load_firmware()[7] == ""
}

test "with no marks, an abandoned update doesn't come back if a staged block won't erase" {
  Flash.keep_no_marks()
  var device = installed()
  _ = stage_all(edit device)
  block = block_with("v2 part 7")
  Flash.deaden(block)
  expect device.abandon_update() fails :cannot_erase(block)
  expect load_firmware() == version(1)
  expect boot() fails :cannot_erase(block)
  expect load_firmware() == version(1)
}

// A dead block may stop a call only if it can't be marked.
fn allowed_error(dead: Size, has_marks: Bool) -> leb.Error? {
  if has_marks { none } else { :cannot_erase(dead) }
}

test "whichever block erases only in part or not at all, no change that succeeded is undone"
    with Flash = Chip.new(ample) {
  set_time_limit(120s)
  change = Change { kind: each(Kind.all) }
  Flash.report_block_count(change.block_count(spare: 1))
  has_marks = each(false, true)
  if not has_marks { Flash.keep_no_marks() }
  var device = change.prepare()
  (dead, tear) = (each(0..change.block_count(spare: 1)), each(tears))
  if each(false, true) { Flash.deaden(dead, tear) }
  allowed = allowed_error(dead, has_marks)
  is_made = is_done(allowed, () => {
    change.begin(edit device)
    Flash.deaden(dead, tear)
    change.finish(edit device)
  })

  is_new = is_made or not change.agrees(shown_blocks(look()), change.old_blocks())
  expected = if is_new { change.new_blocks() } else { change.old_blocks() }
  for _ in 0..2 {
    expect change.agrees(shown_blocks(look()), expected)
    if is_done(allowed, () => { device = reattach() }) { expect blocks(device) == expected }
  }
}

test "whichever block erases only in part or not at all, a format that succeeded isn't undone"
    with Flash = Chip.new(ample) {
  has_marks = each(false, true)
  if not has_marks { Flash.keep_no_marks() }
  change = Change { kind: :commit }
  var device = change.prepare()
  change.begin(edit device)
  dead = each(0..16)
  Flash.deaden(dead, each(tears))
  if is_done(allowed_error(dead, has_marks), () => leb.format()) {
    expect blocks(reattach()).all(data => data.is_empty())
  }
}

// Only the discard's own copy could be erased as a trial, and that would bring the old data back.
test "with no spare block, a discard from a dead block fails, and isn't undone by a trial erase" {
  Flash.report_block_count(61)
  var device = installed()
  for number in 0..20 { save(edit device, number) }
  expect home(device, firmware, 7) == 14
  Flash.deaden(14)
  erases = copy Flash.erase_counts
  expect device.discard(firmware, 7) fails :not_taking_writes
  expect Flash.erase_counts == erases and marked_blocks().is_empty()
  expect load_firmware() == v1_without(7)
}

test "with no spare block, a dead one stops ordinary attaches until the driver marks it" {
  Flash.report_block_count(61)
  var device = installed()
  for number in 0..20 { save(edit device, number) }
  dead = home(device, firmware, 0)
  Flash.deaden(dead)
  expect device.replace(firmware, 0, "v2") fails :not_taking_writes
  expect boot() fails :not_taking_writes
  reader = leb.attach_read_only([firmware, events])
  expect reader.read(firmware, 0) fails :unsettled(leb.Address { volume: 1, index: 0 })
  for index in 1..40 {
    expect reader.read(firmware, index) == version(1)[index].bytes
  }

  Flash.mark_bad(dead)
  device = boot()
  expect device.spare_blocks() == -1 and device.read(firmware, 0) == "v2".bytes
  expect save(edit device, 20) fails :out_of_good_blocks
  expect device.read(events, 0) == "event 0".bytes
}

test "with no marks, a block that won't erase interrupts the device, and stops a format" {
  Flash.keep_no_marks()
  var device = installed()
  Flash.deaden(14)
  expect device.discard(firmware, 7) fails :cannot_erase(14)
  expect device.read(firmware, 0) fails :interrupted
  expect save(edit device, 0) fails :interrupted
  expect device.begin_update(firmware) fails :interrupted
  expect leb.format() fails :cannot_erase(14)
}
