// Blocks that report success for an erase, and keep what they had.

import ../flash { Flash }
import ../leb { Device }
import ../simulated { Chip }
import ./fixtures { block_with, home, marked_blocks }
import ./traffic_light { boot, firmware, installed, read_all, roomy, stage_v2, texts, version }

with Flash = Chip.new(roomy)

fn loaded() -> List<Text> { read_all(leb.attach_read_only([firmware]), firmware) }

// Returns the update's own block.
fn stage_all(edit device: Device) -> Size {
  device.begin_update(firmware)
  record = block_with("LEBO")
  stage_v2(edit device, 0, 40)
  record
}

test "with no marks, a commit whose own block won't erase loses no firmware" {
  Flash.keep_no_marks()
  var device = installed()
  record = stage_all(edit device)
  Flash.deaden(record)
  expect device.commit_update() fails :cannot_erase(record)
  expect loaded() == version(2)
  expect boot() fails :cannot_erase(record)
  expect loaded() == version(2)
}

test "with marks, it succeeds and retires just that block" {
  // The smaller chip has no free block left at that point.
  block_count = each(128, 102)
  Flash.report_block_count(block_count)
  var device = installed()
  record = stage_all(edit device)
  Flash.deaden(record)
  device.commit_update()
  device = boot()
  expect marked_blocks() == [record] and device.spare_blocks() == block_count - 62
  expect texts(device, firmware) == version(2)
}

test "with no marks, a discard fails if the block won't erase" {
  Flash.keep_no_marks()
  var device = installed()
  block = home(device, firmware, 7)
  Flash.deaden(block)
  expect device.discard(firmware, 7) fails :cannot_erase(block)
  expect loaded()[7] == ""
}

test "and an abandoned update doesn't come back" {
  Flash.keep_no_marks()
  var device = installed()
  _ = stage_all(edit device)
  block = block_with("v2 part 7")
  Flash.deaden(block)
  expect device.abandon_update() fails :cannot_erase(block)
  expect loaded() == version(1)
  expect boot() fails :cannot_erase(block)
  expect loaded() == version(1)
}
