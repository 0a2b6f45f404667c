// Programs that report success, and store a wrong bit.

import ../flash { Flash }
import ../simulated { Chip }
import ./contents { home }
import ./traffic_light as light

with Flash = Chip.new(light.geometry)

// Runs the log on a sound chip, and returns how many saves the first move takes, and its target.
fn first_move() -> (Size, Size) {
  var chip = Chip.new(light.geometry)
  with Flash = edit chip {
    var device = light.installed(), saves: Size = 0
    before = List.filled_by(40, index => home(device, light.firmware, index))
    while device.move_count == 0 {
      light.save(edit device, saves)
      saves += 1
    }

    after = List.filled_by(40, index => home(device, light.firmware, index))
    (saves, after.first_where(block => not before.has(block)) else panic("no firmware moved"))
  }
}

test "a move onto a weak cell leaves the firmware where it was" {
  (saves, target) = first_move()
  var device = light.installed()
  for number in 0..saves - 1 { light.save(edit device, number) }

  // The save itself mustn't find the weak cell first.
  Flash.weaken_bits(target, light.data_offset, 0x80)
  light.save(edit device, saves - 1)
  expect light.is_intact(device, saves)
  expect Flash.is_bad(target) and device.spare_blocks() == 2 and device.move_count == 0
  expect light.is_intact(light.boot(), saves)
}

// Returns the block that the first replacement after an install is given.
fn next_target() -> Size {
  var chip = Chip.new(light.geometry)
  with Flash = edit chip {
    var device = light.installed()
    device.replace(light.firmware, 0, "v2")
    home(device, light.firmware, 0)
  }
}

test "a replacement that's given a weak cell succeeds in another block" {
  target = next_target()
  var device = light.installed()
  Flash.weaken_bits(target, light.data_offset, 0x80)
  device.replace(light.firmware, 0, "v2")
  expect device.read(light.firmware, 0) == "v2".bytes
  expect Flash.is_bad(target) and device.spare_blocks() == 2
  expect light.boot().read(light.firmware, 0) == "v2".bytes
}

test "a bad copy never comes back, even if the driver has nowhere to keep marks" {
  Flash.keep_no_marks()
  var device = light.installed()
  target = next_target()
  Flash.weaken_bits(target, light.data_offset, 0x80)
  if each(false, true) { Flash.weaken_bits(target, 0, 1) }
  device.replace(light.firmware, 0, "v2")
  expect Flash.mark_bad(target) called and not Flash.is_bad(target)
  expect light.boot().read(light.firmware, 0) == "v2".bytes
}

test "a block that can't keep its wear header is retired" {
  var device = light.installed()
  block = home(device, light.firmware, 0)
  Flash.weaken_bits(block, 0, 1)
  device.replace(light.firmware, 0, "v2")
  expect Flash.is_bad(block) and device.spare_blocks() == 2
}
