// A write-protected chip reports success for programs and erases, and does none of them.

import ../flash { Flash }
import ../leb { Device }
import ../simulated { Chip }
import ./fixtures { marked_blocks }
import ./traffic_light {
  boot, events, expect_contents, firmware, installed, read_all, roomy, save, stage_v2, texts,
  version,
}

with Flash = Chip.new(roomy)

type Call = save | discard | begin_update | format

fn make(edit device: Device, call: Call) {
  match call {
    :save => save(edit device, 100)
    :discard => device.discard(events, 0)
    :begin_update => device.begin_update(firmware)
    :format => leb.format()
  }
}

test "a call that has to write to a protected chip says so, and marks nothing" {
  var device = installed()
  for number in 0..100 { save(edit device, number) }
  Flash.protect()
  device = boot()
  call = each(Call.all)
  for _ in 0..2 { expect make(edit device, call) fails :not_taking_writes }

  Flash.lift_protection()
  device = boot()
  expect marked_blocks().is_empty() and device.spare_blocks() == 67
  expect_contents(device, saves: 100)
  save(edit device, 100)
  expect_contents(boot(), saves: 101)
}

test "so does an attach that has an update to drop, and the next update works" {
  if each(false, true) { Flash.keep_no_marks() }
  var device = installed()
  device.begin_update(firmware)
  stage_v2(edit device, 0, each(0, 10, 40))
  Flash.protect()
  expect boot() fails :not_taking_writes
  expect read_all(leb.attach_read_only([firmware, events]), firmware) == version(1)

  Flash.lift_protection()
  device = boot()
  expect device.spare_blocks() == 67
  save(edit device, 0)
  device.begin_update(firmware)
  stage_v2(edit device, 0, 40)
  device.commit_update()
  expect read_all(leb.attach_read_only([firmware, events]), firmware) == version(2)
  expect texts(boot(), firmware) == version(2)
}
