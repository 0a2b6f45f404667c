// A write-protected chip reports success for programs and erases, and does none of them.

import ../flash { Flash, NoResponse }
import ../leb { Device }
import ../simulated { Chip }
import ./changes { Change, Kind, ample, blocks, is_done }
import ./contents { fill, home, texts }
import ./fixtures { data_offset, last_offset, marked_blocks, owner_offset, reattach, small, tears }
import ./traffic_light {
  boot, events, firmware, installed, is_intact, roomy, save, stage_v2, version,
}

with Flash = Chip.new(roomy)

type Call = save | discard | begin_update | format

fn make(edit device: Device, call: Call) {
  match call {
    :save => save(edit device, 100)
    :discard => device.discard(events, 0)
    :begin_update => device.begin_update(firmware)
    :format => leb.format()
  }
}

test "a call that has to write to a protected chip says so, and marks nothing" {
  var device = installed()
  for number in 0..100 { save(edit device, number) }
  Flash.protect()
  device = boot()
  call = each(Call.all)
  for _ in 0..2 { expect make(edit device, call) fails :not_taking_writes }

  Flash.lift_protection()
  device = boot()
  expect marked_blocks().is_empty() and device.spare_blocks() == 67
  expect is_intact(device, saves: 100)
  save(edit device, 100)
  expect is_intact(boot(), saves: 101)
}

test "a device that found the chip protected goes on saying so, until it's attached again" {
  var device = installed()
  for number in 0..100 { save(edit device, number) }
  Flash.protect()
  expect save(edit device, 100) fails :not_taking_writes
  Flash.lift_protection()
  expect device.read(firmware, 0) fails :not_taking_writes
  expect device.locate(firmware, 0) fails :not_taking_writes
  expect device.recover() fails :not_taking_writes
  expect save(edit device, 100) fails :not_taking_writes
  expect boot().read(firmware, 0) == "v1 part 0".bytes
}

test "an attach that has an update to drop fails on a protected chip, and the next update works" {
  if each(false, true) { Flash.keep_no_marks() }
  var device = installed()
  device.begin_update(firmware)
  stage_v2(edit device, 0, each(0, 10, 40))
  Flash.protect()
  expect boot() fails :not_taking_writes
  expect texts(leb.attach_read_only([firmware, events]), firmware) == version(1)

  Flash.lift_protection()
  device = boot()
  expect device.spare_blocks() == 67
  save(edit device, 0)
  device.begin_update(firmware)
  stage_v2(edit device, 0, 40)
  device.commit_update()
  expect texts(leb.attach_read_only([firmware, events]), firmware) == version(2)
  expect texts(boot(), firmware) == version(2)
}

test "protection that begins and ends at any point of any change costs no block and no data"
    with Flash = Chip.new(ample) {
  change = Change { kind: each(Kind.all) }
  Flash.report_block_count(change.block_count(spare: each(0, 2)))
  if each(false, true) { Flash.keep_no_marks() }
  var device = change.prepare()
  Flash.protect(after: each(0..16), lasting: each(1, 2, 3, 4, 1000))
  is_made = is_done(:not_taking_writes, () => change.make(edit device))

  Flash.lift_protection()
  found = blocks(reattach())
  expect found == change.new_blocks() or (found == change.old_blocks() and not is_made)
  expect Flash.mark_bad never called
}

test "protection during the attach after a cut costs no block and no data"
    with Flash = Chip.new(ample) {
  set_time_limit(120s)
  change = Change { kind: each(Kind.all) }
  Flash.report_block_count(change.block_count(spare: each(0, 2)))
  var device = change.prepare()
  Flash.cut_power(each(0..16), each(tears))
  change.make(edit device) catch NoResponse(_) {}
  Flash.restore_power()
  Flash.protect(after: each(0..4), lasting: each(1, 2, 1000))
  if not is_done(:not_taking_writes, () => { device = reattach() }) {
    Flash.lift_protection()
    device = reattach()
  }

  // These go through every free block.
  Flash.lift_protection()
  for _ in 0..8 { fill(edit device, fixtures.events) }
  found = blocks(reattach())
  expect found == change.new_blocks() or found == change.old_blocks()
  expect Flash.mark_bad never called
}

test "data that a cut erase left behind clean headers is erased, even if protection drops an erase"
    with Flash = Chip.new(small) {
  leb.format()
  Flash.erase(0)
  Flash.flip_bits(0, last_offset, 1)
  Flash.protect(lasting: 1)
  var device = reattach()
  for _ in 0..30 {
    device.replace(fixtures.events, 0, "event")
    var last_byte = [u8(0)]
    Flash.read(home(device, fixtures.events, 0), last_offset, edit last_byte)
    expect flash.is_blank(last_byte)
  }
}

test "protection costs no block even if a bit has gone bad in one that was known to be blank"
    with Flash = Chip.new(small) {
  var device = Change { kind: :replacement }.prepare()
  freed = home(device, fixtures.events, 0)
  device.replace(fixtures.events, 0, "event")
  Flash.flip_bits(freed, owner_offset, 1)
  Flash.protect()
  expect device.discard(fixtures.events, 0) fails :not_taking_writes
  expect Flash.mark_bad never called
}

test "protection that begins and ends at any point of a format costs no block"
    with Flash = Chip.new(small) {
  _ = Change { kind: :replacement }.prepare()
  Flash.protect(after: each(0..16), lasting: each(1, 2, 3, 1000))
  is_formatted = is_done(:not_taking_writes, () => leb.format())
  Flash.lift_protection()
  if not is_formatted { leb.format() }
  expect blocks(reattach()).all(data => data.is_empty())
  expect Flash.mark_bad never called
}

test "one dead block among good ones is still retired, in any change" with Flash = Chip.new(ample) {
  change = Change { kind: each(Kind.all) }
  Flash.report_block_count(change.block_count(spare: 1))
  var device = change.prepare()
  dead = each(0..change.block_count(spare: 1))
  Flash.deaden(dead)
  change.make(edit device)
  expect blocks(reattach()) == change.new_blocks()

  device = reattach(threshold: 0)
  for _ in 0..30 { fill(edit device, fixtures.events) }
  expect marked_blocks() == [dead] and blocks(reattach()) == change.new_blocks()
}

test "a format retires several dead blocks in a row" with Flash = Chip.new(ample) {
  if each(false, true) { _ = Change { kind: :replacement }.prepare() }
  first = each(0..14)
  dead = List.filled_by(each(1, 3), at => Size(first + 2 - at)).reversed()
  for block in dead { Flash.deaden(block) }
  leb.format()
  expect marked_blocks() == dead and blocks(reattach()).all(data => data.is_empty())
}

test "a replacement gets past the dead blocks if just one free block is good" {
  var device = installed()
  for block in 0..128 {
    if block != 1 and (block % 2 == 1 or block >= 80) { Flash.deaden(block) }
  }

  device.replace(firmware, 0, "v2")
  expect not Flash.is_bad(1) and boot().read(firmware, 0) == "v2".bytes
}

// Its data then looks as if it had been dropped.
test "the last free block is retired if a weak cell swallows all of its data"
    with Flash = Chip.new(small) {
  var device = Change { kind: :replacement }.prepare()
  for block in 0..8 { Flash.weaken_bits(block, data_offset, 1) }
  expect device.replace(fixtures.events, 0, [0xfe]) fails :out_of_good_blocks
  expect marked_blocks().size == 1
}

test "with no other block to try, a dead one is taken for protection" with Flash = Chip.new(small) {
  change = Change { kind: :replacement }
  var device = change.prepare()
  Flash.deaden(home(device, fixtures.firmware, 0))
  expect change.make(edit device) fails :not_taking_writes
  expect reattach() fails :not_taking_writes
  expect marked_blocks().is_empty()
}
