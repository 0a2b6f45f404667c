// Every kind of change, on a small chip, for the tests that put a fault in the way of each.

import ../flash { Flash, Geometry, NoResponse }
import ../leb { Device, Reader }
import ../simulated { Chip }
import ./contents { fill, sample }
import ./fixtures { all_blocks, events, firmware, formatted, no_moves, reattach, small }

// Each test has it report as many blocks as it wants.
pub const ample = Geometry { ..small, block_count: 16 }

pub type Kind =
  | first_write
  | replacement
  | discard
  | move    // A replacement that's followed by one.
  | commit  // These three begin an update and stage it first.
  | abandon
  | restart

// Padding is all erased bytes, so it reads as whole before any of it has been programmed.
pub type Filling = text | padding

pub data Change { kind: Kind, filling: Filling = :text }

// What each of `all_blocks` holds.
pub type Blocks = List<List<u8>>

fn Change.is_update(self) -> Bool { @kind is :commit | :abandon | :restart }

// How many blocks leave this many spare, once the change has taken all that it needs.
pub fn Change.block_count(self, spare: Size) -> Int {
  spare + if @is_update() { 11 } else { 8 }
}

fn Change.bytes(self, size: Size) -> List<u8> {
  if @filling is :text { sample(size, size) } else { List.filled(size, flash.erased) }
}

pub fn Change.old_blocks(self) -> Blocks {
  sizes = [if @kind is :first_write { 0 } else { 50 }, 51, 52, 53]
  sizes.map(size => @bytes(size)) + List.filled_by(3, index => sample(index))
}

pub fn Change.new_blocks(self) -> Blocks {
  var blocks = @old_blocks()
  if @kind is :abandon | :restart { return blocks }
  blocks[0] = @bytes(if @kind is :discard { 0 } else { 40 })
  if @kind is :commit { blocks[1] = [] }
  blocks
}

// Formats the chip, and writes the old blocks.
pub fn Change.prepare(self) -> Device {
  var device = formatted()
  for index in 0..4 { device.replace(firmware, index, @old_blocks()[index]) }
  for _ in 0..5 { fill(edit device, events) }
  reattach(threshold: if @kind is :move { 0 } else { no_moves })
}

pub fn Change.make(self, edit device: Device) {
  @begin(edit device)
  @finish(edit device)
}

pub fn Change.begin(self, edit device: Device) {
  if not @is_update() { return }
  device.begin_update(firmware)
  device.stage(0, @bytes(40))
  device.stage(1, [])
}

pub fn Change.finish(self, edit device: Device) {
  match @kind {
    :first_write | :replacement | :move => device.replace(firmware, 0, @bytes(40))
    :discard => device.discard(firmware, 0)
    :commit => device.commit_update()
    :abandon => device.abandon_update()
    :restart => device = reattach()
  }
}

pub fn blocks(device: Device) -> Blocks {
  all_blocks.map(((volume, index)) => device.read(volume, index))
}

// Returns none for a block that's unsettled.
pub fn shown_blocks(reader: Reader) -> List<List<u8>?> {
  var shown = List<List<u8>?>()
  for (volume, index) in all_blocks {
    shown.push(reader.read(volume, index)) catch leb.Error.unsettled(_) { shown.push(none) }
  }

  shown
}

// Returns whether the work succeeded. It may only fail with the error that's allowed.
pub fn is_done(allowed: leb.Error?, work: fn() fails leb.Error | NoResponse) -> Bool {
  work() catch leb.Error(error) {
    expect error == allowed
    return false
  }

  true
}

// Whether a reader showed these blocks. It may refuse only the one that's being replaced.
pub fn Change.agrees(self, shown: [List<u8>?], expected: Blocks) -> Bool {
  is_excused = shown[0] is none and @kind is :first_write | :replacement | :move
  (is_excused or shown[0] == expected[0]) and shown[1..].filter_map(data => data) == expected[1..]
}

test "with no fault, each change turns the old blocks into the new" with Flash = Chip.new(ample) {
  change = Change { kind: each(Kind.all), filling: each(Filling.all) }
  Flash.report_block_count(change.block_count(spare: each(0..=3)))
  var device = change.prepare()
  expect blocks(device) == change.old_blocks()
  change.make(edit device)
  expect blocks(device) == change.new_blocks() and device.move_count == Int(change.kind is :move)
}
