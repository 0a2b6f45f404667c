// Compares the layer with plain versions of it, which use none of its code.

import random
import ../flash { Flash, Geometry, NoResponse }
import ../leb { Device, Reader, Volume }
import ../simulated { Chip, Tear }
import ./contents { sample }
import ./fixtures { data_offset, events, firmware, formatted, small, tears, writes_so_far }

with Flash = Chip.new(Geometry { ..small, block_count: 10 })

// This one has room to update all of either volume.
const roomy = Geometry { ..small, block_count: 14 }

// Numbers the blocks of both volumes together.
type Slot = Int where 0 <= it < 7
type Index = Int where 0 <= it < 4
type DataSize = Int where 0 <= it <= 64
type Threshold = Int where 0 <= it <= 3
type Block = Int where 0 <= it < 10
type Offset = Int where 0 <= it < 160
type Delay = Int where 0 <= it <= 12

type Step =
  | replace(Slot, DataSize)
  | discard(Slot)
  | restart
  | cut_power(Delay, Tear)
  | wear_out(Block, Tear)
  | weaken(Block, Offset, u8)
  | misread(Slot)
  | begin_update(Slot)  // Of that slot's volume.
  | stage(Index, DataSize)
  | commit
  | abandon

// An open update is the whole list as it will be, and the slots that have been staged.
data PlainUpdate { volume: Volume, blocks: List<List<u8>>, staged: Set<Int> = Set() }
data Model { blocks: List<List<u8>>, update: PlainUpdate? = none }

fn place(slot: Int) -> (Volume, Int) {
  if slot < 4 { (firmware, slot) } else { (events, slot - 4) }
}

fn contents(device: Device) -> List<List<u8>> {
  List.filled_by(7, slot => {
    (volume, index) = place(slot)
    device.read(volume, index)
  })
}

fn homes(device: Device) -> List<Size?> {
  List.filled_by(7, slot => {
    (volume, index) = place(slot)
    device.locate(volume, index)
  })
}

fn PlainUpdate.slot(self, index: Int) -> Int {
  if @volume == firmware { index } else { 4 + index }
}

fn Model.spare_blocks(self) -> Int {
  good =
    List.filled_by(Flash.geometry().block_count, block => Flash.is_bad(block)).count(bad => not bad)
  good - 8 - (if @update is some(update) { 1 + update.staged.size } else { 0 })
}

// Makes a change in the plain list, or returns why it has to be refused.
fn Model.apply(edit self, step: Step, seed: Int) -> leb.Error? {
  has_room = @spare_blocks() > 0
  match step {
    :replace(slot, size) => {
      volume = place(slot).0
      if @update?.volume == volume { return :volume_being_updated(volume.id) }
      @blocks[slot] = sample(seed, size)
      if edit @update is some(update) { update.blocks[slot] = sample(seed, size) }
    }
    :discard(slot) => return @apply(:replace(slot, 0), seed)
    :begin_update(slot) => {
      if @update is some(update) { return :update_already_open(update.volume.id) }
      if not has_room { return :no_room_for_update }
      @update = PlainUpdate { volume: place(slot).0, blocks: @blocks }
    }
    :stage(index, size) => {
      edit update = @update else return :no_update
      if index >= update.volume.block_count { return :no_such_block(update.volume.id, index) }
      slot = update.slot(index)
      if not has_room and not update.staged.has(slot) { return :no_room_for_update }
      update.blocks[slot] = sample(seed, size)
      _ = update.staged.add(slot)
    }
    :commit => @blocks = (@update.take() else return :no_update).blocks
    :abandon => _ = @update.take() else return :no_update
    else => panic("that step isn't a change")
  }

  none
}

fn apply(edit device: Device, step: Step, seed: Int) {
  match step {
    :replace(slot, size) => device.replace(place(slot).0, place(slot).1, sample(seed, size))
    :discard(slot) => device.discard(place(slot).0, place(slot).1)
    :begin_update(slot) => device.begin_update(place(slot).0)
    :stage(index, size) => device.stage(index, sample(seed, size))
    :commit => device.commit_update()
    :abandon => device.abandon_update()
    else => panic("that step isn't a change")
  }
}

type Answer = bytes(List<u8>) | refusal(leb.Error)

fn answers(reading: fn(Volume, Int) -> List<u8> fails leb.Error | NoResponse) -> List<Answer> {
  List.filled_by(7, slot => {
    (volume, index) = place(slot)
    Answer.bytes(reading(volume, index)) catch leb.Error(error) { Answer.refusal(error) }
  })
}

// Attaches read-only and then in the ordinary way. Their answers have to agree, except that the
// reader may refuse a slot whose replacement was cut.
fn reattach(threshold: Size, cut_slot: Slot? = none) -> Device {
  (writes, start) = (writes_so_far(), Flash.bytes_read)
  reader = leb.attach_read_only([firmware, events])
  bytes_read = Flash.bytes_read - start
  shown = answers((volume, index) => reader.read(volume, index))
  expect writes_so_far() == writes and reader.spare_blocks() == Model { blocks: [] }.spare_blocks()

  middle = Flash.bytes_read
  device = leb.attach([firmware, events], threshold)
  expect bytes_read <= Flash.bytes_read - middle
  if writes_so_far() == writes { expect reader.erase_counts() == device.erase_counts() }
  for slot, answer in answers((volume, index) => device.read(volume, index)) {
    (volume, index) = place(slot)
    expect shown[slot] == answer or (cut_slot == slot and shown[slot] is :refusal(:unsettled(_)))
    expect reader.locate(volume, index) == device.locate(volume, index)
  }

  device
}

// Makes a change on the chip and in a plain list. After a power cut, the list takes the change only
// if the chip did, so anything but the whole old data or the whole new is a mismatch.
fn change(edit device: Device, edit model: Model, step: Step, seed: Int, threshold: Size) {
  var changed = copy model
  refusal = changed.apply(step, seed)
  if refusal is some(reason) {
    writes = writes_so_far()
    expect apply(edit device, step, seed) fails leb.Error(reason)
    expect writes_so_far() == writes
    return
  }

  apply(edit device, step, seed) catch failure {
    match failure {
      NoResponse(_) => {
        Flash.restore_power()
        device = reattach(threshold, cut_slot: if step is :replace(slot, _) { slot } else { none })
        model.update = none
        if contents(device) == changed.blocks { model.blocks = changed.blocks }
      }
      leb.Error(error) => {
        expect error == :out_of_good_blocks and device.spare_blocks() < 0 and step != :abandon
      }
    }

    return
  }

  model = changed
}

// Attaches while a bit of a block's data reads wrongly, and then puts the bit right.
fn misread(edit device: Device, slot: Slot, threshold: Size) {
  (volume, index) = place(slot)
  block = device.locate(volume, index) else return
  Flash.restore_power()
  Flash.flip_bits(block, data_offset, 1)
  device = reattach(threshold)
  expect device.read(volume, index) fails :damaged(_)
  Flash.flip_bits(block, data_offset, 1)
}

// Dropping an update takes erases, so a cut that's due may come during the attach.
fn restart(threshold: Size) -> Device {
  reattach(threshold) catch NoResponse(_) {
    Flash.restore_power()
    reattach(threshold)
  }
}

fn agrees_with_a_list(steps: [Step], threshold: Size) {
  var device = formatted(threshold), model = Model { blocks: List.filled(7, List<u8>()) }
  for at, step in steps {
    match step {
      :restart => {
        device = if model.update.take() is none { reattach(threshold) } else { restart(threshold) }
      }
      :cut_power(after, tear) => Flash.cut_power(after, tear)
      :wear_out(block, tear) => Flash.wear_out(block, tear)
      :weaken(block, offset, mask) => Flash.weaken_bits(block, offset, mask)
      :misread(slot) => {
        misread(edit device, slot, threshold)
        if not model.blocks[slot].is_empty() { model.update = none }
      }
      else => change(edit device, edit model, step, at, threshold)
    }

    expect contents(device) == model.blocks and device.spare_blocks() == model.spare_blocks()
    update = model.update else continue
    for index in 0..Int(update.volume.block_count) {
      expect device.preview(index) == update.blocks[update.slot(index)]
    }
  }

  expect contents(restart(threshold)) == model.blocks
}

test "the volumes behave like a list, whatever fails" (steps: List<Step>, threshold: Threshold) {
  agrees_with_a_list(steps, threshold)
}

// Without their wear headers, those two would make the chip look unformatted.
test "the volumes behave like a list when the last two good blocks have weak cells" {
  var steps: List<Step> = [:weaken(0, 0, 1), :weaken(1, 0, 1), :replace(0, 1)]
  for block in 2..10 { steps.push(:wear_out(block, :nothing)) }
  agrees_with_a_list(steps + [:replace(0, 1), :discard(0), :restart], 0)
}

// Generated lists are too short and too evenly spread for data to lie undisturbed.
test "the volumes behave like a list in a long life that's mostly logging" (
  seed: Int,
  threshold: Threshold,
) {
  var rng = random.new(seed), steps = List<Step>()
  for _ in 0..400 {
    tear = tears[rng.below(tears.size)]
    steps.push(match rng.below(200) {
      0 => :wear_out(rng.below(10), tear)
      1..=4 => :discard(rng.below(7))
      5..=14 => :restart
      15..=44 => :cut_power(rng.below(13), tear)
      45..=64 => :replace(rng.below(7), rng.below(65))
      65 => :weaken(rng.below(10), rng.below(160), u8(1) << rng.below(8))
      66..=75 => :misread(rng.below(7))
      else => :replace(5 + rng.below(2), rng.below(65))
    })
  }

  agrees_with_a_list(steps, threshold)
}

test "the volumes behave like a list in a long life with many updates" (
  seed: Int,
  threshold: Threshold,
) with Flash = Chip.new(roomy) {
  set_time_limit(120s)
  var rng = random.new(seed), steps = List<Step>()
  for _ in 0..400 {
    tear = tears[rng.below(tears.size)]
    steps.push(match rng.below(200) {
      0 => :wear_out(rng.below(10), tear)
      1 => :weaken(rng.below(10), rng.below(160), u8(1) << rng.below(8))
      2..=4 => :restart
      5..=7 => :misread(rng.below(7))
      8..=22 => :cut_power(rng.below(13), tear)
      23..=27 => :discard(rng.below(7))
      28..=62 => :begin_update(rng.below(5))
      63..=112 => :stage(rng.below(4), rng.below(65))
      113..=122 => :stage(rng.below(4), 0)
      123..=142 => :commit
      143..=146 => :abandon
      else => :replace(rng.below(7), rng.below(65))
    })
  }

  agrees_with_a_list(steps, threshold)
}

// Wear leveling as NOTES.md words it, by searching every block. Equally worn blocks go round in
// order, starting one block further on for each erase since the format.
type PlainChip {
  wear: List<Size>,
  homes: List<Size?>,
  written_at: List<Int>,
  writes: Int = 0,
  erased: List<Size> = [],
}

fn PlainChip.free_by_wear(self) -> List<Size> {
  List
    .filled_by(@wear.size, block => Size(block))
    .filter(block => not @homes.has(block))
    .sorted_by(block => (@wear[block], (block - (@wear[block] - 1)).floor_mod(@wear.size)))
}

fn PlainChip.write(edit self, slot: Int, block: Size) {
  if @homes[slot] is some(left) {
    @wear[left] += 1
    @erased.push(left)
  }

  @homes[slot] = block
  @writes += 1
  @written_at[slot] = @writes
}

// Of the free blocks from this rank on, returns the first that hasn't had the last two erases.
fn PlainChip.target(self, rank: Size) -> Size {
  free = @free_by_wear()
  free[rank..].first_where(block => @erased.last_items(2) != [block, block]) else free[rank]
}

// A first write replaces an empty copy, which it has to write beforehand.
fn PlainChip.replace(edit self, slot: Int) {
  if @homes[slot] is none { @write(slot, @target(1)) }
  @write(slot, @target(0))
}

// Returns each move that's allowed now, as a slot and the block that it would go to, or none if it
// would have to wait.
fn PlainChip.allowed_moves(self, threshold: Size) -> List<(Int, Size?)> {
  free = @free_by_wear()
  working = free.filter(block => @wear[block] <= @wear[free[0]] + threshold + 1)
  target = working[working.size - 1]
  most_worn = free[free.size - 1]
  wait = (@wear[most_worn] - @wear[target]) / (threshold + 1)
  var moves = List<(Int, Size?)>()
  for slot, entry in @homes {
    block = entry else continue
    age = @writes - @written_at[slot]
    if 8 * age >= @wear.size and @wear[target] - @wear[block] > threshold {
      if age < 4 * @wear.size {
        moves.push((slot, target))
      } else {
        moves.push((slot, if wait == 0 or @writes % wait == 0 { most_worn } else { none }))
      }
    }
  }

  moves
}

test "every block goes where a plain search would allow" (seed: Int, threshold: Threshold) {
  var rng = random.new(seed), device = formatted(threshold)
  var plain = PlainChip {
    wear: List.filled(10, 1),
    homes: List.filled(7, none),
    written_at: List.filled(7, 0),
  }

  var chosen: Size = threshold
  for round in 0..400 {
    // A spell with a high threshold leaves some blocks far ahead, and some data long-lived.
    if rng.chance(0.1) {
      chosen = if 100 <= round < 250 { 50 } else { threshold }
      device = reattach(chosen)
    }

    slot = if rng.chance(0.05) { rng.below(7) } else { 5 + rng.below(2) }
    (volume, index) = place(slot)
    device.replace(volume, index, "x")
    plain.replace(slot)

    found = homes(device)
    allowed = plain.allowed_moves(chosen)
    if allowed.first_where(((other, to)) => found[other] == to) is some((moved, some(block))) {
      plain.write(moved, block)
    } else {
      expect allowed.is_empty() or allowed.any(((_, to)) => to is none)
    }

    expect found == plain.homes and Flash.erase_counts == plain.wear
  }
}
