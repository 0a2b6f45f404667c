// Shares one raw flash chip among several volumes of logical erase blocks.

pub module

part reader, updates

import ./flash { Flash, NoResponse, WornOut }
import ./layer/errors
import ./layer/headers { Owner, Slot, UpdateId }
import ./layer/medium { Ignored, Medium }
import ./layer/pool { Move, MoveTime, Placed, Pool }
import ./layer/survey
import ./layer/terms {
  attach_may_touch, has_freed_nothing, has_lost_nothing, has_worn_only_unused, has_written_nothing,
  holds_no_other, is_expendable, is_gone, is_no_less_worn, is_on_trial, is_superseded, may_clear,
}
import ./layer/update_terms {
  commit_may_touch, has_next_blocks, has_same_blocks, is_due, is_outdated, is_unread, is_verified,
}

pub type Address = headers.Address
pub type Error = errors.Error

// A run of logical blocks, numbered from 0. The chip knows a volume by its id, so keep that the
// same from one attach to the next.
pub data Volume { id: u16, block_count: u32 }

// An attached chip. It can't be copied, since two would give out the same free blocks.
pub unique type Device {
  medium: Medium,
  pool: Pool,
  volumes: Map<u16, Volume>,
  blocks_needed: Size,
  wear_threshold: Size,
  update: Update? = none,
  // How many blocks of undisturbed data have been moved since the chip was attached.
  pub readonly move_count: Size = 0,
  // Has room for one block's data.
  buffer: List<u8>,
  // Stays set if a change fails partway. Only attaching again can tell what reached the chip.
  is_changing: Bool,
  // Whether that was because the chip took no writes, which later calls then go on saying.
  seems_protected: Bool = false,
  // Whether a change has been begun since the chip was attached.
  has_changed: Bool = false,
}
  // A device that can be read has no leftovers, which a later attach could judge differently.
  claim @is_changing or not @pool.has_stale()
  // Its only staged copies are the open update's, so no commit can pick up an earlier one's.
  claim @is_changing or has_just_staged(@pool, @update)
  // A block that holds a current copy isn't touched until a newer copy has been written in full.
  // The methods that end an update have rules of their own.
  claim every method except [commit_update, finish_commit, abandon_update, end_update] {
    before Flash.erase(block) { is_expendable(block, old @pool) }
  }
  claim every method except [commit_update, finish_commit, abandon_update, end_update] {
    before Flash.program(block, _, _) { is_expendable(block, old @pool) }
  }
  claim every method except [commit_update, finish_commit, abandon_update, end_update] {
    before Flash.mark_bad(block) { is_expendable(block, old @pool) }
  }
  // A copy's header matches its data, so a move can't pass off damaged data as sound.
  claim every method {
    before Medium.write_copy(_, _, owner, bytes) { owner.describes(bytes) }
  }
  // No copy is marked as a first one, which attaching would doubt even after it was finished.
  claim every method {
    before Medium.write_copy(_, _, owner, _) { not owner.is_first }
  }
  // A wear count never goes down.
  claim every method { is_no_less_worn(@pool.erase_counts, old @pool.erase_counts) }

// Erases the whole chip, and keeps its wear counts. If it's interrupted, some of the old data may
// remain, so call it again.
pub fn format() fails Error | NoResponse uses Flash {
  // Each erase writes down one more than the block's count, and a lost count isn't started again.
  claim never uses Flash.erase except [Medium.erase]
  claim never uses Medium.erase except [Device.erase_once]
  claim never uses Device.erase_once except [Device.erase_stale]
  claim survey.read_wear_headers.calls.size <= 1
  claim before Device.erase_stale(eraser) {
    last survey.read_wear_headers returned found
      and survey.are_fair_counts(found, eraser.pool.erase_counts)
  }

  layout = survey.chip_layout()
  wear_headers = survey.read_wear_headers(layout)
  chip = Medium.new(layout, survey.stored_counts(wear_headers))
  pool = survey.all_stale(chip, wear_headers)
  var device = Device {
    medium: chip,
    pool,
    volumes: Map(),
    blocks_needed: 0,
    wear_threshold: 0,
    buffer: [],
    is_changing: true,
  }

  device.erase_stale()
}

// Finds the volumes' blocks on a formatted chip. Blocks that are outside these volumes are kept,
// and take up room. It erases what a power cut or an unfinished update left behind. If there's
// nothing of that kind, it doesn't write.
//
// Undisturbed data is moved when a free block has been erased over `wear_threshold` times more
// often than the block that it's in. A lower threshold gives more even wear, but spends more on
// moves.
pub fn attach(volumes: [Volume], wear_threshold: Size) -> Device fails Error | NoResponse
    uses Flash {
  // It writes only to get rid of leftovers, and not at all to a chip that it refuses.
  claim before Flash.erase(block) { attach_may_touch(block) }
  claim before Flash.program(block, _, _) { attach_may_touch(block) }
  claim before Flash.mark_bad(block) {
    last survey.scan returned found and found.pool.stale_blocks().has(block)
  }

  claim never uses Flash.program except [Device.erase_once]
  claim if fails Error(error) and not error.is_fault() { has_written_nothing() }
  claim if succeeds {
    last survey.scan returned found and every block in found.pool.stale_blocks() { is_gone(block) }
  }

  claim never uses Flash.read except [
    medium.read_wear,
    Medium.read_owner,
    Medium.read_data,
    Medium.erase,
  ]
  claim Medium.read_data.calls.size <= 1
  claim if succeeds { result.wear_threshold == wear_threshold }

  // It refuses just what a read-only attach does, and has every block where that has it. With no
  // leftovers, their other answers are the same too.
  claim if fails Error(error) {
    attach_read_only failed Error(error)
      or (error.is_fault() and last attach_read_only returned reader and reader.pool.has_stale())
  }

  claim if succeeds {
    last attach_read_only returned reader
      and identical(result.pool.current, reader.pool.current)
      and result.block_capacity() == reader.block_capacity()
      and if not reader.pool.has_stale() {
        result.erase_counts() == reader.erase_counts()
          and result.spare_blocks() == reader.spare_blocks()
      }
  }

  // Each logical block reads as its newest copy, leaving out those that an unfinished update rules
  // out, and one that was found to be torn.
  claim if succeeds {
    last survey.find_copies returned found
      and last survey.resolve_update returned counted
      and survey.are_those_that_count(counted, found)
      and survey.has_newest_whole_copies(result.pool, counted)
  }

  // A block whose wear count was lost is never treated as new.
  claim if succeeds {
    last survey.scan returned scanned
      and is_no_less_worn(result.pool.erase_counts, scanned.pool.erase_counts)
      and (every block, count in scanned.pool.erase_counts {
        if result.pool.erase_counts[block] > count {
          may_clear(block, scanned.pool)
        } else {
          not scanned.pool.stale_blocks().has(block)
        }
      })
      and any survey.read_wear_headers(_) returned found {
        survey.has_fair_counts(scanned.pool, found)
      }
  }

  reader = attach_read_only(volumes)
  buffer = List.filled(reader.block_capacity(), u8(0))
  var device = Device {
    medium: take reader.medium,
    pool: take reader.pool,
    volumes: take reader.volumes,
    blocks_needed: reader.blocks_needed,
    wear_threshold,
    buffer,
    is_changing: true,
  }

  device.erase_stale()
  device.is_changing = false
  device
}

// The most bytes that a logical block holds.
pub fn Device.block_capacity(self) -> Size { @medium.layout.capacity }

// How often each physical block has been erased. Where a count was lost, it's an estimate.
pub fn Device.erase_counts(self) -> [Int] { @pool.erase_counts }

// How many more blocks can wear out before the volumes no longer fit. Once it's below 0, a change
// may fail with `out_of_good_blocks`. An open update takes one, and one for each block it has
// staged.
pub fn Device.spare_blocks(self) -> Int {
  held = if @update is some(update) { 1 + update.staged.size } else { 0 }
  @medium.layout.geometry.block_count - @pool.bad_count - @blocks_needed - held
}

// Returns the physical block that a logical one is in, or none if it's empty.
pub fn Device.locate(self, volume: Volume, index: Int) -> Size? fails Error {
  @pool.current.get(:logical(@address(volume, index)))?.block
}

// Returns what was last put in a logical block. One that was never written is empty.
pub fn Device.read(self, volume: Volume, index: Int) -> List<u8> fails Error | NoResponse
    uses Flash {
  var data = List<u8>()
  @read_into(volume, index, edit data)
  data
}

// The same as `read`, but reuses a list's memory. If it fails, the list is left empty.
pub fn Device.read_into(self, volume: Volume, index: Int, edit data: List<u8>)
    fails Error | NoResponse uses Flash {
  claim if fails { data.is_empty() }
  claim if succeeds and @pool.current.get(:logical(@address(volume, index))) is some(placed) {
    data.size == placed.owner.data_size and headers.checksum(data) == placed.owner.data_checksum
  }

  claim if succeeds and not @pool.current.has(:logical(@address(volume, index))) { data.is_empty() }

  data.clear()
  address = @address(volume, index)
  placed = @pool.current.get(:logical(address)) else return
  if not read_copy(@medium, placed, edit data) { fail Error.damaged(address) }
}

// Replaces all that's in a logical block. If that's interrupted, the block is left wholly old or
// wholly new, and the chip has to be attached again. It may also move one block of undisturbed
// data.
pub fn Device.replace(edit self, volume: Volume, index: Int, data: [u8]) fails Error | NoResponse
    uses Flash {
  claim never uses Flash.erase except [Device.erase_once]
  claim never uses Pool.take_stale except [Device.erase_stale]

  // A copy takes over from the old one only once it has been written in full.
  claim before Pool.add_current(_, placed) {
    if placed.owner.is_discard() and not (old @pool).current.has(placed.owner.slot) {
      Medium.write_copy(block: placed.block, owner: placed.owner) returned _
    } else {
      last Medium.write_copy(block: placed.block, owner: placed.owner) returned _
    }
  }

  // The block gets the new data, or keeps the old if the call is refused. No other block changes.
  claim every each: Address {
    is_unchanged = @pool.fingerprint(:logical(each)) == (old @pool).fingerprint(:logical(each))
    if each.volume != volume.id
        or each.index != index
        or (fails Error(error) and not error.is_fault()) {
      is_unchanged
    } else {
      @pool.holds(:logical(each), data) or (fails and is_unchanged)
    }
  }

  // Once a change has been interrupted, nothing more is written.
  claim if fails NoResponse or (fails Error(error) and error.is_fault()) { @is_changing }
  claim if old @is_changing {
    fails and @is_changing and Flash.program never called and Flash.erase never called
  }

  // A volume that's being updated can't be changed in this way.
  claim if (old @update)?.volume.id == volume.id { fails Error(_) and has_written_nothing() }

  claim Device.move_copy.calls.size <= 1 and @wear_threshold == old @wear_threshold

  slot = Slot.logical(@address(volume, index))
  if @update?.volume.id == volume.id { fail Error.volume_being_updated(volume.id) }
  if data.size > @block_capacity() { fail Error.too_much_data(@block_capacity()) }
  if data.is_empty() and not @pool.current.has(slot) { return }

  @is_changing = true
  is_stored = @store_and_level(slot, data)
  @is_changing = false
  if not is_stored { fail Error.out_of_good_blocks }
}

// Empties a logical block, and frees the physical one. It's as atomic as any other replacement,
// which simply erasing the block wouldn't be.
pub fn Device.discard(edit self, volume: Volume, index: Int) fails Error | NoResponse uses Flash {
  @replace(volume, index, [])
}

// Has nothing left to do, since attaching erases what a power cut left behind. It's kept for the
// programs that call it.
pub fn Device.recover(edit self) fails Error | NoResponse uses Flash {
  claim identical(self, old self) and fails == @is_changing

  @check_usable()
}

fn Device.check_usable(self) {
  if not @is_changing { return }
  fail if @seems_protected { Error.not_taking_writes } else { Error.interrupted }
}

fn Device.check_volume(self, volume: Volume) {
  @check_usable()
  check_declared(@volumes, volume)
}

fn Device.address(self, volume: Volume, index: Int) -> Address {
  @check_usable()
  address_in(@volumes, volume, index)
}

fn check_declared(volumes: Map<u16, Volume>, volume: Volume) {
  if volumes.get(volume.id) != volume { fail Error.unknown_volume(volume.id) }
}

fn address_in(volumes: Map<u16, Volume>, volume: Volume, index: Int) -> Address {
  check_declared(volumes, volume)
  if not 0 <= index < volume.block_count { fail Error.no_such_block(volume.id, index) }
  Address { volume: volume.id, index: u32(index) }
}

// Counts the volumes' blocks, those that are kept outside them, and one for a replacement to go in.
fn blocks_needed(volumes: Map<u16, Volume>, pool: Pool) -> Int {
  outside = pool.current.count((slot, _) => slot is :logical(at) and not is_declared(at, volumes))
  volumes.values().sum(volume => Int(volume.block_count)) + outside + 1
}

fn is_declared(address: Address, volumes: Map<u16, Volume>) -> Bool {
  volumes.get(address.volume) is some(volume) and address.index < volume.block_count
}

// Reads a copy into an empty list, and returns whether it's sound. If not, the list stays empty.
fn read_copy(chip: Medium, placed: Placed, edit data: List<u8>) -> Bool {
  data.grow_to(placed.owner.data_size, 0)
  is_sound = chip.read_data(placed.block, placed.owner, edit data) catch failure {
    data.clear()
    fail failure
  }

  if not is_sound { data.clear() }
  is_sound
}

// Stores a copy, and makes at most one move. Returns false if there's no good block for the copy.
fn Device.store_and_level(edit self, slot: Slot, data: [u8]) -> Bool {
  proved require @is_changing and not @pool.has_stale()
  claim if succeeds { not @pool.has_stale() }
  claim if fails Error(error) { error.is_fault() }
  claim Device.move_copy.calls.size <= 1
  claim every other: Slot {
    other == slot or @pool.fingerprint(other) == (old @pool).fingerprint(other)
  }

  claim {
    is_unchanged = @pool.fingerprint(slot) == (old @pool).fingerprint(slot)
    is_new = @pool.holds(slot, data)
    if fails { is_unchanged or is_new } else if result { is_new } else { is_unchanged }
  }

  if @medium.is_old { @record_block_count() }

  // A replacement that's cut never gets to its move. With no block to spare, the block that it
  // freed goes straight back to work, and under cuts in step with the log it would never rest. So
  // the first change after an attach may make that move before its own write.
  has_tried_move = not @has_changed and @spare_blocks() <= 0 and @try_move(:before_writing(slot))
  @has_changed = true
  prove has_lost_nothing(@pool, old @pool)
  is_stored = @store(slot, data)
  prove has_lost_nothing(@pool, old @pool)
  if is_stored and not has_tried_move { _ = @try_move(:after_writing) }
  is_stored
}

// Gives an old chip its block count, in the first two free blocks. A driver that reports too few is
// the likeliest to reach those, and a cut takes at most one header.
fn Device.record_block_count(edit self) {
  proved require @is_changing
  claim if succeeds { not @pool.has_stale() }

  @medium.is_old = false
  for _ in 0..2 { @pool.make_first_free_stale() }
  @erase_stale()
}

// Writes a new copy, and only then erases the old one. Returns false if there's no good block for
// it.
fn Device.store(edit self, slot: Slot, data: [u8]) -> Bool {
  proved require @is_changing and not @pool.has_stale()
  claim if succeeds { not @pool.has_stale() }
  claim every other: Slot {
    other == slot or @pool.current.get(other) == (old @pool).current.get(other)
  }

  claim before Flash.erase(block) { holds_no_other(block, slot, old @pool) }
  claim before Flash.program(block, _, _) { holds_no_other(block, slot, old @pool) }
  claim every Medium.write_copy(_, block, owner, _) returned _ {
    owner.slot == slot and (owner.is_discard() or @pool.is_current(Placed { block, owner }))
  }

  claim if succeeds and result {
    any Medium.write_copy(_, _, owner, _) returned _ { owner.slot == slot }
  }

  claim if succeeds and result and (old @pool).current.get(slot) is some(replaced) {
    is_superseded(replaced.owner)
  }

  claim if succeeds { has_lost_nothing(@pool, old @pool) }
  claim if fails Error(error) { error.is_fault() }

  claim {
    is_unchanged = @pool.fingerprint(slot) == (old @pool).fingerprint(slot)
    is_new = @pool.holds(slot, data)
    if fails { is_unchanged or is_new } else if result { is_new } else { is_unchanged }
  }

  // Attaching knows that a copy was finished when the one that it replaced is gone. So a first copy
  // is given an empty one to replace, or later damage to it would look like a tear.
  var sequence = @pool.next_sequence, placeholder: Placed? = none
  if slot is :logical(_) and not @pool.current.has(slot) {
    placeholder = @place(Owner.new(slot, sequence, []), [], is_placeholder: true)
    if placeholder is none { return false }
    sequence += 1
  }

  written = @place(Owner.new(slot, sequence, data), data, is_placeholder: false)
  if placeholder is some(placed) { @pool.add_current(placed) }
  if written is some(placed) { @pool.add_current(placed) }
  @erase_stale()
  written is not none
}

// Writes a copy into a free block, retiring those that fail. It doesn't make the copy current.
fn Device.place(edit self, owner: Owner, data: [u8], is_placeholder: Bool) -> Placed? {
  proved require not @pool.has_stale() and owner.describes(data) and not owner.is_first
  claim if fails Error(error) { error.is_fault() }
  claim before Flash.erase(block) { (old @pool).is_unused(block) }
  claim before Flash.program(block, _, _) { (old @pool).is_unused(block) }
  claim has_freed_nothing(@pool, old @pool)
  claim if succeeds and result is some(placed) {
    placed.owner == owner
      and @pool.is_taken(placed.block)
      and not (old @pool).is_taken(placed.block)
      and last Medium.write_copy(block: placed.block, owner: owner) returned _
  }

  claim every Medium.write_copy(_, block, written, _) returned _ {
    written == owner and succeeds and result == Placed { block, owner }
  }

  claim every block: Size {
    if (old @pool).is_taken(block) { @pool.is_taken(block) }
  }

  while @pool.take_free(is_placeholder, @medium.block_to_rest()) is some(block) {
    invariant has_freed_nothing(@pool, old @pool)

    // The proof takes over a minute without this.
    invariant every each: Size {
      if (old @pool).is_taken(each) { @pool.is_taken(each) }
    }

    {
      @make_blank(block)
      @write_copy(block, owner, data)
    } catch WornOut(_) {
      @retire(block)
      continue
    }

    return Placed { block, owner }
  }

  none
}

// Makes the first move that the pool proposes for a sound copy. Returns whether it tried one, even
// if the target then wore out.
fn Device.try_move(edit self, time: MoveTime) -> Bool {
  proved require @is_changing and not @pool.has_stale()
  claim if succeeds { not @pool.has_stale() and has_lost_nothing(@pool, old @pool) }
  claim every slot: Slot { @pool.fingerprint(slot) == (old @pool).fingerprint(slot) }
  claim Device.move_copy.calls.size <= 1
  claim if fails Error(error) { error.is_fault() }
  claim if succeeds and not result { Device.move_copy never called }
  claim before Pool.add_current(_, placed) {
    last Medium.write_copy(block: placed.block, owner: placed.owner) returned _
  }

  var data = List<u8>()
  while @pool.next_move(time, @wear_threshold) is some(move) {
    // A copy that reads badly stays where it is, since a later read of it may yet succeed. It
    // mustn't use up the turn, because the next attach forgets that it was tried.
    if not read_copy(@medium, move.from, edit data) {
      @pool.pin(move.from.block)
      continue
    }

    if move.is_put_off { return false }

    // The next most worn block may be within the threshold, so it's left to the next change to
    // look.
    @move_copy(move, data) catch WornOut(_) { @retire(move.to) }
    return true
  }

  false
}

// A move is a replacement with the same data, so it's just as safe from a power cut.
fn Device.move_copy(edit self, move: Move, data: [u8]) {
  proved require move.from.owner.matches(data)
  proved require @pool.allows(move, @wear_threshold)
  proved require @is_changing and not @pool.has_stale()
  claim if fails Error(error) { error.is_fault() }
  claim if fails WornOut { @pool.is_taken(move.to) }
  claim if succeeds or fails WornOut(_) {
    not @pool.has_stale() and has_lost_nothing(@pool, old @pool)
  }

  claim every slot: Slot { @pool.fingerprint(slot) == (old @pool).fingerprint(slot) }

  claim before Medium.write_copy(_, block, copied, _) {
    block == move.to and copied.slot == move.from.owner.slot and not copied.is_first
  }

  @pool.take_block(move.to)
  @make_blank(move.to)
  owner = Owner.new(move.from.owner.slot, @pool.next_sequence, data)
  prove @pool.fingerprint(owner.slot) == (owner.data_size, owner.data_checksum)
  @write_copy(move.to, owner, data)
  @pool.add_current(Placed { block: move.to, owner })
  @move_count += 1
  @erase_stale()
}

fn Device.erase_stale(edit self) {
  proved require @is_changing
  claim before Flash.erase(block) { may_clear(block, old @pool) }
  claim before Flash.program(block, _, _) { may_clear(block, old @pool) }
  claim before Flash.mark_bad(block) { (old @pool).stale_blocks().has(block) }
  claim if fails Error(error) { error.is_fault() }
  claim has_freed_nothing(@pool, old @pool)
  claim before Pool.add_free(_, block) { Medium.erase(block: block) returned _ }
  claim (old @pool).has_stale()
    or (@pool.bad_count == old @pool.bad_count
      and @pool.erase_counts == old @pool.erase_counts
      and succeeds)
  claim if succeeds {
    not @pool.has_stale() and every block in (old @pool).stale_blocks() { is_gone(block) }
  }

  claim every block, count in old @pool.erase_counts {
    if succeeds {
      if @pool.erase_counts[block] > count {
        may_clear(block, old @pool)
      } else {
        not (old @pool).stale_blocks().has(block)
      }
    }
  }

  while @pool.take_stale() is some(block) {
    invariant every stale in @pool.stale_blocks() { (old @pool).stale_blocks().has(stale) }
    invariant has_freed_nothing(@pool, old @pool)
    invariant (old @pool).has_stale()
      or (@pool.bad_count == old @pool.bad_count and @pool.erase_counts == old @pool.erase_counts)
    invariant is_no_less_worn(@pool.erase_counts, old @pool.erase_counts)
    invariant every each, count in old @pool.erase_counts {
      if @pool.erase_counts[each] > count {
        may_clear(each, old @pool)
      } else {
        (old @pool).stale_blocks().has(each) == @pool.stale_blocks().has(each)
      }
    }

    invariant every stale in (old @pool).stale_blocks() {
      is_gone(stale) or @pool.stale_blocks().has(stale)
    }

    @erase(block) catch WornOut(_) {
      @retire(block)
      continue
    }

    @pool.add_free(block)
  }
}

fn Device.retire(edit self, block: Size) {
  proved require @pool.is_taken(block)
  claim @pool.roles == old @pool.roles
  claim if fails Error(error) { error.is_fault() }
  claim before Flash.erase(target) { target == block }
  claim before Flash.program(target, _, _) { target == block }
  claim if succeeds { is_gone(block) }
  claim every other, count in old @pool.erase_counts {
    other == block or @pool.erase_counts[other] == count
  }

  Flash.mark_bad(block)
  @pool.count_bad()

  // A driver may have nowhere to keep marks, and then the next attach finds any copy that won't
  // erase. So the change has to stop, while whatever overrules that copy is still on the chip.
  if Flash.is_bad(block) or @try_erase(block) { return }
  if @medium.read_owner(block).owner() is not none { fail Error.cannot_erase(block) }
}

// Makes sure that a block that was taken as free really is.
fn Device.make_blank(edit self, block: Size) {
  proved require @pool.is_taken(block)
  claim @pool.roles == old @pool.roles

  if @pool.take_unchecked(block) and not @medium.is_blank(block, edit @buffer) { @erase(block) }
}

// Writes a copy into a blank block. It fails with WornOut only if the block itself is at fault.
fn Device.write_copy(edit self, block: Size, owner: Owner, data: [u8]) {
  proved require @pool.is_taken(block) and owner.describes(data) and not owner.is_first
  claim @pool.roles == old @pool.roles
  claim if fails Error(error) { error.is_fault() }
  claim before Flash.erase(target) { target == block or (old @pool).is_unused(target) }
  claim before Flash.program(target, _, _) { target == block or (old @pool).is_unused(target) }
  claim if succeeds {
    last Medium.write_copy(block: block, owner: owner) returned _
  }

  claim every Medium.write_copy(_, target, written, _) returned _ {
    succeeds and target == block and written == owner
  }

  @medium.write_copy(block, owner, data) catch Ignored(_) {
    // This succeeds only on a chip that's taking writes.
    @erase(block)
    @medium.write_copy(block, owner, data) catch Ignored(_) { fail WornOut {} }
  }
}

// Erases a block. It fails with WornOut only if the block itself is at fault: one that ignores the
// erase has to do so again, just after another block has taken one.
fn Device.erase(edit self, block: Size) {
  proved require @pool.is_taken(block)
  claim @pool.roles == old @pool.roles
  claim if fails Error(error) { error.is_fault() }
  claim before Flash.erase(target) { target == block or is_on_trial(target, old @pool) }
  claim before Flash.program(target, _, _) { target == block or is_on_trial(target, old @pool) }
  claim if succeeds { Medium.erase(block: block) returned _ and is_gone(block) }
  claim every each, count in old @pool.erase_counts {
    (@pool.erase_counts[each] > count) == (each == block) or is_on_trial(each, old @pool)
  }

  @erase_once(block) catch Ignored(_) {
    @check_takes_writes()
    @erase_once(block) catch Ignored(_) { fail WornOut {} }
  }
}

// Erases blocks that hold nothing of use, until one shows that the chip is taking writes.
fn Device.check_takes_writes(edit self) {
  claim @pool.roles == old @pool.roles
  claim if fails Error(error) { error.is_fault() }
  claim before Flash.erase(block) { (old @pool).is_unused(block) }
  claim before Flash.program(block, _, _) { (old @pool).is_unused(block) }
  claim if succeeds { Medium.erase returned _ }
  claim has_worn_only_unused(@pool, old @pool)

  for block in @pool.free_blocks() {
    invariant has_worn_only_unused(@pool, old @pool)

    @pool.add_unchecked(block)
    if @try_erase(block) { return }
  }

  // A copy that overrules others has to wait its turn, or they would count again.
  for at in reverse 0..@pool.stale.size {
    invariant has_worn_only_unused(@pool, old @pool)

    block = @pool.stale[at]
    must_wait = @medium.read_owner(block).owner() is some(owner) and owner.overrules_others()
    if not must_wait and @try_erase(block) { return }
  }

  @seems_protected = true
  fail Error.not_taking_writes
}

// Returns whether the erase took.
fn Device.try_erase(edit self, block: Size) -> Bool {
  proved require @pool.is_taken(block) or @pool.is_unused(block)
  claim @pool.roles == old @pool.roles

  @erase_once(block) catch Ignored(_) | WornOut(_) { return false }
  true
}

fn Device.erase_once(edit self, block: Size) {
  proved require @pool.is_taken(block) or @pool.is_unused(block)
  claim @pool.roles == old @pool.roles

  // An erase writes down one more than the block had, both on the chip and in memory.
  claim before Medium.erase(_, target, count) {
    target == block and (old @pool.erase_counts).get(block) is some(had) and count == had + 1
  }

  claim Medium.erase.calls.size == 1
  claim @pool.erase_counts[block] == (old @pool.erase_counts)[block] + 1

  count = @pool.count_erase(block)
  @medium.erase(block, count)
}
