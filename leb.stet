// Shares one raw flash chip among several volumes of logical erase blocks.

pub module

part reader, status, updates, volumes

import ./flash { Flash, NoResponse }
import ./layer/errors
import ./layer/headers { Slot, UpdateId }
import ./layer/medium { Medium }
import ./layer/pool { Placed, Pool }
import ./layer/store { Leveling, Store }
import ./layer/survey
import ./layer/terms {
  attach_may_touch, has_written_nothing, is_expendable, is_gone, is_no_less_worn, may_clear,
}
import ./layer/update_terms {
  commit_may_touch, has_next_blocks, has_same_blocks, is_unread, is_verified,
}

pub type Address = headers.Address
pub type Error = errors.Error

// A run of logical blocks, numbered from 0. The chip knows a volume by its id, so keep that the
// same from one attach to the next.
pub data Volume { id: u16, block_count: u32 }

// An attached chip. It can't be copied, since two would give out the same free blocks.
pub unique type Device {
  store: Store,
  volumes: Volumes,
  wear_threshold: Size,
  update: Update? = none,
  // How many blocks of undisturbed data have been moved since the chip was attached.
  pub readonly move_count: Size = 0,
  status: Status = :usable,
}
  // A device that can be read has no leftovers, which a later attach could judge differently.
  claim if @status is :usable { not @store.pool.has_stale() }
  // Its only staged copies are the open update's, so no commit can pick up an earlier one's.
  claim if @status is :usable { has_just_staged(@store.pool, @update) }
  // Only a change that's interrupted makes it unusable, and after that nothing more is written.
  claim every method {
    is_interrupted = fails NoResponse or (fails Error(error) and error.is_interruption())
    if old @status is :usable {
      (@status is not :usable) == is_interrupted
    } else {
      fails Error(_) and has_written_nothing() and identical(self, old self)
    }
  }
  // A block that holds a current copy isn't touched until a newer copy has been written in full.
  // The methods that end an update have rules of their own.
  claim every method except [commit_update, abandon_update] {
    before Flash.erase(block) { is_expendable(block, old @store.pool) }
  }
  claim every method except [commit_update, abandon_update] {
    before Flash.program(block, _, _) { is_expendable(block, old @store.pool) }
  }
  claim every method except [commit_update, abandon_update] {
    before Flash.mark_bad(block) { is_expendable(block, old @store.pool) }
  }
  // A copy's header matches its data, so a move can't pass off damaged data as sound.
  claim every method {
    before Medium.write_copy(_, _, owner, bytes) { owner.describes(bytes) }
  }
  // No copy is marked as a first one, which attaching would doubt even after it was finished.
  claim every method {
    before Medium.write_copy(_, _, owner, _) { not owner.is_first }
  }
  // Each move has to clear the threshold that the chip was attached with.
  claim every method {
    before Store.move_copy(_, _, _, threshold, _) { threshold == old @wear_threshold }
  }
  // A wear count never goes down.
  claim every method {
    is_no_less_worn(@store.pool.erase_counts, old @store.pool.erase_counts)
  }

// Erases the whole chip, and keeps its wear counts. If it's interrupted, some of the old data may
// remain, so call it again.
pub fn format() fails Error | NoResponse uses Flash {
  // Each erase writes down one more than the block's count, and a lost count isn't started again.
  claim never uses Flash.erase except [Medium.erase]
  claim never uses Medium.erase except [Store.count_and_erase]
  claim never uses Store.count_and_erase except [Store.erase_stale]
  claim survey.read_wear_headers.calls.size <= 1
  claim before Store.erase_stale(eraser) {
    last survey.read_wear_headers returned found
      and survey.are_fair_counts(found, eraser.pool.erase_counts)
  }

  layout = survey.chip_layout()
  wear_headers = survey.read_wear_headers(layout)
  chip = Medium.new(layout, survey.stored_counts(wear_headers))
  var store = Store.new(chip, survey.scan_for_format(chip, wear_headers))
  store.erase_stale()
}

// Finds the volumes' blocks on a formatted chip. Blocks that are outside these volumes are kept,
// and take up room. It erases what a power cut or an unfinished update left behind. If there's
// nothing of that kind, it doesn't write.
//
// Undisturbed data is moved when a free block has been erased over `wear_threshold` times more
// often than the block that it's in. A lower threshold gives more even wear, but spends more on
// moves.
pub fn attach(volumes: [Volume], wear_threshold: Size) -> Device fails Error | NoResponse
    uses Flash {
  // It writes only to get rid of leftovers, and not at all to a chip that it refuses.
  claim before Flash.erase(block) { attach_may_touch(block) }
  claim before Flash.program(block, _, _) { attach_may_touch(block) }
  claim before Flash.mark_bad(block) {
    last survey.scan returned found and found.pool.stale_blocks().has(block)
  }

  claim never uses Flash.program except [Store.count_and_erase]
  claim if fails Error(error) and error.is_refusal() { has_written_nothing() }
  claim if succeeds {
    last survey.scan returned found and every block in found.pool.stale_blocks() { is_gone(block) }
  }

  claim never uses Flash.read except [
    medium.read_wear,
    Medium.read_owner,
    Medium.read_data,
    Medium.erase,
  ]
  claim Medium.read_data.calls.size <= 1
  claim if succeeds { result.wear_threshold == wear_threshold }

  // It refuses just what a read-only attach does, and has every block where that has it. With no
  // leftovers, their other answers are the same too.
  claim if fails Error(error) {
    attach_read_only failed Error(error)
      or (error.is_interruption()
        and last attach_read_only returned reader
        and reader.store.pool.has_stale())
  }

  claim if succeeds {
    last attach_read_only returned reader
      and identical(result.store.pool.current, reader.store.pool.current)
      and result.block_capacity() == reader.block_capacity()
      and if not reader.store.pool.has_stale() {
        result.erase_counts() == reader.erase_counts()
          and result.spare_blocks() == reader.spare_blocks()
      }
  }

  // Each logical block reads as its newest copy, leaving out those that an unfinished update rules
  // out, and one that was found to be torn.
  claim if succeeds {
    last survey.find_copies returned found
      and last survey.resolve_update returned counted
      and survey.are_those_that_count(counted, found)
      and survey.has_newest_whole_copies(result.store.pool, counted)
  }

  // A block whose wear count was lost is never treated as new.
  claim if succeeds {
    last survey.scan returned scanned
      and is_no_less_worn(result.store.pool.erase_counts, scanned.pool.erase_counts)
      and (every block, count in scanned.pool.erase_counts {
        if result.store.pool.erase_counts[block] > count {
          may_clear(block, scanned.pool)
        } else {
          not scanned.pool.stale_blocks().has(block)
        }
      })
      and any survey.read_wear_headers(_) returned found {
        survey.has_fair_counts(scanned.pool, found)
      }
  }

  reader = attach_read_only(volumes)
  var store = take reader.store
  store.erase_stale()
  Device { store, volumes: take reader.volumes, wear_threshold }
}

// The most bytes that a logical block holds.
pub fn Device.block_capacity(self) -> Size { @store.capacity() }

// How often each physical block has been erased. Where a count was lost, it's an estimate.
pub fn Device.erase_counts(self) -> [Int] { @store.pool.erase_counts }

// How many more blocks can wear out before the volumes no longer fit. Once it's below 0, a change
// may fail with `out_of_good_blocks`. An open update takes one, and one for each block it has
// staged.
pub fn Device.spare_blocks(self) -> Int { @store.spare_blocks(@blocks_in_demand()) }

// Returns the physical block that a logical one is in, or none if it's empty.
pub fn Device.locate(self, volume: Volume, index: Int) -> Size? fails Error {
  @store.pool.current.get(:logical(@address(volume, index)))?.block
}

// Returns what was last put in a logical block. One that was never written is empty.
pub fn Device.read(self, volume: Volume, index: Int) -> List<u8> fails Error | NoResponse
    uses Flash {
  var data = List<u8>()
  @read_into(volume, index, edit data)
  data
}

// The same as `read`, but reuses a list's memory. If it fails, the list is left empty.
pub fn Device.read_into(self, volume: Volume, index: Int, edit data: List<u8>)
    fails Error | NoResponse uses Flash {
  claim if fails { data.is_empty() }
  claim if succeeds and @store.pool.current.get(:logical(@address(volume, index))) is some(placed) {
    data.size == placed.owner.data_size and headers.checksum(data) == placed.owner.data_checksum
  }

  claim if succeeds and not @store.pool.current.has(:logical(@address(volume, index))) {
    data.is_empty()
  }

  data.clear()
  address = @address(volume, index)
  placed = @store.pool.current.get(:logical(address)) else return
  if not @store.read_copy(placed, edit data) { fail Error.damaged(address) }
}

// Replaces all that's in a logical block. If that's interrupted, the block is left wholly old or
// wholly new, and the chip has to be attached again. It may also move one block of undisturbed
// data.
pub fn Device.replace(edit self, volume: Volume, index: Int, data: [u8]) fails Error | NoResponse
    uses Flash {
  claim never uses Flash.erase except [Store.count_and_erase]
  claim never uses Pool.take_stale except [Store.erase_stale]

  // A copy takes over from the old one only once it has been written in full.
  claim before Pool.add_current(_, placed) {
    if placed.owner.is_discard() and not (old @store.pool).current.has(placed.owner.slot) {
      Medium.write_copy(block: placed.block, owner: placed.owner) returned _
    } else {
      last Medium.write_copy(block: placed.block, owner: placed.owner) returned _
    }
  }

  // The block gets the new data, or keeps the old if the call is refused. No other block changes.
  claim every each: Address {
    is_unchanged =
      @store.pool.fingerprint(:logical(each)) == (old @store.pool).fingerprint(:logical(each))
    if each.volume != volume.id
        or each.index != index
        or (fails Error(error) and error.is_refusal()) {
      is_unchanged
    } else {
      @store.pool.holds(:logical(each), data) or (fails and is_unchanged)
    }
  }

  // A volume that's being updated can't be changed in this way.
  claim if (old @update)?.volume.id == volume.id { fails Error(_) and has_written_nothing() }

  claim Store.move_copy.calls.size <= 1 and @wear_threshold == old @wear_threshold

  slot = Slot.logical(@address(volume, index))
  if @update?.volume.id == volume.id { fail Error.volume_being_updated(volume.id) }
  if data.size > @block_capacity() { fail Error.too_much_data(@block_capacity()) }
  if data.is_empty() and not @store.pool.current.has(slot) { return }
  @write(slot, data)
}

// Empties a logical block, and frees the physical one. It's as atomic as any other replacement,
// which simply erasing the block wouldn't be.
pub fn Device.discard(edit self, volume: Volume, index: Int) fails Error | NoResponse uses Flash {
  @replace(volume, index, [])
}

// Has nothing left to do, since attaching erases what a power cut left behind. It's kept for the
// programs that call it.
pub fn Device.recover(edit self) fails Error | NoResponse uses Flash {
  claim identical(self, old self) and succeeds == (@status is :usable)

  @status.check_usable()
}

// Writes a copy for a replacement, a beginning or a staging, and levels the wear.
fn Device.write(edit self, slot: Slot, data: [u8]) {
  proved require @status is :usable and (slot is not :staged(_) or @update is not none)
  claim slot is :staged(_) or identical(@update, old @update)

  leveling = Leveling { threshold: @wear_threshold, blocks_needed: @blocks_in_demand() }
  @status.watch(() => @store.write_and_level(slot, data, leveling, edit @move_count))
  if slot is :staged(address) and edit @update is some(update) { _ = update.staged.add(address) }
}

// Counts the blocks that the volumes need, and those that an open update has taken.
fn Device.blocks_in_demand(self) -> Int {
  @volumes.blocks_needed + if @update is some(update) { 1 + update.staged.size } else { 0 }
}

fn Device.address(self, volume: Volume, index: Int) -> Address {
  @status.check_usable()
  @volumes.address(volume, index)
}
