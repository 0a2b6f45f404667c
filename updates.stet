// Updates several blocks of a volume as one. layer/survey_updates.stet has what attaching does with
// an update that was left unfinished.

part of leb

data Update { volume: Volume, id: UpdateId, staged: Set<Address> = Set() }

// Whether the pool's staged copies are just those of this update.
spec fn has_just_staged(pool: Pool, update: Update?) -> Bool {
  every address: Address {
    (pool.fingerprint(:staged(address)) is not none)
      == (update is some(open) and open.staged.has(address))
  }
}

// Begins an update of one volume, which takes a spare block until it's committed or abandoned.
// Meanwhile that volume reads as before, and can't be changed in any other way.
pub fn Device.begin_update(edit self, volume: Volume) fails Error | NoResponse uses Flash {
  claim has_same_blocks(@pool, old @pool)
  claim if old @update is not none or (old self).spare_blocks() < 1 or old @is_changing {
    fails Error(_) and has_written_nothing() and identical(self, old self)
  }

  @check_volume(volume)
  if @update is some(update) { fail Error.update_already_open(update.volume.id) }
  if @spare_blocks() < 1 { fail Error.no_room_for_update }

  id: UpdateId = @pool.next_sequence
  @is_changing = true
  is_stored = @store_and_level(:open(id), [])
  if is_stored { @update = Update { volume, id } }
  @is_changing = false
  if not is_stored { fail Error.out_of_good_blocks }
}

// Sets what a block of the update's volume will hold after the commit. With no bytes, it will be
// empty. Each block takes a spare one, however often it's staged.
pub fn Device.stage(edit self, index: Int, data: [u8]) fails Error | NoResponse uses Flash {
  claim has_same_blocks(@pool, old @pool)
  claim if fails Error(error) and error != :out_of_good_blocks and not error.is_fault() {
    has_written_nothing()
  }

  // The block is to get this data, unless the call is refused. No other block's future changes.
  claim every each: Address {
    is_unchanged = @pool.fingerprint(:staged(each)) == (old @pool).fingerprint(:staged(each))
    if (old @update)?.volume.id != each.volume
        or each.index != index
        or (fails Error(error) and not error.is_fault()) {
      is_unchanged
    } else {
      @pool.holds(:staged(each), data) or (fails and is_unchanged)
    }
  }

  address = @address(@open_update().volume, index)
  if data.size > @block_capacity() { fail Error.too_much_data(@block_capacity()) }
  if @spare_blocks() < 1 and not @pool.current.has(:staged(address)) {
    fail Error.no_room_for_update
  }

  @is_changing = true
  is_stored = @store_and_level(:staged(address), data)
  if is_stored and edit @update is some(update) { _ = update.staged.add(address) }
  @is_changing = false
  if not is_stored { fail Error.out_of_good_blocks }
}

// Returns a block of the update's volume as it will be after the commit, whether or not it's
// staged.
pub fn Device.preview(self, index: Int) -> List<u8> fails Error | NoResponse uses Flash {
  var data = List<u8>()
  @preview_into(index, edit data)
  data
}

// The same as `preview`, but reuses a list's memory. If it fails, the list is left empty.
pub fn Device.preview_into(self, index: Int, edit data: List<u8>) fails Error | NoResponse
    uses Flash {
  claim if fails { data.is_empty() }
  claim if succeeds and @update is some(update) {
    match @pool.next_fingerprint(@address(update.volume, index)) {
      some((size, sum)) => data.size == size and headers.checksum(data) == sum
      none => data.is_empty()
    }
  }

  data.clear()
  address = @address(@open_update().volume, index)
  placed = @pool.after_commit(address) else return
  if not read_copy(@medium, placed, edit data) { fail Error.damaged(address) }
}

// Makes every staged block current at once. If one is damaged, or the chip is worn out, the update
// stays open. If it's interrupted, the next attach gives all the old blocks or all the new.
pub fn Device.commit_update(edit self) fails Error | NoResponse uses Flash {
  claim before Flash.erase(block) { commit_may_touch(block, old @pool) }
  claim before Flash.program(block, _, _) { commit_may_touch(block, old @pool) }
  claim before Flash.mark_bad(block) { commit_may_touch(block, old @pool) }

  // Every block gets what was staged for it, or none does, or nothing can be read until an attach.
  claim if succeeds { @update is none and has_next_blocks(@pool, old @pool) }
  claim if fails Error(error) and not error.is_fault() {
    has_same_blocks(@pool, old @pool) and identical(@update, old @update)
  }

  claim if fails NoResponse or (fails Error(error) and error.is_fault()) { @is_changing }

  // A good copy is never given up for a bad one.
  claim before Medium.write_copy(_, _, _, _) {
    every address: Address { is_verified(address, old @pool) }
  }

  claim if fails Error(error) and error is :damaged(address) {
    has_written_nothing() and every lower: Address {
      if lower.index < address.index { is_verified(lower, old @pool) }
    }
  }

  id = @open_update().id
  staged = @open_update().staged.keys().sorted_by(address => address.index)
  if staged.is_empty() { return @abandon_update() }
  prove every address: Address { @pool.current.has(:staged(address)) == staged.has(address) }

  @is_changing = true
  if @first_damaged(staged) is some(address) {
    @is_changing = false
    fail Error.damaged(address)
  }

  // The update takes effect as soon as this record is on the chip.
  if not @store(:committed(id), []) {
    @is_changing = false
    fail Error.out_of_good_blocks
  }

  prove any Medium.write_copy(_, _, owner, _) returned _ { owner.slot is :committed(_) }
  prove every block: Size {
    if is_outdated(block, @pool) { is_outdated(block, old @pool) }
  }

  @finish_commit(id, staged)
}

// Ends the update, and keeps the old data. It needs no free block, so it works on a worn-out chip.
pub fn Device.abandon_update(edit self) fails Error | NoResponse uses Flash {
  claim before Flash.erase(block) { is_unread(block, old @pool) }
  claim before Flash.program(block, _, _) { is_unread(block, old @pool) }
  claim before Flash.mark_bad(block) { is_unread(block, old @pool) }
  claim has_same_blocks(@pool, old @pool)
  claim if old @is_changing or old @update is none {
    fails Error(_)
  } else if fails {
    @is_changing and if fails Error(error) { error.is_fault() }
  }

  claim if succeeds {
    @update is none and every slot, placed in (old @pool).current {
      if slot is :staged(_) { is_gone(placed.block) }
    }
  }

  id = @open_update().id
  staged = @open_update().staged.keys()
  @is_changing = true
  @pool.drop_staged(staged)
  @end_update(:open(id))
}

fn Device.open_update(self) -> read Update {
  @check_usable()
  @update else fail Error.no_update
}

// It checks the headers too, since the next attach would lose a copy that has none.
fn Device.first_damaged(edit self, staged: [Address]) -> Address? {
  proved require @is_changing
  claim if succeeds {
    any end in 0..=staged.size {
      result == staged.get(end) and every at in 0..end { is_verified(staged[at], @pool) }
    }
  }

  for at, address in staged {
    invariant every earlier in 0..at { is_verified(staged[earlier], @pool) }

    placed = @pool.current[:staged(address)]
    if @medium.read_owner(placed.block) != :owned(placed.owner) { return address }
    if not @medium.read_data(placed.block, placed.owner, edit @buffer) { return address }
  }

  none
}

fn Device.finish_commit(edit self, id: UpdateId, staged: [Address]) {
  proved require @is_changing and not @pool.has_stale()
  proved require every address: Address {
    @pool.current.has(:staged(address)) == staged.has(address)
  }

  claim before Flash.erase(block) { is_outdated(block, old @pool) }
  claim before Flash.program(block, _, _) { is_outdated(block, old @pool) }
  claim before Flash.mark_bad(block) { is_outdated(block, old @pool) }
  claim @is_changing == fails
  claim if fails Error(error) { error.is_fault() }
  claim if succeeds { @update is none and has_next_blocks(@pool, old @pool) }

  @pool.make_stale(:open(id))
  prove every block: Size {
    if @pool.is_unused(block) { is_outdated(block, old @pool) }
  }

  prove every block: Size {
    every address: Address {
      if @pool.is_freed_by_commit(block, address) { is_outdated(block, old @pool) }
    }
  }

  @pool.commit_staged(staged)
  prove every block: Size {
    if @pool.is_unused(block) { is_outdated(block, old @pool) }
  }

  prove if @pool.current.get(:committed(id)) is some(record) {
    is_outdated(record.block, old @pool)
  }

  @end_update(:committed(id))
}

// Erases the copies that have been given up, and only then the record that says which they are.
fn Device.end_update(edit self, record: Slot) {
  proved require @is_changing and has_just_staged(@pool, none)
  claim before Flash.erase(block) {
    is_due(block, record, old @pool) or is_on_trial(block, old @pool)
  }

  claim before Flash.program(block, _, _) {
    is_due(block, record, old @pool) or is_on_trial(block, old @pool)
  }

  claim before Flash.mark_bad(block) { is_due(block, record, old @pool) }

  claim every other: Slot {
    other == record or @pool.current.get(other) == (old @pool).current.get(other)
  }

  claim @is_changing == fails
  claim if fails Error(error) { error.is_fault() }
  claim if succeeds {
    @update is none and every block in (old @pool).stale_blocks() { is_gone(block) }
  }

  @erase_stale()
  @pool.make_stale(record)
  @erase_stale()
  @update = none
  @is_changing = false
}
