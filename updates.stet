// Updates several blocks of a volume as one. layer/store_updates.stet has what a commit or an
// abandon does to the chip.

part of leb

data Update { volume: Volume, id: UpdateId, staged: Set<Address> = Set() }

// Whether the pool's staged copies are just those of this update.
spec fn has_just_staged(pool: Pool, update: Update?) -> Bool {
  every address: Address {
    (pool.fingerprint(:staged(address)) is not none)
      == (update is some(open) and open.staged.has(address))
  }
}

// Begins an update of one volume, which takes a spare block until it's committed or abandoned.
// Meanwhile that volume reads as before, and can't be changed in any other way.
pub fn Device.begin_update(edit self, volume: Volume) fails Error | NoResponse uses Flash {
  claim has_same_blocks(@store.pool, old @store.pool)
  claim if old @update is not none or (old self).spare_blocks() < 1 {
    fails Error(_) and has_written_nothing() and identical(self, old self)
  }

  @status.check_usable()
  @volumes.check_declared(volume)
  if @update is some(update) { fail Error.update_already_open(update.volume.id) }
  if @spare_blocks() < 1 { fail Error.no_room_for_update }

  id: UpdateId = @store.pool.next_sequence
  @write(:open(id), [])
  @update = Update { volume, id }
}

// Sets what a block of the update's volume will hold after the commit. With no bytes, it will be
// empty. Each block takes a spare one, however often it's staged.
pub fn Device.stage(edit self, index: Int, data: [u8]) fails Error | NoResponse uses Flash {
  claim has_same_blocks(@store.pool, old @store.pool)
  claim if fails Error(error) and error != :out_of_good_blocks and error.is_refusal() {
    has_written_nothing()
  }

  // The block is to get this data, unless the call is refused. No other block's future changes.
  claim every each: Address {
    is_unchanged =
      @store.pool.fingerprint(:staged(each)) == (old @store.pool).fingerprint(:staged(each))
    if (old @update)?.volume.id != each.volume
        or each.index != index
        or (fails Error(error) and error.is_refusal()) {
      is_unchanged
    } else {
      @store.pool.holds(:staged(each), data) or (fails and is_unchanged)
    }
  }

  address = @address(@open_update().volume, index)
  if data.size > @block_capacity() { fail Error.too_much_data(@block_capacity()) }
  if @spare_blocks() < 1 and not @store.pool.current.has(:staged(address)) {
    fail Error.no_room_for_update
  }

  @write(:staged(address), data)
}

// Returns a block of the update's volume as it will be after the commit, whether or not it's
// staged.
pub fn Device.preview(self, index: Int) -> List<u8> fails Error | NoResponse uses Flash {
  var data = List<u8>()
  @preview_into(index, edit data)
  data
}

// The same as `preview`, but reuses a list's memory. If it fails, the list is left empty.
pub fn Device.preview_into(self, index: Int, edit data: List<u8>) fails Error | NoResponse
    uses Flash {
  claim if fails { data.is_empty() }
  claim if succeeds and @update is some(update) {
    match @store.pool.next_fingerprint(@address(update.volume, index)) {
      some((size, sum)) => data.size == size and headers.checksum(data) == sum
      none => data.is_empty()
    }
  }

  data.clear()
  address = @address(@open_update().volume, index)
  placed = @store.pool.after_commit(address) else return
  if not @store.read_copy(placed, edit data) { fail Error.damaged(address) }
}

// Makes every staged block current at once. If one is damaged, or the chip is worn out, the update
// stays open. If it's interrupted, the next attach gives all the old blocks or all the new.
pub fn Device.commit_update(edit self) fails Error | NoResponse uses Flash {
  claim before Flash.erase(block) { commit_may_touch(block, old @store.pool) }
  claim before Flash.program(block, _, _) { commit_may_touch(block, old @store.pool) }
  claim before Flash.mark_bad(block) { commit_may_touch(block, old @store.pool) }

  // Every block gets what was staged for it, or none does, or nothing can be read until an attach.
  claim if succeeds {
    @update is none and has_next_blocks(@store.pool, old @store.pool)
  }

  claim if fails Error(error) and error.is_refusal() {
    has_same_blocks(@store.pool, old @store.pool) and identical(@update, old @update)
  }

  // A good copy is never given up for a bad one.
  claim before Medium.write_copy(_, _, _, _) {
    every address: Address { is_verified(address, old @store.pool) }
  }

  claim if fails Error(error) and error is :damaged(address) {
    has_written_nothing() and every lower: Address {
      if lower.index < address.index { is_verified(lower, old @store.pool) }
    }
  }

  id = @open_update().id
  staged = @open_update().staged.keys().sorted_by(address => address.index)
  if staged.is_empty() { return @abandon_update() }
  @status.watch(() => @store.commit(id, staged))
  @update = none
}

// Ends the update, and keeps the old data. It needs no free block, so it works on a worn-out chip.
pub fn Device.abandon_update(edit self) fails Error | NoResponse uses Flash {
  claim before Flash.erase(block) { is_unread(block, old @store.pool) }
  claim before Flash.program(block, _, _) { is_unread(block, old @store.pool) }
  claim before Flash.mark_bad(block) { is_unread(block, old @store.pool) }
  claim has_same_blocks(@store.pool, old @store.pool)
  claim if old @update is none { fails Error(_) } else if fails { @status is not :usable }

  claim if succeeds {
    @update is none and every slot, placed in (old @store.pool).current {
      if slot is :staged(_) { is_gone(placed.block) }
    }
  }

  id = @open_update().id
  staged = @open_update().staged.keys()
  @status.watch(() => @store.abandon(id, staged))
  @update = none
}

fn Device.open_update(self) -> read Update {
  @status.check_usable()
  @update else fail Error.no_update
}
