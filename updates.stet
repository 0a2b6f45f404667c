// Updates several blocks of a volume as one. layer/survey_updates.stet has what attaching does with
// an update that was left unfinished.

part of leb

data Update { volume: Volume, id: UpdateId, staged: Set<Address> = Set() }

// Begins an update of one volume, which takes a spare block until it's committed or abandoned.
// Meanwhile that volume reads as before, and can't be changed in any other way.
pub fn Device.begin_update(edit self, volume: Volume) fails Error | NoResponse uses Flash {
  @check_volume(volume)
  if @update is some(update) { fail Error.update_already_open(update.volume.id) }
  if @spare_blocks() < 1 { fail Error.no_room_for_update }

  id: UpdateId = @pool.next_sequence
  @is_changing = true
  is_stored = @store_and_level(:open(id), [])
  if is_stored { @update = Update { volume, id } }
  @is_changing = false
  if not is_stored { fail Error.out_of_good_blocks }
}

// Sets what a block of the update's volume will hold after the commit. With no bytes, it will be
// empty. Each block takes a spare one, however often it's staged.
pub fn Device.stage(edit self, index: Int, data: [u8]) fails Error | NoResponse uses Flash {
  address = @address(@open_update().volume, index)
  if data.size > @block_capacity() { fail Error.too_much_data(@block_capacity()) }
  if @spare_blocks() < 1 and not @pool.current.has(:staged(address)) {
    fail Error.no_room_for_update
  }

  @is_changing = true
  is_stored = @store_and_level(:staged(address), data)
  if is_stored and edit @update is some(update) { _ = update.staged.add(address) }
  @is_changing = false
  if not is_stored { fail Error.out_of_good_blocks }
}

// Returns a block of the update's volume as it will be after the commit, whether or not it's
// staged.
pub fn Device.preview(self, index: Int) -> List<u8> fails Error | NoResponse uses Flash {
  var data = List<u8>()
  @preview_into(index, edit data)
  data
}

// The same as `preview`, but reuses a list's memory. If it fails, the list is left empty.
pub fn Device.preview_into(self, index: Int, edit data: List<u8>) fails Error | NoResponse
    uses Flash {
  data.clear()
  address = @address(@open_update().volume, index)
  placed = @pool.after_commit(address) else return
  if not @read_copy(placed, edit data) { fail Error.damaged(address) }
}

// Makes every staged block current at once. If one is damaged, or the chip is worn out, the update
// stays open. If it's interrupted, the next attach gives all the old blocks or all the new.
pub fn Device.commit_update(edit self) fails Error | NoResponse uses Flash {
  id = @open_update().id
  staged = @open_update().staged.keys().sorted_by(address => address.index)
  if staged.is_empty() { return @abandon_update() }
  for address in staged {
    if not @is_intact(@pool.current[:staged(address)]) { fail Error.damaged(address) }
  }

  // The update takes effect as soon as this record is on the chip.
  @is_changing = true
  if not @store(:committed(id), []) {
    @is_changing = false
    fail Error.out_of_good_blocks
  }

  @pool.make_stale(:open(id))
  for address in staged { @pool.commit(address) }
  @end_update(:committed(id))
}

// Ends the update, and keeps the old data. It needs no free block, so it works on a worn-out chip.
pub fn Device.abandon_update(edit self) fails Error | NoResponse uses Flash {
  id = @open_update().id
  staged = @open_update().staged.keys()
  @is_changing = true
  for address in staged { @pool.make_stale(:staged(address)) }
  @end_update(:open(id))
}

fn Device.open_update(self) -> read Update {
  if @is_changing { fail Error.interrupted }
  @update else fail Error.no_update
}

// Checks a copy's header too, since the next attach would lose a copy that has none.
fn Device.is_intact(edit self, placed: Placed) -> Bool {
  @medium.read_owner(placed.block) == :owned(placed.owner)
    and @medium.read_data(placed.block, placed.owner, edit @buffer)
}

// Erases the copies that have been given up, and only then the record that says which they are.
fn Device.end_update(edit self, record: Slot) {
  @erase_stale()
  @pool.make_stale(record)
  @erase_stale()
  @update = none
  @is_changing = false
}
