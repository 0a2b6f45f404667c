// Commits or abandons an update. survey_updates.stet has what attaching does with one that was left
// unfinished.

part of store

// Makes every staged copy current. If it fails with `damaged`, that's the first in `staged` that
// is.
pub fn Store.commit(edit self, id: UpdateId, staged: [Address]) {
  proved require not @pool.has_stale() and are_all_staged(staged, @pool)
  claim before Flash.erase(block) { commit_may_touch(block, old @pool) }
  claim before Flash.program(block, _, _) { commit_may_touch(block, old @pool) }
  claim before Flash.mark_bad(block) { commit_may_touch(block, old @pool) }
  claim if succeeds {
    has_ended_update(@pool) and has_next_blocks(@pool, old @pool)
  }

  claim if fails Error(error) and error.is_refusal() {
    not @pool.has_stale()
      and every slot: Slot { @pool.fingerprint(slot) == (old @pool).fingerprint(slot) }
  }

  claim before Medium.write_copy(_, _, _, _) {
    every address: Address { is_verified(address, old @pool) }
  }

  claim if fails Error(error) and error is :damaged(address) {
    has_written_nothing() and any end in 0..staged.size {
      staged[end] == address and every at in 0..end { is_verified(staged[at], old @pool) }
    }
  }

  if @first_damaged(staged) is some(address) { fail Error.damaged(address) }

  // The update takes effect as soon as this record is on the chip.
  if not @write(:committed(id), []) { fail Error.out_of_good_blocks }

  prove any Medium.write_copy(_, _, owner, _) returned _ { owner.slot is :committed(_) }
  prove every block: Size {
    if is_outdated(block, @pool) { is_outdated(block, old @pool) }
  }

  @finish_commit(id, staged)
}

// Erases every staged copy, and the update's record.
pub fn Store.abandon(edit self, id: UpdateId, staged: [Address]) {
  proved require are_all_staged(staged, @pool)

  @pool.drop_staged(staged)
  @end_update(:open(id))
}

// It checks the headers too, since the next attach would lose a copy that has none.
fn Store.first_damaged(edit self, staged: [Address]) -> Address? {
  claim if succeeds {
    any end in 0..=staged.size {
      result == staged.get(end) and every at in 0..end { is_verified(staged[at], @pool) }
    }
  }

  @buffer.grow_to(@capacity(), 0)
  for at, address in staged {
    invariant every earlier in 0..at { is_verified(staged[earlier], @pool) }

    placed = @pool.current[:staged(address)]
    if @medium.read_owner(placed.block) != :owned(placed.owner) { return address }
    if not @medium.read_data(placed.block, placed.owner, edit @buffer) { return address }
  }

  none
}

fn Store.finish_commit(edit self, id: UpdateId, staged: [Address]) {
  proved require not @pool.has_stale() and are_all_staged(staged, @pool)
  claim before Flash.erase(block) { is_outdated(block, old @pool) }
  claim before Flash.program(block, _, _) { is_outdated(block, old @pool) }
  claim before Flash.mark_bad(block) { is_outdated(block, old @pool) }
  claim if fails Error(error) { error.is_interruption() }
  claim if succeeds {
    has_ended_update(@pool) and has_next_blocks(@pool, old @pool)
  }

  @pool.make_stale(:open(id))
  prove every block: Size {
    if @pool.is_unused(block) { is_outdated(block, old @pool) }
  }

  prove every block: Size {
    every address: Address {
      if @pool.is_freed_by_commit(block, address) { is_outdated(block, old @pool) }
    }
  }

  @pool.commit_staged(staged)
  prove every block: Size {
    if @pool.is_unused(block) { is_outdated(block, old @pool) }
  }

  prove if @pool.current.get(:committed(id)) is some(record) {
    is_outdated(record.block, old @pool)
  }

  @end_update(:committed(id))
}

// Erases the copies that have been given up, and only then the record that says which they are.
fn Store.end_update(edit self, record: Slot) {
  proved require are_all_staged([], @pool)
  claim before Flash.erase(block) {
    is_due(block, record, old @pool) or is_on_trial(block, old @pool)
  }

  claim before Flash.program(block, _, _) {
    is_due(block, record, old @pool) or is_on_trial(block, old @pool)
  }

  claim before Flash.mark_bad(block) { is_due(block, record, old @pool) }

  claim every other: Slot {
    other == record or @pool.current.get(other) == (old @pool).current.get(other)
  }

  claim if fails Error(error) { error.is_interruption() }
  claim if succeeds {
    has_ended_update(@pool) and every block in (old @pool).stale_blocks() { is_gone(block) }
  }

  @erase_stale()
  @pool.make_stale(record)
  @erase_stale()
}
