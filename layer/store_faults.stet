// Handles the programs and erases that fail, and tells a dead block from a protected chip.

part of store

// Writes a copy into a blank block. It fails with WornOut only if the block itself is at fault.
fn Store.write_with_retry(edit self, block: Size, owner: Owner, data: [u8]) {
  proved require @pool.is_taken(block) and owner.describes(data) and not owner.is_first
  claim @pool.roles == old @pool.roles
  claim if fails Error(error) { error.is_interruption() }
  claim before Flash.erase(target) { target == block or (old @pool).is_unused(target) }
  claim before Flash.program(target, _, _) { target == block or (old @pool).is_unused(target) }
  claim if succeeds {
    last Medium.write_copy(block: block, owner: owner) returned _
  }

  claim every Medium.write_copy(_, target, written, _) returned _ {
    succeeds and target == block and written == owner
  }

  @medium.write_copy(block, owner, data) catch Ignored(_) {
    // This succeeds only on a chip that's taking writes.
    @erase_with_retry(block)
    @medium.write_copy(block, owner, data) catch Ignored(_) { fail WornOut {} }
  }
}

// Erases a block. It fails with WornOut only if the block itself is at fault: one that ignores the
// erase has to do so again, just after another block has taken one.
fn Store.erase_with_retry(edit self, block: Size) {
  proved require @pool.is_taken(block)
  claim @pool.roles == old @pool.roles
  claim if fails Error(error) { error.is_interruption() }
  claim before Flash.erase(target) { target == block or is_on_trial(target, old @pool) }
  claim before Flash.program(target, _, _) { target == block or is_on_trial(target, old @pool) }
  claim if succeeds { Medium.erase(block: block) returned _ and is_gone(block) }
  claim every each, count in old @pool.erase_counts {
    (@pool.erase_counts[each] > count) == (each == block) or is_on_trial(each, old @pool)
  }

  @count_and_erase(block) catch Ignored(_) {
    @check_takes_writes()
    @count_and_erase(block) catch Ignored(_) { fail WornOut {} }
  }
}

// Erases blocks that hold nothing of use, until one shows that the chip is taking writes.
fn Store.check_takes_writes(edit self) {
  claim @pool.roles == old @pool.roles
  claim if fails Error(error) { error.is_interruption() }
  claim before Flash.erase(block) { (old @pool).is_unused(block) }
  claim before Flash.program(block, _, _) { (old @pool).is_unused(block) }
  claim if succeeds { Medium.erase returned _ }
  claim has_worn_only_unused(@pool, old @pool)

  for block in @pool.free_blocks() {
    invariant has_worn_only_unused(@pool, old @pool)

    @pool.add_unchecked(block)
    if @erase_if_able(block) { return }
  }

  // A copy that overrules others has to wait its turn, or they would count again.
  for at in reverse 0..@pool.stale.size {
    invariant has_worn_only_unused(@pool, old @pool)

    block = @pool.stale[at]
    must_wait = @medium.read_owner(block).owner() is some(owner) and owner.overrules_others()
    if not must_wait and @erase_if_able(block) { return }
  }

  fail Error.not_taking_writes
}

fn Store.retire(edit self, block: Size) {
  proved require @pool.is_taken(block)
  claim @pool.roles == old @pool.roles
  claim if fails Error(error) { error.is_interruption() }
  claim before Flash.erase(target) { target == block }
  claim before Flash.program(target, _, _) { target == block }
  claim if succeeds { is_gone(block) }
  claim every other, count in old @pool.erase_counts {
    other == block or @pool.erase_counts[other] == count
  }

  Flash.mark_bad(block)
  @pool.count_bad()

  // A driver may have nowhere to keep marks, and then the next attach finds any copy that won't
  // erase. So the change has to stop, while whatever overrules that copy is still on the chip.
  if Flash.is_bad(block) or @erase_if_able(block) { return }
  if @medium.read_owner(block).owner() is not none { fail Error.cannot_erase(block) }
}

// Tries one erase, and returns whether it took. A block that fails it isn't blamed.
fn Store.erase_if_able(edit self, block: Size) -> Bool {
  proved require @pool.is_taken(block) or @pool.is_unused(block)
  claim @pool.roles == old @pool.roles

  @count_and_erase(block) catch Ignored(_) | WornOut(_) { return false }
  true
}

// Sends one erase, and counts it whether or not it takes. Every erase goes through here.
fn Store.count_and_erase(edit self, block: Size) {
  proved require @pool.is_taken(block) or @pool.is_unused(block)
  claim @pool.roles == old @pool.roles

  // An erase writes down one more than the block had, both on the chip and in memory.
  claim before Medium.erase(_, target, count) {
    target == block and (old @pool.erase_counts).get(block) is some(had) and count == had + 1
  }

  claim Medium.erase.calls.size == 1
  claim @pool.erase_counts[block] == (old @pool.erase_counts)[block] + 1

  count = @pool.count_erase(block)
  @medium.erase(block, count)
}
