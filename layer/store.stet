// Keeps each slot's copy on the chip. It knows nothing of volumes, and leaves it to its owner to
// stop using it once a change has been interrupted.

part store_faults, store_leveling, store_updates

import ../flash { Flash, WornOut }
import ./errors { Error }
import ./headers { Address, Owner, Slot, UpdateId }
import ./medium { Ignored, Medium }
import ./pool { Move, MoveTime, Placed, Pool }
import ./terms {
  has_freed_nothing, has_lost_nothing, has_worn_only_unused, has_written_nothing, holds_no_other,
  is_expendable, is_gone, is_no_less_worn, is_on_trial, is_superseded, may_clear,
}
import ./update_terms {
  are_all_staged, commit_may_touch, has_ended_update, has_next_blocks, is_due, is_outdated,
  is_verified,
}

// A chip, and what each of its physical blocks is used for.
pub type Store {
  pub readonly medium: Medium,
  pub readonly pool: Pool,
  // Whether a change has been begun since the chip was attached.
  has_changed: Bool = false,
  // For reading a block through. It's given its room at its first use, which a reader never makes.
  buffer: List<u8> = [],
}
  // leb.stet explains these on Device, whose proofs rely on each method here keeping them too.
  claim every method except [commit, finish_commit, abandon, end_update] {
    before Flash.erase(block) { is_expendable(block, old @pool) }
  }
  claim every method except [commit, finish_commit, abandon, end_update] {
    before Flash.program(block, _, _) { is_expendable(block, old @pool) }
  }
  claim every method except [commit, finish_commit, abandon, end_update] {
    before Flash.mark_bad(block) { is_expendable(block, old @pool) }
  }
  claim every method {
    before Medium.write_copy(_, _, owner, bytes) { owner.describes(bytes) }
  }
  claim every method {
    before Medium.write_copy(_, _, owner, _) { not owner.is_first }
  }
  claim every method { is_no_less_worn(@pool.erase_counts, old @pool.erase_counts) }

pub fn Store.new(take chip: Medium, take pool: Pool) -> Store { Store { medium: chip, pool } }

// The most bytes that a copy holds.
pub fn Store.capacity(self) -> Size { @medium.layout.capacity }

// How many good blocks there are beyond those that are needed.
pub fn Store.spare_blocks(self, blocks_needed: Int) -> Int {
  @medium.layout.geometry.block_count - @pool.bad_count - blocks_needed
}

// Reads a copy into an empty list, and returns whether it's sound. If not, the list stays empty.
pub fn Store.read_copy(self, placed: Placed, edit data: List<u8>) -> Bool {
  claim if succeeds and result and (old data).is_empty() { placed.owner.matches(data) }

  data.grow_to(placed.owner.data_size, 0)
  is_sound = @medium.read_data(placed.block, placed.owner, edit data) catch failure {
    data.clear()
    fail failure
  }

  if not is_sound { data.clear() }
  is_sound
}

// Writes a new copy, and only then erases the old one. Returns false if there's no good block for
// it.
fn Store.write(edit self, slot: Slot, data: [u8]) -> Bool {
  proved require not @pool.has_stale()
  claim if succeeds { not @pool.has_stale() }
  claim every other: Slot {
    other == slot or @pool.current.get(other) == (old @pool).current.get(other)
  }

  claim before Flash.erase(block) { holds_no_other(block, slot, old @pool) }
  claim before Flash.program(block, _, _) { holds_no_other(block, slot, old @pool) }
  claim every Medium.write_copy(_, block, owner, _) returned _ {
    owner.slot == slot and (owner.is_discard() or @pool.is_current(Placed { block, owner }))
  }

  claim if succeeds and result {
    any Medium.write_copy(_, _, owner, _) returned _ { owner.slot == slot }
  }

  claim if succeeds and result and (old @pool).current.get(slot) is some(replaced) {
    is_superseded(replaced.owner)
  }

  claim if succeeds { has_lost_nothing(@pool, old @pool) }
  claim if fails Error(error) { error.is_interruption() }

  claim {
    is_unchanged = @pool.fingerprint(slot) == (old @pool).fingerprint(slot)
    is_new = @pool.holds(slot, data)
    if fails { is_unchanged or is_new } else if result { is_new } else { is_unchanged }
  }

  // Attaching knows that a copy was finished when the one that it replaced is gone. So a first copy
  // is given an empty one to replace, or later damage to it would look like a tear.
  var sequence = @pool.next_sequence, placeholder: Placed? = none
  if slot is :logical(_) and not @pool.current.has(slot) {
    placeholder = @place(Owner.new(slot, sequence, []), [], is_placeholder: true)
    if placeholder is none { return false }
    sequence += 1
  }

  prove every block: Size {
    if @pool.is_unused(block) { is_expendable(block, old @pool) }
  }

  written = @place(Owner.new(slot, sequence, data), data, is_placeholder: false)
  if placeholder is some(placed) { @pool.add_current(placed) }
  if written is some(placed) { @pool.add_current(placed) }
  @erase_stale()
  written is not none
}

// Writes a copy into a free block, retiring those that fail. It doesn't make the copy current.
fn Store.place(edit self, owner: Owner, data: [u8], is_placeholder: Bool) -> Placed? {
  proved require not @pool.has_stale() and owner.describes(data) and not owner.is_first
  claim if fails Error(error) { error.is_interruption() }
  claim before Flash.erase(block) { (old @pool).is_unused(block) }
  claim before Flash.program(block, _, _) { (old @pool).is_unused(block) }
  claim has_freed_nothing(@pool, old @pool)
  claim if succeeds and result is some(placed) {
    placed.owner == owner
      and @pool.is_taken(placed.block)
      and not (old @pool).is_taken(placed.block)
      and last Medium.write_copy(block: placed.block, owner: owner) returned _
  }

  claim every Medium.write_copy(_, block, written, _) returned _ {
    written == owner and succeeds and result == Placed { block, owner }
  }

  claim every block: Size {
    if (old @pool).is_taken(block) { @pool.is_taken(block) }
  }

  while @pool.take_free(is_placeholder, @medium.block_to_rest()) is some(block) {
    invariant has_freed_nothing(@pool, old @pool)

    // The proof takes over a minute without this.
    invariant every each: Size {
      if (old @pool).is_taken(each) { @pool.is_taken(each) }
    }

    {
      @make_blank(block)
      @write_with_retry(block, owner, data)
    } catch WornOut(_) {
      @retire(block)
      continue
    }

    return Placed { block, owner }
  }

  none
}

// Makes sure that a block that was taken as free really is.
fn Store.make_blank(edit self, block: Size) {
  proved require @pool.is_taken(block)
  claim @pool.roles == old @pool.roles
  claim before Flash.erase(target) { target == block or (old @pool).is_unused(target) }
  claim before Flash.program(target, _, _) { target == block or (old @pool).is_unused(target) }

  if not @pool.take_unchecked(block) { return }
  @buffer.grow_to(@capacity(), 0)
  if not @medium.is_blank(block, edit @buffer) { @erase_with_retry(block) }
}

// Erases the leftovers in order, and retires the blocks that fail.
pub fn Store.erase_stale(edit self) {
  claim before Flash.erase(block) { may_clear(block, old @pool) }
  claim before Flash.program(block, _, _) { may_clear(block, old @pool) }
  claim before Flash.mark_bad(block) { (old @pool).stale_blocks().has(block) }
  claim if fails Error(error) { error.is_interruption() }
  claim has_freed_nothing(@pool, old @pool)
  claim before Pool.add_free(_, block) { Medium.erase(block: block) returned _ }
  claim (old @pool).has_stale()
    or (@pool.bad_count == old @pool.bad_count
      and @pool.erase_counts == old @pool.erase_counts
      and succeeds)
  claim if succeeds {
    not @pool.has_stale() and every block in (old @pool).stale_blocks() { is_gone(block) }
  }

  claim every block, count in old @pool.erase_counts {
    if succeeds {
      if @pool.erase_counts[block] > count {
        may_clear(block, old @pool)
      } else {
        not (old @pool).stale_blocks().has(block)
      }
    }
  }

  while @pool.take_stale() is some(block) {
    invariant every stale in @pool.stale_blocks() { (old @pool).stale_blocks().has(stale) }
    invariant has_freed_nothing(@pool, old @pool)
    invariant (old @pool).has_stale()
      or (@pool.bad_count == old @pool.bad_count and @pool.erase_counts == old @pool.erase_counts)
    invariant is_no_less_worn(@pool.erase_counts, old @pool.erase_counts)
    invariant every each, count in old @pool.erase_counts {
      if @pool.erase_counts[each] > count {
        may_clear(each, old @pool)
      } else {
        (old @pool).stale_blocks().has(each) == @pool.stale_blocks().has(each)
      }
    }

    invariant every stale in (old @pool).stale_blocks() {
      is_gone(stale) or @pool.stale_blocks().has(stale)
    }

    @erase_with_retry(block) catch WornOut(_) {
      @retire(block)
      continue
    }

    @pool.add_free(block)
  }
}

// Gives an old chip its block count, in the first two free blocks. A driver that reports too few is
// the likeliest to reach those, and a cut takes at most one header.
fn Store.record_block_count(edit self) {
  claim if succeeds { not @pool.has_stale() }

  @medium.is_old = false
  for _ in 0..2 { @pool.make_first_free_stale() }
  @erase_stale()
}
