// The terms in which claims say what a call does to the chip. None of this is built.

import ../flash { Flash }
import ./headers { Owner, Slot }
import ./medium { Medium }
import ./pool { Placed, Pool }
import ./survey

pub spec fn has_written_nothing() -> Bool {
  Flash.program never called and Flash.erase never called and Flash.mark_bad never called
}

// Whether a newer copy of the same slot has been written in full during this call.
pub spec fn is_superseded(owner: Owner) -> Bool {
  any Medium.write_copy(_, _, newer, _) returned _ {
    newer.slot == owner.slot and newer.sequence > owner.sequence
  }
}

// Whether a block has no data that's still needed, among the copies that were current when this
// call began, and those that it has written since.
pub spec fn is_expendable(block: Size, at_start: Pool) -> Bool {
  was_spare = every _, placed in at_start.current {
    placed.block != block or is_superseded(placed.owner)
  }

  was_spare
    and every Medium.write_copy(_, target, owner, _) returned _ {
      target != block or owner.is_discard() or is_superseded(owner)
    }
}

// Whether each of those same copies is still current, or has been superseded.
pub spec fn has_lost_nothing(pool: Pool, at_start: Pool) -> Bool {
  has_kept_old = every _, placed in at_start.current {
    pool.is_current(placed) or is_superseded(placed.owner)
  }

  has_kept_old
    and every Medium.write_copy(_, block, owner, _) returned _ {
      owner.is_discard() or pool.is_current(Placed { block, owner }) or is_superseded(owner)
    }
}

// Whether a block holds no current copy, unless it's this slot's.
pub spec fn holds_no_other(block: Size, slot: Slot, pool: Pool) -> Bool {
  every other, placed in pool.current { placed.block != block or other == slot }
}

// Whether this call has seen that what a block held is beyond the reach of any later attach.
// Sending an erase or a mark isn't enough, since the chip may ignore either.
pub spec fn is_gone(block: Size) -> Bool {
  Flash.is_bad(block) returned true
    or any Medium.read_owner(_, source) returned found {
      source == block and found is :nothing | :debris
    }
}

// Whether a block is a leftover. Once an erase has failed, a free one may be tried too.
pub spec fn may_clear(block: Size, pool: Pool) -> Bool {
  pool.stale_blocks().has(block) or is_on_trial(block, pool)
}

// Whether a block may be erased just to see if the chip is taking writes.
pub spec fn is_on_trial(block: Size, pool: Pool) -> Bool {
  pool.is_unused(block) and Medium.erase failed _
}

pub spec fn attach_may_touch(block: Size) -> Bool {
  last survey.scan returned found and may_clear(block, found.pool)
}

pub spec fn is_no_less_worn(counts: [Int], earlier: [Int]) -> Bool {
  counts.size == earlier.size and every block, count in earlier { counts[block] >= count }
}

// Whether every block that's free or stale was one or the other already.
pub spec fn has_freed_nothing(pool: Pool, at_start: Pool) -> Bool {
  every block: Size {
    if pool.is_unused(block) { at_start.is_unused(block) }
  }
}

pub spec fn has_worn_only_unused(pool: Pool, at_start: Pool) -> Bool {
  is_no_less_worn(pool.erase_counts, at_start.erase_counts)
    and every block, count in at_start.erase_counts {
      pool.erase_counts[block] == count or at_start.is_unused(block)
    }
}
