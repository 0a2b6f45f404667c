// The terms that only the claims about updates use. None of this is built.

import ./headers { Address, Slot }
import ./medium { Medium }
import ./pool { Pool }
import ./terms { is_gone }

// Whether these are the blocks that have staged copies, and no others do.
pub spec fn are_all_staged(addresses: [Address], pool: Pool) -> Bool {
  every address: Address { pool.current.has(:staged(address)) == addresses.has(address) }
}

pub spec fn has_ended_update(pool: Pool) -> Bool {
  are_all_staged([], pool) and not pool.has_stale()
}

// Whether every block reads as it did.
pub spec fn has_same_blocks(pool: Pool, at_start: Pool) -> Bool {
  every address: Address {
    pool.fingerprint(:logical(address)) == at_start.fingerprint(:logical(address))
  }
}

// Whether every block reads as its preview did.
pub spec fn has_next_blocks(pool: Pool, at_start: Pool) -> Bool {
  every address: Address {
    pool.fingerprint(:logical(address)) == at_start.next_fingerprint(address)
  }
}

// Whether a block holds none of the data that ordinary reads give.
pub spec fn is_unread(block: Size, pool: Pool) -> Bool {
  every slot, placed in pool.current { placed.block != block or slot is not :logical(_) }
}

// Whether a block holds no data that's needed once what's staged is committed.
pub spec fn is_outdated(block: Size, pool: Pool) -> Bool {
  every slot, placed in pool.current {
    if placed.block == block and slot.address() is some(address) {
      pool.is_freed_by_commit(block, address)
    }
  }
}

// A commit touches no data until its record is whole, and then only what the update has replaced.
pub spec fn commit_may_touch(block: Size, at_start: Pool) -> Bool {
  is_recorded = any Medium.write_copy(_, _, owner, _) returned _ { owner.slot is :committed(_) }
  has_no_data = every slot, placed in at_start.current { placed.block != block or slot.is_record() }

  has_no_data or (is_recorded and is_outdated(block, at_start))
}

// Whether a block was stale, or else holds the record and every stale one has gone.
pub spec fn is_due(block: Size, record: Slot, at_start: Pool) -> Bool {
  is_last = every stale in at_start.stale_blocks() { is_gone(stale) }
  at_start.stale_blocks().has(block) or (at_start.current.get(record)?.block == block and is_last)
}

// Whether this call has found a block's staged data to be sound, if it has any.
pub spec fn is_verified(address: Address, pool: Pool) -> Bool {
  if pool.current.get(:staged(address)) is some(placed) {
    Medium.read_data(block: placed.block, owner: placed.owner) returned true
  }
}
