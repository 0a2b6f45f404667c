// The terms in which survey.stet's claims are written. None of this is built.

part of survey

spec fn is_checked(placed: Placed) -> Bool {
  Medium.read_data(block: placed.block, owner: placed.owner) returned _
}

// Whether this call read a copy's data, and found that it didn't match its checksum.
spec fn is_torn(placed: Placed) -> Bool {
  Medium.read_data(block: placed.block, owner: placed.owner) returned false
}

spec fn replaces(newer: Placed, older: Placed) -> Bool {
  newer.owner.slot == older.owner.slot and newer.owner.sequence > older.owner.sequence
}

spec fn is_newest_whole(placed: Placed, copies: [Placed]) -> Bool {
  not is_torn(placed) and every other in copies { is_torn(other) or not replaces(other, placed) }
}

// A copy may be unfinished if it's the newest on the chip, and either is its logical block's first,
// or the one that it replaces is still there.
spec fn may_be_unfinished(placed: Placed, copies: [Placed]) -> Bool {
  is_newest = every other in copies { other.owner.sequence <= placed.owner.sequence }
  is_newest and (placed.owner.is_first or any other in copies { replaces(placed, other) })
}

spec fn is_current_or_stale(placed: Placed, pool: Pool) -> Bool {
  pool.is_current(placed) or pool.stale_blocks().has(placed.block)
}

// Whether each copy has a block of its own, which hasn't been added to the pool.
spec fn are_unlisted(copies: [Placed], pool: Pool) -> Bool {
  every at, placed in copies {
    pool.is_taken(placed.block)
      and every other in 0..copies.size { other == at or copies[other].block != placed.block }
  }
}

spec fn are_in_sequence(copies: [Placed]) -> Bool {
  every later in 0..copies.size {
    every earlier in 0..later {
      copies[earlier].owner.sequence < copies[later].owner.sequence
    }
  }
}

// Whether a block is bad, or has had its owner header read, and any copy in it listed.
spec fn is_surveyed(block: Int, copies: [Placed]) -> Bool {
  is_bad = any Flash.is_bad(asked) returned true { asked == block }
  is_bad
    or any Medium.read_owner(_, source) returned contents {
      source == block
        and if contents is :owned(owner) { copies.has(Placed { block: source, owner }) }
    }
}

spec fn is_replaced(placed: Placed, copies: [Placed]) -> Bool {
  opaque

  any other in copies { replaces(other, placed) }
}

spec fn has_added(pool: Pool, copies: [Placed]) -> Bool {
  are_real = every _, kept in pool.current { copies.has(kept) }
  are_real and every placed in copies {
    is_current_or_stale(placed, pool) and (pool.has_adopted(placed) or is_replaced(placed, copies))
  }
}
