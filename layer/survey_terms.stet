// The terms in which survey.stet's claims are written. None of this is built.

part of survey

spec fn is_checked(placed: Placed) -> Bool {
  Medium.read_data(block: placed.block, owner: placed.owner) returned _
}

// Whether this call read a copy's data, and found that it didn't match its checksum. A copy with
// data needs a sound owner header to pass, too.
spec fn is_torn(placed: Placed) -> Bool {
  Medium.read_data(block: placed.block, owner: placed.owner) returned false
    or (is_checked(placed) and placed.is_mended and not placed.owner.is_discard())
}

spec fn replaces(newer: Placed, older: Placed) -> Bool {
  newer.owner.slot == older.owner.slot and newer.owner.sequence > older.owner.sequence
}

// Whether this is the latest of the copies that `newest` replaces, or none if it replaces none.
spec fn is_next_newest(older: Placed?, newest: Placed, copies: [Placed]) -> Bool {
  next = older else return every other in copies { not replaces(newest, other) }
  copies.has(next)
    and replaces(newest, next)
    and every other in copies { not (replaces(newest, other) and replaces(other, next)) }
}

spec fn is_newest_whole(placed: Placed, copies: [Placed]) -> Bool {
  not is_torn(placed) and every other in copies { is_torn(other) or not replaces(other, placed) }
}

// A copy may be unfinished if it's the newest on the chip, and either is its logical block's first,
// or the one that it replaces is still there.
spec fn may_be_unfinished(placed: Placed, copies: [Placed]) -> Bool {
  is_newest = every other in copies { other.owner.sequence <= placed.owner.sequence }
  is_newest and (placed.owner.is_first or any other in copies { replaces(placed, other) })
}

spec fn is_current_or_stale(placed: Placed, pool: Pool) -> Bool {
  pool.is_current(placed) or pool.stale_blocks().has(placed.block)
}

// Whether each copy has a block of its own, which hasn't been added to the pool.
spec fn are_unlisted(copies: [Placed], pool: Pool) -> Bool {
  every at, placed in copies {
    pool.is_taken(placed.block)
      and every other in 0..copies.size { other == at or copies[other].block != placed.block }
  }
}

spec fn are_in_sequence(copies: [Placed]) -> Bool {
  every later in 0..copies.size {
    every earlier in 0..later {
      copies[earlier].owner.sequence < copies[later].owner.sequence
    }
  }
}

// Whether a block is bad, or has had its owner header read, and any copy in it listed.
spec fn is_surveyed(block: Int, copies: [Placed]) -> Bool {
  is_bad = any Flash.is_bad(asked) returned true { asked == block }
  is_bad
    or any Medium.read_owner(_, source) returned contents {
      source == block
        and if contents.owner() is some(owner) {
          copies.has(Placed { block: source, owner, is_mended: contents is :mended(_) })
        }
    }
}

spec fn is_replaced(placed: Placed, copies: [Placed]) -> Bool {
  opaque

  any other in copies { replaces(other, placed) }
}

spec fn has_added(pool: Pool, copies: [Placed]) -> Bool {
  are_real = every _, kept in pool.current { copies.has(kept) }
  are_real and every placed in copies {
    is_current_or_stale(placed, pool) and (pool.has_adopted(placed) or is_replaced(placed, copies))
  }
}

spec fn is_record(placed: Placed) -> Bool { placed.owner.slot is :open(_) | :committed(_) }

spec fn is_newest_record(record: Placed, found: [Placed]) -> Bool {
  is_record(record) and every other in found {
    if is_record(other) { other.owner.sequence <= record.owner.sequence }
  }
}

spec fn has_staged(found: [Placed], id: UpdateId, address: Address) -> Bool {
  any placed in found {
    placed.owner.slot == :staged(address) and placed.owner.sequence > id
  }
}

// An open update's record rules out all that it staged. A committed one's rules out every other
// copy of the blocks that it staged.
spec fn rules_out(record: Slot, placed: Placed, found: [Placed]) -> Bool {
  is_staged = placed.owner.slot is :staged(_)
  match record {
    :open(id) => is_staged and placed.owner.sequence > id
    :committed(id) if placed.owner.slot is :logical(address) | :staged(address) => {
      has_staged(found, id, address) and not (is_staged and placed.owner.sequence > id)
    }
    else => false
  }
}

spec fn counts(placed: Placed, found: [Placed]) -> Bool {
  not is_record(placed) and every record in found {
    if is_newest_record(record, found) { not rules_out(record.owner.slot, placed, found) }
  }
}

// Whether those of the first `done` copies that have this fate have been made stale, and no others.
spec fn has_added_leftovers(
  pool: Pool,
  at_start: Pool,
  found: [Placed],
  fates: [Fate],
  turn: Fate,
  done: Int,
) -> Bool {
  (every block in at_start.stale_blocks() { pool.stale_blocks().has(block) })
    and every at, placed in found {
      if at < done and fates.get(at) == turn {
        pool.stale_blocks().has(placed.block)
      } else {
        pool.is_taken(placed.block) == at_start.is_taken(placed.block)
      }
    }
}

proof fn order_is_ignored(counted: [Placed], found: [Placed], reordered: [Placed]) {
  require every placed in found { reordered.has(placed) }
  require every placed in reordered { found.has(placed) }
  require are_those_that_count(counted, found)
  claim are_those_that_count(counted, reordered)

  prove every record in found {
    is_newest_record(record, found) == is_newest_record(record, reordered)
  }
}
