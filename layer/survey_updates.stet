// Decides what becomes of an update that a cut or a restart left on the chip.
//
// An update's first write is its `open` record, and its last is to erase a record. So a staged copy
// belongs to an unfinished update if it's newer than a record's id. Any other was committed, since
// an update that's given up has all its copies erased before its record.

part of survey

// The order of the erases matters, since the next attach has to decide the same from what's left.
// So the record that decides goes last, and one that it overrules goes first.
type Fate = kept | erased_first | erased | erased_last

// Returns the copies that count, each as a copy of its logical block, and makes the others stale.
pub fn resolve_update(found: [Placed], edit pool: Pool) -> List<Placed> {
  proved require are_unlisted(found, pool) and are_in_sequence(found)
  claim are_unlisted(result, pool) and are_in_sequence(result)
  claim are_those_that_count(result, found)
  claim every placed in found {
    counts(placed, found) or pool.stale_blocks().has(placed.block)
  }

  fates = judge(found)
  add_leftovers(found, fates, :erased_first, edit pool)
  add_leftovers(found, fates, :erased, edit pool)
  add_leftovers(found, fates, :erased_last, edit pool)

  var copies = List<Placed>()
  for at, placed in found {
    invariant every kept in copies {
      any earlier in 0..at {
        fates[earlier] == :kept and kept == found[earlier].as_committed()
      }
    }

    if fates[at] == :kept { copies.push(placed.as_committed()) }
  }

  copies
}

fn add_leftovers(found: [Placed], fates: [Fate], turn: Fate, edit pool: Pool) {
  proved require fates.size == found.size and every at, placed in found {
    (fates[at] != turn or pool.is_taken(placed.block))
      and every other in 0..found.size { other == at or found[other].block != placed.block }
  }

  claim has_added_leftovers(pool, old pool, found, fates, turn, found.size)

  for at, placed in found {
    invariant has_added_leftovers(pool, old pool, found, fates, turn, at)

    if fates[at] == turn { pool.add_stale(placed.block) }
  }
}

fn judge(found: [Placed]) -> List<Fate> {
  proved require are_in_sequence(found)
  claim result.size == found.size
  claim every at, placed in found { (result[at] == :kept) == counts(placed, found) }

  newest = found.last_where(placed => placed.owner.slot.is_record())
  record = newest?.owner.slot else return List.filled(found.size, Fate.kept)
  updated = if record is :committed(id) { staged_addresses(found, id) } else { Set<Address>() }
  prove every placed in found {
    (fate(placed, record, updated) == :kept)
      == (not is_record(placed) and not rules_out(record, placed, found))
  }

  found.map(placed => fate(placed, record, updated))
}

fn staged_addresses(found: [Placed], id: UpdateId) -> Set<Address> {
  claim every address: Address { result.has(address) == has_staged(found, id, address) }

  var addresses = Set<Address>()
  for placed in found {
    if placed.owner.slot is :staged(address) and is_staged_by(placed, id) {
      _ = addresses.add(address)
    }
  }

  addresses
}

fn fate(placed: Placed, record: Slot, updated: Set<Address>) -> Fate {
  if placed.owner.slot == record { return :erased_last }
  address = placed.owner.slot.address() else return :erased_first
  match record {
    :open(id) if is_staged_by(placed, id) => :erased
    // An old copy loses even if it's the newer, as it is if it was moved after the staging.
    :committed(id) if updated.has(address) and not is_staged_by(placed, id) => :erased
    else => :kept
  }
}

fn is_staged_by(placed: Placed, id: UpdateId) -> Bool {
  placed.owner.slot is :staged(_) and placed.owner.sequence > id
}
