// Decides what becomes of an update that a cut or a restart left on the chip.
//
// An update's first write is its `open` record, and its last is to erase a record. So a staged copy
// belongs to an unfinished update if it's newer than a record's id. Any other was committed, since
// an update that's given up has all its copies erased before its record.

part of survey

// The order of the erases matters, since the next attach has to decide the same from what's left.
// So the record that decides goes last, and one that it overrules goes first.
type Fate = kept | erased_first | erased | erased_last

// Returns the copies that count, each as a copy of its logical block, and makes the others stale.
fn settle_update(found: [Placed], edit pool: Pool) -> List<Placed> {
  fates = judge(found)
  for turn in [Fate.erased_first, :erased, :erased_last] {
    for at, placed in found {
      if fates[at] == turn { pool.add_stale(placed.block) }
    }
  }

  var copies = List<Placed>()
  for at, placed in found {
    if fates[at] == :kept { copies.push(placed.as_committed()) }
  }

  copies
}

fn judge(found: [Placed]) -> List<Fate> {
  newest = found.last_where(placed => placed.owner.slot.address() is none)
  record = newest?.owner.slot else return List.filled(found.size, Fate.kept)
  var updated = Set<Address>()
  for placed in found {
    if record is :committed(id)
        and is_staged_by(placed, id)
        and placed.owner.slot is :staged(address) {
      _ = updated.add(address)
    }
  }

  found.map(placed => fate(placed, record, updated))
}

fn fate(placed: Placed, record: Slot, updated: Set<Address>) -> Fate {
  if placed.owner.slot == record { return :erased_last }
  address = placed.owner.slot.address() else return :erased_first
  match record {
    :open(id) if is_staged_by(placed, id) => :erased
    // An old copy loses even if it's the newer, as it is if it was moved after the staging.
    :committed(id) if updated.has(address) and not is_staged_by(placed, id) => :erased
    else => :kept
  }
}

fn is_staged_by(placed: Placed, id: UpdateId) -> Bool {
  placed.owner.slot is :staged(_) and placed.owner.sequence > id
}

// Returns the good blocks, with those that hold records last. Otherwise a format that was cut could
// leave staged copies that would pass for committed ones.
pub fn format_order(chip: Medium) -> List<Size> {
  var blocks = List<Size>(), records = List<Size>()
  for block in 0..chip.layout.geometry.block_count {
    if Flash.is_bad(block) { continue }
    is_record = chip.read_owner(block) is :owned(owner) and owner.slot.address() is none
    if is_record { records.push(block) } else { blocks.push(block) }
  }

  blocks + records
}
