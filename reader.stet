// Attaches a chip just to read it. An ordinary attach starts from this, and then erases the
// leftovers.

part of leb

// A chip as it was when it was attached read-only. Don't use one once the chip has been written to.
pub type Reader {
  store: Store,
  volumes: Volumes,
  // A leftover that a later attach could yet keep, in place of its block's current copy.
  rival: Placed?,
}
  // So no block is unsettled on a chip that has no leftovers.
  claim if @rival is some(rival) { @store.pool.stale_blocks().has(rival.block) }

// Finds the volumes' blocks as `attach` does, and refuses what that refuses, but never programs,
// erases or marks a block. What a power cut or an unfinished update left behind stays on the chip.
pub fn attach_read_only(volumes: [Volume]) -> Reader fails Error | NoResponse uses Flash {
  claim has_written_nothing()
  claim never uses Flash.read except [medium.read_wear, Medium.read_owner, Medium.read_data]
  claim Medium.read_data.calls.size <= 1
  claim if succeeds {
    last survey.resolve_update returned counted and survey.is_the_rival(result.rival, counted)
  }

  by_id = index_by_id(volumes)
  layout = survey.chip_layout()
  wear_headers = survey.read_wear_headers(layout)
  is_old = survey.is_old_chip(layout, wear_headers)
  totals = wear_headers.map(header => header?.chip_total)
  chip = Medium.new(layout, survey.stored_counts(wear_headers), is_old, totals)
  survey.Findings { pool, rival } = survey.scan(chip, wear_headers)
  store = Store.new(chip, pool)
  declared = Volumes.new(by_id, store)
  Reader { store, volumes: declared, rival }
}

// The most bytes that a logical block holds.
pub fn Reader.block_capacity(self) -> Size { @store.capacity() }

// How often each physical block has been erased. Where a count was lost, it's an estimate.
pub fn Reader.erase_counts(self) -> [Int] { @store.pool.erase_counts }

// How many more blocks can wear out before the volumes no longer fit. Those that an ordinary attach
// would erase count as spare.
pub fn Reader.spare_blocks(self) -> Int { @store.spare_blocks(@volumes.blocks_needed) }

// Returns the physical block that a logical one is in, or none if it's empty.
pub fn Reader.locate(self, volume: Volume, index: Int) -> Size? fails Error {
  @store.pool.current.get(:logical(@volumes.address(volume, index)))?.block
}

// Returns what a logical block would hold after an ordinary attach. It fails with `unsettled` if a
// cut replacement has left the block with two copies that differ. One bad bit could turn that
// attach from either to the other, and what has been shown must never change by itself.
pub fn Reader.read(self, volume: Volume, index: Int) -> List<u8> fails Error | NoResponse
    uses Flash {
  claim never uses Flash except [Flash.read]

  var data = List<u8>()
  @read_into(volume, index, edit data)
  data
}

// The same as `read`, but reuses a list's memory. If it fails, the list is left empty.
pub fn Reader.read_into(self, volume: Volume, index: Int, edit data: List<u8>)
    fails Error | NoResponse uses Flash {
  claim never uses Flash except [Flash.read]
  claim if fails { data.is_empty() }
  claim if succeeds {
    @store.pool.holds(:logical(@volumes.address(volume, index)), data)
  }

  // It shows nothing that the block's other copy is known to contradict.
  claim if succeeds
      and @rival is some(rival)
      and rival.owner.slot == :logical(@volumes.address(volume, index)) {
    data.size == rival.owner.data_size
      and headers.checksum(data) == rival.owner.data_checksum
      and rival.owner.data_tally.matches(data)
      and any Store.read_copy(_, placed, other) returned is_sound {
        placed == rival and (not is_sound or other == data)
      }
  }

  // A declared block is refused only if its own copy reads badly, or it has the rival.
  claim if fails Error(error)
      and @volumes.by_id.get(volume.id) == volume
      and 0 <= index < volume.block_count {
    address = Address { volume: volume.id, index: u32(index) }
    is_damaged = @store.pool.current.get(:logical(address)) is some(placed)
      and Medium.read_data(block: placed.block, owner: placed.owner) returned false

    (error == :damaged(address) and is_damaged)
      or (error == :unsettled(address) and @rival?.owner.slot == Slot.logical(address))
  }

  data.clear()
  address = @volumes.address(volume, index)
  if @store.pool.current.get(:logical(address)) is some(placed) {
    if not @store.read_copy(placed, edit data) { fail Error.damaged(address) }
  }

  @check_settled(address, data) catch failure {
    data.clear()
    fail failure
  }
}

// Fails with `unsettled` if a later attach could give the block other bytes than these. A cut move
// has to pass, since a change to any volume may have begun it.
fn Reader.check_settled(self, address: Address, data: [u8]) {
  rival = @rival else return
  if rival.owner.slot != :logical(address) { return }
  if not rival.owner.matches(data) { fail Error.unsettled(address) }

  // Headers alone won't do, since records that end with their own CRC all have the same checksum.
  var other = List<u8>()
  if @store.read_copy(rival, edit other) and other != data { fail Error.unsettled(address) }
}
