// The volumes that a chip was attached with.

part of leb

type Volumes {
  by_id: Map<u16, Volume>,
  // Counts their blocks, those that are kept outside them, and one for a replacement to go in.
  blocks_needed: Size,
}

fn index_by_id(volumes: [Volume]) -> Map<u16, Volume> {
  var by_id = Map<u16, Volume>()
  for volume in volumes {
    if by_id.has(volume.id) { fail Error.duplicate_volume(volume.id) }
    by_id[volume.id] = volume
  }

  by_id
}

// Fails if the volumes don't fit. Bad blocks aren't held against them, so that a chip that wears
// out can still be read.
fn Volumes.new(take by_id: Map<u16, Volume>, store: Store) -> Volumes {
  outside =
    store.pool.current.count((slot, _) => slot is :logical(at) and not is_declared(at, by_id))
  needed = by_id.values().sum(volume => Int(volume.block_count)) + outside + 1
  if needed > store.medium.layout.geometry.block_count { fail Error.chip_too_small(needed) }
  Volumes { by_id, blocks_needed: needed }
}

fn is_declared(address: Address, by_id: Map<u16, Volume>) -> Bool {
  by_id.get(address.volume) is some(volume) and address.index < volume.block_count
}

fn Volumes.check_declared(self, volume: Volume) {
  if @by_id.get(volume.id) != volume { fail Error.unknown_volume(volume.id) }
}

fn Volumes.address(self, volume: Volume, index: Int) -> Address {
  @check_declared(volume)
  if not 0 <= index < volume.block_count { fail Error.no_such_block(volume.id, index) }
  Address { volume: volume.id, index: u32(index) }
}
