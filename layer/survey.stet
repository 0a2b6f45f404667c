// Works out what's on a chip from its headers. Nothing here writes to it.

import ../flash { Flash }
import ./errors { Error }
import ./headers { Layout, Wear, max_count }
import ./medium
import ./wear { StoredCount }

pub fn chip_layout() -> Layout {
  Layout.new(Flash.geometry()) else fail Error.blocks_too_small
}

// Returns each block's wear header, if it has a sound one.
pub fn read_wear_headers(layout: Layout) -> List<Wear?> {
  List.filled_by(layout.geometry.block_count, block => medium.read_wear(block))
}

pub fn erase_counts(wear_headers: [Wear?]) -> List<Int> {
  wear.fill_in_lost(wear_headers.map(header => stored_count(try header)))
}

fn stored_count(header: Wear) -> StoredCount? {
  if header.erase_count <= max_count { Int(header.erase_count) } else { none }
}
