// Reads and writes the parts of one physical block.

import ../flash { Flash, erased }
import ./headers { Layout, Wear, header_size }

pub type Medium {
  pub readonly layout: Layout,
  // Holds whatever has to be padded to whole pages before it's programmed.
  pages: List<u8>,
}

pub fn Medium.new(layout: Layout) -> Medium {
  Medium { layout, pages: List.filled(layout.data_offset, erased) }
}

// Returns none if the block has no sound wear header.
pub fn read_wear(block: Size) -> Wear? {
  var header = [u8(0); header_size]
  Flash.read(block, 0, edit header)
  headers.decode_wear(header)
}

// Erases a block, and records its new count. If the power fails in between, the count is lost.
pub fn Medium.erase(edit self, block: Size, erase_count: Int) {
  Flash.erase(block)
  wear = Wear { format: @layout.format(), erase_count: u64(erase_count) }
  @program_padded(block, 0, headers.encode_wear(wear))
}

fn Medium.program_padded(edit self, block: Size, offset: Size, bytes: [u8]) {
  size = bytes.size.round_up(@layout.geometry.page_size)
  @pages[..bytes.size].copy_from(bytes)
  @pages[bytes.size..size].fill(erased)
  Flash.program(block, offset, @pages[..size])
}
