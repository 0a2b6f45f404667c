// What the layer needs from a raw flash chip. A driver provides the Flash port.

pub module

// The headers have 32 bits for each dimension of the chip.
pub type Dimension = Int where 1 <= it <= 0xffff_ffff

// A block is the unit in which the chip is erased, and a page is the unit in which it's programmed.
// Both sizes are in bytes. On NOR flash, a page may be a single byte.
pub data Geometry { block_count: Dimension, block_size: Dimension, page_size: Dimension }
  where block_size % page_size == 0

// Every byte of an erased block has this value.
pub const erased: u8 = 0xff

// The chip didn't finish an operation, as when its power fails. Any part of it may have been done.
pub data NoResponse {}

NoResponse is Shown {
  fn text(self) -> Text { "the flash chip didn't respond" }
}

// The chip reported that a program or an erase failed, and the block can't be trusted again. A
// driver mustn't use this for a fault of the whole chip, or good blocks are lost. On a
// write-protected chip it reports success, and the layer finds that nothing was written.
pub data WornOut {}

pub port Flash {
  geometry() readonly -> Geometry

  // Fills `into` from any offset in a block. The driver corrects what bit errors it can, and
  // returns the rest as they are, since an interrupted page is no reason to give up on the chip.
  read(block: Size, offset: Size, edit into: [u8]) fails NoResponse

  // Programs whole pages. Between erases, the layer programs each page of a block at most once, and
  // in ascending order. But if a power cut leaves a page reading as erased, it's taken to be.
  program(block: Size, offset: Size, data: [u8]) keeps fails NoResponse | WornOut

  erase(block: Size) keeps fails NoResponse | WornOut

  // Whether the factory or `mark_bad` has marked a block. The layer never touches one that is. A
  // driver that has nowhere to keep marks returns false, and never fails with WornOut.
  is_bad(block: Size) readonly -> Bool fails NoResponse

  // It's also called for a block that reads back wrongly. A driver with no marks does nothing.
  mark_bad(block: Size) keeps fails NoResponse
}

// Whether the bytes are as an erase leaves them.
pub fn is_blank(bytes: [u8]) -> Bool {
  // With no early exit, the loop is vectorized.
  var common_bits = erased
  for byte in bytes { common_bits &= byte }
  common_bits == erased
}
