// Reads and writes the parts of one physical block.

import ../flash { Flash, WornOut, erased }
import ./headers { Format, Layout, Owner, Wear, header_size, owner_size }
import ./tally
import ./wear { LastErase, StoredCount }

// The chip reported success for a program or an erase that shows no sign of having been done.
// Either the block is dead, or the whole chip is protected.
pub data Ignored {}

pub type Medium {
  pub readonly layout: Layout,
  // Whether wear headers are still written in version 1. Attaching mustn't record a block count
  // that it couldn't check, or one wrong report would get the chip refused for good.
  pub is_old: Bool,
  // Has room for a block. It holds what has to be padded to whole pages, and what's read back.
  pages: List<u8>,
  // The low bits of the count in each block's wear header, or 0 if it has none, and of their sum.
  counts: List<u32>,
  pub readonly total: u32,
  last_erase: LastErase?,
}

pub fn Medium.new(
  layout: Layout,
  stored: [StoredCount?],
  is_old: Bool = false,
  totals: [u32?] = [],
) -> Medium {
  total = wear.total(stored)
  Medium {
    layout,
    is_old,
    pages: List.filled(layout.geometry.block_size, erased),
    counts: stored.map(count => u32.wrap(count else 0)),
    total,
    last_erase: wear.find_last_erase(totals, total),
  }
}

// Returns the block that has had the last two erases, if one has. A cut in its next would lose
// those from its count, so if it stayed first in line, it could go on passing for the least worn.
pub fn Medium.block_to_rest(self) -> Size? {
  last = try @last_erase
  if last.is_repeat { last.block } else { none }
}

fn Medium.format(self) -> Format {
  if @is_old { @layout.old_format() } else { @layout.format() }
}

// Returns none if the block is bad, or has no sound wear header.
pub fn read_wear(block: Size) -> Wear? {
  claim if succeeds {
    (result is none and Flash.is_bad(block) returned true)
      or any Flash.read(source, offset, bytes) returned _ {
        source == block
          and offset == 0
          and bytes.size == header_size
          and result == headers.decode_wear(bytes)
      }
  }

  if Flash.is_bad(block) { return none }
  var header = [u8(0); header_size]
  Flash.read(block, 0, edit header)
  headers.decode_wear(header)
}

// A copy is `mended` if neither of its owner headers is sound, but one has just one bad bit.
pub type Contents = nothing | owned(Owner) | mended(Owner) | debris

// Returns the header of the copy that an attach would find.
pub fn Contents.owner(self) -> Owner? {
  match self {
    :owned(owner) | :mended(owner) => owner
    :nothing | :debris => none
  }
}

// Says what a block's owner header shows it to contain.
pub fn Medium.read_owner(self, block: Size) -> Contents {
  claim if succeeds {
    any Flash.read(source, offset, bytes) returned _ {
      source == block
        and offset == @layout.owner_offset
        and bytes.size == owner_size
        and (flash.is_blank(bytes) or every owner: Owner {
          (result == :owned(owner)) == (headers.decode_owner(bytes) == owner)
        })
    }
  }

  var pair = [u8(0); owner_size]
  Flash.read(block, @layout.owner_offset, edit pair)
  if flash.is_blank(pair) { return :nothing }
  if headers.decode_owner(pair) is some(owner) { return :owned(owner) }

  // Debris that's one bit from a sound checksum by chance mustn't get the chip refused.
  if headers.mend_owner(pair) is some(owner) and owner.fits(@layout) { return :mended(owner) }
  :debris
}

// Reads a copy's data into the start of `buffer`, and returns whether it matches its header.
pub fn Medium.read_data(self, block: Size, owner: Owner, edit buffer: [u8]) -> Bool {
  claim if succeeds and owner.describes(buffer[..owner.data_size]) { result }

  // A torn copy never passes for a whole one, whatever its size and data.
  claim every written: [u8] {
    if succeeds and result and owner.describes(written) {
      not tally.is_torn_from(buffer[..written.size], written)
    }
  }

  if owner.data_size > 0 {
    Flash.read(block, @layout.data_offset, edit buffer[..owner.data_size])
  }

  data = buffer[..owner.data_size]
  prove every written: [u8] {
    if tally.is_torn_from(data, written) { tally.zero_count(data) < tally.zero_count(written) }
  } by {
    if tally.is_torn_from(data, written) { tally.a_tear_loses_zeros(data, written) }
  }

  owner.matches(data)
}

// Whether everything after the wear header is erased. `buffer` has a block's capacity.
pub fn Medium.is_blank(self, block: Size, edit buffer: [u8]) -> Bool {
  block_size = @layout.geometry.block_size
  for offset in @layout.owner_offset..block_size by buffer.size {
    size = min(buffer.size, block_size - offset)
    Flash.read(block, offset, edit buffer[..size])
    if not flash.is_blank(buffer[..size]) { return false }
  }

  true
}

// Whether the chip has reported that it programmed these bytes.
pub spec fn has_programmed(block: Size, offset: Int, bytes: [u8]) -> Bool {
  bytes.size == 0
    or any Flash.program(target, start, pages) returned _ {
      target == block and start == offset and bytes.is_prefix_of(pages)
    }
}

// Whether the chip has given back these bytes, as all or part of a read.
spec fn has_read(block: Size, offset: Int, bytes: [u8]) -> Bool {
  any Flash.read(source, start, found) returned _ {
    source == block
      and start <= offset
      and offset + bytes.size <= start + found.size
      and found[offset - start..offset - start + bytes.size] == bytes
  }
}

// Writes a copy into an erased block. If it doesn't read back as written, that's a failed program.
pub fn Medium.write_copy(edit self, block: Size, owner: Owner, data: [u8]) {
  require data.size <= @layout.capacity
  spec last_page = data.size - data.size % (old @layout).geometry.page_size

  claim before Flash.program(target, _, _) { target == block }
  claim Flash.erase never called and @layout == old @layout

  // It succeeds only if the chip has taken the header and every byte of the data.
  claim if succeeds {
    Flash.program never failed
      and has_programmed(block, @layout.owner_offset, headers.encode_owner(owner))
      and has_programmed(block, @layout.data_offset, data[..last_page])
      and has_programmed(block, @layout.data_offset + last_page, data[last_page..])
  }

  // And only if it has then given them all back.
  claim before Flash.program(_, _, _) { Flash.read never called }
  claim if succeeds {
    has_read(block, @layout.owner_offset, headers.encode_owner(owner))
      and has_read(block, @layout.data_offset, data)
  }

  pair = headers.encode_owner(owner)
  @program_padded(block, @layout.owner_offset, pair)
  whole = data.size - data.size % @layout.geometry.page_size
  if whole > 0 { Flash.program(block, @layout.data_offset, data[..whole]) }
  if whole < data.size {
    @program_padded(block, @layout.data_offset + whole, data[whole..])
  }

  start = @layout.data_offset - @layout.owner_offset
  edit found = @pages[..start + data.size]
  Flash.read(block, @layout.owner_offset, edit found)
  if found[..owner_size] == pair and found[start..] == data { return }
  if is_missing(pair, found[..owner_size])
      or is_missing(data[..whole], found[start..start + whole])
      or is_missing(data[whole..], found[start + whole..]) {
    fail Ignored {}
  }

  fail WornOut {}
}

// It allows for a few bits that are stuck, or have gone bad.
fn looks_erased(bytes: [u8]) -> Bool { tally.count_zeros(bytes) <= 8 }

// Whether a program left no trace in pages that were erased.
fn is_missing(written: [u8], found: [u8]) -> Bool { found != written and looks_erased(found) }

// Erases a block, and records its new count. If the power fails in between, the count is lost.
pub fn Medium.erase(edit self, block: Size, erase_count: Int) {
  claim before Flash.erase(target) { target == block }
  claim before Flash.program(target, _, _) { target == block and Flash.erase returned _ }
  claim if succeeds {
    header = Wear { format: @format(), erase_count: u64(erase_count), chip_total: @total }
    has_programmed(block, 0, headers.encode_wear(header))
      and has_read(block, 0, headers.encode_wear(header))
  }

  Flash.erase(block)

  var left = [u8(0); header_size]
  Flash.read(block, 0, edit left)
  if not looks_erased(left) or @read_owner(block).owner() is not none { fail Ignored {} }

  // If the count was lost, that was most likely by an erase that was cut.
  is_repeat = @last_erase?.block == block or @counts[block] == 0
  @total = @total -% @counts[block] +% u32.wrap(erase_count)
  @counts[block] = u32.wrap(erase_count)
  header = Wear { format: @format(), erase_count: u64(erase_count), chip_total: @total }
  bytes = headers.encode_wear(header)
  @program_padded(block, 0, bytes)

  // A block that can't keep its header would look for ever as if its erase had been cut.
  Flash.read(block, 0, edit @pages[..header_size])
  if @pages[..header_size] == left { fail Ignored {} }
  if @pages[..header_size] != bytes { fail WornOut {} }
  @last_erase = LastErase { block, is_repeat }
}

fn Medium.program_padded(edit self, block: Size, offset: Size, bytes: [u8]) {
  // Nothing that an earlier call left in the buffer reaches the chip.
  claim before Flash.program(target, start, pages) {
    target == block
      and start == offset
      and bytes.is_prefix_of(pages)
      and every at in bytes.size..pages.size { pages[at] == erased }
  }

  claim if succeeds { has_programmed(block, offset, bytes) }

  size = bytes.size.round_up(@layout.geometry.page_size)
  @pages[..bytes.size].copy_from(bytes)
  @pages[bytes.size..size].fill(erased)
  Flash.program(block, offset, @pages[..size])
}
