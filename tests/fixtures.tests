import ../flash { Flash, Geometry }
import ../layer/headers { Owner }
import ../layer/medium { Medium }
import ../layer/survey
import ../leb { Device, Reader, Volume }
import ../simulated { Tear }

// Each block holds 64 bytes of data.
pub const small = Geometry { block_count: 8, block_size: 160, page_size: 16 }

// The sizes of the headers on any chip. These and the offsets are written out, and not taken from
// the layer, so that the tests would notice if they changed.
pub const header_size = 32
pub const all_headers_size = 3 * header_size

// Where the parts of a block are on the small chip. The wear header is at 0.
pub const erase_count_offset = 16
pub const owner_offset = 32
pub const second_owner_offset = 64
pub const data_offset = 96
pub const last_offset = 159

pub const firmware = Volume { id: 1, block_count: 4 }
pub const events = Volume { id: 2, block_count: 3 }

// Numbers the blocks of both volumes together.
pub const all_blocks: List<(Volume, Int)> = [firmware, events].flat_map(volume => {
  List.filled_by(volume.block_count, index => (volume, Int(index)))
})

// A threshold that no test reaches.
pub const no_moves = 1_000_000

pub fn reattach(threshold: Size = no_moves) -> Device { leb.attach([firmware, events], threshold) }

pub fn look() -> Reader { leb.attach_read_only([firmware, events]) }

pub fn formatted(threshold: Size = no_moves) -> Device {
  leb.format()
  reattach(threshold)
}

// Returns the block that these bytes were last programmed into.
pub fn block_with(text: Str) -> Size {
  call = Flash.program.calls.last_where(call => call.args.data.starts_with(text))
  (call else panic("that was never written")).args.block
}

fn raw_chip() -> Medium {
  layout = survey.chip_layout()
  Medium.new(layout, survey.stored_counts(survey.read_wear_headers(layout)))
}

// Erases a block behind the layer's back, and gives it this count.
pub fn set_count(block: Size, count: Int) {
  var chip = raw_chip()
  chip.erase(block, count)
}

// Writes a copy into a free block behind the layer's back.
pub fn plant_copy(block: Size, owner: Owner, data: [u8]) {
  var chip = raw_chip()
  chip.write_copy(block, owner, data)
}

pub fn writes_so_far() -> Int {
  Flash.program.calls.size + Flash.erase.calls.size + Flash.mark_bad.calls.size
}

pub fn marked_blocks() -> List<Size> {
  List
    .filled_by(Flash.geometry().block_count, block => Size(block))
    .filter(block => Flash.is_bad(block))
}

// These spare or take the wear header, either owner header and the data, in a program or an erase.
pub const tears: List<Tear> = [
  :nothing,
  :everything,
  :scattered(1),
  :only(0, 8),
  :only(0, header_size + 8),
  :only(8, small.block_size),
  :only(owner_offset, data_offset),
  :only(owner_offset, data_offset + 2 * small.page_size),
  :only(data_offset, small.block_size),
]
