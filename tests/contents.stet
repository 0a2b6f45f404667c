// Fills volumes and reads them back, for the tests and the scripts in test/.

import ../flash { NoResponse }
import ../leb { Device, Reader, Volume }

pub trait Readable {
  bytes_at(self, volume: Volume, index: Int) -> List<u8> fails leb.Error | NoResponse
}

Device is Readable {
  fn bytes_at(self, volume: Volume, index: Int) -> List<u8> fails leb.Error | NoResponse {
    @read(volume, index)
  }
}

Reader is Readable {
  fn bytes_at(self, volume: Volume, index: Int) -> List<u8> fails leb.Error | NoResponse {
    @read(volume, index)
  }
}

pub fn texts(source: any Readable, volume: Volume) -> List<Text> {
  List.filled_by(volume.block_count, index => source.bytes_at(volume, index).utf8_lossy())
}

// Returns bytes that differ with the seed, and from page to page.
pub fn sample(seed: Int, size: Size = 64) -> List<u8> {
  List.filled_by(size, at => u8.wrap(seed * 31 + at * 7))
}

pub fn fill(edit device: Device, volume: Volume) {
  for index in 0..Int(volume.block_count) { device.replace(volume, index, sample(index)) }
}

pub fn is_filled(device: Device, volume: Volume) -> Bool {
  List.filled_by(volume.block_count, index => device.read(volume, index))
    == List.filled_by(volume.block_count, index => sample(index))
}

pub fn home(device: Device, volume: Volume, index: Int) -> Size {
  device.locate(volume, index) else panic("the block is empty")
}
