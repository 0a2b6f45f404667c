// Fills chips of real sizes, logs to them until the firmware has had to move, and prints the times.
import random
import ../flash { Flash, Geometry, NoResponse }
import ../leb { Device, Volume }
import ../simulated { Chip }

const threshold = 2

// Rewrites the start of `data`, so that each block's contents differ.
fn stamp(edit data: [u8], number: Int) { data.store_le64(0, u64(number)) }

fn timed<E>(label: Str, count: Int, work: fn() fails E) fails E {
  start = Clock.monotonic()
  work()
  elapsed = Clock.monotonic() - start
  Console.print("  {label}: {count} in {elapsed}, {elapsed.micros() * 1000 / count} ns each")
}

fn write_all(edit device: Device, volume: Volume, count: Int, edit data: [u8]) {
  for number in 0..count {
    stamp(edit data, number)
    device.replace(volume, number % Int(volume.block_count), data)
  }
}

fn stage_all(edit device: Device, volume: Volume, edit data: [u8]) {
  device.begin_update(volume)
  for index in 0..Int(volume.block_count) {
    stamp(edit data, index)
    device.stage(index, data)
  }
}

fn check_all<E>(volume: Volume, edit data: [u8], read_into: fn(Int, edit List<u8>) fails E)
    fails E {
  var found = List<u8>()
  for index in 0..Int(volume.block_count) {
    stamp(edit data, index)
    read_into(index, edit found)
    if found != data { panic("block {index} didn't read back") }
  }
}

fn check_device(device: Device, volume: Volume, edit data: [u8]) {
  check_all(volume, edit data, (index, edit found) => device.read_into(volume, index, edit found))
}

fn check_read_only(volume: Volume, edit data: [u8]) {
  timed("blocks attached read-only", Flash.geometry().block_count, () => {
    _ = leb.attach_read_only([volume])
  })

  reader = leb.attach_read_only([volume])
  timed("read-only reads", volume.block_count, () => {
    check_all(volume, edit data, (index, edit found) => reader.read_into(volume, index, edit found))
  })
}

fn exercise(geometry: Geometry) {
  Console.print("{geometry.block_count} blocks of {geometry.block_size} bytes")
  blocks = geometry.block_count
  firmware = Volume { id: 1, block_count: u32(blocks - 9) }
  events = Volume { id: 2, block_count: 8 }
  var chip = Chip.new(geometry), rng = random.new(1)
  with Flash = edit chip {
    timed("blocks formatted", blocks, () => leb.format())
    var device = leb.attach([firmware, events], threshold)
    var data = rng.bytes(device.block_capacity())
    timed("first writes", blocks - 9, () => write_all(edit device, firmware, blocks - 9, edit data))
    timed("log writes", 6 * blocks, () => write_all(edit device, events, 6 * blocks, edit data))
    Console.print("  with {device.move_count} moves")
    check_read_only(firmware, edit data)
    timed("blocks attached", blocks, () => { device = leb.attach([firmware, events], threshold) })
    timed("reads", blocks - 9, () => check_device(device, firmware, edit data))
  }

  counts = chip.erase_counts.sorted()
  Console.print("  erase counts run from {counts[0]} to {counts[blocks - 1]}")
  if counts[blocks - 1] - counts[0] > threshold + 4 { panic("the wear is uneven") }
}

// The largest update takes half of the chip.
fn update(geometry: Geometry) {
  blocks = geometry.block_count / 2 - 1
  firmware = Volume { id: 1, block_count: u32(blocks) }
  var chip = Chip.new(geometry), rng = random.new(1)
  var device = with Flash = edit chip {
    leb.format()
    leb.attach([firmware], threshold)
  }

  var data = rng.bytes(device.block_capacity())
  with Flash = edit chip {
    write_all(edit device, firmware, blocks, edit data[..8])
    timed("blocks staged", blocks, () => stage_all(edit device, firmware, edit data))
    timed("blocks committed", blocks, () => device.commit_update())
    check_device(device, firmware, edit data)
    data = rng.bytes(data.size)
    stage_all(edit device, firmware, edit data)
  }

  chip.cut_power(after: 1, tear: :nothing)
  with Flash = edit chip { device.commit_update() } catch NoResponse(_) { chip.restore_power() }
  with Flash = edit chip {
    check_read_only(firmware, edit data)
    timed("committed by an attach", blocks, () => { device = leb.attach([firmware], threshold) })
    check_device(device, firmware, edit data)
  }
}

fn main() {
  nand = Geometry { block_count: 1024, block_size: 128 << 10, page_size: 2048 }  // 1 Gbit
  nor = Geometry { block_count: 65536, block_size: 4096, page_size: 1 }          // 2 Gbit
  for geometry in [nand, nor] {
    exercise(geometry)
    update(geometry)
  }
}
