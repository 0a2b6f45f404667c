// A cut can leave just one of a copy's two owner headers whole, and then one bit of that can go
// bad.

import ../flash { Flash, NoResponse }
import ../leb
import ../simulated { Chip }
import ./changes { Change, Filling, Kind, ample, blocks, shown_blocks }
import ./contents { home, texts }
import ./fixtures {
  all_blocks, block_with, data_offset, header_size, look, owner_offset, reattach,
  second_owner_offset,
}
import ./traffic_light {
  boot, firmware, geometry, installed, load_firmware, roomy, save, stage_v2, version,
}

with Flash = Chip.new(roomy)

fn flip_header_bit(block: Size, bit: Size) {
  Flash.flip_bits(block, traffic_light.owner_offset + bit / 8, u8(1) << (bit % 8))
}

test "a cut commit that a reader has shown isn't undone by one bad bit" {
  var device = installed()
  device.begin_update(firmware)
  stage_v2(edit device, 0, 40)
  written = each(header_size, header_size + 8)
  Flash.cut_power(0, :only(0, written))
  expect device.commit_update() fails NoResponse {}
  Flash.restore_power()
  expect load_firmware() == version(2)
  flip_header_bit(block_with("LEBO"), each(0..8 * written))
  expect texts(boot(), firmware) == version(2)
}

test "a cut discard that a reader has shown isn't undone by one bad bit" {
  var device = installed()
  written = each(header_size, header_size + 8)
  Flash.cut_power(0, :only(0, written))
  expect device.discard(firmware, 7) fails NoResponse {}
  Flash.restore_power()
  expect leb.attach_read_only([firmware]).read(firmware, 7).is_empty()
  flip_header_bit(block_with("LEBO"), each(0..8 * written))
  expect boot().read(firmware, 7).is_empty()
}

// The save takes four operations, and its move four more.
test "a block of padding whose move was cut isn't emptied by one bad bit"
    with Flash = Chip.new(geometry) {
  padding = List.filled(3584, flash.erased)
  leb.format()
  var device = boot()
  for index in 0..39 { device.replace(firmware, index, "v1 part {index}") }
  device.replace(firmware, 39, padding)
  first_home = home(device, firmware, 39)
  for number in 0..4521 { save(edit device, number) }

  after = each(0..8)
  Flash.cut_power(after, :only(0, header_size + 8))
  expect save(edit device, 4521) fails NoResponse {}
  Flash.restore_power()
  device = boot()
  expect (home(device, firmware, 39) != first_home) == (after >= 4)
  expect device.read(firmware, 39) == padding
  flip_header_bit(home(device, firmware, 39), 0)
  expect boot().read(firmware, 39) == padding
}

// The bits that a cut leaves erased in a header's first byte, which is an L.
table Shortfall | mask: u8 {
  whole         | 0
  one_bit       | 0x01
  two_bits      | 0x03
  many_bits     | 0xb3
}

// Cuts any change as it programs or erases any owner headers, and leaves them this far from whole.
// Returns none if the chosen operation is some other.
fn change_with_tear(first: Shortfall, second: Shortfall) -> Change? {
  change = Change { kind: each(Kind.all), filling: each(Filling.all) }
  Flash.report_block_count(change.block_count(spare: 0))
  var device = change.prepare()
  is_erase = each(false, true)
  Flash.cut_power(each(0..15), if is_erase { :nothing } else { :everything })
  change.make(edit device) catch NoResponse(_) {
    Flash.restore_power()
    block = try torn_block(is_erase)
    Flash.flip_bits(block, owner_offset, first.mask)
    Flash.flip_bits(block, second_owner_offset, second.mask)
    return change
  }

  none
}

fn torn_block(is_erase: Bool) -> Size? {
  // Each erase that finishes is followed by a wear header.
  was_erasing = Flash.erase.calls.size > Flash.program.calls.count(call => call.args.offset == 0)
  if was_erasing != is_erase { return none }
  if is_erase { return (try Flash.erase.calls.last()).args.block }
  program = (try Flash.program.calls.last()).args
  if program.offset == owner_offset { program.block } else { none }
}

// These are in the wear header, both owner headers and the data. Some undo a shortfall.
const bad_bits: List<(Size, u8)> = [
  (0, 1),
  (owner_offset, 1),
  (owner_offset, 4),
  (owner_offset + 8, 1),
  (second_owner_offset - 1, 0x80),
  (second_owner_offset, 1),
  (second_owner_offset, 4),
  (second_owner_offset + 12, 2),
  (data_offset, 1),
]

// Checks that with any one of those, each block reads as expected or fails.
fn expect_firm(expected: [List<u8>?]) {
  for block in 0..Flash.geometry().block_count {
    for (offset, mask) in bad_bits {
      Flash.flip_bits(block, offset, mask)
      reader = look()
      for at, data in expected {
        (volume, index) = all_blocks[at]
        found = reader.read(volume, index) catch leb.Error(error) {
          expect error is :damaged(_) | :unsettled(_)
          continue
        }

        expect data is none or data == found
      }

      Flash.flip_bits(block, offset, mask)
    }
  }
}

test "after an ordinary attach, no bad bit changes a block, however its headers were torn"
    with Flash = Chip.new(ample) {
  set_time_limit(120s)
  change = change_with_tear(each(Shortfall.all), each(Shortfall.all)) else return
  found = blocks(reattach())
  expect found == change.old_blocks() or found == change.new_blocks()
  expect_firm(found.map(data => some(data)))
}

test "no bad bit changes what a reader has shown, if either header is whole or both are far from it"
    with Flash = Chip.new(ample) {
  set_time_limit(120s)
  (first, second) = (each(Shortfall.all), each(Shortfall.all))
  if (first, second) is not (:whole, _) | (_, :whole) | (:many_bits, :many_bits) { return }
  _ = change_with_tear(first, second) else return
  expect_firm(shown_blocks(look()))
}
