// A reader leaves both copies of a cut write on the chip, so a later attach could keep either.

import crc
import ../flash { Flash, NoResponse }
import ../layer/headers { Owner }
import ../leb { Address }
import ../simulated { Chip, Tear }
import ./contents { home, sample }
import ./fixtures {
  all_headers_size, data_offset, events, firmware, formatted, look, reattach, small, tears,
  writes_so_far,
}

with Flash = Chip.new(small)

// Formats the chip, and replaces firmware block 0 under a cut. It doesn't attach again.
fn leave_cut_replacement(from: [u8], to: [u8], after: Size, tear: Tear) {
  var device = formatted()
  device.replace(events, 0, "event")
  device.replace(firmware, 1, "part 1")
  device.replace(firmware, 0, from)
  Flash.cut_power(after, tear)
  device.replace(firmware, 0, to) catch NoResponse(_) {}
  Flash.restore_power()
}

test "what a reader has shown never turns into other bytes, when a bit goes bad or comes right" {
  (from, to) = each((sample(0), sample(1)), (sample(0, 0), sample(1)), (sample(0), sample(1, 0)))
  leave_cut_replacement(from, to, each(0..=5), each(tears))
  (block, writes) = (each(0..8), writes_so_far())
  if each(false, true) { Flash.flip_bits(block, data_offset, 1) }
  shown = look().read(firmware, 0) catch leb.Error(error) {
    expect error is :unsettled(_) | :damaged(_)
    return
  }

  expect writes_so_far() == writes

  Flash.flip_bits(block, data_offset, 1)
  later = reattach().read(firmware, 0) catch leb.Error(error) {
    expect error is :damaged(_)
    return
  }

  expect later == shown
}

// The new copy's header is operation 0, its data is 1, and erasing the old copy is 2.
test "a cut replacement leaves just its own block unsettled, until an ordinary attach" {
  (after, kept) = each((1, sample(0)), (2, sample(1)))
  leave_cut_replacement(sample(0), sample(1), after, :nothing)
  (writes, start) = (writes_so_far(), Flash.bytes_read)
  reader = look()
  expect Flash.bytes_read - start == 8 * all_headers_size + reader.block_capacity()

  var data: List<u8> = [1]
  expect reader.read_into(firmware, 0, edit data) fails :unsettled(Address { volume: 1, index: 0 })
  expect data.is_empty()
  expect reader.read(firmware, 1) == "part 1".bytes and reader.read(events, 0) == "event".bytes
  expect writes_so_far() == writes

  expect reader.locate(firmware, 0) == home(reattach(), firmware, 0)
  expect look().read(firmware, 0) == kept
}

test "a cut discard can be read, and so can a cut replacement with the same bytes" {
  leave_cut_replacement(sample(0), sample(0, each(0, 64)), each(0..=5), each(tears))
  shown = look().read(firmware, 0)
  expect reattach().read(firmware, 0) == shown
}

fn with_crc(number: u32) -> List<u8> {
  concat([number.le_bytes(), crc.crc32c(0, number.le_bytes()).le_bytes()])
}

test "a replacement doesn't pass for a move just because its header matches the old bytes" {
  owner = Owner.new(:logical(Address { volume: 1, index: 0 }), 0, with_crc(1))
  var twin: u32 = 2
  while not owner.matches(with_crc(twin)) { twin += 1 }
  leave_cut_replacement(with_crc(1), with_crc(twin), after: 2, tear: :nothing)
  expect look().read(firmware, 0) fails :unsettled(_)
}

test "a cut move can be read even if either of its copies is damaged" {
  var device = formatted(threshold: 0)
  device.replace(firmware, 0, sample(0))
  from = home(device, firmware, 0)
  Flash.cut_power_at_erase(from, :nothing)
  loop {
    device.replace(events, 0, "event") catch NoResponse(_) { break }
  }

  Flash.restore_power()
  to = try look().locate(firmware, 0)
  Flash.flip_bits(each(from, to), data_offset + 1, 0xff)
  expect to != from and look().read(firmware, 0) == sample(0)
}
