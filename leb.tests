import ./flash { Geometry }
import ./layer/headers { Owner }
import ./layer/tally
import ./simulated { Chip }
import ./tests/contents { fill, home, is_filled, sample }
import ./tests/fixtures {
  data_offset, erase_count_offset, events, firmware, formatted, header_size, last_offset, no_moves,
  owner_offset, plant_copy, reattach, second_owner_offset, set_count, small,
}

with Flash = Chip.new(small)

fn counts_on_chip() -> List<Int> {
  survey.erase_counts(survey.read_wear_headers(survey.chip_layout()))
}

test "formatting again keeps the wear counts" {
  // A blank chip could have been wiped, so even its blocks aren't taken to be new.
  format()
  expect counts_on_chip() == [2; 8]
  format()
  expect counts_on_chip() == [3; 8]
}

test "a count that's lost during a format isn't started again" {
  for _ in 0..5 { format() }
  Flash.cut_power(after: 2, tear: :everything)
  expect format() fails NoResponse {}
  Flash.restore_power()
  format()
  expect counts_on_chip() == [8, 9, 7, 7, 7, 7, 7, 7]
}

test "blocks that are all header are refused" {
  var chip = Chip.new(Geometry { block_count: 8, block_size: 512, page_size: 256 })
  with Flash = edit chip { expect format() fails :blocks_too_small }
}

test "a block reads back at any size, before and after attaching again" {
  data = sample(1, each(0, 1, 15, 16, 17, 63, 64))
  var device = formatted()
  expect device.block_capacity() == 64 and device.read(events, 2).is_empty()
  device.replace(events, 2, sample(0))
  device.replace(events, 2, data)
  expect device.read(events, 2) == data and reattach().read(events, 2) == data
}

test "volumes keep their own blocks on a full chip" {
  var device = formatted()
  fill(edit device, firmware)
  for round in 0..20 { device.replace(events, round % 3, sample(round + 10)) }
  again = reattach()
  expect is_filled(again, firmware) and again.read(events, 1) == sample(29)
  expect again.erase_counts() == device.erase_counts()
  expect again.erase_counts() == Flash.erase_counts.map(count => count + 1)
}

// With pages of 128 bytes, both headers are padded, as well as the data's last page.
test "padding is left erased, so no block holds another's bytes" {
  var chip = Chip.new(Geometry { block_count: 8, block_size: 512, page_size: 128 })
  with Flash = edit chip {
    var device = formatted(), raw = List.filled(512, u8(0))
    (owner_page, data_page) = (128, 256)
    size = each(1, 129)
    for _ in 0..2 { device.replace(firmware, 0, sample(0, 127)) }
    device.replace(events, 0, sample(1, size))
    Flash.read(home(device, events, 0), 0, edit raw)
    expect raw[data_page..data_page + size] == sample(1, size)
    expect flash.is_blank(raw[data_page + size..])
    for block in 0..8 {
      Flash.read(block, 0, edit raw)
      expect flash.is_blank(raw[header_size..owner_page])
      expect flash.is_blank(raw[owner_page + 2 * header_size..data_page])
    }
  }
}

test "replacements take turns among the free blocks" {
  var device = formatted()
  for round in 0..80 { device.replace(events, 0, sample(round)) }
  expect Flash.erase_counts == [11; 8]
}

test "a request that's refused changes nothing" {
  var device = formatted()
  fill(edit device, events)
  expect device.replace(events, 3, "x") fails :no_such_block(2, 3)
  expect device.replace(events, -1, "x") fails :no_such_block(2, -1)
  expect device.replace(events, 0, sample(0, 65)) fails :too_much_data(64)
  expect device.replace(Volume { id: 9, block_count: 1 }, 0, "x") fails :unknown_volume(9)
  expect device.read(Volume { id: 2, block_count: 9 }, 8) fails :unknown_volume(2)
  device.replace(firmware, 0, "x")
  expect is_filled(device, events)
}

test "attach refuses a blank chip, and volumes that clash or leave no block to spare" {
  expect reattach() fails :not_formatted
  format()
  expect attach([events, events], no_moves) fails :duplicate_volume(2)
  expect attach([firmware, Volume { id: 2, block_count: 4 }], no_moves) fails :chip_too_small(9)
}

test "blocks outside the declared volumes are kept, and take up room" {
  var device = formatted()
  fill(edit device, firmware)
  half = Volume { id: 1, block_count: 2 }
  expect attach([half, Volume { id: 2, block_count: 4 }], no_moves) fails :chip_too_small(9)
  device = attach([events], no_moves)
  for round in 0..20 { device.replace(events, round % 3, sample(round)) }
  expect is_filled(reattach(), firmware)
}

test "discarding a volume's blocks makes room for another to grow" {
  var device = formatted()
  fill(edit device, firmware)
  fill(edit device, events)
  for index in 0..4 { device.discard(firmware, index) }
  expect device.read(firmware, 0).is_empty() and device.locate(firmware, 0) is none
  longer = Volume { id: events.id, block_count: 7 }
  device = attach([longer], no_moves)
  expect device.read(longer, 2) == sample(2)
  fill(edit device, longer)
  expect is_filled(device, longer)
}

test "a first write costs one erase, as any other does" {
  var device = formatted()
  device.replace(events, 0, "x")
  expect Flash.erase_counts == [1, 2, 1, 1, 1, 1, 1, 1] and home(device, events, 0) == 0
}

test "discarding an empty block costs no wear" {
  var device = formatted()
  device.discard(events, 0)
  expect Flash.erase_counts == [1; 8]
}

test "formatting empties the volumes" {
  var device = formatted()
  fill(edit device, events)
  expect formatted().read(events, 0).is_empty()
}

test "damaged data is reported, and can be replaced" {
  var device = formatted(), data: List<u8> = [1]
  fill(edit device, events)
  Flash.flip_bits(home(device, events, 0), each(data_offset, last_offset), 1)
  device = reattach()
  expect device.read_into(events, 0, edit data) fails :damaged(Address { volume: 2, index: 0 })
  expect data.is_empty()
  device.replace(events, 0, sample(0))
  expect is_filled(device, events)
}

test "a block keeps its data when its wear count is lost" {
  var device = formatted()
  fill(edit device, events)
  block = home(device, events, 0)
  Flash.flip_bits(block, erase_count_offset, 1)
  device = reattach()
  expect is_filled(device, events) and device.erase_counts()[block] == 4
}

test "a chip that has lost every wear count still has its data" {
  var device = formatted()
  fill(edit device, events)
  for block in 0..8 { Flash.flip_bits(block, erase_count_offset, 1) }
  device = reattach()

  // The free blocks look as if their erases were cut, and so are erased again.
  expect is_filled(device, events) and device.erase_counts() == [1, 2, 1, 2, 1, 2, 2, 2]
}

test "a chip that was formatted for another geometry is refused" {
  format()
  geometry = each(Geometry { ..small, page_size: 32 }, Geometry { ..small, block_size: 320 })
  var other = Medium.new(try headers.Layout.new(geometry), List.filled(8, none))
  other.erase(5, 9)
  expect reattach() fails :incompatible(5)
}

test "a chip that was formatted by a later version is refused" {
  later = headers.Format { ..survey.chip_layout().format(), version: :numbered(3) }
  Flash.program(5, 0, headers.encode_wear(headers.Wear {
    format: later,
    erase_count: 9,
    chip_total: 9,
  }))

  expect reattach() fails :incompatible(5)
}

test "headers that this layer couldn't have written are refused" {
  var device = formatted()
  device.replace(events, 0, "x")
  (sequence, data_size) = each((u64(1), u32(1)), (u64(1 << 42), u32(1)), (u64(2), u32(65)))
  owner = Owner {
    slot: :logical(Address { volume: 2, index: 1 }),
    sequence,
    is_first: true,
    data_size,
    data_checksum: 0,
    data_tally: :full(0),
  }

  plant_copy(7, owner, [])
  expect reattach() fails :incompatible(7)
}

test "an update's header with the highest sequence that fits is refused" {
  format()
  plant_copy(7, Owner.new(:open(0), (1 << 42) - 2, []), [])
  expect reattach() fails :incompatible(7)
}

test "a header that's only a bad bit away from one that would be refused is debris" {
  format()
  plant_copy(7, Owner.new(:open(0), (1 << 42) - 2, []), [])
  for offset in [owner_offset, second_owner_offset] { Flash.flip_bits(7, offset, 1) }
  expect reattach().erase_counts()[7] == 3
}

test "a copy with a short tally or none is read, and gets a full one when it's moved" {
  var device = formatted()
  slot = Slot.logical(Address { volume: firmware.id, index: 0 })
  owner = Owner {
    slot,
    sequence: 0,
    is_first: true,
    data_size: 64,
    data_checksum: headers.checksum(sample(1)),
    data_tally: each(tally.Tally.missing, :short(sample(1).sum(byte => (~byte).count_ones()))),
  }

  plant_copy(7, owner, sample(1))
  expect attach_read_only([firmware]).read(firmware, 0) == sample(1)
  device = reattach(threshold: 0)
  expect device.read(firmware, 0) == sample(1)
  for round in 0..10 { device.replace(events, 0, sample(round)) }
  device = reattach()
  expect device.store.pool.current.get(slot)?.owner.data_tally == tally.of(sample(1))
  expect device.read(firmware, 0) == sample(1)
}

test "a torn first copy from version 1, which has no placeholder, reads as empty" {
  format()
  whole = Owner.new(:logical(Address { volume: firmware.id, index: 0 }), 0, sample(1))
  owner = Owner { ..whole, is_first: true, data_tally: :missing }
  plant_copy(7, owner, sample(1, 16))
  expect attach_read_only([firmware]).read(firmware, 0) fails :unsettled(_)
  expect reattach().read(firmware, 0).is_empty()
}

test "a wear count that no chip could reach is taken as lost" {
  format()
  set_count(3, Int.max_value())
  expect reattach(threshold: 1 << 56).erase_counts() == [2, 2, 2, 3, 2, 2, 2, 2]
}

test "a failure's message names what was wrong" {
  expect "{Error.damaged(Address { volume: 2, index: 5 })}" == "block 5 of volume 2 is damaged"
  expect "{Error.no_such_block(2, 5)}" == "volume 2 has no block 5"
  expect "{Error.unsettled(Address { volume: 2, index: 5 })}"
    == "block 5 of volume 2 needs an ordinary attach after a cut"
  expect "{Error.not_taking_writes}" == "the chip isn't taking writes"
  expect "{Error.cannot_erase(80)}" == "physical block 80 can be neither erased nor marked bad"
}
