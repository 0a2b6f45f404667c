with Flash = Chip.new(Geometry { block_count: 2, block_size: 8, page_size: 2 })

fn contents(block: Size) -> List<u8> {
  var bytes = List.filled(8, u8(0))
  Flash.read(block, 0, edit bytes)
  bytes
}

test "a block keeps what's programmed until it's erased" {
  Flash.program(1, 2, [1, 2, 3, 4])
  expect contents(1) == [255, 255, 1, 2, 3, 4, 255, 255] and flash.is_blank(contents(0))
  expect not flash.is_blank(contents(1))
  Flash.erase(1)
  expect flash.is_blank(contents(1)) and Flash.erase_counts == [0, 1]
  expect Flash.bytes_read == 32
}

test "a power cut tears one program, and stops everything after it" {
  Flash.cut_power(after: 1, tear: :only(1, 3))
  Flash.program(0, 0, [1, 2])
  expect Flash.program(0, 2, [3, 4, 5, 6]) fails NoResponse {}
  expect Flash.erase(0) fails NoResponse {}
  expect contents(0) fails NoResponse {}
  Flash.restore_power()
  expect contents(0) == [1, 2, 255, 4, 5, 255, 255, 255]
}

test "an interrupted erase may do nothing, everything or some of the bits" {
  tear = each(Tear.nothing, Tear.everything, Tear.scattered(1))
  Flash.program(0, 0, [0; 8])
  Flash.cut_power(after: 0, tear: tear)
  expect Flash.erase(0) fails NoResponse {}
  Flash.restore_power()
  expect flash.is_blank(contents(0)) == (tear is :everything)
  expect contents(0).all(byte => byte == 0) == (tear is :nothing)
  expect Flash.erase_counts == [1, 0]
}

test "a page can't be programmed twice, out of order or in part" {
  Flash.program(0, 2, [1, 2])
  expect Flash.can_program(0, 4, 2)
  (offset, size) = each((2, 2), (0, 2), (5, 2), (4, 1))
  expect not Flash.can_program(0, offset, size)
}

test "a torn page can't be programmed again" {
  Flash.cut_power(after: 0, tear: :only(0, 1))
  expect Flash.program(0, 0, [1, 2, 3, 4]) fails NoResponse {}
  expect not Flash.can_program(0, 0, 2) and Flash.can_program(0, 2, 2)
}

test "a worn-out block fails its programs and erases, and can be marked" {
  Flash.wear_out(0, :only(0, 1))
  expect Flash.program(0, 0, [1, 2]) fails WornOut {}
  expect contents(0)[..2] == [1, 255]
  expect Flash.erase(0) fails WornOut {}
  expect not Flash.is_bad(0)
  Flash.mark_bad(0)
  expect Flash.is_bad(0) and not Flash.is_bad(1)
}

test "a weak bit stays 1, whether its program succeeds or is cut" {
  Flash.weaken_bits(0, 1, 0x80)
  Flash.weaken_bits(0, 2, 0x80)
  Flash.program(0, 0, [1, 2])
  Flash.cut_power(after: 0, tear: :everything)
  expect Flash.program(0, 2, [3, 4]) fails NoResponse {}
  Flash.restore_power()
  expect contents(0)[..4] == [1, 0x82, 0x83, 4]
}

test "a protected chip drops programs and erases without a word, and still takes marks" {
  Flash.protect(after: 1)
  Flash.program(0, 0, [1, 2])
  Flash.program(0, 2, [3, 4])
  Flash.erase(0)
  Flash.mark_bad(1)
  expect contents(0)[..4] == [1, 2, 255, 255] and Flash.erase_counts == [0, 0] and Flash.is_bad(1)
  Flash.lift_protection()
  Flash.erase(0)
  expect flash.is_blank(contents(0))
}

test "protection can end by itself" {
  Flash.protect(after: 1, lasting: 2)
  for page in 0..4 { Flash.program(0, 2 * page, [1, 2]) }
  expect contents(0) == [1, 2, 255, 255, 255, 255, 1, 2]
}

test "a dead block drops its own, wholly or in part" {
  Flash.program(0, 0, [1, 2])
  Flash.deaden(0)
  Flash.erase(0)
  Flash.program(0, 2, [3, 4])
  expect contents(0)[..4] == [1, 2, 255, 255] and Flash.erase_counts == [0, 0]
  Flash.deaden(0, :only(0, 1))
  Flash.erase(0)
  expect contents(0)[..2] == [255, 2]
}

test "a driver with no marks calls no block bad or worn out" {
  Flash.keep_no_marks()
  Flash.wear_out(0, :nothing)
  Flash.program(0, 0, [1, 2])
  Flash.mark_bad(0)
  expect not Flash.is_bad(0) and flash.is_blank(contents(0))
}
