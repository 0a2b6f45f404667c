import ./flash { Geometry, NoResponse }
import ./simulated { Chip }

// Each block holds 64 bytes of data.
const small = Geometry { block_count: 8, block_size: 160, page_size: 16 }

with Flash = Chip.new(small)

fn counts_on_chip() -> List<Int> {
  survey.erase_counts(survey.read_wear_headers(survey.chip_layout()))
}

test "formatting again keeps the wear counts" {
  // A blank chip could have been wiped, so even its blocks aren't taken to be new.
  format()
  expect counts_on_chip() == [2; 8]
  format()
  expect counts_on_chip() == [3; 8]
}

test "a count that's lost during a format isn't started again" {
  for _ in 0..5 { format() }
  Flash.cut_power(after: 2, tear: :everything)
  expect format() fails NoResponse {}
  Flash.restore_power()
  format()
  expect counts_on_chip() == [8, 9, 7, 7, 7, 7, 7, 7]
}

test "blocks that are all header are refused" {
  var chip = Chip.new(Geometry { block_count: 8, block_size: 512, page_size: 256 })
  with Flash = edit chip { expect format() fails :blocks_too_small }
}
