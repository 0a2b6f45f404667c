// The rules about wear.

must not panic

import ./headers { max_count }

// An erase count as it's read from the chip.
pub type StoredCount = Int where 0 <= it <= max_count

// Returns an erase count for each block, given those that survive on the chip. A block whose count
// was lost is taken to be more worn than all that kept theirs. Guessing too high rests one block
// for a while, but guessing too low would give a tired block the most work.
pub fn fill_in_lost(stored: [StoredCount?]) -> List<Int> {
  claim result.size == stored.size
  claim every block, entry in stored {
    if entry is some(count) {
      result[block] == count
    } else {
      result[block] > 0 and every other in stored {
        if other is some(count) { result[block] > count }
      }
    }
  }

  var highest: StoredCount = 0
  for at, entry in stored {
    invariant every other in stored[..at] {
      if other is some(count) { count <= highest }
    }

    if entry is some(count) { highest = max(highest, count) }
  }

  stored.map(entry => if entry is some(count) { Int(count) } else { highest + 1 })
}

// Data is undisturbed once it has outlasted one write for every eight blocks of the chip. Until
// then it's likely to be replaced anyway, and moving it would only add wear.
pub fn is_undisturbed(age: u64, block_count: Size) -> Bool { age >= block_count.ceil_div(8) }

// Data that has outlasted four writes for every block is expected to stay, as firmware does.
pub fn is_long_lived(age: u64, block_count: Size) -> Bool { age >= 4 * block_count }

// How many writes a power cut counts as recent for. If cuts are rarer than that, real wear outruns
// the estimates that they cause.
pub fn wary_writes(block_count: Size) -> u64 { 4 * u64(block_count) }
