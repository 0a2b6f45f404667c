// The rules about wear counts.

must not panic

import ./headers { max_count }

// An erase count as it's read from the chip.
pub type StoredCount = Int where 0 <= it <= max_count

// Returns an erase count for each block, given those that survive on the chip. A block whose count
// was lost is taken to be more worn than all that kept theirs. Guessing too high rests one block
// for a while, but guessing too low would give a tired block the most work.
pub fn fill_in_lost(stored: [StoredCount?]) -> List<Int> {
  claim result.size == stored.size
  claim every block, entry in stored {
    if entry is some(count) {
      result[block] == count
    } else {
      result[block] > 0 and every other in stored {
        if other is some(count) { result[block] > count }
      }
    }
  }

  var highest: StoredCount = 0
  for at, entry in stored {
    invariant every other in stored[..at] {
      if other is some(count) { count <= highest }
    }

    if entry is some(count) { highest = max(highest, count) }
  }

  stored.map(entry => if entry is some(count) { Int(count) } else { highest + 1 })
}

// Returns the low bits of the sum of the counts that survive.
pub fn total(stored: [StoredCount?]) -> u32 {
  claim result == surviving_sum(stored) % (1 << 32)

  var sum: u32 = 0
  for entry in stored { sum +%= u32.wrap(entry else 0) }
  sum
}

pub spec fn surviving_sum(stored: [StoredCount?]) -> Int { stored.sum(entry => entry else 0) }

// How far a header's total is ahead of a sum, or behind it, allowing for its having wrapped around.
pub spec fn surplus(chip_total: u32, sum: Int) -> Int {
  (chip_total - sum + (1 << 31)).floor_mod(1 << 32) - (1 << 31)
}

// Works out the count of a block whose erase was interrupted, from the totals in the other blocks'
// headers. The latest total is the highest, and exceeds the counts that survive by the one that was
// lost. Returns none if no total includes it.
//
// A guess won't do here. Under frequent cuts each one would top the one before, and a block that
// the cuts happened to miss would look fresh however often it was erased.
pub fn work_out_lost(stored: [StoredCount?], totals: [u32]) -> Int? {
  // Whatever the totals say, the block doesn't become the freshest, or run ahead of the rest.
  claim if result is some(count) {
    (any entry in stored { entry is some(other) and count > other })
      and any entry in stored { entry is some(other) and count <= other + 1 }
  }

  // It's above whatever any total shows that the block had, or else above every other block.
  claim if result is some(count) {
    (every each in totals { count > surplus(each, surviving_sum(stored)) })
      or every entry in stored {
        if entry is some(other) { count > other }
      }
  }

  // Nothing is worked out from totals that don't include the block.
  claim if result is not none {
    any each in totals { surplus(each, surviving_sum(stored)) > 0 }
  }

  surviving = total(stored)
  missing = try totals.map(each => Int(i32.wrap(each -% surviving))).max()
  if missing <= 0 { return none }

  // Too much is missing for a while after a block has gone bad, since its count has gone too.
  counts = stored.filter_map(entry => entry)
  min(max(missing, try counts.min()), try counts.max()) + 1
}

// The block that was erased last. Until another is, no other header's total has that erase.
pub data LastErase {
  block: Size,
  // Whether they lack an earlier one of its erases too.
  is_repeat: Bool,
}

// Finds that from each block's total, given the sum of the counts. Returns none if they don't show
// it.
pub fn find_last_erase(totals: [u32?], sum: u32) -> LastErase? {
  LastErase { block: try totals.find(sum), is_repeat: not totals.has(sum -% 1) }
}

// Equally worn blocks are used in order, starting from block 0 on a new chip, whose counts are 2,
// and from one further on with each erase. The last in line is for a while the least worn of all,
// so a count that it loses is rounded up. If that were always the same block, it would be
// under-used.
pub fn is_late_in_tie(block: Size, count: Int, block_count: Size) -> Bool {
  count > 2 and block < block_count and block < (count - 2) % block_count
}
