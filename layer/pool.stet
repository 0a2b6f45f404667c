// Keeps track, in memory, of what each physical block is used for. A block goes round from free, to
// holding the current copy of a logical block, to stale, and is free again once it has been erased.

import sorted { SortedSet }
import ./headers { Address, Owner }

// A copy of a logical block, and the physical block that it's in.
pub data Placed { block: Size, owner: Owner }

pub type Pool {
  pub readonly erase_counts: List<Int>,
  pub readonly current: Map<Address, Placed> = Map(),
  pub readonly next_sequence: u64 = 0,
  // The free blocks that were found at attach. An interrupted erase can leave data behind headers
  // that look clean, so each is read through before its first use.
  unchecked: Set<Size> = Set(),
  // In order of wear, as (erase count, block).
  free: SortedSet<(Int, Size)> = SortedSet.new(),
  // In the order in which they're to be erased.
  stale: Deque<Size> = Deque(),
}

// Returns a pool to which no block has been added yet.
pub fn Pool.new(take erase_counts: List<Int>) -> Pool { Pool { erase_counts } }

pub fn Pool.add_free(edit self, block: Size) { _ = @free.add(@by_wear(block)) }

pub fn Pool.add_seemingly_free(edit self, block: Size) {
  @add_free(block)
  _ = @unchecked.add(block)
}

// Whether a block that has been taken has to be checked for leftovers. It's true only once.
pub fn Pool.take_unchecked(edit self, block: Size) -> Bool { @unchecked.swap_remove(block) }

pub fn Pool.add_stale(edit self, block: Size) { @stale.push_back(block) }

// Makes a copy the current one, and the one that it replaces stale. An empty copy is only needed
// until that one has been erased, so it's next in line.
pub fn Pool.add_current(edit self, placed: Placed) {
  require placed.owner.sequence >= @next_sequence

  address = placed.owner.address
  if @current.swap_remove(address) is some(replaced) { @stale.push_back(replaced.block) }
  if placed.owner.data_size == 0 {
    @stale.push_back(placed.block)
  } else {
    @current[address] = placed
  }

  @next_sequence = placed.owner.sequence + 1
}

pub fn Pool.take_least_worn(edit self) -> Size? { (try @free.pop_first()).1 }

pub fn Pool.take_stale(edit self) -> Size? { @stale.pop_front() }

// Counts an erase of a block that has been taken, and returns its new count.
pub fn Pool.count_erase(edit self, block: Size) -> Int {
  @erase_counts[block] += 1
  @erase_counts[block]
}

fn Pool.by_wear(self, block: Size) -> (Int, Size) { (@erase_counts[block], block) }
