// Keeps track, in memory, of what each physical block is used for. A block goes round from free, to
// holding the current copy of a slot, to stale, and is free again once it has been erased.

part pool_moves

import sorted { SortedMap }
import splitmix
import ./headers { Address, Owner, Slot }
import ./wear

// A copy, the physical block that it's in, and whether attaching had to mend its header.
pub data Placed { block: Size, owner: Owner, is_mended: Bool = false }

// Once it's committed, a staged copy is treated as any other copy of its logical block.
pub fn Placed.as_committed(self) -> Placed {
  :staged(address) = @owner.slot else return self
  Placed { ..self, owner: Owner { ..@owner, slot: :logical(address) } }
}

// A block that's `taken` is in none of the pool's lists. Its taker may write it, and then adds it
// again unless it has gone bad.
pub type Role = taken | free | stale | holding(Slot)

// A free block's erase count, whether it goes late among those with that count, and its number.
type Turn = (Int, Bool, Size)

pub type Pool {
  pub readonly erase_counts: List<Int>,
  pub readonly current: Map<Slot, Placed> = Map(),
  pub readonly next_sequence: u64 = 0,
  pub readonly bad_count: Size = 0,
  // The blocks whose last erase may not have been whole, such as the free ones that were found at
  // attach. That can leave data behind headers that look clean, so each is read through before use.
  unchecked: Set<Size> = Set(),
  // In the order in which they're to be used. It isn't a SortedSet, since that has no claims.
  free: SortedMap<Turn, ()> = SortedMap.new(),
  // In the order in which they're to be erased.
  pub readonly stale: Deque<Size> = Deque(),
  // The copies that were written or committed lately, oldest first. Some may have been replaced
  // since.
  recent: Deque<Placed> = Deque(),
  // The current copies that are older than those, by (erase count, block).
  undisturbed: SortedMap<(Int, Size), Placed> = SortedMap.new(),
  pub readonly roles: ProofOnly<List<Role>>,
}
  // No block has two roles, so one that holds a current copy is never given out.
  claim @roles.size == @erase_counts.size and @free.is_valid() and @undisturbed.is_valid()
  claim every slot, placed in @current {
    @roles.get(placed.block) == Role.holding(slot)
      and placed.owner.slot == slot
      and placed.owner.sequence < @next_sequence
      and not placed.owner.is_discard()
  }
  claim every entry in @free.entries() {
    (count, is_late, block) = entry.key
    @roles.get(block) == Role.free
      and @erase_counts.get(block) == count
      and is_late == wear.is_late_in_tie(block, count, @erase_counts.size)
  }
  claim every block in @stale.items() { @roles.get(block) == Role.stale }
  claim every later in 0..@stale.items().size {
    every earlier in 0..later { @stale.items()[earlier] != @stale.items()[later] }
  }
  // A copy that has been replaced is never moved, which would bring its old data back.
  claim every entry in @undisturbed.entries() {
    @current.get(entry.value.owner.slot) == entry.value
      and entry.key.1 == entry.value.block
      and @erase_counts.get(entry.key.1) == entry.key.0
  }

pub spec fn Pool.is_taken(self, block: Size) -> Bool { @roles.get(block) == Role.taken }
pub spec fn Pool.is_free(self, block: Size) -> Bool { @roles.get(block) == Role.free }
pub spec fn Pool.is_unused(self, block: Size) -> Bool { @roles.get(block) is :free | :stale }

pub spec fn Pool.is_current(self, placed: Placed) -> Bool {
  @current.get(placed.owner.slot) == placed
}

// Whether a copy is the one that its slot reads as. A discard isn't kept on record.
pub spec fn Pool.has_adopted(self, placed: Placed) -> Bool {
  if placed.owner.is_discard() { return not @current.has(placed.owner.slot) }
  @is_current(placed)
}

pub spec fn Pool.stale_blocks(self) -> [Size] { @stale.items() }

// The size and checksum of a slot's data, or none if it has no copy.
pub spec fn Pool.fingerprint(self, slot: Slot) -> (u32, u32)? {
  placed = @current.get(slot) else return none
  (placed.owner.data_size, placed.owner.data_checksum)
}

// Whether a slot is on record as having this data, as far as its checksum can tell.
pub spec fn Pool.holds(self, slot: Slot, data: [u8]) -> Bool {
  (size, sum) = @fingerprint(slot) else return data.size == 0 and slot is :logical(_)
  size == data.size and sum == headers.checksum(data)
}

// The fingerprint that a logical block is to have once what's staged is committed.
pub spec fn Pool.next_fingerprint(self, address: Address) -> (u32, u32)? {
  (size, sum) = @fingerprint(:staged(address)) else return @fingerprint(:logical(address))
  if size == 0 { none } else { (size, sum) }
}

// Whether a block holds the copy that a staged one is to replace, or a staged one with no bytes.
pub spec fn Pool.is_freed_by_commit(self, block: Size, address: Address) -> Bool {
  staged = @current.get(:staged(address)) else return false
  @current.get(:logical(address))?.block == block
    or (staged.block == block and staged.owner.data_size == 0)
}

// Returns a pool to which no block has been added yet.
pub fn Pool.new(take erase_counts: List<Int>) -> Pool {
  claim result.current.is_empty()
  claim result.erase_counts == old erase_counts
  claim every block in 0..result.erase_counts.size { result.is_taken(block) }

  spec roles = erase_counts.map(_ => Role.taken)
  Pool { erase_counts, roles: proof_only(roles) }
}

// Returns the copy that a logical block will read as, if what's staged is committed.
pub fn Pool.after_commit(self, address: Address) -> Placed? {
  staged = @current.get(:staged(address)) else return @current.get(:logical(address))
  if staged.owner.empties_block() { none } else { staged.as_committed() }
}

pub fn Pool.add_free(edit self, block: Size) {
  proved require @is_taken(block)
  claim @roles == (old @roles).with_item_at(block, :free)

  _ = @free.put(@turn(block), ())
  @roles = proof_only(@roles.with_item_at(block, :free))
}

pub fn Pool.add_seemingly_free(edit self, block: Size) {
  proved require @is_taken(block)
  claim @roles == (old @roles).with_item_at(block, :free)

  @add_free(block)
  @add_unchecked(block)
}

pub fn Pool.add_unchecked(edit self, block: Size) { _ = @unchecked.add(block) }

// Whether a block that has been taken has to be checked for leftovers. It's true only once.
pub fn Pool.take_unchecked(edit self, block: Size) -> Bool { @unchecked.swap_remove(block) }

pub fn Pool.add_stale(edit self, block: Size) {
  proved require @is_taken(block)
  claim @stale_blocks() == (old self).stale_blocks() + [block]
  claim @roles == (old @roles).with_item_at(block, :stale)

  @stale.push_back(block)
  @roles = proof_only(@roles.with_item_at(block, :stale))
}

pub fn Pool.has_stale(self) -> Bool { not @stale.is_empty() }

// Returns the free blocks, least worn first.
pub fn Pool.free_blocks(self) -> List<Size> {
  claim every block in result { @is_free(block) }

  @free.iter().map((turn, _) => turn.2)
}

// Replaces the guess at a stale block's count.
pub fn Pool.revise_count(edit self, block: Size, count: Int) {
  proved require @stale_blocks().has(block)
  claim @erase_counts == (old @erase_counts).with_item_at(block, count)

  @erase_counts[block] = count
}

// Makes a copy the current one, and the one that it replaces stale. A discard is only needed
// until that one has been erased, so it's next in line.
pub fn Pool.add_current(edit self, placed: Placed) {
  require placed.owner.sequence >= @next_sequence
  proved require @is_taken(placed.block)
  claim @next_sequence == placed.owner.sequence + 1
  claim @has_adopted(placed)
  claim {
    replaced = (old @current).get(placed.owner.slot)
    @stale_blocks()
      == (old self).stale_blocks()
        + (if replaced is some(earlier) { [earlier.block] } else { [] })
        + (if placed.owner.is_discard() { [placed.block] } else { [] })
  }

  claim every other: Slot {
    other == placed.owner.slot or @current.get(other) == (old @current).get(other)
  }

  claim every block: Size {
    if block != placed.block and (old self).is_taken(block) { @is_taken(block) }
  }

  slot = placed.owner.slot
  @next_sequence = placed.owner.sequence + 1
  @make_stale(slot)
  if placed.owner.is_discard() {
    @add_stale(placed.block)
  } else {
    @current[slot] = placed
    @recent.push_back(placed)
    @roles = proof_only(@roles.with_item_at(placed.block, :holding(slot)))
  }

  @note_undisturbed()
}

// Makes these blocks' staged copies stale.
pub fn Pool.drop_staged(edit self, addresses: [Address]) {
  claim @has_dropped(addresses, old self)

  for at, address in addresses {
    invariant @has_dropped(addresses[..at], old self)

    @make_stale(:staged(address))
  }
}

pub spec fn Pool.has_dropped(self, addresses: [Address], at_start: Pool) -> Bool {
  every slot: Slot {
    if slot is :staged(address) and addresses.has(address) {
      not @current.has(slot)
        and if at_start.current.get(slot) is some(placed) { @stale_blocks().has(placed.block) }
    } else {
      @current.get(slot) == at_start.current.get(slot)
    }
  }
}

// Makes these blocks' staged copies their current ones, and those that they replace stale.
pub fn Pool.commit_staged(edit self, addresses: [Address]) {
  claim @has_committed(addresses, old self)

  for at, address in addresses {
    invariant @has_committed(addresses[..at], old self)

    @commit(address)
  }
}

pub spec fn Pool.has_committed(self, addresses: [Address], at_start: Pool) -> Bool {
  are_current = every address in addresses {
    not @current.has(:staged(address))
      and @fingerprint(:logical(address)) == at_start.next_fingerprint(address)
  }

  are_others_kept = every slot: Slot {
    (slot.address() is some(address) and addresses.has(address))
      or @current.get(slot) == at_start.current.get(slot)
  }

  are_current and are_others_kept and every block: Size {
    if @is_unused(block) {
      at_start.is_unused(block)
        or any address in addresses { at_start.is_freed_by_commit(block, address) }
    }
  }
}

fn Pool.commit(edit self, address: Address) {
  claim @fingerprint(:logical(address)) == (old self).next_fingerprint(address)
  claim not @current.has(:staged(address))
  claim every other: Slot {
    other.address() == address or @current.get(other) == (old @current).get(other)
  }

  claim every block: Size {
    if @is_unused(block) {
      (old self).is_unused(block) or (old self).is_freed_by_commit(block, address)
    }
  }

  placed = (@current.get(:staged(address)) else return).as_committed()
  @make_stale(:logical(address))
  if placed.owner.is_discard() {
    @make_stale(:staged(address))
    return
  }

  _ = @current.swap_remove(:staged(address))
  _ = @undisturbed.remove((@erase_counts[placed.block], placed.block))
  @current[:logical(address)] = placed
  @recent.push_back(placed)
  @roles = proof_only(@roles.with_item_at(placed.block, :holding(:logical(address))))
}

// Allows for copies that have been discarded, and so left no sequence on the chip. Each copy that
// was ever written is still there, or has added one to a count, and the counts start at 2.
pub fn Pool.catch_up(edit self, total_count: u32) {
  written = @current.size + total_count - 2 * (@erase_counts.size - @bad_count)
  if written > @next_sequence { @next_sequence = u64(written) }
  @note_undisturbed()
}

// Makes a slot's current copy stale, if it has one.
pub fn Pool.make_stale(edit self, slot: Slot) {
  block = (@current.swap_remove(slot) else return).block
  _ = @undisturbed.remove((@erase_counts[block], block))
  @stale.push_back(block)
  @roles = proof_only(@roles.with_item_at(block, :stale))
}

// Makes the free block with the lowest number stale, so that it gets a new wear header.
pub fn Pool.make_first_free_stale(edit self) {
  for block in 0..@erase_counts.size {
    if @free.get(@turn(block)) is none { continue }
    _ = @free.remove(@turn(block))
    @stale.push_back(block)
    @roles = proof_only(@roles.with_item_at(block, :stale))
    return
  }
}

// Takes a particular free block. Attaching checks only the newest copy, so a torn one has to be
// erased before another is begun.
pub fn Pool.take_block(edit self, block: Size) {
  proved require @is_free(block)
  proved require not @has_stale()
  claim @roles == (old @roles).with_item_at(block, :taken)

  _ = @free.remove(@turn(block))
  @roles = proof_only(@roles.with_item_at(block, :taken))
}

// Counts a block that will never be added again.
pub fn Pool.count_bad(edit self) { @bad_count += 1 }

// Takes the least worn free block, for a new copy. A placeholder takes the second, and leaves that
// one for its data. So a first write never uses up the last block, which replacements need. A
// block that's `resting` is passed over, if there's one after it.
pub fn Pool.take_free(edit self, is_placeholder: Bool, resting: Size?) -> Size? {
  proved require not @has_stale()
  claim if result is some(block) { @is_taken(block) and (old self).is_free(block) }

  var by_wear = @free.iter()
  if is_placeholder { _ = by_wear.next() }
  var block = (try by_wear.next()).key.2
  if block == resting and by_wear.next() is some(next) { block = next.key.2 }
  @take_block(block)
  block
}

pub fn Pool.take_stale(edit self) -> Size? {
  claim if result is some(block) {
    (old self).stale_blocks() == [block] + @stale_blocks()
  } else {
    not (old self).has_stale() and not @has_stale()
  }

  claim if result is some(block) { @is_taken(block) }

  block = try @stale.pop_front()
  @roles = proof_only(@roles.with_item_at(block, :taken))
  block
}

// Counts an erase, and returns the block's new count.
pub fn Pool.count_erase(edit self, block: Size) -> Int {
  proved require @is_taken(block) or @is_unused(block)
  claim result == (old @erase_counts)[block] + 1
  claim @erase_counts == (old @erase_counts).with_item_at(block, result)

  is_free = @free.remove(@turn(block)) is not none
  @erase_counts[block] += 1
  if is_free { _ = @free.put(@turn(block), ()) }
  @erase_counts[block]
}

fn Pool.by_wear(self, block: Size) -> (Int, Size) { (@erase_counts[block], block) }

fn Pool.turn(self, block: Size) -> Turn {
  count = @erase_counts[block]
  (count, wear.is_late_in_tie(block, count, @erase_counts.size), block)
}
