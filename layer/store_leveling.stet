// Makes the moves that pool_moves.stet chooses.

part of store

// What decides when data is moved: the user's threshold, and how much of the chip is spoken for.
pub data Leveling { threshold: Size, blocks_needed: Int }

// Writes a copy, and makes at most one move.
pub fn Store.write_and_level(
  edit self,
  slot: Slot,
  data: [u8],
  leveling: Leveling,
  edit move_count: Size,
) {
  proved require not @pool.has_stale()
  claim if succeeds or fails Error.out_of_good_blocks { not @pool.has_stale() }
  claim if fails Error(error) { error.is_interruption() or error is :out_of_good_blocks }
  claim Store.move_copy.calls.size <= 1
  claim before Store.move_copy(_, _, _, used, _) { used == leveling.threshold }
  claim every other: Slot {
    other == slot or @pool.fingerprint(other) == (old @pool).fingerprint(other)
  }

  claim {
    is_unchanged = @pool.fingerprint(slot) == (old @pool).fingerprint(slot)
    is_new = @pool.holds(slot, data)
    if fails Error.out_of_good_blocks { is_unchanged } else { is_new or (fails and is_unchanged) }
  }

  if @medium.is_old { @record_block_count() }

  // A replacement that's cut never gets to its move. With no block to spare, the block that it
  // freed goes straight back to work, and under cuts in step with the log it would never rest. So
  // the first change after an attach may make that move before its own write.
  has_tried_move = not @has_changed
    and @spare_blocks(leveling.blocks_needed) <= 0
    and @try_move(:before_writing(slot), leveling.threshold, edit move_count)
  @has_changed = true
  prove has_lost_nothing(@pool, old @pool)
  if not @write(slot, data) { fail Error.out_of_good_blocks }
  prove has_lost_nothing(@pool, old @pool)
  if not has_tried_move {
    _ = @try_move(:after_writing, leveling.threshold, edit move_count)
  }
}

// Makes the first move that the pool proposes for a sound copy. Returns whether it tried one, even
// if the target then wore out.
fn Store.try_move(edit self, time: MoveTime, threshold: Size, edit move_count: Size) -> Bool {
  proved require not @pool.has_stale()
  claim if succeeds { not @pool.has_stale() and has_lost_nothing(@pool, old @pool) }
  claim every slot: Slot { @pool.fingerprint(slot) == (old @pool).fingerprint(slot) }
  claim Store.move_copy.calls.size <= 1
  claim before Store.move_copy(_, _, _, used, _) { used == threshold }
  claim if fails Error(error) { error.is_interruption() }
  claim if succeeds and not result { Store.move_copy never called }
  claim before Pool.add_current(_, placed) {
    last Medium.write_copy(block: placed.block, owner: placed.owner) returned _
  }

  var data = List<u8>()
  while @pool.next_move(time, threshold) is some(move) {
    // A copy that reads badly stays where it is, since a later read of it may yet succeed. It
    // mustn't use up the turn, because the next attach forgets that it was tried.
    if not @read_copy(move.from, edit data) {
      @pool.pin(move.from.block)
      continue
    }

    if move.is_put_off { return false }

    // The next most worn block may be within the threshold, so it's left to the next change to
    // look.
    @move_copy(move, data, threshold, edit move_count) catch WornOut(_) { @retire(move.to) }
    return true
  }

  false
}

// A move is a replacement with the same data, so it's just as safe from a power cut.
fn Store.move_copy(edit self, move: Move, data: [u8], threshold: Size, edit move_count: Size) {
  proved require move.from.owner.matches(data)
  proved require @pool.allows(move, threshold)
  proved require not @pool.has_stale()
  claim if fails Error(error) { error.is_interruption() }
  claim if fails WornOut { @pool.is_taken(move.to) }
  claim if succeeds or fails WornOut(_) {
    not @pool.has_stale() and has_lost_nothing(@pool, old @pool)
  }

  claim every slot: Slot { @pool.fingerprint(slot) == (old @pool).fingerprint(slot) }

  claim before Medium.write_copy(_, block, copied, _) {
    block == move.to and copied.slot == move.from.owner.slot and not copied.is_first
  }

  @pool.take_block(move.to)
  @make_blank(move.to)
  owner = Owner.new(move.from.owner.slot, @pool.next_sequence, data)
  prove @pool.fingerprint(owner.slot) == (owner.data_size, owner.data_checksum)
  @write_with_retry(move.to, owner, data)
  @pool.add_current(Placed { block: move.to, owner })
  move_count += 1
  @erase_stale()
}
