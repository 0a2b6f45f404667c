// Works out what's on a chip from its headers. Nothing here writes to it.

part survey_terms, survey_updates

import ../flash { Flash }
import ./errors { Error }
import ./headers { Address, Layout, Slot, UpdateId, Wear, max_count }
import ./medium { Medium }
import ./pool { Placed, Pool }
import ./wear { StoredCount }

pub fn chip_layout() -> Layout {
  Layout.new(Flash.geometry()) else fail Error.blocks_too_small
}

// Returns each block's wear header, if it has a sound one.
pub fn read_wear_headers(layout: Layout) -> List<Wear?> {
  claim if succeeds {
    result.size == layout.geometry.block_count and every block, header in result {
      any medium.read_wear(source) returned found { source == block and found == header }
    }
  }

  List.filled_by(layout.geometry.block_count, block => medium.read_wear(block))
}

// Whether the chip was formatted in version 1, and hasn't been given its block count since.
pub fn is_old_chip(layout: Layout, wear_headers: [Wear?]) -> Bool {
  not wear_headers.any(header => header?.format == layout.format())
}

// Whether a block that has been erased `count` times agrees with the chip's wear headers. A count
// that survives has to be kept, and a lost one has to be above zero and above all that survive.
pub spec fn is_fair_count(wear_headers: [Wear?], block: Int, count: Int) -> Bool {
  header = wear_headers.get(block) else return false
  if header is some(kept) and kept.erase_count <= max_count { return count == kept.erase_count }
  count > 0 and every other in wear_headers {
    if other is some(kept) and kept.erase_count <= max_count { count > kept.erase_count }
  }
}

pub spec fn are_fair_counts(wear_headers: [Wear?], counts: [Int]) -> Bool {
  counts.size == wear_headers.size
    and every block, count in counts { is_fair_count(wear_headers, block, count) }
}

// The same, except that a leftover's lost count may have been worked out.
pub spec fn has_fair_counts(pool: Pool, wear_headers: [Wear?]) -> Bool {
  pool.erase_counts.size == wear_headers.size and every block, count in pool.erase_counts {
    is_worked_out = wear_headers[block] is none
      and pool.stale_blocks().has(block)
      and covers_totals(wear_headers, count)

    is_fair_count(wear_headers, block, count) or is_worked_out
  }
}

// Whether some total shows that erases are missing, and `count` is more than any of them shows. It
// also has to be above the least count that survives.
spec fn covers_totals(wear_headers: [Wear?], count: Int) -> Bool {
  sum = wear.surviving_sum(wear_headers.map(header => stored_count(try header)))
  (any header in wear_headers {
    header is some(kept) and wear.surplus(kept.chip_total, sum) > 0
  })
    and (any header in wear_headers { header is some(kept) and count > kept.erase_count })
    and every header in wear_headers {
      if header is some(kept) { count > wear.surplus(kept.chip_total, sum) }
    }
}

pub fn erase_counts(wear_headers: [Wear?]) -> List<Int> {
  claim are_fair_counts(wear_headers, result)

  wear.fill_in_lost(stored_counts(wear_headers))
}

pub fn stored_counts(wear_headers: [Wear?]) -> List<StoredCount?> {
  wear_headers.map(header => stored_count(try header))
}

fn stored_count(header: Wear) -> StoredCount? {
  if header.erase_count <= max_count { Int(header.erase_count) } else { none }
}

// Whether each logical block reads as its newest copy that isn't torn, or as empty if it has none.
pub spec fn has_newest_whole_copies(pool: Pool, copies: [Placed]) -> Bool {
  are_real = every _, kept in pool.current { copies.has(kept) and not is_torn(kept) }
  are_real and every placed in copies {
    if is_newest_whole(placed, copies) { pool.has_adopted(placed) }
  }
}

// Whether these are just the copies that no unfinished update rules out.
pub spec fn are_those_that_count(counted: [Placed], found: [Placed]) -> Bool {
  (every placed in found {
    if counts(placed, found) { counted.has(placed.as_committed()) }
  })
    and every kept in counted {
      any placed in found { counts(placed, found) and kept == placed.as_committed() }
    }
}

// Whether this is the copy that lost by the check of a doubtful one: that one if it was torn, or
// else the one that it replaces. A discard is never doubted again, so it leaves none.
pub spec fn is_the_rival(rival: Placed?, copies: [Placed]) -> Bool {
  match copies.last() {
    some(newest) => if is_torn(newest) {
      rival == newest
    } else if newest.owner.is_discard() {
      rival is none
    } else {
      is_next_newest(rival, newest, copies)
    }
    none => rival is none
  }
}

pub data Findings {
  pool: Pool,
  // The copy that lost when a doubtful one's data was checked. Until it's erased, a later attach
  // that reads that data differently would keep it instead.
  rival: Placed?,
}

// Finds the use of every block.
pub fn scan(chip: Medium, wear_headers: [Wear?]) -> Findings {
  claim Medium.read_data.calls.size <= 1
  claim if succeeds { has_fair_counts(result.pool, wear_headers) }
  claim if succeeds {
    last find_copies returned found
      and last resolve_update returned counted
      and are_those_that_count(counted, found)
      and has_newest_whole_copies(result.pool, counted)
  }

  // It checks the data of just those copies that may be unfinished.
  claim if succeeds {
    last resolve_update returned counted
      and every placed in counted { is_checked(placed) == may_be_unfinished(placed, counted) }
  }

  claim if succeeds {
    last resolve_update returned counted and is_the_rival(result.rival, counted)
  }

  claim if succeeds and result.rival is some(rival) { result.pool.stale_blocks().has(rival.block) }

  // Every copy that isn't kept is due to be erased.
  claim if succeeds {
    last find_copies returned found
      and every placed in found { is_current_or_stale(placed.as_committed(), result.pool) }
  }

  claim if succeeds {
    every slot, _ in result.pool.current { slot is :logical(_) }
  }

  var pool = Pool.new(erase_counts(wear_headers))
  var copies = find_copies(chip, wear_headers, edit pool)

  // Callers answer this by formatting, so any header at all rules it out. So does a chip that's
  // down to one good block, where a single interrupted erase can take the last header.
  has_no_headers = copies.is_empty() and wear_headers.all(header => header is none)
  if has_no_headers and wear_headers.size - pool.bad_count > 1 { fail Error.not_formatted }

  spec unsorted = copies
  copies.sort_by(placed => placed.owner.sequence)
  spec in_sequence = copies
  prove every placed in in_sequence { unsorted.has(placed) }
  check_copies(copies, chip.layout)
  copies = resolve_update(copies, edit pool)
  spec counted = copies
  proof order_is_ignored(counted, in_sequence, unsorted)
  rival = drop_torn_copy(chip, edit copies, edit pool)
  prove every placed in counted {
    if is_newest_whole(placed, counted) { copies.has(placed) and not is_replaced(placed, copies) }
  }

  prove if rival is some(lost) {
    pool.stale_blocks().has(lost.block)
      or (copies.has(lost) and copies.last() is some(newest) and replaces(newest, lost))
  }

  add_copies(copies, edit pool)
  prove if rival is some(lost) { pool.stale_blocks().has(lost.block) }
  prove every placed in counted { is_current_or_stale(placed, pool) }
  restore_count(wear_headers, edit pool)
  pool.catch_up(chip.total)
  prove every placed in counted { is_current_or_stale(placed, pool) }
  prove every placed in counted {
    if is_newest_whole(placed, counted) { pool.has_adopted(placed) }
  }

  // The proof needs a long search without this.
  prove every placed in in_sequence {
    counts(placed, in_sequence) or pool.stale_blocks().has(placed.block)
  }

  prove every placed in in_sequence { is_current_or_stale(placed.as_committed(), pool) }

  Findings { pool, rival }
}

// Returns a pool in which every good block is stale, with those that hold records last. Otherwise a
// format that was cut could leave staged copies that would pass for committed ones.
pub fn scan_for_format(chip: Medium, wear_headers: [Wear?]) -> Pool {
  claim if succeeds {
    result.current.is_empty() and are_fair_counts(wear_headers, result.erase_counts)
  }

  var pool = Pool.new(erase_counts(wear_headers)), records = Set<Size>()
  for block in 0..wear_headers.size {
    invariant every later in block..wear_headers.size { pool.is_taken(later) }
    invariant every record in records { record < block and pool.is_taken(record) }

    if Flash.is_bad(block) { continue }
    has_record = chip.read_owner(block).owner() is some(owner) and owner.slot.is_record()
    if has_record { _ = records.add(block) } else { pool.add_stale(block) }
  }

  for block in records {
    invariant every record in records {
      if _rest.has(record) { pool.is_taken(record) }
    }

    pool.add_stale(block)
  }

  pool
}

// Returns the copies that are on the chip, and adds every other block to the pool.
fn find_copies(chip: Medium, wear_headers: [Wear?], edit pool: Pool) -> List<Placed> {
  proved require every block in 0..wear_headers.size { pool.is_taken(block) }
  claim if succeeds {
    every placed in result {
      if placed.is_mended {
        Medium.read_owner(block: placed.block) returned :mended(placed.owner)
      } else {
        Medium.read_owner(block: placed.block) returned :owned(placed.owner)
      }
    }
  }

  claim if succeeds {
    every block in 0..wear_headers.size { is_surveyed(block, result) }
  }

  claim if succeeds { are_unlisted(result, pool) }

  var copies = List<Placed>()
  for block, header in wear_headers {
    invariant every later in block..wear_headers.size { pool.is_taken(later) }
    invariant are_unlisted(copies, pool) and every placed in copies { placed.block < block }

    if header is none and Flash.is_bad(block) {
      pool.count_bad()
      continue
    }

    if header is some(found)
        and not [chip.layout.format(), chip.layout.old_format()].has(found.format) {
      fail Error.incompatible(block)
    }

    // With no wear header to lose, the block won't show whether its next erase was ignored.
    if header is none { pool.add_unchecked(block) }
    match chip.read_owner(block) {
      :owned(owner) => copies.push(Placed { block, owner })
      :mended(owner) => copies.push(Placed { block, owner, is_mended: true })
      :nothing if header is not none => pool.add_seemingly_free(block)
      :nothing | :debris => pool.add_stale(block)
    }
  }

  copies
}

// Checks the newest copy if it's doubtful, and returns the one that loses by that check.
fn drop_torn_copy(chip: Medium, edit copies: List<Placed>, edit pool: Pool) -> Placed? {
  proved require are_unlisted(copies, pool)
  proved require are_in_sequence(copies)
  claim are_in_sequence(copies)
  claim if succeeds {
    every placed in copies { (old copies).has(placed) and not is_torn(placed) }
  }

  claim if succeeds {
    every placed in old copies {
      if is_torn(placed) { pool.stale_blocks().has(placed.block) } else { copies.has(placed) }
    }
  }

  claim if succeeds {
    every placed in old copies { is_checked(placed) == may_be_unfinished(placed, old copies) }
  }

  claim if succeeds { is_the_rival(result, old copies) }
  claim if succeeds and result is some(lost) {
    pool.stale_blocks().has(lost.block)
      or (copies.has(lost) and copies.last() is some(newest) and replaces(newest, lost))
  }

  claim are_unlisted(copies, pool)
  claim every block in (old pool).stale_blocks() { pool.stale_blocks().has(block) }
  claim Medium.read_data.calls.size <= 1

  newest = try copies.last()
  if not is_doubtful(copies) { return none }
  if not can_take_over(chip, newest) {
    pool.add_stale(newest.block)
    return copies.pop()
  }

  // A discard has no data that could fail a later check.
  if newest.owner.is_discard() { return none }
  copies[..copies.size - 1].last_where(older => older.owner.slot == newest.owner.slot)
}

// Adds copies in the order in which they were written, so that each replaces the one before.
fn add_copies(copies: [Placed], edit pool: Pool) {
  proved require are_unlisted(copies, pool)
  proved require are_in_sequence(copies) and pool.current.is_empty()
  claim has_added(pool, copies)
  claim every placed in copies {
    if copies.last() is some(newest) and replaces(newest, placed) {
      pool.stale_blocks().has(placed.block)
    }
  }

  claim every block in (old pool).stale_blocks() { pool.stale_blocks().has(block) }

  for at, placed in copies {
    invariant every later in at..copies.size { pool.is_taken(copies[later].block) }
    invariant has_added(pool, copies[..at])
    invariant every block in (old pool).stale_blocks() { pool.stale_blocks().has(block) }

    pool.add_current(placed)
  }
}

// A cut takes at most one count, from a block that was being erased. If more leftovers have lost
// theirs, the totals can't say which had what, so the guesses stand.
fn restore_count(wear_headers: [Wear?], edit pool: Pool) {
  proved require are_fair_counts(wear_headers, pool.erase_counts)
  claim has_fair_counts(pool, wear_headers)

  lost = pool.stale.filter(block => wear_headers[block] is none)
  if lost.size != 1 { return }
  totals = wear_headers.filter_map(header => header?.chip_total)
  count = wear.work_out_lost(stored_counts(wear_headers), totals) else return
  pool.revise_count(lost[0], count)
}

// Whether the newest copy may have been cut short. No other can have been, since every stale block
// is erased before another copy is begun. And if the copy that it replaced is gone, it was
// finished.
fn is_doubtful(copies: [Placed]) -> Bool {
  proved require are_in_sequence(copies)
  claim result == (copies.last() is some(placed) and may_be_unfinished(placed, copies))

  newest = (copies.last() else return false).owner
  newest.is_first or copies[..copies.size - 1].any(older => older.owner.slot == newest.slot)
}

// Whether a doubtful copy can take the place of the one before it. Its data has to be whole, and
// one of its owner headers has to be sound without mending.
fn can_take_over(chip: Medium, placed: Placed) -> Bool {
  var data = List.filled(placed.owner.data_size, u8(0))
  if not chip.read_data(placed.block, placed.owner, edit data) { return false }

  // One more bad bit could lose a copy that needed mending. A discard is safe, since it's erased
  // straight after the old copy.
  not placed.is_mended or placed.owner.is_discard()
}

// Refuses headers that have sound checksums, but that this layer would never have written. The
// copies are in order of sequence.
fn check_copies(copies: [Placed], layout: Layout) {
  proved require every at in 1..copies.size {
    copies[at - 1].owner.sequence <= copies[at].owner.sequence
  }

  claim if succeeds { are_in_sequence(copies) }

  for at, placed in copies {
    owner = placed.owner
    is_repeat = at > 0 and copies[at - 1].owner.sequence == owner.sequence
    if is_repeat or not owner.fits(layout) { fail Error.incompatible(placed.block) }
  }
}
