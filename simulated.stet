// A flash chip in memory, whose power can be cut in the middle of any program or erase. It panics
// if its user breaks one of the rules of raw flash.

pub module

import random
import ./flash { Flash, Geometry, NoResponse, WornOut, erased }

// How much of an interrupted program or erase takes effect.
pub type Tear =
  | nothing
  | everything
  | only(Size, Size)  // Just the bytes in this range, counted from the start of the operation.
  | scattered(Int)    // About half of the bits, chosen by this seed.

type Power = on | failing(Size, Tear) | failing_at_erase(Size, Tear) | off
type Health = good | worn_out(Tear) | dead(Tear) | marked_bad
data WeakCells { block: Size, offset: Size, mask: u8 }

// Which programs and erases are dropped, counting from the first that the chip was sent.
data Protection { from: Size, to: Size? }

// It's shared so that the helpers in a test can cut its power.
pub shared type Chip {
  shape: Geometry,
  // How often each block has really been erased, including erases that were interrupted.
  pub readonly erase_counts: List<Size>,
  pub readonly bytes_read: Size = 0,
  blocks: List<List<u8>>,
  // For each block, the offset from which it may still be programmed.
  frontiers: List<Size>,
  health: List<Health>,
  weak_cells: List<WeakCells> = [],
  power: Power = :on,
  protection: Protection? = none,
  write_count: Size = 0,
  keeps_marks: Bool = true,
}

// Returns a blank chip, as it comes from the factory.
pub fn Chip.new(geometry: Geometry) -> Chip {
  Chip {
    shape: geometry,
    erase_counts: List.filled(geometry.block_count, 0),
    blocks: List.filled(geometry.block_count, List.filled(geometry.block_size, erased)),
    frontiers: List.filled(geometry.block_count, 0),
    health: List.filled(geometry.block_count, Health.good),
  }
}

// Lets `after` more programs, erases or marks finish, and cuts the power during the next. Every
// operation then fails until the power is restored.
pub fn Chip.cut_power(edit self, after: Size, tear: Tear) { @power = :failing(after, tear) }

// Cuts the power during the next erase of this block, however many operations come first.
pub fn Chip.cut_power_at_erase(edit self, block: Size, tear: Tear) {
  @power = :failing_at_erase(block, tear)
}

// Turns the power on, and calls off a cut that hasn't happened yet.
pub fn Chip.restore_power(edit self) { @power = :on }

// Makes every later program and erase of a block fail, after taking as much effect as `tear` says.
pub fn Chip.wear_out(edit self, block: Size, tear: Tear) {
  if @health[block] is not :marked_bad { @health[block] = :worn_out(tear) }
}

// The same as `wear_out`, but those programs and erases report success.
pub fn Chip.deaden(edit self, block: Size, tear: Tear = :nothing) {
  if @health[block] is not :marked_bad { @health[block] = :dead(tear) }
}

// Lets `after` more programs or erases through. Later ones report success and do nothing, until
// `lasting` of them have been dropped or the protection is lifted. Marks still take.
pub fn Chip.protect(edit self, after: Size = 0, lasting: Size? = none) {
  from = @write_count + after
  @protection = Protection { from, to: lasting.map(count => Size(from + count)) }
}

pub fn Chip.lift_protection(edit self) { @protection = none }

// Makes the chip act as a driver that has nowhere to keep marks. Call it before any is made.
pub fn Chip.keep_no_marks(edit self) { @keeps_marks = false }

// Damages a byte, by inverting the bits that are set in `mask`.
pub fn Chip.flip_bits(edit self, block: Size, offset: Size, mask: u8) {
  @blocks[block][offset] ^= mask
}

// Makes the bits of a byte that are set in `mask` stay 1, though its programs report success.
pub fn Chip.weaken_bits(edit self, block: Size, offset: Size, mask: u8) {
  @weak_cells.push(WeakCells { block, offset, mask })
}

// Makes the chip report just its first blocks, as a driver with the wrong settings might.
pub fn Chip.report_block_count(edit self, block_count: flash.Dimension) {
  require block_count <= @erase_counts.size

  @shape = Geometry { ..@shape, block_count }
}

pub Chip is Flash {
  fn geometry(self) -> Geometry { @shape }

  fn read(edit self, block: Size, offset: Size, edit into: [u8]) fails NoResponse {
    if @power is :off { fail NoResponse {} }
    if @health[block] is :marked_bad { panic("read a bad block") }
    into.copy_from(@blocks[block][offset..offset + into.size])
    @bytes_read += into.size
  }

  fn program(edit self, block: Size, offset: Size, data: [u8]) fails NoResponse | WornOut {
    tear = @draw_power() else @wear_fault(block)
    if not @admit_write(block) { return }

    // A user can't be blamed for what an erase has silently left behind.
    if not @can_program(block, offset, data.size) and not @fails_silently(block) {
      panic("broke a rule of raw flash")
    }

    if tear is some(how) { return @interrupt(block, offset, data, how) }
    @blocks[block][offset..offset + data.size].copy_from(data)
    @drop_weak_bits(block, offset, data.size)
    @frontiers[block] = offset + data.size
  }

  fn erase(edit self, block: Size) fails NoResponse | WornOut {
    if @power is :failing_at_erase(target, how) and target == block { @cut_power(0, how) }
    tear = @draw_power() else @wear_fault(block)
    if not @admit_write(block) { return }
    @erase_counts[block] += 1
    if tear is some(how) {
      return @interrupt(block, 0, List.filled(@shape.block_size, erased), how)
    }

    @blocks[block].fill(erased)
    @frontiers[block] = 0
  }

  fn is_bad(self, block: Size) -> Bool fails NoResponse {
    if @power is :off { fail NoResponse {} }
    @health[block] is :marked_bad
  }

  fn mark_bad(edit self, block: Size) fails NoResponse {
    tear = @draw_power()
    if @keeps_marks and tear != Tear.nothing { @health[block] = :marked_bad }
    if tear is not none { fail NoResponse {} }
  }
}

// If a block is worn out or dead, returns how its programs and erases tear.
fn Chip.wear_fault(self, block: Size) -> Tear? {
  match @health[block] {
    :good => none
    :worn_out(tear) | :dead(tear) => tear
    :marked_bad => panic("wrote to a bad block")
  }
}

fn Chip.fails_silently(self, block: Size) -> Bool {
  @health[block] is :dead(_) or (@health[block] is :worn_out(_) and not @keeps_marks)
}

// Counts a program or an erase, and returns whether it reaches the block.
fn Chip.admit_write(edit self, block: Size) -> Bool fails NoResponse {
  is_protected = @protection is some(span)
    and span.from <= @write_count
    and not (span.to is some(end) and end <= @write_count)

  @write_count += 1
  if not is_protected and @health[block] is not :dead(:nothing) { return true }
  if @power is :off { fail NoResponse {} }
  false
}

fn Chip.drop_weak_bits(edit self, block: Size, offset: Size, size: Size) {
  for weak in @weak_cells {
    if weak.block == block and offset <= weak.offset < offset + size {
      @blocks[block][weak.offset] |= weak.mask
    }
  }
}

// Raw flash takes only whole pages, each of them once, in ascending order.
fn Chip.can_program(self, block: Size, offset: Size, size: Size) -> Bool {
  offset % @shape.page_size == 0 and size % @shape.page_size == 0 and offset >= @frontiers[block]
}

// Begins an operation that changes the chip. If the power fails during it, returns how it tears.
fn Chip.draw_power(edit self) -> Tear? fails NoResponse {
  match @power {
    :on | :failing_at_erase(_, _) => none
    :off => fail NoResponse {}
    :failing(0, tear) => {
      @power = :off
      tear
    }
    :failing(left, tear) => {
      @power = :failing(left - 1, tear)
      none
    }
  }
}

// Takes some bits of a block to their values in `goal`, and fails unless it's to keep quiet.
fn Chip.interrupt(edit self, block: Size, offset: Size, goal: [u8], tear: Tear)
    fails NoResponse | WornOut {
  edit cells = @blocks[block]
  for at, mask in changed_bits(tear, goal.size) {
    cells[offset + at] = (goal[at] & mask) | (cells[offset + at] & ~mask)
  }

  @drop_weak_bits(block, offset, goal.size)

  // A page that's left blank can be programmed, since nothing could tell it from an erased one.
  used = (@blocks[block].find_last_where(byte => byte != erased) else -1) + 1
  @frontiers[block] = used.round_up(@shape.page_size)
  if @power is :off { fail NoResponse {} }
  if not @fails_silently(block) { fail WornOut {} }
}

// Returns a mask for each byte of an interrupted operation.
fn changed_bits(tear: Tear, size: Size) -> List<u8> {
  match tear {
    :nothing => List.filled(size, u8(0))
    :everything => List.filled(size, u8(0xff))
    :only(from, to) => List.filled_by(size, at => if from <= at < to { u8(0xff) } else { u8(0) })
    :scattered(seed) => {
      var rng = random.new(seed)
      rng.bytes(size)
    }
  }
}
