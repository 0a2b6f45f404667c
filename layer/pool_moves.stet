// Chooses which undisturbed copy to move, where to and when. `Pool.next_move` makes the whole
// choice, and nothing here uses the chip.

part of pool

// How many blocks are tried in one draw of data to move. More tries level the wear no better.
const draw_tries = 8

pub type MoveTime = before_writing(Slot) | after_writing

// A copy of undisturbed data, and the free block that it should go to.
pub data Move {
  from: Placed,
  to: Size,
  // Whether it has lost the draw to go ahead of a write. It's proposed all the same, so that if its
  // copy is damaged, another gets a draw. The damaged one's growing gap would make a win rare.
  is_put_off: Bool = false,
}

// Whether a move takes a current copy to a free block that's more worn by over the threshold.
pub spec fn Pool.allows(self, move: Move, threshold: Size) -> Bool {
  @is_current(move.from)
    and @is_free(move.to)
    and @erase_counts[move.to] - @erase_counts[move.from.block] > threshold
}

pub fn Pool.next_move(self, time: MoveTime, threshold: Size) -> Move? {
  claim if result is some(move) { @allows(move, threshold) }

  match time {
    :before_writing(slot) => @move_before_writing(slot, threshold)
    :after_writing => @move_after_writing(threshold)
  }
}

// Proposes the usual move, onto the most worn block that's in use. Long-lived data goes to the most
// worn of all.
fn Pool.move_after_writing(self, threshold: Size) -> Move? {
  claim if result is some(move) { @allows(move, threshold) }

  (_, _, most_worn) = (try @free.last()).key
  working = try @most_worn_working(threshold)
  from = try @pick_undisturbed(@erase_counts[working] - threshold, threshold)
  lead = @erase_counts[most_worn] - @erase_counts[working]
  if lead <= 0 or not is_long_lived(@age(from), @erase_counts.size) {
    return Move { from, to: working }
  }

  if not is_turn_of_most_worn(@next_sequence, u64(lead), threshold) { return none }
  Move { from, to: most_worn }
}

// Proposes to rest the most worn free block before a write to this slot.
fn Pool.move_before_writing(self, slot: Slot, threshold: Size) -> Move? {
  claim if result is some(move) { @allows(move, threshold) }

  (_, _, to) = (try @free.last()).key
  from = try @pick_undisturbed(@erase_counts[to] - threshold, threshold)

  // Data that's younger than one write for every block may be the log's own, and about to go.
  if from.owner.slot == slot or @age(from) < @erase_counts.size { return none }
  excess = @erase_counts[to] - @erase_counts[from.block] - threshold
  is_turn = is_turn_to_move_first(@next_sequence, u64(@erase_counts[to]), excess)
  Move { from, to, is_put_off: not is_turn }
}

// Returns the most worn free block, leaving out those that are far ahead of the other free ones.
// They're resting already, and data that turned out to be short-lived would wear them further.
fn Pool.most_worn_working(self, threshold: Size) -> Size? {
  claim if result is some(block) { @is_free(block) }

  (least, _, _) = (try @free.first()).key
  var working = @free.iter().less_than((least + threshold + 2, false, 0)).descending()
  (try working.next()).key.2
}

// Picks an undisturbed copy whose block's count is below a limit: the less worn of two that are
// drawn at random. Under any fixed order, some length of log has its blocks picked just before
// they're replaced, and the worn block that they're moved to is erased over and over.
fn Pool.pick_undisturbed(self, below: Int, threshold: Size) -> Placed? {
  least_worn = (try @undisturbed.first()).value
  if @erase_counts[least_worn.block] >= below { return none }

  // The draws can keep passing a block over, so one that has fallen twice as far behind goes next.
  if below - @erase_counts[least_worn.block] > threshold + 1 { return least_worn }

  var seed = @next_sequence
  one = @draw_undisturbed(below, edit seed) else least_worn
  other = @draw_undisturbed(below, edit seed) else least_worn
  if @erase_counts[one.block] <= @erase_counts[other.block] { one } else { other }
}

// May return none if few blocks qualify.
fn Pool.draw_undisturbed(self, below: Int, edit seed: u64) -> Placed? {
  for _ in 0..draw_tries {
    block = Size(splitmix.next(edit seed) % u64(@erase_counts.size))
    placed = @undisturbed.get(@by_wear(block)) else continue
    if @erase_counts[placed.block] < below { return placed }
  }

  none
}

// Stops proposing to move the copy that's in a block.
pub fn Pool.pin(edit self, block: Size) { _ = @undisturbed.remove(@by_wear(block)) }

// Notes the copies that have now lasted long enough to count as undisturbed.
fn Pool.note_undisturbed(edit self) {
  while @recent.first() is some(oldest) {
    if not is_undisturbed(@age(oldest), @erase_counts.size) { return }
    if @current.get(oldest.owner.slot) == oldest {
      _ = @undisturbed.put(@by_wear(oldest.block), oldest)
    }

    _ = @recent.pop_front()
  }
}

// How many copies have been written since this one.
fn Pool.age(self, placed: Placed) -> u64 { @next_sequence - 1 - placed.owner.sequence }

// Data is undisturbed once it has outlasted one write for every eight blocks of the chip. Until
// then it's likely to be replaced anyway, and moving it would only add wear.
fn is_undisturbed(age: u64, block_count: Size) -> Bool {
  claim never panics

  age >= block_count.ceil_div(8)
}

// Data that has outlasted four writes for every block is expected to stay, as firmware does.
fn is_long_lived(age: u64, block_count: Size) -> Bool {
  claim never panics

  age >= 4 * block_count
}

// Whether this write may try to move data onto a block that's `lead` erases ahead of those in use.
// A move that's cut gets its target erased again, so the further ahead it is, the rarer the tries.
fn is_turn_of_most_worn(sequence: u64, lead: u64, threshold: Size) -> Bool {
  claim never panics

  sequence % max(lead / u64(threshold + 1), 1) == 0
}

// Whether a move may go ahead of the write that was asked for, and so perhaps use up its power. A
// try that's cut raises the target's count, and with it the `excess` of the gap over the threshold.
// So the next try is drawn afresh, and is less likely. A fixed turn could keep in step with the
// log.
fn is_turn_to_move_first(sequence: u64, target_count: u64, excess: Size) -> Bool {
  claim never panics

  var seed = (sequence <<% 32) ^ target_count
  splitmix.next(edit seed) % u64(2 + excess.isqrt()) == 0
}
