// Long histories in which protection, dead blocks, cuts and bad bits all come together.

import random
import ../flash { Flash }
import ../leb { Device }
import ../simulated { Chip }
import ./changes { Blocks, ample, blocks, shown_blocks }
import ./contents { sample }
import ./fixtures { all_blocks, data_offset, firmware, formatted, look, reattach, tears }

with Flash = Chip.new(ample)

fn drawn_bytes(edit rng: random.Rng) -> List<u8> {
  match rng.below(4) {
    0 => []
    1 => List.filled(rng.below(65), flash.erased)
    else => sample(rng.below(100), rng.below(65))
  }
}

// Draws a change, and makes it in `wanted` and then on the chip.
fn make_change(edit device: Device, edit wanted: Blocks, edit rng: random.Rng) {
  at = rng.below(all_blocks.size + 2)
  if at < all_blocks.size {
    wanted[at] = drawn_bytes(edit rng)
    (volume, index) = all_blocks[at]
    return device.replace(volume, index, wanted[at])
  }

  is_commit = at == all_blocks.size
  staged = List.filled_by(rng.below(3), _ => drawn_bytes(edit rng))
  if is_commit { wanted = staged + wanted[staged.size..] }
  device.begin_update(firmware)
  for index, data in staged { device.stage(index, data) }
  if is_commit { device.commit_update() } else { device.abandon_update() }
}

// Returns none if a dead block gets the attach refused.
fn restart(threshold: Size, dead: [Size]) -> Device? {
  _ = reattach(threshold) catch _ {}
  Flash.restore_power()
  Flash.lift_protection()
  reattach(threshold) catch leb.Error(error) {
    expect (error is :cannot_erase(block) and dead.has(block))
      or (error is :not_taking_writes and not dead.is_empty())

    return none
  }
}

fn is_shown(expected: Blocks) -> Bool {
  for at, data in shown_blocks(look()) {
    if data is not none and data != expected[at] { return false }
  }

  true
}

test "every change is made wholly or not at all, and only dead blocks are marked" (seed: Int) {
  set_time_limit(120s)
  var rng = random.new(seed), dead = List<Size>()
  (block_count, threshold) = (8 + rng.below(9), rng.below(4))
  Flash.report_block_count(block_count)
  if rng.chance(0.5) { Flash.keep_no_marks() }
  var device = formatted(threshold), kept = blocks(device)
  for _ in 0..150 {
    (block, tear) = (rng.below(block_count), tears[rng.below(tears.size)])
    if rng.chance(0.01) {
      Flash.deaden(block, tear)
      dead.push(block)
    }

    if rng.chance(0.2) { Flash.cut_power(rng.below(10), tear) }

    // Protection that comes and goes twice in one call would pass for a dead block.
    Flash.lift_protection()
    if rng.chance(0.2) { Flash.protect(rng.below(10), lasting: 1 + rng.below(20)) }

    var wanted = copy kept
    make_change(edit device, edit wanted, edit rng) catch _ {
      Flash.cut_power(rng.below(10), tears[rng.below(tears.size)])
      expect is_shown(kept) or is_shown(wanted)
      device = restart(threshold, dead) else {
        expect is_shown(kept) or is_shown(wanted)
        break
      }

      if blocks(device) != wanted { wanted = kept }
    }

    kept = wanted
    (offset, mask) = (rng.below(data_offset), u8(1) << rng.below(8))
    Flash.flip_bits(block, offset, mask)
    expect blocks(device) == kept and is_shown(kept)
    Flash.flip_bits(block, offset, mask)
  }

  expect Flash.mark_bad.calls.all(call => dead.has(call.args.block))
}
