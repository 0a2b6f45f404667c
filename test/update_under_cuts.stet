// Updates 40 blocks of firmware beside a log, with a cut at each operation in turn, and another at
// each operation of the attach that follows.
import ../flash { Flash, NoResponse }
import ../leb { Device }
import ../simulated { Chip, Tear }
import ../tests/contents { texts }
import ../tests/traffic_light {
  boot, events, firmware, installed, log_after, roomy, tears, version,
}

data Progress { saves_begun: Size = 0, saves_done: Size = 0, is_committing: Bool = false }

fn upgrade(edit device: Device, edit progress: Progress) {
  device.begin_update(firmware)
  for number in 0..40 {
    device.stage(39 - number, "v2 part {39 - number}")
    progress.saves_begun += 1
    device.replace(events, number % 20, "event {number}")
    progress.saves_done += 1
  }

  progress.is_committing = true
  device.commit_update()
}

fn check(progress: Progress) {
  device = boot()
  (image, log) = (texts(device, firmware), texts(device, events))
  is_new = progress.is_committing and image == version(2)
  if image != version(1) and not is_new { panic("the firmware is wrong: {image}") }
  if log != log_after(progress.saves_done) and log != log_after(progress.saves_begun) {
    panic("the log is wrong: {log}")
  }

  again = boot()
  if texts(again, firmware) != image or texts(again, events) != log { panic("the data changed") }
  if device.spare_blocks() != 67 or again.spare_blocks() != 67 { panic("room was lost") }
}

// Returns how many operations the attaches took, or none if the upgrade ended before its cut.
fn trial(after: Size, tear: Tear, attach_cut: Size?) -> Int? {
  var chip = Chip.new(roomy), progress = Progress {}
  var device = with Flash = edit chip { installed() }
  chip.cut_power(after, tear)
  with Flash = edit chip { upgrade(edit device, edit progress) } catch NoResponse(_) {
    erases = chip.erase_counts.sum()
    if attach_cut is some(operations) {
      chip.cut_power(operations, tear)
      _ = with Flash = edit chip { boot() } catch NoResponse(_) {}
    }

    chip.restore_power()
    with Flash = edit chip { check(progress) }
    return 2 * (chip.erase_counts.sum() - erases)
  }

  none
}

fn main() {
  for tear in tears {
    var after = 0
    while trial(after, tear, none) is some(operations) {
      for cut in 0..operations { _ = trial(after, tear, cut) }
      after += 1
    }

    Console.print("{tear}: cut at each of {after} operations")
  }
}
