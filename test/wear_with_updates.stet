// Measures real erases while an update stays open, and while updates keep being made.
import ../flash { Flash, Geometry, NoResponse }
import ../leb { Device }
import ../simulated { Chip }
import ../tests/contents { texts }
import ../tests/loads { Load, check_wear, one_in }
import ../tests/traffic_light { boot, firmware, installed, roomy, save, stage_v2, version }

const rounds = 200_000

type Ending = commit | abandon | restart

fn end(edit device: Device, ending: Ending) {
  match ending {
    :commit => device.commit_update()
    :abandon => device.abandon_update()
    :restart => device = boot()
  }
}

fn check_firmware(device: Device, number: Int) {
  if texts(device, firmware) != version(number) { panic("the firmware isn't version {number}") }
}

fn stay_open(ending: Ending) {
  var chip = Chip.new(roomy)
  with Flash = edit chip {
    var device = installed()
    device.begin_update(firmware)
    stage_v2(edit device, 0, 40)
    for number in 0..rounds { save(edit device, number) }
    check_firmware(device, 1)
    end(edit device, ending)
    expected = if ending is :commit { 2 } else { 1 }
    check_firmware(device, expected)
    check_firmware(boot(), expected)
  }

  check_wear("left open, then {ending}", chip.erase_counts, percent_of_mean: 125)
  if chip.erase_counts.any(count => count < 1000) { panic("a block was left out") }
}

// The chip has just the room for these updates, and they're its only load.
fn keep_updating(staged: Size, ending: Ending) {
  var chip = Chip.new(Geometry { ..roomy, block_count: 62 + staged })
  with Flash = edit chip {
    var device = installed()
    for number in 0..20 { save(edit device, number) }
    for _ in 0..rounds / 4 {
      device.begin_update(firmware)
      for index in 0..staged { device.stage(index, "v1 part {index}") }
      end(edit device, ending)
    }

    check_firmware(boot(), 1)
  }

  check_wear("updates of {staged}, then {ending}", chip.erase_counts, percent_of_mean: 125)
}

// Each start begins an update that takes the last spare blocks, and ends in a save that's cut.
fn keep_cutting(staged: Size, period: Size) {
  var chip = Chip.new(Geometry { ..roomy, block_count: 62 + staged })
  var device = with Flash = edit chip { installed() }
  for number in 0..20 {
    with Flash = edit chip { save(edit device, number) }
  }

  load = Load { firmware_blocks: 40, log: :ring(20), threshold: 100, cuts: one_in(period) }
  device = with Flash = edit chip { boot() }
  for first in 0..rounds / 2 by period {
    with Flash = edit chip {
      device.begin_update(firmware)
      stage_v2(edit device, 0, staged)
    }

    load.keep_saving(edit chip, edit device, first, min(first + period, rounds / 2))
  }

  with Flash = edit chip { check_firmware(boot(), 1) }
  check_wear(
    "updates of {staged}, one save in {period} cut",
    chip.erase_counts,
    percent_of_mean: 200,
  )
}

// A program keeps finding no new firmware, and every seventh abandon is cut.
fn keep_abandoning() {
  var chip = Chip.new(roomy)
  var device = with Flash = edit chip { installed() }
  for number in 0..100 {
    with Flash = edit chip { save(edit device, number) }
  }

  for number in 0..60_000 {
    with Flash = edit chip { device.begin_update(firmware) }
    if number % 7 == 0 { chip.cut_power(0, :scattered(number)) }
    with Flash = edit chip { device.abandon_update() } catch NoResponse(_) {
      chip.restore_power()
      device = with Flash = edit chip { boot() }
    }
  }

  device = with Flash = edit chip { boot() }
  with Flash = edit chip { check_firmware(device, 1) }
  worst = chip.erase_counts.find_max_by(count => count) else panic("the chip has no blocks")
  recorded = device.erase_counts()[worst]
  check_wear(
    "abandons cut, the worst recorded as {recorded}",
    chip.erase_counts,
    percent_of_mean: 200,
  )
  if 2 * recorded < chip.erase_counts[worst] { panic("a worn block passes for a fresh one") }
}

fn main() {
  keep_abandoning()
  for ending in Ending.all { stay_open(ending) }
  for staged in [0, 1, 3] {
    for ending in Ending.all { keep_updating(staged, ending) }
    for period in [1, 2, 7] { keep_cutting(staged, period) }
  }
}
