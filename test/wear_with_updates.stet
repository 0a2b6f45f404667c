// Measures real erases while an update stays open, and while updates keep being made.
import ../flash { Flash, Geometry, NoResponse }
import ../leb { Device, Volume }
import ../simulated { Chip }

const geometry = Geometry { block_count: 128, block_size: 4096, page_size: 256 }
const firmware = Volume { id: 1, block_count: 40 }
const events = Volume { id: 2, block_count: 20 }
const rounds = 200_000

type Ending = commit | abandon | restart

fn boot() -> Device { leb.attach([firmware, events], wear_threshold: 100) }

fn installed() -> Device {
  leb.format()
  var device = boot()
  for index in 0..40 { device.replace(firmware, index, "v1 part {index}") }
  device
}

fn save(edit device: Device, number: Int) { device.replace(events, number % 20, "event {number}") }

fn end(edit device: Device, ending: Ending) {
  match ending {
    :commit => device.commit_update()
    :abandon => device.abandon_update()
    :restart => device = boot()
  }
}

fn check_firmware(device: Device, version: Int) {
  for index in 0..40 {
    if device.read(firmware, index) != "v{version} part {index}".bytes {
      panic("firmware block {index} isn't version {version}")
    }
  }
}

fn check_wear(label: Str, counts: [Size], max_percent: Int) {
  (worst, mean) = (counts.max() else 0, counts.sum() / counts.size)
  Console.print("{label}: least {counts.min() else 0}, mean {mean}, worst {worst}")
  if 100 * worst > max_percent * mean { panic("a block is wearing out") }
}

fn stay_open(ending: Ending) {
  var chip = Chip.new(geometry)
  with Flash = edit chip {
    var device = installed()
    device.begin_update(firmware)
    for index in 0..40 { device.stage(index, "v2 part {index}") }
    for number in 0..rounds { save(edit device, number) }
    check_firmware(device, 1)
    end(edit device, ending)
    version = if ending is :commit { 2 } else { 1 }
    check_firmware(device, version)
    check_firmware(boot(), version)
  }

  check_wear("left open, then {ending}", chip.erase_counts, max_percent: 125)
  if chip.erase_counts.any(count => count < 1000) { panic("a block was left out") }
}

// The chip has just the room for these updates, and they're its only load.
fn keep_updating(staged: Size, ending: Ending) {
  var chip = Chip.new(Geometry { ..geometry, block_count: 62 + staged })
  with Flash = edit chip {
    var device = installed()
    for number in 0..20 { save(edit device, number) }
    for _ in 0..rounds / 4 {
      device.begin_update(firmware)
      for index in 0..staged { device.stage(index, "v1 part {index}") }
      end(edit device, ending)
    }

    check_firmware(boot(), 1)
  }

  check_wear("updates of {staged}, then {ending}", chip.erase_counts, max_percent: 125)
}

// Each start begins an update that takes the last spare blocks, and ends in a save that's cut.
fn keep_cutting(staged: Size, period: Size) {
  var chip = Chip.new(Geometry { ..geometry, block_count: 62 + staged })
  var device = with Flash = edit chip { installed() }
  for number in 0..20 {
    with Flash = edit chip { save(edit device, number) }
  }

  for number in 0..rounds / 2 {
    if number % period == 0 {
      with Flash = edit chip {
        device = boot()
        device.begin_update(firmware)
        for index in 0..staged { device.stage(index, "v2 part {index}") }
      }
    }

    if (number + 1) % period == 0 and device.locate(events, number % 20) is some(block) {
      chip.cut_power_at_erase(block, :scattered(number))
    }

    with Flash = edit chip { save(edit device, number) } catch NoResponse(_) {
      chip.restore_power()
    }
  }

  with Flash = edit chip { check_firmware(boot(), 1) }
  check_wear("updates of {staged}, one save in {period} cut", chip.erase_counts, max_percent: 200)
}

// A program keeps finding no new firmware, and every seventh abandon is cut.
fn keep_abandoning() {
  var chip = Chip.new(geometry)
  var device = with Flash = edit chip { installed() }
  for number in 0..100 {
    with Flash = edit chip { save(edit device, number) }
  }

  for number in 0..60_000 {
    with Flash = edit chip { device.begin_update(firmware) }
    if number % 7 == 0 { chip.cut_power(0, :scattered(number)) }
    with Flash = edit chip { device.abandon_update() } catch NoResponse(_) {
      chip.restore_power()
      device = with Flash = edit chip { boot() }
    }
  }

  device = with Flash = edit chip { boot() }
  with Flash = edit chip { check_firmware(device, 1) }
  worst = chip.erase_counts.find_max_by(count => count) else panic("the chip has no blocks")
  recorded = device.erase_counts()[worst]
  check_wear("abandons cut, the worst recorded as {recorded}", chip.erase_counts, max_percent: 200)
  if 2 * recorded < chip.erase_counts[worst] { panic("a worn block passes for a fresh one") }
}

fn main() {
  keep_abandoning()
  for ending in Ending.all { stay_open(ending) }
  for staged in [0, 1, 3] {
    for ending in Ending.all { keep_updating(staged, ending) }
    for period in [1, 2, 7] { keep_cutting(staged, period) }
  }
}
