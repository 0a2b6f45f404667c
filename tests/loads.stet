// Runs a log beside some firmware while the power keeps failing, and measures the wear. The tests
// and the scripts in test/ share it.

import random
import ../flash { Flash, NoResponse }
import ../leb { Device, Volume }
import ../simulated { Chip, Tear }
import ./contents { fill, is_filled }

// A ring overwrites its oldest block. A queue discards each one as soon as it has been sent.
pub type Log = ring(u32) | queue

// A ring programs its copy in operations 0 and 1, and erases the old one in 2 and 3, and a move
// takes 4 to 7. A queue's first write takes 0 to 4, and its discard 5 to 9.
pub type CutPoint = erase_of_old_copy | drawn_from(List<Size>)

pub data Load {
  firmware_blocks: u32,
  log: Log,
  threshold: Size,
  // Which saves are cut. It repeats for as long as the log runs.
  cuts: List<Bool> = [false],
  cut_point: CutPoint = :erase_of_old_copy,
  // How often the program restarts, apart from after each cut.
  saves_per_attach: Size? = none,
}

// Returns the pattern that cuts the last of every `period` saves.
pub fn one_in(period: Size) -> List<Bool> { List.filled_by(period, at => at == period - 1) }

pub fn Load.firmware(self) -> Volume { Volume { id: 1, block_count: @firmware_blocks } }

pub fn Load.events(self) -> Volume {
  Volume { id: 2, block_count: if @log is :ring(size) { size } else { 1 } }
}

pub fn Load.boot(self) -> Device { leb.attach([@firmware(), @events()], @threshold) }

// Writes the firmware to a formatted chip.
pub fn Load.install(self) -> Device {
  var device = @boot()
  fill(edit device, @firmware())
  device
}

// Takes a chip through its whole life, from the format on.
pub fn Load.run(self, edit chip: Chip, saves: Size) {
  var device = with Flash = edit chip {
    leb.format()
    @install()
  }

  @keep_saving(edit chip, edit device, 0, saves)
  with Flash = edit chip {
    if not is_filled(device, @firmware()) { panic("the firmware didn't read back") }
  }
}

// Makes the saves with these numbers, and attaches again after each cut.
pub fn Load.keep_saving(self, edit chip: Chip, edit device: Device, from: Size, to: Size) {
  var rng = random.new(1)
  for number in from..to {
    if @saves_per_attach is some(period) and number % period == 0 {
      device = with Flash = edit chip { @boot() }
    }

    (index, text) = (number % Int(@events().block_count), "event {number}")
    if @cuts[number % @cuts.size] {
      @cut_point.arm(edit chip, device.locate(@events(), index), :scattered(number), edit rng)
    }

    with Flash = edit chip { @save(edit device, index, text) } catch NoResponse(_) {
      chip.restore_power()
      device = with Flash = edit chip { @boot() }
    }

    // The cut is called off if the save didn't get that far.
    chip.restore_power()

    // By the time that the old copy is erased, the new one has to count.
    if @log is :ring(_) and @cut_point is :erase_of_old_copy {
      found = with Flash = edit chip { device.read(@events(), index) }
      if found != text.bytes { panic("save {number} was lost") }
    }
  }
}

fn Load.save(self, edit device: Device, index: Int, text: Str) {
  device.replace(@events(), index, text)
  if @log is :queue { device.discard(@events(), index) }
}

fn CutPoint.arm(self, edit chip: Chip, old_copy: Size?, tear: Tear, edit rng: random.Rng) {
  match self {
    :erase_of_old_copy => if old_copy is some(block) { chip.cut_power_at_erase(block, tear) }
    :drawn_from(operations) => chip.cut_power(operations[rng.below(operations.size)], tear)
  }
}

// The erases of the least worn block, the average one and the most worn.
pub data Wear { least: Size, mean: Size, worst: Size }

pub fn wear_of(erase_counts: [Size]) -> Wear {
  counts = erase_counts.sorted()
  Wear { least: counts[0], mean: counts.sum() / counts.size, worst: counts[counts.size - 1] }
}

pub fn Wear.gap(self) -> Int { @worst - @least }

pub fn Wear.is_within(self, percent_of_mean: Int) -> Bool {
  100 * @worst <= percent_of_mean * @mean
}

// Prints the wear for a script, and panics if the most worn block has had too much of it.
pub fn check_wear(label: Str, erase_counts: [Size], percent_of_mean: Int) {
  wear = wear_of(erase_counts)
  Console.print("{label}: least {wear.least}, mean {wear.mean}, worst {wear.worst}")
  if not wear.is_within(percent_of_mean) { panic("a block is wearing out") }
}
