# leb
This package lets firmware that hardly changes and a log that never stops share one raw flash chip.

Flash is wiped in large *physical blocks*, each of which lasts for only so many erases, and the power can fail in the middle of any write. The package gives each use of the chip a *volume* of numbered *logical blocks*, and keeps a *copy* of each one's data in whichever physical block it likes. If the power is *cut* while you replace a block, you get either all of its old bytes or all of its new ones. Data that lies undisturbed is moved onto the most worn blocks, so that the log wears the whole chip evenly.

## Getting started
Create a program, and add this package to it:

```sh
stet new light tool empty
cd light
stet add PATH/TO/THIS/FOLDER local/leb
```

Put this in src/main.stet. It uses the simulated chip that comes with the package.

```stet
import local/leb { Volume }
import local/leb/flash { Flash, Geometry }
import local/leb/simulated { Chip }

const firmware = Volume { id: 1, block_count: 40 }
const events = Volume { id: 2, block_count: 20 }

fn main() {
  var chip = Chip.new(Geometry { block_count: 128, block_size: 4096, page_size: 256 })
  with Flash = edit chip {
    // Attaching finds what's on the chip. A new chip has to be formatted first.
    var device = leb.attach([firmware, events], wear_threshold: 100) catch leb.Error.not_formatted {
      leb.format()
      leb.attach([firmware, events], wear_threshold: 100)
    }

    // A replacement changes one block.
    device.replace(events, 0, "red, green, amber")
    Console.print(device.read(events, 0).utf8_lossy())

    // An update stages several blocks, and then commits them all at once.
    device.begin_update(firmware)
    for index in 0..40 { device.stage(index, "firmware part {index}") }
    device.commit_update()

    // A bootloader attaches read-only, which never writes to the chip.
    reader = leb.attach_read_only([firmware])
    Console.print(reader.read(firmware, 39).utf8_lossy())
  }
}
```

`stet run` then prints:

```text
red, green, amber
firmware part 39
```

For a real chip, write a driver that provides the `Flash` port in flash.stet. To see the wear being leveled, run `stet run demo/main.stet` in this folder.

## Using it
| Call | What it does |
|-|-|
| `leb.format()` | Erases the chip, but keeps each block's *wear count*, which is how often it has been erased. |
| `leb.attach(volumes, wear_threshold)` | Returns a Device, after erasing any *leftovers* of a cut or an unfinished update. |
| `leb.attach_read_only(volumes)` | Returns a Reader, and writes nothing. |
| `device.replace(volume, index, data)` | Replaces a block with up to `device.block_capacity()` bytes. |
| `device.discard(volume, index)` | Empties a block, just as safely. |
| `device.read(volume, index)` | Returns a block's bytes, or fails with `damaged`. A block that was never written is empty. `read_into` reuses a list. |
| `device.begin_update(volume)` | Opens an update. Only one can be open at a time. |
| `device.stage(index, data)` | Sets what a block will hold after the commit. With no bytes, it will be empty. |
| `device.preview(index)` | Reads a block as it will be after the commit. `preview_into` reuses a list. |
| `device.commit_update()` | Gives every staged block its new data at once. |
| `device.abandon_update()` | Keeps the old data. It works even on a worn-out chip. |
| `device.erase_counts()`, `move_count`, `spare_blocks()`, `locate(volume, index)` | Show the chip's health, and where a block is. |
| `device.recover()` | Isn't needed any more, since attaching does its work. |

### Volumes and wear
You declare the volumes at each attach, and the chip knows them by their ids. They must leave one block free for a replacement to go in. Any good blocks beyond that are *spare*, and you should leave some for updates and for blocks that wear out. You can add or grow a volume at any attach. To shrink or drop one, discard its blocks first, since blocks that aren't declared are kept. A chip whose geometry has changed, even just its block count, is refused with `incompatible`.

Each replacement, beginning or staging may move one block of undisturbed data. It does so only if a free block has had over `wear_threshold` more erases than the data's own. A lower threshold gives more even wear, but spends more erases on moves.

### When a call fails
A change is *interrupted* if the power fails (`flash.NoResponse`), the chip is write-protected (`not_taking_writes`) or a leftover can't be removed (`cannot_erase`). The device then refuses to read or write until you attach again. If an attach or a format is interrupted, call it again. A change that fails with any other `leb.Error` is *refused*, and your data is as it was. layer/errors.stet lists the errors.

A *protected* chip reports success for writes and does none of them, and a *dead* block does the same on its own. So a block that ignores a write is *marked* bad through the driver only if another block then takes an erase, and the first ignores a second try. If no free block or leftover that can safely go takes that erase, the call fails with `not_taking_writes`, and so do the device's later reads and changes. Lift the protection, and attach again.

A driver with nowhere to keep marks can be left with a copy that won't erase. The call then fails with `cannot_erase`, and so does a format, or any attach that has to erase that copy. Nothing can be changed for as long as it stays, but a read-only attach still works.

### Updates
Until the commit, the volume reads as before, and its blocks can't be replaced or discarded. Other volumes carry on as usual. An update needs one spare block, and one more for each block that's staged, or it fails with `no_room_for_update`.

A commit first reads all the staged blocks. If it fails with `damaged`, stage that block again. After that failure or `out_of_good_blocks`, the update is still open. A commit that's cut leaves all the old blocks or all the new, and attaching drops an update whose commit hadn't begun.

### Attaching read-only
A reader works on a protected chip. It offers `read`, `read_into`, `locate`, `block_capacity`, `erase_counts` and `spare_blocks`, and counts leftovers as spare. Don't use one once the chip has been written to.

A read gives what it would after an ordinary attach, or fails. Neither a cut in another volume nor an unfinished update can stop it. But a cut `replace` can leave its own block with two copies, and reading that block fails with `unsettled` until an ordinary attach has chosen one. So change what a bootloader needs with an update, even if it's a single block.

## How it works
Each physical block starts with a *wear header*, which has its count, and two identical *owner headers*, which say whose copy it holds. They take 96 bytes, or two pages if those are larger. A write that's *torn*, or left partly done by a cut, is found by a tally of its zero bits, and other damage by that and a CRC-32C.

A replacement is written to the least worn free block and read back, and only then is the old copy erased. So only the newest copy on the chip can be torn, and attaching reads no other data. An update writes a *record* into a block of its own when it begins, and another to commit, and those tell an attach whether to drop it or finish it.

A cut during an erase can lose that block's count. Each wear header also has the sum of all the counts, so attaching works the lost one out. Where it can't, the block is taken to be the most worn.

The format on the chip is at version 3, which added updates. Version 2 added the block count and the full tally. Chips from both earlier versions still work. NOTES.md has the finer rules, and AGENTS.md has a map of the code.

## Limits
On data:
- **Losing both owner headers goes unreported.** One bad bit in either can be mended. If both are torn or damaged beyond that, the logical block reads as empty, or as its old copy if that hasn't been erased yet, and attaching erases the data. If that happens to an update's record, staged blocks can take effect without a commit, or a cut commit can be undone or left partly done.
- **A rare tear leaves a reader one bit from the other answer.** A cut commit or discard counts if either of its headers is within one bit of whole. If the better one is just one or two bits short, one bad bit can change the answer, until an ordinary attach has succeeded.
- **A cut replacement may leave its own block `unsettled`.** It may also pass for a cut move, if the old and new data have the same size, CRC and tally, and one copy misreads. A reader then shows the other, which a later attach might not keep.
- **A cut and a misread can destroy a block.** If a cut has partly erased an old copy, and the very next attach misreads the new one, the new one is erased as torn. The block is `damaged` from then on.
- **After a cut format, the chip attaches as usual,** with some of its old data. Nothing tells a restarted program to format again.
- **Nothing stops a second device** on the same chip, and the two can silently destroy each other's data.
- **A full chip that loses one block too many can't be given room again,** since even a discard needs a free block.
- **With no spare block, a dead one may be taken for protection,** even if the driver keeps marks. Changes then fail, and so do ordinary attaches if it holds a leftover, until your driver marks it.
- **Protected blocks are taken for dead ones** if only part of the chip is protected, or if protection is lifted and put back within one call.

On wear:
- **With a few spare blocks and a low threshold, cuts in step with the log can wear out a few blocks.** At a threshold of 0, with every second save cut, some took ten times the mean. At a threshold of 10, one took 42,621 erases against a mean of 2,329, or 18 times. That was over 200,000 saves on 128 blocks, with 122 of firmware and a full log of 3, cutting three saves in four after 4, 4 and 2 operations. Starting from an empty log, it was 21 times. At a threshold of 100, the wear caught up in the loads that were tried.
- **There's no general bound on the gap in wear.** Under most loads it stays within a few erases of the threshold, but it can keep growing if the chip has one or two free blocks and next to no long-lived data.
- **An erase that's cut and leaves the wear header sound isn't counted.** With one save in seven cut like that, the most worn block had up to twice the mean.
- **A lost count comes back at most one above the highest that survives.** So a block that was far ahead can pass for much fresher than it is, as after thousands of cuts in a row on a chip with no spare block.
- **With no marks, one bit that won't program can upset the wear.** In a free block, it can stop all leveling if the program attaches often, since every move is tried on that block. In a wear header, it lets cuts wear out a good block: with one save in ten cut, one took ten times the median.

On older versions:
- **Don't use an update to install an older program.** One from version 2 refuses the chip with `incompatible` once an update is begun, and until all that the update wrote has been erased, replaced or moved. One from version 1 refuses any chip that this version has formatted or changed.
- **A copy from version 1 keeps that version's checks** until it's replaced or moved. So a rare tear can pass on a block of over 4 KiB. And a block's first copy is taken for torn if it's damaged and is the newest on the chip, as the last block of an install is. A reader finds it `unsettled`, and an ordinary attach empties it.
- **One change under a wrong block count locks a version 1 chip to that count.** It's then refused at its true size.

## What's proved
`stet prove --thorough` proves these rules of any single call, whatever the chip answers. In them, a block's data means the size and checksum that the device or reader has in memory.

- **A replacement changes just its own block.** The block gets the new data, keeps the old if the call is refused, and has one or the other if it's interrupted. The old copy isn't touched until the new one has been written in full and read back, and the same goes for a move.
- **A read gives bytes that match the block's size and checksum,** or gives none and fails. That's proved of `read_into` and `preview_into`.
- **An interrupted device writes nothing more,** and a refusal never makes a device unusable.
- **An update changes no block before its commit.** A commit that succeeds gives every staged block its data, and one that's refused changes none. It gives up no old copy until every staged one has been found sound and its record has been written. Abandoning touches no current data.
- **Attaching gives each block its newest copy,** among those on good blocks with a readable owner header. It leaves out those that an unfinished update rules out, and a newest one that fails its check, which is the only data that it reads. Torn data never passes that check, unless version 1 wrote it.
- **Attaching writes only to get rid of leftovers,** and never to a chip that it refuses. Once an erase has failed, it may try free blocks too.
- **A reader never writes.** An ordinary attach starts from a reader, and keeps every block where that has it. If the chip responds, a reader refuses a declared block only if its copy reads badly, or it's the one block that a cut left with two.
- **A lost wear count never comes back as new.** It's put above the lowest that survives, and above all of them unless it can be worked out. Each erase adds one to a count, and none goes down while the chip is attached.
- **Data moves only if the gap in the counts exceeds the threshold,** and at most once in a replacement. The counts may be estimates.
- **Headers decode to what was encoded,** and no bytes can make their decoders panic. In most other code, an index or a sum that isn't proved safe is checked as it runs, and panics if it fails.

## What's only tested
`stet test --thorough --scripts` tests the rest on the simulated chip, which can cut the power partway through any write, flip or weaken bits, wear blocks out or deaden them, protect itself and keep no marks.

- **Everything that carries over from one attach to the next is only tested,** since no proof assumes that the chip keeps what it's given. That includes the main promises: that a cut leaves a block or an update wholly old or wholly new, that a change is never undone, that damage is still reported, and that a reader agrees with a later attach. The tests cut each kind of change at every operation, tearing it in nine ways, and then cut the attach. They also compare random histories with a plain list.
- **Surviving protection, dead blocks and single bad bits is only tested.** The tests put each in the way of every kind of change, and check that headers are mended and worn-out blocks are retired.
- **That wear stays even is only tested.** No proof says that data ever moves, or that a worked-out count is near the real one. Over runs of up to 200,000 saves, the most worn block may have 1.25 times the mean, or under cuts 1.25 times what it has without them. With no spare block, or with abandons that are cut, it may have twice the mean.
- **That a valid call is accepted is only tested.** Most of the proved rules would still hold if the call were refused.
- **Some smaller jobs are only tested.** They include `read`, `preview`, `locate`, counting spare blocks and an update's room, reading no more than the headers at an attach, finding no leftovers on a chip that wasn't cut, refusing a changed geometry, and keeping the rules of raw flash. Chips from versions 1 and 2 are tested from saved images, and a short stand-in plays a version 2 program.

test/large_chips.stet times chips of 128 and 256 MiB. With the simulated chip's own work included, replacing a 128 KiB block takes 30 to 45 µs, and attaching takes under 1 µs a block.
