# leb
Shares one raw flash chip among several volumes of logical erase blocks. A block is replaced atomically, alone or with others of its volume, and can be anywhere on the chip. Data that hardly changes, such as firmware, is moved onto the most worn blocks, so that a log that never stops wears the whole chip evenly.

Add it to a program with `stet add PATH/TO/THIS/FOLDER local/leb`. This one runs on the simulated chip that comes with the package:

```stet
import local/leb { Volume }
import local/leb/flash { Flash, Geometry }
import local/leb/simulated { Chip }

const firmware = Volume { id: 1, block_count: 40 }
const events = Volume { id: 2, block_count: 20 }

fn main() {
  var chip = Chip.new(Geometry { block_count: 128, block_size: 4096, page_size: 256 })
  with Flash = edit chip {
    var device = leb.attach([firmware, events], wear_threshold: 100) catch leb.Error.not_formatted {
      leb.format()
      leb.attach([firmware, events], wear_threshold: 100)
    }

    device.replace(firmware, 0, "version 1")
    device.replace(events, 0, "red, green, amber")
    Console.print(device.read(events, 0).utf8_lossy())
  }
}
```

`stet run demo/main.stet` runs a traffic light through power cuts, and charts its wear with and without leveling.

| Call | What it does |
|-|-|
| `leb.format()` | Erases the chip, and keeps its wear counts. If it's interrupted, call it again. |
| `leb.attach(volumes, wear_threshold)` | Finds the volumes' blocks, erases what a power cut or an unfinished update left behind, and returns a Device. Have only one at a time for a chip. |
| `leb.attach_read_only(volumes)` | Finds the same blocks without writing to the chip, and returns a Reader. |
| `device.recover()` | Isn't needed, since attaching does its work. It's kept for programs that call it. |
| `device.replace(volume, index, data)` | Replaces a block with up to `device.block_capacity()` bytes. |
| `device.read(volume, index)` | Returns a block's bytes, or fails if they're damaged. A block that was never written is empty. `read_into` reuses a list. |
| `device.discard(volume, index)` | Empties a block, just as atomically. |
| `device.begin_update(volume)` | Opens an update of one volume. Only one can be open at a time. |
| `device.stage(index, data)` | Sets what a block of that volume will hold. With no bytes, it will be empty. |
| `device.preview(index)` | Reads any block of that volume as it will be after the commit. `preview_into` reuses a list. |
| `device.commit_update()` | Makes every staged block current at once. |
| `device.abandon_update()` | Keeps the old data. It works even on a worn-out chip. |
| `device.erase_counts()`, `move_count`, `spare_blocks()`, `locate(volume, index)` | Show the chip's health, and where a block is. |

- **After a power cut** a change fails with `flash.NoResponse`, and the device refuses to read or write until you attach again. If attaching is cut too, just try it again. Other failures are a `leb.Error`.
- **The volumes** are declared at each attach, and known by their ids. Together they must leave one block to spare, and you should leave more for blocks that wear out. You can add or grow one at any attach. To shrink or drop one, discard its blocks first, since blocks that aren't declared are kept.
- **A chip whose geometry has changed** is refused with `incompatible`, even if only its block count has. A chip from version 1 of the format still works, with the limits that are given below and in NOTES.md.
- **For a real chip,** provide the `Flash` port in flash.stet, in place of the simulated chip. In tests, that one can cut the power partway through any write, flip or weaken bits, wear blocks out or deaden them, protect itself and keep no marks.

## Updating several blocks as one
```stet
device.begin_update(firmware)
for index in 0..40 {
  device.stage(index, "version 2, part {index}")
  device.replace(events, index % 20, "got part {index}")
}

if device.preview(0).starts_with("version 2") { device.commit_update() } else { device.abandon_update() }
```

- **Until the commit** the volume reads as before, and replacing or discarding its blocks fails with `volume_being_updated`. Beginning a second update fails with `update_already_open`, and using one when none is open with `no_update`.
- **It needs room:** one spare block, and one more for each block that's staged, until it ends. Without that, beginning or staging fails with `no_room_for_update`.
- **A commit reads all the staged blocks first.** If it fails with `damaged`, stage that block again. After that failure or `out_of_good_blocks`, the update is still open.
- **After a cut or a restart,** attaching drops an update whose commit hadn't begun. A commit that was cut leaves all the old blocks or all the new.
- **An older program** can attach the chip until an update is begun, if it has version 2 of the format. It refuses the chip with `incompatible` for as long as anything that an update wrote is on it. So don't use an update to install such a program.

## Attaching just to read
An ordinary attach may have to write, and on a write-protected chip it then fails. So a bootloader attaches read-only:

```stet
reader = leb.attach_read_only([firmware])
var image = List<u8>()
for index in 0..40 { image.extend(reader.read(firmware, index)) }
```

The main program then lifts the write protection, and attaches in the ordinary way:

```stet
var device = leb.attach([firmware, events], wear_threshold: 100)
device.replace(events, 0, "booted")
```

- **A reader offers** `read`, `read_into`, `locate`, `block_capacity`, `erase_counts` and `spare_blocks`, and no call that makes a change. Blocks that an ordinary attach would erase count as spare. It knows the chip as it was when it was attached, so don't use it once the chip has been written to.
- **A read gives what it would after an ordinary attach, or fails.** A cut while changing another volume never stops it, and nor does an update that was left open or cut.
- **A cut `replace` can leave its own block `unsettled`.** Reading that one block then fails until an ordinary attach has kept one of its copies and erased the other. So change what a bootloader needs with an update, even if it's a single block.

## Write protection and dead blocks
A *protected* chip reports success for programs and erases, and does none of them. A *dead* block does the same on its own.

- **A call that has to write to a protected chip fails with `not_taking_writes`,** and marks nothing. It leaves what a power cut could, and the device's later reads and changes fail in the same way. Lift the protection, and attach again.
- **The rule that tells them apart:** a block that ignores a write is retired only if the chip then takes an erase, and that block ignores a second try. The erase is tried on each free block, and on leftovers that can safely go first. If none takes it, the chip counts as protected. A block that's reported as worn out, or that takes a write wrongly, is retired at once.
- **So with no spare block, a dead one may be taken for protection,** even if the driver keeps marks. Changes are then refused, and so are ordinary attaches if it holds a leftover, until your driver marks it. The rule also takes protected blocks for dead ones if only part of the chip is protected, or if protection is lifted and put back within one call.
- **If a copy can be neither erased nor marked bad, the call fails with `cannot_erase`,** and leaves what a power cut could. That takes a driver with no marks. For as long as that block keeps its copy, a format fails in the same way, and so does any ordinary attach that has to erase it. Nothing can then be changed. A read-only attach works as it does after a cut.

## Limits
On data:
- **Losing both owner headers goes unreported.** Each copy's header is written twice over, and one bad bit in either can be mended. If both are torn or damaged beyond that, the logical block reads as empty, or as its old copy if that hasn't been erased yet, and attaching erases the data. If that happens to the block that an update takes for itself, staged blocks can take effect without a commit, or a cut commit can be undone or left partly done.
- **A rare tear leaves a reader one bit from the other answer.** The rule is that a cut commit or discard counts if either of its headers is within one bit of whole. So it's firm if either is whole, or both are three or more bits short. If the better one is just one or two bits short, one bad bit can change the answer, until an ordinary attach has succeeded.
- **A cut replacement may leave its own block `unsettled`,** as described above. It may also pass for a cut move, if the old and new data have the same size, CRC and number of zero bits, and one copy misreads. A reader then shows the other, which a later attach might not keep.
- **A cut and a misread can destroy a block.** If a cut has partly erased an old copy, and the very next attach misreads the new one, the new one is erased as torn. The block is `damaged` from then on.
- **After a cut format, the chip attaches as usual,** with some of its old data. Nothing tells a restarted program to format again.
- **Nothing stops a second device** on the same chip, and the two can silently destroy each other's data.
- **A full chip that loses one block too many can't be given room again,** since even a discard needs a free block.
- **A copy from version 1 keeps that version's checks** until it's replaced or moved. So a rare tear can pass on a block of over 4 KiB. And a damaged first copy that's the newest on the chip, such as the last block of an install, is taken for torn: a reader finds it `unsettled`, and an ordinary attach empties it.
- **One change under a wrong block count locks a version 1 chip to that count.** It's then refused at its true size.

On wear:
- **With a few spare blocks and a low threshold, cuts in step with the log can wear out a few blocks.** At a threshold of 0, with every second save cut, some took ten times the mean. At a threshold of 100, the wear caught up in the loads that were tried.
- **A lost count comes back at most one above the highest that survives.** So a block that was far ahead can pass for much fresher than it is, as after thousands of cuts in a row on a chip with no spare block.
- **With no marks, a weak cell in a free block can stop all wear leveling,** if the program attaches often. Every move is tried on that block, and fails.
- **With no marks, a weak cell in a wear header lets cuts wear out a good block.** With one save in ten cut, one took ten times the median.

## How it works
Each physical block starts with a wear header and an owner header (layer/headers.stet). They take 96 bytes, or two pages if those are larger. A replacement is written to the least worn free block and read back, and then the old copy is erased. Equally worn blocks take turns at going first. A block's first write puts down an empty copy beforehand, so that it too has an old one to erase. So only the newest copy on the chip can be unfinished, and only while its old one is still there. That's when attaching checks its data, and that one of its owner headers needs no mending.

An update begins by writing a record, which is an owner header with no data. Its staged copies are marked as such, and they and the record are moved like any other data. Committing writes a second record, erases the first and the old copies, and then erases the second. So attaching drops the staged copies if it finds only the first record, finishes the commit if it finds the second, and otherwise takes them as committed. It reads no data to decide.

An ordinary attach is a read-only one, followed by the erasing of leftovers. Until then, the copy that lost when a doubtful one was checked could still win a later check. So a reader refuses that block if the loser's header is for other bytes, or if its data is sound and differs. A move has the same bytes in both copies, and a discard has none to doubt.

With each replacement, beginning or staging, at most one block of undisturbed data is moved:
- Data is *undisturbed* once it has outlasted one write for every eight blocks of the chip.
- The target is the most worn free block, leaving out those that are more than the threshold plus one ahead of the least worn free block.
- Data moves only if the target has been erased over the threshold more times than its own block. Among the blocks that qualify, it's picked at random, with a leaning to the less worn. But the least worn goes next if it's behind by over twice the threshold plus one.
- Data that has outlasted four writes for every block goes to the most worn free block of all. A move that's cut only wears that block further, so if it's several thresholds ahead of the target above, the move waits up to as many writes.
- Data that's damaged stays where it is, and another block is picked in its place.
- The move comes after the write. But with no spare block, the first change after an attach sometimes makes it first, onto the most worn free block, since a replacement that was cut never got to its own. That data must have outlasted one write for every block.

A cut during an erase can lose that block's wear count. Each wear header also has the sum of all the counts when it was written, so attaching works the lost one out from the rest. Where it can't, as when several are lost, the block is taken to be more worn than every block that kept its count. Those sums only learn of a block's erases when another is erased. So a block that has had the last two erases is passed over for a new copy, if there's another free one after it.

## What's proved
Each proof is about one call, whatever the chip answers. The rules below share three gaps:
- No proof assumes that the chip keeps what it's given, so what carries over from one attach to the next is only tested.
- Most would still hold if the call were refused. That a sound chip attaches with the volumes that you declared, and that a device accepts a valid read or change, is only tested.
- The rules on reading are proved of `read_into` and `preview_into`. `read` and `preview`, which call those, are only tested, and so is `locate`.

A *leftover* is a physical block that's waiting to be erased, such as one with a replaced or torn copy. A change is *interrupted* if it fails with `NoResponse`, `not_taking_writes` or `cannot_erase`, and *refused* if it fails in any other way. What's *on record* for a block is the size and checksum that the device or reader has in memory.

Changing a block:
- A device never erases, programs or marks bad a block that holds a current copy, until a newer copy of the same logical block is whole. *Whole* means that the chip has reported success for its header and every byte of its data, and has then given them all back. This covers replacements, discards, beginning and staging, moves and the erasing of leftovers, however they end. Committing and abandoning have their own rules, below.
- No copy is begun until every leftover that the device knows of is gone. *Gone* means that the chip has reported its block as bad, or shown it to have no owner header.
- After a replacement, the block has the new data's size and checksum on record. If the call is refused, it has the old ones, and if it's interrupted, one or the other. No other block's size or checksum changes, even in a move.
- The bytes that `read_into` gives have the size and checksum that are on record for that block. It gives none if the block is empty, or if it fails.
- Each copy that's written matches its header's size, checksum and tally of zero bits, and its padding is all erased bytes. Only a current copy is moved.
- Once a replacement has been interrupted, later ones on that device fail, and neither program nor erase. Recovering doesn't lift that.

Updates, where a block's data means what's on record for it:
- Beginning, staging and abandoning change no block's current data. While an update is open, a second one and any replacement in its volume are refused, and write nothing. So is beginning with no spare block.
- Staging sets what that block is to get, and no other. If it's refused, that stays as it was. `preview_into` gives what the block is to get, or fails.
- After a commit that succeeds, each staged block has what was staged, and the rest keep their data. After one that's refused, they all have their old data, and the update is still open. After one that's interrupted, the device has to be attached again.
- A commit writes its record only once every staged copy's data has been read and found sound. It touches no data until that record is whole, and then only the copies that it replaces, and empty staged ones. If it fails with `damaged`, it has written nothing, and every lower staged block was sound.
- Abandoning touches no block that holds current data, and is refused only if no update is open or the device was interrupted. If it succeeds, every staged copy is gone.
- In a commit or an abandon, the update's last record isn't touched until the copies that were given up have gone. A device's only staged copies are those of its open update.
- An update's headers have a sequence number that's too high for version 2. No other header that's written now does.

Attaching:
- Each logical block gets its newest copy that's on a good block and still has an owner header that's sound or can be mended, leaving out one that was checked and found torn, and those that an unfinished update rules out. If the newest record is an open update's, those are all that it staged. If it's a commit's, they're all other copies of the staged blocks. Every copy that isn't kept is noted as a leftover.
- It erases, programs or marks bad only blocks that it has noted as leftovers, except that once an erase has failed, it may erase free ones too. It writes nothing to a chip that it refuses. If it succeeds, the leftovers are all gone. That a chip with no cut behind it has no leftovers is only tested.
- It reads the data of at most one copy. That's the newest copy that no update rules out. It's checked if, and only if, its block also has an older copy, or version 1 marked it as the block's first. Otherwise it only calls the two header readers, and reads back the headers of the blocks that it erases. That those read nothing more than the headers is only tested.
- Whole data under a sound owner header always passes that check. Torn data, with some of its bits left erased, never does. That's so for any size and any data, but not for a copy from version 1 of the format. Nor does a copy with data pass if its header had to be mended.
- Both headers decode to what was encoded, and no bytes can make their decoders panic.

Attaching read-only:
- Neither it nor a reader's reads ever program, erase or mark a block. A reader's other calls don't use the chip. The attach reads the data of at most one copy, and otherwise only calls the two header readers.
- An ordinary attach succeeds only if its read-only part does, is refused only for that part's reason, and can fail with `not_taking_writes` or `cannot_erase` only if there are leftovers. If it succeeds, it has every logical block in the same place, with the same size and checksum on record, and the same capacity. With no leftovers, the wear counts and spare blocks are the same too.
- The bytes that a reader's `read_into` gives have that size and checksum, and it gives none if it fails. If a cut left the block with two copies for attaching to choose between, the bytes also match the other copy's header, and its data unless that reads badly. A cut discard isn't compared in this way.
- If the chip responds, a declared block's read fails only with `damaged`, when its own copy has read badly, or with `unsettled`, when it's the one block with two such copies. No block is unsettled on a chip with no leftovers.

Wear:
- `attach` and `format` keep each count whose header decodes, unless it's too large to be real. A lost count is put above zero and above all that survive, unless it's worked out.
- Attaching may work out a leftover's lost count, if the totals in the other headers show that erases are missing. It's then above the lowest that survives, and above what any total shows to be missing. That it's near the real count is only tested.
- Each erase that succeeds writes down one more than the block had, and no count goes down while the chip is attached.
- Data is only moved to a block whose count is higher than its own block's by more than the threshold, and one replacement makes at most one move. Those are the recorded counts, which may be estimates. No proof says that data ever does move.

## What's only tested
- **That the next attach after a power cut gives the whole old block or the whole new one.** The order of the writes and the choice among copies are each proved above, but no proof joins them across a torn operation. The tests cut the power at every operation of a replacement, a discard and a move, tearing it in nine ways, and again during the attach. Random histories with cuts, worn-out blocks, weak cells and misread bits are compared with a plain list.
- **That the next attach gives all of an update or none, never undoes a commit, and never shows what was abandoned or dropped.** No proof joins the calls here either, or covers the order in which attaching and formatting erase. test/update_under_cuts.stet cuts a 40-block update at every operation in nine ways, and then the attach at every operation. Smaller updates are cut with moves, emptied blocks and worn-out ones, and the random histories include updates.
- **That a reader gives the bytes that a later ordinary attach does, and that only a cut replacement leaves a block unsettled.** test/boot_under_cuts.stet reads moving firmware after cutting every operation of 100 saves in nine ways. Commits and abandons are cut in the same way, and the random histories compare a reader with each attach after a cut, a restart or a misread. That what a reader has shown isn't changed by a later bad bit is tested too, within the limits above.
- That a valid beginning, staging or commit is accepted, that staging is refused with no spare block, and that `spare_blocks()` counts an update's room and gets it back.
- **That damage to a write that has succeeded, or been read, is still reported after the next attach,** even if it was the block's first.
- **That write protection costs no block and no data, and that a dead block undoes no change.** The tests begin and end protection at every write of each kind of change and of a format, and in the attach after a cut. They make each block in turn erase partly or not at all, with marks and without. Random histories mix those faults with cuts.
- **That one bad bit never empties or changes a block after an ordinary attach.** The tests leave each owner header whole, or one, two or many bits short, in each kind of change, and then try bad bits in every block. That a header with one bad bit is mended correctly is only tested too, for each of its bits.
- **That wear stays even.** Without cuts, each placement is compared with a plain search, and the gap is measured under logs of several lengths. test/wear_under_cuts.stet counts real erases over 200,000 saves, with up to one in seven cut, and allows the most worn block 1.25 times what it has with no cuts. Shorter runs draw other loads, with discards, frequent attaches and up to every save cut. With no spare block, test/wear_with_no_spare.stet and drawn patterns of cuts allow it twice the mean. test/wear_with_updates.stet allows 1.25 times the mean with an update left open, or with nothing but updates, and twice the mean if their abandons are cut. test/wear_with_damage.stet allows 1.25 times the mean beside damaged firmware, attaching for each save. No bound holds for every load: see the limits above, and NOTES.md.
- That a changed block count is refused, and that a chip which version 1 or 2 wrote attaches, and takes changes and updates. What version 2 would make of a chip is tested with a short stand-in for it.
- That the rules of raw flash are kept, which the simulated chip checks on every write, and that blocks which wear out are retired and counted in `spare_blocks()`.

## What's checked at run time
Indexes and arithmetic that the compiler can't prove safe keep a guard, which panics if it fails. Only headers.stet, tally.stet and wear.stet, in layer/, are proved never to panic.

A torn write is told from a whole one by a tally of its zero bits, and other damage by that and its CRC-32C.

test/large_chips.stet times chips of 128 and 256 MiB. With the simulated chip's own work included, replacing a 128 KiB block takes 30 to 45 µs, and attaching takes under 1 µs a block. Staging such a block and committing it each take about as long as replacing it.
