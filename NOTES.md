# Notes

## Open questions about the spec
None.

## Rules that must always hold
README.md gives the limits on these that the owner has accepted.

1. After a power cut, a block of any size is wholly old or wholly new, and stays so until I change it.
2. A block reads back as what I last put in it, whatever happens to other blocks and volumes. Once a change or a commit has succeeded, or any read but a preview has shown it, it's never undone, even by a block that won't erase under a driver with no marks. Later damage to its data is reported, for that block alone, and never reads as empty or as other bytes. After an ordinary attach, no single bad bit can make it read that way either, however a cut tore it.
3. Undisturbed data moves only when the gap in wear exceeds my threshold.
4. A log that never stops doesn't wear out a few blocks while firmware sits on fresh ones, if the power ever lasts for a move. That's so even beside damaged data, however often I attach. With no spare block and cuts in step with the log, no block gets more than twice the mean of the real erases over a long run.
5. A block whose wear count was lost is never treated as new.
6. Attaching reads only headers and doubtful copies. It writes only to finish what a cut or an unfinished update left behind, and never to a chip that a read-only attach would refuse.
7. A good copy is never given up for a bad one.
8. Whenever the power fails, an update has taken effect in all of its blocks or in none. Bytes from one that was abandoned or dropped never appear, even after a later one commits.
9. Neither a read-only attach nor anything done through it ever programs, erases or marks a block.
10. A read-only attach never gives bytes that an ordinary attach of the same chip wouldn't. On a chip with nothing left unfinished, all of its answers are the same.
11. Attached read-only, a cut while changing one volume never keeps me from reading another. Nor does an update that was left open, or cut at any point, keep me from reading its volume.
12. Write protection never costs me a good block or any data.

## Other rules
Changes:
- There are no appends. An event log pays one erase each time that it saves, and should save its events in batches.
- Replacing a block with no bytes discards it. Discarding costs two erases, or none if the block is empty already.
- A replacement or a commit that fails with `NoResponse`, `not_taking_writes` or `cannot_erase` may have taken effect. Attach again and read any of its blocks to find out.

Updates:
- Replacing or discarding a block of the volume that's being updated fails with `volume_being_updated`. Beginning a second update fails with `update_already_open`, and using one when none is open with `no_update`.
- A block that's staged with no bytes takes a spare block, even if it's empty already.
- An update finds no room even if it's wear that took the spare blocks. Room is judged before the write, so blocks that wear out during it can still take the count below 0.
- A staging that's refused, even with `out_of_good_blocks`, keeps what was staged for that block before.
- A staged block with damage in both owner headers counts as damaged at the commit, even if they could be mended.

Readers:
- A reader's wear counts leave out the erases that an ordinary attach would make, so each leftover's is one lower.
- A reader locates an `unsettled` block where an ordinary attach would.
- After a cut move, a reader reads both copies each time that it reads that block, to see that they don't differ.

Placing and moving data:
- Equally worn free blocks take turns at going first. A block that has had the last two erases is passed over for a new copy, if there's another free one after it.
- Data is undisturbed once it has outlasted one write for every eight blocks of the chip. A block's first write puts down an empty copy beforehand, so it counts as two toward the age of other data.
- A move's target is the most worn free block, leaving out those that are more than the threshold plus one ahead of the least worn free block.
- Among the blocks whose data may move, one is picked at random, with a leaning to the less worn. But the least worn goes next if it's behind by over twice the threshold plus one.
- Data that has outlasted four writes for every block goes to the most worn free block of all. A move that's cut only wears that block further, so if it's several thresholds ahead of the usual target, the move waits up to as many writes.
- A block whose data fails its checksum isn't moved, and another is picked in its place. It isn't tried again until the next attach, so the first changes after each attach may read every damaged block once.
- A move comes after the write. But with no spare block, the first change after an attach sometimes makes it first, onto the most worn free block, with data that has outlasted one write for every block. If the power lasts for only one of them, that save fails with `NoResponse` and the block keeps its old bytes. Tries that keep being cut get rarer, and held up fewer than one in 16 of 2,000 such saves.

Wear counts:
- A lost count is always put above the lowest that survives, so a cut that hits the least worn block rests it. In trials of 30,000 saves with cuts in step with the log, the least worn block ended up to 140 real erases behind, of about 3,000.
- A count that's worked out after a cut can be one short, if that block had also had the erase before.
- Even a blank chip's counts are treated as lost, since it may have been wiped. So they start at 2 after its first format.

Blocks that fail:
- A block that fails a program or an erase, or whose new copy or wear header doesn't read back as written, is marked bad, and the write goes to another. If the driver keeps no marks, it's erased, and left out until the next attach. When too few good blocks are left, changes fail with `out_of_good_blocks`, and the chip can still be attached and read.
- Retiring a dead block costs one erase of another. With no marks that's paid again after each attach, which can double the wear of a program that attaches for each save.
- A free block whose wear header is damaged looks as if its erase was cut, so attaching erases it.
- The first write to a free block after an attach reads it through, in case an interrupted erase left data in it.

Formats:
- A chip counts as unformatted only if it has no sound header of either kind, and has at least two good blocks.
- A chip that was formatted by a later version is refused, and not treated as empty.
- A chip from version 1 of the format is given its block count by its first change, and not by an attach. That change erases its first two free blocks, and moves no firmware for it. So until the wear is leveled, a driver that reports too few blocks to reach the count isn't refused with `incompatible`. It gets `chip_too_small`, unless bad blocks or smaller volumes make up the difference.
