# Notes

## Open questions about the spec
None.

## Rules that must always hold
README.md gives the limits on these that the owner has accepted.

1. After a power cut, a block of any size is wholly old or wholly new, and stays so until I change it.
2. A block reads back as what I last put in it, whatever happens to other blocks and volumes. Once a write has succeeded or a read has shown it, damage to its data is reported, and never reads as empty or as older bytes.
3. Undisturbed data moves only when the gap in wear exceeds my threshold.
4. A log that never stops doesn't wear out a few blocks while firmware sits on fresh ones, if the power ever lasts for a move. With no spare block and cuts in step with the log, no block gets more than twice the mean of the real erases over a long run.
5. A block whose wear count was lost is never treated as new.
6. Attaching reads only headers and doubtful copies. It writes only to finish what a cut or an unfinished update left behind, and never to a chip that a read-only attach would refuse.
7. A good copy is never given up for a bad one.
8. Whenever the power fails, an update has taken effect in all of its blocks or in none.
9. Once a commit has succeeded or any read but a preview has shown it, it's never undone. Later damage to a block's data is reported for that block alone.
10. Bytes from an update that was abandoned or dropped never appear, even after a later one commits.
11. Neither a read-only attach nor anything done through it ever programs, erases or marks a block.
12. A read-only attach never gives bytes that an ordinary attach of the same chip wouldn't. On a chip with nothing left unfinished, all of its answers are the same.
13. Attached read-only, a cut while changing one volume never keeps me from reading another. Nor does an update that was left open, or cut at any point, keep me from reading its volume.
14. Write protection never costs me a good block or any data.
15. A change that has succeeded is never undone by a block that wouldn't erase, whether or not the driver keeps marks.
16. Damaged data in one block never keeps the others from sharing the wear, however often I attach.
17. After an ordinary attach, one bad bit never makes a block read as empty or as other bytes, however a cut tore it. Copies from version 1 keep their limits.

## Other rules
- There are no appends. An event log pays one erase each time that it saves, and should save its events in batches.
- There's no general bound on the gap in wear. Under most loads it stays within a few erases of the threshold, but it can keep growing if the chip has one or two free blocks and next to no long-lived data.
- A count that's worked out after a cut can be one short, if that block had also had the erase before.
- For rule 5, a lost count is always put above the lowest that survives, so a cut that hits the least worn block rests it. In trials of 30,000 saves with cuts in step with the log, the least worn block ended up to 140 real erases behind, of about 3,000.
- Even a blank chip's counts are treated as lost, since it may have been wiped. So they start at 2 after its first format.
- An erase that's cut and leaves the wear header sound isn't counted. In trials with one save in seven cut like that, the most worn block had up to twice the mean wear.
- A block's first write counts as two toward the age of other data.
- Replacing a block with no bytes discards it. Discarding costs two erases, or none if the block is empty already.
- A replacement that fails with `NoResponse`, `not_taking_writes` or `cannot_erase` may have taken effect. Attach again and read it to find out.
- A block whose data fails its checksum isn't moved, and isn't tried again until the next attach. So the first changes after each attach may read every damaged block once.
- A block that fails a program or an erase, or whose new copy or wear header doesn't read back as written, is marked bad, and the write goes to another. If the driver keeps no marks, it's erased, and left out until the next attach. When too few good blocks are left, changes fail with `out_of_good_blocks`, and the chip can still be attached and read.
- Retiring a dead block costs one erase of another. With no marks that's paid again after each attach, which can double the wear of a program that attaches for each save.
- A chip that was formatted with another block count, block size or page size, or by a later version, is refused, and not treated as empty.
- A chip from version 1 of the format is given its block count by its first change, which erases its first two free blocks for that. Attaching leaves it in version 1.
- A program from version 1 refuses a chip that this one has formatted or changed, with `incompatible`. One from version 2 does so while the chip has any copy that an update wrote, which after a commit is until they've all been replaced or moved.
- A free block whose wear header is damaged looks as if its erase was cut, so attaching erases it.
- The first write to a free block after an attach reads it through, in case an interrupted erase left data in it.
- A chip counts as unformatted only if it has no sound header of either kind, and has at least two good blocks.
- With no spare block, the first change after an attach sometimes makes its move before its own write. If the power lasts for only one of them, that save fails with `NoResponse` and the block keeps its old bytes. Tries that keep being cut get rarer, and held up fewer than one in 16 of 2,000 such saves.
- A version 1 chip's firmware isn't moved to record its block count. So until the wear is leveled, a driver that reports too few blocks to reach the count isn't refused with `incompatible`. It gets `chip_too_small`, unless bad blocks or smaller volumes make up the difference.
- Beginning an update and staging a block may each move one block of undisturbed data, as a replacement may.
- A block that's staged with no bytes takes a spare block, even if it's empty already.
- Beginning or staging a further block with no spare fails with `no_room_for_update`, even if it's wear that took the spares. Room is judged before the write, so blocks that wear out during it can still take the count below 0.
- A staging that's refused, or fails with `out_of_good_blocks`, keeps what was staged for that block before.
- A staged block with damage in both owner headers counts as damaged at the commit, even if they could be mended.
- A commit that fails with `NoResponse`, `not_taking_writes` or `cannot_erase` may have taken effect. Attach again and read any of its blocks to find out.
- A reader's wear counts leave out the erases that an ordinary attach would make, so each leftover's is one lower.
- A reader locates an `unsettled` block where an ordinary attach would.
- After a cut move, a reader reads both copies each time that it reads that block, to see that they don't differ.
