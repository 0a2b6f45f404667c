# Reviews

## 2027-01-08, at fffbe98
Three bugs were found, by callers that use only the public calls and the simulated chip:
- 30,000 random histories of replacements and updates were compared with a plain list. They had pages of 1 to 100 bytes, data of all 0x00 or all 0xff, worn blocks, weak cells, and 569,307 cuts with random tears. The attaches were cut too, with a reader before each. After each step, a reader was tried with one bad bit anywhere on the chip. Only bug 3 showed.
- About 800 logs were run under repeating patterns of cuts, with 0 to 3 spare blocks and thresholds of 0, 10 and 100. A few more were run beside damaged firmware.
- The gaps in README.md and NOTES.md that are listed at the end were each tried. Chips from versions 1 and 2, and drivers that keep no marks, were only read about in the code.

Below, the chip is freshly formatted, with blocks of 4,096 bytes in pages of 256, and the threshold is 100 unless it's given. Firmware block N is written with "v1 part N", in order. Save N, from 0, puts "event N" in block N modulo the ring's length. Erases are the chip's real ones, and rules are numbered as in NOTES.md.

### Bugs
**1. One bad bit in the firmware stops all wear leveling, if the program attaches for each save.**
- Input: 64 blocks, with 58 of firmware and a ring of 2. Flip one data bit in firmware block 30. Make 200,000 saves, attaching before each, with no cuts.
- Right: that block stays where it is, and the other 57 go on moving (SPEC.md and rule 4). Without the bad bit, or with a single attach, no block gets over 3,234 erases.
- Got: nothing moves after save 5,921. Six blocks have about 32,386 erases each, ten times the mean, and the firmware sits on blocks with at most 106. Every save succeeds.
- With 40 of firmware and a ring of 20, the worst has 8,174 against a mean of 3,127. Two damaged blocks do the same to a program that makes two saves for each attach.

**2. With a few spare blocks and a low threshold, cuts in step with the log wear out a few blocks.**
- Input: 64 blocks, with 61 of firmware and a ring of 1, so one is spare. The threshold is 0. Fill both volumes, and make 200,000 saves. Before each even one, call `cut_power(3, :scattered(N))`, and attach after the cut. The odd ones have all the power that they want.
- Right: even wear, since the power lasts for a move in every second save (rule 4). With 62 of firmware and so no spare, the worst block has 6,445 erases against a mean of 6,252. NOTES.md excuses only a chip with next to no long-lived data.
- Got: three blocks have about 99,000 erases each, 21 times the mean, and the median block has 6. There are 105 moves, and still only 105 after 1,000,000 saves. With 2 or 3 spare, the worst has 31,859 or 28,844.
- At a threshold of 10: take 128 blocks, with 122 of firmware and a ring of 3. Of every four saves, cut the first three after 4, 4 and 2 operations, and call off a cut that the save doesn't reach. The worst has 49,880, the mean is 2,345 and the median is 2.
- At a threshold of 100 the wear caught up. The worst load gave one block 2.7 times the mean after 60,000 saves, and 1.4 times after 200,000.

**3. A cut in an owner header, and then one bad bit, silently undoes a commit that was read, or empties a block.**
- Input: 128 blocks, with 40 of firmware. Stage "v2 part N" in all 40, and commit under `cut_power(0, :only(0, 40))`. A reader gives "v2 part 7". Flip one bit at offset 256 of the block that the cut hit, and attach in the ordinary way.
- Right: "v2 part 7", since a commit that a read has shown is never undone (rule 9).
- Got: "v1 part 7", with no failure. So the bootloader starts v2, and the main program finds v1. A discard that's cut in the same way reads as empty, and then as "v1 part 7" again.
- It doesn't need a reader. Take 64 blocks, with 40 of firmware and a ring of 20, and fill both. Firmware block 39 is 3,584 bytes of 0xff, as padding is. Cut save 4,501, which moves it, with `cut_power(4, :only(0, 40))`. After an attach it reads correctly. Flip one bit at offset 256 of its block, and attach again. It should read the same, or fail (rules 2 and 7). It reads as empty, with no failure.
- The accepted limit is for two owner headers that were written and are both destroyed. Here the second was never whole, and a single bit went bad.

### Known gaps that could hurt, for the owner to decide
1. **A cut move and one misread destroy firmware for good.** On 128 blocks at a threshold of 0, cut the erase of firmware block 7's old copy with `:only(512, 4096)`. A reader gives "v1 part 7". Have one data bit of the new copy read wrongly during the next attach. That erases the only whole copy, and the block is `damaged` from then on. NOTES.md allows this, though rule 7 doesn't.
2. **A lost wear count can come back as nearly new.** Take 61 blocks, with 40 of firmware and a full ring of 20, so none is spare. Cut 5,001 saves in a row with `cut_power(1, :nothing)`, as a failing supply might, and attach after each. Cut the last attach with `cut_power(0, :everything)`. One block's count falls from 5,008 to 8, where the rest have 2 to 7. After 200,000 more saves it has 8,236 erases, against a mean of 3,384. NOTES.md caps a lost count at one above the highest that survives, but SPEC.md says that it's never treated as new. After 20,000 saves beforehand, it falls from 5,356 to 357, which isn't even the highest.
3. **A cut `replace` of firmware can stop the boot.** Four of eight cuts in one replacement left the block `unsettled`. Only an ordinary attach mends that, and the main program that would make it can't be loaded. This is NOTES.md's first question.
4. **A cut replacement can pass for a cut move.** This is its second question. Among counters followed by their own CRC-32C, 188 of the first 1,000 have the same size, CRC and tally as the next. Replacing 11 with 12 under `cut_power(2, :nothing)`, a reader that misread the new copy showed 11, and the next attach gave 12.
5. **After a cut format, the chip attaches as if nothing were wrong.** Cut after 80 operations on 128 blocks, firmware blocks 0 to 19 read as empty and the rest as v1. README.md says to format again, but nothing tells a restarted program to, and its example wouldn't.
6. **Losing both owner headers takes just two bad bits.** The block then reads as empty. In an open update's own block, with 10 of 40 staged, a reader gave a mixture of v1 and v2. The owner has accepted both.

## 2027-01-08, a second review, at 36576f4
Four more bugs were found, by looking where the first review didn't. The code hasn't changed since then.
- 60,000 random histories with 2,115,158 cuts were compared with a plain list, and nothing showed. They handed one chip from the real version 1 (f63805a) to version 2 (5e4049d) and today's package, and back to version 2 before any update. Two in three had a driver with no marks. They had cells stuck at 0 or 1, cut attaches that left volumes undeclared, and a reader at each restart.
- 896 logs of 200,000 saves were run with one faulty cell or none, with and without marks. So were 1,000 loads of updates and queues, half of them free of cuts. Wear was even in all the logs with marks, and in all the loads with no cuts.
- Blocks that won't erase, write protection and the gaps that are listed at the end were each tried. So were thresholds up to 2^56, volumes of 0 and 2^32 - 1 blocks, and updates of 199,999 one-byte blocks, with no fault.

The defaults are the first review's. A driver *with no marks* wraps the simulated chip as flash.stet describes: `mark_bad` does nothing, `is_bad` is false, and nothing fails with `WornOut`. Bugs 1, 3 and 4 go away if the same driver keeps marks.

### Bugs
**1. With no marks, one erase that doesn't take makes the next attach erase all the firmware, after a commit that succeeded.**
- Input: 128 blocks, with 40 of firmware. Begin an update, and stage "v2 part N" in all 40. The update's own block, number 80, now wears out, so that its erases and programs have no effect. The driver reports success, since it may not fail with `WornOut`. Commit, and attach again.
- Right: all v2, or all v1 after a commit that failed (rules 2, 8 and 9). NOTES.md says that with no marks a block that fails an erase is just left out, and its wear header didn't read back.
- Got: the commit succeeds, and all 40 read as v2. Then a reader and an ordinary attach both give 40 empty blocks, with no failure. The next update was lost in the same way, and so was one after a format.
- It doesn't need a worn block. Leave an update open, make an ordinary attach while the chip is still write-protected, and lift the protection. Commit v2 in all 40 on that device. After the next attach they're all empty. README.md warns only that such an attach can mark good blocks bad.
- Other blocks that won't erase bring old bytes back at the next attach. If it's firmware block 7's, a discard that succeeded is undone. If it's that block's staged copy, an abandoned update leaves "v2 part 7" among 39 of v1 (rule 10).

**2. If updates are begun and abandoned under cuts, one block takes nearly all the wear, and is recorded as almost new.**
- Input: the plain simulated chip, with 128 blocks, 40 of firmware and a ring of 20, so 67 are spare. Make 100 saves. Then begin and abandon an update 60,000 times, as a program might that keeps finding no new firmware. Before every seventh abandon, from the first, call `cut_power(0, :scattered(N))`, and attach after the cut.
- Right: even wear, and a lost count that isn't treated as new (SPEC.md and rule 5). With no cuts, the worst block has 506 erases against a mean of 472.
- Got: one block has 61,947 erases, 115 times the mean, and `erase_counts()` gives it 7. No other has over 102. With only one abandon in 50 cut, it has 54,569.
- With a save after every 100th try, the worst has 3,365 against a mean of 542, and is recorded as 66. With a save after every try, or one cut in 200, the wear is about even.
- The first review's gap 2 lost a count once, with no spare block and 5,001 cuts in a row. Here it happens over and over, with room to spare.

**3. With no marks, one weak cell in a free block stops all wear leveling, if the program attaches for each save.**
- Input: 64 blocks, with 58 of firmware and a ring of 2. Once the firmware is written, call `weaken_bits(63, 512, 0x80)`. Make 200,000 saves, attaching after each, with no cuts.
- Right: the firmware goes on moving among the 63 good blocks (rule 4). With marks, or an attach for every third save, no good block gets over 3,236 erases.
- Got: three moves, and none after save 486. Five good blocks have about 39,944 erases each, over ten times the mean, and the median has 2. Every save succeeds. Unlike the first review's bug 1, no data is damaged.
- Fewer attaches will do if the cell is stuck at 0. Take 55 of firmware and a ring of 5, and have bit 0x04 at offset 256 of block 63 always read as 0. Cut every seventh save with `cut_power(2, :scattered(N))`, and attach only then. Nothing moves after save 6,166, and six good blocks have about 27,796, against a mean of 4,021.

**4. With no marks, one weak cell in a wear header lets cuts wear out a good block.**
- Input: 64 blocks, with 40 of firmware and a ring of 5, so 18 are spare. Once the firmware is written, call `weaken_bits(63, 0, 1)`. Make 200,000 saves. Cut every tenth, from the first, with `cut_power(2, :scattered(N))`, and attach after the cut.
- Right: even wear among the good blocks (rule 4). With marks, the worst has 3,539 erases.
- Got: one good block has 39,763, against a median of 3,842. Here the moves run away: there are 67,430, against 1,390 with marks, and the mean rises from 3,460 to 5,117.

### More known gaps that could hurt, for the owner to decide
1. **One save on a write-protected chip ruins it for good.** Take 128 blocks, 40 of firmware and a ring of 20, after 100 saves. The driver keeps marks, but programs and erases are dropped, as in TICKET.md. One save marks all 68 free blocks bad. With the protection lifted, even a discard fails with `out_of_good_blocks`, and a format doesn't bring them back. README.md warns only of attaching.
2. **One save under a wrong block count locks a version 1 chip to that count.** Version 1 writes that same chip. The driver then reports 126 blocks. Attaching succeeds, and two event blocks read as empty. After one save, both kinds of attach refuse the true 128 with `incompatible`. The owner accepted that the count goes unchecked at first, but NOTES.md doesn't say that a wrong one is then kept.
3. **One bad bit empties the last block of a version 1 install.** Flip a data bit in firmware block 39, before any save. A reader fails with `unsettled`, though nothing was cut. An ordinary attach erases the block, and it reads as empty. NOTES.md allows the erase.
4. **A full chip that loses one block too many can't be given room again.** On 61 blocks, with 40 of firmware and a full ring of 20, one block wears out. Discarding then fails with `out_of_good_blocks`, and so does a save to a ring declared as 5. So the log stops, with 60 good blocks, and can't be shrunk as README.md describes.
5. **A second device silently destroys the first one's data.** Attach twice after 100 saves. Replace firmware block 7 on one device, and save an event on the other. Both succeed, and after the next attach the firmware block is empty. README.md says to have only one, but nothing checks it.
