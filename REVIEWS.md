# Reviews

## 2027-01-08, at fffbe98
Three bugs were found, by callers that use only the public calls and the simulated chip:
- 30,000 random histories of replacements and updates were compared with a plain list. They had pages of 1 to 100 bytes, data of all 0x00 or all 0xff, worn blocks, weak cells, and 569,307 cuts with random tears. The attaches were cut too, with a reader before each. After each step, a reader was tried with one bad bit anywhere on the chip. Only bug 3 showed.
- About 800 logs were run under repeating patterns of cuts, with 0 to 3 spare blocks and thresholds of 0, 10 and 100. A few more were run beside damaged firmware.
- The gaps in README.md and NOTES.md that are listed at the end were each tried. Chips from versions 1 and 2, and drivers that keep no marks, were only read about in the code.

Below, the chip is freshly formatted, with blocks of 4,096 bytes in pages of 256, and the threshold is 100 unless it's given. Firmware block N is written with "v1 part N", in order. Save N, from 0, puts "event N" in block N modulo the ring's length. Erases are the chip's real ones, and rules are numbered as in NOTES.md.

### Bugs
**1. One bad bit in the firmware stops all wear leveling, if the program attaches for each save.**
- Input: 64 blocks, with 58 of firmware and a ring of 2. Flip one data bit in firmware block 30. Make 200,000 saves, attaching before each, with no cuts.
- Right: that block stays where it is, and the other 57 go on moving (SPEC.md and rule 4). Without the bad bit, or with a single attach, no block gets over 3,234 erases.
- Got: nothing moves after save 5,921. Six blocks have about 32,386 erases each, ten times the mean, and the firmware sits on blocks with at most 106. Every save succeeds.
- With 40 of firmware and a ring of 20, the worst has 8,174 against a mean of 3,127. Two damaged blocks do the same to a program that makes two saves for each attach.

**2. With a few spare blocks and a low threshold, cuts in step with the log wear out a few blocks.**
- Input: 64 blocks, with 61 of firmware and a ring of 1, so one is spare. The threshold is 0. Fill both volumes, and make 200,000 saves. Before each even one, call `cut_power(3, :scattered(N))`, and attach after the cut. The odd ones have all the power that they want.
- Right: even wear, since the power lasts for a move in every second save (rule 4). With 62 of firmware and so no spare, the worst block has 6,445 erases against a mean of 6,252. NOTES.md excuses only a chip with next to no long-lived data.
- Got: three blocks have about 99,000 erases each, 21 times the mean, and the median block has 6. There are 105 moves, and still only 105 after 1,000,000 saves. With 2 or 3 spare, the worst has 31,859 or 28,844.
- At a threshold of 10: take 128 blocks, with 122 of firmware and a ring of 3. Of every four saves, cut the first three after 4, 4 and 2 operations, and call off a cut that the save doesn't reach. The worst has 49,880, the mean is 2,345 and the median is 2.
- At a threshold of 100 the wear caught up. The worst load gave one block 2.7 times the mean after 60,000 saves, and 1.4 times after 200,000.

**3. A cut in an owner header, and then one bad bit, silently undoes a commit that was read, or empties a block.**
- Input: 128 blocks, with 40 of firmware. Stage "v2 part N" in all 40, and commit under `cut_power(0, :only(0, 40))`. A reader gives "v2 part 7". Flip one bit at offset 256 of the block that the cut hit, and attach in the ordinary way.
- Right: "v2 part 7", since a commit that a read has shown is never undone (rule 9).
- Got: "v1 part 7", with no failure. So the bootloader starts v2, and the main program finds v1. A discard that's cut in the same way reads as empty, and then as "v1 part 7" again.
- It doesn't need a reader. Take 64 blocks, with 40 of firmware and a ring of 20, and fill both. Firmware block 39 is 3,584 bytes of 0xff, as padding is. Cut save 4,501, which moves it, with `cut_power(4, :only(0, 40))`. After an attach it reads correctly. Flip one bit at offset 256 of its block, and attach again. It should read the same, or fail (rules 2 and 7). It reads as empty, with no failure.
- The accepted limit is for two owner headers that were written and are both destroyed. Here the second was never whole, and a single bit went bad.

### Known gaps that could hurt, for the owner to decide
1. **A cut move and one misread destroy firmware for good.** On 128 blocks at a threshold of 0, cut the erase of firmware block 7's old copy with `:only(512, 4096)`. A reader gives "v1 part 7". Have one data bit of the new copy read wrongly during the next attach. That erases the only whole copy, and the block is `damaged` from then on. NOTES.md allows this, though rule 7 doesn't.
2. **A lost wear count can come back as nearly new.** Take 61 blocks, with 40 of firmware and a full ring of 20, so none is spare. Cut 5,001 saves in a row with `cut_power(1, :nothing)`, as a failing supply might, and attach after each. Cut the last attach with `cut_power(0, :everything)`. One block's count falls from 5,008 to 8, where the rest have 2 to 7. After 200,000 more saves it has 8,236 erases, against a mean of 3,384. NOTES.md caps a lost count at one above the highest that survives, but SPEC.md says that it's never treated as new. After 20,000 saves beforehand, it falls from 5,356 to 357, which isn't even the highest.
3. **A cut `replace` of firmware can stop the boot.** Four of eight cuts in one replacement left the block `unsettled`. Only an ordinary attach mends that, and the main program that would make it can't be loaded. This is NOTES.md's first question.
4. **A cut replacement can pass for a cut move.** This is its second question. Among counters followed by their own CRC-32C, 188 of the first 1,000 have the same size, CRC and tally as the next. Replacing 11 with 12 under `cut_power(2, :nothing)`, a reader that misread the new copy showed 11, and the next attach gave 12.
5. **After a cut format, the chip attaches as if nothing were wrong.** Cut after 80 operations on 128 blocks, firmware blocks 0 to 19 read as empty and the rest as v1. README.md says to format again, but nothing tells a restarted program to, and its example wouldn't.
6. **Losing both owner headers takes just two bad bits.** The block then reads as empty. In an open update's own block, with 10 of 40 staged, a reader gave a mixture of v1 and v2. The owner has accepted both.
