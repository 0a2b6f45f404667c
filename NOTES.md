# Notes

## Open questions about the spec
- **Should a block take appends?** The spec only speaks of replacing whole blocks, so that's the only write. An event log pays one erase each time that it saves, and should save its events in batches.
- **Who remembers the volumes?** Attaching may read only headers, so there's no table of volumes on the chip. The program declares its volumes each time that it attaches.

## Rules that must always hold
1. Whenever the power fails, a block that was being replaced is the whole old one or the whole new one, and stays that way.
2. A block reads back as what I last put in it, whatever happens to other blocks and volumes. If its data has been damaged, I'm told, and never given the wrong bytes.
3. Undisturbed data moves only when the gap in wear exceeds my threshold.
4. A log that never stops doesn't wear out a few blocks while firmware sits on fresh ones.
5. A block whose wear count was lost is never treated as new.
6. Attaching reads only headers and doubtful copies, and changes nothing.
