# Reviews

## 2027-01-08, at 09815c2
I found one bug, which takes two disk faults together. I found none that takes only crashes and failed calls.

### What I tried
- README.md's three samples, from a program that adds the package, and the demo.
- 30,000 random histories of 80 runs each, compared with the disk's durable bytes. Two names reused from themselves and each other, with empty files, blocks from 1 byte to the largest size, changing limits, lies, repairs, kills, power cuts, failed reads, no boot id, and changes that take effect but report an error.
- Up to half a million scattered pieces and four million blocks, at three limits. The time grew about in step, and no stage took over 4 s.
- A real folder, with 4.4 GB killed and resumed, two runs at once, and a block of 2.5 GB. Also links, a folder and a pipe as the file to reuse, odd and long names, a file copied onto itself, and a published file and a journal cut short.

### Bug: a failed flush and one damaged journal byte give readers a file with zeros in it
Use a `SimulatedDisk`, the name `f`, blocks of 4 and a refetch limit of 100.
1. Publish `ABCDEFGHIJKLMNOPQR`.
2. Call `disk.plan(:lasting_error, 15)`. Open `abcdefghijklmnopqr`, accept 0..4, accept 4..8, and call `flush`. The staged file's flush fails with a `DiskError`.
3. Call `disk.damage("f", :journal, at: 88)` and `disk.restart_program()`.
4. Open it again, accept what's needed, and publish.
5. Call `disk.cut_power(seed: 0)`.

**The right answer.** Whatever step 4 reports as present is durable, and readers get `abcdefghijklmnopqr` after step 5, as they do without the damage. Rules 1 and 7 promise that "however a flush failed". NOTES.md lets damage to the journal cost what was recorded after it, which would justify fetching again or a `DiskError`, but not a wrong file.

**What it did.** Step 4 gave `resumed(2, 2)` with 0..8 present, though the durable bytes there were zeros, and `publish` succeeded. After step 5 the published file was eight zeros and `ijklmnopqr`, the previous file was gone, and `open` gave `published` with 0..18 present. Damage at byte 64, 87 or 111 of the 136-byte journal gave the same file. At 0, 39, 40, 63, 112 or 135 the file was right.

### Known gaps, for the owner to decide
Each of these follows from a limit in README.md or NOTES.md, and tickets asked for 1, 4 and 5. I tried them, and they could hurt. The small cases use the edition and the limit above.
1. **One torn byte at the journal's end costs the whole download.** Flush 0..16, accept 16..18, cut the power and tear the journal's last byte, which was never flushed. Every `open` fails. After removing the journal, as README.md says, 0..18 is needed. Every new piece writes there, so it's a likely place for a power cut to tear.
2. **A published file that's replaced by another of the same size still counts as published.** In the real folder, I copied other bytes over it and ran the download again. It printed "published, and 0 bytes are needed", and left the wrong bytes.
3. **A staged file that's replaced by another of the same size keeps its progress.** Flush 0..16, drop the download, and replace the staged file with 18 zeros. `open` reports 0..16 as present. Only `publish` notices.
4. **An unreadable settled byte stops publishing until someone mends it by hand.** With 5..6 torn, each `publish` fails with "a sector can't be read", while 0..18 is present and nothing is needed. README.md says to write over those bytes, but nothing says which they are.
5. **A reuse that comes too early can't be asked for again.** Have `v2` reuse from `v1` before `v1` is published, and again afterward. It fills nothing, and all of `v2` is needed, even with `repair: true`. A mirror that fetches two releases at once could meet this.
6. **A copy that fails keeps its room.** If a write fails while `open` copies the received bytes, the partial `next_staged` file stays. If the cause was a full disk, that would leave it full for every other download.
