# Reviews

## 2027-01-08, at 09815c2
I found one bug, which takes two disk faults together. I found none that takes only crashes and failed calls.

### What I tried
- README.md's three samples, from a program that adds the package, and the demo.
- 30,000 random histories of 80 runs each, compared with the disk's durable bytes. Two names reused from themselves and each other, with empty files, blocks from 1 byte to the largest size, changing limits, lies, repairs, kills, power cuts, failed reads, no boot id, and changes that take effect but report an error.
- Up to half a million scattered pieces and four million blocks, at three limits. The time grew about in step, and no stage took over 4 s.
- A real folder, with 4.4 GB killed and resumed, two runs at once, and a block of 2.5 GB. Also links, a folder and a pipe as the file to reuse, odd and long names, a file copied onto itself, and a published file and a journal cut short.

### Bug: a failed flush and one damaged journal byte give readers a file with zeros in it
Use a `SimulatedDisk`, the name `f`, blocks of 4 and a refetch limit of 100.
1. Publish `ABCDEFGHIJKLMNOPQR`.
2. Call `disk.plan(:lasting_error, 15)`. Open `abcdefghijklmnopqr`, accept 0..4, accept 4..8, and call `flush`. The staged file's flush fails with a `DiskError`.
3. Call `disk.damage("f", :journal, at: 88)` and `disk.restart_program()`.
4. Open it again, accept what's needed, and publish.
5. Call `disk.cut_power(seed: 0)`.

**The right answer.** Whatever step 4 reports as present is durable, and readers get `abcdefghijklmnopqr` after step 5, as they do without the damage. Rules 1 and 7 promise that "however a flush failed". NOTES.md lets damage to the journal cost what was recorded after it, which would justify fetching again or a `DiskError`, but not a wrong file.

**What it did.** Step 4 gave `resumed(2, 2)` with 0..8 present, though the durable bytes there were zeros, and `publish` succeeded. After step 5 the published file was eight zeros and `ijklmnopqr`, the previous file was gone, and `open` gave `published` with 0..18 present. Damage at byte 64, 87 or 111 of the 136-byte journal gave the same file. At 0, 39, 40, 63, 112 or 135 the file was right.

### Known gaps, for the owner to decide
Each of these follows from a limit in README.md or NOTES.md, and tickets asked for 1, 4 and 5. I tried them, and they could hurt. The small cases use the edition and the limit above.
1. **One torn byte at the journal's end costs the whole download.** Flush 0..16, accept 16..18, cut the power and tear the journal's last byte, which was never flushed. Every `open` fails. After removing the journal, as README.md says, 0..18 is needed. Every new piece writes there, so it's a likely place for a power cut to tear.
2. **A published file that's replaced by another of the same size still counts as published.** In the real folder, I copied other bytes over it and ran the download again. It printed "published, and 0 bytes are needed", and left the wrong bytes.
3. **A staged file that's replaced by another of the same size keeps its progress.** Flush 0..16, drop the download, and replace the staged file with 18 zeros. `open` reports 0..16 as present. Only `publish` notices.
4. **An unreadable settled byte stops publishing until someone mends it by hand.** With 5..6 torn, each `publish` fails with "a sector can't be read", while 0..18 is present and nothing is needed. README.md says to write over those bytes, but nothing says which they are.
5. **A reuse that comes too early can't be asked for again.** Have `v2` reuse from `v1` before `v1` is published, and again afterward. It fills nothing, and all of `v2` is needed, even with `repair: true`. A mirror that fetches two releases at once could meet this.
6. **A copy that fails keeps its room.** If a write fails while `open` copies the received bytes, the partial `next_staged` file stays. If the cause was a full disk, that would leave it full for every other download.

## 2027-01-08, second review, at 91d7d93
I found two bugs that lose data, and two small ones in the simulated disk. The code hasn't changed since the review above, so its bug and gaps still stand.

### What I tried
- Two disks in one program, a canceled task, README.md's remedy for unreadable settled bytes, and staged files that were copied or hard-linked.
- The real-folder example with about 1,350 injected faults, each an error or a signal at one system call, and then a clean run. Readers always had a whole edition, and every clean run published.
- Three editions racing for one real name, with kills, while a reader checked 30,000 reads. Also pipes and a folder as the source, which are refused.
- A million scattered pieces in one block, up to 60,000 names on one disk, and reuse from 100 names.

The small cases below use blocks of 4.

### Bug 1: with two disks, a download overwrites another's present bytes, and a reader gets the wrong file
Make two new `SimulatedDisk`s, `a` and `b`. This compiles, and no call fails:
```stet
with Storage = edit a {
  var f = Download.open("f", Edition.of("abcdefghijklmnopqr", 4), 0)
  with Storage = edit b {
    var g = Download.open("g", Edition.of("ABCDEFGHIJKLMNOPQR", 4), 0)
    g.accept(g.edition.id, 0, "ABCDEFGHIJKLMNOPQR")
    f.accept(f.edition.id, 0, "abcdefgh")
  }
}
```

**The right answer.** The piece is stored on `a`, or the call fails, and either way `g` is untouched (rules 1 and 2). A program that feeds two disks, or copies from one to another, could well be written like this, and neither README.md nor NOTES.md warns against it.

**What it did.** `f` reported 0..8 as present, with nothing written to `a`. `g` reported 0..18 as present, but its durable bytes were `abcdefghIJKLMNOPQR`. After a power cut, both needed 0..18. Two real `Folder`s gave the same reports and the same mixed bytes. Likewise, with a `Reader` opened on each disk, the outer one returned the inner one's file, with no error. When `b` held a published file that I read into `f`, `accept` did fail, but opening that name on `a` then gave `InUse`, with no download open.

### Bug 2: README.md's remedy for unreadable bytes can publish a file that the next power cut breaks
Use a `SimulatedDisk` and a refetch limit of 100. The new edition is `abcd`, four zero bytes and `ijklmnopqr`.
1. Publish `ABCDEFGHIJKLMNOPQR`. Open the new edition, accept all of it, and flush.
2. Tear 4..8 of the staged file. `publish` fails with a `DiskError`.
3. README.md says to "write anything over them", so write four zeros there. Don't flush, since it doesn't say to.
4. Open it again, publish, and call `disk.cut_power(seed: 0)`.

**The right answer.** Readers get the new edition (rule 7), as they do if step 3 writes `XXXX` and that block is fetched again. Zeros are what an operator would write, and disc images have long runs of them.

**What it did.** `publish` succeeded. After the cut, reading the file failed with "a sector can't be read", the previous file was gone, and `open` gave `published` with 0..18 present. Replacing a complete staged file with an unflushed copy of itself, as restoring the folder with `cp` would, was worse: `publish` succeeded, and after the cut the published file was empty.

### Bug 3: the simulated disk takes minutes over many names
Publish `abcdefghijklmnopqr` under each of 60,000 names on one `SimulatedDisk`, as a test of a whole mirror might. That should take a few seconds, since 1,000 names took 0.04 s. It took 254 s, and 8,000 took 2.7 s.

### Bug 4: bytes that are torn just before a power cut can heal by themselves
On a `SimulatedDisk`, write `abcd` at 0 of a durable file without flushing. Tear 0..4, and cut the power with seed 1. Write `WXYZ` there, and cut it with seed 0. A read of 0..4 should fail, since `tear`'s comment says "If another cut loses that new write, they're torn again". It gave `abcd`. It does fail if the tear comes just after the first cut.

### More gaps, for the owner to decide
These carry on from the list above. NOTES.md states 8, and a ticket allows 9.

7. **A hard-linked snapshot can change a published file.** Accept 0..4 of `abcdefghijklmnopqr` in a real folder, with a limit of 0, and snapshot the folder with `cp -al`. Finish and publish in the original. Then resume in the snapshot, where a source sends `??` at 4. The original's readers get `abcd??ghijklmnopqr`.
8. **Just opening the old edition throws away the new one's progress.** With the capitals published and 0..16 of the next edition flushed, open the capitals, as a stale index might have a mirror do. It reports all 0..18 as needed, though readers have that very file, and the next edition then needs 0..18 too.
9. **One lasting bad sector has every reuse read the published file again,** for as long as anything is needed, even once that sector's block has been fetched. README.md invites a reuse after every `open`.
10. **Short lists and many names cost more than README.md suggests.** With 50,000 gaps, asking for `needed(4)` before each piece took 35 s in all, against 2 s with 12,500. With the same gaps, reusing from 100 names that had nothing published, and reopening, left a 281 MB journal and took 2 GB of memory, the simulated disk's included.
11. **The real-folder example can't update a name that's a link to outside its folder,** as into a mirror's pool. It stops at its reuse, with "access is denied". It also publishes a file that was mode 600 as 644, and publishes an empty file for a source that gives no size, such as one in /proc.
