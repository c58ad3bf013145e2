# Notes

## Rules that must always hold
1. **Durability.** A range is never reported as present, and a file is never switched in, unless its bytes are durable. That holds whoever wrote them before the call, however a flush failed and whenever the program was killed, even if the journal was then damaged or removed. There are two limits:
   - A failed flush of a published file that was restored by hand isn't remembered. The remedy is to open it for repair.
   - A journal that's cut between two records, or replaced by an older one, looks intact. It can hide a failed flush if the run was killed before it left a warning. The remedy is to remove that journal.
2. **Editions.** Pieces from different editions of a file are never combined. Reuse stores only whole blocks that have this edition's digests.
3. **Readers.** Readers get the previous complete file until the new one has been fully verified and switched in, even during a reuse or a repair.
4. **The refetch limit.** A crash never costs more accepted bytes than the file's refetch limit, even if it leaves the unsettled ones unreadable, and the disk isn't flushed more often than that takes.
5. **Checking on resuming.** After a power cut, only the unsettled blocks are checksummed. If there's no journal they all are, so removing it costs no whole block that's right and readable in the staged file.
6. **Finishing.** Once the ranges that are needed have been accepted, the file is complete. Unreadable bytes that were never settled never keep a download from finishing.
7. **Reuse.** After a reuse that reports no unreadable block, no block is needed that the published file has, whatever crashes came before. That's the file under the given name, or else the download's own. README.md lists the limits.
8. **Other names.** Reuse changes nothing that belongs to the other name, and never takes bytes from its unfinished download.
9. **Other disks.** A download or a reader never reads or changes another disk's files. There's one limit: a copy of a `SimulatedDisk` has its original's id, so the two aren't told apart.

## Other rules
### Downloads
- A name has one download at a time, and opening a second fails with `InUse`. Publishing, a disk error that stops the download, or dropping it on its own disk frees the name.
- A download that a disk error has stopped reports nothing as present. The next open says what is.
- Dropping a download doesn't flush it.
- A published download describes the file as it was switched in, even once a later edition has replaced it.
- The same bytes with another block size count as another edition.

### Pieces and flushes
- A piece that doesn't fit in the file is refused, and no part of a refused piece is stored.
- Part of a block can't be checked until the rest arrives. If the digest then doesn't match, all of that block is needed again, whatever the refetch limit is.
- If a power cut loses the record that bytes are changing, they're fetched again, even if they survived.
- Despite rule 4, dropping settled bytes takes a flush, and a journal that has 50,000 records to spare is shortened with two. Resuming and publishing each flush the staged file and the journal, even if nothing is at risk.
- If the staged file is removed, resized or replaced by other bytes while the download is open, `publish` fails with a `DiskError`, and readers keep the previous file.

### Opening
- If the staged file is missing or has the wrong size, the download starts again from nothing.
- With no journal, any block that has the edition's digest is kept, even if it was received for another edition. If that `open` is interrupted, the next keeps as much.
- Only `open` gives up on unsettled bytes that it can't read, and it does so at the first failure. Their block's settled bytes are kept. If `accept` can't read stored bytes, it fails with a `DiskError`.
- No failed call to the disk costs a range that was present, except for a block that `open` can't read when there's no journal. Damage to the journal costs whatever was recorded after it.
- A missing `all_clear` file counts as a failed flush. `open` makes a copy for no cause that README.md doesn't give.
- That copy reads and writes each received byte once. It takes two more flushes, or four if the journal is torn. If it's interrupted, the next `open` may copy again.
- A crash between the switch and its record may cost one check of the whole file, despite rule 5.
- Opening an edition that's been published flushes the file and its name.
- `repair` only matters where `open` would have found the edition published, even by an earlier repair. It first finishes a switch that was interrupted, and then reports `fresh`. The edition doesn't count as published until it's published again, and the repair resumes with or without the option.

### Reuse
- Reuse cuts the published file by the download's block size, reads each block at most once, and skips one that it can't read. If nothing is published, it fills nothing.
- It stops reading once nothing is needed, and doesn't read a published block that's longer than the whole edition. A block that it didn't try to read isn't counted as unreadable.
- If the published file can't be opened, or its size can't be found, reuse fails with a `DiskError` and the download stops.
- A reuse that finishes with no unreadable block is remembered, even if it filled nothing or found nothing published, and even if the next open reports `fresh` because nothing has been received. That file is only read again if a block that was whole by then is needed again, the journal is removed or the download starts from nothing.
- Each name's reuse is remembered separately, so one never stops a reuse from another name. Once a reuse has begun to look again, only the earlier one from that name is forgotten.
- Remembering a reuse costs no flush, so a crash before the next one may forget it. `flush` does nothing when no byte is at risk, so it doesn't then make that memory durable.
