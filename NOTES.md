# Notes

## Open questions about the spec
- What should `open` do once its flush of a *published* file has failed, if that file was restored by hand and never flushed? It fails with a `DiskError`, but the next `open` can't tell that the disk has forgotten those writes, and reports them as present, against rules 7 and 14. Mending that would have `open` replace the readers' file or stop counting it as published, after any failed or killed flush. So for now README.md says to open it for repair.

## Rules that must always hold
1. A range is never reported as present unless its bytes are durable.
2. Pieces from different editions of a file are never combined.
3. Readers get the previous complete file until the new one has been fully verified and switched in.
4. A crash never makes me fetch more again than I said I'd tolerate, and the disk isn't flushed more often than that takes.
5. After a power cut, only the unsettled blocks are checksummed, unless there's no journal.
6. Once the ranges that I'm told are needed have been accepted, the file is complete.
7. A range that's reported as present, and a file that's been published, survive the next power cut, however a flush failed and whenever the program was killed, even if the journal was then damaged or removed.
8. Unreadable bytes that were never settled cost no more than the refetch limit, and never keep a download from finishing.
9. After a reuse that reports no unreadable block, I'm told to fetch no block that the published file has, whatever crashes came before. That's the file under the name that I gave, or else the download's own. There are three limits: content that has moved by part of a block isn't found, a file that's published by hand after a remembered reuse isn't noticed, and nor is another name's file that's published or replaced after one.
10. Reuse stores only whole blocks that have this edition's digests.
11. Neither reuse nor repair changes what readers get, until I publish.
12. Reuse changes nothing that belongs to the other name, and never takes bytes from its unfinished download.
13. A download or a reader never reads or changes another disk's files.
14. What opening reports as present, and what publishing switches in, is durable, whoever wrote it before that call.
15. Removing the journal costs no whole block that's right and readable in the staged file.

## Other rules
- An edition has a SHA-256 digest for each block, and those digests are what make it that edition. A published block that has one of them counts as that edition's, wherever it came from.
- A record that bytes are changing is written before them, but isn't flushed first. If a power cut loses it, they're fetched again.
- The tolerance in rule 4 is the number of accepted bytes that one crash may cost, for each file.
- Dropping settled bytes, or shortening a long journal, may flush below that limit.
- A crash between the switch and its record may cost one check of the whole file, despite rule 5.
- A published download describes the file as it was switched in, even once a later edition has replaced it.
- A name has one download at a time, and opening a second fails with `InUse`. Publishing, a disk error that stops the download, or dropping it on its own disk frees the name.
- A download that a disk error has stopped reports nothing as present. The next open says what is.
- Dropping a download doesn't flush it.
- Opening another edition throws away the progress on the one before, though with no journal any block that has the new edition's digest is kept. The same bytes with another block size count as another edition.
- If the staged file is missing or has the wrong size, the download starts again from nothing.
- If the staged file is removed, resized or replaced by other bytes while the download is open, `publish` fails with a `DiskError`, and readers keep the previous file.
- A piece that doesn't fit in the file is refused, and no part of a refused piece is stored.
- Part of a block can't be checked until the rest arrives. If the digest then doesn't match, all of that block is needed again, whatever the refetch limit is.
- Only `open` gives up on unsettled bytes that it can't read, and it does so at the first failure. If `accept` can't read stored bytes, it fails with a `DiskError`.
- No failed call to the disk costs a range that was present, except for a block that `open` can't read when there's no journal. Damage to the journal costs whatever was recorded after it.
- Opening an edition that's been published checks only the file's size, and flushes the file and its name. To fetch it again, open it for repair.
- Opening for repair first finishes a switch that was interrupted, and like any `open` fails if it can't then read the published file. Removing the journal gets past that. Once a repair has begun, the edition doesn't count as published until it's published again.
- Reuse stops reading once nothing is needed, and doesn't read a published block that's longer than the whole edition. A block that it didn't try to read isn't counted as unreadable.
- If the published file can't be opened, or its size can't be found, reuse fails with a `DiskError` and the download stops.
- Each name's reuse is remembered separately, so one never stops a reuse from another name.
- A reuse is remembered even if it filled nothing or found nothing published, and even if the next open reports `fresh` because nothing has been received.
- Once a reuse has begun to look again, the earlier one from that name is forgotten. Those from other names aren't.
- `flush` does nothing when no byte is at risk, so it doesn't then make the memory of a reuse durable.
