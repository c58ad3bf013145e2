# resumable
A durable progress record for huge files that arrive in scattered pieces. It accepts byte ranges in any order and writes them in place, flushes only as often as your tolerance for refetching requires, and after a power cut checksums just the blocks that are in doubt. Readers get the previous file until the new one has been verified and switched in.

## Using it
Add it with `stet add DIR mirror/resumable`, where DIR is this folder. It needs no permissions.

```stet
import mirror/resumable { Download, Edition, Reader }
import mirror/resumable/simulated_disk { SimulatedDisk }
import mirror/resumable/storage { Storage }

fn main() {
  contents = "Pieces may arrive in any order."

  // A real mirror calls Edition.new, with the size and the SHA-256 digest of each block.
  edition = Edition.of(contents, block_size: 8)
  var disk = SimulatedDisk.new()

  with Storage = edit disk {
    var download = Download.open("note.txt", edition, refetch_limit: 10)
    download.accept(edition.id, 8, contents[8..24])  // This passes the limit, so it's flushed.
    download.accept(edition.id, 0, contents[..8])    // This doesn't.
    Console.print("present: {download.present()}")   // present: [8..24]
  }

  disk.cut_power(seed: 0)

  with Storage = edit disk {
    var download = Download.open("note.txt", edition, refetch_limit: 10)
    Console.print("needed: {download.needed()}")  // needed: [0..8, 24..31]
    for range in download.needed() {
      download.accept(edition.id, range.start, contents[range.start..range.end])
    }

    download.publish()
    reader = Reader.open("note.txt") else panic("it was just published")
    Console.print(reader.read(0, reader.size).utf8_lossy())
  }
}
```

| Call | What it does |
|-|-|
| `Download.open(name, edition, refetch_limit)` | Starts or resumes. `recovery` says what it found. A crash costs at most `refetch_limit` accepted bytes. |
| `accept(edition_id, at, bytes)` | Stores a piece. Pass the id of the edition that its source says it has. It fails with a `Refusal` if that's another edition, or if a block's digest doesn't match. |
| `needed(max_ranges)` | Returns what's still to be fetched. With `max_ranges`, the closest ranges are joined to keep the list short. |
| `present()`, `is_present(range)` | Say which whole blocks are verified and durable. |
| `flush()` | Makes everything durable now, as before a planned stop. |
| `publish()` | Reads the file back, checks every block and switches it in. After `NotReady`, fetch what's needed and call it again. |
| `Reader.open(name)` | Opens the published file, and keeps that edition even if another is switched in. |

After a `DiskError`, open the download again. The package reaches the disk only through the `Storage` port, and storage.stet says what it relies on a disk to do.

- demo/main.stet has four sources fetching at once, two of them stale, through two power cuts. Build it with `stet build demo/main.stet -o tmp/demo`, and run `tmp/demo`.
- examples/real_folder provides `Storage` from a real folder. Build it with `stet build examples/real_folder/main.stet -o tmp/real_folder`, and `tmp/real_folder SPEC.md tmp/mirror spec.md` copies a file in scattered pieces.

## How it works
Before a range is written, the journal gets a record that it's changing. Once more than `refetch_limit` bytes are changing, the data is flushed, a record that they're settled is added, and the journal is flushed. So a 100 GB file with a limit of 1 GB takes about 200 flushes, however scattered its pieces are. After a crash, settled bytes aren't read. Each unsettled block is kept if its digest matches, and is needed again if it doesn't.

On four cores, 4 GiB in shuffled 1 MiB pieces took 10 s to receive and publish, in 18 MB of memory, where a plain copy in order took 5 s. A killed download of 24 GiB reopened in under 0.1 s and finished in 96 s.

## What's proved
These hold whatever the disk answers.
- A byte is reported as present only if it's settled. Of the journal's records, only `settled` settles one. The step that settles bytes writes that record only after the data's flush has succeeded, and counts it only after the journal's has.
- A piece that's labeled as another edition is refused, with nothing written and no change in progress.
- When `accept` succeeds on an unpublished download, at most `refetch_limit` bytes are unsettled, and it settles them only when there are more. After `flush` succeeds, none are.
- No call removes the published file, and only `publish` puts another in its place. It does so only once nothing is needed, nothing is unsettled and the read-back has found no damaged block. Once a download is published, `accept` writes nothing.
- The set that tracks the bytes holds exactly those that were added and not removed, and the gaps that it reports are exactly the rest.

## What's only tested
- That the steps above add up to the rules in NOTES.md when the power fails. Random histories of pieces, lies, crashes and disk errors are compared with the simulated disk's durable bytes. The real-folder example also meets a fault at each change of Stet's own fake disk, and a `kill -9` on a real one.
- That `accept` stores a piece's bytes in the right place and counts them as unsettled, and that every settled block is reported as present.
- Recovery: that it checksums only unsettled blocks, discards another edition's progress, loses no more than the limit and survives another crash.
- Comparing blocks with their digests, which catches a source that lies about its edition, and that the read-back covers every block.
- The journal's format, replacing it with its summary, shortening the list of needed ranges, and sources that race.

One case is beyond the package. If a flush fails, and the program is killed before it can note that, the next run writes the doubtful blocks again. Some file systems don't save them even then, though the next flush succeeds, and so those blocks would be reported as present without being durable.
