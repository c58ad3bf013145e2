# resumable
This Stet package stores a huge file that arrives in scattered pieces, and lets the download resume after a crash or a power cut. It's meant for programs such as a download mirror, which fetch from several sources at once. Your program does the fetching. The package checks the pieces, writes them in place and tells you which ranges are still needed.

You choose how many bytes you're willing to fetch again after a crash, and it spaces its flushes to match. It reports a range as present only once its bytes are durable. Readers get the previous file until the new one has been verified and switched in.

## Terms
- An **edition** is one version of a file. It's described by its size and the SHA-256 digest of each **block**.
- The **staged file** is the one that pieces are written into. Publishing turns it into the **published file**, which readers get.
- The **journal** is a file that records what the staged file holds.
- A received byte is **unsettled** until the journal records that it's been flushed, and **settled** from then on.
- The **refetch limit** is the most accepted bytes that one crash may cost.

## Downloading a file
Make a program and add the package, where DIR is this folder:
```sh
stet new app tool empty
cd app
stet add DIR mirror/resumable
```

A simulated disk draws a random id, so add the indented line `may use Random` below the package's entry in package.stet. Then put this in src/main.stet, and run `stet run src/main.stet`.

```stet
import mirror/resumable { Download, Edition, Reader }
import mirror/resumable/simulated_disk { SimulatedDisk }
import mirror/resumable/storage { Storage }

fn main() {
  contents = "Pieces may arrive in any order."

  // A real mirror calls Edition.new, with the size and the SHA-256 digest of each block.
  edition = Edition.of(contents, block_size: 8)
  var disk = SimulatedDisk.new()

  with Storage = edit disk {
    var download = Download.open("note.txt", edition, refetch_limit: 10)
    download.accept(edition.id, 8, contents[8..24])  // This passes the limit, so it's flushed.
    download.accept(edition.id, 0, contents[..8])    // This doesn't.
    Console.print("present: {download.present()}")
  }

  disk.cut_power(seed: 0)

  with Storage = edit disk {
    var download = Download.open("note.txt", edition, refetch_limit: 10)
    Console.print("needed: {download.needed()}")
    for range in download.needed() {
      download.accept(edition.id, range.start, contents[range.start..range.end])
    }

    download.publish()
    reader = Reader.open("note.txt") else panic("it was just published")
    Console.print(reader.read(0, reader.size).utf8_lossy())
  }
}
```

It prints:
```text
present: [8..24]
needed: [0..8, 24..31]
Pieces may arrive in any order.
```

| Call | What it does |
|-|-|
| `Download.open(name, edition, refetch_limit, repair)` | It starts or resumes, and `recovery` says what it found. With `repair: true`, it starts a published edition again. |
| `reuse()`, `reuse_from(name)` | They fill blocks from the file that's published under this name, or under another. |
| `needed(max_ranges)` | It returns what's still to be fetched. With `max_ranges`, it joins the closest ranges to keep the list short. |
| `accept(edition_id, at, bytes)` | It stores a piece. Pass the id of the edition that the source says it has. Another edition or a wrong digest gets a `Refusal`. |
| `present()`, `is_present(range)` | They say which whole blocks are verified and durable. |
| `flush()` | It settles everything now, as before a planned stop. |
| `publish()` | It checks every block and switches the file in. After `NotReady`, fetch what's needed and call it again. |
| `Reader.open(name)` | It opens the published file, and keeps that edition even if another is switched in. |

After a `DiskError` from its own disk, open the download again. To update a file, open the new edition and call `reuse()` before you fetch, or `reuse_from` if the last release had another name. To mend a damaged file, do the same with `repair: true`. A finished reuse is remembered, so you can call it after every `open`.

### Disks
The package reaches the disk only through the `Storage` port, and storage.stet says what a provider has to guarantee.
- `SimulatedDisk` is for tests. It can crash, lose its power, and damage or tear bytes. `stet run demo/main.stet` uses it to fetch from four sources through two power cuts.
- examples/real_folder uses a real folder. Build it with `stet build examples/real_folder/main.stet -o tmp/real_folder`, and `tmp/real_folder SPEC.md tmp/mirror spec.md` copies a file in scattered pieces. It also takes `--reuse-from NAME` and `--repair`.

## How it works
Before a range is written, the journal records that it's changing. Once more than the refetch limit is unsettled, the staged file is flushed, and then the journal. So a 100 GB file with a limit of 1 GB takes about 200 flushes. After a power cut, `open` checks only the unsettled blocks, and keeps those that match their digests.

After a failed flush, some file systems go on serving bytes that they'll never save. So `open` copies the received bytes to a new staged file if a flush failed or the journal is missing. It also does so after an interrupted flush or a damaged or partly written record, unless the provider's `boot_id` shows a power cut since. The real-folder example gives no boot id.

On four cores, 4 GiB in shuffled 1 MiB pieces took 10 s to receive and publish, in 18 MB of memory. A killed download of 24 GiB reopened in under 0.1 s, and a copy of 7 GiB took 15 s.

## Limits and remedies
**Failing disks and files that are changed by hand**
- If the journal or settled bytes can't be read, the call fails with a `DiskError`, and no progress is dropped. Try again. If it lasts, drop the download, remove the journal and open it again, which keeps every block that's right and readable. That also gets past an interrupted switch whose file can't be read.
- A journal that's cut between two records, or replaced by an older one, looks intact and can hide a failed flush. Remove such a journal.
- If you restore a published file by hand, and the next `open` fails or is killed, open it for repair. A failed flush of that file isn't remembered.
- `open` doesn't notice that settled or published bytes have changed, if the size is the same. `publish` finds them in a staged file. Open a published one for repair.
- A hard-linked snapshot shares the staged file, so resuming there can change what the original has published. Make a real copy instead.

**Room and time**
- The disk needs room for both the published and the staged file. A copy needs room for the received bytes again, and `open` fails until there is.
- A copy that fails keeps its room until a later `open`.
- `needed` takes time for every gap, even with `max_ranges`, so don't call it before each piece.
- Opening another edition, even the one that readers have, throws away the progress on the one before.

**Reuse**
- Content that has moved by part of a block isn't found.
- After a remembered reuse, a file that's published by hand isn't noticed. Nor is another name's file that's published or replaced, so reuse from a name only once it's published.
- A reuse that meets an unreadable block isn't remembered, so the next reads the file again.

**Providers**
- A download or a reader belongs to the disk that it was opened on, and two providers of one folder count as two disks. On another disk, a call that needs the disk fails, but the download carries on once it's back on its own.
- Dropping either on another disk closes nothing, so a download's name stays in use until its own provider is dropped or the program restarts.
- A copy of a `SimulatedDisk` has its original's id, so a download can write to the wrong one. Make each with `new`, and not from a fake `Random` that repeats itself.
- The real-folder example refuses a link out of its folder, and doesn't keep a file's mode.

## What's proved
NOTES.md has the rules that must always hold. The proofs cover these parts of them, one call at a time, whatever the disk answers. Those about a file's contents suppose that nobody else changes it during the call.

1. **Durability.** Only settled bytes are reported as present, and no call records a byte as newly settled before it has flushed the staged file. A successful `open` has flushed the file that has the settled bytes, and `publish` flushes the one that it switches in. If the journal leaves a flush in doubt, `open` makes the copy before it saves a journal that keeps the progress and forgets the doubt. That copy has every received byte, except for unsettled ones that couldn't be read.
2. **Editions.** A piece that's labeled as another edition is refused, and nothing is written. Reuse stores only whole blocks that have this edition's digests.
3. **Readers.** A reader opens only the published file. No call removes that file, and only `publish` replaces it, once it has checked the new file's size and every block's digest.
4. **The refetch limit.** After an unpublished download accepts a piece or reuses a block, `bytes_at_risk()` is within the limit. Below the limit, those calls flush only to drop settled bytes or to shorten a long journal. After `flush` succeeds, nothing is unsettled.
5. **Checking on resuming.** With a journal, the check reads nothing that's more than a block's length from an unsettled byte. It loses no settled byte, and keeps an unsettled one only if its block matches its digest. With no journal, the copy has just the blocks that are right and readable.
6. **Finishing.** `needed` covers every byte that hasn't been received. Once those ranges have been accepted, with no other piece in between, no byte is needed.
7. **Reuse.** After a reuse that searches the published file and finds no block unreadable, no block is needed that the file has.
8. **Other names.** Reuse opens no existing file but the given name's published one, takes no lock, and changes only the download's own files.
9. **Other disks.** While the provider gives another disk's id, a running download's calls reach no file and leave it as it was, and a reader reads nothing.

Some indexes, sums and preconditions aren't proved safe. They're checked at run time, and would panic.

## What's only tested
Everything else is only tested, and above all that the calls add up to the rules across crashes. Random histories of pieces, lies, kills, power cuts, failed flushes, torn bytes, damaged journals and new editions are compared with the simulated disk's durable bytes. The real-folder example also meets a fault at each change of Stet's own fake disk, and a `kill -9` on a real one.

These are the main things that the proofs leave to tests:
- An honest piece is accepted, and a block is checked when a piece completes it. So "present" is proved to mean settled, but is only tested to mean verified.
- The journal's records read back as they were written, and a torn journal or another edition's is recognized.
- `open` chooses rightly among resuming, starting over and finishing a switch, and goes on with the new file after a copy.
- `bytes_at_risk()` is the number of unsettled bytes, and a reuse keeps to the limit partway through.
- What a reuse remembers stays right.
- Readers get the new file once `publish` succeeds, and an open reader keeps its edition.
- Two disks have different ids, and a download or a reader notes the right one.

To check it all, run `stet prove --thorough` and then `stet test --thorough --scripts`.
