# resumable
A durable progress record for huge files that arrive in scattered pieces. It accepts byte ranges in any order and writes them in place, flushes only as often as your tolerance for refetching requires, and after a power cut checksums just the blocks that are in doubt. Readers get the previous file until the new one has been verified and switched in. An update or a repair need only fetch the blocks that a published file lacks, even if that has another name.

## Using it
Add it with `stet add DIR mirror/resumable`, where DIR is this folder. It needs no permissions, except that `SimulatedDisk.new` and `DiskId.random` draw a random number. To call those, add `may use Random` below its entry in package.stet.

```stet
import mirror/resumable { Download, Edition, Reader }
import mirror/resumable/simulated_disk { SimulatedDisk }
import mirror/resumable/storage { Storage }

fn main() {
  contents = "Pieces may arrive in any order."

  // A real mirror calls Edition.new, with the size and the SHA-256 digest of each block.
  edition = Edition.of(contents, block_size: 8)
  var disk = SimulatedDisk.new()

  with Storage = edit disk {
    var download = Download.open("note.txt", edition, refetch_limit: 10)
    download.accept(edition.id, 8, contents[8..24])  // This passes the limit, so it's flushed.
    download.accept(edition.id, 0, contents[..8])    // This doesn't.
    Console.print("present: {download.present()}")   // present: [8..24]
  }

  disk.cut_power(seed: 0)

  with Storage = edit disk {
    var download = Download.open("note.txt", edition, refetch_limit: 10)
    Console.print("needed: {download.needed()}")  // needed: [0..8, 24..31]
    for range in download.needed() {
      download.accept(edition.id, range.start, contents[range.start..range.end])
    }

    download.publish()
    reader = Reader.open("note.txt") else panic("it was just published")
    Console.print(reader.read(0, reader.size).utf8_lossy())
  }
}
```

| Call | What it does |
|-|-|
| `Download.open(name, edition, refetch_limit, repair)` | Starts or resumes. `recovery` says what it found. A crash costs at most `refetch_limit` accepted bytes. With `repair: true`, an edition that's already published is started again. |
| `reuse()` | Fills blocks from the published file. It returns how many it `filled`, and how many published blocks were `unreadable`. |
| `reuse_from(name)` | Does the same with the file that's published under that name, on the same disk. |
| `accept(edition_id, at, bytes)` | Stores a piece. Pass the id of the edition that its source says it has. It fails with a `Refusal` if that's another edition, or if a block's digest doesn't match. |
| `needed(max_ranges)` | Returns what's still to be fetched. With `max_ranges`, the closest ranges are joined to keep the list short. |
| `present()`, `is_present(range)` | Say which whole blocks are verified and durable. |
| `flush()` | Makes everything durable now, as before a planned stop. |
| `publish()` | Reads the file back, checks every block and switches it in. After `NotReady`, fetch what's needed and call it again. |
| `Reader.open(name)` | Opens the published file, and keeps that edition even if another is switched in. |

After a `DiskError` from its own disk, open the download again. The package reaches the disk only through the `Storage` port, and storage.stet says what it relies on a disk to do.

- `SimulatedDisk` is for testing your own programs. It can `plan` a crash or an error, `restart_program`, `cut_power` and `damage` a byte. After `tear(name, role, range)`, a read that touches those bytes fails, until they're written again or you `heal` them.
- demo/main.stet has four sources fetching at once, two of them stale, through two power cuts. Build it with `stet build demo/main.stet -o tmp/demo`, and run `tmp/demo`.
- examples/real_folder provides `Storage` from a real folder. Build it with `stet build examples/real_folder/main.stet -o tmp/real_folder`, and `tmp/real_folder SPEC.md tmp/mirror spec.md` copies a file in scattered pieces. It reuses what's published and reports what that saved. `--reuse-from NAME` reuses another file in the folder instead, and `--repair` mends a damaged copy.

### Updating and repairing
```stet
import mirror/resumable { Download, Edition }
import mirror/resumable/simulated_disk { SimulatedDisk }
import mirror/resumable/storage { Storage }

fn fetch(contents: Str, repair: Bool = false) {
  edition = Edition.of(contents, block_size: 4)
  var download = Download.open("note.txt", edition, refetch_limit: 100, repair: repair)
  reuse = download.reuse()
  Console.print("filled {reuse.filled}, needed {download.needed()}")
  for range in download.needed() {
    download.accept(edition.id, range.start, contents[range.start..range.end])
  }

  download.publish()
}

fn main() {
  var disk = SimulatedDisk.new()
  with Storage = edit disk {
    fetch("abcdefghijklmnopqr")  // filled 0, needed [0..18]
    fetch("abcdXXXXijklmnopqr")  // filled 4, needed [4..8]
  }

  disk.damage("note.txt", :published, at: 9)
  with Storage = edit disk {
    fetch("abcdXXXXijklmnopqr", repair: true)  // filled 4, needed [8..12]
  }
}
```

`reuse` cuts the published file into blocks of the download's block size, and reads each at most once. Each block that lacks a byte is filled from one that has its digest, wherever that lies, just as if you'd supplied it whole. A published block that can't be read is skipped. Readers get the existing file until you publish, so the disk needs room for both.

You can call it after every `open`. Once it has finished with no unreadable block, it reads nothing more, in this run or a later one, unless a block that was whole by then is needed again, the journal is removed or the download starts from nothing. Remembering that costs no flush, so a crash before the next flush may forget it.

It has three limits:
- Content that has moved by part of a block isn't found.
- A file that's published by hand after a remembered reuse isn't noticed.
- Nor is another name's file, if it's published or replaced after a remembered reuse from that name.

`repair` only matters where `open` would have found this edition published. It then reports `fresh`, and does so again if you still pass it once the repair has been published. An unfinished repair resumes with or without it.

### A release with a new name
```stet
import mirror/resumable { Download, Edition }
import mirror/resumable/simulated_disk { SimulatedDisk }
import mirror/resumable/storage { Storage }

fn main() {
  with Storage = SimulatedDisk.new() {
    var previous = Download.open("disc-1.0.iso", Edition.of("abcdefghijklmnopqr", 4), 100)
    previous.accept(previous.edition.id, 0, "abcdefghijklmnopqr")
    previous.publish()

    var download = Download.open("disc-1.1.iso", Edition.of("abcdXXXXijklmnopqr", 4), 100)
    reuse = download.reuse_from("disc-1.0.iso")
    Console.print("filled {reuse.filled}, needed {download.needed()}")  // filled 4, needed [4..8]
    download.accept(download.edition.id, 4, "XXXX")
    download.publish()
  }
}
```

`reuse_from` only reads that name's published file, so a download of that name may be open, and its unfinished bytes are never used. If nothing is published there, it fills nothing. With the download's own name, it's the same as `reuse()`.

Each name is remembered separately, so you can try several after every `open`. A reuse from one neither stops a reuse from another nor makes it read again.

### More than one disk
A download or a reader belongs to the disk that it was opened on. While another is provided, a call that needs the disk fails with a `DiskError`, and reads and changes no file. That doesn't stop the download, which carries on once its own disk is provided.

Disks are told apart by `Storage.disk_id`. A provider of your own can draw `DiskId.random()` when it's made, and one that wraps another forwards the call. There are three limits:
- Dropping a download or a reader while another disk is provided closes nothing on either disk. So the download's name stays in use until its own provider is dropped or the program restarts.
- A copy of a `SimulatedDisk` has its original's id, so nothing stops a download from writing to the wrong one of the two. Make each disk with `new`, and not from a fake `Random` that repeats itself.
- Two providers of the same folder count as two disks.

## How it works
Before a range is written, the journal gets a record that it's changing. Once more than `refetch_limit` bytes are changing, the data is flushed, a record that they're settled is added, and the journal is flushed. So a 100 GB file with a limit of 1 GB takes about 200 flushes, however scattered its pieces are. A source that sends wrong bytes adds one when settled bytes have to be dropped, and a journal that has 50,000 records to spare is shortened with two. After a crash, settled blocks aren't read, except for the copy below. Each unsettled block is kept if its digest matches, and is needed again if it doesn't.

Someone may have mended or restored a file by hand without flushing it, so resuming and publishing each flush the staged file and the journal, even if nothing is at risk. Opening a published edition flushes that file and its name. Until that call has succeeded, such bytes are as unsafe as any unflushed write. If you've restored a *published* file, and the next `open` fails or is killed, open it for repair, since a failed flush of that file isn't remembered.

On four cores, 4 GiB in shuffled 1 MiB pieces took 10 s to receive and publish, in 18 MB of memory, where a plain copy in order took 5 s. A killed download of 24 GiB reopened in under 0.1 s and finished in 96 s.

A finished reuse journals the blocks that it couldn't fill, and the next one from that name only looks if some other block is needed. Another name is journaled as its SHA-256 digest. Reusing 8 GiB in 1 MiB blocks took 20 s and 19 MB. It holds one block at a time, and under 200 bytes for each that's needed.

### When the received bytes are copied
After a flush has failed, some file systems go on serving bytes that they'll never save, even if those are written again. So `open` copies what's been received to a new file in these cases:
- A run ended during a flush of the staged file, nothing in the journal shows that the flush succeeded, and the power may have stayed on since. To tell that, each such flush is preceded by a record with the disk's `boot_id`, which costs a small write and no flush.
- A run left a warning that such a flush had failed, in the journal or by removing the `all_clear` file.
- The journal has a damaged or partly written record, which may hide such a flush, and the power may have stayed on since. To tell that, each journal begins with the `boot_id` of the run that wrote it.
- There's no journal. Only the blocks that match their digests are then copied.

A kill at any other time costs no copy. Nor does a power cut, even one that interrupts a flush or garbles a record, if `boot_id` shows that there was one. The simulated disk's does. A provider that returns none, as examples/real_folder does, gets the copy. For a machine's own disk on Linux, yours can return 64 bits of the kernel's `boot_id`.

A journal that's cut short exactly between two records, or replaced by an older one, looks intact. That can hide a failed flush if the run was killed before it left a warning, so remove such a journal.

The copy reads and writes each received byte once, takes two more flushes, or four if the journal isn't intact, and fetches nothing. It needs room for those bytes twice, and `open` fails until there is. If that `open` is interrupted, the next may copy them again. With 7 GiB received, it took 15 s and 20 MB of memory.

### Bytes that can't be read
A power cut can leave a sector that was being written unreadable until it's written again. Bytes that weren't settled and can't be read are just needed again. Their block counts as checked and not kept, and its settled bytes and all other blocks are unaffected.

That doesn't extend to the journal or to settled bytes, even if they share a torn sector with newer ones. A failed read of those is a `DiskError` that costs nothing, since it may pass, so try again. If it lasts, stop the download, remove the journal, and open it again. Until then, unreadable settled bytes are still reported as present.

When there's no journal and the staged file has the edition's size, `open` checks every block against its digest, and reports `resumed`. Blocks that match are copied to a new file, and are present. Those that don't, or can't be read, are needed whole. Readers keep the previous file, and any reuse is forgotten. If that `open` is interrupted, the next keeps as much. With 4 GiB, it took 12 s and 18 MB of memory.

## What's proved
The rules are those in NOTES.md, and this section says which part of each is proved. A proof covers one call, whatever the disk answers. That the calls add up to the rules when the power fails is only tested.

A received byte is *unsettled* until the journal records that it's been flushed, and *settled* from then on. The *staged file* is the one that pieces are written into.

Three gaps apply throughout, and tests cover them:
- Accepting, reusing, flushing and recovering share one routine for settling bytes, whose order of steps is proved. That each of them uses it is only tested.
- The proofs about the refetch limit go by `bytes_at_risk()`. That's proved to be 0 exactly when nothing is unsettled, but is otherwise only tested to be the right count.
- After `open` has copied the received bytes, it's only tested that the download goes on to write and flush the new file, and not the old one.

**What's present (rule 1)**
- Only settled bytes are reported as present, and a stopped download reports none.
- No call records a byte as newly settled without having flushed the staged file first.
- The settling routine flushes the staged file, adds its record and flushes the journal, in that order. Only then does it count the bytes as settled.
- A new journal is written and flushed before it replaces the old one.
- A piece's new bytes are written at their own offsets, after the record that they're changing, and start out unsettled. A piece overwrites a settled byte only after the journal has durably dropped it.
- Starting over saves an empty journal before it replaces the staged file.

**Failed flushes (rule 1)**
- Before it flushes, the settling routine records that a flush is starting, with the disk's boot id.
- If the journal warns of a failed flush, or ends as a flush was starting and the disk shows no power cut since, a resuming `open` replaces the staged file with a copy before it saves a journal that forgets that. The only other possible cause of a copy is a missing `all_clear` file or journal. That a journal which isn't intact reads as if a flush was starting is only tested.
- The copy has every received byte at the same offset, except for unsettled ones that couldn't be read. It's flushed before it replaces the staged file.

**Unreadable bytes (rules 4 and 6)**
- `accept` never reads a byte that's still needed.
- An unsettled block passes recovery's check exactly if it can be read and its digest matches. The check only carries on from a failed read if those bytes were unsettled.

**Editions and readers (rules 2 and 3)**
- A `Reader` is opened on the published file, and on no other.
- A piece that's labeled as another edition is refused, with nothing written and no change in progress. Each journal is labeled with the edition that's being downloaded.
- No call removes the published file, and only `publish` puts another in its place. Once a download is published, `accept` writes nothing.
- `publish` switches a file in only once every byte has been received and flushed, and it has found the file's size and every block's digest to be this edition's. That supposes that nobody else changes or replaces the file during the call.

**Flushes (rule 4)**
- After `accept` succeeds on an unpublished download, at most `refetch_limit` bytes are at risk.
- `accept` flushes nothing unless that limit is passed, it drops a settled byte, or it shortens a long journal after a block's pieces fail its digest.
- After `flush` succeeds, nothing is unsettled. It flushes nothing if that was already so.

**Rechecking (rule 5)**
- Where there's a journal, recovery's check of the staged file reads nothing that's more than a block's length from an unsettled byte. That it reads just the unsettled blocks is only tested.
- It loses no settled byte, and keeps an unsettled one only if its block matches its digest.

**What's needed (rule 6)**
- `needed` covers every byte that hasn't been received, in at most `max_ranges` ranges. If it returns fewer ranges than that, it covers no other byte.
- Once all of those ranges have been accepted, with no other piece in between, no byte is needed.
- `publish` fails with `incomplete` exactly when an unpublished download lacks a byte.

**Reuse and repair (rules 2, 3, 7 and 8)**
- `reuse()` is `reuse_from` with the download's own name.
- Reuse opens no existing file but the one that's published under the given name, and takes no lock. It changes only the download's own files, and neither removes nor replaces a published one.
- A running download searches that file exactly if it needs a byte that it doesn't remember the file to lack. Otherwise reuse reads, writes and fills nothing. That it remembers rightly is only tested.
- After a search that reports no unreadable block, no block is needed that has the size and the digest of one of that file's blocks. That supposes that nobody changes the file during the call.
- A search that couldn't read a block isn't remembered, and a search's records change nothing that's remembered of another name.
- Reuse stores only whole blocks that have this edition's digests. If it succeeds, it has added nothing to what's needed.
- After a reuse that fills a block, at most `refetch_limit` bytes are at risk. It flushes nothing unless that limit is passed or it drops a settled byte. That it keeps to the limit partway through is only tested.
- Reuse fails on a stopped download, and on its own disk leaves a download stopped exactly when it fails.
- Opening for repair never gives a download that counts as published.

**Other disks (rule 9)**
- While the provider gives another disk id, a running download's calls reach no file, and leave the download as it was. That they then fail is only tested.
- A `Reader` then reads nothing, and fails unless it's asked for bytes past the file's end.
- Dropping either closes a handle only if the provider gives the id that was noted with it. That the right id is noted, and that two disks have different ones, is only tested.

**Files written by hand (rule 1)**
- If `open` succeeds with any byte settled, it has flushed the file that holds that byte, and the names.
- `publish` flushes the file that it has verified before it switches that in.

**A missing journal (rule 5)**
- The copy has only whole blocks with this edition's digests, and has every such block that could be read. It's flushed before it replaces the staged file, and the journal's removal is made durable before that too.
- The new journal settles only blocks of that copy. That `open` makes the copy, and reports all of its blocks as present, is only tested.

## What's only tested
- That readers get the new file once `publish` succeeds, and that a disk error in `accept`, `flush` or `publish` stops the download.
- That what reuse remembers stays right through crashes, disk errors, damage and new editions, and is kept when it should be. Random histories of updates and repairs, from one name and from several, compare what's needed with the published bytes, and check that those stay the same until `publish`.
- That a reuse and the other name's own download don't disturb each other, and that a reuse with no name leaves the same journal as it always has.
- That reuse's counts and flushes are those of supplying each block by hand, that it reads no published byte twice, and that half a million identical blocks take little time. That a repair starts from nothing, and that the option changes nothing else.
- That the steps above add up to the rules when the power fails, so that a crash costs no more than the limit. Random histories of pieces, lies, crashes, disk errors, torn bytes and changes of edition are compared with the simulated disk's durable bytes, and with a count of the flushes that each piece should cost. The real-folder example also meets a fault at each change of Stet's own fake disk, and a `kill -9` on a real one.
- That what's present or published is durable however flushes fail and whenever runs are killed, and that a kill at any other time leaves no `flushing` record behind.
- That this still holds if the journal is damaged or removed, or the staged file is rewritten by hand, and that an interrupted `open` with no journal loses no good block.
- That the simulated disk's time grows in step with its names.
- That torn bytes which weren't settled cost only their blocks' unsettled bytes, and never keep a download from finishing, and that unreadable settled bytes or an unreadable journal cost nothing.
- That nothing present is lost while any kinds of disk call keep failing, that the next run learns of a failed flush, and that a download only reaches the disk while its name is locked.
- That an honest piece is accepted, that a block is compared with its digest when a piece completes it, and that every settled block is reported as present. So "present" is proved to mean settled, but is only tested to mean verified.
- How recovery chooses to resume, to start over or to finish a switch. That includes discarding another edition's progress, and reading nothing else while it resumes.
- The journal's bytes: that records read back as they were written, that a torn one ends it, and that another edition's is recognized. The proofs are about the records that go in and come out.
- How often the journal is shortened and how long it can get, that a shortened list of needed ranges adds the fewest bytes, that a `Reader` keeps its edition, and sources that race.

Some indexes, sums and preconditions aren't proved safe. They're checked at run time, and would panic.
