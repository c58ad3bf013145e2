// This file is only here for its proofs, and the package's users can't import it.
import ./file_access { was_flushed }
import ./journal { Journal }
import ./progress { says_settled }
import ./range_set { covers }
import ./resumable { Download, Edition, EditionId, Reader }
import ./storage { Storage }

pub type Call =
  | open(Edition, Size, Bool)
  | accept(EditionId, Int, List<u8>)
  | reuse
  | reuse_from(Text)
  | flush
  | publish
  | read

// Whether nothing was at risk, and the file that's now the staged one has been flushed.
spec fn was_flushed_by_name(download: Download) -> Bool {
  download.bytes_at_risk() == 0
    and last Storage.open(download.name, :staged) returned some(staged)
    and Storage.flush(staged) returned _
}

// Makes any one of the package's calls.
pub fn make_call(edit download: Download, call: Call) {
  spec staged = (old download).staged_handle()

  // No call removes the published file, and only `publish` replaces it.
  claim before Storage.create(_, role, _) { role != :published }
  claim before Storage.remove(_, role) { role != :published }
  claim before Storage.rename(_, from, to) {
    from != :published and (to != :published or call is :publish)
  }

  // Nor does any remove the files that hold the progress.
  claim before Storage.remove(_, role) { role is not :staged | :journal }

  // A journal is always labeled with the edition that's being downloaded.
  claim before Journal.save(name, labeled, _) {
    name == old download.name
      and labeled.id
        == if call is :open(edition, _, _) { edition.id } else { old download.edition.id }
  }

  // Whichever way a record reaches the disk, it settles no byte until the staged file has been
  // flushed. `start_or_resume` claims that of `open`, which has no staged file to begin with.
  claim before Journal.add(_, record) {
    if record == :settled and call is not :open(_, _, _) {
      was_flushed(staged) or (call is :publish and was_flushed_by_name(old download))
    }
  }

  claim before Journal.save(_, _, records) {
    every offset: Int {
      if says_settled(records, offset) and call is not :open(_, _, _) {
        (old download).is_settled(offset) or was_flushed(staged)
      }
    }
  }

  // Nor does a download count a byte as settled until both files have been flushed.
  claim every offset: Int {
    if download.is_settled(offset) and call is not :open(_, _, _) {
      (old download).is_settled(offset) or (was_flushed(staged) and Journal.flush returned _)
    }
  }

  match call {
    :open(edition, limit, repair) => download = Download.open(download.name, edition, limit, repair)
    :accept(edition, at, bytes) => download.accept(edition, at, bytes)
    :reuse => _ = download.reuse()
    :reuse_from(name) => _ = download.reuse_from(name)
    :flush => download.flush()
    :publish => download.publish()
    :read => if Reader.open(download.name) is some(reader) { _ = reader.read(0, reader.size) }
  }
}

// Once the ranges that are needed have been accepted, the file is complete.
pub fn fetch_needed(edit download: Download, contents: [u8], max_ranges: Size) {
  require contents.size == download.edition.size and max_ranges > 0 and not download.is_published
  claim if succeeds { download.bytes_needed() == 0 }

  needed = download.needed(max_ranges)
  for done, range in needed {
    invariant every offset in 0..contents.size {
      download.has_received(offset) or covers(needed[done..], offset)
    }

    download.accept(download.edition.id, range.start, contents[range.start..range.end])
  }
}
