// This file is only here for its proofs, and the package's users can't import it.
import ./range_set { covers }
import ./resumable { Download, Edition, EditionId, Reader }
import ./storage { Storage }

pub type Call = open(Edition, Size) | accept(EditionId, Int, List<u8>) | flush | publish | read

// No call of the package removes the published file, and only `publish` replaces it.
pub fn make_call(edit download: Download, call: Call) {
  claim before Storage.create(_, role, _) { role != :published }
  claim before Storage.remove(_, role) { role != :published }
  claim before Storage.rename(_, from, to) {
    from != :published and (to != :published or call is :publish)
  }

  match call {
    :open(edition, limit) => download = Download.open(download.name, edition, limit)
    :accept(edition, at, bytes) => download.accept(edition, at, bytes)
    :flush => download.flush()
    :publish => download.publish()
    :read => if Reader.open(download.name) is some(reader) { _ = reader.read(0, reader.size) }
  }
}

// Once the ranges that are needed have been accepted, the file is complete.
pub fn fetch_needed(edit download: Download, contents: [u8], max_ranges: Size) {
  require contents.size == download.edition.size and max_ranges > 0 and not download.is_published
  claim if succeeds { download.bytes_needed() == 0 }

  needed = download.needed(max_ranges)
  for done, range in needed {
    invariant download.edition.size == contents.size and not download.is_published
    invariant every offset in 0..contents.size {
      download.has_received(offset) or covers(needed[done..], offset)
    }

    download.accept(download.edition.id, range.start, contents[range.start..range.end])
  }
}
