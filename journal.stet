// The file that a download's records are saved in.
//
// It begins with a header of 40 bytes: `magic`, the id of the boot in which it was written (8
// bytes), and the first 24 bytes of the SHA-256 digest of the edition's id and that boot id. If the
// boot isn't known, the header is `magic_without_boot` and the edition's id.
//
// Numbers are little-endian. Each record takes 24 bytes: a range's start and end (8 bytes each), a
// kind (4) and a CRC-32C (4). Each checksum continues from the one before, so a record only counts
// if all that precedes it is intact.
// A `flushing` record has its boot id in place of the start. A record about another name's file is
// 32 bytes longer, since it has that name's SHA-256 digest before its checksum.

import crc
import sha256
import ./edition { Digest, Edition }
import ./progress { Record }
import ./range_set { Range }
import ./storage { BootId, DiskError, Handle, Held, Storage }

const magic = "resume/2"
const magic_without_boot = "resume/1"

// Where each of a record's fields begins. Only some kinds have the digest.
const start_at = 0
const end_at = start_at + 8
const kind_at = end_at + 8
const digest_at = kind_at + 4

const digest_size = 32
const checksum_size = 4

// These numbers are on users' disks, so they mustn't change.
table Kind              | number: u32 | has_digest: Bool = false {
  changing              | 1
  settled               | 2
  dropped               | 3
  published             | 4
  flush_failed          | 5
  flushing_without_boot | 6
  flushing_with_boot    | 7
  unmatched_own         | 8
  searching_own         | 9
  unmatched_other       | 10          | true
  searching_other       | 11          | true
}

// A journal that's open for adding records. After a failure, it mustn't be used again.
pub unique type Journal { file: Held, pub readonly end: Position }

// A place between two records, and what precedes it.
pub type Position { offset: Size, checksum: u32, pub readonly record_count: Size }

pub spec fn Journal.handle(self) -> Handle { @file.handle }

// Atomically and durably replaces the journal with one that has these records.
//
// An earlier run's journal is always replaced and never continued. Its tail may be torn, and if its
// last flush failed, it may read back with records that aren't on the disk.
pub fn Journal.save(name: Str, edition: Edition, records: [Record]) -> Journal fails DiskError {
  // Only a new file, which holds these records and has been flushed, takes the journal's place.
  claim before Storage.rename(renamed, from, to) {
    (renamed, from, to) == (name, :next_journal, :journal)
      and last Storage.boot_id() returned boot
      and any Storage.create(created, role) returned file {
        (created, role) == (name, :next_journal)
          and is_saved(file, encode(edition, boot, records).0)
      }
  }

  claim before Storage.flush_names(_) { Storage.rename returned _ }
  claim if succeeds { Storage.flush_names(name) returned _ }

  (bytes, checksum) = encode(edition, Storage.boot_id(), records)
  file = Held(Storage.create(name, :next_journal, 0))
  Storage.write(file.handle, 0, bytes)
  Storage.flush(file.handle)
  Storage.rename(name, :next_journal, :journal)
  Storage.flush_names(name)
  Journal { file, end: Position { offset: bytes.size, checksum, record_count: records.size } }
}

spec fn is_saved(file: Handle, bytes: [u8]) -> Bool {
  Storage.write(file, 0, bytes) returned _
    and after Storage.write(_, _, _) returned _ { Storage.flush(file) returned _ }
}

// Writes a record, which isn't durable until the next `flush`.
pub fn Journal.add(edit self, record: Record) fails DiskError {
  claim if succeeds { Storage.write(old @file.handle, old @end.offset) returned _ }
  claim before Storage.write(file, _, _) { file == old @handle() }

  (bytes, checksum) = encode_record(record, @end.checksum)
  Storage.write(@file.handle, @end.offset, bytes)
  @end.offset += bytes.size
  @end.checksum = checksum
  @end.record_count += 1
}

// Goes back to where the last record began, so that the next is written over it.
pub fn Journal.rewind(edit self, to: Position) {
  require to.record_count == @end.record_count - 1

  @end = to
}

pub fn Journal.flush(self) fails DiskError {
  claim if succeeds { Storage.flush(@file.handle) returned _ }
  claim before Storage.flush(file) { file == @handle() }

  Storage.flush(@file.handle)
}

// What an earlier run left. A journal is `foreign` if it doesn't begin as this edition's would.
pub type Found = nothing | foreign | records(records: List<Record>, ending: Ending)

// A journal is `torn` if its good records are followed by one that's damaged or partly written. The
// boot is the one in which the journal was written, if the disk knew which.
pub type Ending = intact | torn(BootId?)

pub fn load(name: Str, edition: Edition) -> Found fails DiskError {
  claim if succeeds and result is :records(records, _) {
    every record in records { record.fits(edition.size) }
  }

  file = Held(Storage.open(name, :journal) else return :nothing)
  var bytes = List.filled(Storage.size(file.handle), u8(0))
  Storage.read(file.handle, 0, edit bytes)
  decode(edition, bytes)
}

fn header(edition: Edition, boot: BootId?) -> List<u8> {
  known = boot else return concat([magic_without_boot, edition.id.digest])
  number = known.number.le_bytes()
  digest = sha256.sha256(concat([edition.id.digest, number]))
  concat([magic, number, digest[..24]])
}

fn boot_in_header(bytes: [u8]) -> BootId? {
  BootId { number: try (try bytes.strip_prefix(magic)).le64(0) }
}

// Returns a whole journal, and its last checksum.
fn encode(edition: Edition, boot: BootId?, records: [Record]) -> (List<u8>, u32) {
  var bytes = header(edition, boot)
  var checksum = crc.crc32c(0, bytes)
  for record in records {
    (encoded, next_checksum) = encode_record(record, checksum)
    bytes.extend(encoded)
    checksum = next_checksum
  }

  (bytes, checksum)
}

// Returns the records before the first that's torn.
fn decode(edition: Edition, bytes: [u8]) -> Found {
  boot = boot_in_header(bytes)
  expected = header(edition, boot)
  var rest = bytes.strip_prefix(expected) else return :foreign
  var records = List<Record>(), checksum = crc.crc32c(0, expected)
  while decode_kind(rest) is some(kind) {
    checked = rest.slice(0, kind.checked_size()) else break
    checksum = crc.crc32c(checksum, checked)
    if rest.le32(checked.size) != checksum { break }
    records.push(decode_record(kind, checked, edition.size) else break)
    rest = rest[checked.size + checksum_size..]
  }

  :records(records, if rest.is_empty() { :intact } else { :torn(boot) })
}

// How many of a record's bytes come before its checksum.
fn Kind.checked_size(self) -> Size {
  if @has_digest { digest_at + digest_size } else { digest_at }
}

// Returns a record's bytes, and the checksum that they end with.
fn encode_record(record: Record, checksum_so_far: u32) -> (List<u8>, u32) {
  (kind, start, end): (Kind, u64, u64) = match record {
    :changing(range) => (:changing, u64(range.start), u64(range.end))
    :settled => (:settled, 0, 0)
    :dropped(range) => (:dropped, u64(range.start), u64(range.end))
    :published => (:published, 0, 0)
    :flush_failed => (:flush_failed, 0, 0)
    :flushing(none) => (:flushing_without_boot, 0, 0)
    :flushing(some(boot)) => (:flushing_with_boot, boot.number, 0)
    :unmatched(:own, range) => (:unmatched_own, u64(range.start), u64(range.end))
    :searching(:own) => (:searching_own, 0, 0)
    :unmatched(:other(_), range) => (:unmatched_other, u64(range.start), u64(range.end))
    :searching(:other(_)) => (:searching_other, 0, 0)
  }

  size = kind.checked_size()
  var bytes = List.filled(size + checksum_size, u8(0))
  bytes.store_le64(start_at, start)
  bytes.store_le64(end_at, end)
  bytes.store_le32(kind_at, kind.number)
  if record is :unmatched(:other(digest), _) | :searching(:other(digest)) {
    bytes[digest_at..size].copy_from(digest)
  }

  checksum = crc.crc32c(checksum_so_far, bytes[..size])
  bytes.store_le32(size, checksum)
  (bytes, checksum)
}

fn decode_kind(record: [u8]) -> Kind? {
  number = try record.le32(kind_at)
  Kind.all.first_where(kind => kind.number == number)
}

fn decode_record(kind: Kind, bytes: [u8], file_size: Size) -> Record? {
  require bytes.size == kind.checked_size()

  start = bytes.load_le64(start_at)
  end = bytes.load_le64(end_at)
  is_range = start <= end <= u64(file_size)
  range = if is_range { some(Range { start: Int(start), end: Int(end) }) } else { none }
  match kind {
    :changing => :changing(try range)
    :settled => :settled
    :dropped => :dropped(try range)
    :published => :published
    :flush_failed => :flush_failed
    :flushing_without_boot => :flushing(none)
    :flushing_with_boot => :flushing(BootId { number: start })
    :unmatched_own => :unmatched(:own, try range)
    :searching_own => :searching(:own)
    :unmatched_other => :unmatched(:other(decode_digest(bytes)), try range)
    :searching_other => :searching(:other(decode_digest(bytes)))
  }
}

fn decode_digest(record: [u8]) -> Digest {
  var digest = [u8(0); digest_size]
  digest.copy_from(record[digest_at..])
  digest
}
