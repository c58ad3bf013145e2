import codec
import sha256
import ./progress { Origin }
import ./simulated_disk { SimulatedDisk }

with Storage = SimulatedDisk.new(sector_size: 16)

// These are from the description in journal.stet, and not from its constants.
const header_size = 40
const kind_offset = 16
const short_record_size = 24
const long_record_size = 56

fn letters() -> Edition { Edition.of("abcdefghij", 4) }

fn sample() -> List<Record> {
  [
    :changing(Range { start: 2, end: 10 }),
    :settled,
    :dropped(Range { start: 0, end: 4 }),
    :changing(Range { start: 0, end: 1 }),
  ]
}

fn other_name() -> Origin { :other(sha256.sha256("v1")) }

fn long_records() -> List<Record> {
  [:searching(other_name()), :unmatched(other_name(), Range { start: 4, end: 8 })]
}

test "records read back, whether they were saved together or added" {
  records = sample()
  split = each(0..=4)
  var journal = Journal.save("a", letters(), records[..split])
  for record in records[split..] { journal.add(record) }
  expect load("a", letters()) == :records(records, :intact)
  expect load("a", Edition.of("abcdefghiJ", 4)) == :foreign
  expect load("b", letters()) == :nothing
}

// These bytes were worked out in Python, from the description in journal.stet.
test "the format doesn't change" {
  (bytes, _) = encode(letters(), none, sample())
  expect codec.hex(bytes)
    == [
      "726573756d652f313515c128d1da65277732b205ae5f3cf9d2b2c7d263124f21c04ae947e188423c",
      "02000000000000000a000000000000000100000096645156",
      "000000000000000000000000000000000200000057ec5de1",
      "0000000000000000040000000000000003000000dd4a9537",
      "00000000000000000100000000000000010000001dd070e2",
    ].join("")
}

// So were these.
test "the format of records about another name doesn't change" {
  (bytes, _) = encode(letters(), none, long_records())
  expect codec.hex(bytes[header_size..])
    == [
      "000000000000000000000000000000000b000000",
      "3bfc269594ef649228e9a74bab00f042efc91d5acc6fbee31a382e80d42388fe332c2352",
      "040000000000000008000000000000000a000000",
      "3bfc269594ef649228e9a74bab00f042efc91d5acc6fbee31a382e80d42388fed384cd45",
    ].join("")
}

// And these.
test "the format of a header with a boot id doesn't change" {
  expect codec.hex(header(letters(), BootId { number: 258 }))
    == "726573756d652f320201000000000000147c3421bdfd04c6ab768a177a93d2144c62efdeb6205533"
}

test "each kind of record keeps its number and its size, and reads back" {
  range = Range { start: 2, end: 10 }
  in_order: List<Record> = [
    :changing(range),
    :settled,
    :dropped(range),
    :published,
    :flush_failed,
    :flushing(none),
    :flushing(BootId { number: 258 }),
    :unmatched(:own, range),
    :searching(:own),
    :unmatched(other_name(), range),
    :searching(other_name()),
  ]
  for index, record in in_order {
    (bytes, _) = encode(letters(), none, [record])
    is_long = record is :unmatched(:other(_), _) | :searching(:other(_))
    expect bytes.le32(header_size + kind_offset) == u32(index + 1)
    expect bytes.size - header_size == if is_long { long_record_size } else { short_record_size }
    expect decode(letters(), bytes) == :records([record], :intact)
  }
}

test "a record with a good checksum but an unknown kind ends the journal" {
  var bytes = header(letters(), none)
  bytes.grow_by(kind_offset, 0)
  bytes.put_le32(each(0, 12))
  bytes.put_le32(crc.crc32c(0, bytes))
  expect decode(letters(), bytes) == :records([], :torn(none))
}

test "the largest offsets read back" {
  top = Size.largest()
  edition = Edition.new(top, top, [[u8(0); 32]])
  last = Range { start: top - 1, end: top }
  origin = each(Origin.own, other_name())
  records: List<Record> = [
    :changing(last),
    :searching(origin),
    :unmatched(origin, last),
    :flush_failed,
    :published,
  ]
  _journal = Journal.save("a", edition, records)
  expect load("a", edition) == :records(records, :intact)
}

test "any boot id reads back, and a record that's been written over leaves no trace" (
  boot: BootId?,
) {
  var journal = Journal.save("a", letters(), sample())
  position = journal.end
  journal.add(:flushing(boot))
  expect load("a", letters()) == :records(sample() + [:flushing(boot)], :intact)

  journal.rewind(position)
  journal.add(:settled)
  expect Storage.contents("a", :journal)
    == encode(letters(), Storage.boot_id(), sample() + [:settled]).0
}

test "a damaged byte ends the journal at its record, as torn in the boot that wrote it" {
  boot = Storage.boot_id()
  _ = Journal.save("a", letters(), sample())
  at = each(0..header_size + sample().size * short_record_size)
  Storage.damage("a", :journal, at)
  Storage.cut_power(0)
  intact = if at < header_size {
    Found.foreign
  } else {
    :records(sample()[..(at - header_size) / short_record_size], :torn(boot))
  }

  expect load("a", letters()) == intact
}

test "a journal of long and short records ends at one that's damaged or cut short" {
  records = long_records() + [:settled] + long_records()
  var bytes = encode(letters(), none, records).0
  expect decode(letters(), bytes) == :records(records, :intact)

  sizes =
    records.map(record => if record == :settled { short_record_size } else { long_record_size })
  index = each(0..records.size)
  start = header_size + sizes[..index].sum()
  at = each(start..start + sizes[index])
  intact = copy records[..index]
  torn = Found.records(intact, :torn(none))
  expect decode(letters(), bytes[..at])
    == if at == start { :records(intact, :intact) } else { torn }
  bytes[at] = ~bytes[at]
  expect decode(letters(), bytes) == torn
}

test "a record with a good checksum but a range outside the file ends the journal" {
  _ = Journal.save("a", letters(), [:settled, :changing(Range { start: 0, end: 11 }), :settled])
  expect load("a", letters()) == :records([:settled], :torn(Storage.boot_id()))
}

test "a power cut leaves the flushed records, and then some of the rest in order" (seed: u16) {
  records = sample()
  var journal = Journal.save("a", letters(), [])
  journal.add(records[0])
  journal.flush()
  for record in records[1..] { journal.add(record) }
  boot = Storage.boot_id()
  Storage.cut_power(seed)
  :records(left, ending) = load("a", letters()) else panic("it was saved")
  expect ending == :intact or ending == :torn(boot)
  expect left.size >= 1 and left == records[..left.size]
}

test "a power cut during a save leaves the old journal or the new one" {
  _ = Journal.save("a", letters(), [:settled])
  Storage.plan(:crash, each(0..5))
  expect Journal.save("a", letters(), sample()) fails DiskError { .. }
  Storage.cut_power(each(0..20))
  expect load("a", letters()) is :records(left, :intact)
    and (left == [:settled] or left == sample())
}
