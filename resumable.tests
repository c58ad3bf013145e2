// The tests that need private names. Those in tests/ see only what a user does.
import ./simulated_disk { Fault, SimulatedDisk }

with Storage = SimulatedDisk.new(sector_size: 8)

const contents = "abcdefghijklmnopqrstuvwxyz0123456789"

fn open_with_short_journal() -> Download {
  var download = Download.open("a", Edition.of(contents, 4), 0)
  download.spare_records = 4
  download
}

test "the journal doesn't grow with the number of pieces" {
  var download = open_with_short_journal()
  for at in 0..contents.size {
    download.accept(download.edition.id, at, contents[at..at + 1])
    expect Storage.contents("a", :journal) is some(journal) and journal.size <= 40 + 6 * 24
  }
}

test "a fault while the journal is shortened loses nothing" {
  var download = open_with_short_journal(), accepted = 0
  Storage.plan(each(Fault.all), each(0..45))
  for at in 0..contents.size {
    download.accept(download.edition.id, at, contents[at..at + 1]) catch DiskError(_) { break }
    accepted += 1
  }

  expect accepted < contents.size
  Storage.cut_power(each(0..4))
  expect open_with_short_journal().needed() is [rest] and rest.start >= accepted
}
