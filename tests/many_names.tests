// A whole mirror on one simulated disk. These run out of time if each name costs more than the one
// before.
import ../simulated_disk { SimulatedDisk }
import ../storage { Storage }
import ./helpers { first, publish, published_text }

with Storage = SimulatedDisk.new()

test "a file is published under each of 20,000 names" {
  set_time_limit(60s)
  for number in 0..20_000 { publish(first, "file {number}") }
  Storage.cut_power(0)
  for number in 0..20_000 { expect published_text("file {number}") == first }
}

test "no call is slowed by other names' files, locks, handles or unflushed changes" {
  set_time_limit(60s)
  names = List.filled_by(50_000, number => "file {number}")
  locks = names.map(name => Storage.lock(name) else panic("it's free"))
  files = names.map(name => Storage.create(name, :staged, 1))
  for file in files { Storage.write(file, 0, "a") }
  for file in files { Storage.flush(file) }
  for name in names { Storage.rename(name, :staged, :published) }
  for name in names { Storage.remove(name, :journal) }
  for name in names { expect published_text(name) == "a" }
  for name in names { Storage.flush_names(name) }
  for handle in locks + files { Storage.close(handle) }
  for name in names {
    Storage.restart_program()
    expect Storage.durable_contents(name, :published) == copy "a".bytes
  }
}
