// A run that ends during a flush of the staged file, and what the next one makes of that.
import ../simulated_disk { SimulatedDisk }
import ../storage { DiskError, Storage }
import ./helpers { FailingFlush, first, name, open, publish, published_text, range, second, send }

with Storage = SimulatedDisk.new(sector_size: 2)

test "a flush that fails just before a kill doesn't put zeros in the published file" {
  publish(second)
  var download = open(first, 100)
  send(edit download, first, 0, 8)
  with Storage = FailingFlush { fault: :lasting_error, changes_until_kill: 0 } {
    expect download.flush() fails DiskError { .. }
  }

  Storage.restart_program()
  var reopened = open(first, 100)
  expect reopened.present() == [range(0, 8)] and published_text() == second
  expect Storage.durable_contents(name, :staged) is some(bytes) and bytes.starts_with("abcdefgh")

  send(edit reopened, first, 8, 18)
  reopened.publish()
  Storage.cut_power(0)
  expect published_text() == first
}
