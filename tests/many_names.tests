// A whole mirror on one simulated disk. These run out of time if each name costs more than the one
// before.
import ../simulated_disk { SimulatedDisk }
import ../storage { Storage }
import ./helpers { first, publish, published_text }

with Storage = SimulatedDisk.new()

test "a file is published under each of 20,000 names" {
  set_time_limit(60s)
  for number in 0..20_000 { publish(first, "file {number}") }
  Storage.cut_power(0)
  for number in 0..20_000 { expect published_text("file {number}") == first }
}
