import resumable { Download, NotReady, Refusal }
import tasks
import ../simulated_disk { SimulatedDisk }
import ../storage { Storage }
import ./helpers { changed, edition_of, filled, first, open, publish, published_text, second }

with Storage = SimulatedDisk.new()

shared port Mirror = Download { accept, reuse, reuse_from, publish }

// Sends all of the second edition in pieces of `size` bytes, or the first under the second's label.
fn serve(contents: Str, size: Size) {
  for start in 0..contents.size by size {
    if not tasks.yield_now() { return }
    piece = contents[start..min(start + size, contents.size)]
    Mirror.accept(edition_of(second).id, start, piece) catch Refusal(_) {}
    Mirror.publish() catch NotReady(_) {}
    expect published_text() == first or published_text() == second
  }
}

test "sources that race, one of them lying, never show a reader a mixture" {
  publish(first)
  with Mirror = open(second, 5) {
    simulate(only: [], () => {
      _ = tasks.map([(second, 3), (first, 2), (second, 4)], ((text, size)) => serve(text, size))
    })
  }

  // The source whose pieces are whole blocks gets each of them in, whatever the others do.
  expect published_text() == second
}

test "a shared download can reuse, with a name or without" {
  publish(first)
  publish("XXXX", "v1")
  with Mirror = open(changed, 5) {
    expect Mirror.reuse() == filled(4) and Mirror.reuse_from("v1") == filled(1)
  }
}
