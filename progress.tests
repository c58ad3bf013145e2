type Offset = Int where 0 <= it <= 10
type Step = change(Offset, Offset) | settle | drop(Offset, Offset)
type ByteState = missing | written | durable

fn between(a: Offset, b: Offset) -> Range { Range { start: min(a, b), end: max(a, b) } }

test "a byte is present exactly when all of its block is durable" (steps: List<Step>) {
  edition = Edition.of("abcdefghij", 4)
  var progress = Progress.new(), model = [ByteState.missing; 10]
  for step in steps {
    match step {
      :change(a, b) => {
        progress.apply(:changing(between(a, b)))
        model[min(a, b)..max(a, b)].fill(:written)
      }
      :settle => {
        progress.apply(:settled)
        for edit state in model {
          if state == :written { state = :durable }
        }
      }
      :drop(a, b) => {
        progress.apply(:dropped(between(a, b)))
        model[min(a, b)..max(a, b)].fill(:missing)
      }
    }

    expect progress.unsettled.byte_count == model.count(state => state == :written)
    for at in 0..10 {
      is_present = model[at / 4 * 4..min(at / 4 * 4 + 4, 10)].all(state => state == :durable)
      expect progress.is_present(edition, between(at, at + 1)) == is_present
      expect progress.present(edition).any(range => range.start <= at < range.end) == is_present
    }
  }

  var replayed = Progress.new()
  for record in progress.summary() { replayed.apply(record) }
  expect replayed.received.runs() == progress.received.runs()
  expect replayed.unsettled.runs() == progress.unsettled.runs()
}

test "nothing past the end of the file is present" {
  edition = Edition.of("abcd", 4)
  var progress = Progress.new()
  progress.apply(:changing(edition.whole_file()))
  progress.apply(:settled)
  expect progress.is_present(edition, between(0, 4))
  expect not progress.is_present(edition, between(0, 5))
}
