with Storage = SimulatedDisk.new(sector_size: 2)

fn durable_file(role: Role, contents: [u8]) -> Handle {
  file = Storage.create("a", role, 0)
  Storage.write(file, 0, contents)
  Storage.flush(file)
  Storage.flush_names("a")
  file
}

fn text_of(role: Role) -> Text? { (try Storage.contents("a", role)).utf8_lossy() }

test "a power cut keeps, loses or garbles each unflushed sector, and spares the rest" {
  var outcomes = Set<Text>()
  for seed in 0..200 {
    Storage.write(durable_file(:staged, "aaaaaa"), 1, "bbb")
    Storage.cut_power(seed)
    left = Storage.contents("a", :staged) else panic("the file was durable")
    expect left.starts_with("a") and left.ends_with("aa") and left.size == 6
    outcomes.add(left.utf8_lossy())
  }

  expect ["aaaaaa", "abaaaa", "aabbaa", "abbbaa"].all(outcome => outcomes.has(outcome))
  expect outcomes.size > 4
}

test "an unflushed rename happens entirely or not at all" {
  _ = durable_file(:published, "old")
  _ = durable_file(:staged, "new")
  Storage.rename("a", :staged, :published)
  seed = each(0, 1)
  Storage.cut_power(seed)
  expect text_of(:published) == if seed == 0 { "old" } else { "new" }
  expect (text_of(:staged) is none) == (seed == 1)
}

test "flushing one name's changes neither saves another's nor forgets them" {
  _ = durable_file(:published, "old")
  _ = durable_file(:staged, "new")
  Storage.rename("a", :staged, :published)
  Storage.restart_program()
  Storage.flush_names("b")
  seed = each(0, 1)
  Storage.cut_power(seed)
  expect text_of(:published) == if seed == 0 { "old" } else { "new" }
}

test "a new file's size can survive a power cut" {
  _ = Storage.create("a", :staged, 4)
  Storage.cut_power(1)
  expect Storage.contents("a", :staged) == List.filled(4, u8(0))
}

test "what a failed flush forgot still reads back, until the power is cut" {
  file = durable_file(:staged, "old")
  Storage.write(file, 0, "new")
  Storage.plan(:error, 0)
  expect Storage.flush(file) fails DiskError { .. }
  Storage.flush(file)
  expect text_of(:staged) == "new"
  Storage.cut_power(1)
  expect text_of(:staged) == "old"
}

test "writing again makes up for an error in a flush, but not for a lasting one" {
  file = durable_file(:staged, "old")
  Storage.write(file, 0, "ne")
  fault = each(Fault.error, Fault.lasting_error)
  Storage.plan(fault, 0)
  expect Storage.flush(file) fails DiskError { .. }
  Storage.write(file, 0, "new")
  Storage.flush(file)
  Storage.cut_power(0)
  expect text_of(:staged) == if fault == :error { "new" } else { "olw" }
}

test "a crash fails every call, and a restart closes every handle" {
  file = durable_file(:staged, "old")
  expect Storage.lock("a") is not none and Storage.lock("a") is none
  Storage.plan(:crash, 1)
  Storage.write(file, 0, "new")
  expect Storage.flush(file) fails DiskError { .. }
  expect Storage.open("a", :staged) fails DiskError { .. }

  Storage.restart_program()
  expect Storage.size(file) fails DiskError { .. }
  expect Storage.lock("a") is not none and text_of(:staged) == "new"
  expect Storage.durable_contents("a", :staged) == copy "old".bytes
}

test "each power cut gives a new boot id, and a restart doesn't" {
  var seen = List<BootId>()
  for seed in [0, 0, 1, 2] {
    boot = Storage.boot_id() else panic("this disk can tell")
    Storage.restart_program()
    expect Storage.boot_id() == boot and not seen.has(boot)
    seen.push(boot)
    Storage.cut_power(seed)
  }
}

fn is_readable(start: Size, end: Size) -> Bool {
  file = Storage.open("a", :staged) else panic("it's there")
  var bytes = List.filled(end - start, u8(0))
  Storage.read(file, start, edit bytes) catch DiskError(_) { return false }
  true
}

test "torn bytes fail just the reads that touch them, until they're written again or healed" {
  Storage.write(durable_file(:staged, "abcdef"), 0, "ABCDEF")
  Storage.tear("a", :staged, Range { start: 2, end: 4 })
  if each(true, false) { Storage.cut_power(each(0, 1)) } else { Storage.restart_program() }
  expect is_readable(0, 2) and is_readable(4, 6)
  expect not is_readable(0, 3) and not is_readable(3, 6)

  Storage.write(Storage.open("a", :staged) else panic("it's there"), 2, "x")
  expect is_readable(0, 3) and not is_readable(3, 4)

  text = text_of(:staged)
  Storage.heal("a", :staged, Range { start: 3, end: 4 })
  expect is_readable(0, 6) and text_of(:staged) == text
  Storage.cut_power(0)
  expect is_readable(3, 4)
}

test "bytes are torn again if a power cut loses the write that mended them" {
  file = durable_file(:staged, "old")
  Storage.tear("a", :staged, Range { start: 0, end: 3 })
  Storage.write(file, 0, "new")
  (was_flushed, seed) = (each(true, false), each(0, 1))
  if was_flushed { Storage.flush(file) }
  Storage.cut_power(seed)
  expect is_readable(0, 3) == (was_flushed or seed == 1)
}

test "they aren't torn again if a write from before the tear has been saved since" {
  file = durable_file(:staged, "old")
  Storage.write(file, 0, "abc")
  Storage.tear("a", :staged, Range { start: 0, end: 3 })
  if each(true, false) { Storage.cut_power(1) } else { Storage.flush(file) }
  expect not is_readable(0, 3)

  Storage.write(Storage.open("a", :staged) else panic("it's there"), 0, "new")
  Storage.cut_power(0)
  expect is_readable(0, 3) and text_of(:staged) == "abc"
}

type Change = create(Role, u8) | write(Role, u8) | flush(Role) | rename(Role, Role) | flush_names

fn make_change(name: Str, change: Change) {
  match change {
    :create(role, size) => Storage.close(Storage.create(name, role, size))
    :write(role, at) => Storage.write(Storage.open(name, role) else return, at, "abc")
    :flush(role) => Storage.flush(Storage.open(name, role) else return)
    :rename(from, to) => if Storage.contents(name, from) is not none {
      Storage.rename(name, from, to)
    }
    :flush_names => Storage.flush_names(name)
  }
}

fn current_files() -> List<List<u8>?> { Role.all.map(role => Storage.contents("a", role)) }

fn durable_files() -> List<List<u8>?> { Role.all.map(role => Storage.durable_contents("a", role)) }

test "a cut can keep all of a name's unflushed changes or none, whatever others do" (
  own: List<Change>,
  others: List<Change>,
) {
  for change in own { make_change("a", change) }
  seed = each(0, 1)
  expected = if seed == 0 { durable_files() } else { current_files() }
  for change in others { make_change("b", change) }
  Storage.cut_power(seed)
  expect current_files() == expected
}

test "a file is kept exactly while it has a name or a handle" (steps: List<(Change, u8?)>) {
  for (change, cut) in steps {
    make_change("a", change)
    if cut is some(seed) { Storage.cut_power(seed) }
  }

  if each(true, false) { Storage.restart_program() }
  Storage.flush_names("a")
  var reachable = Set.of(Storage.names.values())
  for opened in Storage.opened.values() {
    if opened is :file(number) { reachable.add(number) }
  }

  expect Set.of(Storage.files.keys()) == reachable
}
