// A disk in memory that can lose its power, for demos and for tests of programs that download.
//
// It's as unkind as `Storage` allows. A power cut keeps, loses or garbles each sector of each
// unflushed write separately, and keeps or loses each unflushed change of a name. A flush that
// fails forgets its writes, though they still read back until the power is cut. Bytes only become
// unreadable where you `tear` them.

pub module

import random
import ./range_set { RangeSet }
import ./storage { BootId, DiskError, DiskId, Handle, Role, Storage }

pub type Range = range_set.Range

type Name = (Text, Role)
type Write { at: Size, bytes: List<u8> }

// `current` is what reads see, and `durable` is what a power cut is sure to leave. `stuck` has the
// durable bytes that a lasting error has made unchangeable. `torn` has the bytes that can't be
// read, and `durably_torn` keeps them until the write that mends them is saved.
//
// A file is kept while it's open or has a name, or if a power cut could give it one. So
// `reference_count` counts its handles, its durable names and the unflushed changes that name it.
type File {
  current: List<u8>,
  durable: List<u8>,
  unflushed: List<Write> = [],
  stuck: List<Write> = [],
  torn: RangeSet = RangeSet.new(),
  durably_torn: RangeSet = RangeSet.new(),
  reference_count: Size = 0,
}

// Files are identified by numbers, which are never reused.
type NameChange = link(Name, Int) | rename(Name, Name, Int) | unlink(Name)
type NumberedChange { number: Int, change: NameChange }
type Opened = file(Int) | lock(Text)

// What goes wrong at a change. After a `crash`, every call fails until `restart_program` or
// `cut_power`. An `error` only fails that change, though a write still stores half of its bytes.
//
// A `lasting_error` is an `error`, except in a flush. What that forgets can't be saved even by
// writing it again, until the power is cut. That happens to a file's new blocks on ext4.
pub type Fault = crash | error | lasting_error

// A copy has the same id as its original, so downloads and readers can't tell the two apart.
pub shared type SimulatedDisk {
  id: DiskId,
  sector_size: Size where it > 0,
  files: Map<Int, File> = Map(),
  names: Map<Name, Int> = Map(),
  durable_names: Map<Name, Int> = Map(),
  unflushed_names: Map<Text, List<NumberedChange>> = Map(),
  opened: Map<Handle, Opened> = Map(),
  locked_names: Set<Text> = Set(),
  unreachable_files: List<Int> = [],
  last_number: Int = 0,
  planned_fault: (Fault, Size)? = none,
  power_cut_count: u64 = 0,
  pub readonly has_crashed: Bool = false,
  pub readonly change_count: Int = 0,
  pub readonly flush_count: Int = 0,
  pub readonly bytes_read: Int = 0,
}

pub fn SimulatedDisk.new(sector_size: Size = 512) -> SimulatedDisk uses Random {
  require sector_size > 0

  SimulatedDisk { id: DiskId.random(), sector_size }
}

// Lets `changes` more creations, writes, flushes, renames and removals succeed, and has the next
// one meet the fault.
pub fn SimulatedDisk.plan(edit self, fault: Fault, changes: Size) {
  @planned_fault = (fault, changes)
}

// Ends the program but leaves the power on, so what wasn't flushed is neither lost nor durable.
pub fn SimulatedDisk.restart_program(edit self) {
  for _, opened in replace(edit @opened, Map()) { @release(opened) }
  @planned_fault = none
  @has_crashed = false
}

// Cuts the power and restores it. The seed decides which unflushed changes survive. With 0 none
// does, and with 1 they all do.
pub fn SimulatedDisk.cut_power(edit self, seed: Int) {
  var rng = random.new(seed)
  odds = if seed == 0 { 0.0 } else if seed == 1 { 1.0 } else { rng.float().sqrt() }

  // Changes and files meet their fates in the order that they were made.
  changes = replace(edit @unflushed_names, Map()).values().flat_map(under_name => under_name)
  for unflushed in changes.sorted_by(unflushed => unflushed.number) {
    if rng.chance(odds) {
      @save_name(unflushed.change)
    } else if unflushed.change.named_file() is some(number) {
      @drop_reference(number)
    }
  }

  @names = @durable_names
  for number in @files.keys().sorted() {
    edit file = @files[number]
    for write in replace(edit file.unflushed, []) {
      var at = write.at
      while at < write.at + write.bytes.size {
        end = min((at + 1).round_up(@sector_size), write.at + write.bytes.size)
        if rng.chance(odds) {
          file.save(at, write.bytes[at - write.at..end - write.at])
        } else if seed != 0 and rng.chance(0.25) {
          file.save(at, rng.bytes(end - at))
        }

        at = end
      }
    }

    if rng.chance(odds) { file.durable.grow_to(file.current.size, 0) }
    file.end_flush()
    file.stuck.clear()
    file.current = file.durable
    for run in file.durably_torn.runs() { file.torn.add(run) }
  }

  @power_cut_count += 1
  @restart_program()
  @free_unreachable_files()
}

// Returns what a read of the whole file would, if none of it were torn.
pub fn SimulatedDisk.contents(self, name: Str, role: Role) -> List<u8>? {
  @files[try @names.get((name, role))].current
}

// Returns what would be left of the file if everything unflushed were lost.
pub fn SimulatedDisk.durable_contents(self, name: Str, role: Role) -> List<u8>? {
  @files[try @durable_names.get((name, role))].durable
}

// Inverts a byte that's already durable, as a failing disk might.
pub fn SimulatedDisk.damage(edit self, name: Str, role: Role, at: Size) {
  require @durable_contents(name, role) is some(durable) and at < durable.size
  require @contents(name, role) is some(current) and at < current.size

  edit file = @files[@names[(name, role)]]
  file.current[at] = ~file.current[at]
  file.durable[at] = ~file.durable[at]
}

// Has any read that touches these bytes fail until they're written again, as a power cut may where
// it interrupts a write. If another cut loses that new write, they're torn again, unless a cut or a
// flush has saved a write to them that was made before the tear. So call this after the cut that
// it stands for, and not before.
pub fn SimulatedDisk.tear(edit self, name: Str, role: Role, range: Range) {
  require @contents(name, role) is some(current) and range.end <= current.size

  edit file = @files[@names[(name, role)]]
  file.torn.add(range)
  file.durably_torn.add(range)
}

// Lets torn bytes be read again, unharmed, as when a fault passes.
pub fn SimulatedDisk.heal(edit self, name: Str, role: Role, range: Range) {
  require @contents(name, role) is not none

  edit file = @files[@names[(name, role)]]
  file.torn.remove(range)
  file.durably_torn.remove(range)
}

pub SimulatedDisk is Storage {
  fn lock(edit self, name: Str) -> Handle? fails DiskError {
    @fail_if_crashed()
    if @locked_names.has(name) { return none }
    @new_handle(:lock(name))
  }

  fn open(edit self, name: Str, role: Role) -> Handle? fails DiskError {
    @fail_if_crashed()
    number = try @names.get((name, role))
    @new_handle(:file(number))
  }

  fn create(edit self, name: Str, role: Role, size: Size) -> Handle fails DiskError {
    @begin_change()
    number = @new_number()
    @files[number] = File { current: List.filled(size, u8(0)), durable: [] }
    @change_name(:link((name, role), number))
    @new_handle(:file(number))
  }

  fn close(edit self, file: Handle) {
    if @opened.swap_remove(file) is some(opened) { @release(opened) }
  }

  fn size(edit self, file: Handle) -> Size fails DiskError { @files[@number_of(file)].current.size }

  fn read(edit self, file: Handle, at: Size, edit into: [u8]) fails DiskError {
    stored = @files[@number_of(file)]
    bytes = stored.current.slice(at, at + into.size)
      else fail DiskError { reason: "the file is too short" }
    if stored.torn.has_any(Range { start: at, end: at + into.size }) {
      fail DiskError { reason: "a sector can't be read" }
    }

    into.copy_from(bytes)
    @bytes_read += into.size
  }

  fn write(edit self, file: Handle, at: Size, bytes: [u8]) fails DiskError {
    number = @number_of(file)
    @begin_change() catch e {
      @files[number].write(at, bytes[..bytes.size / 2])
      fail e
    }

    @files[number].write(at, bytes)
  }

  fn flush(edit self, file: Handle) fails DiskError {
    number = @number_of(file)
    is_lasting = @planned_fault is some((:lasting_error, _))
    @begin_change() catch e {
      if not @has_crashed { @files[number].forget_writes(is_lasting) }
      fail e
    }

    @flush_count += 1
    edit flushed = @files[number]
    flushed.durable.grow_to(flushed.current.size, 0)
    for write in replace(edit flushed.unflushed, []) { flushed.save(write.at, write.bytes) }
    flushed.end_flush()
  }

  fn rename(edit self, name: Str, from: Role, to: Role) fails DiskError {
    @begin_change()
    number = @names.get((name, from)) else fail DiskError { reason: "there's no such file" }
    @change_name(:rename((name, from), (name, to), number))
  }

  fn remove(edit self, name: Str, role: Role) fails DiskError {
    @begin_change()
    @change_name(:unlink((name, role)))
  }

  fn flush_names(edit self, name: Str) fails DiskError {
    @begin_change()
    @flush_count += 1
    for unflushed in @unflushed_names.swap_remove(name) else [] { @save_name(unflushed.change) }
    @free_unreachable_files()
  }

  fn boot_id(self) -> BootId? { BootId { number: @power_cut_count } }

  fn disk_id(self) -> DiskId { @id }
}

fn SimulatedDisk.fail_if_crashed(self) {
  if @has_crashed { fail DiskError { reason: "the machine has crashed" } }
}

// Counts a change, and fails if it's the one that a fault was planned for.
fn SimulatedDisk.begin_change(edit self) fails DiskError {
  @fail_if_crashed()
  @change_count += 1
  (fault, changes) = @planned_fault.take() else return
  if changes > 0 {
    @planned_fault = (fault, changes - 1)
    return
  }

  @has_crashed = fault == :crash
  @fail_if_crashed()
  fail DiskError { reason: "input/output error" }
}

fn SimulatedDisk.number_of(self, handle: Handle) -> Int {
  @fail_if_crashed()
  some(:file(number)) = @opened.get(handle) else fail DiskError { reason: "the file isn't open" }
  number
}

fn SimulatedDisk.new_number(edit self) -> Int {
  @last_number += 1
  @last_number
}

fn SimulatedDisk.new_handle(edit self, take opened: Opened) -> Handle {
  match opened {
    :file(number) => @files[number].reference_count += 1
    :lock(name) => @locked_names.add(name)
  }

  handle = Handle { number: @new_number() }
  @opened[handle] = opened
  handle
}

fn SimulatedDisk.release(edit self, opened: Opened) {
  match opened {
    :file(number) => @drop_reference(number)
    :lock(name) => _ = @locked_names.swap_remove(name)
  }
}

fn SimulatedDisk.change_name(edit self, take change: NameChange) {
  _ = apply(edit @names, change)
  if change.named_file() is some(number) { @files[number].reference_count += 1 }
  edit changes = @unflushed_names.get_or_insert(change.name(), [])
  changes.push(NumberedChange { number: @change_count, change })
}

// Makes a change durable. Its reference to a file passes to the name that it gives.
fn SimulatedDisk.save_name(edit self, change: NameChange) {
  for number in apply(edit @durable_names, change) { @drop_reference(number) }
}

fn SimulatedDisk.drop_reference(edit self, number: Int) {
  @files[number].reference_count -= 1
  if @files[number].reference_count == 0 { @unreachable_files.push(number) }
}

fn SimulatedDisk.free_unreachable_files(edit self) {
  for number in replace(edit @unreachable_files, []) { _ = @files.swap_remove(number) }
}

fn File.write(edit self, at: Size, bytes: [u8]) {
  store(edit @current, at, bytes)
  @torn.remove(Range { start: at, end: at + bytes.size })
  @unflushed.push(Write { at, bytes: copy bytes })
}

fn File.save(edit self, at: Size, bytes: [u8]) {
  store(edit @durable, at, bytes)
  @durably_torn.remove(Range { start: at, end: at + bytes.size })
}

fn File.end_flush(edit self) {
  for write in @stuck { store(edit @durable, write.at, write.bytes) }
}

fn File.forget_writes(edit self, is_lasting: Bool) {
  if is_lasting {
    @durable.grow_to(@current.size, 0)
    for write in @unflushed {
      @stuck.push(Write { at: write.at, bytes: copy @durable[write.at..][..write.bytes.size] })
    }
  }

  @unflushed.clear()
}

fn store(edit contents: List<u8>, at: Size, bytes: [u8]) {
  contents.grow_to(at + bytes.size, 0)
  contents[at..at + bytes.size].copy_from(bytes)
}

fn NameChange.name(self) -> Str {
  match self {
    :link(changed, _) | :rename(changed, _, _) | :unlink(changed) => changed.0
  }
}

fn NameChange.named_file(self) -> Int? {
  if self is :link(_, number) | :rename(_, _, number) { number } else { none }
}

// Returns the files that lose a name.
fn apply(edit names: Map<Name, Int>, change: NameChange) -> List<Int> {
  match change {
    :link(name, number) => {
      unlinked = unlink(edit names, name)
      names[name] = number
      unlinked
    }
    :rename(from, to, number) => {
      var unlinked = unlink(edit names, to)
      if names.get(from) == number { unlinked.append(unlink(edit names, from)) }
      names[to] = number
      unlinked
    }
    :unlink(name) => unlink(edit names, name)
  }
}

fn unlink(edit names: Map<Name, Int>, name: Name) -> List<Int> {
  if names.swap_remove(name) is some(number) { [number] } else { [] }
}
