// The disk that downloads are written to, as a port that the program provides.

pub module

import clock

// A download keeps up to six files under its name.
// - `published`: the complete file that readers get.
// - `staged`: the next edition, which pieces are written into.
// - `journal`: the record of what `staged` holds.
// - `next_staged` and `next_journal`: replacements for those two, while they're being written.
// - `all_clear`: an empty file, without which `staged` isn't trusted to save anything more.
pub type Role = published | staged | journal | next_staged | next_journal | all_clear

// A provider's number for an open file or a lock.
pub data Handle { number: Int }

// A provider's number for the time from one power cut to the next.
pub data BootId { number: u64 }

// What tells one provider from another, since their handles may have the same numbers.
pub data DiskId { number: Int }

// `Random.below` wouldn't do, since a test with generated inputs has it repeat small numbers.
pub fn DiskId.random() -> DiskId uses Random { DiskId { number: clock.random_id(Int.max_value()) } }

pub data DiskError { reason: Text }

DiskError is Shown {
  fn text(self) -> Text { "the disk failed: {@reason}" }
}

// What a provider has to guarantee:
// - A file's writes are durable once `flush` has returned, and so are creations, renames and
//   removals once `flush_names` has. Until then a power cut may keep any of them, in any order.
// - A power cut may leave garbage where an unflushed write went, or bytes that can't be read until
//   they're written again, but nowhere else.
// - While the power stays on, an unflushed write reads back, even to a later run of the program.
// - A rename happens entirely or not at all.
// - A handle stays with its file, even after another file has taken the name.
pub port Storage {
  // Returns none if the name is already locked. Closing the handle unlocks it.
  lock(name: Str) keeps -> Handle? fails DiskError

  // Returns none if there's no such file. Only `staged` is ever written through such a handle.
  open(name: Str, role: Role) -> Handle? fails DiskError

  // Creates a new file of `size` zeros, in place of any that has this name and role.
  create(name: Str, role: Role, size: Size) keeps -> Handle fails DiskError

  // Does nothing if the handle is already closed.
  close(file: Handle)

  size(file: Handle) -> Size fails DiskError

  // Fills `into`, and fails if the file ends first.
  read(file: Handle, at: Size, edit into: [u8]) fails DiskError

  write(file: Handle, at: Size, bytes: [u8]) keeps fails DiskError

  // Covers every write to the file, whoever made it. It's also given handles of `published`.
  flush(file: Handle) keeps fails DiskError

  // Replaces any file that has the role `to`.
  rename(name: Str, from: Role, to: Role) keeps fails DiskError

  // Succeeds if there's no such file.
  remove(name: Str, role: Role) keeps fails DiskError

  flush_names(name: Str) keeps fails DiskError

  // Returns the same id to every run of the program until the power is cut, and then another. It
  // mustn't change while the disk's cache lives on, so return none if you can't be sure.
  boot_id() -> BootId?

  // Returns an id that stays the same for as long as this provider's handles are open, and that no
  // provider with other handles has. One that passes its handles on to another forwards this too.
  disk_id() -> DiskId
}

// An open file or a lock, which is closed if it's dropped while its own disk is provided.
internal unique type Held { pub readonly handle: Handle, pub readonly disk: DiskId }
  cleanup close_on(disk, handle)

internal fn Held.new(handle: Handle) -> Held { Held { handle, disk: Storage.disk_id() } }

// Whether the provider hasn't said that it's this disk.
internal spec fn is_away_from(disk: DiskId) -> Bool {
  every Storage.disk_id() returned provided { provided != disk }
}

internal spec fn was_disk_left_alone() -> Bool {
  Storage.lock never called
    and Storage.open never called
    and Storage.create never called
    and Storage.close never called
    and Storage.size never called
    and Storage.read never called
    and Storage.write never called
    and Storage.flush never called
    and Storage.rename never called
    and Storage.remove never called
    and Storage.flush_names never called
}

// A call has to begin with this if it uses a handle that an earlier call opened.
internal fn Held.check_disk(self) fails DiskError {
  claim fails == is_away_from(@disk)

  if Storage.disk_id() != @disk {
    fail DiskError { reason: "the file is open on another disk" }
  }
}

fn close_on(disk: DiskId, handle: Handle) {
  claim before Storage.close(_) { not is_away_from(disk) }

  if Storage.disk_id() == disk { Storage.close(handle) }
}
