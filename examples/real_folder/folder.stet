// Provides `Storage` from a real folder. A published file is there under its own name, where a web
// server can find it, and the others are hidden beside it, as in .linux.iso.journal.
//
// It uses the system's blocking calls, since the port's operations don't let other tasks run.
import io
import system { Disk, Fs, FsError, OpenMode }
import ../../storage { BootId, DiskError, DiskId, Handle, Role, Storage }

pub shared type Folder {
  id: DiskId,
  path: Path,
  files: Map<Handle, io.File> = Map(),
  last_number: Int = 0,
}

// The folder has to exist.
pub fn Folder.new(path: Path) -> Folder { Folder { id: DiskId.random(), path } }

pub Folder is Storage {
  fn lock(edit self, name: Str) -> Handle? fails DiskError {
    file = open_file(@hidden_path(name, "lock"), :open_or_create) else fail failure(:missing)
    match Disk.lock(file.handle, 0, 1, :exclusive) {
      :done => @keep(file)
      :failed(:busy) => none
      :failed(reason) => fail failure(reason)
    }
  }

  fn open(edit self, name: Str, role: Role) -> Handle? fails DiskError {
    @keep(try open_file(@path_of(name, role), if role == :staged { :write } else { :read }))
  }

  fn create(edit self, name: Str, role: Role, size: Size) -> Handle fails DiskError {
    path = @path_of(name, role)
    remove_file(path)
    file = open_file(path, :create_new) else fail failure(:missing)
    if Disk.resize(file.handle, size) is :failed(reason) { fail failure(reason) }
    @keep(file)
  }

  fn close(edit self, file: Handle) { _ = @files.swap_remove(file) }

  fn size(self, file: Handle) -> Size fails DiskError {
    find(@files, file).size() catch io.Error(e) { fail failure(e.reason) }
  }

  fn read(self, file: Handle, at: Size, edit into: [u8]) fails DiskError {
    match Disk.read_at(find(@files, file).handle, at, edit into) {
      :ok(count) => if count < into.size { fail DiskError { reason: "the file is too short" } }
      :failed(reason) => fail failure(reason)
    }
  }

  fn write(self, file: Handle, at: Size, bytes: [u8]) fails DiskError {
    if Disk.write_at(find(@files, file).handle, at, bytes) is :failed(reason) {
      fail failure(reason)
    }
  }

  fn flush(self, file: Handle) fails DiskError {
    if Disk.sync(find(@files, file).handle, whole: false) is :failed(reason) {
      fail failure(reason)
    }
  }

  fn rename(self, name: Str, from: Role, to: Role) fails DiskError {
    outcome = Fs.rename(:path(@path_of(name, from)), :path(@path_of(name, to)))
    if outcome is :failed(reason) { fail failure(reason) }
  }

  fn remove(self, name: Str, role: Role) fails DiskError { remove_file(@path_of(name, role)) }

  fn flush_names(self, name: Str) fails DiskError {
    if Disk.sync_parent(@path_of(name, :published)) is :failed(reason) { fail failure(reason) }
  }

  // This machine's boot id would only do for a disk of its own. The folder may be a file server's
  // or a host's, whose cache outlives a restart here.
  fn boot_id(self) -> BootId? { none }

  // The path wouldn't do, since two providers of one folder each have their own handles.
  fn disk_id(self) -> DiskId { @id }
}

fn Folder.path_of(self, name: Str, role: Role) -> Path fails DiskError {
  hidden = @hidden_path(name, role.name)
  if role == :published { "{@path}/{name}" } else { hidden }
}

fn Folder.hidden_path(self, name: Str, suffix: Str) -> Path fails DiskError {
  // Such a name could be another download's hidden file.
  if name.starts_with(".") { fail DiskError { reason: "a name can't begin with a dot" } }
  "{@path}/.{name}.{suffix}"
}

fn Folder.keep(edit self, take file: io.File) -> Handle {
  @last_number += 1
  handle = Handle { number: @last_number }
  @files[handle] = file
  handle
}

fn find(files: Map<Handle, io.File>, handle: Handle) -> read io.File fails DiskError {
  files.get(handle) else fail failure(:closed)
}

// Returns none if the file is missing.
fn open_file(path: Path, mode: OpenMode) -> io.File? fails DiskError {
  match Disk.open(:path(path), mode, :default) {
    :ok(file) => io.File.of(file, "{path}")
    :failed(:missing) => none
    :failed(reason) => fail failure(reason)
  }
}

fn remove_file(path: Path) fails DiskError {
  file = open_file(path, :manage) else return
  if Disk.unlink(file.handle) is :failed(reason) { fail failure(reason) }
}

fn failure(reason: FsError) -> DiskError { DiskError { reason: "{reason}" } }
