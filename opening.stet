// Picking up from whatever an earlier run left on the disk.

part of resumable

// What an earlier run left of this edition.
// - `nothing`: none of it is of use, for this reason.
// - `published`: it's been switched in, though that run may have ended before it recorded that.
// - `staged_with_journal` and `staged_without_journal`: there's a staged file of its size.
unique type Leftovers =
  | nothing(why: Recovery)
  | published(file: Held, is_recorded: Bool)
  | staged_with_journal(file: Held, records: List<Record>, ending: Ending)
  | staged_without_journal(file: Held)

// Whether the file was opened or created as the name's staged file, or was renamed to be that.
spec fn is_staged(name: Str, file: Handle) -> Bool {
  Storage.open(name, :staged) returned some(file)
    or Storage.create(name, :staged) returned file
    or (Storage.create(name, :next_staged) returned file
      and Storage.rename(name, :next_staged, :staged) returned _)
}

// Whether the file that has the settled bytes has been flushed, and so have the names.
spec fn Download.was_made_durable(self) -> Bool {
  every offset: Int {
    if @is_settled(offset) {
      Storage.flush_names(@name) returned _
        and if @is_published {
          last Storage.open(@name, :published) returned file and was_flushed(file)
        } else {
          was_flushed(@staged_handle())
        }
    }
  }
}

fn Download.start_or_resume(edit self, take lock: Held, repair: Bool) fails DiskError {
  claim before Journal.add(_, record) {
    if record == :settled {
      any Storage.flush(file) returned _ { is_staged(old @name, file) }
    }
  }

  // Until that record has been added, a new journal settles only what the old one did, or if there
  // was none, what's been durably moved to a new file.
  claim before Journal.save(_, _, saved) {
    Journal.add(_, :settled) returned _ or every offset: Int {
      if says_settled(saved, offset) {
        (last journals.load(old @name, _) returned :records(found, _)
            and says_settled(found, offset))
          or (last journals.load(old @name, _) returned :nothing and was_moved(old @name, offset))
      }
    }
  }

  // A file whose flush may have failed is replaced before the journal forgets that.
  claim before Journal.save(_, _, saved) {
    saved.is_empty()
      or saved.has(:published)
      or Storage.rename(old @name, :next_staged, :staged) returned _
      or (last journals.load(old @name, _) returned :records(found, ending)
        and (not casts_doubt(found, ending)
          or (ending is :torn(boot) and saved == found + [:flushing(boot)])))
  }

  // Nothing else costs a copy.
  claim before Storage.create(name, role, _) {
    role != :next_staged
      or Storage.open(name, :all_clear) returned none
      or last journals.load(name, _) returned :nothing
      or (last journals.load(name, _) returned :records(found, ending)
        and casts_doubt(found, ending))
  }

  claim if succeeds and not old @is_published { @was_made_durable() }
  claim if succeeds and repair and not old @is_published { not @is_published }
  claim if succeeds and (old @staged_handle()) is none and @staged_handle() is some(file) {
    is_staged(@name, file)
  }

  match @find_leftovers() {
    :nothing(why) => @start_over(lock, why)
    :published(file, is_recorded) => {
      // Even a repair finishes a switch, or a power cut could take the file back from its readers.
      if not repair or not is_recorded { @adopt_published(file, is_recorded) }
      if repair { @start_over(lock, :fresh) }
    }
    :staged_with_journal(file, records, ending) => @resume_with_journal(lock, file, records, ending)
    :staged_without_journal(file) => @resume_without_journal(lock, file)
  }
}

// Replays the journal into `progress`, and works out what's left. It changes nothing on the disk.
fn Download.find_leftovers(edit self) -> Leftovers fails DiskError {
  (records, ending) = match journals.load(@name, @edition) {
    :nothing => return :staged_without_journal(@open_whole(:staged) else return :nothing(:fresh))
    :foreign => return :nothing(:other_edition)
    :records(found, found_ending) => (found, found_ending)
  }

  @progress = Progress.replay(records)
  if records.has(:published) {
    file = @open_whole(:published) else return :nothing(:file_lost)
    return :published(file, is_recorded: true)
  }

  if @interrupted_switch() is some(file) { return :published(file, is_recorded: false) }

  // Starting over would forget a reuse that filled nothing.
  if @progress.received.byte_count == 0 and @progress.unmatched.is_empty() {
    return :nothing(:fresh)
  }

  staged = @open_whole(:staged) else return :nothing(:file_lost)
  :staged_with_journal(staged, records, ending)
}

// The new journal claims nothing, so it's true of whichever staged file a crash leaves.
fn Download.start_over(edit self, take lock: Held, why: Recovery) fails DiskError {
  claim before Journal.save(_, _, records) { records.is_empty() }
  claim before Storage.create(_, role, _) {
    if role == :staged { Journal.save(old @name) returned _ }
  }

  // Pieces are only written to a file that's durably there, under its name.
  claim if succeeds {
    after Storage.create(_, role, _) returned file {
      (role == :all_clear or Storage.flush(file) returned _)
        and Storage.flush_names(@name) returned _
    }
  }

  journal = Journal.save(@name, @edition, [])
  Storage.remove(@name, :next_staged)
  staged = Held(Storage.create(@name, :staged, @edition.size))
  Storage.flush(staged.handle)
  @give_all_clear()
  Storage.flush_names(@name)
  @progress = Progress.new()
  @is_published = false
  @recovery = why
  @files = Files { lock, staged, journal }
}

fn Download.adopt_published(edit self, file: Held, is_recorded: Bool) fails DiskError {
  proved require is_recorded or every offset in 0..@edition.size { @progress.is_settled(offset) }

  // It may have been restored by hand since it was switched in.
  Storage.flush(file.handle)
  if is_recorded { Storage.flush_names(@name) } else { @finish_switch() }
  @is_published = true
  @recovery = :published
}

// Believes the journal about the settled bytes, and checks the others.
fn Download.resume_with_journal(
  edit self,
  take lock: Held,
  take staged: Held,
  take records: List<Record>,
  ending: Ending,
) fails DiskError {
  var unreadable = RangeSet.new()
  if not @can_trust_staged(records, ending) {
    if ending is :torn(boot) { @replace_torn_journal(records, boot) }
    staged = @move_received_to_new_file(staged, edit unreadable)
    @give_all_clear()
  }

  var files = Files { lock, staged, journal: Journal.save(@name, @edition, @progress.summary()) }
  is_fresh = @progress.received.byte_count == 0
  @recovery = if is_fresh { :fresh } else { @settle_or_drop_unsettled(edit files, unreadable) }
  @files = files
}

// Whether the byte's block has been verified, and is durable in a new staged file.
spec fn was_moved(name: Str, offset: Int) -> Bool {
  Storage.rename(name, :next_staged, :staged) returned _
    and any copy_matching_blocks(_, to, _) returned blocks {
      covers(blocks, offset)
        and Storage.create(name, :next_staged) returned to.handle
        and Storage.flush(to.handle) returned _
    }
}

// With no journal, only a digest can vouch for a block. The staged file's last flush may have
// failed too, so the blocks that match are moved to a new one.
fn Download.resume_without_journal(edit self, take lock: Held, take found: Held) fails DiskError {
  claim before Journal.save(_, _, saved) {
    every offset: Int {
      if says_settled(saved, offset) { was_moved(old @name, offset) }
    }
  }

  claim before Storage.rename(_, _, to) {
    if to == :staged {
      Storage.flush_names(old @name) returned _
        and after Storage.write(file, _, _) returned _ { Storage.flush(file) returned _ }
    }
  }

  // Otherwise a power cut could bring the journal back, to describe the new file wrongly.
  Storage.flush_names(@name)

  var kept = List<Range>()
  staged = @replace_staged(next => { kept = copy_matching_blocks(found, next, @edition) })
  @give_all_clear()

  @progress = Progress.new()
  for done, block in kept {
    invariant every offset: Int { @has_received(offset) == covers(kept[..done], offset) }

    @progress.apply(:changing(block))
  }

  @progress.apply(:settled)
  @recovery = :resumed(@edition.digests.size, kept.size)
  @files = Files { lock, staged, journal: Journal.save(@name, @edition, @progress.summary()) }
}

spec fn was_found_right(offset: Int) -> Bool {
  any Download.rewrite_block_if_right(_, _, block) returned true { block.has(offset) }
}

// Settles the unsettled bytes that a digest vouches for, and drops the rest. `unreadable` has those
// that a move has left behind.
fn Download.settle_or_drop_unsettled(edit self, edit files: Files, unreadable: RangeSet) -> Recovery
    fails DiskError {
  claim before Journal.add(_, record) {
    if record == :settled { Storage.flush((old files).staged.handle) returned _ }
  }

  // Only a block that has an unsettled byte is read.
  claim before Storage.read(_, at, bytes) {
    any block: Range {
      block.start <= at
        and at + bytes.size <= block.end
        and block.size() <= old @edition.block_size
        and (old @progress).has_unsettled(block)
    }
  }

  // No settled byte is lost, and an unsettled one is kept only if its block was found to be right.
  claim @keeps_settled(old self)
  claim every offset: Int {
    if @is_settled(offset) and not (old self).is_settled(offset) { was_found_right(offset) }
  }

  doubtful = @progress.unsettled_blocks(@edition)
  var lost = List<Range>(), checked = 0, kept = 0
  for done, block in doubtful {
    invariant every offset: Int {
      if covers(lost, offset) { @progress.unsettled.has(offset) }
    }

    invariant every offset: Int {
      if @progress.unsettled.has(offset) and covers(doubtful[..done], offset) {
        covers(lost, offset) or was_found_right(offset)
      }
    }

    // A block that was never complete can't match its digest, so it isn't read.
    is_complete = @progress.received.has_all(block)
    if is_complete { checked += 1 }
    if is_complete and not unreadable.has_any(block) and @rewrite_block_if_right(files, block) {
      kept += 1
    } else {
      lost.append(@progress.unsettled.parts_in(block))
    }
  }

  @drop(edit files, lost)

  // Either way both files are flushed. Someone may have written settled bytes again by hand, and
  // the next crash shouldn't have these blocks read again.
  if kept > 0 { @settle(edit files) } else { @flush_staged(edit files.journal, files.staged) }

  :resumed(checked, kept)
}

// Returns whether a block can be read and matches its digest, and if so writes its unsettled bytes
// again. Reading them doesn't show that they're on the disk, and if an earlier flush failed,
// another one would skip them.
fn Download.rewrite_block_if_right(self, files: Files, block: Range) -> Bool fails DiskError {
  spec first = block.start / @edition.block_size
  spec end = block.end.ceil_div(@edition.block_size)

  claim every contents: List<u8> {
    if succeeds and contents.size == @edition.size and reads_as(files.staged.handle, contents) {
      result
        == (Storage.read never failed
          and every index in first..end { @edition.matches_block(contents, index) })
    }
  }

  // A failed read is only passed over if it was of unsettled bytes.
  claim if succeeds {
    every read_parts(_, parts, _, _) failed _ {
      every offset: Int {
        if covers(parts, offset) { not @is_settled(offset) }
      }
    }
  }

  // A power cut may have torn the unsettled bytes. A failure in the others is reported, since it
  // may pass.
  var bytes = List.filled(block.size(), u8(0))
  unsettled = @progress.unsettled.parts_in(block)
  read_parts(files.staged, @progress.unsettled.gaps_in(block), block, edit bytes)
  read_parts(files.staged, unsettled, block, edit bytes) catch DiskError(_) { return false }
  if not @edition.wrong_blocks(block.start, bytes).is_empty() { return false }

  piece = Piece { at: block.start, bytes }
  for part in unsettled {
    Storage.write(files.staged.handle, part.start, piece.part(part))
  }

  true
}
