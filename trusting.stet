// Whether the staged file can be trusted: what a run records of each flush, and what the next run
// makes of that.
//
// After a failed flush, the lost bytes still read back, and some file systems never save them even
// if they're written again. So a file whose flush may have failed has to be replaced by a copy.

part of resumable

// Flushes the staged file, and durably records that it succeeded.
fn Download.flush_staged(self, edit journal: Journal, staged: Held) fails DiskError {
  // This tells the next run that the flush may have failed, even if this one gets no chance to. It
  // only matters while the power stays on, so it needn't be flushed.
  before_flush = journal.end
  journal.add(:flushing(Storage.boot_id()))
  Storage.flush(staged.handle) catch e {
    @warn_next_run(edit journal)
    fail e
  }

  // Keeping both records would have the journal shortened sooner, which costs flushes.
  journal.rewind(before_flush)
  journal.add(:settled)
  journal.flush()
}

// A disk that's failing may lose the unflushed `flushing` record too, so the next run is told
// again. That record may be lost or not fit, so it's also told by removing a file, which takes no
// room. The caller already has a failure to report.
fn Download.warn_next_run(self, edit journal: Journal) {
  {
    journal.add(:flush_failed)
    journal.flush()
  } catch _ {}

  Storage.remove(@name, :all_clear) catch _ {}
}

// Whether the disk, when first asked, showed no power cut since that boot.
spec fn may_be_same_boot(boot: BootId?) -> Bool {
  if Storage.boot_id.calls.first() is some(call) and call.result is some(now) {
    boot is none or now is none or now == boot
  }
}

// Whether the journal warns of a failed flush, or may have ended during one with no cut since.
spec fn casts_doubt(records: [Record], ending: Ending) -> Bool {
  records.has(:flush_failed)
    or (ending is :torn(written_in) and may_be_same_boot(written_in))
    or (ending == :intact and records.last() is some(:flushing(boot)) and may_be_same_boot(boot))
}

// Returns false if an earlier run left a warning, or may have been killed before it could.
fn Download.can_trust_staged(self, records: [Record], ending: Ending) -> Bool fails DiskError {
  not records.has(:flush_failed) and not is_flush_in_doubt(records, ending) and @has_all_clear()
}

// Returns whether a flush may have begun and not succeeded, with the power on ever since. A power
// cut ends that doubt, since what reads back after it is what the disk really has.
fn is_flush_in_doubt(records: [Record], ending: Ending) -> Bool {
  match ending {
    :intact => records.last() is some(:flushing(boot)) and not was_power_cut_since(boot)
    // The records that are lost may have told of any flush.
    :torn(boot) => not was_power_cut_since(boot)
  }
}

fn was_power_cut_since(boot: BootId?) -> Bool {
  boot is some(then) and Storage.boot_id() is some(now) and then != now
}

// This has to come before a copy. If the damage passed, the records after it would tell of bytes
// that the copy doesn't have. A `flushing` record keeps up the doubt, in case the copy is cut
// short.
fn Download.replace_torn_journal(self, take records: List<Record>, boot: BootId?) fails DiskError {
  records.push(:flushing(boot))
  _replacement = Journal.save(@name, @edition, records)
}

fn Download.has_all_clear(self) -> Bool fails DiskError {
  Storage.close(Storage.open(@name, :all_clear) else return false)
  true
}

// Only a staged file that's new may be given this.
fn Download.give_all_clear(self) fails DiskError {
  Storage.close(Storage.create(@name, :all_clear, 0))
}
