// A disk whose syncs can be held up, or made to fail.
//
// A scene's own slow disk stops the whole server. On a real one, everything else goes on while a
// sync waits, and so it does on this one. A file whose scenes use it says
// `with Syncs = no_faults()`.
import system
import tasks

pub shared port Syncs = Faults { hold_up, slow_down, time_left, set_failing, is_failing }

pub type Faults { until: MonotonicTime, least: Duration = 0s, failing: Bool = false }

pub fn no_faults() -> Faults { Faults { until: Clock.monotonic() } }

// No sync ends until that much time has passed.
fn Faults.hold_up(edit self, delay: Duration) { @until = Clock.monotonic() + delay }

fn Faults.slow_down(edit self, each_sync: Duration) { @least = each_sync }

fn Faults.time_left(self) -> Duration { max(@until - Clock.monotonic(), @least) }

// Truncations fail too, so that a write can be neither kept nor taken back.
fn Faults.set_failing(edit self, failing: Bool) { @failing = failing }

fn Faults.is_failing(self) -> Bool { @failing }

pub data FaultyDisk {}

pub FaultyDisk is Disk {
  fn sync_yielding(self, file: system.OpenFile, whole: Bool) -> Disk.sync_yielding {
    if tasks.sleep(Syncs.time_left()) is not :woke { return :timed_out }
    if Syncs.is_failing() { :failed(:other) } else { Disk.sync_yielding(file, whole) }
  }

  fn sync(self, file: system.OpenFile, whole: Bool) -> Disk.sync {
    if Syncs.is_failing() { :failed(:other) } else { Disk.sync(file, whole) }
  }

  fn resize(self, file: system.OpenFile, size: Int) -> Disk.resize {
    if Syncs.is_failing() { :failed(:other) } else { Disk.resize(file, size) }
  }

  fn truncate_and_reopen(self, file: system.OpenFile, size: Int) -> Disk.truncate_and_reopen {
    if Syncs.is_failing() { :failed(:other) } else { Disk.truncate_and_reopen(file, size) }
  }

  forward open, open_like, open_to_change, open_above, save_target, draft, draft_in_turn
  forward draft_like, create_to_replace, publish, copy_range, read_at, read_at_yielding, write_at
  forward reserve, size, stat_file, lock, is_locked
  forward sync_parent, unlink, keep_open, free_space, close, real_path
}
