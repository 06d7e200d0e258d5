// The way that a running server changes the auction. It notices when saving goes wrong.
import error
import server/rules
import ./auction { Refusal }
import ./hall_clock { HallClock }
import ./state { database, State }

// Gives `apply` the state and the time, and returns once its edits are on disk. If it's refused,
// nothing is saved.
pub fn save<T: Copy + Owned>(
  apply: pure fn(edit State, Moment) -> T fails Refusal uses nothing,
) -> T {
  // The timekeeper waits for this to be dropped, by when any outage has been noted.
  under_way = HallClock.begin_save()
  now = under_way.began
  value = database.change(
    rules.no_caller(),
    (state, _) => apply(edit state, now),
  ) catch error.Error(failure) {
    Log.line("can't save a change: {failure}")
    HallClock.note_outage()
    fail failure
  }

  HallClock.note_if_late(now)
  value
}
