// Ends each period and closes the auction. That's a change like any other, so a bid comes wholly
// before it or wholly after it.
import tasks
import server/listener
import ./changes
import ./hall_clock { HallClock }
import ./state { database }

// Waking this often is also how it finds out that the process was held up. It can't tell how much
// of a sleep was a delay, so it counts all of it, and a delay this much under the limit may count.
const longest_sleep = 100ms
const retry_after = 1s
const wait_for_save = 5ms

pub fn run() {
  var allowed_for: Moment? = none, last_awake = HallClock.now(), pause = 0s

  // Nobody can bid during a shutdown, so the auction mustn't close then.
  while tasks.sleep(pause) is :woke and not listener.is_stopping() {
    now = HallClock.now()
    HallClock.note_if_late(last_awake)
    last_awake = now

    // `changes.save` has logged a failure, and noted it as an outage.
    pause = keep_time(edit allowed_for, now) catch _ { retry_after }
  }
}

// Returns how long to sleep for. No deadline is acted on until the last outage has been allowed
// for.
fn keep_time(edit allowed_for: Moment?, now: Moment) -> Duration {
  deadline = database.state().auction().next_deadline() else return longest_sleep
  outage = HallClock.last_outage()
  if allowed_for != outage {
    changes.save((state, _) => state.allow_for_outage(outage))
    allowed_for = outage
  } else if now < deadline {
    return min(deadline - now, longest_sleep)
  } else if HallClock.oldest_save() is some(began) and began <= deadline {
    return wait_for_save  // Until it ends, there's no telling whether it's an outage.
  } else {
    changes.save((state, _) => state.tick(now))
  }

  0s
}
