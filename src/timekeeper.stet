// Ends each period and closes the auction. That's a change like any other, so a bid comes wholly
// before it or wholly after it.
import tasks
import server/listener
import server/rules
import ./state { database }

const longest_sleep = 1s

pub fn run() {
  var pause = 0s

  // Nobody can bid during a shutdown, so the auction mustn't close then.
  while tasks.sleep(pause) is :woke and not listener.is_stopping() {
    pause = keep_time() catch e {
      Log.line("can't save the clock: {e}")
      longest_sleep
    }
  }
}

// Returns how long to sleep for.
fn keep_time() -> Duration {
  now = Clock.now()
  deadline = database.state().auction().next_deadline() else return longest_sleep
  if now < deadline { return min(deadline - now, longest_sleep) }

  database.change(rules.no_caller(), (state, _) => state.tick(now))
  0s
}
