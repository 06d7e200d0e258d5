// Anyone can watch, and a few bytes ask for a whole board. So watchers take turns to be answered,
// which leaves the server free for bids. News doesn't need a turn.
import rate_limit { Limiter, WindowLimit }
import server/listener
import ./callers { Caller }

const pace = WindowLimit { n: 50, per: 100ms }

pub shared port Turns = Limiter

pub fn new() -> Limiter { Limiter(pace, margin: 0s) }

pub fn wait_for_turn(caller: Caller) {
  if caller.role is not :watcher { return }

  // Only a shutdown cancels this wait.
  rate_limit.wait_for_turn(Turns) catch _ { fail listener.EndReason.draining }
}
