// A few bytes can ask for a whole board, or send a whole group to every client. So requests take
// turns, which leaves the server free for everyone's bids. News doesn't need a turn.
import rate_limit { Limiter, Window, WindowLimit }
import tasks
import server/listener
import ./callers { Role }
import ./seats { Seat, SeatId }

// This is for replies that may be a board.
const pace = WindowLimit { n: 50, per: 100ms }

// ## Watchers
// Anyone can watch, so they all share one pace.

pub shared port WatcherTurns = Limiter

pub fn for_watchers() -> Limiter { Limiter(pace, margin: 0s) }

pub fn wait_as_watcher() {
  // Only a shutdown cancels this wait.
  rate_limit.wait_for_turn(WatcherTurns) catch _ { fail listener.EndReason.draining }
}

// ## People
// A person's requests are carried out one at a time, however many connections they come on.

pub shared port PersonTurns = Queues { join, leave, is_first, try_to_greet }

pub type Queues {
  // Each person's seats that have a request to carry out. The first has the turn.
  waiting: Map<Role, List<SeatId>> = Map(),
  greetings: Map<Role, Window> = Map(),
}

// The person's next request waits until this is dropped.
pub unique type Turn { role: Role, seat: SeatId } cleanup PersonTurns.leave(role, seat)

pub fn for_people() -> Queues { Queues {} }

// Returns none if the seat is replaced first, so that its connection can be closed at once.
pub fn wait_as_person(seat: Seat) -> Turn? {
  turn = PersonTurns.join(seat.role, seat.id)
  _ = seat.signal().wait_until(() => PersonTurns.is_first(seat.role, seat.id) or seat.is_replaced())

  // Everyone else goes first. Otherwise, requests that save nothing would never have to queue, and
  // each connection would get its own share of the server's time.
  if tasks.sleep(0s) is not :woke { fail listener.EndReason.draining }
  if seat.is_replaced() { none } else { turn }
}

// No sign-in is turned away, so a flood of them has to be paced, but a person's new connection
// mustn't wait for their old ones' requests. Returns false if the seat is replaced first.
pub fn wait_to_greet(seat: Seat) -> Bool {
  while PersonTurns.try_to_greet(seat.role) is :wait(delay) {
    if seat.signal().wait_until(delay, () => seat.is_replaced()) { return false }
    if tasks.is_canceled() { fail listener.EndReason.draining }
  }

  true
}

fn Queues.try_to_greet(edit self, role: Role) -> rate_limit.Decision {
  @greetings.get_or_insert(role, Window()).try_take(pace, Clock.monotonic())
}

fn Queues.join(edit self, role: Role, seat: SeatId) -> Turn {
  @waiting.get_or_insert(role, []).push(seat)
  Turn { role, seat }
}

fn Queues.leave(edit self, role: Role, seat: SeatId) {
  edit waiting = @waiting.get_or_insert(role, [])
  waiting.retain(other => other != seat)
  if waiting.first() is some(next) { next.wake() }
}

fn Queues.is_first(self, role: Role, seat: SeatId) -> Bool { @waiting.get(role)?.first() == seat }
