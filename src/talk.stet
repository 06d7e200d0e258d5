// Handles one connection. A client is only ever shown what's safely on disk.
import net
import tasks
import server/config
import server/listener
import server/saved_state
import ./callers { Caller }
import ./commands
import ./goodbye { Goodbye }
import ./hall { Hall }
import ./hall_clock { HallClock }
import ./mirror { Mirror }
import ./outbox { Outbox, Reply }
import ./requests
import ./seats { Seat, Seats }
import ./state { database }
import ./turns

const max_greeting_size = 17 << 10  // TOKENS can hold a token of 16 KB.
const max_request_size = 64 << 10   // A bid on every stall of the largest hall fits in this.

pub const options: listener.Options = listener.Options {
  read_timeout: 30s,
  shutdown_timeout: 4s,
  // Or a client could keep its connection after BYE, with no seat, by sending more.
  close_wait: 0s,
  files_per_connection: 0,
  memory_per_connection: 512 << 10,  // A client that has fallen behind is sent the feed at once.
}

pub fn handle_connection(edit connection: listener.Connection, hall: Hall, tokens: config.Tokens) {
  admit_and_serve(edit connection, hall, tokens) catch Goodbye(reason) {
    if not goodbye.send(connection.socket, reason) { fail listener.EndReason.aborted }
  }
}

fn admit_and_serve(edit connection: listener.Connection, hall: Hall, tokens: config.Tokens) {
  connection.mark_idle()

  // A client that doesn't begin with a greeting may be speaking some other protocol.
  greeting =
    requests.parse_greeting(connection.read_line(max_greeting_size)) else fail Goodbye.syntax
  caller = match greeting {
    :watch => callers.watcher()
    :login(token) => callers.log_in(connection.socket, token, tokens)
  }

  seat = Seats.take_seat(caller.role) else fail Goodbye.full
  connection.idle_timeout = forever  // A client may only listen. TCP keepalive drops a dead one.
  if caller.role is :watcher {
    serve_watcher(edit connection, hall, caller)
  } else {
    serve_person(edit connection, hall, caller, seat)
  }
}

// A watcher's requests change nothing, so each waits until the last one's reply has been sent.
fn serve_watcher(edit connection: listener.Connection, hall: Hall, caller: Caller) {
  // A second mirror would lose the client's place in the feed, and skip the bids after it.
  claim Mirror.new.calls.size <= 1

  turns.wait_as_watcher()
  var mirror = Mirror(), reply: Reply? = :board
  loop {
    connection.send(news_and_reply(edit mirror, caller, reply.take()))
    connection.flush()  // The next request may have arrived already, and have to wait its turn.

    news = watch_for_news(mirror)
    connection.mark_idle()
    line = connection.read_line_or(max_request_size, news.key, () => news.is_due()) else continue
    turns.wait_as_watcher()
    reply = carry_out(line, hall, caller)
  }
}

// One task takes the requests and another does all the writing, so a request never waits for its
// sender to read the news. Neither cancels the other, since a save that's cut off is an outage.
fn serve_person(edit connection: listener.Connection, hall: Hall, caller: Caller, seat: Seat) {
  socket = connection.socket
  if not turns.wait_to_greet(seat) { fail Goodbye.replaced }

  with Outbox = outbox.new(seat.key) {
    (read_failure, write_failure) = tasks.all(
      () => {
        failure = failure_of(() => take_requests(edit connection, hall, caller, seat))
        Outbox.close()
        failure
      },
      () => {
        failure = failure_of(() => keep_informed(socket, caller, seat))
        Outbox.discard()
        failure
      },
    )

    if write_failure is some(reason) { fail reason }
    if seat.is_replaced() { fail Goodbye.replaced }
    if read_failure is some(reason) { fail reason }
  }
}

fn failure_of(work: fn() fails listener.EndReason) -> listener.EndReason? {
  work() catch reason { return reason }
  none
}

fn take_requests(edit connection: listener.Connection, hall: Hall, caller: Caller, seat: Seat) {
  while next_request(edit connection, seat) is some(line) {
    _turn = turns.wait_as_person(seat) else return
    Outbox.add(carry_out(line, hall, caller))
  }
}

// Returns none rather than wait, once the seat is replaced or the client can't be written to.
fn next_request(edit connection: listener.Connection, seat: Seat) -> List<u8>? {
  if not seat.key.wait_until(() => Outbox.has_room()) { fail listener.EndReason.draining }

  // A shutdown doesn't wait for an idle connection, so it isn't idle until its replies have gone.
  _ = connection.wait_for_input_or(seat.key, forever, () => Outbox.is_empty())
  connection.mark_idle()

  connection.read_line_or(max_request_size, seat.key, () => {
    Outbox.is_closed() or seat.is_replaced()
  })
}

// Sends the news and the replies, until there will be no more replies or the task is canceled.
fn keep_informed(socket: net.ConnId, caller: Caller, seat: Seat) {
  claim Mirror.new.calls.size <= 1

  var mirror = Mirror()
  loop {
    reply = Outbox.first()
    write(socket, news_and_reply(edit mirror, caller, reply), seat)
    if reply is not none { Outbox.remove_first() }

    news = watch_for_news(mirror)
    _ = tasks.cancel_on_wake(news.key, () => {
      seat.key.wait_until(() => news.is_due() or not Outbox.is_empty() or Outbox.is_closed())
    })

    if not tasks.yield_now() or (Outbox.is_closed() and Outbox.is_empty()) { return }
  }
}

// Once its seat is replaced, a client is only sent what its connection has room for.
fn write(socket: net.ConnId, bytes: [u8], seat: Seat) {
  :sent(count) = Net.write_some(socket, bytes) else fail listener.EndReason.aborted
  if count == bytes.size { return }

  outcome = tasks.cancel_when(
    () => tasks.idle_write_timeout(options.write_timeout, () => Net.write(socket, bytes[count..])),
    () => { _ = seat.key.wait_until(() => seat.is_replaced()) },
  )

  if outcome is not :sent { fail listener.EndReason.aborted }
}

fn carry_out(line: [u8], hall: Hall, caller: Caller) -> Reply {
  match requests.parse_request(line) {
    some(:board) => :board
    some(:open) => :line(commands.open(caller))
    some(:bid(offers)) => :line(commands.bid(caller, offers))
    some(:raise(request)) => :line(commands.raise(caller, request))
    some(:reoffer(request)) => :line(commands.reoffer(caller, hall, request))
    none => :line("REFUSED syntax\n")
  }
}

// The news goes first, so that a client has seen whatever a reply refers to.
fn news_and_reply(edit mirror: Mirror, caller: Caller, reply: Reply?) -> Text {
  if reply is some(:board) { mirror.ask_for_board() }
  news = mirror.catch_up(database.state(), caller, HallClock.now())
  match reply {
    some(:board) => news + "OK\n"
    some(:line(text)) => news + text
    none => news
  }
}

fn watch_for_news(mirror: Mirror) -> saved_state.Watch {
  database.watch(state => mirror.is_behind(state)) catch _ { fail listener.EndReason.aborted }
}
