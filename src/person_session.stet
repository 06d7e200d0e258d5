// Serves a bidder or the auctioneer.
//
// One task takes the requests and another does all the writing, with an Outbox between them, so a
// request never waits for its sender to read the news. Neither task cancels the other, since a save
// that's cut off is an outage. Each tells the other through the Outbox when it has finished.
import net
import tasks
import server/listener
import ./callers { Caller }
import ./commands
import ./goodbye { Goodbye }
import ./hall { Hall }
import ./mirror { Mirror }
import ./outbox { Outbox }
import ./replies { news_and_reply, watch_for_news }
import ./requests
import ./seats { Seat }
import ./sockets
import ./turns

pub fn serve(edit connection: listener.Connection, hall: Hall, caller: Caller, seat: Seat) {
  if not turns.wait_to_greet(seat) { fail Goodbye.replaced }

  socket = connection.socket
  (read_failure, write_failure) = with Outbox = outbox.new(seat.id) {
    tasks.all(
      () => run_reader(edit connection, hall, caller, seat),
      () => run_writer(socket, caller, seat),
    )
  }

  // A failed write comes first. It may have lost replies or cut a line short, so no BYE can follow.
  if write_failure is some(reason) { fail reason }

  // Being replaced comes next, since any other BYE could wait for a client that has no seat.
  if seat.is_replaced() { fail Goodbye.replaced }

  // A failed read has waited until now, so that the client got its replies before the BYE.
  if read_failure is some(reason) { fail reason }
}

fn failure_of(work: fn() fails listener.EndReason) -> listener.EndReason? {
  work() catch reason { return reason }
  none
}

// ## Reading

fn run_reader(
  edit connection: listener.Connection,
  hall: Hall,
  caller: Caller,
  seat: Seat,
) -> listener.EndReason? {
  failure = failure_of(() => take_requests(edit connection, hall, caller, seat))
  Outbox.close()
  failure
}

fn take_requests(edit connection: listener.Connection, hall: Hall, caller: Caller, seat: Seat) {
  while next_request(edit connection, seat) is some(line) {
    _turn = turns.wait_as_person(seat) else return
    Outbox.add(commands.carry_out(line, hall, caller))
  }
}

// Returns none rather than wait, once the seat is replaced or the client can't be written to.
fn next_request(edit connection: listener.Connection, seat: Seat) -> List<u8>? {
  if not seat.signal().wait_until(() => Outbox.has_room()) { fail listener.EndReason.draining }

  // A shutdown doesn't wait for an idle connection, so it isn't idle until its replies have gone.
  _ = connection.wait_for_input_or(seat.signal(), forever, () => Outbox.is_empty())
  connection.mark_idle()

  connection.read_line_or(requests.max_request_size, seat.signal(), () => {
    Outbox.is_closed() or seat.is_replaced()
  })
}

// ## Writing

fn run_writer(socket: net.ConnId, caller: Caller, seat: Seat) -> listener.EndReason? {
  failure = failure_of(() => keep_informed(socket, caller, seat))
  Outbox.discard()
  failure
}

// Sends the news and the replies, until there will be no more replies or the task is canceled.
fn keep_informed(socket: net.ConnId, caller: Caller, seat: Seat) {
  claim Mirror.new.calls.size <= 1

  var mirror = Mirror()
  loop {
    reply = Outbox.first()
    sockets.write(socket, news_and_reply(edit mirror, caller, reply), seat)
    if reply is not none { Outbox.remove_first() }

    news = watch_for_news(mirror)
    _ = tasks.cancel_on_wake(news.key, () => {
      seat.signal().wait_until(() => news.is_due() or not Outbox.is_empty() or Outbox.is_closed())
    })

    if not tasks.yield_now() or (Outbox.is_closed() and Outbox.is_empty()) { return }
  }
}
