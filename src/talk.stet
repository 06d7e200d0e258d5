// Handles one connection. A client is only ever shown what's safely on disk.
import net
import server/config
import server/listener
import ./callers { Caller }
import ./commands
import ./hall { Hall }
import ./hall_clock { HallClock }
import ./mirror { Mirror }
import ./requests
import ./seats { Seats }
import ./state { database }
import ./turns

const max_greeting_size = 17 << 10  // TOKENS can hold a token of 16 KB.
const max_request_size = 64 << 10   // A bid on every stall of the largest hall fits in this.

pub const options: listener.Options = listener.Options {
  read_timeout: 30s,
  shutdown_timeout: 4s,
  // Or a client could keep its connection after BYE, with no seat, by sending more.
  close_wait: 0s,
  files_per_connection: 0,
  memory_per_connection: 512 << 10,  // A client that has fallen behind is sent the feed at once.
}

pub fn handle_connection(edit connection: listener.Connection, hall: Hall, tokens: config.Tokens) {
  connection.mark_idle()

  // A client that doesn't begin with a greeting may be speaking some other protocol.
  greeting = requests.parse_greeting(connection.read_line(max_greeting_size))
    else return connection.send("BYE syntax\n")
  caller = match greeting {
    :watch => callers.watcher()
    :login(token) => callers.log_in(connection.socket, token, tokens) catch reason {
      return connection.send("BYE {reason.name}\n")
    }
  }

  _seat = Seats.take_seat(caller.role) else return connection.send("BYE full\n")
  connection.idle_timeout = forever  // A client may only listen. TCP keepalive drops a dead one.
  turns.wait_for_turn(caller)
  serve(edit connection, hall, caller)
}

fn serve(edit connection: listener.Connection, hall: Hall, caller: Caller) {
  // A second mirror would lose the client's place in the feed, and skip the bids after it.
  claim Mirror.new.calls.size <= 1

  var mirror = Mirror(), reply = "OK\n"
  loop {
    // The news goes first, so that a client has seen whatever a reply refers to.
    connection.send(mirror.catch_up(database.state(), caller, HallClock.now()) + reply)
    connection.flush()  // The next request may have arrived already, and be slow to save.
    reply = ""

    news = database.watch(state => mirror.is_behind(state)) catch _ {
      fail listener.EndReason.aborted
    }

    connection.mark_idle()
    line = connection.read_line_or(max_request_size, news.key, () => news.is_due()) else continue
    turns.wait_for_turn(caller)
    reply = match requests.parse_request(line) {
      some(:board) => {
        mirror.ask_for_board()
        "OK\n"
      }
      some(:open) => commands.open(caller)
      some(:bid(offers)) => commands.bid(caller, offers)
      some(:raise(request)) => commands.raise(caller, request)
      some(:reoffer(request)) => commands.reoffer(caller, hall, request)
      none => "REFUSED syntax\n"
    }
  }
}

pub fn send_goodbye(socket: net.Conn, reason: listener.EndReason) {
  word = match reason {
    :full => "full"
    :idle => "idle"
    :draining => "stopping"
    :too_long => "too_long"
    :stopped(_) | :closed | :aborted => return
  }

  _ = Net.write(socket, "BYE {word}\n")
}
