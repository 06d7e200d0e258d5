// Finds out who is on a new connection, gives them a seat, and starts their kind of session.
import server/config
import server/listener
import ./callers
import ./goodbye { Goodbye }
import ./hall { Hall }
import ./person_session
import ./requests
import ./seats { Seats }
import ./watcher_session

pub fn handle_connection(edit connection: listener.Connection, hall: Hall, tokens: config.Tokens) {
  admit_and_serve(edit connection, hall, tokens) catch Goodbye(reason) {
    if not goodbye.send(connection.socket, reason) { fail listener.EndReason.aborted }
  }
}

fn admit_and_serve(edit connection: listener.Connection, hall: Hall, tokens: config.Tokens) {
  connection.mark_idle()

  // A client that doesn't begin with a greeting may be speaking some other protocol.
  greeting = requests.parse_greeting(connection.read_line(requests.max_greeting_size))
    else fail Goodbye.syntax
  caller = match greeting {
    :watch => callers.watcher()
    :login(token) => callers.log_in(connection.socket, token, tokens)
  }

  seat = Seats.take_seat(caller.role) else fail Goodbye.full
  connection.idle_timeout = forever  // A client may only listen. TCP keepalive drops a dead one.
  if caller.role is :watcher {
    watcher_session.serve(edit connection, hall, caller)
  } else {
    person_session.serve(edit connection, hall, caller, seat)
  }
}
