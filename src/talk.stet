// Handles one connection.
import net
import server/config
import server/listener
import ./callers
import ./commands
import ./lines
import ./requests { Request }
import ./state { database }

const max_greeting_size = 512
const max_request_size = 64 << 10  // A bid on every stall of the largest hall fits in this.

pub const options: listener.Options = listener.Options {
  read_timeout: 30s,
  shutdown_timeout: 4s,
  files_per_connection: 0,
}

pub fn handle_connection(edit connection: listener.Connection, tokens: config.Tokens) {
  connection.mark_idle()

  // A client that doesn't begin with a greeting may be speaking some other protocol.
  greeting = requests.parse_greeting(connection.read_line(max_greeting_size))
    else return connection.send("BYE syntax\n")
  caller = match greeting {
    :watch => callers.watcher()
    :login(token) => callers.log_in(connection.socket, token, tokens) catch reason {
      return connection.send("BYE {reason.name}\n")
    }
  }

  connection.idle_timeout = forever  // A client may only listen. TCP keepalive drops a dead one.
  var request: Request? = :board
  loop {
    connection.send(match request {
      some(:board) => lines.board(database.state().auction()) + "OK\n"
      some(:open) => commands.open(caller)
      some(:bid(offers)) => commands.bid(caller, offers)
      none => "REFUSED syntax\n"
    })

    connection.mark_idle()
    request = requests.parse_request(connection.read_line(max_request_size))
  }
}

pub fn send_goodbye(socket: net.Conn, reason: listener.EndReason) {
  word = match reason {
    :full => "full"
    :idle => "idle"
    :draining => "stopping"
    :too_long => "too_long"
    :stopped(_) | :closed | :aborted => return
  }

  _ = Net.write(socket, "BYE {word}\n")
}
