// Handles one connection.
import net
import server/listener
import ./lines
import ./state { database }

const max_greeting_size = 512

pub const options: listener.Options = listener.Options {
  shutdown_timeout: 4s,
  files_per_connection: 0,
}

pub fn handle_connection(edit connection: listener.Connection) {
  connection.mark_idle()
  if connection.read_line(max_greeting_size) != "WATCH" { return connection.send("BYE syntax\n") }
  connection.send(lines.board(database.state().auction()))
}

pub fn send_goodbye(socket: net.Conn, reason: listener.EndReason) {
  word = match reason {
    :full => "full"
    :idle => "idle"
    :draining => "stopping"
    :too_long => "too_long"
    :stopped(_) | :closed | :aborted => return
  }

  _ = Net.write(socket, "BYE {word}\n")
}
