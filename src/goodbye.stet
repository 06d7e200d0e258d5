// The line that tells a client why the server is closing its connection.
import net
import server/listener

// A session ends with one of these by failing with it.
pub type Goodbye = syntax | bad_token | try_later | too_long | idle | full | replaced | stopping

// Returns whether it was sent. A replaced connection has no seat any more, so it's closed without
// waiting for its client to make room for the line.
pub fn send(socket: net.Conn, reason: Goodbye) -> Bool {
  line = "BYE {reason.name}\n"
  if reason is :replaced {
    Net.write_some(socket, line) is :sent(count) and count == line.size
  } else {
    Net.write(socket, line) is :sent
  }
}

// The listener calls this when it ends a connection for a reason of its own.
pub fn on_end(socket: net.Conn, end: listener.EndReason) {
  reason: Goodbye = match end {
    :full => :full
    :idle => :idle
    :draining => :stopping
    :too_long => :too_long
    :stopped(_) | :closed | :aborted => return
  }

  _ = send(socket, reason)
}
