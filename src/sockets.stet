// The limits on every connection, and writing to a person's.
import net
import tasks
import server/listener
import ./seats { Seat }

pub const options: listener.Options = listener.Options {
  read_timeout: 30s,
  shutdown_timeout: 4s,
  // Or a client could keep its connection after BYE, with no seat, by sending more.
  close_wait: 0s,
  files_per_connection: 0,
  memory_per_connection: 512 << 10,  // A client that has fallen behind is sent the feed at once.
}

// Once its seat is replaced, a client is only sent what its connection has room for.
pub fn write(socket: net.ConnId, bytes: [u8], seat: Seat) {
  :sent(count) = Net.write_some(socket, bytes) else fail listener.EndReason.aborted
  if count == bytes.size { return }

  outcome = tasks.cancel_when(
    () => tasks.idle_write_timeout(options.write_timeout, () => Net.write(socket, bytes[count..])),
    () => { _ = seat.signal().wait_until(() => seat.is_replaced()) },
  )

  if outcome is not :sent { fail listener.EndReason.aborted }
}
