// Connections that only read when they're told to. Those in clients.tests read whenever they write.
import net
import tasks
import server/scenarios
import ./clients { login_line }

pub fn connect() -> net.Conn {
  net.connect("127.0.0.1", scenarios.port) catch _ { panic("the server is running") }
}

pub fn dial(name: Str) -> net.Conn {
  connection = connect()
  post(connection, login_line(name))
  expect read_all(connection).last() == "OK"
  connection
}

pub fn post(connection: net.Conn, line: Str) { expect Net.write(connection, "{line}\n") is :sent }

// Reads until nothing has arrived for that long.
pub fn read_all(connection: net.Conn, pause: Duration = 100ms) -> List<Text> {
  var bytes = List<u8>()
  while tasks.limit_waits(pause, () => Net.read(connection, edit bytes, 64 << 10)) is :ok(_) {}
  bytes.utf8_lossy().lines().map(line => copy line)
}

pub fn is_closed(connection: net.Conn) -> Bool {
  var bytes = List<u8>()
  tasks.limit_waits(100ms, () => Net.read(connection, edit bytes, 1)) is :closed | :malformed
}
