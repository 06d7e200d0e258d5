// Clients of the server in a scene. A connection has a name, and stays open between steps.
import server/scenarios { close, wait, write_bytes }
import /src/hall { Hall }
import ./machine { people_in, token_of }

// ## Sending and receiving

// Sends a line on the named connection, which stays open, and returns the lines that arrive.
pub fn send(connection: Str, line: Str) -> List<Text> { exchange(connection, "{line}\n") }

pub fn receive(connection: Str) -> List<Text> { exchange(connection, "") }

// The times in a CLOCK line depend on when it was sent, so they're rounded to the nearest second.
pub fn exchange(connection: Str, text: Str) -> List<Text> {
  received = write_bytes(connection, text, 1s).bytes().utf8_lossy()
  received.lines().map(line => line.words().map(word => round_time(word)).join(" "))
}

fn round_time(word: Str) -> Text {
  (key, value) = word.cut_text("_ms=")
  ms = value?.to_int() else return word
  "{key}_s={(ms + 500) / 1_000}"
}

const digits = ascii_set("0123456789")

// This leaves the countdowns out, for comparing two runs, whose delays differ by a few ms.
pub fn exchange_untimed(connection: Str, text: Str) -> Text {
  received = write_bytes(connection, text, 200ms).bytes().utf8_lossy()
  received.split_text("_ms=").map(part => part[part.bytes.skip(0, digits)..]).join("_ms=")
}

// Returns just the reply, which comes last.
pub fn ask(connection: Str, line: Str) -> Text { send(connection, line).last() else "no reply" }

// This is `ask` for a race, in which news of somebody else's request may follow the reply.
pub fn ask_in_race(connection: Str, line: Str) -> Text {
  replies_in(send(connection, line)).first() else "no reply"
}

// Returns all but the news.
pub fn replies_in(lines: [Text]) -> List<Text> {
  lines.filter(line => line.cut(' ').0 is "OK" | "REFUSED" | "UNSURE" | "BYE")
}

// ## Setting a scene

pub fn login_line(name: Str) -> Text { "LOGIN {token_of(name)}" }

// Each person's connection has their name.
pub fn log_in(names: [Str]) {
  for name in names { expect ask(name, login_line(name)) == "OK" }
}

// Connects the hall's people, and a watcher.
pub fn connect_everyone(hall: Hall) {
  for name in people_in(hall) { log_in([name]) }
  expect ask("watcher", "WATCH") == "OK"
}

// A restart leaves the old connections dead.
pub fn reconnect_everyone(hall: Hall) {
  for name in people_in(hall) + ["watcher"] { close(name) }
  connect_everyone(hall)
}

pub fn open_auction() {
  log_in(["ann", "bob", "auctioneer"])
  expect ask("auctioneer", "OPEN") == "OK"
}

pub fn open_with_everyone(hall: Hall) {
  connect_everyone(hall)
  expect ask("auctioneer", "OPEN") == "OK"
}

pub fn open_with_anns_group() {
  open_auction()
  expect ask("ann", "BID A1=300 A2=250") == "OK bid=1"
  _ = receive("bob")
}

// ## Looking at the auction

// The lines of that kind that a newcomer is sent.
fn visit(kind: Str) -> List<Text> {
  board = send("visitor", "WATCH")
  close("visitor")
  board.filter(line => line.starts_with(kind))
}

pub fn stalls() -> List<Text> { visit("STALL") }

pub fn clock() -> Text { visit("CLOCK").last() else "no clock" }

// What a bidder is told about themselves on a new connection.
pub fn standing(name: Str) -> Text {
  close(name)
  send(name, login_line(name)).first_where(line => line.starts_with("YOU")) else "none"
}

pub fn allowances(names: [Str]) -> List<Text> {
  names.map(name => copy standing(name).words().list()[3])
}

// The results that the watcher is sent, without asking, once the round has gone quiet. The hall's
// quiet time can be up to 10 s.
pub fn await_results() -> List<Text> {
  wait(11s)
  receive("watcher").filter(line => line.contains("SOLD"))
}
