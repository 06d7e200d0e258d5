// Greetings, tokens, and who may do what.
import server/scenarios { start, write_bytes }
import ./helpers/clients { ask, log_in, login_line, send }
import ./helpers/machine { tokens_for, with_server }

with scenarios

test "a watcher is sent the board" {
  with_server(() => {
    expect send("watcher", "WATCH") == [
      "BOARD stalls=3 increment=10 activity_percent=75 period_seconds=60 quiet_seconds=90",
      "STALL A1 points=3 ask=300",
      "STALL A2 points=2 ask=200",
      "STALL B1 points=1 ask=100",
      "CLOCK waiting",
      "OK",
    ]
  })
}

test "a first line that isn't a greeting closes the connection" {
  with_server(() => {
    reply = write_bytes("stranger", "HELLO\nWATCH\n", 1s)
    expect reply.bytes() == "BYE syntax\n"
    expect reply.is_closed()
  })
}

test "a bidder can sign in with any token that the server starts with" {
  token: Text = each("correct horse battery staple", "é:/=  x", "x".repeat(16_384))
  with_server(() => {
    start([tokens_for(["auctioneer", "bob"]) + ",ann:{token}"])
    expect ask("ann", "LOGIN {token}") == "OK"
  })
}

test "a wrong token closes the connection, and the lines after it aren't run" {
  with_server(() => {
    reply = write_bytes("thief", login_line("anne") + "\nBID A1=300\n", 1s)
    expect reply.bytes() == "BYE bad_token\n"
    expect reply.is_closed()
  })
}

test "only the auctioneer can open, and only a bidder can bid" {
  with_server(() => {
    log_in(["ann", "auctioneer"])
    expect ask("watcher", "WATCH") == "OK"
    expect ask("ann", "BID A1=300") == "REFUSED not_open"
    for name in ["ann", "watcher"] { expect ask(name, "OPEN") == "REFUSED not_auctioneer" }
    expect ask("auctioneer", "OPEN") == "OK"
    expect ask("auctioneer", "OPEN") == "REFUSED already_open"
    for name in ["auctioneer", "watcher"] { expect ask(name, "BID A1=300") == "REFUSED not_bidder" }
    expect ask("ann", "BID A1=300") == "OK bid=1"
  })
}
