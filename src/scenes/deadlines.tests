// The ends of periods and the close, on a server that nothing holds up.
import server/scenarios { move_clock, wait }
import ./helpers/clients { allowances, ask, clock, open_auction, receive, send }
import ./helpers/halls { sample_hall }
import ./helpers/machine { with_server }

with scenarios

test "the end of a period is announced, and takes allowance from those who bid on too little" {
  with_server(() => {
    open_auction()
    expect ask("ann", "BID A1=300") == "OK bid=1"
    _ = receive("bob")
    wait(60s)
    clock = "CLOCK open period=2 period_s=60 close_s=30"
    expect receive("ann")
      == ["YOU ann points=3 allowance=4 money=300 budget=900 activity=3 needed=3", clock]
    expect receive("bob")
      == ["YOU bob points=0 allowance=0 money=0 budget=700 activity=0 needed=0", clock]
    expect ask("bob", "BID B1=100") == "REFUSED over_allowance"
  })
}

test "a bid on one stall keeps them all open, and a quiet time closes them all" {
  with_server(() => {
    open_auction()
    expect ask("ann", "BID A1=300") == "OK bid=1"
    expect ask("bob", "BID A2=200") == "OK bid=2"
    wait(85s)
    expect ask("ann", "BID B1=100") == "OK bid=3"
    wait(87s)
    expect send("watcher", "WATCH").has("CLOCK open period=3 period_s=8 close_s=3")

    wait(3s)
    results = ["SOLD A1 to=ann price=300", "SOLD A2 to=bob price=200", "SOLD B1 to=ann price=100"]
    expect receive("watcher") == results.map(line => copy line) + ["CLOCK closed"]
    expect ask("bob", "BID B1=110") == "REFUSED closed"
    expect send("latecomer", "WATCH").has("SOLD B1 to=ann price=100")
  })
}

test "if the close and the end of a period come together, no allowance shrinks" {
  with_server(sample_hall(period: 4, quiet: 4), () => {
    open_auction()
    _ = receive("ann")
    wait(9s)
    expect receive("ann") == ["UNSOLD A1", "UNSOLD A2", "UNSOLD A3", "UNSOLD B1", "CLOCK closed"]
    expect allowances(["ann"]) == ["allowance=5"]
  })
}

test "a bid that races the close either extends the clock or is refused" {
  with_server(() => {
    open_auction()
    expect ask("ann", "BID A1=300") == "OK bid=1"
    wait(90s - 105ms + each(-20ms, 0ms, 20ms))  // The reply above took 105 ms.
    reply = simulate(only: [], () => send("ann", "BID B1=100"))

    board = send("watcher", "WATCH")
    if reply.has("OK bid=2") {
      expect board.has("CLOCK open period=2 period_s=30 close_s=90")
    } else {
      expect reply.has("REFUSED closed")
      expect board.has("UNSOLD B1") and board.has("CLOCK closed")
    }
  })
}

test "setting the machine's date doesn't move the clocks" {
  with_server(() => {
    open_auction()
    move_clock(each(-24h, 24h))
    wait(10s)
    expect clock() == "CLOCK open period=1 period_s=50 close_s=80"
  })
}
