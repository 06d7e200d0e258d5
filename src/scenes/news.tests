// What each client is told, and in what order.
import tasks
import server/scenarios { wait, write_bytes }
import ./helpers/clients { ask, exchange, open_auction, receive, send }
import ./helpers/faulty_disk { Syncs, no_faults }
import ./helpers/machine { with_server }

with scenarios, Syncs = no_faults()

test "everyone is shown each bid, its stalls and the clock, and only a bidder sees their standing" {
  with_server(() => {
    open_auction()
    _ = send("watcher", "WATCH")
    _ = send("ann", "BID A1=300 A2=250")
    expect receive("watcher") == [
      "SHOUT 1 ann A1=300 A2=250",
      "STALL A1 points=3 ask=310 leader=ann price=300 bid=1",
      "STALL A2 points=2 ask=260 leader=ann price=250 bid=1",
      "CLOCK open period=1 period_s=60 close_s=90",
    ]

    _ = receive("bob")
    wait(20s)
    news = [
      "SHOUT 2 bob A1=310",
      "STALL A1 points=3 ask=320 leader=bob price=310 bid=2",
      "STALL A2 points=2 ask=200",
    ].map(line => copy line)
    clock = "CLOCK open period=1 period_s=39 close_s=90"  // Each exchange takes 100 ms.
    bob = "YOU bob points=3 allowance=4 money=310 budget=700 activity=3 needed=3"
    ann = "YOU ann points=0 allowance=5 money=0 budget=900 activity=5 needed=4"
    expect send("bob", "BID A1=310") == news + [bob, clock, "OK bid=2"]
    expect receive("ann") == news + [ann, clock]
    expect receive("watcher") == news + [clock]
  })
}

test "a refused bid isn't shown to anyone else" {
  with_server(() => {
    open_auction()
    _ = receive("bob")
    expect ask("ann", "BID A1=901") == "REFUSED over_budget"
    expect receive("bob") == []
  })
}

test "when bids race, everyone sees the accepted ones in the same order" {
  with_server(() => {
    open_auction()
    _ = send("watcher", "WATCH")
    names = ["ann", "bob", "watcher"]
    bids = ["BID A1=300 A2=200\nBID B1=110\n", "BID A2=210 B1=100\nBID A1=310\n", ""]
    early = simulate(only: [], () => tasks.map_index(3, at => exchange(names[at], bids[at])))

    heard = List.filled_by(3, at => early[at] + receive(names[at]))
    shouts = heard.map(lines => lines.filter(line => line.starts_with("SHOUT")))
    accepted = heard.sum(lines => lines.count(line => line.starts_with("OK bid=")))
    expect shouts[0] == shouts[1] and shouts[1] == shouts[2]
    expect shouts[0].size == accepted and accepted >= 2
  })
}

test "a client that asks for the board still hears every bid" {
  with_server(() => {
    open_auction()
    _ = send("watcher", "WATCH")

    // The watcher isn't reading, so some of these are still to be answered when the bid is made.
    _ = write_bytes("watcher", "BOARD\n".repeat(1_000), 0s)
    expect ask("ann", "BID A1=300") == "OK bid=1"
    expect receive("watcher").filter(line => line.starts_with("SHOUT")) == ["SHOUT 1 ann A1=300"]
  })
}

test "a reply isn't held back while the client's next request is saved" {
  with_server(has_faulty_disk: true, () => {
    open_auction()
    _ = receive("ann")
    Syncs.hold_up(20s)
    expect exchange("ann", "BID A1=299\nBID A2=200\n") == ["REFUSED too_low A1 ask=300"]
  })
}
