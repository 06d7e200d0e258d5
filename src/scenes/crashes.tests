// What's left after a crash, a power failure or a shutdown.
import server/scenarios { close, kill, move_clock, power_loss, send_sigterm, start, wait }
import ./helpers/clients {
  allowances, ask, clock, log_in, open_auction, receive, send, stalls, standing,
}
import ./helpers/halls { small_hall_with_clocks }
import ./helpers/machine { Stop, restart, with_server }

with scenarios

test "a power failure loses no accepted bid, and doesn't undo the close" {
  with_server(() => {
    open_auction()
    expect ask("ann", "BID A1=300 A2=250") == "OK bid=1"
    before = stalls()
    power_loss()
    start([])
    expect stalls() == before

    close("bob")
    log_in(["bob"])
    expect ask("bob", "BID A1=310") == "OK bid=2"
    expect stalls()[1] == "STALL A2 points=2 ask=200"

    wait(91s)
    power_loss()
    start([])
    expect send("watcher", "WATCH").has("SOLD A1 to=bob price=310")
  })
}

test "whatever fails, a group is saved whole or not at all, and one that anyone saw is kept" {
  with_server(() => {
    open_auction()
    before = stalls()
    heard = simulate(() => send("ann", "BID A1=300 A2=250") + receive("bob"))

    power_loss()
    start([])
    if stalls() == before {
      expect not heard.any(line => line.starts_with("SHOUT") or line.starts_with("OK"))
    } else {
      expect not heard.any(line => line.starts_with("REFUSED"))
      expect stalls() == [
        "STALL A1 points=3 ask=310 leader=ann price=300 bid=1",
        "STALL A2 points=2 ask=260 leader=ann price=250 bid=1",
        "STALL B1 points=1 ask=100",
      ]
    }
  })
}

test "time while the server is down costs nobody their allowance or their answer" {
  with_server(() => {
    open_auction()
    wait(50s)
    expect ask("ann", "BID A1=300") == "OK bid=1"
    wait(5s)
    if each(true, false) { kill() } else { send_sigterm() }
    move_clock(each(-24h, 24h))
    start([])

    expect clock() == "CLOCK open period=1 period_s=60 close_s=90"
    close("bob")
    log_in(["bob"])
    expect ask("bob", "BID A1=310") == "OK bid=2"
  })
}

test "an allowance that has shrunk stays that way after a restart, and still binds" {
  with_server(() => {
    open_auction()
    expect ask("ann", "BID A1=300") == "OK bid=1"
    wait(61s)
    restart(each(Stop.all))

    expect clock() == "CLOCK open period=2 period_s=60 close_s=90"
    expect standing("ann")
      == "YOU ann points=3 allowance=4 money=300 budget=900 activity=3 needed=3"
    expect standing("bob") == "YOU bob points=0 allowance=0 money=0 budget=700 activity=0 needed=0"
    expect ask("bob", "BID B1=100") == "REFUSED over_allowance"
    expect ask("ann", "BID A2=200") == "REFUSED over_allowance"
    expect ask("ann", "BID B1=100") == "OK bid=2"
  })
}

test "activity from before a restart counts for the rest of its period, and no longer" {
  with_server(() => {
    open_auction()
    expect ask("ann", "BID A1=300 A2=200") == "OK bid=1"
    expect ask("bob", "BID A2=210") == "OK bid=2"  // Ann's activity is now all that shows her bid.
    wait(50s)
    restart(each(Stop.all))

    wait(58s)
    expect standing("ann") == "YOU ann points=0 allowance=5 money=0 budget=900 activity=5 needed=4"
    expect standing("bob")
      == "YOU bob points=2 allowance=4 money=210 budget=700 activity=2 needed=3"

    wait(3s)
    expect standing("ann") == "YOU ann points=0 allowance=5 money=0 budget=900 activity=0 needed=4"
    expect standing("bob")
      == "YOU bob points=2 allowance=2 money=210 budget=700 activity=2 needed=2"
  })
}

test "whatever fails, a period ends for everyone or for nobody, and an end that was seen is kept" {
  // After a fault, `simulate` lets a minute pass. No other deadline comes that soon in this hall.
  with_server(small_hall_with_clocks(period: 100, quiet: 200), () => {
    open_auction()
    expect ask("ann", "BID A1=300") == "OK bid=1"
    _ = receive("bob")
    wait(98s)
    heard = simulate(() => {
      wait(2s)
      receive("bob")
    })

    restart(:power_cut)
    left = allowances(["ann", "bob"])
    if clock() == "CLOCK open period=1 period_s=100 close_s=200" {
      expect left == ["allowance=5", "allowance=4"]
      expect not heard.any(line => line.contains("period=2") or line.contains("allowance=0"))
    } else {
      expect clock() == "CLOCK open period=2 period_s=100 close_s=200"
      expect left == ["allowance=4", "allowance=0"]
    }
  })
}
