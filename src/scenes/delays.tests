// Slow saves and freezes, which start the clocks again if they're long enough.
import server/scenarios { checkpoint, close, main_host, set_disk_fault, wait, write_bytes }
import ./helpers/clients { ask, clock, open_auction, receive, send, standing }
import ./helpers/faulty_disk { Syncs, no_faults }
import ./helpers/halls { small_hall_with_clocks }
import ./helpers/machine { with_server }

with scenarios, Syncs = no_faults()

// ## Slow saves

test "a bid that's slow to save isn't shown early, and still leaves time to answer" {
  with_server(() => {
    open_auction()
    _ = receive("bob")
    _ = receive("ann")
    set_disk_fault(:slow(200s))
    expect send("ann", "BID A1=300") == []
    expect send("bob", "BID A1=300") == []
    wait(40s)
    expect receive("bob") == []

    // The simulated sync blocks the whole scene, so this lasts until well after the quiet time.
    since = checkpoint()
    wait(60s)
    expect checkpoint().at - since.at > 160_000

    set_disk_fault(:ok)
    wait(40s)
    expect receive("ann").has("OK bid=1")
    expect receive("bob").has("REFUSED too_low A1 ask=310")
    expect ask("bob", "BID A1=310") == "OK bid=2"
  })
}

test "a save of just over 2 s starts both clocks again, and one of just under doesn't" {
  // The bid is sent at 10 s and saved at about 12 s, and the clocks are read at 20 s.
  (delay, expected) = each(
    (1_950ms, "CLOCK open period=1 period_s=40 close_s=80"),
    (2_050ms, "CLOCK open period=1 period_s=52 close_s=82"),
  )
  with_server(has_faulty_disk: true, () => {
    open_auction()
    _ = receive("ann")
    wait(10s - 200ms)  // Each of those two exchanges took 100 ms.
    Syncs.hold_up(delay)
    expect send("ann", "BID A1=300") == []  // This gives up after 1 s.
    wait(9s)
    expect clock() == expected
    expect receive("ann").has("OK bid=1")
  })
}

test "a period doesn't end behind a save that's held up for over 2 s" {
  (early, delay) = each((10s, 20s), (2s, 2_050ms), (200ms, 2_050ms), (200ms, 200s))
  with_server(has_faulty_disk: true, () => {
    open_auction()
    _ = receive("ann")
    wait(60s - 200ms - early)
    Syncs.hold_up(delay)
    expect send("ann", "BID A1=300") == []
    expect send("visitor", "WATCH").has("STALL A1 points=3 ask=300")  // The server isn't frozen.
    close("visitor")

    wait(delay + 4s)
    expect clock() == "CLOCK open period=1 period_s=55 close_s=85"
    expect standing("bob") == "YOU bob points=0 allowance=4 money=0 budget=700 activity=0 needed=3"
  })
}

test "a period ends as soon as a quicker save is out of the way, and that bid counts toward it" {
  with_server(has_faulty_disk: true, () => {
    wait(10s)  // A minute after it starts, the store syncs in a way that this disk can't hold up.
    open_auction()
    _ = receive("ann")
    wait(60s - 200ms - 500ms)
    Syncs.hold_up(1_500ms)
    expect send("ann", "BID A1=300") == []
    wait(5_400ms)
    expect clock() == "CLOCK open period=2 period_s=55 close_s=84"
    expect standing("ann")
      == "YOU ann points=3 allowance=4 money=300 budget=900 activity=3 needed=3"
  })
}

test "the end of a period stands if its own save is slow, and the auction doesn't close behind it" {
  with_server(has_faulty_disk: true, () => {
    open_auction()
    expect ask("ann", "BID A1=300") == "OK bid=1"
    wait(59s)
    Syncs.hold_up(100s)
    wait(2s)
    expect send("ann", "BID B1=100") == []
    wait(102s)
    expect clock() == "CLOCK open period=2 period_s=55 close_s=85"
    expect receive("ann").has("OK bid=2")
  })
}

test "the close stands if its own save is slow, and a bid that comes after it is refused" {
  with_server(has_faulty_disk: true, () => {
    open_auction()
    expect ask("ann", "BID A1=350") == "OK bid=1"
    wait(89s)
    Syncs.hold_up(20s)
    _ = receive("ann")
    wait(2s)
    expect send("ann", "BID B1=100") == []
    wait(20s)
    heard = receive("ann")
    expect heard.has("SOLD A1 to=ann price=350") and heard.last() == "REFUSED closed"
  })
}

// ## Freezes

test "a freeze of just over 2 s starts both clocks again, whenever it begins" {
  with_server(() => {
    open_auction()
    wait(10s + 50ms * each(0..20))
    main_host().pause(2_050ms)
    wait(2_050ms + 5s)
    expect clock() == "CLOCK open period=1 period_s=55 close_s=85"
  })
}

test "a freeze of just under 2 s moves neither clock, whenever it begins" {
  offset = 50ms * each(0..20)
  with_server(() => {
    open_auction()
    wait(10s + offset)
    main_host().pause(1_850ms)
    wait(10s - offset)
    expect clock() == "CLOCK open period=1 period_s=40 close_s=70"
  })
}

test "a freeze of just over 2 s that covers a deadline ends no period, and doesn't close" {
  (deadline, period) = each((60s, 1), (90s, 2))
  with_server(() => {
    open_auction()
    wait(deadline - 2s + 100ms * each(0..18))
    main_host().pause(2_050ms)
    wait(2_050ms + 5s)
    expect clock() == "CLOCK open period={period} period_s=55 close_s=85"
  })
}

// ## Short periods and quiet times

test "a save that outlasts a short quiet time still leaves time to answer" {
  with_server(small_hall_with_clocks(period: 60, quiet: 1), has_faulty_disk: true, () => {
    open_auction()
    _ = receive("ann")
    Syncs.hold_up(1_500ms)
    expect send("ann", "BID A1=300") == []  // This gives up after 1 s.
    wait(600ms)
    expect ask("bob", "BID A1=310") == "OK bid=2"
  })
}

type Trouble = freeze | slow_save | full_disk

// Keeps the server from taking bids for that long.
fn cause(trouble: Trouble, delay: Duration) {
  match trouble {
    :freeze => main_host().pause(delay)
    :slow_save => Syncs.hold_up(delay)
    :full_disk => set_disk_fault(:full)
  }

  if trouble is not :freeze { _ = write_bytes("ann", "BID A1=300\n", 0s) }
  wait(delay)
  set_disk_fault(:ok)
}

test "no delay takes more than half of a period or a quiet time, however short they are" {
  seconds = each(1, 2, 3)
  (period, quiet) = each((seconds, 60), (60, seconds))
  with_server(small_hall_with_clocks(period, quiet), has_faulty_disk: true, () => {
    open_auction()
    cause(each(Trouble.all), each(450ms, 950ms, 1_450ms, 1_850ms, 2_950ms))
    wait(500ms * seconds - 220ms)  // Opening and reading the clock each take just over 100 ms.
    expect clock().starts_with("CLOCK open period=1 ")
  })
}
