// These tests run the real main on a simulated network, disk and clock.
import net
import tasks
import server/scenarios { checkpoint, close, main_host, send_sigterm, wait, write_bytes }
import ./scenes/helpers/cats_group { make_news, with_cats_group }
import ./scenes/helpers/clients {
  ask, clock, exchange_untimed, log_in, login_line, open_with_anns_group, receive, replies_in, send,
  stalls,
}
import ./scenes/helpers/faulty_disk { Syncs, no_faults }
import ./scenes/helpers/machine { with_server }
import ./scenes/helpers/moves { ModestPrice, Spot, bid_line, raise_line }
import ./scenes/helpers/sockets { connect, dial, is_closed, post, read_all }

with scenarios, Syncs = no_faults()

test "one bidder can't take all the connections, and gets one back by closing another" {
  with_server(() => {
    heard = tasks.map_index(33, at => send("ann-{at}", login_line("ann")))
    expect heard.all(lines => lines.has("OK"))
    expect heard.count(lines => lines.has("BYE replaced")) == 1
    log_in(["bob"])

    open = List.filled_by(33, at => at).filter(at => not heard[at].has("BYE replaced"))
    close("ann-{open[9]}")
    wait(1s)
    log_in(["ann"])
    for at in open[..9] + open[10..] { expect ask("ann-{at}", "BOARD") == "OK" }
  })
}

// Sends the lines all at once, and returns how long it takes until each has its reply.
fn time_to_answer(connection: Str, text: Str) -> Duration {
  began = Clock.monotonic()
  _ = scenarios.write_bytes_until(connection, text, 10s, reply => {
    received = reply.bytes().utf8_lossy()
    received.count("OK") + received.count("REFUSED") == text.count("\n")
  })

  Clock.monotonic() - began
}

test "watchers get 500 replies a second between them, whatever they ask, and hold up no bidder" {
  (watchers, request) = each(
    (1, "BOARD"),
    (20, "BOARD"),
    (20, "OPEN"),
    (20, "BID A1=300"),
    (20, "HELLO"),
    (200, "BOARD"),  // Half of these replies are to the greeting.
  )
  with_server(() => {
    text = "WATCH\n" + "{request}\n".repeat(400 / watchers - 1)
    (times, anns_time) = tasks.all(
      () => tasks.map_index(watchers, at => time_to_answer("watcher-{at}", text)),
      () => time_to_answer("ann", login_line("ann") + "\n" + "BOARD\n".repeat(100)),
    )
    expect times.max() is some(longest) and 700ms <= longest <= 1s
    expect anns_time < 200ms
  })
}

// ## Slow readers

type Errand =
  | bob_bids(Spot, ModestPrice, Spot?)
  | bob_raises(Spot, ModestPrice)
  | bob_looks
  | bob_mumbles
  | ann_bids(Spot, ModestPrice)
  | auctioneer_reoffers

type Errands = List<Errand> where it.size <= 8

fn run_errand(errand: Errand, ann: net.Conn, bob: net.Conn, auctioneer: net.Conn) {
  match errand {
    :bob_bids(spot, price, second) => post(bob, bid_line(spot, price, second))
    :bob_raises(spot, price) => post(bob, raise_line(spot, price))
    :bob_looks => post(bob, "BOARD")
    :bob_mumbles => post(bob, "HELLO")
    :ann_bids(spot, price) => post(ann, bid_line(spot, price, none))
    :auctioneer_reoffers => post(auctioneer, "REOFFER")
  }
}

// Returns what the watcher hears after each errand, and then everyone's replies.
fn outcome_of(errands: [Errand], are_behind: Bool) -> List<Text> {
  var outcome = List<Text>()
  with_cats_group(period: 8, quiet: 7, () => {
    people = ["ann", "bob", "auctioneer"].map(name => dial(name))
    make_news()
    var next = Clock.monotonic() + 2s
    _ = receive("watcher")
    if not are_behind { _ = people.map(person => read_all(person)) }

    for errand in errands {
      wait(next - Clock.monotonic())
      next += 3s  // This keeps the errands clear of every deadline.
      run_errand(errand, people[0], people[1], people[2])
      heard = exchange_untimed("watcher", "")
      outcome.push(heard.lines().filter(line => not line.contains("to=cat")).join(", "))
    }

    outcome.append(people.flat_map(person => replies_in(read_all(person))))
  })

  outcome
}

test "whatever people ask, it takes effect just as if they were keeping up with the news" (
  errands: Errands,
) {
  expect outcome_of(errands, are_behind: true) == outcome_of(errands, are_behind: false)
}

test "a bid is taken with 99 replies unread, and every reply comes in order, after its news" {
  with_cats_group(() => {
    bob = dial("bob")
    make_news()
    _ = receive("watcher")
    post(bob, "BOARD\n".repeat(98) + "HELLO\nBID B1=100")
    expect receive("watcher").has("SHOUT 7 bob B1=100")

    post(bob, "HELLO\n".repeat(200) + "RAISE B1=110")
    wait(5s)
    heard = read_all(bob)
    expect replies_in(heard)
      == List<Text>.filled(98, "OK")
        + ["REFUSED syntax", "OK bid=7"]
        + List<Text>.filled(200, "REFUSED syntax")
        + ["OK bid=8"]
    expect heard.count(line => line.starts_with("BOARD")) == 98
    expect heard.filter(line => line.starts_with("SHOUT") or line.starts_with("OK bid="))[5..]
      == ["SHOUT 7 bob B1=100", "OK bid=7", "SHOUT 8 bob B1=110", "OK bid=8"]
  })
}

type Ending = stops_sending | sends_too_much | server_stops

test "a bidder who is behind gets their replies before the connection ends" {
  (ending, goodbye) = each(
    (Ending.stops_sending, List<Text>()),
    (:sends_too_much, ["BYE too_long"]),
    (:server_stops, ["BYE stopping"]),
  )
  with_cats_group(() => {
    bob = dial("bob")
    make_news()
    for name in ["watcher", "auctioneer"] { close(name) }  // A shutdown would wait for them too.
    post(bob, "BID B1=100\nRAISE B1=110")
    wait(40s)
    (heard, _) = tasks.all(
      () => {
        wait(1s)
        read_all(bob)
      },
      () => match ending {
        :stops_sending => Net.shutdown(bob)
        :sends_too_much => post(bob, "x".repeat(65_537))
        :server_stops => send_sigterm()
      },
    )

    expect replies_in(heard) == ["OK bid=7", "OK bid=8"] + goodbye
    expect is_closed(bob)
  })
}

test "a bidder who never reads doesn't hold up a shutdown" {
  with_cats_group(() => {
    bob = dial("bob")
    make_news()
    post(bob, "HELLO\n".repeat(each(1, 200)))
    wait(1s)
    since = checkpoint()
    send_sigterm()
    expect checkpoint().at - since.at < 4_500 and since.exit_codes() == [0]
  })
}

test "a bidder who reads nothing for a minute is disconnected" {
  with_cats_group(period: 600, quiet: 600, () => {
    bob = dial("bob")
    make_news()
    post(bob, "HELLO\n".repeat(each(1, 200)))
    wait(62s)
    expect replies_in(read_all(bob)) == [] and is_closed(bob)
  })
}

test "a connection that breaks while its bid is being saved doesn't start the clocks again" {
  with_cats_group(has_faulty_disk: true, () => {
    bob = dial("bob")
    make_news()
    wait(10s)
    Syncs.hold_up(1s)
    post(bob, "BID B1=100")
    wait(500ms)
    net.reset(bob)
    wait(4_500ms)
    expect clock() == "CLOCK open period=1 period_s=45 close_s=85"
  })
}

// ## Many connections

type Nuisance = raises | bids_too_low | looks | mumbles
type Nuisances = List<Nuisance> where 1 <= it.size <= 3
type Connections = Int where 1 <= it <= 32

// Returns the request and how its reply starts. Each connection has its own stall of Cat's group.
fn request_for(nuisance: Nuisance, stall: Int, price: Int) -> (Text, Text) {
  match nuisance {
    :raises => ("RAISE G{stall}={price}", "OK bid=")
    :bids_too_low => ("BID A1=1", "REFUSED too_low")
    :looks => ("BOARD", "OK")
    :mumbles => ("HELLO", "REFUSED syntax")
  }
}

fn shout_numbers(lines: [Text]) -> List<Int> {
  lines.filter_map(line => line.strip_prefix("SHOUT ")?.cut(' ').0.to_int())
}

test "whatever a bidder sends on however many connections, others notice no more than one" (
  count: Connections,
  nuisances: Nuisances,
) {
  with_cats_group(has_faulty_disk: true, () => {
    close("cat")
    cats = tasks.map_index(count, _ => dial("cat"))
    bob = dial("bob")
    auctioneer = dial("auctioneer")
    Syncs.slow_down(20ms)
    for stall, cat in cats {
      for at, nuisance in nuisances { post(cat, request_for(nuisance, stall, 11 + 10 * at).0) }
    }

    wait(5ms)
    post(bob, "BID B1=100")
    (auctioneer_heard, bob_heard, cat_heard) = tasks.all(
      () => read_all(auctioneer, pause: 1s),
      () => read_all(bob, pause: 1s),
      () => tasks.map(cats, cat => read_all(cat, pause: 1s)),
    )

    // At most one of her bids gets ahead of Bob's, and no client that keeps reading misses any.
    expect replies_in(bob_heard) is ["OK bid=2" | "OK bid=3"]
    last_bid = 2 + count * nuisances.count(nuisance => nuisance is :raises)
    for heard in [auctioneer_heard, bob_heard] + cat_heard {
      expect shout_numbers(heard) == List.filled_by(last_bid - 1, at => at + 2)
    }

    // None of her requests is refused or dropped for having to wait.
    for heard in cat_heard {
      replies = replies_in(heard)
      expect replies.size == nuisances.size
      for at, reply in replies { expect reply.starts_with(request_for(nuisances[at], 0, 0).1) }
    }
  })
}

test "however long a bidder's requests wait for each other, the period ends on time" {
  with_cats_group(period: 10, quiet: 600, has_faulty_disk: true, () => {
    cats = tasks.map_index(30, _ => dial("cat"))
    Syncs.slow_down(500ms)
    for stall, cat in cats { post(cat, "RAISE G{stall}=11") }
    wait(12s)
    expect clock().starts_with("CLOCK open period=2 period_s=8 ")
    expect send("bob", login_line("bob")).any(line => line.contains(" allowance=0 "))
  })
}

test "a connection that has stopped reading doesn't hold up the bidder's others" {
  with_cats_group(() => {
    phone = dial("bob")
    make_news()
    post(phone, "BOARD\n".repeat(200))
    wait(1s)
    log_in(["bob"])
    expect ask("bob", "BID B1=100") == "OK bid=7"
  })
}

test "a request that's waiting its turn still counts if its sender hangs up" {
  with_cats_group(has_faulty_disk: true, () => {
    cats = tasks.map_index(5, _ => dial("cat"))
    Syncs.slow_down(100ms)
    for stall, cat in cats {
      post(cat, "RAISE G{stall}=11")
      Net.close(cat)
    }

    wait(1s)
    expect stalls()[..5].all(line => line.contains(" price=11 "))
  })
}

// ## Replaced connections

// Takes all of the person's seats, so that each connection that they had is replaced.
fn crowd_out(name: Str) -> List<net.Conn> { tasks.map_index(32, _ => dial(name)) }

test "a person's new connection replaces their earliest, and a wrong token replaces none" {
  name = each("ann", "auctioneer")
  with_server(() => {
    open_with_anns_group()
    others = List.filled_by(31, _ => dial(name))
    expect send("thief", login_line(name) + "x") == ["BYE bad_token"]
    expect ask(name, "BOARD") == "OK"

    expect send("phone", login_line(name))
      .has("STALL A1 points=3 ask=310 leader=ann price=300 bid=1")
    last_words = write_bytes(name, "", 1s)
    expect last_words.bytes() == "BYE replaced\n" and last_words.is_closed()

    expect ask("tablet", login_line(name)) == "OK"
    expect read_all(others[0]) == ["BYE replaced"] and is_closed(others[0])
    expect others[1..].all(other => not is_closed(other))
    for connection in ["bob", "phone"] { expect ask(connection, "BOARD") == "OK" }
  })
}

test "a replaced connection is closed without waiting for it to read" {
  with_cats_group(() => {
    stalled = dial("bob")
    make_news()
    if each(true, false) { post(stalled, "HELLO\n".repeat(each(1, 200))) }
    wait(1s)
    newer = crowd_out("bob")
    expect Net.peek(stalled) is :broken
    post(newer[0], "BID B1=100")
    expect replies_in(read_all(newer[0])) == ["OK bid=7"]
  })
}

test "replacing a connection finishes its save, drops its other requests and moves no clock" {
  with_cats_group(has_faulty_disk: true, () => {
    saving = dial("bob")
    waiting = dial("bob")
    wait(10s)
    Syncs.hold_up(1_500ms)
    post(saving, "BID B1=100\nRAISE B1=110")
    wait(100ms)
    post(waiting, "RAISE B1=120")
    wait(100ms)
    _newer = crowd_out("bob")
    expect read_all(waiting) == ["BYE replaced"] and is_closed(waiting)

    wait(4_500ms)
    expect clock() == "CLOCK open period=1 period_s=45 close_s=85"
    expect replies_in(read_all(saving)) == ["OK bid=2", "BYE replaced"]
    expect stalls().has("STALL B1 points=1 ask=110 leader=bob price=100 bid=2")
  })
}

test "a flood of one person's sign-ins doesn't cost a board each, and the last 32 get in" {
  with_server(() => {
    flood = List.filled_by(200, _ => connect())
    wait(1s)
    main_host().pause(500ms)
    for connection in flood { post(connection, login_line("ann")) }
    wait(1s)
    replies = flood.map(connection => replies_in(read_all(connection)))
    expect replies.count(each => each == ["OK", "BYE replaced"]) == 50
    expect replies.count(each => each == ["BYE replaced"]) == 118
    expect replies.count(each => each == ["OK"]) == 32
  })
}
