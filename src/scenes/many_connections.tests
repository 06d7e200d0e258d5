// Requests take turns, so that nobody can hold up others by using more connections.
import tasks
import server/scenarios { close, wait }
import ./helpers/cats_group { make_news, with_cats_group }
import ./helpers/clients { ask, clock, log_in, login_line, replies_in, send, stalls }
import ./helpers/faulty_disk { Syncs, no_faults }
import ./helpers/machine { with_server }
import ./helpers/sockets { dial, post, read_all }

with scenarios, Syncs = no_faults()

// ## Watchers

// Sends the lines all at once, and returns how long it takes until each has its reply.
fn time_to_answer(connection: Str, text: Str) -> Duration {
  began = Clock.monotonic()
  _ = scenarios.write_bytes_until(connection, text, 10s, reply => {
    received = reply.bytes().utf8_lossy()
    received.count("OK") + received.count("REFUSED") == text.count("\n")
  })

  Clock.monotonic() - began
}

test "watchers get 500 replies a second between them, whatever they ask, and hold up no bidder" {
  (watchers, request) = each(
    (1, "BOARD"),
    (20, "BOARD"),
    (20, "OPEN"),
    (20, "BID A1=300"),
    (20, "HELLO"),
    (200, "BOARD"),  // Half of these replies are to the greeting.
  )
  with_server(() => {
    text = "WATCH\n" + "{request}\n".repeat(400 / watchers - 1)
    (times, anns_time) = tasks.all(
      () => tasks.map_index(watchers, at => time_to_answer("watcher-{at}", text)),
      () => time_to_answer("ann", login_line("ann") + "\n" + "BOARD\n".repeat(100)),
    )
    expect times.max() is some(longest) and 700ms <= longest <= 1s
    expect anns_time < 200ms
  })
}

// ## People

type Nuisance = raises | bids_too_low | looks | mumbles
type Nuisances = List<Nuisance> where 1 <= it.size <= 3
type Connections = Int where 1 <= it <= 32

// Returns the request and how its reply starts. Each connection has its own stall of Cat's group.
fn request_for(nuisance: Nuisance, stall: Int, price: Int) -> (Text, Text) {
  match nuisance {
    :raises => ("RAISE G{stall}={price}", "OK bid=")
    :bids_too_low => ("BID A1=1", "REFUSED too_low")
    :looks => ("BOARD", "OK")
    :mumbles => ("HELLO", "REFUSED syntax")
  }
}

fn shout_numbers(lines: [Text]) -> List<Int> {
  lines.filter_map(line => line.strip_prefix("SHOUT ")?.cut(' ').0.to_int())
}

test "whatever a bidder sends on however many connections, others notice no more than one" (
  count: Connections,
  nuisances: Nuisances,
) {
  with_cats_group(has_faulty_disk: true, () => {
    close("cat")
    cats = tasks.map_index(count, _ => dial("cat"))
    bob = dial("bob")
    auctioneer = dial("auctioneer")
    Syncs.slow_down(20ms)
    for stall, cat in cats {
      for at, nuisance in nuisances { post(cat, request_for(nuisance, stall, 11 + 10 * at).0) }
    }

    wait(5ms)
    post(bob, "BID B1=100")
    (auctioneer_heard, bob_heard, cat_heard) = tasks.all(
      () => read_all(auctioneer, pause: 1s),
      () => read_all(bob, pause: 1s),
      () => tasks.map(cats, cat => read_all(cat, pause: 1s)),
    )

    // At most one of her bids gets ahead of Bob's, and no client that keeps reading misses any.
    expect replies_in(bob_heard) is ["OK bid=2" | "OK bid=3"]
    last_bid = 2 + count * nuisances.count(nuisance => nuisance is :raises)
    for heard in [auctioneer_heard, bob_heard] + cat_heard {
      expect shout_numbers(heard) == List.filled_by(last_bid - 1, at => at + 2)
    }

    // None of her requests is refused or dropped for having to wait.
    for heard in cat_heard {
      replies = replies_in(heard)
      expect replies.size == nuisances.size
      for at, reply in replies { expect reply.starts_with(request_for(nuisances[at], 0, 0).1) }
    }
  })
}

test "however long a bidder's requests wait for each other, the period ends on time" {
  with_cats_group(period: 10, quiet: 600, has_faulty_disk: true, () => {
    cats = tasks.map_index(30, _ => dial("cat"))
    Syncs.slow_down(500ms)
    for stall, cat in cats { post(cat, "RAISE G{stall}=11") }
    wait(12s)
    expect clock().starts_with("CLOCK open period=2 period_s=8 ")
    expect send("bob", login_line("bob")).any(line => line.contains(" allowance=0 "))
  })
}

test "a connection that has stopped reading doesn't hold up the bidder's others" {
  with_cats_group(() => {
    phone = dial("bob")
    make_news()
    post(phone, "BOARD\n".repeat(200))
    wait(1s)
    log_in(["bob"])
    expect ask("bob", "BID B1=100") == "OK bid=7"
  })
}

test "a request that's waiting its turn still counts if its sender hangs up" {
  with_cats_group(has_faulty_disk: true, () => {
    cats = tasks.map_index(5, _ => dial("cat"))
    Syncs.slow_down(100ms)
    for stall, cat in cats {
      post(cat, "RAISE G{stall}=11")
      Net.close(cat)
    }

    wait(1s)
    expect stalls()[..5].all(line => line.contains(" price=11 "))
  })
}
