// Bidders who are behind on the news.
import net
import tasks
import server/scenarios { checkpoint, close, send_sigterm, wait }
import ./helpers/cats_group { make_news, with_cats_group }
import ./helpers/clients { clock, exchange_untimed, receive, replies_in }
import ./helpers/faulty_disk { Syncs, no_faults }
import ./helpers/moves { ModestPrice, Spot, bid_line, raise_line }
import ./helpers/sockets { dial, is_closed, post, read_all }

with scenarios, Syncs = no_faults()

type Errand =
  | bob_bids(Spot, ModestPrice, Spot?)
  | bob_raises(Spot, ModestPrice)
  | bob_looks
  | bob_mumbles
  | ann_bids(Spot, ModestPrice)
  | auctioneer_reoffers

type Errands = List<Errand> where it.size <= 8

fn run_errand(errand: Errand, ann: net.Conn, bob: net.Conn, auctioneer: net.Conn) {
  match errand {
    :bob_bids(spot, price, second) => post(bob, bid_line(spot, price, second))
    :bob_raises(spot, price) => post(bob, raise_line(spot, price))
    :bob_looks => post(bob, "BOARD")
    :bob_mumbles => post(bob, "HELLO")
    :ann_bids(spot, price) => post(ann, bid_line(spot, price, none))
    :auctioneer_reoffers => post(auctioneer, "REOFFER")
  }
}

// Returns what the watcher hears after each errand, and then everyone's replies.
fn outcome_of(errands: [Errand], are_behind: Bool) -> List<Text> {
  var outcome = List<Text>()
  with_cats_group(period: 8, quiet: 7, () => {
    people = ["ann", "bob", "auctioneer"].map(name => dial(name))
    make_news()
    var next = Clock.monotonic() + 2s
    _ = receive("watcher")
    if not are_behind { _ = people.map(person => read_all(person)) }

    for errand in errands {
      wait(next - Clock.monotonic())
      next += 3s  // This keeps the errands clear of every deadline.
      run_errand(errand, people[0], people[1], people[2])
      heard = exchange_untimed("watcher", "")
      outcome.push(heard.lines().filter(line => not line.contains("to=cat")).join(", "))
    }

    outcome.append(people.flat_map(person => replies_in(read_all(person))))
  })

  outcome
}

test "whatever people ask, it takes effect just as if they were keeping up with the news" (
  errands: Errands,
) {
  expect outcome_of(errands, are_behind: true) == outcome_of(errands, are_behind: false)
}

test "a bid is taken with 99 replies unread, and every reply comes in order, after its news" {
  with_cats_group(() => {
    bob = dial("bob")
    make_news()
    _ = receive("watcher")
    post(bob, "BOARD\n".repeat(98) + "HELLO\nBID B1=100")
    expect receive("watcher").has("SHOUT 7 bob B1=100")

    post(bob, "HELLO\n".repeat(200) + "RAISE B1=110")
    wait(5s)
    heard = read_all(bob)
    expect replies_in(heard)
      == List<Text>.filled(98, "OK")
        + ["REFUSED syntax", "OK bid=7"]
        + List<Text>.filled(200, "REFUSED syntax")
        + ["OK bid=8"]
    expect heard.count(line => line.starts_with("BOARD")) == 98
    expect heard.filter(line => line.starts_with("SHOUT") or line.starts_with("OK bid="))[5..]
      == ["SHOUT 7 bob B1=100", "OK bid=7", "SHOUT 8 bob B1=110", "OK bid=8"]
  })
}

type Ending = stops_sending | sends_too_much | server_stops

test "a bidder who is behind gets their replies before the connection ends" {
  (ending, goodbye) = each(
    (Ending.stops_sending, List<Text>()),
    (:sends_too_much, ["BYE too_long"]),
    (:server_stops, ["BYE stopping"]),
  )
  with_cats_group(() => {
    bob = dial("bob")
    make_news()
    for name in ["watcher", "auctioneer"] { close(name) }  // A shutdown would wait for them too.
    post(bob, "BID B1=100\nRAISE B1=110")
    wait(40s)
    (heard, _) = tasks.all(
      () => {
        wait(1s)
        read_all(bob)
      },
      () => match ending {
        :stops_sending => Net.shutdown(bob)
        :sends_too_much => post(bob, "x".repeat(65_537))
        :server_stops => send_sigterm()
      },
    )

    expect replies_in(heard) == ["OK bid=7", "OK bid=8"] + goodbye
    expect is_closed(bob)
  })
}

test "a bidder who never reads doesn't hold up a shutdown" {
  with_cats_group(() => {
    bob = dial("bob")
    make_news()
    post(bob, "HELLO\n".repeat(each(1, 200)))
    wait(1s)
    since = checkpoint()
    send_sigterm()
    expect checkpoint().at - since.at < 4_500 and since.exit_codes() == [0]
  })
}

test "a bidder who reads nothing for a minute is disconnected" {
  with_cats_group(period: 600, quiet: 600, () => {
    bob = dial("bob")
    make_news()
    post(bob, "HELLO\n".repeat(each(1, 200)))
    wait(62s)
    expect replies_in(read_all(bob)) == [] and is_closed(bob)
  })
}

test "a connection that breaks while its bid is being saved doesn't start the clocks again" {
  with_cats_group(has_faulty_disk: true, () => {
    bob = dial("bob")
    make_news()
    wait(10s)
    Syncs.hold_up(1s)
    post(bob, "BID B1=100")
    wait(500ms)
    net.reset(bob)
    wait(4_500ms)
    expect clock() == "CLOCK open period=1 period_s=45 close_s=85"
  })
}
