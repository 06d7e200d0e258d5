// Further rounds. old_data.tests takes some of the same steps, from an auction that was saved.
import tasks
import server/scenarios { wait }
import /src/hall { Hall }
import ./helpers/clients {
  allowances, ask, ask_in_race, await_results, clock, connect_everyone, login_line, open_auction,
  receive, reconnect_everyone, send, stalls, standing,
}
import ./helpers/faulty_disk { Syncs, no_faults }
import ./helpers/halls { a1, a2, a3, b1, bidder, small_hall_with_clocks, terms }
import ./helpers/machine { Stop, restart, with_server }

with scenarios, Syncs = no_faults()

pub const rounds_hall = Hall {
  terms: terms(period: 4, quiet: 10),
  stalls: [a1, a2, a3, b1],
  bidders: [
    bidder("ann", allowance: 5, budget: 900),
    bidder("bob", allowance: 4, budget: 1_100),
    bidder("cat", allowance: 5, budget: 890),
  ],
}

pub const rounds_heading =
  "BOARD stalls=4 increment=10 activity_percent=75 period_seconds=4 quiet_seconds=10"

const anns_later_standing = "YOU ann points=0 allowance=4 money=0 budget=790 activity=0 needed=3"

fn play_first_round() {
  expect ask("auctioneer", "REOFFER") == "REFUSED not_open"
  expect ask("auctioneer", "OPEN") == "OK"
  expect ask("auctioneer", "REOFFER") == "REFUSED already_open"
  expect ask("cat", "BID A1=890") == "OK bid=1"
  expect ask("bob", "BID A1=900 B1=100") == "OK bid=2"
  expect ask("ann", "BID B1=110") == "OK bid=3"
  close_first_round()
}

pub fn close_first_round() {
  expect await_results() == ["UNSOLD A1", "UNSOLD A2", "UNSOLD A3", "SOLD B1 to=ann price=110"]
  expect allowances(["ann", "bob", "cat"]) == ["allowance=1", "allowance=0", "allowance=0"]
}

fn refuse_bad_reoffers() {
  for name in ["ann", "watcher"] { expect ask(name, "REOFFER") == "REFUSED not_auctioneer" }
  expect ask("auctioneer", "REOFFER B1=50") == "REFUSED sold B1"
  expect ask("auctioneer", "REOFFER Z9=50") == "REFUSED unknown_stall Z9"
  expect ask("auctioneer", "OPEN") == "REFUSED closed"
  for words in ["A3=0", "A3=150 A3=160", "A3=150 SINGLES"] {
    expect ask("auctioneer", "REOFFER {words}") == "REFUSED syntax"
  }

  expect clock() == "CLOCK closed"
}

pub fn open_second_round() {
  board: List<Text> = [
    "{rounds_heading} round=2 groups=yes",
    "STALL A1 points=3 ask=300",
    "STALL A2 points=2 ask=200",
    "STALL A3 points=2 ask=150",
    "STALL B1 points=1 sold_to=ann price=110",
  ]
  clock = "CLOCK open period=1 period_s=4 close_s=10"
  expect send("auctioneer", "REOFFER A3=150") == board + [clock, "OK"]
  expect receive("ann") == board + [anns_later_standing, clock]
  expect receive("watcher") == board + [clock]
  expect receive("cat").has("YOU cat points=0 allowance=5 money=0 budget=890 activity=0 needed=4")
  expect ask("auctioneer", "REOFFER A3=150") == "REFUSED already_open"
}

pub fn play_second_round() {
  for name in ["ann", "bob"] { expect ask(name, "BID B1=200") == "REFUSED sold B1" }
  expect ask("ann", "BID A1=300 A2=200") == "REFUSED over_allowance"
  expect ask("ann", "BID A2=500 A3=291") == "REFUSED over_budget"
  expect ask("ann", "BID A2=500 A3=290") == "OK bid=4"
  expect ask("bob", "BID A2=510") == "OK bid=5"
  expect stalls()[2] == "STALL A3 points=2 ask=150"
  wait(4s)
  expect allowances(["ann", "bob", "cat"]) == ["allowance=4", "allowance=2", "allowance=0"]
  expect await_results()
    == ["UNSOLD A1", "SOLD A2 to=bob price=510", "UNSOLD A3", "SOLD B1 to=ann price=110"]
}

fn open_round_of_singles(stop: Stop) {
  expect ask("auctioneer", "REOFFER SINGLES") == "OK"
  restart(stop)
  reconnect_everyone(rounds_hall)
  expect send("bob", "BOARD")[..6] == [
    "{rounds_heading} round=3 groups=no",
    "STALL A1 points=3 ask=300",
    "STALL A2 points=2 sold_to=bob price=510",
    "STALL A3 points=2 ask=200",
    "STALL B1 points=1 sold_to=ann price=110",
    "YOU bob points=0 allowance=2 money=0 budget=590 activity=0 needed=2",
  ]
  expect standing("ann") == anns_later_standing
}

fn play_round_of_singles() {
  expect ask("cat", "BID A1=300 A3=200") == "REFUSED no_groups"
  expect ask("bob", "BID A1=300") == "REFUSED over_allowance"
  expect ask("cat", "BID A1=300") == "OK bid=6"
  expect ask("bob", "BID A3=591") == "REFUSED over_budget"
  expect ask("bob", "BID A3=590") == "OK bid=7"
  expect await_results() == [
    "SOLD A1 to=cat price=300",
    "SOLD A2 to=bob price=510",
    "SOLD A3 to=bob price=590",
    "SOLD B1 to=ann price=110",
  ]
}

test "two further rounds sell the stalls that the first one left" {
  with_server(rounds_hall, () => {
    connect_everyone(rounds_hall)
    play_first_round()
    refuse_bad_reoffers()
    open_second_round()
    play_second_round()
    open_round_of_singles(each(Stop.all))
    play_round_of_singles()
    expect ask("auctioneer", "REOFFER") == "REFUSED all_sold"
  })
}

test "a bidder is sent their standing with a round's board, even if it hasn't changed" {
  with_server(small_hall_with_clocks(period: 60, quiet: 10), () => {
    open_auction()
    wait(11s)
    _ = receive("bob")
    expect ask("auctioneer", "REOFFER") == "OK"
    expect receive("bob").has("YOU bob points=0 allowance=4 money=0 budget=700 activity=0 needed=3")
  })
}

fn close_after_one_sale() {
  open_auction()
  expect ask("ann", "BID A1=300") == "OK bid=1"
  wait(201s)
  for name in ["ann", "bob", "auctioneer"] { expect receive(name).has("CLOCK closed") }
}

test "of two reoffers at once, one opens the round, and a racing bid comes after its board" {
  with_server(() => {
    close_after_one_sale()
    expect ask("phone", login_line("auctioneer")) == "OK"
    (first, second, early) = simulate(only: [], () => {
      tasks.all(
        () => ask_in_race("auctioneer", "REOFFER A2=150"),
        () => ask_in_race("phone", "REOFFER A2=160"),
        () => send("bob", "BID A2=160"),
      )
    })

    expect [first, second].sorted() == ["OK", "REFUSED already_open"]
    is_accepted = early.has("OK bid=2")
    expect is_accepted or early.has("REFUSED closed")
    for heard in [early + receive("bob"), receive("ann")] {
      expect heard.filter(line => line.starts_with("STALL A2")).first()
        == "STALL A2 points=2 ask={if first == "OK" { 150 } else { 160 }}"
      expect heard.map(line => copy line.cut(' ').0).filter(word => word is "BOARD" | "SHOUT")
        == if is_accepted { ["BOARD", "SHOUT"] } else { ["BOARD"] }
    }
  })
}

test "whatever fails, a round opens whole or not at all, and one that anyone saw is kept" {
  // After a fault, `simulate` lets a minute pass. No deadline comes that soon in this hall.
  with_server(small_hall_with_clocks(period: 100, quiet: 200), () => {
    close_after_one_sale()
    before = stalls()
    heard = simulate(() => send("auctioneer", "REOFFER A2=150") + receive("bob"))

    restart(:power_cut)
    if clock() == "CLOCK closed" {
      expect not heard.any(line => line.starts_with("BOARD") or line.starts_with("OK"))
      expect stalls() == before
      expect standing("ann")
        == "YOU ann points=3 allowance=4 money=300 budget=900 activity=3 needed=3"
    } else {
      expect not heard.any(line => line.starts_with("REFUSED"))
      expect clock() == "CLOCK open period=1 period_s=100 close_s=200"
      expect stalls() == [
        "STALL A1 points=3 sold_to=ann price=300",
        "STALL A2 points=2 ask=150",
        "STALL B1 points=1 ask=100",
      ]
      expect standing("ann")
        == "YOU ann points=0 allowance=2 money=0 budget=600 activity=0 needed=2"
    }
  })
}

test "a round that's slow to save isn't shown early, and still gets both of its clocks whole" {
  with_server(has_faulty_disk: true, () => {
    close_after_one_sale()
    Syncs.hold_up(100s)
    expect send("auctioneer", "REOFFER") == []  // This and the next give up after 1 s each.
    expect receive("bob") == []
    wait(103s)
    expect clock() == "CLOCK open period=1 period_s=55 close_s=85"
    expect receive("auctioneer").has("OK")
  })
}
