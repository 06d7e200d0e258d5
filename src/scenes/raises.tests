// Raises, by which a leader puts their own price up.
import tasks
import server/scenarios { close, set_disk_fault, wait }
import /src/hall { Hall }
import ./helpers/clients {
  ask, ask_in_race, await_results, clock, connect_everyone, log_in, login_line,
  open_with_anns_group, receive, reconnect_everyone, send, stalls, standing,
}
import ./helpers/halls { a1, a2, a3, b1, bidder, terms }
import ./helpers/machine { Stop, restart, with_server }

with scenarios

const raises_hall = Hall {
  terms: terms(period: 60, quiet: 8),
  stalls: [a1, a2, a3, b1],
  bidders: [bidder("ann", allowance: 5, budget: 900), bidder("bob", allowance: 4, budget: 1_100)],
}

fn raise_before_leading() {
  expect ask("ann", "RAISE A1=400") == "REFUSED not_open"
  expect ask("auctioneer", "OPEN") == "OK"
  expect ask("ann", "RAISE A1=400") == "REFUSED not_leading A1"
  for name in ["watcher", "auctioneer"] { expect ask(name, "RAISE A1=400") == "REFUSED not_bidder" }
}

fn raise_own_bid() {
  expect ask("ann", "BID A1=300") == "OK bid=1"
  _ = receive("watcher")
  wait(3s)
  news: List<Text> = ["SHOUT 2 ann A1=400", "STALL A1 points=3 ask=410 leader=ann price=400 bid=2"]
  ann = "YOU ann points=3 allowance=5 money=400 budget=900 activity=3 needed=4"
  clock = "CLOCK open period=1 period_s=56 close_s=8"
  expect send("ann", "RAISE A1=400") == news + [ann, clock, "OK bid=2"]
  expect receive("watcher") == news + [clock]
}

fn refuse_bad_raises() {
  wait(2s)
  for (request, reason) in [
    ("RAISE A1=400", "too_low A1 ask=410"),
    ("RAISE A1=409", "too_low A1 ask=410"),
    ("BID A1=410", "already_leading A1"),
    ("RAISE Z9=50", "unknown_stall Z9"),
    ("RAISE", "syntax"),
    ("RAISE A1=0", "syntax"),
    ("RAISE A1=410 B1=100", "syntax"),
  ] {
    expect send("ann", request) == ["REFUSED {reason}"]
  }

  expect clock() == "CLOCK open period=1 period_s=53 close_s=5"
}

fn raise_after_being_outbid() {
  expect ask("bob", "BID A1=410") == "OK bid=3"
  expect ask("ann", "RAISE A1=500") == "REFUSED not_leading A1"
  expect stalls()[0] == "STALL A1 points=3 ask=420 leader=bob price=410 bid=3"
}

fn raise_to_the_budget(stop: Stop) {
  expect ask("ann", "BID A2=200") == "OK bid=4"
  expect ask("ann", "BID A1=420") == "OK bid=5"
  expect ask("ann", "RAISE A1=701") == "REFUSED over_budget"
  expect ask("ann", "RAISE A1=700") == "OK bid=6"
  restart(stop)
  reconnect_everyone(raises_hall)
  expect send("ann", "BOARD")[1..6] == [
    "STALL A1 points=3 ask=710 leader=ann price=700 bid=6",
    "STALL A2 points=2 ask=210 leader=ann price=200 bid=4",
    "STALL A3 points=2 ask=200",
    "STALL B1 points=1 ask=100",
    "YOU ann points=5 allowance=5 money=900 budget=900 activity=5 needed=4",
  ]
}

fn raise_after_the_close() {
  expect await_results()
    == ["SOLD A1 to=ann price=700", "SOLD A2 to=ann price=200", "UNSOLD A3", "UNSOLD B1"]
  expect ask("ann", "RAISE A1=710") == "REFUSED closed"
}

fn raise_in_round_of_singles() {
  expect ask("auctioneer", "REOFFER SINGLES") == "OK"
  expect ask("bob", "RAISE A1=710") == "REFUSED sold A1"
  expect ask("bob", "BID B1=100") == "OK bid=7"
  expect ask("bob", "RAISE B1=110") == "OK bid=8"
  expect await_results().has("SOLD B1 to=bob price=110")
}

test "a leader raises their own price, in any round, and pays it" {
  with_server(raises_hall, () => {
    connect_everyone(raises_hall)
    raise_before_leading()
    raise_own_bid()
    refuse_bad_raises()
    raise_after_being_outbid()
    raise_to_the_budget(each(Stop.all))
    raise_after_the_close()
    raise_in_round_of_singles()
  })
}

test "everyone is shown all of a raised group under its new number, and it still falls whole" {
  with_server(() => {
    open_with_anns_group()
    expect ask("ann", "RAISE A2=500") == "OK bid=2"
    expect receive("bob") == [
      "SHOUT 2 ann A2=500",
      "STALL A1 points=3 ask=310 leader=ann price=300 bid=2",
      "STALL A2 points=2 ask=510 leader=ann price=500 bid=2",
      "CLOCK open period=1 period_s=60 close_s=90",
    ]

    restart(each(Stop.all))
    close("bob")
    log_in(["bob"])
    expect ask("bob", "BID A1=310") == "OK bid=3"
    expect stalls()[1] == "STALL A2 points=2 ask=200"
  })
}

test "of a raise and a rival's bid at once, whichever comes second is refused" {
  with_server(() => {
    open_with_anns_group()
    (anns, bobs) = simulate(only: [], () => {
      tasks.all(() => ask_in_race("ann", "RAISE A1=400"), () => ask_in_race("bob", "BID A1=310"))
    })

    if anns == "OK bid=2" {
      expect bobs == "REFUSED too_low A1 ask=410"
      expect stalls()[0] == "STALL A1 points=3 ask=410 leader=ann price=400 bid=2"
    } else {
      expect anns == "REFUSED not_leading A1" and bobs == "OK bid=2"
      expect stalls()[0] == "STALL A1 points=3 ask=320 leader=bob price=310 bid=2"
    }
  })
}

test "a bidder on two connections can't raise twice by one price, or past their budget" {
  (other, refusal) =
    each(("RAISE A1=500", "REFUSED too_low A1 ask=510"), ("RAISE A2=450", "REFUSED over_budget"))
  with_server(() => {
    open_with_anns_group()
    expect ask("phone", login_line("ann")) == "OK"
    (first, second) = simulate(only: [], () => {
      tasks.all(() => ask_in_race("ann", "RAISE A1=500"), () => ask_in_race("phone", other))
    })

    expect [first, second].sorted() == ["OK bid=2", refusal]
    expect standing("ann").contains(" money=750 ")
  })
}

test "whatever fails, a raise is saved whole or not at all, and one that anyone saw is kept" {
  with_server(() => {
    open_with_anns_group()
    before = stalls()
    heard = simulate(() => send("ann", "RAISE A1=400") + receive("bob"))

    restart(:power_cut)
    if stalls() == before {
      expect not heard.any(line => line.starts_with("SHOUT") or line.starts_with("OK"))
    } else {
      expect not heard.any(line => line.starts_with("REFUSED"))
      expect stalls() == [
        "STALL A1 points=3 ask=410 leader=ann price=400 bid=2",
        "STALL A2 points=2 ask=260 leader=ann price=250 bid=2",
        "STALL B1 points=1 ask=100",
      ]
    }
  })
}

test "a raise that can't be saved is refused, and can be sent again" {
  with_server(() => {
    open_with_anns_group()
    set_disk_fault(:full)
    expect ask("ann", "RAISE A1=400") == "REFUSED unavailable"
    set_disk_fault(:ok)
    wait(45s)
    expect ask("ann", "RAISE A1=400") == "OK bid=2"
  })
}
