import ./auction { Reoffer }
import ./hall { BidderEntry, Hall, StallEntry, Terms }

test "a client that has missed more than the feed holds is sent the board again" {
  now = Moment.epoch()
  var state = State(), mirror = Mirror()
  state.set_up(Hall {
    terms: Terms { increment: 1, activity_percent: 100, period_seconds: 60, quiet_seconds: 90 },
    stalls: [StallEntry { name: "A1", points: 1, opening_price: 1 }],
    bidders: [
      BidderEntry { name: "ann", allowance: 1, budget: 5_000 },
      BidderEntry { name: "bob", allowance: 1, budget: 5_000 },
    ],
  })

  state.open(now)
  _ = mirror.catch_up(state, callers.watcher(), now)
  for price in 1..=3_000 {
    _ = state.bid(if price % 2 == 0 { "ann" } else { "bob" }, Map.of_pairs([("A1", price)]), now)
  }

  expect mirror.catch_up(state, callers.watcher(), now).lines() == [
    "BOARD stalls=1 increment=1 activity_percent=100 period_seconds=60 quiet_seconds=90",
    "STALL A1 points=1 ask=3001 leader=ann price=3000 bid=3000",
    "CLOCK open period=1 period_ms=60000 close_ms=90000",
  ]
  expect not mirror.is_behind(state)
}

const pair_hall = Hall {
  terms: Terms { increment: 1, activity_percent: 100, period_seconds: 60, quiet_seconds: 90 },
  stalls: [
    StallEntry { name: "A1", points: 1, opening_price: 10 },
    StallEntry { name: "A2", points: 1, opening_price: 20 },
  ],
  bidders: [BidderEntry { name: "ann", allowance: 2, budget: 100 }],
}

test "a client that's behind gets a round's board after the earlier bids and results" {
  now = Moment.epoch()
  var state = State(), mirror = Mirror()
  state.set_up(pair_hall)
  state.open(now)
  _ = mirror.catch_up(state, callers.watcher(), now)

  _ = state.bid("ann", Map.of_pairs([("A1", 10)]), now)
  state.tick(now + 90s)
  state.reoffer(pair_hall, Reoffer { allows_groups: false, prices: Map() }, now)
  _ = state.bid("ann", Map.of_pairs([("A2", 25)]), now)

  expect mirror.catch_up(state, callers.watcher(), now).lines() == [
    "SHOUT 1 ann A1=10",
    "STALL A1 points=1 ask=11 leader=ann price=10 bid=1",
    "SOLD A1 to=ann price=10",
    "UNSOLD A2",
    "CLOCK closed",
    "BOARD stalls=2 increment=1 activity_percent=100 period_seconds=60 quiet_seconds=90 round=2 groups=no",
    "STALL A1 points=1 sold_to=ann price=10",
    "STALL A2 points=1 ask=20",
    "SHOUT 2 ann A2=25",
    "STALL A2 points=1 ask=26 leader=ann price=25 bid=2",
    "CLOCK open period=1 period_ms=60000 close_ms=90000",
  ]
}

test "a client hears each round's results once, whenever it reads" {
  now = Moment.epoch()
  var state = State(), mirror = Mirror()
  state.set_up(pair_hall)
  state.open(now)
  var heard = mirror.catch_up(state, callers.watcher(), now)
  for _ in 0..3 {
    state.tick(now + 90s)
    if each(true, false) { heard.add(mirror.catch_up(state, callers.watcher(), now)) }
    state.reoffer(pair_hall, Reoffer { allows_groups: true, prices: Map() }, now)
    if each(true, false) { heard.add(mirror.catch_up(state, callers.watcher(), now)) }
  }

  heard.add(mirror.catch_up(state, callers.watcher(), now))
  expect heard.count("UNSOLD A1\nUNSOLD A2\nCLOCK closed\nBOARD ") == 3
  expect heard.count("UNSOLD") == 6 and heard.count("closed") == 3 and heard.count("BOARD") == 4
}
