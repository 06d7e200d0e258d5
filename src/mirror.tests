import ./hall { BidderEntry, Hall, StallEntry, Terms }

test "a client that has missed more than the feed holds is sent the board again" {
  now = Moment.epoch()
  var state = State(), mirror = Mirror()
  state.set_up(Hall {
    terms: Terms { increment: 1, activity_percent: 100, period_seconds: 60, quiet_seconds: 90 },
    stalls: [StallEntry { name: "A1", points: 1, opening_price: 1 }],
    bidders: [
      BidderEntry { name: "ann", allowance: 1, budget: 5_000 },
      BidderEntry { name: "bob", allowance: 1, budget: 5_000 },
    ],
  })

  state.open(now)
  _ = mirror.catch_up(state, callers.watcher(), now)
  for price in 1..=3_000 {
    _ = state.bid(if price % 2 == 0 { "ann" } else { "bob" }, Map.of_pairs([("A1", price)]), now)
  }

  expect mirror.catch_up(state, callers.watcher(), now).lines() == [
    "BOARD stalls=1 increment=1 activity_percent=100 period_seconds=60 quiet_seconds=90",
    "STALL A1 points=1 ask=3001 leader=ann price=3000 bid=3000",
    "CLOCK open period=1 period_ms=60000 close_ms=90000",
  ]
  expect not mirror.is_behind(state)
}
