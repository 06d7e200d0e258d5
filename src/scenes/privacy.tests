// Budgets are private.
//
// The same auction is played in two halls that differ only in Ann's budget. She can afford the same
// bids in both, since anyone can tell from an accepted bid that she could afford it.
import server/scenarios { close, kill, start, wait }
import /src/hall { Budget, Hall }
import ./helpers/clients { exchange_untimed, log_in, login_line, send }
import ./helpers/halls { bidder, small_hall }
import ./helpers/machine { with_server }
import ./helpers/moves { ModestPrice, Spot, bid_line, raise_line }

with scenarios

type Outsider = bob | auctioneer | watcher
type AnyPrice = Int where 90 <= it <= 1_500

type Move =
  | ann_bids(Spot, ModestPrice, Spot?)
  | ann_overspends(Spot)
  | ann_raises(Spot, ModestPrice)
  | ann_overraises(Spot)
  | bids(Outsider, Spot, AnyPrice, Spot?)
  | raises(Outsider, Spot, AnyPrice)
  | opens(Outsider)
  | reoffers(Outsider, Bool, (Spot, AnyPrice)?)
  | waits_for_close
  | looks(Outsider)
  | mumbles(Outsider)
  | waits
  | restarts

type Moves = List<Move> where it.size <= 12

// Returns all that anyone but Ann is sent, under their name.
fn overheard(moves: [Move], anns_budget: Budget) -> List<Text> {
  // Bob can afford more than Ann in one hall, and less in the other.
  bidders = [
    bidder("ann", allowance: 5, budget: anns_budget),
    bidder("bob", allowance: 4, budget: 2_000),
  ]
  var heard = List<Text>()
  with_server(Hall { ..small_hall, bidders }, () => {
    heard.append(greet_everyone())
    for move in moves {
      heard.append(play(move))
      heard.append(Outsider.all.map(outsider => say(outsider, "")))
    }
  })

  heard
}

fn say(outsider: Outsider, text: Str) -> Text {
  "{outsider.name}: {exchange_untimed(outsider.name, text)}"
}

fn greet_everyone() -> List<Text> {
  log_in(["ann"])
  Outsider.all.map(outsider => {
    say(outsider, if outsider is :watcher { "WATCH\n" } else { "{login_line(outsider.name)}\n" })
  })
}

fn play(move: Move) -> List<Text> {
  match move {
    :ann_bids(spot, price, second) => _ = send("ann", bid_line(spot, price, second))
    :ann_overspends(spot) => _ = send("ann", bid_line(spot, 1_000_000_000_000, none))
    :ann_raises(spot, price) => _ = send("ann", raise_line(spot, price))
    :ann_overraises(spot) => _ = send("ann", raise_line(spot, 1_000_000_000_000))
    :raises(outsider, spot, price) => return [say(outsider, "{raise_line(spot, price)}\n")]
    :bids(outsider, spot, price, second) =>
      return [say(outsider, "{bid_line(spot, price, second)}\n")]
    :opens(outsider) => return [say(outsider, "OPEN\n")]
    :reoffers(outsider, is_singles, price) => {
      var line: Text = if is_singles { "REOFFER SINGLES" } else { "REOFFER" }
      if price is some((spot, ask)) { line.add(" {spot.name.upper_ascii()}={ask}") }
      return [say(outsider, "{line}\n")]
    }
    :waits_for_close => wait(93s)
    :looks(outsider) => return [say(outsider, "BOARD\n")]
    :mumbles(outsider) => return [say(outsider, "BOARD ann\n")]
    :waits => wait(31s)  // Every deadline falls in one of these, so it can't race a move.
    :restarts => {
      kill()
      start([])
      close("ann")
      for outsider in Outsider.all { close(outsider.name) }
      return greet_everyone()
    }
  }

  []
}

test "no refusal, news or result that others are sent depends on Ann's budget" {
  moves: List<Move> = [
    :bids(:bob, :a1, 300, none),
    :opens(:bob),
    :opens(:auctioneer),
    :opens(:auctioneer),
    :ann_bids(:a1, 350, :a2),
    :ann_overspends(:a1),
    :bids(:watcher, :a1, 800, none),
    :bids(:bob, :z9, 800, none),
    :bids(:bob, :a1, 359, none),
    :bids(:bob, :a1, 800, :a2),
    :bids(:bob, :a1, 1_500, :b1),
    :bids(:bob, :a1, 800, none),
    :bids(:bob, :a1, 900, none),
    :ann_overspends(:b1),
    :ann_bids(:a2, 350, :b1),
    :mumbles(:bob),
    :waits,
    :waits,
    :looks(:auctioneer),
    :restarts,
    :waits,
    :waits,
    :waits,
    :bids(:bob, :b1, 800, none),
    :looks(:watcher),
    :reoffers(:bob, false, none),
    :reoffers(:auctioneer, false, (:a2, 90)),
    :waits_for_close,
    :reoffers(:auctioneer, false, none),
  ]
  heard = overheard(moves, 700)
  expect heard == overheard(moves, each(701, 999_999_999_999))

  // The scene reaches each of these.
  for words in [
    "not_open", "not_auctioneer", "already_open", "not_bidder", "unknown_stall", "too_low",
    "over_allowance", "over_budget", "already_leading", "syntax", "REFUSED closed", "SHOUT 3 ann",
    "period=2", "SOLD A2 to=ann", "REFUSED sold A2", "all_sold",
  ] {
    expect heard.any(text => text.contains(words))
  }
}

test "nothing that others are sent in a further round depends on Ann's budget" {
  moves: List<Move> = [
    :opens(:auctioneer),
    :ann_bids(:a2, 350, none),
    :waits_for_close,
    :reoffers(:auctioneer, true, (:a1, 1_500)),  // She can afford that in only one hall.
    :ann_overspends(:b1),
    :bids(:bob, :a2, 800, none),
    :bids(:bob, :a1, 1_500, :b1),
    :ann_bids(:b1, 350, none),
    :restarts,
    :waits_for_close,
    :reoffers(:auctioneer, false, none),  // She has nothing left in one hall.
    :looks(:auctioneer),
  ]
  heard = overheard(moves, 700)
  expect heard == overheard(moves, each(701, 999_999_999_999))

  for words in ["REFUSED sold A2", "no_groups", "SOLD B1 to=ann", "round=3"] {
    expect heard.any(text => text.contains(words))
  }
}

test "nothing that others are sent about a raise depends on Ann's budget" {
  moves: List<Move> = [
    :opens(:auctioneer),
    :ann_bids(:a1, 300, :a2),
    :ann_overraises(:a1),
    :ann_raises(:a1, 350),
    :raises(:bob, :a1, 800),  // She can afford that in only one hall.
    :bids(:bob, :a2, 1_000, none),
    :raises(:bob, :a2, 1_009),
    :raises(:bob, :a2, 1_500),
    :bids(:bob, :b1, 100, none),
    :raises(:bob, :b1, 501),
  ]
  heard = overheard(moves, 700)
  expect heard == overheard(moves, each(701, 999_999_999_999))

  for words in ["SHOUT 2 ann A1=350", "not_leading", "too_low", "SHOUT 4 bob", "over_budget"] {
    expect heard.any(text => text.contains(words))
  }
}

type OtherBudget = Int where 700 < it < 1_000_000_000_000

test "whatever anyone does, what others are sent doesn't depend on Ann's budget" (
  moves: Moves,
  budget: OtherBudget,
) {
  opened = [Move.opens(:auctioneer), :ann_bids(:a2, 200, none)] + moves
  expect overheard(opened, 700) == overheard(opened, budget)
}
