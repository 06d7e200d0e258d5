import ./hall { BidderEntry, StallEntry }

const terms = Terms { increment: 10, activity_percent: 75, period_seconds: 60, quiet_seconds: 90 }

fn at(elapsed: Duration) -> Moment { Moment.epoch() + elapsed }

const market_hall = Hall {
  terms,
  stalls: [
    StallEntry { name: "A1", points: 3, opening_price: 300 },
    StallEntry { name: "A2", points: 2, opening_price: 200 },
    StallEntry { name: "B1", points: 1, opening_price: 100 },
  ],
  bidders: [
    BidderEntry { name: "ann", allowance: 5, budget: 900 },
    BidderEntry { name: "bob", allowance: 4, budget: 700 },
  ],
}

fn unopened_market() -> Auction { Auction(market_hall) }

fn market() -> Auction {
  var auction = unopened_market()
  auction.open(at(0s))
  auction
}

fn Auction.shout(edit self, name: Name, offers: List<(Name, Price)>, when: Duration = 0s) -> Int {
  @bid(name, Map.of_pairs(offers), at(when))
}

// Each stall's leader and ask.
fn Auction.summary(self) -> Text {
  @stalls.map(stall => "{stall.lead?.bidder else "-"} {stall.ask(@terms.increment)}").join(", ")
}

test "a bid has to meet the opening price, and then beat the leader by the increment" {
  var auction = market()
  expect auction.shout("ann", [("A2", 199)]) fails Refusal.too_low("A2", 200)
  expect auction.shout("ann", [("A2", 200)]) == 1
  expect auction.shout("bob", [("A2", 200)]) fails Refusal.too_low("A2", 210)
  expect auction.shout("bob", [("A2", 209)]) fails Refusal.too_low("A2", 210)
  expect auction.shout("bob", [("A2", 210)]) == 2
  expect auction.summary() == "- 300, bob 220, - 100"
}

test "what a bidder already leads on counts toward both limits, until they're outbid" {
  var auction = market()
  _ = auction.shout("bob", [("A1", 600)])
  expect auction.shout("bob", [("A2", 200)]) fails Refusal.over_allowance
  expect auction.shout("bob", [("B1", 101)]) fails Refusal.over_budget
  expect auction.shout("bob", [("B1", 100)]) == 2

  _ = auction.shout("ann", [("A1", 610)])
  expect auction.shout("bob", [("A2", 600)]) == 4
}

test "one bad offer refuses the whole group" {
  var auction = market()
  _ = auction.shout("bob", [("A2", 200)])
  expect auction.shout("ann", [("A1", 300), ("A2", 205)]) fails Refusal.too_low("A2", 210)
  expect auction.shout("ann", [("A1", 300), ("Z9", 205)]) fails Refusal.unknown_stall("Z9")
  expect auction.shout("ann", [("A1", 600), ("A2", 301)]) fails Refusal.over_budget
  expect auction.shout("bob", [("B1", 100), ("A2", 210)]) fails Refusal.already_leading("A2")
  expect auction.summary() == "- 300, bob 210, - 100"
}

test "a group falls when one stall is outbid, and the others ask what they did before it" {
  var auction = market()
  _ = auction.shout("bob", [("A2", 200)])
  _ = auction.shout("ann", [("A1", 300), ("A2", 600)])
  expect auction.summary() == "ann 310, ann 610, - 100"

  _ = auction.shout("bob", [("A1", 310)])
  expect auction.summary() == "bob 320, - 210, - 100"
}

test "a bidder's separate bids don't fall together" {
  var auction = market()
  _ = auction.shout("ann", [("A1", 300)])
  _ = auction.shout("ann", [("A2", 200)])
  _ = auction.shout("bob", [("A1", 310)])
  expect auction.summary() == "bob 320, ann 210, - 100"
}

test "bids are taken only between the opening and the close" {
  var auction = unopened_market()
  expect auction.shout("ann", [("A1", 300)]) fails Refusal.not_open
  auction.tick(at(24h))
  expect auction.phase is :waiting

  auction.open(at(24h))
  expect auction.open(at(24h)) fails Refusal.already_open
  auction.tick(at(24h + 90s))
  expect auction.shout("ann", [("A1", 300)], 24h + 90s) fails Refusal.closed
  expect auction.open(at(25h)) fails Refusal.closed
}

test "an accepted bid extends the clock, and a refused one doesn't" {
  var auction = market()
  _ = auction.shout("ann", [("B1", 100)], 50s)
  expect auction.shout("bob", [("B1", 100)], 55s) fails Refusal.too_low("B1", 110)

  auction.tick(at(140s - 1ms))
  expect auction.phase is :open(_)
  auction.tick(at(140s))
  expect auction.phase is :closed
  expect auction.summary() == "- 300, - 200, ann 110"
}

fn Auction.allowances(self) -> List<Points> { @bidders.values().map(bidder => bidder.allowance) }

test "an allowance is kept by using 75% of it, and otherwise shrinks to fit what was used" {
  var auction = market()
  _ = auction.shout("ann", [("A1", 300)], 50s)               // 3 of 5 points
  _ = auction.shout("bob", [("A2", 200), ("B1", 100)], 50s)  // 3 of 4 points
  auction.tick(at(60s - 1ms))
  expect auction.allowances() == [5, 4]
  auction.tick(at(60s))
  expect auction.allowances() == [4, 4]
  expect auction.shout("ann", [("A2", 210)], 61s) fails Refusal.over_allowance
}

test "a lead counts in every period that it lasts into, and a silent bidder is out" {
  var auction = market()
  _ = auction.shout("bob", [("A1", 300)], 50s)
  auction.tick(at(60s))
  auction.tick(at(120s))
  expect auction.allowances() == [0, 4]
  expect auction.shout("ann", [("B1", 100)], 121s) fails Refusal.over_allowance
}

test "being outbid at the last moment costs nothing until the next period ends" {
  var auction = market()
  _ = auction.shout("bob", [("A1", 300)], 1s)
  _ = auction.shout("ann", [("A1", 310), ("A2", 200)], 59s)
  auction.tick(at(60s))
  expect auction.allowances() == [5, 4]
  auction.tick(at(120s))
  expect auction.allowances() == [5, 0]
}

test "refused bids, and hopping between small stalls, don't keep a large allowance" {
  var auction = market()
  _ = auction.shout("ann", [("A2", 200)])
  _ = auction.shout("bob", [("A2", 210)])
  _ = auction.shout("ann", [("B1", 100)])
  expect auction.shout("ann", [("A1", 1)]) fails Refusal.too_low("A1", 300)
  auction.tick(at(60s))
  expect auction.allowances() == [2, 2]
}

// ## Further rounds

fn Auction.offer_again(edit self, prices: List<(Name, Price)> = [], allows_groups: Bool = true) {
  @reoffer(market_hall, Reoffer { allows_groups, prices: Map.of_pairs(prices) }, at(0s))
}

fn Auction.close_and_reoffer(edit self, prices: List<(Name, Price)> = []) {
  @tick(at(1h))
  @offer_again(prices)
}

fn Auction.budgets(self) -> List<Budget> { @bidders.values().map(bidder => bidder.budget) }

test "a round only follows a close, and can't price a stall that's sold or unknown" {
  var auction = unopened_market()
  expect auction.offer_again() fails Refusal.not_open
  auction.open(at(0s))
  expect auction.offer_again() fails Refusal.already_open

  _ = auction.shout("ann", [("A1", 300), ("A2", 200)])
  expect auction.close_and_reoffer([("B1", 50), ("A2", 50)]) fails Refusal.sold("A2")
  expect auction.offer_again([("B1", 50), ("Z9", 50)]) fails Refusal.unknown_stall("Z9")
  auction.offer_again([("B1", 50)])

  _ = auction.shout("bob", [("B1", 50)])
  expect auction.close_and_reoffer([("A1", 50)]) fails Refusal.sold("A1")
  expect auction.offer_again() fails Refusal.all_sold
}

test "an unsold stall asks the price that it's given for that round, or else its opening price" {
  var auction = market()
  _ = auction.shout("bob", [("A2", 500)])
  _ = auction.shout("ann", [("A1", 300), ("A2", 510)])
  _ = auction.shout("bob", [("A1", 310)])
  auction.close_and_reoffer([("B1", 40)])
  expect auction.stalls[1..].map(stall => stall.ask(10)) == [200, 40]
  expect auction.shout("ann", [("B1", 39)]) fails Refusal.too_low("B1", 40)

  auction.close_and_reoffer([("A2", 999)])
  expect auction.stalls[1..].map(stall => stall.ask(10)) == [999, 100]
}

test "each round's limits are the hall file's, less all that was bought before it" {
  var auction = market()
  _ = auction.shout("ann", [("B1", 150)])
  auction.tick(at(60s))
  expect auction.allowances() == [1, 0]

  auction.close_and_reoffer()
  expect auction.allowances() == [4, 4] and auction.budgets() == [750, 700]
  expect auction.bidders.all((_, bidder) => bidder.activity == 0)
  expect auction.shout("ann", [("A2", 751)]) fails Refusal.over_budget
  expect auction.shout("ann", [("A2", 750)]) == 2

  auction.close_and_reoffer()
  expect auction.allowances() == [2, 4] and auction.budgets() == [0, 700]
  expect auction.round.number == 3
}

test "nobody can bid on a stall that's been sold, even as part of a group" {
  var auction = market()
  _ = auction.shout("ann", [("B1", 100)])
  auction.close_and_reoffer()
  name: Name = each("ann", "bob")
  expect auction.shout(name, [("B1", 200)]) fails Refusal.sold("B1")
  expect auction.shout(name, [("A2", 200), ("B1", 200)]) fails Refusal.sold("B1")
  expect auction.stalls[2].winner() == Lead { bidder: "ann", price: 100, bid: 1 }
}

test "a round of singles refuses groups, and the next round takes them again" {
  var auction = market()
  auction.tick(at(1h))
  auction.offer_again(allows_groups: false)
  expect auction.shout("ann", [("A1", 300), ("A2", 200)]) fails Refusal.no_groups
  expect auction.shout("bob", [("B1", 100)]) == 1

  auction.close_and_reoffer()
  expect auction.shout("ann", [("A1", 300), ("A2", 200)]) == 2
}

// ## Raises

fn Auction.put_up(edit self, name: Name, stall: Name, price: Price, when: Duration = 0s) -> Int {
  @raise(name, Raise { stall, price }, at(when))
}

test "only a stall's leader can raise it, and by at least the increment" {
  var auction = market()
  expect auction.put_up("ann", "A2", 300) fails Refusal.not_leading("A2")
  _ = auction.shout("ann", [("A2", 200)])
  expect auction.put_up("bob", "A2", 300) fails Refusal.not_leading("A2")
  expect auction.put_up("ann", "Z9", 300) fails Refusal.unknown_stall("Z9")
  expect auction.put_up("ann", "A2", each(1, 200, 209)) fails Refusal.too_low("A2", 210)
  expect auction.put_up("ann", "A2", 210) == 2
  expect auction.stalls[1].lead == Lead { bidder: "ann", price: 210, bid: 2 }
}

test "a raise takes the old price's place in the budget, and takes no more points" {
  var auction = market()
  _ = auction.shout("ann", [("A1", 300), ("A2", 200)])  // That's all of her points.
  expect auction.put_up("ann", "A1", 701) fails Refusal.over_budget
  expect auction.put_up("ann", "A1", 700) == 2
  expect auction.put_up("ann", "A2", 210) fails Refusal.over_budget
}

test "a raised group still falls together, whichever stall is outbid, and asks what it first did" {
  (outbid, expected) = each<((Name, Price), Str)>(
    (("A1", 310), "bob 320, - 200, - 100"),
    (("A2", 510), "- 300, bob 520, - 100"),
  )
  var auction = market()
  _ = auction.shout("ann", [("A1", 300), ("A2", 200)])
  _ = auction.put_up("ann", "A2", 400)
  _ = auction.put_up("ann", "A2", 500)
  expect auction.summary() == "ann 310, ann 510, - 100"

  _ = auction.shout("bob", [outbid])
  expect auction.summary() == expected
}

test "a raise doesn't join a bidder's separate bids into a group" {
  var auction = market()
  _ = auction.shout("ann", [("A1", 300)])
  _ = auction.shout("ann", [("A2", 200)])
  _ = auction.put_up("ann", "A1", 400)
  _ = auction.shout("bob", [("A1", 410)])
  expect auction.summary() == "bob 420, ann 210, - 100"
}

test "an accepted raise extends the clock, and a refused one doesn't" {
  var auction = market()
  _ = auction.shout("ann", [("B1", 100)])
  _ = auction.put_up("ann", "B1", 150, 50s)
  expect auction.put_up("ann", "B1", 150, 55s) fails Refusal.too_low("B1", 160)

  auction.tick(at(140s - 1ms))
  expect auction.phase is :open(_)
  auction.tick(at(140s))
  expect auction.phase is :closed
}

test "a raise needs an open round and a stall that's on offer, and the raised price is charged" {
  var auction = unopened_market()
  expect auction.put_up("ann", "B1", 150) fails Refusal.not_open
  auction.open(at(0s))
  _ = auction.shout("ann", [("B1", 100)])
  _ = auction.put_up("ann", "B1", 150)
  auction.tick(at(1h))
  expect auction.put_up("ann", "B1", 200) fails Refusal.closed

  auction.offer_again(allows_groups: each(true, false))
  expect auction.put_up(each("ann", "bob"), "B1", 200) fails Refusal.sold("B1")
  _ = auction.shout("ann", [("A2", 200)])
  expect auction.put_up("ann", "A2", 751) fails Refusal.over_budget
  expect auction.put_up("ann", "A2", 750) == 4
}
