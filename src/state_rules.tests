// A rule that allowed too much would be proved too, so these show that each refuses a bad change.
import ./hall { BidderEntry, StallEntry, Terms }

const small_hall = Hall {
  terms: Terms { increment: 10, activity_percent: 75, period_seconds: 60, quiet_seconds: 90 },
  stalls: [
    StallEntry { name: "A1", points: 3, opening_price: 300 },
    StallEntry { name: "A2", points: 2, opening_price: 200 },
  ],
  bidders: [
    BidderEntry { name: "ann", allowance: 5, budget: 900 },
    BidderEntry { name: "bob", allowance: 4, budget: 700 },
  ],
}

fn opened_at(seconds: Int, hall: Hall = small_hall) -> State {
  var state = State()
  state.set_up(hall)
  state.open(Moment.from_seconds(seconds))
  state
}

fn State.ticked_at(take self, seconds: Int) -> State {
  var state = self
  state.tick(Moment.from_seconds(seconds))
  state
}

fn State.with_bid(take self, name: Name, stall: Name, price: hall.Price) -> State {
  var state = self
  _ = state.bid(name, Map.of_pairs([(stall, price)]), Moment.epoch())
  state
}

fn broken_rule(before: State, after: State) -> Text {
  var tx = saved_state.fake_tx("", Moment.epoch())
  saved_state.run_rules(before, after, edit tx)
  tx.broken_rule?.text() else "none"
}

test "an opened auction can't be dropped, set up again or wound back" {
  (before, after) = each(
    (opened_at(0), State { ..opened_at(0), current: none }),
    (opened_at(0), State { ..opened_at(0), current: Auction(small_hall) }),
    (opened_at(0), State { ..opened_at(0), hall_hash: [] }),
    (opened_at(1), opened_at(0)),
    (opened_at(0).with_bid("ann", "A1", 300), opened_at(0)),
    (opened_at(0).ticked_at(60), opened_at(60)),
    (opened_at(0).ticked_at(90), opened_at(90)),
  )
  expect broken_rule(before, after) == "an opened auction is never replaced"
}

test "an opened auction can't be swapped for one with other terms, stalls or bidders" {
  (was, changed) = each(
    (`"increment":10`, `"increment":11`),
    (`"A2"`, `"A3"`),
    (`"points":2`, `"points":1`),
    (`"opening_price":200`, `"opening_price":199`),
    (`"bob"`, `"rob"`),
    (`"allowance":4`, `"allowance":5`),
    (`"budget":700`, `"budget":699`),
    (`"bidders":[`, `"bidders":[{"name":"cat","allowance":1,"budget":1},`),
    (`200}`, `200},{"name":"A3","points":1,"opening_price":1}`),
  )
  other = opened_at(0, json.decode<Hall>(json.encode(small_hall).replace(was, changed)))
  before = opened_at(0)
  after = State { ..opened_at(0), current: other.current }
  expect broken_rule(before, after) == "an opened auction is never replaced"
}

test "a closed auction can't be swapped for one that ended another way" {
  before = opened_at(0).with_bid("ann", "A1", 300).ticked_at(90)
  after = opened_at(0).with_bid("bob", "A1", 300).ticked_at(90)
  expect broken_rule(before, after) == "only a new round follows a close"
}

test "a bid can't be saved with no shout, two shouts, or somebody else's" {
  before = opened_at(0)
  var feed = Feed()
  feed.add(
    each(
      List<Text>(),
      ["STALL A1\n"],
      ["SHOUT 1 ann A1=300\n", "SHOUT 1 ann A1=300\n"],
      ["SHOUT 1 bob A1=300\n"],
      ["SHOUT 2 ann A1=300\n"],
    )
  )

  after = State { ..opened_at(0).with_bid("ann", "A1", 300), feed }
  expect broken_rule(before, after) == "each accepted bid is announced once"
}

test "there's no shout without a bid, and no change of leader without a shout" {
  anns = opened_at(0).with_bid("ann", "A1", 300)
  (before, after) = each(
    (opened_at(0), State { ..opened_at(0), feed: anns.feed }),
    (anns, opened_at(0).with_bid("bob", "A1", 300)),
  )
  expect broken_rule(before, after) == "each accepted bid is announced once"
}

fn State.reoffered(self, allows_groups: Bool = true) -> State {
  var state = copy self
  state.reoffer(small_hall, Reoffer { allows_groups, prices: Map() }, Moment.epoch())
  state
}

fn sold(stall: Name, name: Name, price: hall.Price) -> State {
  opened_at(0).with_bid(name, stall, price).ticked_at(90)
}

test "a round can't be skipped, begin early, change its kind, or charge a buyer the wrong price" {
  closed = sold("A1", "ann", 300)
  expect broken_rule(closed, closed.reoffered()) == "none"

  (before, after) = each(
    (copy closed, closed.reoffered().ticked_at(90).reoffered()),
    (opened_at(0).with_bid("ann", "A1", 300), closed.reoffered()),
    (closed.reoffered(allows_groups: false), closed.reoffered()),
    (copy closed, sold("A1", "ann", 301).reoffered()),
    (copy closed, closed.reoffered().with_bid("bob", "A2", 200)),
  )
  expect broken_rule(before, after) == "an opened auction is never replaced"
}

test "a sale can't be swapped for another, as a round begins or during it" {
  closed = sold("A1", "ann", 300)
  after = sold("A2", "ann", 300).reoffered()
  expect not keeps_sales(closed.reoffered(), after)
  expect broken_rule(closed, after) == "a sale is final"
}

test "a round can't be saved with no board, or another round's" {
  closed = sold("A1", "ann", 300)
  feed = each(copy closed.feed, closed.reoffered(allows_groups: false).feed)
  expect broken_rule(closed, State { ..closed.reoffered(), feed }) == "each round is announced once"
}
