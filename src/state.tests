// Plays random auctions against a plain model, which is written from NOTES.md and calls none of the
// auction's code. It keeps a list of the bids that stand, and not a leader for each stall. Each
// client's picture is pieced together from the lines that it's sent, and has to match the model.
import ./callers
import ./hall { BidderEntry, StallEntry, Terms }
import ./mirror { Mirror }

table Spot | points: Int | opening_price: Int {
  north    | 3           | 30
  east     | 2           | 20
  south    | 2           | 20
  west     | 1           | 10
}

table Trader | allowance: Int | budget: Int {
  ann        | 8              | 150
  bob        | 5              | 400
  cat        | 3              | 90
}

const increment = 5

// An offer is relative to the stall's ask, so that most bids are worth hearing.
type Margin = Int where -1 <= it <= 12
type Pause = Int where 0 <= it <= 45

data Shout {
  trader: Trader,
  first: (Spot, Margin),
  second: (Spot, Margin)?,
  third: (Spot, Margin)?,
}

type NewPrice = Int where 1 <= it <= 60

// The auctioneer may wait for the close first, since few pauses are long enough for one.
data Again { waits: Bool, is_singles: Bool, price: (Spot, NewPrice)? }

// It's from the stall's leader, if there is one, unless it names a trader.
data PutUp { trader: Trader?, spot: Spot, margin: Margin }
type PutUps = List<PutUp> where it.size <= 3

data Turn { again: Again?, shout: Shout, raises: PutUps, pause: Pause?, is_watcher_reading: Bool }

data Standing { number: Int, trader: Trader, prices: Map<Spot, Int> }

type Model {
  standing: List<Standing> = [],
  bought: List<Standing> = [],  // The bids that stood at the end of earlier rounds.
  is_singles: Bool = false,
  bid_count: Int = 0,
  reserves: List<Int> = Spot.all.map(spot => spot.opening_price),
  allowances: List<Int> = Trader.all.map(trader => trader.allowance),
  activities: List<Int> = [0, 0, 0],
  period_began: Int = 0,
  last_bid_at: Int = 0,
  is_closed: Bool = false,
}

fn Model.bid_on(self, spot: Spot) -> Standing? {
  @standing.first_where(bid => bid.prices.has(spot))
}

fn Model.sale_of(self, spot: Spot) -> Standing? { @bought.first_where(bid => bid.prices.has(spot)) }

fn Model.is_taken(self, spot: Spot) -> Bool {
  @sale_of(spot) is not none or @bid_on(spot) is not none
}

fn Model.ask(self, spot: Spot) -> Int {
  if @bid_on(spot) is some(bid) { bid.prices[spot] + increment } else { @reserves[Int(spot)] }
}

fn points_in(bids: [Standing], trader: Trader) -> Int {
  bids.filter(bid => bid.trader == trader).sum(bid => bid.prices.keys().sum(spot => spot.points))
}

fn money_in(bids: [Standing], trader: Trader) -> Int {
  bids.filter(bid => bid.trader == trader).sum(bid => bid.prices.values().sum())
}

fn Model.points(self, trader: Trader) -> Int { points_in(@standing, trader) }

fn Model.money(self, trader: Trader) -> Int { money_in(@standing, trader) }

fn Model.budget(self, trader: Trader) -> Int { trader.budget - money_in(@bought, trader) }

fn Model.bid(edit self, trader: Trader, prices: Map<Spot, Int>, now: Int) -> Bool {
  if @is_closed
      or (@is_singles and prices.size > 1)
      or prices.any((spot, _) => @sale_of(spot) is not none)
      or prices.any((spot, price) => price < @ask(spot) or @bid_on(spot)?.trader == trader)
      or @points(trader) + prices.keys().sum(spot => spot.points) > @allowances[Int(trader)]
      or @money(trader) + prices.values().sum() > @budget(trader) {
    return false
  }

  for spot, _ in prices { @reserves[Int(spot)] = @ask(spot) }
  @standing.retain(bid => not bid.prices.any((spot, _) => prices.has(spot)))
  @bid_count += 1
  @standing.push(Standing { number: @bid_count, trader, prices })
  @activities[Int(trader)] = max(@activities[Int(trader)], @points(trader))
  @last_bid_at = now
  true
}

fn Model.raise(edit self, trader: Trader, spot: Spot, price: Int, now: Int) -> Bool {
  at = @standing.find_where(bid => bid.trader == trader and bid.prices.has(spot)) else return false
  extra = price - @standing[at].prices[spot]
  if @is_closed or extra < increment or @money(trader) + extra > @budget(trader) { return false }

  @bid_count += 1
  @standing[at].number = @bid_count
  @standing[at].prices[spot] = price
  @last_bid_at = now
  true
}

fn Model.reoffer(edit self, again: Again, now: Int) -> Bool {
  if not @is_closed or Spot.all.all(spot => @is_taken(spot)) { return false }
  if again.price is some((spot, _)) and @is_taken(spot) { return false }

  bought = @bought + @standing
  allowances = Trader.all.map(trader => trader.allowance - points_in(bought, trader))
  self = Model {
    bought,
    allowances,
    is_singles: again.is_singles,
    bid_count: @bid_count,
    period_began: now,
    last_bid_at: now,
  }

  if again.price is some((spot, price)) { @reserves[Int(spot)] = price }
  true
}

fn Model.pass_time(edit self, now: Int) {
  if now - @last_bid_at >= 50 { @is_closed = true }
  if @is_closed or now - @period_began < 60 { return }

  @period_began = now
  for at, trader in Trader.all {
    while @activities[at] * 5 < @allowances[at] * 3 { @allowances[at] -= 1 }
    @activities[at] = @points(trader)
  }
}

fn Model.stall_line(self, spot: Spot) -> Text {
  if @sale_of(spot) is some(sale) {
    return "STALL {spot.name} points={spot.points} sold_to={sale.trader.name} price={sale.prices[spot]}"
  }

  head = "STALL {spot.name} points={spot.points} ask={@ask(spot)}"
  bid = @bid_on(spot) else return head
  "{head} leader={bid.trader.name} price={bid.prices[spot]} bid={bid.number}"
}

fn Model.result_line(self, spot: Spot) -> Text {
  bid = (@sale_of(spot) else @bid_on(spot)) else return "UNSOLD {spot.name}"
  "SOLD {spot.name} to={bid.trader.name} price={bid.prices[spot]}"
}

fn Model.shout_line(self) -> Text {
  bid = @standing.last() else panic("a bid was accepted")
  var line = "SHOUT {bid.number} {bid.trader.name}"
  for spot, price in bid.prices { line.add(" {spot.name}={price}") }
  line
}

fn Model.standing_line(self, trader: Trader) -> Text {
  allowance = @allowances[Int(trader)]
  "YOU {trader.name} points={@points(trader)} allowance={allowance} money={@money(trader)} "
    + "budget={@budget(trader)} activity={@activities[Int(trader)]} "
    + "needed={(allowance * 3 + 4) / 5}\n"
}

fn model_hall() -> Hall {
  Hall {
    terms: Terms { increment, activity_percent: 60, period_seconds: 60, quiet_seconds: 50 },
    stalls: Spot.all.map(spot => StallEntry {
      name: spot.name,
      points: spot.points,
      opening_price: spot.opening_price,
    }),
    bidders: Trader.all.map(trader => BidderEntry {
      name: trader.name,
      allowance: trader.allowance,
      budget: trader.budget,
    }),
  }
}

fn opened_state() -> State {
  var state = State()
  state.set_up(model_hall())
  state.open(Moment.epoch())
  state
}

// Returns whether the bid was accepted.
fn State.shout(edit self, trader: Trader, prices: Map<Spot, Int>, now: Moment) -> Bool {
  var offers = Map<Name, hall.Price>()
  for spot, price in prices {
    offers[spot.name] = hall.Price.of(price) else return false  // The parser refuses a price of 0.
  }

  _ = @bid(trader.name, offers, now) catch _ { return false }
  true
}

// Returns whether the raise was accepted.
fn State.put_up(edit self, trader: Trader, spot: Spot, price: Int, now: Moment) -> Bool {
  request = Raise { stall: spot.name, price: hall.Price.of(price) else return false }
  _ = @raise(trader.name, request, now) catch _ { return false }
  true
}

// Returns whether the round was opened.
fn State.offer_again(edit self, again: Again, now: Moment) -> Bool {
  var prices = Map<Name, hall.Price>()
  if again.price is some((spot, price)) { prices[spot.name] = price }
  @reoffer(model_hall(), Reoffer { allows_groups: not again.is_singles, prices }, now) catch _ {
    return false
  }

  true
}

fn State.shouts_since(self, number: Int) -> List<Text> {
  news = @feed.since(number) else panic("the feed holds a whole bid")
  news.lines().filter(line => line.starts_with("SHOUT")).map(line => copy line)
}

test "the auction, and a watcher's picture of it, agree with the model" (turns: List<Turn>) {
  play_against_model(turns.map(turn => Turn { ..turn, again: none, raises: [] }))
}

test "they still agree through further rounds" (turns: List<Turn>) {
  play_against_model(turns.map(turn => Turn { ..turn, raises: [] }))
}

test "they still agree when leaders raise" (turns: List<Turn>) { play_against_model(turns) }

// The feed gets a raise's SHOUT and a line for each stall of its bid, or nothing if it's refused.
fn play_raise(edit state: State, edit model: Model, raise: PutUp, seconds: Int) {
  spot = raise.spot
  trader = raise.trader else model.bid_on(spot)?.trader else Trader.ann
  price = model.ask(spot) + raise.margin
  last_line = state.feed.latest()
  is_accepted = model.raise(trader, spot, price, seconds)
  expect state.put_up(trader, spot, price, Moment.from_seconds(seconds)) == is_accepted

  var news: Text = ""
  if is_accepted {
    news.add("SHOUT {model.bid_count} {trader.name} {spot.name}={price}\n")
    for other in Spot.all {
      if model.bid_on(other)?.number == model.bid_count { news.add("{model.stall_line(other)}\n") }
    }
  }

  expect state.feed.since(last_line) == news
}

fn play_against_model(turns: [Turn]) {
  var state = opened_state(), model = Model {}, seconds = 0
  var mirror = Mirror(), picture = Map<Text, Text>()
  for Turn { again, shout, raises, pause, is_watcher_reading } in turns {
    seconds += if again?.waits == true { 50 } else { pause else 0 }
    now = Moment.from_seconds(seconds)
    state.tick(now)
    model.pass_time(seconds)
    if again is some(request) {
      expect state.offer_again(request, now) == model.reoffer(request, seconds)
    }

    for raise in raises { play_raise(edit state, edit model, raise, seconds) }

    var prices = Map<Spot, Int>()
    for offer in [some(shout.first), shout.second, shout.third] {
      if offer is some((spot, margin)) { prices[spot] = model.ask(spot) + margin }
    }

    last_line = state.feed.latest()
    is_accepted = model.bid(shout.trader, prices, seconds)
    expect state.shout(shout.trader, prices, now) == is_accepted
    expect state.shouts_since(last_line) == if is_accepted { [model.shout_line()] } else { [] }
    expect (state.auction().phase is :closed) == model.is_closed
    for trader in Trader.all {
      expect lines.standing(state.auction(), trader.name) == model.standing_line(trader)
    }

    if not is_watcher_reading { continue }
    for line in mirror.catch_up(state, callers.watcher(), now).lines() {
      if line.words().list() is ["STALL", name, ..] { picture[name] = line }
    }

    expect picture.values() == Spot.all.map(spot => model.stall_line(spot))
  }

  end = Moment.from_seconds(seconds + 50)
  state.tick(end)
  var latecomer = Mirror()
  news = latecomer.catch_up(state, callers.watcher(), end)
  expect news.lines().filter(line => line.contains("SOLD")).map(line => copy line)
    == Spot.all.map(spot => model.result_line(spot))
}
