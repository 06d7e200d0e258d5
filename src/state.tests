// Plays random auctions against a plain model, which is written from NOTES.md and calls none of the
// auction's code. It keeps a list of the bids that stand, and not a leader for each stall. Each
// client's picture is pieced together from the lines that it's sent, and has to match the model.
import ./callers
import ./hall { BidderEntry, StallEntry, Terms }
import ./mirror { Mirror }

table Spot | points: Int | opening_price: Int {
  north    | 3           | 30
  east     | 2           | 20
  south    | 2           | 20
  west     | 1           | 10
}

table Trader | allowance: Int | budget: Int {
  ann        | 8              | 150
  bob        | 5              | 400
  cat        | 3              | 90
}

const increment = 5

// An offer is relative to the stall's ask, so that most bids are worth hearing.
type Margin = Int where -1 <= it <= 12
type Pause = Int where 0 <= it <= 45

data Shout {
  trader: Trader,
  first: (Spot, Margin),
  second: (Spot, Margin)?,
  third: (Spot, Margin)?,
}

data Turn { shout: Shout, pause: Pause?, is_watcher_reading: Bool }

data Standing { number: Int, trader: Trader, prices: Map<Spot, Int> }

type Model {
  standing: List<Standing> = [],
  bid_count: Int = 0,
  reserves: List<Int> = Spot.all.map(spot => spot.opening_price),
  allowances: List<Int> = Trader.all.map(trader => trader.allowance),
  activities: List<Int> = [0, 0, 0],
  period_began: Int = 0,
  last_bid_at: Int = 0,
  is_closed: Bool = false,
}

fn Model.bid_on(self, spot: Spot) -> Standing? {
  @standing.first_where(bid => bid.prices.has(spot))
}

fn Model.ask(self, spot: Spot) -> Int {
  if @bid_on(spot) is some(bid) { bid.prices[spot] + increment } else { @reserves[Int(spot)] }
}

fn Model.points(self, trader: Trader) -> Int {
  @standing
    .filter(bid => bid.trader == trader)
    .sum(bid => bid.prices.keys().sum(spot => spot.points))
}

fn Model.money(self, trader: Trader) -> Int {
  @standing.filter(bid => bid.trader == trader).sum(bid => bid.prices.values().sum())
}

fn Model.bid(edit self, trader: Trader, prices: Map<Spot, Int>, now: Int) -> Bool {
  if @is_closed
      or prices.any((spot, price) => price < @ask(spot) or @bid_on(spot)?.trader == trader)
      or @points(trader) + prices.keys().sum(spot => spot.points) > @allowances[Int(trader)]
      or @money(trader) + prices.values().sum() > trader.budget {
    return false
  }

  for spot, _ in prices { @reserves[Int(spot)] = @ask(spot) }
  @standing.retain(bid => not bid.prices.any((spot, _) => prices.has(spot)))
  @bid_count += 1
  @standing.push(Standing { number: @bid_count, trader, prices })
  @activities[Int(trader)] = max(@activities[Int(trader)], @points(trader))
  @last_bid_at = now
  true
}

fn Model.pass_time(edit self, now: Int) {
  if now - @last_bid_at >= 50 { @is_closed = true }
  if @is_closed or now - @period_began < 60 { return }

  @period_began = now
  for at, trader in Trader.all {
    while @activities[at] * 5 < @allowances[at] * 3 { @allowances[at] -= 1 }
    @activities[at] = @points(trader)
  }
}

fn Model.stall_line(self, spot: Spot) -> Text {
  head = "STALL {spot.name} points={spot.points} ask={@ask(spot)}"
  bid = @bid_on(spot) else return head
  "{head} leader={bid.trader.name} price={bid.prices[spot]} bid={bid.number}"
}

fn Model.result_line(self, spot: Spot) -> Text {
  bid = @bid_on(spot) else return "UNSOLD {spot.name}"
  "SOLD {spot.name} to={bid.trader.name} price={bid.prices[spot]}"
}

fn Model.shout_line(self) -> Text {
  bid = @standing.last() else panic("a bid was accepted")
  var line = "SHOUT {bid.number} {bid.trader.name}"
  for spot, price in bid.prices { line.add(" {spot.name}={price}") }
  line
}

fn Model.standing_line(self, trader: Trader) -> Text {
  allowance = @allowances[Int(trader)]
  "YOU {trader.name} points={@points(trader)} allowance={allowance} money={@money(trader)} "
    + "budget={trader.budget} activity={@activities[Int(trader)]} needed={(allowance * 3 + 4) / 5}\n"
}

fn opened_state() -> State {
  var state = State()
  state.set_up(Hall {
    terms: Terms { increment, activity_percent: 60, period_seconds: 60, quiet_seconds: 50 },
    stalls: Spot.all.map(spot => StallEntry {
      name: spot.name,
      points: spot.points,
      opening_price: spot.opening_price,
    }),
    bidders: Trader.all.map(trader => BidderEntry {
      name: trader.name,
      allowance: trader.allowance,
      budget: trader.budget,
    }),
  })

  state.open(Moment.epoch())
  state
}

// Returns whether the bid was accepted.
fn State.shout(edit self, trader: Trader, prices: Map<Spot, Int>, now: Moment) -> Bool {
  var offers = Map<Name, hall.Price>()
  for spot, price in prices { offers[spot.name] = price }
  _ = @bid(trader.name, offers, now) catch _ { return false }
  true
}

fn State.shouts_since(self, number: Int) -> List<Text> {
  news = @feed.since(number) else panic("the feed holds a whole bid")
  news.lines().filter(line => line.starts_with("SHOUT")).map(line => copy line)
}

test "the auction, and a watcher's picture of it, agree with the model" (turns: List<Turn>) {
  var state = opened_state(), model = Model {}, seconds = 0
  var mirror = Mirror(), picture = Map<Text, Text>()
  for Turn { shout, pause, is_watcher_reading } in turns {
    seconds += pause else 0
    now = Moment.from_seconds(seconds)
    state.tick(now)
    model.pass_time(seconds)

    var prices = Map<Spot, Int>()
    for offer in [some(shout.first), shout.second, shout.third] {
      if offer is some((spot, margin)) { prices[spot] = model.ask(spot) + margin }
    }

    last_line = state.feed.latest()
    is_accepted = model.bid(shout.trader, prices, seconds)
    expect state.shout(shout.trader, prices, now) == is_accepted
    expect state.shouts_since(last_line) == if is_accepted { [model.shout_line()] } else { [] }
    expect (state.auction().phase is :closed) == model.is_closed
    for trader in Trader.all {
      expect lines.standing(state.auction(), trader.name) == model.standing_line(trader)
    }

    if not is_watcher_reading { continue }
    for line in mirror.catch_up(state, callers.watcher(), now).lines() {
      if line.words().list() is ["STALL", name, ..] { picture[name] = line }
    }

    expect picture.values() == Spot.all.map(spot => model.stall_line(spot))
  }

  end = Moment.from_seconds(seconds + 50)
  state.tick(end)
  var latecomer = Mirror()
  news = latecomer.catch_up(state, callers.watcher(), end)
  expect news.lines().filter(line => line.contains("SOLD")).map(line => copy line)
    == Spot.all.map(spot => model.result_line(spot))
}
