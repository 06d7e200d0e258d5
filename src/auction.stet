// The auction and its rules. Nothing here waits, and other modules can't write an Auction's fields.
import server/store
import ./hall { Budget, Hall, Name, Points, Price, StallPoints, Terms, max_stalls }

// Accepted bids are numbered from 1. The stalls of a group share its number.
pub data Lead { bidder: Name, price: Price, bid: Int }

pub data Stall {
  name: Name,
  points: StallPoints,
  reserve: Price,  // What it asks while it has no leader.
  lead: Lead? = none,
}

pub data Bidder { budget: Budget, allowance: Points }

// The price that a bid offers for each stall that it names. More than one makes it a group.
pub type Offers = Map<Name, Price> where it.size >= 1

pub data Clocks { closes_at: Moment }

pub type Phase = waiting | open(Clocks) | closed

pub type Refusal =
  | not_open
  | already_open
  | closed
  | unknown_stall(stall: Name)
  | already_leading(stall: Name)
  | too_low(stall: Name, ask: Int)
  | over_allowance
  | over_budget

pub type Stalls = List<Stall> where it.size <= max_stalls

pub type Auction {
  pub readonly terms: Terms,
  pub readonly stalls: Stalls,
  pub readonly bidders: Map<Name, Bidder>,
  pub readonly last_bid: Int = 0,
  pub readonly phase: Phase = :waiting,
}
  // **Limits.** Nobody leads on more points than their allowance, or more money than their budget.
  claim every name, bidder in @bidders {
    points_led(@stalls, name) <= bidder.allowance and money_led(@stalls, name) <= bidder.budget
  }
  claim every stall in @stalls {
    if stall.lead is some(lead) { @bidders.has(lead.bidder) and lead.bid <= @last_bid }
  }
  // **The close is final,** and it's never brought forward.
  claim every method {
    match old @phase {
      :waiting => @phase is not :closed
      :open(before) =>
        @phase is :closed or (@phase is :open(after) and after.closes_at >= before.closes_at)
      :closed => identical(self, old self)
    }
  }

pub Auction is store.Row

pub fn Auction.new(hall: Hall) -> Auction {
  stalls = hall.stalls.map(entry => {
    Stall { name: entry.name, points: entry.points, reserve: entry.opening_price }
  })

  var bidders = Map<Name, Bidder>()
  for entry in hall.bidders {
    bidders[entry.name] = Bidder { budget: entry.budget, allowance: entry.allowance }
  }

  Auction { terms: hall.terms, stalls, bidders }
}

// ## Stalls

// The least that a bid has to offer for it.
pub fn Stall.ask(self, increment: Price) -> Int {
  if @lead is some(lead) { lead.price + increment } else { @reserve }
}

fn Stall.is_led_by(self, name: Name) -> Bool { @lead is some(lead) and lead.bidder == name }

pub fn points_led(stalls: Stalls, name: Name) -> Int {
  stalls.sum(stall => if stall.lead is some(lead) and lead.bidder == name {
    stall.points
  } else {
    0
  })
}

pub fn money_led(stalls: Stalls, name: Name) -> Int {
  stalls.sum(stall => if stall.lead is some(lead) and lead.bidder == name { lead.price } else { 0 })
}

// ## Bids

// Takes a bid on all of its stalls or on none, and returns its number.
pub fn Auction.bid(edit self, name: Name, offers: Offers, now: Moment) -> Int fails Refusal {
  require @bidders.has(name)
  claim if fails { identical(self, old self) }
  claim @stalls.size == old @stalls.size

  // **Overtaking.** A bid is only taken if it meets the price that each stall has when it arrives.
  claim if succeeds { (old self).is_high_enough(offers) }

  // **Fair hearing.** Such a bid is always taken, if it's for stalls that the bidder doesn't lead
  // on and they have room for it.
  claim if old @phase is :open(_)
      and (old self).is_high_enough(offers)
      and (old self).has_room(name, offers) {
    succeeds
  }

  // **Extension.** It's only taken while the auction is open, and leaves a whole quiet time.
  claim if succeeds {
    old @phase is :open(_) and @phase is :open(clocks) and clocks.closes_at >= now + @terms.quiet()
  }

  // **Exact prices.** It then leads on each stall that it names, at just the price that it offered.
  // No other stall gets a new leader or a new price.
  claim if succeeds {
    every at, stall in @stalls {
      if offers.get(stall.name) is some(price) {
        stall.lead == Lead { bidder: name, price, bid: result }
      } else {
        stall.lead is none or stall.lead == (old @stalls)[at].lead
      }
    }
  }

  // **Groups.** Two stalls that were led by one bid are both kept, or both lost.
  claim every i in 0..@stalls.size {
    every j in 0..@stalls.size {
      if (old @stalls)[i].lead is some(first) and (old @stalls)[j].lead is some(second) {
        if first.bid == second.bid { (@stalls[i].lead == first) == (@stalls[j].lead == second) }
      }
    }
  }

  // A lead is only lost when one of its bid's stalls is outbid.
  claim every at, stall in old @stalls {
    if stall.lead is some(lead) and @stalls[at].lead != lead {
      any other in old @stalls { offers.has(other.name) and other.lead?.bid == lead.bid }
    }
  }

  var clocks = @running_clocks()
  for stall_name, _ in offers {
    if not @stalls.any(stall => stall.name == stall_name) { fail Refusal.unknown_stall(stall_name) }
  }

  for stall in @stalls {
    if offers.get(stall.name) is some(price) { stall.check_offer(name, price, @terms.increment) }
  }

  number = @last_bid + 1
  stalls = @stalls_after(name, offers, number)
  if points_led(stalls, name) > @bidders[name].allowance { fail Refusal.over_allowance }
  if money_led(stalls, name) > @bidders[name].budget { fail Refusal.over_budget }

  @stalls = stalls
  @last_bid = number
  clocks.closes_at = max(clocks.closes_at, now + @terms.quiet())
  @phase = :open(clocks)
  number
}

fn Stall.check_offer(self, bidder: Name, price: Price, increment: Price) {
  // Bidding against yourself would be a way to take back a bid, by breaking up your own group.
  if @is_led_by(bidder) { fail Refusal.already_leading(@name) }
  if price < @ask(increment) { fail Refusal.too_low(@name, @ask(increment)) }
}

// The bid leads on its own stalls, and each bid that it beats on any stall loses all of them.
fn Auction.stalls_after(self, name: Name, offers: Offers, number: Int) -> Stalls {
  claim points_led(result, name) <= points_led(@stalls, name) + points_offered(@stalls, offers)
  claim money_led(result, name) <= money_led(@stalls, name) + money_offered(@stalls, offers)
  claim every other: Name {
    other == name
      or (points_led(result, other) <= points_led(@stalls, other)
        and money_led(result, other) <= money_led(@stalls, other))
  }

  beaten = @stalls.filter_map(stall => if offers.has(stall.name) { stall.lead?.bid } else { none })
  @stalls.map(stall => {
    if offers.get(stall.name) is some(price) {
      lead = Lead { bidder: name, price, bid: number }
      Stall { ..stall, reserve: stall.ask(@terms.increment), lead }
    } else if stall.lead is some(lead) and beaten.has(lead.bid) {
      Stall { ..stall, lead: none }
    } else {
      stall
    }
  })
}

// ## The clocks

pub fn Auction.open(edit self, now: Moment) fails Refusal {
  claim succeeds == (old @phase is :waiting)
  claim if succeeds {
    @phase is :open(clocks) and clocks.closes_at == now + @terms.quiet()
  }

  match @phase {
    :waiting => @phase = :open(Clocks { closes_at: now + @terms.quiet() })
    :open(_) => fail Refusal.already_open
    :closed => fail Refusal.closed
  }
}

// When `tick` next has something to do.
pub fn Auction.next_deadline(self) -> Moment? {
  if @phase is :open(clocks) { clocks.closes_at } else { none }
}

// Closes the auction if its time has come.
pub fn Auction.tick(edit self, now: Moment) {
  // **Closing.** It closes exactly when the quiet time has run out, with the leaders that it had.
  claim if old @phase is :open(clocks) { (@phase is :closed) == (now >= clocks.closes_at) }
  claim @stalls == old @stalls

  :open(clocks) = @phase else return
  if now >= clocks.closes_at { @phase = :closed }
}

fn Auction.running_clocks(self) -> Clocks {
  match @phase {
    :waiting => fail Refusal.not_open
    :open(clocks) => clocks
    :closed => fail Refusal.closed
  }
}

// ## Terms for the claims

spec fn Auction.is_high_enough(self, offers: Offers) -> Bool {
  are_known = every name, _ in offers {
    any stall in @stalls { stall.name == name }
  }

  are_known and every stall in @stalls {
    least = if stall.lead is some(lead) { lead.price + @terms.increment } else { stall.reserve }
    if offers.get(stall.name) is some(price) { price >= least }
  }
}

spec fn Auction.has_room(self, name: Name, offers: Offers) -> Bool {
  are_new = every stall in @stalls { not offers.has(stall.name) or stall.lead?.bidder != name }
  are_new
    and @bidders.get(name) is some(bidder)
    and points_led(@stalls, name) + points_offered(@stalls, offers) <= bidder.allowance
    and money_led(@stalls, name) + money_offered(@stalls, offers) <= bidder.budget
}

spec fn points_offered(stalls: Stalls, offers: Offers) -> Int {
  stalls.sum(stall => if offers.has(stall.name) { stall.points } else { 0 })
}

spec fn money_offered(stalls: Stalls, offers: Offers) -> Int {
  stalls.sum(stall => offers.get(stall.name) else 0)
}
