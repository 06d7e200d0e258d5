// The auction and its rules. Nothing here waits, and other modules can't write an Auction's fields.
//
// Bids, raises and reoffers each have a part, and the three are laid out alike. For a bid:
// - `Auction.bid` takes it or refuses it, and has its claims.
// - `public_refusal_to_bid` and `stalls_after_bid` work out all that needs no bidder's limits.
// - `bars_bid` says whether a reason for refusing it is true.
// - `refusal_to_bid` and `has_taken_bid` say exactly what becomes of it.
part bids, raises, rounds

import server/store
import ./hall { BidderEntry, Budget, Hall, Name, Points, Price, StallPoints, Terms, max_stalls }

// Accepted bids are numbered from 1. The stalls of a group share its number, or its latest raise's.
pub data Lead { bidder: Name, price: Price, bid: Int }

pub data Stall {
  name: Name,
  points: StallPoints,
  reserve: Price,  // What it asks while it has no leader.
  lead: Lead? = none,
  sale: Lead? = none,  // The bid that bought it, if that was in an earlier round.
}

// The limits are for this round, so they leave out what was bought in earlier ones.
pub data Bidder {
  budget: Budget,
  allowance: Points,
  activity: Points = 0,  // The most points that they've led on at one time in this period.
}

pub data Clocks { period: Int, period_ends_at: Moment, closes_at: Moment }

pub data Round { number: Int = 1, allows_groups: Bool = true }

pub type Phase = waiting | open(Clocks) | closed

pub type Refusal =
  | not_open
  | already_open
  | closed
  | unknown_stall(stall: Name)
  | already_leading(stall: Name)
  | too_low(stall: Name, ask: Int)
  | over_allowance
  | over_budget
  | sold(stall: Name)
  | all_sold
  | no_groups
  | not_leading(stall: Name)

pub type Stalls = List<Stall> where it.size <= max_stalls

pub type Auction {
  pub readonly terms: Terms,
  pub readonly stalls: Stalls,
  pub readonly bidders: Map<Name, Bidder>,
  pub readonly last_bid: Int = 0,
  pub readonly phase: Phase = :waiting,
  pub readonly round: Round = Round {},
}
  // **The hall.** The terms, the stalls and who may bid never change.
  claim every method {
    @terms == old @terms and @stalls.size == old @stalls.size and every at, before in old @stalls {
      after = @stalls[at]
      after.name == before.name and after.points == before.points
    }
  }
  claim every method {
    every name: Name { @bidders.has(name) == (old @bidders).has(name) }
  }

  // **Allowances.** Within a round, an allowance never grows and a budget never changes.
  claim every method except [reoffer] {
    every name, before in old @bidders {
      @bidders.get(name) is some(after)
        and after.budget == before.budget
        and after.allowance <= before.allowance
    }
  }
  // Only `tick` can shrink an allowance, and only that or a bid changes anyone's activity.
  claim every method except [tick, reoffer] {
    every name, before in old @bidders { @bidders.get(name)?.allowance == before.allowance }
  }
  claim every method except [bid, tick, reoffer] { @bidders == old @bidders }

  // **Leads.** Each belongs to one of the bidders, and has a number that's been given out.
  claim every stall in @stalls {
    if stall.lead is some(lead) { @bidders.has(lead.bidder) and lead.bid <= @last_bid }
  }
  // Only a bid or a raise takes a number, and none is taken before the opening.
  claim every method except [bid, raise] { @last_bid == old @last_bid }
  claim @phase is not :waiting or @last_bid == 0
  // Within a round, only a bid or a raise changes a leader or a price.
  claim every method except [bid, raise, reoffer] { @stalls == old @stalls }

  // **Reserves.** No stall goes for less than it opened at in this round. That was its first
  // reserve, a reserve never falls, and no lead is under it.
  claim every method except [reoffer] {
    @stalls.size == old @stalls.size
      and every at, before in old @stalls { @stalls[at].reserve >= before.reserve }
  }
  claim every stall in @stalls {
    if stall.lead is some(lead) { lead.price >= stall.reserve }
  }

  // **Phases.** Only `open` opens the auction, only `tick` closes a round, and only `reoffer`
  // begins another.
  claim every method except [open] { (@phase is :waiting) == (old @phase is :waiting) }
  claim every method except [tick, reoffer] { (@phase is :closed) == (old @phase is :closed) }
  claim every method except [reoffer] { @round == old @round }
  // No deadline is ever brought forward, and nothing but a new round follows the close.
  claim every method except [reoffer] {
    match old @phase {
      :waiting => @phase is not :closed
      :open(before) => @phase is :closed
        or (@phase is :open(after)
          and after.closes_at >= before.closes_at
          and after.period_ends_at >= before.period_ends_at)
      :closed => identical(self, old self)
    }
  }

  // **Sales.** A sale is final, from the close of its round on.
  claim every method {
    @stalls.size == old @stalls.size and every at, before in old @stalls {
      (before.sale is none or @stalls[at].sale == before.sale)
        and (before.lead is none
          or old @phase is not :closed
          or @stalls[at].winner() == before.lead)
    }
  }
  // Only `reoffer` records one, and nobody leads on that stall afterward.
  claim every method except [reoffer] {
    @stalls.size == old @stalls.size
      and every at, before in old @stalls { @stalls[at].sale == before.sale }
  }
  claim every stall in @stalls { stall.sale is none or stall.lead is none }

  // **Limits.** Nobody leads on more points than their allowance, or more money than their budget.
  claim is_within_limits(@stalls, @bidders)
  // Over all rounds, nobody gets more than the hall file gave them. `reoffer` claims the same, of
  // the hall that it's given.
  claim every method except [reoffer] {
    every hall: Hall { not (old self).keeps_to(hall) or @keeps_to(hall) }
  }

  // **Singles.** Such a round has no groups. A stall that's been bid on always has a leader, and so
  // is sold at the close.
  claim @round.allows_groups or has_no_groups(@stalls)
  claim every method except [reoffer] {
    @round.allows_groups
      or (@stalls.size == old @stalls.size
        and every at, before in old @stalls { before.lead is none or @stalls[at].lead is not none })
  }

pub Auction is store.Row

pub fn Auction.new(hall: Hall) -> Auction {
  claim result.is_new_for(hall)

  stalls = hall.stalls.map(entry => {
    Stall { name: entry.name, points: entry.points, reserve: entry.opening_price }
  })

  var bidders = Map<Name, Bidder>()
  for at, entry in hall.bidders {
    invariant every _, bidder in bidders { bidder.activity == 0 }
    invariant are_listed(bidders, hall.bidders[..at])

    bidders[entry.name] = Bidder { budget: entry.budget, allowance: entry.allowance }
  }

  Auction { terms: hall.terms, stalls, bidders }
}

// ## Stalls

// The least that a bid has to offer for it.
pub fn Stall.ask(self, increment: Price) -> Int {
  claim result == @least_offer(increment)

  if @lead is some(lead) { lead.price + increment } else { @reserve }
}

fn Stall.is_led_by(self, name: Name) -> Bool { @lead is some(lead) and lead.bidder == name }

fn unknown_stall(stalls: Stalls, prices: Map<Name, Price>) -> Name? {
  claim match result {
    some(name) => prices.has(name) and every stall in stalls { stall.name != name }
    none => every name, _ in prices {
      any stall in stalls { stall.name == name }
    }
  }

  for name, _ in prices {
    if not stalls.any(stall => stall.name == name) { return name }
  }

  none
}

// ## Limits

pub fn points_led(stalls: [Stall], name: Name) -> Int {
  require stalls.size <= max_stalls
  claim result == stalls.filter(stall => stall.lead?.bidder == name).sum(stall => stall.points)

  stalls.sum(stall => if stall.is_led_by(name) { stall.points } else { 0 })
}

pub fn money_led(stalls: [Stall], name: Name) -> Int {
  require stalls.size <= max_stalls
  claim result
    == stalls.filter(stall => stall.lead?.bidder == name).sum(stall => stall.lead?.price else 0)

  stalls.sum(stall => if stall.lead is some(lead) and lead.bidder == name { lead.price } else { 0 })
}

// The store runs this on every save, so it takes one pass over the stalls and not one per bidder.
fn is_within_limits(stalls: Stalls, bidders: Map<Name, Bidder>) -> Bool {
  claim never panics
  claim terminates
  claim result == every name, bidder in bidders {
    points_led(stalls, name) <= bidder.activity <= bidder.allowance
      and money_led(stalls, name) <= bidder.budget
  }

  var left = copy bidders  // What each bidder has left, after the stalls so far.
  for at, stall in stalls {
    invariant every name: Name { left.has(name) == bidders.has(name) }
    invariant every name, bidder in bidders {
      left.get(name) is some(rest)
        and rest.activity == bidder.activity - points_led(stalls[..at], name)
        and rest.budget == bidder.budget - money_led(stalls[..at], name)
    }

    lead = stall.lead else continue
    edit rest = left.get(lead.bidder) else continue
    if stall.points > rest.activity or lead.price > rest.budget { return false }
    rest.activity -= stall.points
    rest.budget -= lead.price
  }

  bidders.all((_, bidder) => bidder.activity <= bidder.allowance)
}

// ## The clocks

pub fn Auction.open(edit self, now: Moment) fails Refusal {
  claim succeeds == (old @phase is :waiting)
  claim if fails reason {
    identical(self, old self)
      and reason == if @phase is :closed { Refusal.closed } else { Refusal.already_open }
  }

  claim if succeeds {
    @phase is :open(clocks)
      and clocks.period == 1
      and clocks.closes_at == now + @terms.quiet()
      and clocks.period_ends_at == now + @terms.period()
  }

  match @phase {
    :waiting => @phase = :open(first_clocks(@terms, now))
    :open(_) => fail Refusal.already_open
    :closed => fail Refusal.closed
  }
}

fn first_clocks(terms: Terms, now: Moment) -> Clocks {
  Clocks { period: 1, period_ends_at: now + terms.period(), closes_at: now + terms.quiet() }
}

// An accepted bid or raise leaves a whole quiet time, and doesn't put off the end of the period.
fn Clocks.extended(self, terms: Terms, now: Moment) -> Clocks {
  Clocks { ..self, closes_at: max(@closes_at, now + terms.quiet()) }
}

// When `tick` next has something to do.
pub fn Auction.next_deadline(self) -> Moment? {
  claim (result is not none) == (@phase is :open(_))
  claim if result is some(deadline) and @phase is :open(clocks) {
    every now: Moment {
      (now >= deadline) == (now >= clocks.period_ends_at or now >= clocks.closes_at)
    }
  }

  if @phase is :open(clocks) { min(clocks.period_ends_at, clocks.closes_at) } else { none }
}

// Closes the auction or ends the period, if its time has come.
pub fn Auction.tick(edit self, now: Moment) {
  // **Closing.** It closes exactly when the quiet time has run out.
  claim if old @phase is :open(clocks) { (@phase is :closed) == (now >= clocks.closes_at) }
  claim if old @phase is :open(before) and @phase is :open(after) {
    after.closes_at == before.closes_at
  }

  claim if old @phase is :open(clocks) and now < min(clocks.period_ends_at, clocks.closes_at) {
    @phase == old @phase
  }

  // **Activity.** Allowances change only when a period ends. Each is then the most that the
  // period's activity was enough for, up to what it was, and the leads that are carried over count
  // again.
  spec ends_period = old @phase is :open(clocks) and clocks.period_ends_at <= now < clocks.closes_at
  claim ends_period or @bidders == old @bidders
  claim if ends_period {
    every name, before in old @bidders {
      @bidders.get(name) is some(after)
        and is_enough(before.activity, after.allowance, @terms)
        and (after.allowance == before.allowance
          or not is_enough(before.activity, after.allowance + 1, @terms))
        and after.allowance == before.next_allowance(@terms)
        and after.activity == points_led(@stalls, name)
    }
  }

  claim if ends_period {
    old @phase is :open(last)
      and @phase is :open(next)
      and next.period == last.period + 1
      and next.period_ends_at == now + @terms.period()
  }

  :open(clocks) = @phase else return
  if now >= clocks.closes_at {
    @phase = :closed
  } else if now >= clocks.period_ends_at {
    for name, edit bidder in @bidders {
      bidder.allowance = bidder.next_allowance(@terms)
      bidder.activity = points_led(@stalls, name)
    }

    @phase =
      :open(Clocks { ..clocks, period: clocks.period + 1, period_ends_at: now + @terms.period() })
  }
}

// Leaves a whole period and a whole quiet time after an outage, so that it costs nobody their
// allowance or their chance to answer.
pub fn Auction.allow_for_outage(edit self, ended: Moment) {
  claim if old @phase is :open(before) {
    @phase is :open(clocks)
      and clocks.period == before.period
      and clocks.period_ends_at == max(before.period_ends_at, ended + @terms.period())
      and clocks.closes_at == max(before.closes_at, ended + @terms.quiet())
  }

  claim old @phase is :open(_) or @phase == old @phase

  if edit @phase is :open(clocks) {
    clocks.period_ends_at = max(clocks.period_ends_at, ended + @terms.period())
    clocks.closes_at = max(clocks.closes_at, ended + @terms.quiet())
  }
}

// The last time that either clock was set.
pub fn Auction.clocks_set_at(self) -> Moment? {
  // A restart carries on from here, and mustn't leave either clock more than its whole time.
  claim if @phase is :open(running) {
    result is some(at)
      and running.period_ends_at - @terms.period() <= at
      and running.closes_at - @terms.quiet() <= at
  }

  :open(clocks) = @phase else return none
  max(clocks.period_ends_at - @terms.period(), clocks.closes_at - @terms.quiet())
}

fn Auction.running_clocks(self) -> Clocks {
  match @phase {
    :waiting => fail Refusal.not_open
    :open(clocks) => clocks
    :closed => fail Refusal.closed
  }
}

// ## Activity

// The allowance that they'd have if the period ended now.
pub fn Bidder.next_allowance(self, terms: Terms) -> Points {
  min(@allowance, @activity * 100 / terms.activity_percent)
}

// The activity that keeps their whole allowance.
pub fn Bidder.activity_needed(self, terms: Terms) -> Int {
  claim (@activity >= result) == (@next_allowance(terms) == @allowance)

  (@allowance * terms.activity_percent).ceil_div(100)
}

// ## Terms for the claims

spec fn is_enough(activity: Int, allowance: Int, terms: Terms) -> Bool {
  activity * 100 >= allowance * terms.activity_percent
}

// It has just the hall file's terms, stalls and bidders, and nothing has happened yet.
pub spec fn Auction.is_new_for(self, hall: Hall) -> Bool {
  has_stalls = @stalls.size == hall.stalls.size and every at, entry in hall.stalls {
    stall = @stalls[at]
    stall.name == entry.name
      and stall.points == entry.points
      and stall.reserve == entry.opening_price
      and stall.lead is none
      and stall.sale is none
  }

  @terms == hall.terms
    and has_stalls
    and are_listed(@bidders, hall.bidders)
    and @last_bid == 0
    and @phase is :waiting
    and @round == Round { number: 1, allows_groups: true }
}

spec fn are_listed(bidders: Map<Name, Bidder>, entries: [BidderEntry]) -> Bool {
  has_all = every entry in entries {
    bidders.get(entry.name) is some(bidder)
      and bidder.allowance == entry.allowance
      and bidder.budget == entry.budget
      and bidder.activity == 0
  }

  has_all and every name, _ in bidders {
    any entry in entries { entry.name == name }
  }
}

spec fn Stall.least_offer(self, increment: Price) -> Int {
  if @lead is some(lead) { lead.price + increment } else { @reserve }
}
