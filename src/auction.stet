// The auction and its rules. Nothing here waits, and other modules can't write an Auction's fields.
part raises, rounds

import server/store
import ./hall { BidderEntry, Budget, Hall, Name, Points, Price, StallPoints, Terms, max_stalls }

// Accepted bids are numbered from 1. The stalls of a group share its number, or its latest raise's.
pub data Lead { bidder: Name, price: Price, bid: Int }

pub data Stall {
  name: Name,
  points: StallPoints,
  reserve: Price,  // What it asks while it has no leader.
  lead: Lead? = none,
  sale: Lead? = none,  // The bid that bought it, if that was in an earlier round.
}

// The limits are for this round, so they leave out what was bought in earlier ones.
pub data Bidder {
  budget: Budget,
  allowance: Points,
  activity: Points = 0,  // The most points that they've led on at one time in this period.
}

// The price that a bid offers for each stall that it names. More than one makes it a group.
pub type Offers = Map<Name, Price> where it.size >= 1

pub data Clocks { period: Int, period_ends_at: Moment, closes_at: Moment }

pub data Round { number: Int = 1, allows_groups: Bool = true }

pub type Phase = waiting | open(Clocks) | closed

pub type Refusal =
  | not_open
  | already_open
  | closed
  | unknown_stall(stall: Name)
  | already_leading(stall: Name)
  | too_low(stall: Name, ask: Int)
  | over_allowance
  | over_budget
  | sold(stall: Name)
  | all_sold
  | no_groups
  | not_leading(stall: Name)

pub type Stalls = List<Stall> where it.size <= max_stalls

pub type Auction {
  pub readonly terms: Terms,
  pub readonly stalls: Stalls,
  pub readonly bidders: Map<Name, Bidder>,
  pub readonly last_bid: Int = 0,
  pub readonly phase: Phase = :waiting,
  pub readonly round: Round = Round {},
}
  // **Limits.** Nobody leads on more points than their allowance, or more money than their budget.
  claim is_within_limits(@stalls, @bidders)
  claim every stall in @stalls {
    if stall.lead is some(lead) { @bidders.has(lead.bidder) and lead.bid <= @last_bid }
  }
  claim @phase is not :waiting or @last_bid == 0
  // No stall goes for less than it opened at in this round, since that was its first reserve.
  claim every stall in @stalls {
    if stall.lead is some(lead) { lead.price >= stall.reserve }
  }
  claim every stall in @stalls { stall.sale is none or stall.lead is none }
  claim @round.allows_groups or has_no_groups(@stalls)
  claim every method {
    @terms == old @terms and @stalls.size == old @stalls.size and every at, before in old @stalls {
      after = @stalls[at]
      after.name == before.name and after.points == before.points
    }
  }
  claim every method except [reoffer] {
    @round == old @round and @stalls.size == old @stalls.size and every at, before in old @stalls {
      @stalls[at].reserve >= before.reserve and @stalls[at].sale == before.sale
    }
  }
  // Within a round, only a bid or a raise changes a leader or a price.
  claim every method except [bid, raise, reoffer] { @stalls == old @stalls }
  claim every method except [bid, raise] { @last_bid == old @last_bid }
  // Within a round, a budget never changes and an allowance never grows. Only `tick` can shrink
  // one.
  claim every method except [reoffer] {
    every name, before in old @bidders {
      @bidders.get(name) is some(after)
        and after.budget == before.budget
        and after.allowance <= before.allowance
    }
  }
  claim every method {
    every name: Name { @bidders.has(name) == (old @bidders).has(name) }
  }
  claim every method except [tick, reoffer] {
    every name, before in old @bidders { @bidders.get(name)?.allowance == before.allowance }
  }
  claim every method except [bid, tick, reoffer] { @bidders == old @bidders }
  // **Only a new round follows the close,** and no deadline is ever brought forward.
  claim every method except [reoffer] {
    match old @phase {
      :waiting => @phase is not :closed
      :open(before) => @phase is :closed
        or (@phase is :open(after)
          and after.closes_at >= before.closes_at
          and after.period_ends_at >= before.period_ends_at)
      :closed => identical(self, old self)
    }
  }
  claim every method except [tick, reoffer] { (@phase is :closed) == (old @phase is :closed) }
  // **A sale is final,** from the close of its round on.
  claim every method {
    @stalls.size == old @stalls.size and every at, before in old @stalls {
      (before.sale is none or @stalls[at].sale == before.sale)
        and (before.lead is none
          or old @phase is not :closed
          or @stalls[at].winner() == before.lead)
    }
  }
  // **Limits over all rounds.** `reoffer` claims the same, of the hall that it's given.
  claim every method except [reoffer] {
    every hall: Hall { not (old self).keeps_to(hall) or @keeps_to(hall) }
  }
  // **Singles.** A stall that's been bid on always has a leader, and so is sold at the close.
  claim every method except [reoffer] {
    @round.allows_groups
      or (@stalls.size == old @stalls.size
        and every at, before in old @stalls { before.lead is none or @stalls[at].lead is not none })
  }
  claim every method except [open] { (@phase is :waiting) == (old @phase is :waiting) }

pub Auction is store.Row

pub fn Auction.new(hall: Hall) -> Auction {
  claim result.is_new_for(hall)

  stalls = hall.stalls.map(entry => {
    Stall { name: entry.name, points: entry.points, reserve: entry.opening_price }
  })

  var bidders = Map<Name, Bidder>()
  for at, entry in hall.bidders {
    invariant every _, bidder in bidders { bidder.activity == 0 }
    invariant are_listed(bidders, hall.bidders[..at])

    bidders[entry.name] = Bidder { budget: entry.budget, allowance: entry.allowance }
  }

  Auction { terms: hall.terms, stalls, bidders }
}

// ## Stalls

// The least that a bid has to offer for it.
pub fn Stall.ask(self, increment: Price) -> Int {
  claim result == @least_offer(increment)

  if @lead is some(lead) { lead.price + increment } else { @reserve }
}

fn Stall.is_led_by(self, name: Name) -> Bool { @lead is some(lead) and lead.bidder == name }

// ## Limits

pub fn points_led(stalls: [Stall], name: Name) -> Int {
  require stalls.size <= max_stalls
  claim result == stalls.filter(stall => stall.lead?.bidder == name).sum(stall => stall.points)

  stalls.sum(stall => if stall.is_led_by(name) { stall.points } else { 0 })
}

pub fn money_led(stalls: [Stall], name: Name) -> Int {
  require stalls.size <= max_stalls
  claim result
    == stalls.filter(stall => stall.lead?.bidder == name).sum(stall => stall.lead?.price else 0)

  stalls.sum(stall => if stall.lead is some(lead) and lead.bidder == name { lead.price } else { 0 })
}

// The store runs this on every save, so it takes one pass over the stalls and not one per bidder.
fn is_within_limits(stalls: Stalls, bidders: Map<Name, Bidder>) -> Bool {
  claim never panics
  claim terminates
  claim result == every name, bidder in bidders {
    points_led(stalls, name) <= bidder.activity <= bidder.allowance
      and money_led(stalls, name) <= bidder.budget
  }

  var left = copy bidders  // What each bidder has left, after the stalls so far.
  for at, stall in stalls {
    invariant every name: Name { left.has(name) == bidders.has(name) }
    invariant every name, bidder in bidders {
      left.get(name) is some(rest)
        and rest.activity == bidder.activity - points_led(stalls[..at], name)
        and rest.budget == bidder.budget - money_led(stalls[..at], name)
    }

    lead = stall.lead else continue
    edit rest = left.get(lead.bidder) else continue
    if stall.points > rest.activity or lead.price > rest.budget { return false }
    rest.activity -= stall.points
    rest.budget -= lead.price
  }

  bidders.all((_, bidder) => bidder.activity <= bidder.allowance)
}

// ## Bids

// Takes a bid on all of its stalls or on none, and returns its number.
pub fn Auction.bid(edit self, name: Name, offers: Offers, now: Moment) -> Int fails Refusal {
  require @bidders.has(name)
  claim if fails { identical(self, old self) }
  claim if succeeds { result == old @last_bid + 1 and @last_bid == result }

  // **Overtaking.** A bid is only taken if it meets the price that each stall has when it arrives.
  claim if succeeds { (old self).is_high_enough(offers) }

  // It names no stall that's been sold, and it isn't a group in a round of singles.
  claim if succeeds { (old self).round_allows(offers) }

  // **Refusals.** The reason that's given is true, and `too_low` quotes that stall's own ask.
  claim if fails reason { (old self).is_reason(reason, name, offers) }

  // **Fair hearing.** A bid that's high enough is always taken, if the round allows it, it's for
  // stalls that the bidder doesn't lead on and they have room for it.
  claim if old @phase is :open(_)
      and (old self).round_allows(offers)
      and (old self).is_high_enough(offers)
      and (old self).has_room(name, offers) {
    succeeds
  }

  // **Extension.** It's only taken while the auction is open, and leaves a whole quiet time. It
  // doesn't put off the end of the period.
  claim if succeeds {
    old @phase is :open(before)
      and @phase is :open(after)
      and after.closes_at == max(before.closes_at, now + @terms.quiet())
      and after.period_ends_at == before.period_ends_at
      and after.period == before.period
  }

  // **Exact prices.** It then leads on each stall that it names, at just the price that it offered.
  // No other stall gets a new leader or a new price.
  claim if succeeds {
    every at, stall in @stalls {
      if offers.get(stall.name) is some(price) {
        stall.lead == Lead { bidder: name, price, bid: result }
      } else {
        stall.lead is none or stall.lead == (old @stalls)[at].lead
      }
    }
  }

  // **Asks.** A stall that it names will go back to the ask that the bid met, if its group falls.
  // Every other stall keeps its reserve, so one with no leader asks what it did.
  claim if succeeds {
    every at, before in old @stalls {
      @stalls[at].reserve
        == if offers.has(before.name) {
          before.least_offer(@terms.increment)
        } else {
          before.reserve
        }
    }
  }

  // Whatever the rule for asks is, no stall costs more because of a bid on other stalls.
  claim every at, before in old @stalls {
    offers.has(before.name)
      or @stalls[at].least_offer(@terms.increment) <= before.least_offer(@terms.increment)
  }

  // **Groups.** Two stalls that were led by one bid are both kept, or both lost.
  claim every i in 0..@stalls.size {
    every j in 0..@stalls.size {
      if (old @stalls)[i].lead is some(first) and (old @stalls)[j].lead is some(second) {
        if first.bid == second.bid { (@stalls[i].lead == first) == (@stalls[j].lead == second) }
      }
    }
  }

  // A lead is only lost when one of its bid's stalls is outbid.
  claim every at, stall in old @stalls {
    if stall.lead is some(lead) and @stalls[at].lead != lead {
      any other in old @stalls { offers.has(other.name) and other.lead?.bid == lead.bid }
    }
  }

  // Nobody can outbid themselves, which would let them take back the rest of a group.
  claim if succeeds {
    every stall in old @stalls { not offers.has(stall.name) or stall.lead?.bidder != name }
  }

  // It counts toward the bidder's activity, and takes nothing from anyone else's.
  claim every each, before in old @bidders {
    @bidders.get(each)?.activity == max(before.activity, points_led(@stalls, each))
  }

  // **Privacy.** The outcome follows from what's public and this bidder's own limits.
  claim if fails reason { (old self).refusal(name, offers) == reason }
  claim if succeeds { @has_taken(old self, name, offers, now) }

  var clocks = @running_clocks()
  if offers.size > 1 and not @round.allows_groups { fail Refusal.no_groups }
  if offer_refusal(@stalls, @terms.increment, name, offers) is some(reason) { fail reason }

  number = @last_bid + 1
  stalls = stalls_after(@stalls, @terms.increment, name, offers, number)
  points = points_led(stalls, name)
  if points > @bidders[name].allowance { fail Refusal.over_allowance }
  if money_led(stalls, name) > @bidders[name].budget { fail Refusal.over_budget }

  @stalls = stalls
  @last_bid = number
  @bidders[name].activity = max(@bidders[name].activity, points)
  clocks.closes_at = max(clocks.closes_at, now + @terms.quiet())
  @phase = :open(clocks)
  prove @stalls.size == (old @stalls).size
  number
}

// This and `stalls_after` aren't given the bidders, so what they say can't depend on a budget.
fn offer_refusal(stalls: Stalls, increment: Price, bidder: Name, offers: Offers) -> Refusal? {
  if unknown_stall(stalls, offers) is some(name) { return :unknown_stall(name) }

  for stall in stalls {
    price = offers.get(stall.name) else continue
    if stall.sale is not none { return :sold(stall.name) }

    // Bidding against yourself would be a way to take back a bid, by breaking up your own group.
    if stall.is_led_by(bidder) { return :already_leading(stall.name) }
    if price < stall.ask(increment) { return :too_low(stall.name, stall.ask(increment)) }
  }

  none
}

fn unknown_stall(stalls: Stalls, prices: Map<Name, Price>) -> Name? {
  claim match result {
    some(name) => prices.has(name) and every stall in stalls { stall.name != name }
    none => every name, _ in prices {
      any stall in stalls { stall.name == name }
    }
  }

  for name, _ in prices {
    if not stalls.any(stall => stall.name == name) { return name }
  }

  none
}

// The bid leads on its own stalls, and each bid that it beats on any stall loses all of them.
fn stalls_after(
  stalls: Stalls,
  increment: Price,
  name: Name,
  offers: Offers,
  number: Int,
) -> Stalls {
  claim points_led(result, name) <= points_led(stalls, name) + points_offered(stalls, offers)
  claim money_led(result, name) <= money_led(stalls, name) + money_offered(stalls, offers)
  claim every other: Name {
    other == name or points_led(result, other) <= points_led(stalls, other)
  }

  claim every other: Name {
    other == name or money_led(result, other) <= money_led(stalls, other)
  }

  beaten = stalls.filter_map(stall => if offers.has(stall.name) { stall.lead?.bid } else { none })
  stalls.map(stall => {
    if offers.get(stall.name) is some(price) {
      lead = Lead { bidder: name, price, bid: number }
      Stall { ..stall, reserve: stall.ask(increment), lead }
    } else if stall.lead is some(lead) and beaten.has(lead.bid) {
      Stall { ..stall, lead: none }
    } else {
      stall
    }
  })
}

// ## The clocks

pub fn Auction.open(edit self, now: Moment) fails Refusal {
  claim succeeds == (old @phase is :waiting)
  claim if fails reason {
    identical(self, old self)
      and reason == if @phase is :closed { Refusal.closed } else { Refusal.already_open }
  }

  claim if succeeds {
    @phase is :open(clocks)
      and clocks.period == 1
      and clocks.closes_at == now + @terms.quiet()
      and clocks.period_ends_at == now + @terms.period()
  }

  match @phase {
    :waiting => @phase = :open(first_clocks(@terms, now))
    :open(_) => fail Refusal.already_open
    :closed => fail Refusal.closed
  }
}

fn first_clocks(terms: Terms, now: Moment) -> Clocks {
  Clocks { period: 1, period_ends_at: now + terms.period(), closes_at: now + terms.quiet() }
}

// When `tick` next has something to do.
pub fn Auction.next_deadline(self) -> Moment? {
  claim (result is not none) == (@phase is :open(_))
  claim if result is some(deadline) and @phase is :open(clocks) {
    every now: Moment {
      (now >= deadline) == (now >= clocks.period_ends_at or now >= clocks.closes_at)
    }
  }

  if @phase is :open(clocks) { min(clocks.period_ends_at, clocks.closes_at) } else { none }
}

// Closes the auction or ends the period, if its time has come.
pub fn Auction.tick(edit self, now: Moment) {
  // **Closing.** It closes exactly when the quiet time has run out.
  claim if old @phase is :open(clocks) { (@phase is :closed) == (now >= clocks.closes_at) }
  claim if old @phase is :open(before) and @phase is :open(after) {
    after.closes_at == before.closes_at
  }

  claim if old @phase is :open(clocks) and now < min(clocks.period_ends_at, clocks.closes_at) {
    @phase == old @phase
  }

  // **Activity.** Allowances change only when a period ends. Each is then the most that the
  // period's activity was enough for, up to what it was, and the leads that are carried over count
  // again.
  spec ends_period = old @phase is :open(clocks) and clocks.period_ends_at <= now < clocks.closes_at
  claim ends_period or @bidders == old @bidders
  claim if ends_period {
    every name, before in old @bidders {
      @bidders.get(name) is some(after)
        and is_enough(before.activity, after.allowance, @terms)
        and (after.allowance == before.allowance
          or not is_enough(before.activity, after.allowance + 1, @terms))
        and after.allowance == before.next_allowance(@terms)
        and after.activity == points_led(@stalls, name)
    }
  }

  claim if ends_period {
    old @phase is :open(last)
      and @phase is :open(next)
      and next.period == last.period + 1
      and next.period_ends_at == now + @terms.period()
  }

  :open(clocks) = @phase else return
  if now >= clocks.closes_at {
    @phase = :closed
  } else if now >= clocks.period_ends_at {
    for name, edit bidder in @bidders {
      bidder.allowance = bidder.next_allowance(@terms)
      bidder.activity = points_led(@stalls, name)
    }

    @phase =
      :open(Clocks { ..clocks, period: clocks.period + 1, period_ends_at: now + @terms.period() })
  }
}

// Leaves a whole period and a whole quiet time after an outage, so that it costs nobody their
// allowance or their chance to answer.
pub fn Auction.allow_for_outage(edit self, ended: Moment) {
  claim if old @phase is :open(before) {
    @phase is :open(clocks)
      and clocks.period == before.period
      and clocks.period_ends_at == max(before.period_ends_at, ended + @terms.period())
      and clocks.closes_at == max(before.closes_at, ended + @terms.quiet())
  }

  claim old @phase is :open(_) or @phase == old @phase

  if edit @phase is :open(clocks) {
    clocks.period_ends_at = max(clocks.period_ends_at, ended + @terms.period())
    clocks.closes_at = max(clocks.closes_at, ended + @terms.quiet())
  }
}

// The last time that either clock was set.
pub fn Auction.clocks_set_at(self) -> Moment? {
  // A restart carries on from here, and mustn't leave either clock more than its whole time.
  claim if @phase is :open(running) {
    result is some(at)
      and running.period_ends_at - @terms.period() <= at
      and running.closes_at - @terms.quiet() <= at
  }

  :open(clocks) = @phase else return none
  max(clocks.period_ends_at - @terms.period(), clocks.closes_at - @terms.quiet())
}

fn Auction.running_clocks(self) -> Clocks {
  match @phase {
    :waiting => fail Refusal.not_open
    :open(clocks) => clocks
    :closed => fail Refusal.closed
  }
}

// ## Activity

// The allowance that they'd have if the period ended now.
pub fn Bidder.next_allowance(self, terms: Terms) -> Points {
  min(@allowance, @activity * 100 / terms.activity_percent)
}

// The activity that keeps their whole allowance.
pub fn Bidder.activity_needed(self, terms: Terms) -> Int {
  claim (@activity >= result) == (@next_allowance(terms) == @allowance)

  (@allowance * terms.activity_percent).ceil_div(100)
}

// ## Terms for the claims

spec fn is_enough(activity: Int, allowance: Int, terms: Terms) -> Bool {
  activity * 100 >= allowance * terms.activity_percent
}

// It has just the hall file's terms, stalls and bidders, and nothing has happened yet.
pub spec fn Auction.is_new_for(self, hall: Hall) -> Bool {
  has_stalls = @stalls.size == hall.stalls.size and every at, entry in hall.stalls {
    stall = @stalls[at]
    stall.name == entry.name
      and stall.points == entry.points
      and stall.reserve == entry.opening_price
      and stall.lead is none
      and stall.sale is none
  }

  @terms == hall.terms
    and has_stalls
    and are_listed(@bidders, hall.bidders)
    and @last_bid == 0
    and @phase is :waiting
    and @round == Round { number: 1, allows_groups: true }
}

spec fn are_listed(bidders: Map<Name, Bidder>, entries: [BidderEntry]) -> Bool {
  has_all = every entry in entries {
    bidders.get(entry.name) is some(bidder)
      and bidder.allowance == entry.allowance
      and bidder.budget == entry.budget
      and bidder.activity == 0
  }

  has_all and every name, _ in bidders {
    any entry in entries { entry.name == name }
  }
}

spec fn Stall.least_offer(self, increment: Price) -> Int {
  if @lead is some(lead) { lead.price + increment } else { @reserve }
}

spec fn Auction.is_high_enough(self, offers: Offers) -> Bool {
  are_known = every name, _ in offers {
    any stall in @stalls { stall.name == name }
  }

  are_known and every stall in @stalls {
    if offers.get(stall.name) is some(price) { price >= stall.least_offer(@terms.increment) }
  }
}

// These two say all that `bid` does, which privacy.stet needs in order to compare two runs.
pub spec fn Auction.refusal(self, name: Name, offers: Offers) -> Refusal? {
  if @phase is :waiting { return :not_open }
  if @phase is :closed { return :closed }
  if offers.size > 1 and not @round.allows_groups { return :no_groups }
  if offer_refusal(@stalls, @terms.increment, name, offers) is some(reason) { return reason }
  bidder = try @bidders.get(name)
  after = stalls_after(@stalls, @terms.increment, name, offers, @last_bid.checked_add(1) else 0)
  if points_led(after, name) > bidder.allowance { return :over_allowance }
  if money_led(after, name) > bidder.budget { return :over_budget }
  none
}

pub spec fn Auction.has_taken(
  self,
  before: Auction,
  name: Name,
  offers: Offers,
  now: Moment,
) -> Bool {
  has_bidders = every each: Name {
    match (before.bidders.get(each), @bidders.get(each)) {
      (some(was), some(bidder)) => bidder.budget == was.budget
        and bidder.allowance == was.allowance
        and bidder.activity == max(was.activity, points_led(@stalls, each))
      (was, bidder) => was is none and bidder is none
    }
  }

  before.refusal(name, offers) is none
    and @terms == before.terms
    and @round == before.round
    and @last_bid == before.last_bid + 1
    and @stalls == stalls_after(before.stalls, @terms.increment, name, offers, @last_bid)
    and has_bidders
    and before.phase is :open(clocks)
    and @phase == :open(Clocks { ..clocks, closes_at: max(clocks.closes_at, now + @terms.quiet()) })
}

spec fn Auction.is_reason(self, reason: Refusal, name: Name, offers: Offers) -> Bool {
  match reason {
    :not_open => @phase is :waiting
    :already_open | :all_sold | :not_leading(_) => false
    :closed => @phase is :closed
    :unknown_stall(named) => offers.has(named) and every stall in @stalls { stall.name != named }
    :already_leading(named) => offers.has(named)
      and any stall in @stalls { stall.name == named and stall.lead?.bidder == name }
    :no_groups => offers.size > 1 and not @round.allows_groups
    :sold(named) => offers.has(named)
      and any stall in @stalls { stall.name == named and stall.sale is not none }
    :too_low(named, ask) => offers.get(named) is some(price)
      and price < ask
      and any stall in @stalls {
        stall.name == named and stall.least_offer(@terms.increment) == ask
      }
    :over_allowance => @bidders.get(name) is some(bidder)
      and points_led(@stalls, name) + points_offered(@stalls, offers) > bidder.allowance
    :over_budget => @bidders.get(name) is some(bidder)
      and money_led(@stalls, name) + money_offered(@stalls, offers) > bidder.budget
  }
}

spec fn Auction.round_allows(self, offers: Offers) -> Bool {
  (@round.allows_groups or offers.size == 1)
    and every stall in @stalls { not offers.has(stall.name) or stall.sale is none }
}

spec fn Auction.has_room(self, name: Name, offers: Offers) -> Bool {
  are_new = every stall in @stalls { not offers.has(stall.name) or stall.lead?.bidder != name }
  are_new
    and @bidders.get(name) is some(bidder)
    and points_led(@stalls, name) + points_offered(@stalls, offers) <= bidder.allowance
    and money_led(@stalls, name) + money_offered(@stalls, offers) <= bidder.budget
}

spec fn points_offered(stalls: Stalls, offers: Offers) -> Int {
  stalls.sum(stall => if offers.has(stall.name) { stall.points } else { 0 })
}

spec fn money_offered(stalls: Stalls, offers: Offers) -> Int {
  stalls.sum(stall => offers.get(stall.name) else 0)
}
