// Bids, on one stall or on an all-or-nothing group.
part of auction

// The price that a bid offers for each stall that it names. More than one makes it a group.
pub type Offers = Map<Name, Price> where it.size >= 1

// Takes a bid on all of its stalls or on none, and returns its number.
pub fn Auction.bid(edit self, name: Name, offers: Offers, now: Moment) -> Int fails Refusal {
  require @bidders.has(name)
  claim if fails { identical(self, old self) }
  claim if succeeds { result == old @last_bid + 1 and @last_bid == result }

  // **Overtaking.** A bid is only taken if it meets the price that each stall has when it arrives.
  claim if succeeds { (old self).is_high_enough(offers) }

  // It names no stall that's been sold, and it isn't a group in a round of singles.
  claim if succeeds { (old self).round_allows(offers) }

  // **Refusals.** The reason that's given is true, and `too_low` quotes that stall's own ask.
  claim if fails reason { (old self).bars_bid(reason, name, offers) }

  // **Fair hearing.** A bid that's high enough is always taken, if the round allows it, it's for
  // stalls that the bidder doesn't lead on and they have room for it.
  claim if old @phase is :open(_)
      and (old self).round_allows(offers)
      and (old self).is_high_enough(offers)
      and (old self).has_room(name, offers) {
    succeeds
  }

  // **Extension.** It's only taken while the auction is open, and leaves a whole quiet time. It
  // doesn't put off the end of the period.
  claim if succeeds {
    old @phase is :open(before)
      and @phase is :open(after)
      and after.closes_at == max(before.closes_at, now + @terms.quiet())
      and after.period_ends_at == before.period_ends_at
      and after.period == before.period
  }

  // **Exact prices.** It then leads on each stall that it names, at just the price that it offered.
  // No other stall gets a new leader or a new price.
  claim if succeeds {
    every at, stall in @stalls {
      if offers.get(stall.name) is some(price) {
        stall.lead == Lead { bidder: name, price, bid: result }
      } else {
        stall.lead is none or stall.lead == (old @stalls)[at].lead
      }
    }
  }

  // **Asks.** A stall that it names will go back to the ask that the bid met, if its group falls.
  // Every other stall keeps its reserve, so one with no leader asks what it did.
  claim if succeeds {
    every at, before in old @stalls {
      @stalls[at].reserve
        == if offers.has(before.name) {
          before.least_offer(@terms.increment)
        } else {
          before.reserve
        }
    }
  }

  // Whatever the rule for asks is, no stall costs more because of a bid on other stalls.
  claim every at, before in old @stalls {
    offers.has(before.name)
      or @stalls[at].least_offer(@terms.increment) <= before.least_offer(@terms.increment)
  }

  // **Groups.** Two stalls that were led by one bid are both kept, or both lost.
  claim every i in 0..@stalls.size {
    every j in 0..@stalls.size {
      if (old @stalls)[i].lead is some(first) and (old @stalls)[j].lead is some(second) {
        if first.bid == second.bid { (@stalls[i].lead == first) == (@stalls[j].lead == second) }
      }
    }
  }

  // A lead is only lost when one of its bid's stalls is outbid.
  claim every at, stall in old @stalls {
    if stall.lead is some(lead) and @stalls[at].lead != lead {
      any other in old @stalls { offers.has(other.name) and other.lead?.bid == lead.bid }
    }
  }

  // Nobody can outbid themselves, which would let them take back the rest of a group.
  claim if succeeds {
    every stall in old @stalls { not offers.has(stall.name) or stall.lead?.bidder != name }
  }

  // It counts toward the bidder's activity, and takes nothing from anyone else's.
  claim every each, before in old @bidders {
    @bidders.get(each)?.activity == max(before.activity, points_led(@stalls, each))
  }

  // **Privacy.** The outcome follows from what's public and this bidder's own limits.
  claim if fails reason { (old self).refusal_to_bid(name, offers) == reason }
  claim if succeeds { @has_taken_bid(old self, name, offers, now) }

  clocks = @running_clocks()
  if offers.size > 1 and not @round.allows_groups { fail Refusal.no_groups }
  if public_refusal_to_bid(@stalls, @terms.increment, name, offers) is some(reason) { fail reason }

  number = @last_bid + 1
  stalls = stalls_after_bid(@stalls, @terms.increment, name, offers, number)
  points = points_led(stalls, name)
  if points > @bidders[name].allowance { fail Refusal.over_allowance }
  if money_led(stalls, name) > @bidders[name].budget { fail Refusal.over_budget }

  @stalls = stalls
  @last_bid = number
  @bidders[name].activity = max(@bidders[name].activity, points)
  @phase = :open(clocks.extended(@terms, now))
  prove @stalls.size == (old @stalls).size
  number
}

// This and `stalls_after_bid` aren't given the bidders, so what they say can't depend on a budget.
fn public_refusal_to_bid(
  stalls: Stalls,
  increment: Price,
  bidder: Name,
  offers: Offers,
) -> Refusal? {
  if unknown_stall(stalls, offers) is some(name) { return :unknown_stall(name) }

  for stall in stalls {
    price = offers.get(stall.name) else continue
    if stall.sale is not none { return :sold(stall.name) }

    // Bidding against yourself would be a way to take back a bid, by breaking up your own group.
    if stall.is_led_by(bidder) { return :already_leading(stall.name) }
    if price < stall.ask(increment) { return :too_low(stall.name, stall.ask(increment)) }
  }

  none
}

// The bid leads on its own stalls, and each bid that it beats on any stall loses all of them.
fn stalls_after_bid(
  stalls: Stalls,
  increment: Price,
  name: Name,
  offers: Offers,
  number: Int,
) -> Stalls {
  claim points_led(result, name) <= points_led(stalls, name) + points_offered(stalls, offers)
  claim money_led(result, name) <= money_led(stalls, name) + money_offered(stalls, offers)
  claim every other: Name {
    other == name or points_led(result, other) <= points_led(stalls, other)
  }

  claim every other: Name {
    other == name or money_led(result, other) <= money_led(stalls, other)
  }

  beaten = stalls.filter_map(stall => if offers.has(stall.name) { stall.lead?.bid } else { none })
  stalls.map(stall => {
    if offers.get(stall.name) is some(price) {
      lead = Lead { bidder: name, price, bid: number }
      Stall { ..stall, reserve: stall.ask(increment), lead }
    } else if stall.lead is some(lead) and beaten.has(lead.bid) {
      Stall { ..stall, lead: none }
    } else {
      stall
    }
  })
}

// ## Terms for the claims

spec fn Auction.is_high_enough(self, offers: Offers) -> Bool {
  are_known = every name, _ in offers {
    any stall in @stalls { stall.name == name }
  }

  are_known and every stall in @stalls {
    if offers.get(stall.name) is some(price) { price >= stall.least_offer(@terms.increment) }
  }
}

spec fn Auction.round_allows(self, offers: Offers) -> Bool {
  (@round.allows_groups or offers.size == 1)
    and every stall in @stalls { not offers.has(stall.name) or stall.sale is none }
}

spec fn Auction.has_room(self, name: Name, offers: Offers) -> Bool {
  are_new = every stall in @stalls { not offers.has(stall.name) or stall.lead?.bidder != name }
  are_new
    and @bidders.get(name) is some(bidder)
    and points_led(@stalls, name) + points_offered(@stalls, offers) <= bidder.allowance
    and money_led(@stalls, name) + money_offered(@stalls, offers) <= bidder.budget
}

spec fn points_offered(stalls: Stalls, offers: Offers) -> Int {
  stalls.sum(stall => if offers.has(stall.name) { stall.points } else { 0 })
}

spec fn money_offered(stalls: Stalls, offers: Offers) -> Int {
  stalls.sum(stall => offers.get(stall.name) else 0)
}

spec fn Auction.bars_bid(self, reason: Refusal, name: Name, offers: Offers) -> Bool {
  match reason {
    :not_open => @phase is :waiting
    :already_open | :all_sold | :not_leading(_) => false
    :closed => @phase is :closed
    :unknown_stall(named) => offers.has(named) and every stall in @stalls { stall.name != named }
    :already_leading(named) => offers.has(named)
      and any stall in @stalls { stall.name == named and stall.lead?.bidder == name }
    :no_groups => offers.size > 1 and not @round.allows_groups
    :sold(named) => offers.has(named)
      and any stall in @stalls { stall.name == named and stall.sale is not none }
    :too_low(named, ask) => offers.get(named) is some(price)
      and price < ask
      and any stall in @stalls {
        stall.name == named and stall.least_offer(@terms.increment) == ask
      }
    :over_allowance => @bidders.get(name) is some(bidder)
      and points_led(@stalls, name) + points_offered(@stalls, offers) > bidder.allowance
    :over_budget => @bidders.get(name) is some(bidder)
      and money_led(@stalls, name) + money_offered(@stalls, offers) > bidder.budget
  }
}

// These two say all that `bid` does, which privacy.stet needs in order to compare two runs.
pub spec fn Auction.refusal_to_bid(self, name: Name, offers: Offers) -> Refusal? {
  if @phase is :waiting { return :not_open }
  if @phase is :closed { return :closed }
  if offers.size > 1 and not @round.allows_groups { return :no_groups }
  if public_refusal_to_bid(@stalls, @terms.increment, name, offers) is some(reason) {
    return reason
  }

  bidder = try @bidders.get(name)
  after = stalls_after_bid(@stalls, @terms.increment, name, offers, @last_bid.checked_add(1) else 0)
  if points_led(after, name) > bidder.allowance { return :over_allowance }
  if money_led(after, name) > bidder.budget { return :over_budget }
  none
}

pub spec fn Auction.has_taken_bid(
  self,
  before: Auction,
  name: Name,
  offers: Offers,
  now: Moment,
) -> Bool {
  has_bidders = every each: Name {
    match (before.bidders.get(each), @bidders.get(each)) {
      (some(was), some(bidder)) => bidder.budget == was.budget
        and bidder.allowance == was.allowance
        and bidder.activity == max(was.activity, points_led(@stalls, each))
      (was, bidder) => was is none and bidder is none
    }
  }

  before.refusal_to_bid(name, offers) is none
    and @terms == before.terms
    and @round == before.round
    and @last_bid == before.last_bid + 1
    and @stalls == stalls_after_bid(before.stalls, @terms.increment, name, offers, @last_bid)
    and has_bidders
    and before.phase is :open(clocks)
    and @phase == :open(Clocks { ..clocks, closes_at: max(clocks.closes_at, now + @terms.quiet()) })
}
