// Further rounds, which offer the unsold stalls again.
part of auction

// What the auctioneer asks for. A stall with no price here asks its opening price.
pub data Reoffer { allows_groups: Bool, prices: Map<Name, Price> }

// Makes the last round's sales final, and opens the next round. An auction doesn't keep its first
// allowances or its opening prices, so this needs the hall that it was made from.
pub fn Auction.reoffer(edit self, hall: Hall, request: Reoffer, now: Moment) fails Refusal {
  // It's refused just when there's a reason to, and then the reason that's given is true.
  claim if fails reason {
    identical(self, old self) and (old self).bars_reoffer(reason, request)
  }

  claim if succeeds { (old self).can_reoffer(request) }

  // Whoever led at the close has bought that stall, at their price, and nothing else is sold.
  claim if succeeds {
    every at, before in old @stalls {
      @stalls[at].lead is none
        and @stalls[at].sale == if before.lead is none { before.sale } else { before.lead }
    }
  }

  // Each unsold stall asks the price in this request, or else its opening price.
  claim if succeeds {
    every stall in @stalls {
      every entry in hall.stalls {
        if stall.sale is none and entry.name == stall.name {
          stall.reserve == (request.prices.get(stall.name) else entry.opening_price)
        }
      }
    }
  }

  // Each bidder's limits are the hall file's, less all that they've bought.
  claim if succeeds and (old self).keeps_to(hall) {
    @keeps_to(hall) and every entry in hall.bidders {
      @bidders.get(entry.name) is some(bidder)
        and bidder.allowance == entry.allowance - points_bought(@stalls, entry.name)
        and bidder.budget == entry.budget - money_owed(@stalls, entry.name)
        and bidder.activity == 0
    }
  }

  // Whichever hall that is, a budget only falls by what was just bought.
  claim if succeeds {
    @bidders.size == old @bidders.size and every name, before in old @bidders {
      @bidders.get(name)?.budget == before.budget - money_led(old @stalls, name)
    }
  }

  claim if succeeds {
    @round.number == old @round.number + 1
      and @round.allows_groups == request.allows_groups
      and @phase is :open(clocks)
      and clocks.period == 1
      and clocks.period_ends_at == now + @terms.period()
      and clocks.closes_at == now + @terms.quiet()
  }

  // **Privacy.** The outcome follows from what's public, apart from the budgets that are left.
  claim if fails reason { (old self).refusal_to_reoffer(request) == reason }
  claim if succeeds { @has_taken_reoffer(old self, hall, request, now) }

  if public_refusal_to_reoffer(@phase, @stalls, request.prices) is some(reason) { fail reason }

  stalls = stalls_after_reoffer(@stalls, hall, request.prices)
  @bidders = bidders_after_reoffer(@bidders, hall, @stalls, stalls)
  prove every entry in hall.bidders {
    if (old @bidders).get(entry.name) is some(before) {
      @bidders.get(entry.name) is some(bidder)
        and bidder.allowance == entry.allowance - points_bought(stalls, entry.name)
        and bidder.budget + money_owed(stalls, entry.name)
          == before.budget + money_owed(@stalls, entry.name)
        and bidder.activity == 0
    }
  }

  @stalls = stalls
  @round = Round { number: @round.number + 1, allows_groups: request.allows_groups }
  @phase = :open(first_clocks(@terms, now))
}

fn stalls_after_reoffer(stalls: Stalls, hall: Hall, prices: Map<Name, Price>) -> Stalls {
  proved require every stall in stalls { stall.sale is none or stall.lead is none }
  claim result.size == stalls.size and every at, before in stalls {
    result[at].lead is none
      and result[at].sale == if before.lead is none { before.sale } else { before.lead }
  }

  claim every name: Name {
    points_led(result, name) == 0 and money_led(result, name) == 0
  }

  claim every name: Name {
    money_owed(result, name) == money_owed(stalls, name) + money_led(stalls, name)
  }

  stalls.map(stall => {
    if stall.winner() is some(sale) {
      Stall { ..stall, lead: none, sale }
    } else {
      Stall { ..stall, reserve: prices.get(stall.name) else hall.opening_price(stall.name) }
    }
  })
}

fn bidders_after_reoffer(
  take bidders: Map<Name, Bidder>,
  hall: Hall,
  closed: Stalls,
  reoffered: Stalls,
) -> Map<Name, Bidder> {
  claim result.size == (old bidders).size
    and every name: Name { result.has(name) == (old bidders).has(name) }
  claim every name, before in old bidders {
    result.get(name) is some(bidder)
      and hall.allows(name, bidder.allowance + points_bought(reoffered, name))
      and bidder.budget == before.budget - money_led(closed, name)
      and bidder.activity == 0
  }

  for name, edit bidder in bidders {
    bidder.allowance = hall.allowance(name) - points_bought(reoffered, name)
    bidder.budget -= money_led(closed, name)  // Earlier rounds' sales have been taken off already.
    bidder.activity = 0
  }

  bidders
}

// This isn't given the bidders, so what it says can't depend on a budget.
fn public_refusal_to_reoffer(phase: Phase, stalls: Stalls, prices: Map<Name, Price>) -> Refusal? {
  if phase is :waiting { return :not_open }
  if phase is :open(_) { return :already_open }
  if unknown_stall(stalls, prices) is some(name) { return :unknown_stall(name) }
  for stall in stalls {
    if stall.winner() is not none and prices.has(stall.name) { return :sold(stall.name) }
  }

  if stalls.all(stall => stall.winner() is not none) { :all_sold } else { none }
}

// The bid that bought it in an earlier round, or that buys it if this round closes as it stands.
pub fn Stall.winner(self) -> Lead? { @sale else @lead }

fn points_bought(stalls: Stalls, name: Name) -> Int {
  stalls.sum(stall => if stall.sale is some(sale) and sale.bidder == name {
    stall.points
  } else {
    0
  })
}

// The store runs this on every save in a round of singles, so it takes one pass over the stalls.
fn has_no_groups(stalls: Stalls) -> Bool {
  claim never panics
  claim terminates
  claim result == every first in stalls {
    every second in stalls {
      first.lead is none or first.lead?.bid != second.lead?.bid or first.name == second.name
    }
  }

  var named = Map<Int, Name>()  // The stall that each bid so far leads on.
  for at, stall in stalls {
    invariant every earlier in stalls[..at] {
      if earlier.lead is some(lead) { named.get(lead.bid) == earlier.name }
    }

    invariant every number, name in named {
      any earlier in stalls[..at] { earlier.lead?.bid == number and earlier.name == name }
    }

    lead = stall.lead else continue
    if named.get(lead.bid) is some(other) and other != stall.name { return false }
    named[lead.bid] = stall.name
  }

  true
}

// ## The hall file's limits
// A new auction keeps to its hall, and so does every change. Then nobody can overspend.

pub spec fn Auction.keeps_to(self, hall: Hall) -> Bool {
  every entry in hall.bidders {
    @bidders.get(entry.name) is some(bidder)
      and bidder.allowance + points_bought(@stalls, entry.name) <= entry.allowance
      and bidder.budget + money_owed(@stalls, entry.name) == entry.budget
  }
}

pub proof fn new_auction_keeps_to_its_hall(auction: Auction, hall: Hall) {
  require auction.is_new_for(hall)
  claim auction.keeps_to(hall)
}

// All that I've bought, with all that I lead on, fits what the hall file gave me.
pub proof fn nobody_overspends(auction: Auction, hall: Hall, me: BidderEntry) {
  require auction.keeps_to(hall), hall.bidders.has(me)
  claim auction.stalls.sum(stall => {
    if stall.sale?.bidder == me.name or stall.lead?.bidder == me.name { stall.points } else { 0 }
  }) <= me.allowance

  claim auction.stalls.sum(stall => cost_to(me.name, stall.sale) + cost_to(me.name, stall.lead))
    <= me.budget
}

// ## Terms for the claims

spec fn cost_to(name: Name, bid: Lead?) -> Int {
  if bid is some(made) and made.bidder == name { made.price } else { 0 }
}

spec fn money_owed(stalls: Stalls, name: Name) -> Int {
  stalls.sum(stall => cost_to(name, stall.sale))
}

spec fn Stall.is_unsold(self) -> Bool { @sale is none and @lead is none }

spec fn Auction.can_reoffer(self, request: Reoffer) -> Bool {
  are_known = every name, _ in request.prices {
    any stall in @stalls { stall.name == name }
  }

  are_unsold = every stall in @stalls { stall.is_unsold() or not request.prices.has(stall.name) }
  @phase is :closed and are_known and are_unsold and any stall in @stalls { stall.is_unsold() }
}

spec fn Auction.bars_reoffer(self, reason: Refusal, request: Reoffer) -> Bool {
  match reason {
    :not_open => @phase is :waiting
    :already_open => @phase is :open(_)
    :unknown_stall(named) => request.prices.has(named)
      and every stall in @stalls { stall.name != named }
    :sold(named) => @phase is :closed
      and request.prices.has(named)
      and any stall in @stalls { stall.name == named and not stall.is_unsold() }
    :all_sold => @phase is :closed and every stall in @stalls { not stall.is_unsold() }
    else => false
  }
}

// These two say all that `reoffer` does, which privacy.stet needs in order to compare two runs.
pub spec fn Auction.refusal_to_reoffer(self, request: Reoffer) -> Refusal? {
  public_refusal_to_reoffer(@phase, @stalls, request.prices)
}

pub spec fn Auction.has_taken_reoffer(
  self,
  before: Auction,
  hall: Hall,
  request: Reoffer,
  now: Moment,
) -> Bool {
  has_stalls = @stalls.size == before.stalls.size and every at, was in before.stalls {
    stall = @stalls[at]
    stall.name == was.name
      and stall.points == was.points
      and stall.lead is none
      and stall.sale == was.winner()
      and if stall.sale is none {
        if request.prices.get(was.name) is some(price) {
          stall.reserve == price
        } else {
          hall.opens_at(was.name, stall.reserve)
        }
      } else {
        stall.reserve == was.reserve
      }
  }

  has_bidders = every name: Name {
    match (before.bidders.get(name), @bidders.get(name)) {
      (some(was), some(bidder)) => bidder.budget == was.budget - money_led(before.stalls, name)
        and hall.allows(name, bidder.allowance + points_bought(@stalls, name))
        and bidder.activity == 0
      (was, bidder) => was is none and bidder is none
    }
  }

  before.refusal_to_reoffer(request) is none
    and @terms == before.terms
    and @last_bid == before.last_bid
    and @round.number == before.round.number + 1
    and @round.allows_groups == request.allows_groups
    and has_stalls
    and has_bidders
    and @phase == :open(first_clocks(@terms, now))
}
