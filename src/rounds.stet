// Further rounds, which offer the unsold stalls again.
part of auction

// What the auctioneer asks for. A stall with no price here asks its opening price.
pub data Reoffer { allows_groups: Bool, prices: Map<Name, Price> }

// Makes the last round's sales final, and opens the next round. An auction doesn't keep its first
// allowances or its opening prices, so this needs the hall that it was made from.
pub fn Auction.reoffer(edit self, hall: Hall, request: Reoffer, now: Moment) fails Refusal {
  if @phase is :waiting { fail Refusal.not_open }
  if @phase is :open(_) { fail Refusal.already_open }
  if reoffer_refusal(@stalls, request.prices) is some(reason) { fail reason }

  stalls: Stalls = @stalls.map(stall => {
    if stall.winner() is some(sale) {
      Stall { ..stall, lead: none, sale }
    } else {
      Stall { ..stall, reserve: request.prices.get(stall.name) else hall.opening_price(stall.name) }
    }
  })

  for name, edit bidder in @bidders {
    bidder.allowance = hall.allowance(name) - points_bought(stalls, name)
    bidder.budget -= money_led(@stalls, name)  // Earlier rounds' sales have been taken off already.
    bidder.activity = 0
  }

  @stalls = stalls
  @round = Round { number: @round.number + 1, allows_groups: request.allows_groups }
  @phase = :open(first_clocks(@terms, now))
}

// This isn't given the bidders, so what it says can't depend on a budget.
fn reoffer_refusal(stalls: Stalls, prices: Map<Name, Price>) -> Refusal? {
  if unknown_stall(stalls, prices) is some(name) { return :unknown_stall(name) }
  for stall in stalls {
    if stall.winner() is not none and prices.has(stall.name) { return :sold(stall.name) }
  }

  if stalls.all(stall => stall.winner() is not none) { :all_sold } else { none }
}

// The bid that bought it in an earlier round, or that buys it if this round closes as it stands.
pub fn Stall.winner(self) -> Lead? { @sale else @lead }

fn points_bought(stalls: Stalls, name: Name) -> Int {
  stalls.sum(stall => if stall.sale is some(sale) and sale.bidder == name {
    stall.points
  } else {
    0
  })
}

// The store runs this on every save in a round of singles, so it takes one pass over the stalls.
fn has_no_groups(stalls: Stalls) -> Bool {
  claim never panics
  claim terminates
  claim result == every first in stalls {
    every second in stalls {
      first.lead is none or first.lead?.bid != second.lead?.bid or first.name == second.name
    }
  }

  var named = Map<Int, Name>()  // The stall that each bid so far leads on.
  for at, stall in stalls {
    invariant every earlier in stalls[..at] {
      if earlier.lead is some(lead) { named.get(lead.bid) == earlier.name }
    }

    invariant every number, name in named {
      any earlier in stalls[..at] { earlier.lead?.bid == number and earlier.name == name }
    }

    lead = stall.lead else continue
    if named.get(lead.bid) is some(other) and other != stall.name { return false }
    named[lead.bid] = stall.name
  }

  true
}
