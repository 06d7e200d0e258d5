// Raises, by which a leader puts their own price up.
part of auction

// The price is the whole new price.
pub data Raise { stall: Name, price: Price }

pub fn Raise.offers(self) -> Offers {
  claim result.size == 1 and result.get(@stall) == @price

  Map.of_pairs([(@stall, @price)])
}

// Takes a raise as the next bid, and returns its number.
pub fn Auction.raise(edit self, name: Name, request: Raise, now: Moment) -> Int fails Refusal {
  require @bidders.has(name)
  claim if fails { identical(self, old self) }
  claim if succeeds { result == old @last_bid + 1 and @last_bid == result }

  // **Exact price.** The bidder led on that stall and met its ask, and now leads on it at just the
  // price that they sent.
  claim if succeeds {
    any at, before in old @stalls {
      before.name == request.stall
        and before.lead?.bidder == name
        and request.price >= before.least_offer(@terms.increment)
        and @stalls[at].lead == Lead { bidder: name, price: request.price, bid: result }
    }
  }

  // No stall gains, loses or changes its leader, and no price falls. Nobody else's lead is touched,
  // and nor is the price of any other stall.
  claim every at, before in old @stalls {
    after = @stalls[at]
    after.lead?.bidder == before.lead?.bidder
      and (after.lead?.price else 0) >= (before.lead?.price else 0)
      and (before.lead?.bidder == name or after == before)
      and (before.name == request.stall or after.lead?.price == before.lead?.price)
  }

  // Only the bidder's own leads take the raise's number.
  claim if succeeds {
    every stall in @stalls { stall.lead?.bid != result or stall.lead?.bidder == name }
  }

  // **Groups.** No group is split or joined to another, and a raise can't make a stall cost more
  // once its group has fallen.
  claim every i in 0..@stalls.size {
    every j in 0..@stalls.size {
      are_grouped(@stalls[i], @stalls[j]) == are_grouped((old @stalls)[i], (old @stalls)[j])
    }
  }

  claim every at, before in old @stalls { @stalls[at].reserve == before.reserve }

  // **Limits.** The new price counts in place of the old one, and it takes no more points.
  claim if succeeds {
    points_led(@stalls, name) == points_led(old @stalls, name) and any before in old @stalls {
      before.name == request.stall
        and money_led(@stalls, name) == money_if_raised(old @stalls, name, before, request.price)
    }
  }

  // **Extension.** It's only taken while the auction is open, and leaves a whole quiet time. It
  // doesn't put off the end of the period.
  claim if succeeds {
    old @phase is :open(before)
      and @phase is :open(after)
      and after.closes_at == max(before.closes_at, now + @terms.quiet())
      and after.period_ends_at == before.period_ends_at
      and after.period == before.period
  }

  // **Fair hearing.** It's only refused for a reason that's true.
  claim if fails reason { (old self).bars_raise(reason, name, request) }

  // **Privacy.** The outcome follows from what's public and this bidder's own budget.
  claim if fails reason { (old self).refusal_to_raise(name, request) == reason }
  claim if succeeds { @has_taken_raise(old self, name, request, now) }

  clocks = @running_clocks()
  at = find_stall(@stalls, request.stall) else fail Refusal.unknown_stall(request.stall)
  if @stalls[at].public_refusal_to_raise(@terms.increment, name, request.price) is some(reason) {
    fail reason
  }

  number = @last_bid + 1
  stalls = stalls_after_raise(@stalls, at, request.price, number)
  if money_led(stalls, name) > @bidders[name].budget { fail Refusal.over_budget }

  @stalls = stalls
  @last_bid = number
  @phase = :open(clocks.extended(@terms, now))
  number
}

fn find_stall(stalls: Stalls, name: Name) -> Int? { stalls.find_where(stall => stall.name == name) }

// This and `stalls_after_raise` aren't given the bidders, so what they say can't depend on a
// budget.
fn Stall.public_refusal_to_raise(self, increment: Price, bidder: Name, price: Price) -> Refusal? {
  if @sale is not none { return :sold(@name) }
  if not @is_led_by(bidder) { return :not_leading(@name) }
  if price < @ask(increment) { :too_low(@name, @ask(increment)) } else { none }
}

// A group is held together by its number, so all of its stalls take the new one. The reserves stay,
// or a leader could raise a stall out of everyone's reach and leave it there when the group falls.
fn stalls_after_raise(stalls: Stalls, at: Int, price: Price, number: Int) -> Stalls {
  claim every name: Name { points_led(result, name) == points_led(stalls, name) }
  claim every name: Name {
    money_led(result, name) == money_if_raised(stalls, name, stalls[at], price)
  }

  raised = stalls[at].lead else panic("only a leader can raise")
  var after = stalls.map(stall => match stall.lead {
    some(lead) if lead.bid == raised.bid and lead.bidder == raised.bidder => Stall {
      ..stall,
      lead: Lead { ..lead, bid: number },
    }
    else => stall
  })

  after[at].lead = Lead { ..raised, price, bid: number }
  after
}

// ## Terms for the claims

spec fn are_grouped(first: Stall, second: Stall) -> Bool {
  first.lead is some(a) and second.lead is some(b) and a.bid == b.bid and a.bidder == b.bidder
}

spec fn money_if_raised(stalls: Stalls, name: Name, stall: Stall, price: Price) -> Int {
  extra = if stall.lead is some(lead) and lead.bidder == name { price - lead.price } else { 0 }
  money_led(stalls, name) + extra
}

spec fn Auction.bars_raise(self, reason: Refusal, name: Name, request: Raise) -> Bool {
  match reason {
    :not_open => @phase is :waiting
    :closed => @phase is :closed
    :unknown_stall(named) => named == request.stall
      and every stall in @stalls { stall.name != named }
    else => @phase is :open(_) and any stall in @stalls {
      stall.name == request.stall and match reason {
        :sold(named) => named == stall.name and stall.sale is not none
        :not_leading(named) =>
          named == stall.name and stall.sale is none and stall.lead?.bidder != name
        :too_low(named, ask) =>
          named == stall.name and ask == stall.least_offer(@terms.increment) and request.price < ask
        :over_budget => @bidders.get(name) is some(bidder)
          and money_if_raised(@stalls, name, stall, request.price) > bidder.budget
        else => false
      }
    }
  }
}

// These two say all that `raise` does, which privacy.stet needs in order to compare two runs.
pub spec fn Auction.refusal_to_raise(self, name: Name, request: Raise) -> Refusal? {
  if @phase is :waiting { return :not_open }
  if @phase is :closed { return :closed }
  at = find_stall(@stalls, request.stall) else return :unknown_stall(request.stall)
  stall = @stalls[at]
  if stall.public_refusal_to_raise(@terms.increment, name, request.price) is some(reason) {
    return reason
  }

  bidder = try @bidders.get(name)
  if money_if_raised(@stalls, name, stall, request.price) > bidder.budget { return :over_budget }
  none
}

pub spec fn Auction.has_taken_raise(
  self,
  before: Auction,
  name: Name,
  request: Raise,
  now: Moment,
) -> Bool {
  before.refusal_to_raise(name, request) is none
    and @terms == before.terms
    and @round == before.round
    and identical(@bidders, before.bidders)
    and @last_bid == before.last_bid + 1
    and find_stall(before.stalls, request.stall) is some(at)
    and @stalls == stalls_after_raise(before.stalls, at, request.price, @last_bid)
    and before.phase is :open(clocks)
    and @phase == :open(Clocks { ..clocks, closes_at: max(clocks.closes_at, now + @terms.quiet()) })
}
