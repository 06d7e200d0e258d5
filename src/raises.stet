// Raises, by which a leader puts their own price up.
part of auction

// The price is the whole new price.
pub data Raise { stall: Name, price: Price }

pub fn Raise.offers(self) -> Offers { Map.of_pairs([(@stall, @price)]) }

// Takes a raise as the next bid, and returns its number.
pub fn Auction.raise(edit self, name: Name, request: Raise, now: Moment) -> Int fails Refusal {
  require @bidders.has(name)

  var clocks = @running_clocks()
  at = find_stall(@stalls, request.stall) else fail Refusal.unknown_stall(request.stall)
  if @stalls[at].raise_refusal(@terms.increment, name, request.price) is some(reason) {
    fail reason
  }

  number = @last_bid + 1
  stalls = stalls_raised(@stalls, at, request.price, number)
  if money_led(stalls, name) > @bidders[name].budget { fail Refusal.over_budget }

  @stalls = stalls
  @last_bid = number
  clocks.closes_at = max(clocks.closes_at, now + @terms.quiet())
  @phase = :open(clocks)
  number
}

fn find_stall(stalls: Stalls, name: Name) -> Int? { stalls.find_where(stall => stall.name == name) }

// This and `stalls_raised` aren't given the bidders, so what they say can't depend on a budget.
fn Stall.raise_refusal(self, increment: Price, bidder: Name, price: Price) -> Refusal? {
  if @sale is not none { return :sold(@name) }
  if not @is_led_by(bidder) { return :not_leading(@name) }
  if price < @ask(increment) { :too_low(@name, @ask(increment)) } else { none }
}

// A group is held together by its number, so all of its stalls take the new one. The reserves stay,
// or a leader could raise a stall out of everyone's reach and leave it there when the group falls.
fn stalls_raised(stalls: Stalls, at: Int, price: Price, number: Int) -> Stalls {
  raised = stalls[at].lead else panic("only a leader can raise")
  var after = stalls.map(stall => match stall.lead {
    some(lead) if lead.bid == raised.bid and lead.bidder == raised.bidder => Stall {
      ..stall,
      lead: Lead { ..lead, bid: number },
    }
    else => stall
  })

  after[at].lead = Lead { ..raised, price, bid: number }
  after
}
