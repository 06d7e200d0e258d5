// The lines that describe the auction to a client. README.md explains them.
import ./auction { Auction, Refusal, Stall }
import ./hall { Price, Terms }

// Everything that's public.
pub fn board(auction: Auction) -> Text {
  var text = "BOARD stalls={auction.stalls.size} {terms(auction.terms)}\n"
  for each in auction.stalls { text.add(stall(each, auction.terms.increment)) }
  text
}

fn terms(terms: Terms) -> Text {
  "increment={terms.increment} activity_percent={terms.activity_percent} "
    + "period_seconds={terms.period_seconds} quiet_seconds={terms.quiet_seconds}"
}

fn stall(stall: Stall, increment: Price) -> Text {
  head = "STALL {stall.name} points={stall.points} ask={stall.ask(increment)}"
  lead = stall.lead else return "{head}\n"
  "{head} leader={lead.bidder} price={lead.price} bid={lead.bid}\n"
}

pub fn refusal(reason: Refusal) -> Text {
  words = match reason {
    :not_open => "not_open"
    :already_open => "already_open"
    :closed => "closed"
    :unknown_stall(name) => "unknown_stall {name}"
    :already_leading(name) => "already_leading {name}"
    :too_low(name, ask) => "too_low {name} ask={ask}"
    :over_allowance => "over_allowance"
    :over_budget => "over_budget"
  }

  "REFUSED {words}\n"
}
