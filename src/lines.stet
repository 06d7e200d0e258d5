// The lines that describe the auction to a client. README.md explains them.
import ./auction { Auction, Stall }
import ./hall { Terms }

// Everything that's public.
pub fn board(auction: Auction) -> Text {
  var text = "BOARD stalls={auction.stalls.size} {terms(auction.terms)}\n"
  for each in auction.stalls { text.add(stall(each)) }
  text
}

fn terms(terms: Terms) -> Text {
  "increment={terms.increment} activity_percent={terms.activity_percent} "
    + "period_seconds={terms.period_seconds} quiet_seconds={terms.quiet_seconds}"
}

fn stall(stall: Stall) -> Text {
  "STALL {stall.name} points={stall.points} ask={stall.reserve}\n"
}
