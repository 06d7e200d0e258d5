// The auction and its rules. Nothing here waits, and other modules can't write an Auction's fields.
import server/store
import ./hall { Budget, Hall, Name, Points, Price, StallPoints, Terms }

pub data Stall {
  name: Name,
  points: StallPoints,
  reserve: Price,  // What it asks while it has no leader.
}

pub data Bidder { budget: Budget, allowance: Points }

pub type Auction {
  pub readonly terms: Terms,
  pub readonly stalls: List<Stall>,
  pub readonly bidders: Map<Name, Bidder>,
}

pub Auction is store.Row

pub fn Auction.new(hall: Hall) -> Auction {
  stalls = hall.stalls.map(entry => {
    Stall { name: entry.name, points: entry.points, reserve: entry.opening_price }
  })

  var bidders = Map<Name, Bidder>()
  for entry in hall.bidders {
    bidders[entry.name] = Bidder { budget: entry.budget, allowance: entry.allowance }
  }

  Auction { terms: hall.terms, stalls, bidders }
}
