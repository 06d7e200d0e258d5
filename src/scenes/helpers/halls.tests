// The halls that the scenes are played in, and the parts to make others from.
import /src/hall { BidderEntry, Budget, Hall, Name, Points, Seconds, StallEntry, Terms }

pub const a1 = StallEntry { name: "A1", points: 3, opening_price: 300 }
pub const a2 = StallEntry { name: "A2", points: 2, opening_price: 200 }
pub const a3 = StallEntry { name: "A3", points: 2, opening_price: 200 }
pub const b1 = StallEntry { name: "B1", points: 1, opening_price: 100 }

pub fn bidder(name: Name, allowance: Points, budget: Budget) -> BidderEntry {
  BidderEntry { name, allowance, budget }
}

pub fn terms(period: Seconds, quiet: Seconds) -> Terms {
  Terms { increment: 10, activity_percent: 75, period_seconds: period, quiet_seconds: quiet }
}

// A scene has this one unless it names another.
pub const small_hall = Hall {
  terms: terms(period: 60, quiet: 90),
  stalls: [a1, a2, b1],
  bidders: [bidder("ann", allowance: 5, budget: 900), bidder("bob", allowance: 4, budget: 700)],
}

pub fn small_hall_with_clocks(period: Seconds, quiet: Seconds) -> Hall {
  Hall { ..small_hall, terms: terms(period, quiet) }
}

// This is the project's hall.json, unless it's given other clocks.
pub fn sample_hall(period: Seconds = 120, quiet: Seconds = 180) -> Hall {
  Hall { ..small_hall, terms: terms(period, quiet), stalls: [a1, a2, a3, b1] }
}

pub fn two_stall_hall(period: Seconds, quiet: Seconds) -> Hall {
  Hall {
    terms: terms(period, quiet),
    stalls: [a1, b1],
    bidders: [
      bidder("ann", allowance: 5, budget: 2_000),
      bidder("bob", allowance: 3, budget: 1_100),
      bidder("cat", allowance: 1, budget: 1_100),
    ],
  }
}
