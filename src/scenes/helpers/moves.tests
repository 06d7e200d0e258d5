// What a generated test makes its bids and raises from.

// These are the small hall's stalls, and one that it doesn't have.
pub type Spot = a1 | a2 | b1 | z9

// Any two of these fit a budget of 700, and nobody has the points for all three stalls.
pub type ModestPrice = Int where 90 <= it <= 350

pub fn bid_line(spot: Spot, price: Int, second: Spot?) -> Text {
  line = "BID {spot.name.upper_ascii()}={price}"
  if second is some(other) { "{line} {other.name.upper_ascii()}={price}" } else { line }
}

pub fn raise_line(spot: Spot, price: Int) -> Text { "RAISE {spot.name.upper_ascii()}={price}" }
