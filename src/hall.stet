// The hall file, which says what's for sale, who may bid, and on what terms. Each number's range is
// part of its type, so it's checked where it's read.
import json { Json }

pub const max_stalls = 1_000
pub const max_bidders = 1_000
pub const max_name_size = 32
pub const max_money = 1_000_000_000_000

pub type Name = Text where is_name(it), "must be 1 to 32 letters, digits, dashes or underscores"
pub type Price = Int where 1 <= it <= max_money
pub type Budget = Int where 0 <= it <= max_money
pub type StallPoints = Int where 1 <= it <= 1_000_000
pub type Points = Int where 0 <= it <= 1_000_000_000
pub type Percent = Int where 1 <= it <= 100
pub type Seconds = Int where 1 <= it <= 7 * 24 * 60 * 60

pub data Terms is Json {
  increment: Price,           // The least by which a bid has to beat the leader.
  activity_percent: Percent,  // How much of an allowance has to be used in each period to keep it.
  period_seconds: Seconds,
  quiet_seconds: Seconds,  // How long without a bid it takes to close the auction.
}

pub data StallEntry is Json { name: Name, points: StallPoints, opening_price: Price }
pub data BidderEntry is Json { name: Name, allowance: Points, budget: Budget }

pub data Hall is Json { terms: Terms, stalls: List<StallEntry>, bidders: List<BidderEntry> }
  where 1 <= stalls.size <= max_stalls, "must have 1 to 1000 stalls",
    1 <= bidders.size <= max_bidders, "must have 1 to 1000 bidders",
    are_distinct(stalls.map(stall => stall.name)), "has two stalls with the same name",
    are_distinct(bidders.map(bidder => bidder.name)), "has two bidders with the same name"

pub fn Hall.opening_price(self, name: Name) -> Price {
  claim @opens_at(name, result)

  entry = @stalls.first_where(stall => stall.name == name) else panic("it's one of this hall's")
  entry.opening_price
}

pub fn Hall.allowance(self, name: Name) -> Points {
  claim @allows(name, result)

  entry = @bidders.first_where(bidder => bidder.name == name) else panic("it's one of this hall's")
  entry.allowance
}

pub spec fn Hall.opens_at(self, name: Name, price: Int) -> Bool {
  is_listed = any entry in @stalls { entry.name == name }
  is_listed and every entry in @stalls { entry.name != name or entry.opening_price == price }
}

pub spec fn Hall.allows(self, name: Name, points: Int) -> Bool {
  is_listed = any entry in @bidders { entry.name == name }
  is_listed and every entry in @bidders { entry.name != name or entry.allowance == points }
}

pub fn Terms.period(self) -> Duration {
  claim result == 1s * @period_seconds

  Duration.from_seconds(@period_seconds)
}

pub fn Terms.quiet(self) -> Duration {
  claim result == 1s * @quiet_seconds

  Duration.from_seconds(@quiet_seconds)
}

// Names are sent as words of the protocol, so they can't hold its separators.
fn is_name(text: Str) -> Bool {
  1 <= text.size <= max_name_size
    and text.bytes.all(c => c is 'a'..='z' | 'A'..='Z' | '0'..='9' | '-' | '_')
}

fn are_distinct(names: [Name]) -> Bool { Set.of(names).size == names.size }
