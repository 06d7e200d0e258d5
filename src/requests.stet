// Parses the lines that clients send.
import ./auction { Offers, Raise, Reoffer }
import ./hall { Name, Price }

pub const max_greeting_size = 17 << 10  // TOKENS can hold a token of 16 KB.
pub const max_request_size = 64 << 10   // A bid on every stall of the largest hall fits in this.

// A connection's first line.
pub type Greeting = watch | login(token: Text)

pub type Request = board | open | bid(Offers) | raise(Raise) | reoffer(Reoffer)

pub fn parse_greeting(line: [u8]) -> Greeting? {
  claim never panics

  text = (try line.utf8()).trim()
  match text.words().list() {
    ["WATCH"] => :watch
    ["LOGIN", _, ..] => :login(text.trim_prefix("LOGIN").trim())  // A token may hold spaces.
    else => none
  }
}

pub fn parse_request(line: [u8]) -> Request? {
  claim never panics

  words = (try line.utf8()).words().list()
  match words {
    ["BOARD"] => :board
    ["OPEN"] => :open
    ["BID", ..] => :bid(try Offers.of(try parse_prices(words[1..])))
    ["RAISE", word] => {
      (stall, price) = try parse_price(word)
      :raise(Raise { stall, price })
    }
    ["REOFFER", "SINGLES", ..] =>
      :reoffer(Reoffer { allows_groups: false, prices: try parse_prices(words[2..]) })
    ["REOFFER", ..] =>
      :reoffer(Reoffer { allows_groups: true, prices: try parse_prices(words[1..]) })
    else => none
  }
}

// A stall can't be named twice, since either price might be the one meant.
fn parse_prices(words: [Str]) -> Map<Name, Price>? {
  var prices = Map<Name, Price>()
  for word in words {
    (stall, price) = try parse_price(word)
    if prices.has(stall) { return none }
    prices[stall] = price
  }

  prices
}

// The word is like A1=300.
fn parse_price(word: Str) -> (Name, Price)? {
  (before, after) = word.cut('=')
  (try Name.of(before), try Price.of(try (try after).parse_digits(10)))
}
