// Parses the lines that clients send.
import ./auction { Offers }
import ./hall { Name, Price }

// A connection's first line.
pub type Greeting = watch | login(token: Text)

pub type Request = board | open | bid(Offers)

pub fn parse_greeting(line: [u8]) -> Greeting? {
  claim never panics

  text = (try line.utf8()).trim()
  match text.words().list() {
    ["WATCH"] => :watch
    ["LOGIN", _, ..] => :login(text.trim_prefix("LOGIN").trim())  // A token may hold spaces.
    else => none
  }
}

pub fn parse_request(line: [u8]) -> Request? {
  claim never panics

  words = (try line.utf8()).words().list()
  match words {
    ["BOARD"] => :board
    ["OPEN"] => :open
    ["BID", ..] => :bid(try parse_offers(words[1..]))
    else => none
  }
}

// Each word is like A1=300. A stall can't be named twice, since either price might be the one
// meant.
fn parse_offers(words: [Str]) -> Offers? {
  var offers = Map<Name, Price>()
  for word in words {
    (before, after) = word.cut('=')
    stall = try Name.of(before)
    if offers.has(stall) { return none }
    offers[stall] = try Price.of(try (try after).parse_digits(10))
  }

  Offers.of(offers)
}
