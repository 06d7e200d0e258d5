expect parse_greeting("WATCH") == Greeting.watch
expect parse_greeting("LOGIN s3cret") == Greeting.login("s3cret")
expect parse_greeting(each("", "LOGIN", "WATCH ann", "BID A1=300")) is none

test "a token is read exactly as it was written" (text: Text) {
  token = "<{text}>"  // TOKENS can't hold one with spaces around it.
  expect parse_greeting("LOGIN {token}") == Greeting.login(token)
}

test "a bid's prices are read exactly as they were written" (prices: List<Price>, first: Price) {
  var line = "BID first={first}", offers = Map<Name, Price>()
  offers["first"] = first
  for at, price in prices {
    line.add("  S{at}={price}")
    offers["S{at}"] = price
  }

  expect parse_request(line) is some(:bid(parsed)) and parsed == offers
}

test "a malformed bid or raise isn't guessed at" {
  offers = each(
    "",
    "A1",
    "A1=",
    "=5",
    "A1 5",
    "A1=0",
    "A1=-5",
    "A1=+5",
    "A1=1.5",
    "A1=1,000",
    "A1=5=6",
    "A1=5 A1=6",
    "A1=5 A2",
    "A1=1000000000001",
    "A1=99999999999999999999",
    "A/1=5",
  )
  expect parse_request("BID {offers}") is none
  expect parse_request("RAISE {offers}") is none
}

test "a raise has just one price, which is read exactly as it was written" (price: Price) {
  expect parse_request("RAISE A1={price}") == Request.raise(Raise { stall: "A1", price })
  expect parse_request("RAISE A1={price} A2={price}") is none
}

expect parse_request([0xff]) is none

test "a reoffer has SINGLES first or not at all, and then any number of prices" {
  (line, allows_groups, prices) = each<(Str, Bool, List<(Name, Price)>)>(
    ("REOFFER", true, []),
    ("REOFFER SINGLES", false, []),
    ("REOFFER A1=5 A2=6", true, [("A1", 5), ("A2", 6)]),
    ("REOFFER SINGLES A1=5", false, [("A1", 5)]),
    ("REOFFER SINGLES=5", true, [("SINGLES", 5)]),
  )
  expect parse_request(line)
    == Request.reoffer(Reoffer { allows_groups, prices: Map.of_pairs(prices) })
}

test "a malformed reoffer isn't guessed at" {
  words = each("singles", "SINGLES SINGLES", "A1", "A1=0", "A1=1000000000001", "SINGLES A1=5 A1=5")
  expect parse_request("REOFFER {words}") is none
}
