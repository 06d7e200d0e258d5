// An open auction in which Cat leads on a large group, G0 and so on, beside the small hall's
// stalls.
import /src/hall { Hall, Seconds, StallEntry }
import ./clients { ask, log_in }
import ./halls { bidder, small_hall, terms }
import ./machine { with_server }

const group_size = 300

// Cat's group is so large that a few raises of it are more news than a connection can hold.
pub fn with_cats_group(
  period: Seconds = 60,
  quiet: Seconds = 90,
  has_faulty_disk: Bool = false,
  scenario: fn(),
) {
  group =
    List.filled_by(group_size, at => StallEntry { name: "G{at}", points: 1, opening_price: 1 })
  market = Hall {
    terms: terms(period, quiet),
    stalls: group + small_hall.stalls,
    bidders: [bidder("cat", allowance: group_size, budget: 1_000_000)] + small_hall.bidders,
  }

  with_server(market, has_faulty_disk, () => {
    log_in(["cat", "auctioneer"])
    expect ask("watcher", "WATCH") == "OK"
    expect ask("auctioneer", "OPEN") == "OK"
    prices = List.filled_by(group_size, at => "G{at}=1")
    expect ask("cat", "BID {prices.join(" ")}") == "OK bid=1"
    scenario()
  })
}

// Whoever doesn't read this is left with the server unable to send them any more.
pub fn make_news() {
  raises = List.filled_by(5, at => "RAISE G0={11 + 10 * at}")
  expect ask("cat", raises.join("\n")) == "OK bid=6"
}
