// The lines that describe the auction to a client. README.md explains them.
// Only `standing` is given the bidders, so no other line can hold a budget.
import ./auction { Auction, Offers, Phase, Refusal, Round, Stall, money_led, points_led }
import ./hall { Name, Price, Terms }

// The terms and all the stalls.
pub fn board(stalls: [Stall], terms: Terms, round: Round) -> List<Text> {
  heading = "BOARD stalls={stalls.size} {term_words(terms)}{round_words(round)}\n"
  [heading] + stalls.map(each => stall(each, terms.increment))
}

fn round_words(round: Round) -> Text {
  if round.number == 1 { return "" }
  " round={round.number} groups={if round.allows_groups { "yes" } else { "no" }}"
}

fn term_words(terms: Terms) -> Text {
  "increment={terms.increment} activity_percent={terms.activity_percent} "
    + "period_seconds={terms.period_seconds} quiet_seconds={terms.quiet_seconds}"
}

fn stall(stall: Stall, increment: Price) -> Text {
  claim result.starts_with("STALL ")

  if stall.sale is some(sale) {
    return "STALL {stall.name} points={stall.points} sold_to={sale.bidder} price={sale.price}\n"
  }

  head = "STALL {stall.name} points={stall.points} ask={stall.ask(increment)}"
  lead = stall.lead else return "{head}\n"
  "{head} leader={lead.bidder} price={lead.price} bid={lead.bid}\n"
}

pub fn changed_stalls(before: [Stall], after: [Stall], increment: Price) -> List<Text> {
  claim result.size <= after.size
  claim every at, each in after { each == before[at] or result.has(stall(each, increment)) }

  claim every line in result {
    line.starts_with("STALL ") and any each in after { line == stall(each, increment) }
  }

  var changed = List<Text>()
  for at, each in after {
    if each != before[at] { changed.push(stall(each, increment)) }
  }

  changed
}

pub fn shout(number: Int, bidder: Name, offers: Offers) -> Text {
  claim result
    == "SHOUT {number} {bidder} "
      + offers.entry_list().map(offer => "{offer.key}={offer.value}").join(" ")
      + "\n"

  prices = offers.map((name, price) => "{name}={price}").join(" ")
  "SHOUT {number} {bidder} {prices}\n"
}

// What ends each batch of news: the clock, or the close if there's been one.
pub fn ending(stalls: [Stall], phase: Phase, now: Moment) -> Text {
  match phase {
    :waiting => "CLOCK waiting\n"
    :open(clocks) => {
      "CLOCK open period={clocks.period} period_ms={ms_until(clocks.period_ends_at, now)} "
        + "close_ms={ms_until(clocks.closes_at, now)}\n"
    }
    :closed => close(stalls).join("")
  }
}

// A deadline may have just passed, with the change that follows it still to be saved.
fn ms_until(deadline: Moment, now: Moment) -> Int { max((deadline - now).ms(), 0) }

// Each stall's result, and then the clock.
pub fn close(stalls: [Stall]) -> List<Text> {
  results = stalls.map(each => match each.winner() {
    some(lead) => "SOLD {each.name} to={lead.bidder} price={lead.price}\n"
    none => "UNSOLD {each.name}\n"
  })

  results + ["CLOCK closed\n"]
}

// This is private to the bidder.
pub fn standing(auction: Auction, name: Name) -> Text {
  bidder = auction.bidders[name]
  "YOU {name} points={points_led(auction.stalls, name)} allowance={bidder.allowance} "
    + "money={money_led(auction.stalls, name)} budget={bidder.budget} "
    + "activity={bidder.activity} needed={bidder.activity_needed(auction.terms)}\n"
}

pub fn refusal(reason: Refusal) -> Text {
  words = match reason {
    :not_open => "not_open"
    :already_open => "already_open"
    :closed => "closed"
    :unknown_stall(name) => "unknown_stall {name}"
    :already_leading(name) => "already_leading {name}"
    :too_low(name, ask) => "too_low {name} ask={ask}"
    :over_allowance => "over_allowance"
    :over_budget => "over_budget"
    :sold(name) => "sold {name}"
    :all_sold => "all_sold"
    :no_groups => "no_groups"
    :not_leading(name) => "not_leading {name}"
  }

  "REFUSED {words}\n"
}
