// The rules for every save. An Auction's own claims only cover its methods, so these cover what a
// change could do around them, such as putting another auction in its place.
part of state

pub State is saved_state.Stored {
  fn rules(before: State, after: State, edit tx: saved_state.Tx) {
    kept_auction =
      tx.keeps_rule("an opened auction is never replaced", keeps_auction(before, after))
    proved require kept_auction

    kept_result = tx.keeps_rule("only a new round follows a close", keeps_result(before, after))
    proved require kept_result

    announced = tx.keeps_rule("each accepted bid is announced once", announces_bids(before, after))
    proved require announced

    kept_sales = tx.keeps_rule("a sale is final", keeps_sales(before, after))
    proved require kept_sales

    announced_round = tx.keeps_rule("each round is announced once", announces_round(before, after))
    proved require announced_round
  }
}

fn keeps_auction(before: State, after: State) -> Bool {
  earlier = before.current else return true
  if earlier.phase is :waiting { return true }

  later = after.current else return false
  after.hall_hash == before.hall_hash
    and later.terms == earlier.terms
    and later.last_bid >= earlier.last_bid
    and keeps_stalls(earlier, later)
    and if begins_round(before, after) {
      is_next_round(earlier, later)
    } else {
      later.round == earlier.round
        and keeps_reserves(earlier, later)
        and keeps_bidders(earlier, later)
        and keeps_clocks(earlier, later)
    }
}

fn begins_round(before: State, after: State) -> Bool {
  before.current?.phase == :closed and after.current?.phase is some(:open(_))
}

// The state doesn't hold the hall file's allowances or prices, so `Auction.reoffer` claims those.
fn is_next_round(earlier: Auction, later: Auction) -> Bool {
  charges_buyers = later.bidders.size == earlier.bidders.size
    and every name, was in earlier.bidders {
      later.bidders.get(name) is some(bidder)
        and bidder.budget == was.budget - money_led(earlier.stalls, name)
    }

  later.round.number - 1 == earlier.round.number
    and later.last_bid == earlier.last_bid
    and later.stalls.all(stall => stall.lead is none)
    and charges_buyers
}

fn keeps_stalls(earlier: Auction, later: Auction) -> Bool {
  later.stalls.size == earlier.stalls.size and every at, was in earlier.stalls {
    stall = later.stalls[at]
    stall.name == was.name and stall.points == was.points
  }
}

fn keeps_reserves(earlier: Auction, later: Auction) -> Bool {
  every at, was in earlier.stalls {
    later.stalls.get(at) is some(stall) and stall.reserve >= was.reserve
  }
}

fn keeps_bidders(earlier: Auction, later: Auction) -> Bool {
  later.bidders.size == earlier.bidders.size and every name, was in earlier.bidders {
    later.bidders.get(name) is some(bidder)
      and bidder.budget == was.budget
      and bidder.allowance <= was.allowance
  }
}

fn keeps_clocks(earlier: Auction, later: Auction) -> Bool {
  match (earlier.phase, later.phase) {
    (:open(was), :open(clocks)) => clocks.period >= was.period
      and clocks.period_ends_at >= was.period_ends_at
      and clocks.closes_at >= was.closes_at
    (_, phase) => phase is :closed
  }
}

fn keeps_result(before: State, after: State) -> Bool {
  before.current?.phase != :closed or after.current == before.current or begins_round(before, after)
}

// A new round records the last one's winners as buyers. No other change makes or alters a sale.
fn keeps_sales(before: State, after: State) -> Bool {
  earlier = before.current else return true
  if earlier.phase is :waiting { return true }

  later = after.current else return false
  is_new_round = begins_round(before, after)
  every at, was in earlier.stalls {
    later.stalls.get(at) is some(stall)
      and stall.sale == if is_new_round { was.winner() } else { was.sale }
  }
}

fn announces_round(before: State, after: State) -> Bool {
  if not begins_round(before, after) { return true }

  news = round_news(after.auction())
  after.feed.latest() == before.feed.latest() + news.size
    and every at, line in news { after.feed.line(before.feed.latest() + 1 + at) == line }
}

// Within a round, a change takes one bid and shouts it once, or else it adds no line and moves no
// lead or price.
fn announces_bids(before: State, after: State) -> Bool {
  if begins_round(before, after) { return true }

  number = after.current?.last_bid else 0
  if number == (before.current?.last_bid else 0) {
    return after.feed.latest() == before.feed.latest()
      and (number == 0 or after.current?.stalls == before.current?.stalls)
  }

  first = before.feed.latest() + 1
  number - 1 == (before.current?.last_bid else 0)
    and after.current is some(auction)
    and after.feed.line(first) is some(shout)
    and names_its_bidder(shout, auction)
    and only_stalls_follow(after.feed, first)
}

fn names_its_bidder(shout: Str, auction: Auction) -> Bool {
  auction.stalls.all(stall => match stall.lead {
    some(lead) if lead.bid == auction.last_bid =>
      shout.starts_with("SHOUT {lead.bid} {lead.bidder} ")
    else => true
  })
}

fn only_stalls_follow(feed: Feed, shout: Int) -> Bool {
  every later in shout + 1..=feed.latest() {
    feed.line(later) is some(line) and line.starts_with("STALL ")
  }
}
