// What the server saves, and the changes that can be made to it.
part state_rules

import json
import sha256
import server/saved_state
import server/store
import ./auction { Auction, Lead, Offers, Raise, Reoffer, Stall, money_led }
import ./feed { Feed }
import ./hall { Hall, Name }
import ./lines

pub type State {
  // This is none only until the first start has read the hall file.
  pub readonly current: Auction? = none,
  hall_hash: List<u8> = [],
  pub readonly feed: Feed = Feed(),
}

pub State is store.Tables

pub const database = saved_state.Database<State>.new()

pub fn State.new() -> State { State {} }

pub fn State.auction(self) -> read Auction {
  @current else panic("main sets up the auction before it listens")
}

pub data OtherHall {}

// The hall can be replaced until the auction opens. From then on, it has to be the same one.
pub fn State.set_up(edit self, hall: Hall) fails OtherHall {
  spec has_opened = old @current is some(saved) and saved.phase is not :waiting
  claim if has_opened {
    identical(self, old self)
  } else {
    succeeds and @current is some(auction) and auction.is_new_for(hall)
  }

  hash = hash_of(hall)
  if @current is some(saved) and saved.phase is not :waiting {
    if hash != @hall_hash { fail OtherHall {} }
    return
  }

  @current = Auction(hall)
  @hall_hash = hash
}

fn hash_of(hall: Hall) -> List<u8> { copy sha256.sha256(json.encode(hall))[..] }

pub fn State.open(edit self, now: Moment) { @auction_to_edit().open(now) }

pub fn State.tick(edit self, now: Moment) { @auction_to_edit().tick(now) }

pub fn State.allow_for_outage(edit self, ended: Moment) {
  @auction_to_edit().allow_for_outage(ended)
}

// Takes a bid, and announces it along with each stall that it changed.
pub fn State.bid(edit self, name: Name, offers: Offers, now: Moment) -> Int {
  // It keeps the rules for a save.
  claim if succeeds { not begins_round(old self, self) }
  claim if succeeds { keeps_auction(old self, self) }
  claim if succeeds { announces_bids(old self, self) }
  claim if succeeds { keeps_sales(old self, self) }

  // The auction is given just this bid, and its verdict is passed on.
  claim if fails reason {
    identical(self, old self) and (old self).auction().refusal_to_bid(name, offers) == reason
  }

  claim if succeeds {
    @auction().has_taken_bid((old self).auction(), name, offers, now)
  }

  // The feed gets one SHOUT, with this bidder and these prices, and then the stalls that changed.
  claim if succeeds {
    later = @auction()
    added = [lines.shout(result, name, offers)]
      + lines.changed_stalls((old self).auction().stalls, later.stalls, later.terms.increment)
    @feed.follows(old @feed, added) and identical(@feed, (old @feed).plus(added))
  }

  // Those are the very bidder and prices that now lead under that number.
  claim if succeeds {
    @current is some(later) and later.last_bid == result and every stall in later.stalls {
      match offers.get(stall.name) {
        some(price) => stall.lead == Lead { bidder: name, price, bid: result }
        none => stall.lead?.bid != result
      }
    }
  }

  before = copy @auction().stalls
  number = @auction_to_edit().bid(name, offers, now)
  @announce(before, name, offers)
  number
}

// Takes a raise, and announces it as a bid on its one stall.
pub fn State.raise(edit self, name: Name, request: Raise, now: Moment) -> Int {
  // It keeps the rules for a save.
  claim if succeeds { not begins_round(old self, self) }
  claim if succeeds { keeps_auction(old self, self) }
  claim if succeeds { announces_bids(old self, self) }
  claim if succeeds { keeps_sales(old self, self) }

  // The auction is given just this raise, and its verdict is passed on.
  claim if fails reason {
    identical(self, old self) and (old self).auction().refusal_to_raise(name, request) == reason
  }

  claim if succeeds {
    @auction().has_taken_raise((old self).auction(), name, request, now)
      and result == @auction().last_bid
  }

  // The feed gets one SHOUT, with this bidder and this price, and then the stalls that changed.
  claim if succeeds {
    later = @auction()
    added = [lines.shout(result, name, request.offers())]
      + lines.changed_stalls((old self).auction().stalls, later.stalls, later.terms.increment)
    @feed.follows(old @feed, added) and identical(@feed, (old @feed).plus(added))
  }

  before = copy @auction().stalls
  number = @auction_to_edit().raise(name, request, now)
  @announce(before, name, request.offers())
  number
}

// Shouts the latest bid, and shows each stall that differs from what it was before.
fn State.announce(edit self, before: [Stall], name: Name, offers: Offers) {
  proved require @current is some(auction) and every stall in auction.stalls {
    stall.lead?.bid != auction.last_bid or stall.lead?.bidder == name
  }

  proved require @current is some(auction)
    and any at, stall in auction.stalls { before.get(at) is some(was) and stall != was }
  claim identical(self, State { ..old self, feed: @feed })
  claim @feed.line((old @feed).latest() + 1) is some(shout)
    and names_its_bidder(shout, @auction())
    and only_stalls_follow(@feed, (old @feed).latest() + 1)

  number = @auction().last_bid
  changed = lines.changed_stalls(before, @auction().stalls, @auction().terms.increment)
  news = [lines.shout(number, name, offers)] + changed
  @feed.add(news)
}

// Opens the next round, and puts its board in the feed, between the earlier bids and its own.
pub fn State.reoffer(edit self, hall: Hall, request: Reoffer, now: Moment) {
  // It keeps the rules for a save.
  claim if succeeds {
    begins_round(old self, self) and keeps_auction(old self, self)
  }

  claim if succeeds {
    keeps_sales(old self, self) and announces_round(old self, self)
  }

  // The auction is given just this request, and its verdict is passed on.
  claim if fails reason {
    identical(self, old self) and (old self).auction().refusal_to_reoffer(request) == reason
  }

  claim if succeeds {
    @auction().has_taken_reoffer((old self).auction(), hall, request, now)
      and identical(@feed, (old @feed).plus(round_news(@auction())))
  }

  if hash_of(hall) != @hall_hash { panic("main only starts with the auction's own hall") }

  spec earlier_auction = @auction()
  @auction_to_edit().reoffer(hall, request, now)
  prove is_next_round(earlier_auction, @auction())
  @feed.add(round_news(@auction()))
}

// A close adds nothing to the feed, since a client is sent it straight from the closed auction. One
// that's behind may never see the auction closed, so the next round's news repeats that close.
fn round_news(auction: Auction) -> List<Text> {
  claim result[..close_size(auction)] == lines.close(auction.stalls)

  lines.close(auction.stalls) + lines.board(auction.stalls, auction.terms, auction.round)
}

// This is asked for every client, so it counts the lines without writing them out.
fn close_size(auction: Auction) -> Int { auction.stalls.size + 1 }

// Returns the news after that line of the feed, or none if some of it has been dropped.
pub fn State.news_since(self, number: Int, has_heard_close: Bool) -> Text? {
  // Only a new round can follow a close, and this client mustn't be sent that close again.
  repeated = if has_heard_close { close_size(@auction()) } else { 0 }
  @feed.since(number + repeated)
}

fn State.auction_to_edit(edit self) -> edit Auction {
  edit auction = @current else panic("main sets up the auction before it listens")
  auction
}
