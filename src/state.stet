// What the server saves, and the changes that can be made to it.
part state_rules

import json
import sha256
import server/saved_state
import server/store
import ./auction { Auction, Offers }
import ./feed { Feed }
import ./hall { Hall, Name }
import ./lines

pub type State {
  current: Auction? = none,  // This is none only until the first start has read the hall file.
  hall_hash: List<u8> = [],
  pub readonly feed: Feed = Feed(),
}

pub State is store.Tables

pub const database = saved_state.Database<State>.new()

pub fn State.new() -> State { State {} }

pub fn State.auction(self) -> read Auction {
  @current else panic("main sets up the auction before it listens")
}

pub data OtherHall {}

// The hall can be replaced until the auction opens. From then on, it has to be the same one.
pub fn State.set_up(edit self, hall: Hall) fails OtherHall {
  spec has_opened = old @current is some(saved) and saved.phase is not :waiting
  claim if has_opened {
    identical(self, old self)
  } else {
    succeeds and @current is some(auction) and auction.is_new_for(hall)
  }

  hash = copy sha256.sha256(json.encode(hall))[..]
  if @current is some(saved) and saved.phase is not :waiting {
    if hash != @hall_hash { fail OtherHall {} }
    return
  }

  @current = Auction(hall)
  @hall_hash = hash
}

pub fn State.open(edit self, now: Moment) { @auction_to_edit().open(now) }

pub fn State.tick(edit self, now: Moment) { @auction_to_edit().tick(now) }

pub fn State.allow_for_outage(edit self, ended: Moment) {
  @auction_to_edit().allow_for_outage(ended)
}

// Takes a bid, and announces it along with each stall that it changed.
pub fn State.bid(edit self, name: Name, offers: Offers, now: Moment) -> Int {
  claim keeps_auction(old self, self)

  before = copy @auction().stalls
  number = @auction_to_edit().bid(name, offers, now)

  @feed.add(lines.shout(number, name, offers))
  for line in lines.changed_stalls(before, @auction()) { @feed.add(line) }
  number
}

fn State.auction_to_edit(edit self) -> edit Auction {
  edit auction = @current else panic("main sets up the auction before it listens")
  auction
}
