// What the server saves, and the changes that can be made to it.
import server/saved_state
import server/store
import ./auction { Auction, Offers }
import ./feed { Feed }
import ./hall { Hall, Name }
import ./lines

pub type State {
  current: Auction? = none,  // This is none only until the first start has read the hall file.
  pub readonly feed: Feed = Feed(),
}

pub State is store.Tables

pub State is saved_state.Stored {
  // The rules are claims on Auction, so there's nothing to test here.
  fn rules(_before: State, _after: State, edit _tx: saved_state.Tx) {}
}

pub const database = saved_state.Database<State>.new()

pub fn State.new() -> State { State {} }

pub fn State.auction(self) -> read Auction {
  @current else panic("main sets up the auction before it listens")
}

pub fn State.set_up(edit self, hall: Hall) { @current = Auction(hall) }

pub fn State.open(edit self, now: Moment) { @auction_to_edit().open(now) }

// Takes a bid, and announces it along with each stall that it changed.
pub fn State.bid(edit self, name: Name, offers: Offers, now: Moment) -> Int {
  before = copy @auction().stalls
  number = @auction_to_edit().bid(name, offers, now)

  @feed.add(lines.shout(number, name, offers))
  for line in lines.changed_stalls(before, @auction()) { @feed.add(line) }
  number
}

fn State.auction_to_edit(edit self) -> edit Auction {
  edit auction = @current else panic("main sets up the auction before it listens")
  auction
}
