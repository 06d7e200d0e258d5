// Carries out the requests that change the auction. The store puts them in one order, and each gets
// its reply once it's on disk.
import error
import ./auction { Offers, Refusal }
import ./callers { Caller }
import ./changes
import ./lines
import ./state { State }

pub fn open(caller: Caller) -> Text {
  if caller.role is not :auctioneer { return "REFUSED not_auctioneer\n" }
  reply_to_change((state, now) => {
    state.open(now)
    "OK\n"
  })
}

pub fn bid(caller: Caller, offers: Offers) -> Text {
  :bidder(name) = caller.role else return "REFUSED not_bidder\n"
  reply_to_change((state, now) => "OK bid={state.bid(name, offers, now)}\n")
}

fn reply_to_change(apply: pure fn(edit State, Moment) -> Text fails Refusal uses nothing) -> Text {
  changes.save(apply) catch e {
    match e {
      Refusal(reason) => lines.refusal(reason)
      error.Error(failure) => if failure.had_no_effect() {
        "REFUSED unavailable\n"
      } else {
        "UNSURE\n"
      }
    }
  }
}
