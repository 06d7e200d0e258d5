// Carries out requests. The store puts those that change the auction in one order, and each gets
// its reply once it's on disk.
import error
import ./auction { Offers, Raise, Refusal, Reoffer }
import ./callers { Caller }
import ./changes
import ./hall { Hall, Name }
import ./lines
import ./replies { Reply }
import ./requests
import ./state { State }

pub fn carry_out(line: [u8], hall: Hall, caller: Caller) -> Reply {
  match requests.parse_request(line) {
    some(:board) => :board
    some(:open) => :line(open(caller))
    some(:bid(offers)) => :line(bid(caller, offers))
    some(:raise(request)) => :line(raise(caller, request))
    some(:reoffer(request)) => :line(reoffer(caller, hall, request))
    none => :line("REFUSED syntax\n")
  }
}

pub fn open(caller: Caller) -> Text {
  claim before State.open(_, _) { caller.role is :auctioneer }

  if caller.role is not :auctioneer { return "REFUSED not_auctioneer\n" }
  reply_to_change((state, now) => apply_open(edit state, now))
}

pub fn bid(caller: Caller, offers: Offers) -> Text {
  // A bid is only ever made in the caller's own name, at the prices that they sent.
  claim before State.bid(_, bidder, prices, _) {
    caller.role == :bidder(bidder) and identical(prices, offers)
  }

  :bidder(name) = caller.role else return "REFUSED not_bidder\n"
  reply_to_change((state, now) => apply_bid(edit state, name, offers, now))
}

pub fn raise(caller: Caller, request: Raise) -> Text {
  claim before State.raise(_, bidder, asked, _) {
    caller.role == :bidder(bidder) and asked == request
  }

  :bidder(name) = caller.role else return "REFUSED not_bidder\n"
  reply_to_change((state, now) => apply_raise(edit state, name, request, now))
}

pub fn reoffer(caller: Caller, hall: Hall, request: Reoffer) -> Text {
  claim before State.reoffer(_, _, asked, _) {
    caller.role is :auctioneer and identical(asked, request)
  }

  if caller.role is not :auctioneer { return "REFUSED not_auctioneer\n" }
  reply_to_change((state, now) => apply_reoffer(edit state, hall, request, now))
}

// privacy.stet proves that these give no budget away, so put all that reads the state in them.
pub fn apply_open(edit state: State, now: Moment) -> Text fails Refusal {
  state.open(now)
  "OK\n"
}

pub fn apply_bid(edit state: State, name: Name, offers: Offers, now: Moment) -> Text fails Refusal {
  "OK bid={state.bid(name, offers, now)}\n"
}

pub fn apply_raise(edit state: State, name: Name, request: Raise, now: Moment) -> Text
    fails Refusal {
  "OK bid={state.raise(name, request, now)}\n"
}

pub fn apply_reoffer(edit state: State, hall: Hall, request: Reoffer, now: Moment) -> Text
    fails Refusal {
  state.reoffer(hall, request, now)
  "OK\n"
}

fn reply_to_change(apply: pure fn(edit State, Moment) -> Text fails Refusal uses nothing) -> Text {
  changes.save(apply) catch e {
    match e {
      Refusal(reason) => lines.refusal(reason)
      error.Error(failure) => if failure.had_no_effect() {
        "REFUSED unavailable\n"
      } else {
        "UNSURE\n"
      }
    }
  }
}
