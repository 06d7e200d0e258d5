// Proves that nothing a client is sent depends on anyone else's budget. Nothing calls this code.
//
// Each function does the same thing to two states that look alike to a viewer, which means that
// they differ only in other people's budgets. The viewer is sent the same in both, and the states
// still look alike afterward, so that goes on holding for a whole auction.
import ./auction { Auction, Offers, Raise, Reoffer }
import ./callers { Caller, Role }
import ./commands
import ./hall { Hall, Name }
import ./lines
import ./mirror { Mirror }
import ./state { State }

spec fn look_alike(a: State, b: State, viewer: Role) -> Bool {
  a.current is some(first)
    and b.current is some(second)
    and auctions_look_alike(first, second, viewer)
    and identical(a.feed, b.feed)
}

spec fn auctions_look_alike(a: Auction, b: Auction, viewer: Role) -> Bool {
  same_bidders = every name: Name {
    a.bidders.get(name)?.allowance == b.bidders.get(name)?.allowance
      and a.bidders.get(name)?.activity == b.bidders.get(name)?.activity
  }

  a.terms == b.terms
    and a.stalls == b.stalls
    and a.last_bid == b.last_bid
    and a.phase == b.phase
    and a.round == b.round
    and same_bidders
    and if viewer is :bidder(name) { a.bidders.get(name)?.budget == b.bidders.get(name)?.budget }
}

spec fn halls_look_alike(a: Hall, b: Hall, viewer: Role) -> Bool {
  same_bidders = a.bidders.size == b.bidders.size and every at, first in a.bidders {
    second = b.bidders[at]
    first.name == second.name
      and first.allowance == second.allowance
      and (first.budget == second.budget or viewer != :bidder(first.name))
  }

  a.terms == b.terms and a.stalls == b.stalls and same_bidders
}

// Two hall files that differ only in other people's budgets start out looking alike.
pub proof fn set_up_hides_budgets(
  a: Auction,
  b: Auction,
  hall_a: Hall,
  hall_b: Hall,
  viewer: Role,
) {
  require a.is_new_for(hall_a), b.is_new_for(hall_b)
  require halls_look_alike(hall_a, hall_b, viewer)
  claim auctions_look_alike(a, b, viewer)
}

// The board and all the news come from `catch_up`, at the times that `is_behind` picks.
pub fn news_hides_budgets(
  a: State,
  b: State,
  viewer: Caller,
  mirror: Mirror,
  now: Moment,
) -> ProofOnly<Bool> fails nothing {
  proved require look_alike(a, b, viewer.role)
  claim result

  var first = copy mirror, second = copy mirror
  same_time = first.is_behind(a) == second.is_behind(b)
  same_news = first.catch_up(a, viewer, now) == second.catch_up(b, viewer, now)
  proof_only(same_time and same_news and identical(first, second))
}

pub fn own_bid_hides_budgets(
  edit a: State,
  edit b: State,
  viewer: Name,
  offers: Offers,
  now: Moment,
) -> ProofOnly<Bool> fails nothing {
  proved require look_alike(a, b, :bidder(viewer))
  claim result

  // The reason for a refusal is the same in both, if there is one.
  prove a.auction().refusal_to_bid(viewer, offers) == b.auction().refusal_to_bid(viewer, offers)
  first = reply_to_bid(edit a, viewer, offers, now)
  second = reply_to_bid(edit b, viewer, offers, now)
  proof_only(first == second and look_alike(a, b, :bidder(viewer)))
}

// An accepted bid is public, and shows that its bidder could afford it. That's the only way in
// which a budget can show: the bid goes through in one state, and is over budget in the other.
pub fn any_bid_hides_budgets(
  edit a: State,
  edit b: State,
  viewer: Role,
  name: Name,
  offers: Offers,
  now: Moment,
) -> ProofOnly<Bool> fails nothing {
  proved require look_alike(a, b, viewer)
  claim result

  first = reply_to_bid(edit a, name, offers, now)
  second = reply_to_bid(edit b, name, offers, now)
  over_budget = lines.refusal(:over_budget)
  only_one_can_afford_it = (first == over_budget) != (second == over_budget)
  proof_only(only_one_can_afford_it or look_alike(a, b, viewer))
}

pub fn own_raise_hides_budgets(
  edit a: State,
  edit b: State,
  viewer: Name,
  request: Raise,
  now: Moment,
) -> ProofOnly<Bool> fails nothing {
  proved require look_alike(a, b, :bidder(viewer))
  claim result

  prove a.auction().refusal_to_raise(viewer, request)
    == b.auction().refusal_to_raise(viewer, request)
  first = reply_to_raise(edit a, viewer, request, now)
  second = reply_to_raise(edit b, viewer, request, now)
  proof_only(first == second and look_alike(a, b, :bidder(viewer)))
}

// Like a bid, an accepted raise shows that its bidder could afford it, and no more.
pub fn any_raise_hides_budgets(
  edit a: State,
  edit b: State,
  viewer: Role,
  name: Name,
  request: Raise,
  now: Moment,
) -> ProofOnly<Bool> fails nothing {
  proved require look_alike(a, b, viewer)
  claim result

  first = reply_to_raise(edit a, name, request, now)
  second = reply_to_raise(edit b, name, request, now)
  over_budget = lines.refusal(:over_budget)
  only_one_can_afford_it = (first == over_budget) != (second == over_budget)
  proof_only(only_one_can_afford_it or look_alike(a, b, viewer))
}

pub fn opening_hides_budgets(
  edit a: State,
  edit b: State,
  viewer: Role,
  now: Moment,
) -> ProofOnly<Bool> fails nothing {
  proved require look_alike(a, b, viewer)
  claim result

  first = reply_to_open(edit a, now)
  second = reply_to_open(edit b, now)
  proof_only(first == second and look_alike(a, b, viewer))
}

pub fn reoffer_hides_budgets(
  edit a: State,
  edit b: State,
  hall_a: Hall,
  hall_b: Hall,
  viewer: Role,
  request: Reoffer,
  now: Moment,
) -> ProofOnly<Bool> fails nothing {
  proved require look_alike(a, b, viewer), halls_look_alike(hall_a, hall_b, viewer)
  claim result

  prove a.auction().refusal_to_reoffer(request) == b.auction().refusal_to_reoffer(request)
  first = reply_to_reoffer(edit a, hall_a, request, now)
  second = reply_to_reoffer(edit b, hall_b, request, now)
  prove a.auction().stalls == b.auction().stalls
  prove auctions_look_alike(a.auction(), b.auction(), viewer)
  proof_only(first == second and look_alike(a, b, viewer))
}

pub fn tick_hides_budgets(
  edit a: State,
  edit b: State,
  viewer: Role,
  now: Moment,
) -> ProofOnly<Bool> fails nothing {
  proved require look_alike(a, b, viewer)
  claim result

  same_deadline = a.auction().next_deadline() == b.auction().next_deadline()
  a.tick(now)
  b.tick(now)
  prove a.auction().phase == b.auction().phase
  prove every name: Name {
    a.auction().bidders.get(name)?.activity == b.auction().bidders.get(name)?.activity
  }

  prove every name: Name {
    a.auction().bidders.get(name)?.allowance == b.auction().bidders.get(name)?.allowance
  }

  proof_only(same_deadline and look_alike(a, b, viewer))
}

pub fn outage_hides_budgets(
  edit a: State,
  edit b: State,
  viewer: Role,
  ended: Moment,
) -> ProofOnly<Bool> fails nothing {
  proved require look_alike(a, b, viewer)
  claim result

  same_restart_time = a.auction().clocks_set_at() == b.auction().clocks_set_at()
  a.allow_for_outage(ended)
  b.allow_for_outage(ended)
  proof_only(same_restart_time and look_alike(a, b, viewer))
}

// ## Replies
// Each is what a client is sent for that request, unless it can't be saved.

fn reply_to_open(edit state: State, now: Moment) -> Text {
  commands.apply_open(edit state, now) catch reason { lines.refusal(reason) }
}

fn reply_to_bid(edit state: State, name: Name, offers: Offers, now: Moment) -> Text {
  commands.apply_bid(edit state, name, offers, now) catch reason { lines.refusal(reason) }
}

fn reply_to_raise(edit state: State, name: Name, request: Raise, now: Moment) -> Text {
  commands.apply_raise(edit state, name, request, now) catch reason { lines.refusal(reason) }
}

fn reply_to_reoffer(edit state: State, hall: Hall, request: Reoffer, now: Moment) -> Text {
  commands.apply_reoffer(edit state, hall, request, now) catch reason { lines.refusal(reason) }
}
