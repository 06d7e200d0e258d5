// Keeps one client's picture of the auction up to date.
import ./auction { Auction, Phase }
import ./callers { Caller }
import ./hall { Name }
import ./lines
import ./state { State }

// What the client has been sent so far. A new one has been sent nothing, so it starts with the
// board.
pub type Mirror {
  last_line: Int? = none,
  phase: Phase? = none,
  round: Int? = none,
  last_standing: Text = "",
  wants_board: Bool = false,
}
  claim every method except [catch_up] { @last_line == old @last_line and @phase == old @phase }

pub fn Mirror.new() -> Mirror { Mirror {} }

pub fn Mirror.ask_for_board(edit self) { @wants_board = true }

// A bidder's standing only changes along with one of these.
pub fn Mirror.is_behind(self, state: State) -> Bool {
  @wants_board or @last_line != state.feed.latest() or @phase != state.auction().phase
}

// Returns the lines that bring the client up to date.
pub fn Mirror.catch_up(edit self, state: State, caller: Caller, now: Moment) -> Text {
  // The client is sent every line since the last one that it got, if the feed still has them. One
  // that has been sent a close has got the lines that repeat it.
  claim @last_line == state.feed.latest() and @phase == state.auction().phase
  claim if old @last_line is some(number) and number != state.feed.latest() {
    repeats = if old @phase == :closed { state.auction().stalls.size + 1 } else { 0 }
    if state.feed.since(number + repeats) is some(news) { result.starts_with(news) }
  }

  if not @is_behind(state) { return "" }

  auction = state.auction()
  var text = @read_feed(state)
  if @wants_board {
    text.add(lines.board(auction.stalls, auction.terms, auction.round).join(""))
  }

  if caller.role is :bidder(name) { text.add(@update_standing(auction, name)) }
  text.add(lines.ending(auction.stalls, auction.phase, now))

  @last_line = state.feed.latest()
  @phase = auction.phase
  @round = auction.round.number
  @wants_board = false
  text
}

// Returns the lines that the client has missed. One that's new, or too far behind, gets the board
// in their place.
fn Mirror.read_feed(edit self, state: State) -> Text {
  if @last_line is some(number)
      and state.news_since(number, has_heard_close: @phase == :closed) is some(news) {
    return news
  }

  @ask_for_board()
  ""
}

// Returns the bidder's YOU line if it has changed or follows a board, and otherwise nothing.
fn Mirror.update_standing(edit self, auction: Auction, name: Name) -> Text {
  line = lines.standing(auction, name)
  is_new_round = @round != auction.round.number  // Its board was among the missed lines.
  if line == @last_standing and not @wants_board and not is_new_round { return "" }

  @last_standing = line
  line
}
