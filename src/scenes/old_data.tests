// Auctions that were saved before there were rounds.
import server/scenarios { start, write_file }
import ./helpers/clients { ask, await_results, connect_everyone, receive, send }
import ./helpers/machine { with_server }
import ./rounds {
  close_first_round, open_second_round, play_second_round, rounds_hall, rounds_heading,
}

with scenarios

// The last build without rounds saved these, after the bids in rounds.tests' `play_first_round`. It
// was killed in the first period, or shut down after the close. The zeros that padded its log are
// left out.
const saved_open = embed "../before_rounds/open/"
const saved_closed = embed "../before_rounds/closed/"
const padded_log_size = 69_632

fn with_old_data(files: [(Str, [u8])], scenario: fn()) {
  with_server(rounds_hall, autostart: false, () => {
    for (name, bytes) in files {
      var contents = copy bytes
      if name == "state.1" { contents.grow_to(padded_log_size, 0) }
      write_file("data/{name}", contents)
    }

    start([])
    connect_everyone(rounds_hall)
    scenario()
  })
}

fn first_round_board() -> List<Text> {
  [
    rounds_heading,
    "STALL A1 points=3 ask=900",
    "STALL A2 points=2 ask=200",
    "STALL A3 points=2 ask=200",
    "STALL B1 points=1 ask=120 leader=ann price=110 bid=3",
  ]
}

test "an auction that closed before there were rounds looks the same, and can be reoffered" {
  with_old_data(saved_closed, () => {
    expect send("ann", "BOARD")
      == first_round_board() + [
        "YOU ann points=1 allowance=1 money=110 budget=900 activity=1 needed=1",
        "UNSOLD A1",
        "UNSOLD A2",
        "UNSOLD A3",
        "SOLD B1 to=ann price=110",
        "CLOCK closed",
        "OK",
      ]
    open_second_round()
    play_second_round()
  })
}

test "an auction that was left open before there were rounds carries on, and can be reoffered" {
  with_old_data(saved_open, () => {
    expect send("watcher", "BOARD")[..5] == first_round_board()
    expect ask("auctioneer", "REOFFER") == "REFUSED already_open"
    close_first_round()
    _ = receive("auctioneer")
    open_second_round()
  })
}

test "a lead that was saved by an earlier build can be raised" {
  with_old_data(saved_open, () => {
    expect ask("ann", "RAISE B1=120") == "OK bid=4"
    expect await_results().has("SOLD B1 to=ann price=120")
  })
}
