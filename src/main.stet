// TOKENS=auctioneer:TOKEN,BIDDER:TOKEN,… outcry --listen HOST:PORT --hall FILE [--data DIR]
//
// Auctions all the stalls of a market hall at once. README.md describes the protocol.
import cli
import net
import settings
import system
import tasks
import server/config
import server/listener
import server/rules
import server/saved_state
import ./admission
import ./auction { Auction }
import ./callers
import ./commands
import ./feed { Feed }
import ./goodbye
import ./hall { Hall }
import ./hall_clock { HallClock }
import ./privacy
import ./seats { Seats }
import ./sockets
import ./state { database, OtherHall, State }
import ./timekeeper
import ./turns { PersonTurns, WatcherTurns }

// These three say what's announced, so there must be no other way to bid, raise, reoffer or
// announce.
claim never uses Auction.bid except [State.bid]
claim never uses Auction.raise except [State.raise]
claim never uses Auction.reoffer except [State.reoffer]
claim never uses Feed.add except [State.bid, State.raise, State.reoffer]

// Likewise, these commands check who is asking.
claim never uses State.bid except [commands.bid]
claim never uses State.open except [commands.open]
claim never uses State.raise except [commands.raise]
claim never uses State.reoffer except [commands.reoffer]
claim never uses Auction.open except [State.open]

// No request can end a period, close the auction or start the clocks again by itself.
claim never uses Auction.tick except [timekeeper.run]
claim never uses Auction.allow_for_outage except [timekeeper.run]

data Options is cli.Cli {
  listen: net.Address,  // where clients connect
  hall: cli.File,       // the JSON file with the stalls, the bidders and the terms
  data: cli.File?,      // the folder that the auction is saved in (data by default)
}

fn set_up(hall: Hall) {
  database.change(rules.no_caller(), (state, _) => state.set_up(hall)) catch OtherHall(_) {
    fail config.exit_error(2, "the saved auction was opened with a different hall file")
  }
}

fn share_seats(tokens: config.Tokens) -> seats.Seating {
  seating = seats.new(sockets.options.effective_max_connections(), Set.of(tokens.names()).size)
  if not seating.has_room_for_watchers() {
    Log.line("too few connections for this hall, so nobody can watch: raise ulimit -Hn or memory")
  }

  seating
}

fn serve(address: net.Address, hall: Hall, tokens: config.Tokens) {
  has_listened = listener.serve(
    address.host,
    address.port,
    sockets.options,
    port => Console.line("listening on {address.line_with_port(port)}"),
    connection => admission.handle_connection(edit connection, hall, tokens),
    goodbye.on_end,
    background: timekeeper.run,
  )
  if not has_listened { tasks.quit(1) }
}

// The exit code is 2 for a bad setting, 3 if the data is in use, 4 if it's damaged, and 1 for any
// other failure.
fn main() {
  system.private_file_modes()  // The saved auction holds everyone's budget.
  options = cli.read<Options>("outcry")
  hall = settings.json_file<Hall>(options.hall.path())
  tokens = callers.read_tokens(hall)
  data: Path = options.data?.path() else "data"
  with saved_state.Store = database.open_in(data) {
    database.upkeep().run(() => {
      set_up(hall)
      start = database.state().auction().clocks_set_at() else Moment.epoch()
      with HallClock = hall_clock.starting_at(start, hall.terms),
          Seats = share_seats(tokens),
          WatcherTurns = turns.for_watchers(),
          PersonTurns = turns.for_people() {
        serve(options.listen, hall, tokens)
      }
    })
  }
}
