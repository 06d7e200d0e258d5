// Who is on a connection. Only this module can say that it's more than a watcher.
import net
import server/auth_throttle
import server/config
import ./goodbye { Goodbye }
import ./hall { Hall, Name }

const auctioneer = "auctioneer"

pub type Role = watcher | auctioneer | bidder(Name)

pub type Caller { pub readonly role: Role }

pub fn watcher() -> Caller {
  claim result.role is :watcher

  Caller { role: :watcher }
}

// Reads the tokens, and checks that each belongs to the auctioneer or to one of the hall's bidders.
pub fn read_tokens(hall: Hall) -> config.Tokens {
  tokens = config.tokens_from_env("TOKENS")
  bidders = hall.bidders.map(bidder => bidder.name)
  if bidders.any(name => name == auctioneer) {
    fail config.exit_error(2, "a bidder can't be named auctioneer")
  }

  if not tokens.has(auctioneer) { fail config.exit_error(2, "TOKENS has none for auctioneer") }
  if tokens.names().any(owner => owner != auctioneer and not bidders.any(name => name == owner)) {
    fail config.exit_error(2, "TOKENS has a name that isn't a bidder in the hall file")
  }

  tokens
}

pub fn log_in(socket: net.Conn, token: Str, tokens: config.Tokens) -> Caller fails Goodbye {
  // The role is that of whoever the library found this token to belong to.
  claim if succeeds {
    any auth_throttle.verify_token_text(_, sent, _) returned :valid(owner) {
      sent == token and match result.role {
        :watcher => false
        :auctioneer => owner == auctioneer
        :bidder(name) => owner == name
      }
    }
  }

  match auth_throttle.verify_token_text(socket, token, tokens) {
    :valid(owner) if owner == auctioneer => Caller { role: :auctioneer }
    :valid(owner) => Caller { role: :bidder(Name.of(owner) else panic("read_tokens checked it")) }
    :invalid => fail Goodbye.bad_token
    :try_later => fail Goodbye.try_later
  }
}
