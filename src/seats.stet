// Shares out the connections, so that neither a crowd of watchers nor a rival can take them all and
// keep a bidder out.
import ./callers { Role }

const max_per_token = 32

pub shared port Seats = Counts { take_seat, leave_seat }

// However its connection ends, a Seat is given back.
pub unique type Seat { role: Role } cleanup Seats.leave_seat(role)

pub type Counts { max_watchers: Int, taken: Map<Role, Int> = Map() }

// Watchers can have half of the connections between them.
pub fn new(max_connections: Int) -> Counts { Counts { max_watchers: max_connections / 2 } }

fn Counts.take_seat(edit self, role: Role) -> Seat? {
  limit = if role is :watcher { @max_watchers } else { max_per_token }
  edit taken = @taken.get_or_insert(role, 0)
  if taken >= limit { return none }
  taken += 1
  Seat { role }
}

fn Counts.leave_seat(edit self, role: Role) { @taken.get_or_insert(role, 0) -= 1 }
