// Shares out the connections, so that neither a crowd of watchers nor a rival can take them all and
// keep a bidder out.
import ./callers { Role }

// With two, a person can sign in again before a dead connection has been noticed.
const min_per_person = 2
const max_per_person = 32

pub shared port Seats = Counts { take_seat, leave_seat }

// However its connection ends, a Seat is given back.
pub unique type Seat { role: Role } cleanup Seats.leave_seat(role)

pub type Counts { for_watchers: Size, per_person: Size, taken: Map<Role, Int> = Map() }
  claim every role, count in @taken {
    count <= if role is :watcher { @for_watchers } else { @per_person }
  }

// `people` is how many can sign in.
pub fn new(connections: Size, people: Size) -> Counts {
  require people >= 1

  // Everyone can have all their seats at once, unless the server is too small for the people alone.
  claim result.per_person >= min_per_person
  claim result.for_watchers + people * result.per_person
    <= max(connections, people * min_per_person)

  // Even then, the server has room for a person to connect and sign in.
  claim if connections > people * min_per_person {
    result.for_watchers + people * result.per_person < connections
  }

  // With room to spare, watchers have half, and each person has the most.
  claim if connections >= 2 * people * max_per_person {
    result.for_watchers == connections / 2 and result.per_person == max_per_person
  }

  for_watchers = (connections - people * min_per_person).clamp(0, connections / 2)
  per_person = ((connections - for_watchers) / people).clamp(min_per_person, max_per_person)
  Counts { for_watchers, per_person }
}

pub fn Counts.has_spare_room(self) -> Bool { @for_watchers > 0 }

fn Counts.take_seat(edit self, role: Role) -> Seat? {
  // Nothing can keep a person out, whether it was taken by others or by them.
  claim role is :watcher or result is not none

  limit = if role is :watcher { @for_watchers } else { @per_person }
  edit taken = @taken.get_or_insert(role, 0)
  if taken >= limit { return none }
  taken += 1
  Seat { role }
}

fn Counts.leave_seat(edit self, role: Role) { @taken.get_or_insert(role, 0) -= 1 }
