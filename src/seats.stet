// Shares out the connections, so that a crowd of watchers, a rival or a bidder's own dead
// connections can't keep that bidder out.
import tasks
import ./callers { Role }

// With two, a person can sign in again before a dead connection has been noticed.
const min_per_person = 2
const max_per_person = 32

// These are left for clients that have yet to sign in. With fewer, the listener would turn a
// newcomer away rather than evict a silent one.
const spare = 4

pub shared port Seats = Seating { take_seat, leave_seat, is_held }

// However its connection ends, a Seat is given back. Its key is woken if it's replaced.
pub unique type Seat { pub readonly role: Role, pub readonly key: tasks.Notify }
  cleanup Seats.leave_seat(role, key)

pub fn Seat.is_replaced(self) -> Bool { not Seats.is_held(@role, @key) }

// Each role's seats are in the order that they were taken.
pub type Seating {
  for_watchers: Size,
  per_person: Size,
  taken: Map<Role, List<tasks.Notify>> = Map(),
}
  claim @per_person >= min_per_person
  claim every role, keys in @taken {
    keys.size <= if role is :watcher { @for_watchers } else { @per_person }
  }

// `people` is how many can sign in.
pub fn new(connections: Size, people: Size) -> Seating {
  require people >= 1

  // Everyone can have all their seats at once, unless the server is too small for the people alone.
  claim result.for_watchers + people * result.per_person
    <= max(connections, people * min_per_person)

  // Even then, the server has room for a person to connect and sign in.
  claim if connections > people * min_per_person {
    result.for_watchers + people * result.per_person < connections
  }

  // With room to spare, watchers have half, and each person has the most.
  claim if connections >= 2 * (people * max_per_person + spare) {
    result.for_watchers == connections / 2 and result.per_person == max_per_person
  }

  seats = connections - spare
  for_watchers = (seats - people * min_per_person).clamp(0, connections / 2)
  per_person = ((seats - for_watchers) / people).clamp(min_per_person, max_per_person)
  Seating { for_watchers, per_person }
}

pub fn Seating.has_spare_room(self) -> Bool { @for_watchers > 0 }

fn Seating.take_seat(edit self, role: Role) -> Seat? {
  // Nothing can keep a person out, whether it was taken by others or by them.
  claim role is :watcher or result is not none

  // Only a person who has all their seats loses one, and it's their earliest.
  claim match result {
    some(seat) => {
      before = (old self).held_by(role)
      kept = if role is not :watcher and before.size == @per_person { before[1..] } else { before }
      seat.role == role and @held_by(role) == kept + [seat.key]
    }
    none => @held_by(role) == (old self).held_by(role)
  }

  claim every other: Role {
    other == role or @held_by(other) == (old self).held_by(other)
  }

  edit keys = @taken.get_or_insert(role, [])
  if role is :watcher {
    if keys.size >= @for_watchers { return none }
  } else if keys.size >= @per_person {
    keys.remove(0).wake_all()
  }

  key = tasks.Notify.new()
  keys.push(key)
  Seat { role, key }
}

fn Seating.leave_seat(edit self, role: Role, key: tasks.Notify) {
  // It ends no other seat, even if this one has been replaced already.
  claim @held_by(role) == (old self).held_by(role).filter(other => other != key)
  claim every other: Role {
    other == role or @held_by(other) == (old self).held_by(other)
  }

  @taken.get_or_insert(role, []).retain(other => other != key)
}

fn Seating.is_held(self, role: Role, key: tasks.Notify) -> Bool {
  claim result == @held_by(role).has(key)

  @taken.get(role) is some(keys) and keys.has(key)
}

spec fn Seating.held_by(self, role: Role) -> List<tasks.Notify> { @taken.get(role) else [] }
