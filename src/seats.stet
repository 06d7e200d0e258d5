// Shares out the connections, so that a crowd of watchers, a rival or a bidder's own dead
// connections can't keep that bidder out.
import tasks
import ./callers { Role }

// With two, a person can sign in on a second device without replacing their first connection.
const min_per_person = 2
const max_per_person = 32

// These are left for clients that have yet to sign in. With fewer, the listener would turn a
// newcomer away rather than evict a silent one.
const kept_for_signing_in = 4

pub shared port Seats = Seating { take_seat, leave_seat, is_held }

// The right to one connection. However that ends, its Seat is given back.
pub unique type Seat { pub readonly role: Role, pub readonly id: SeatId }
  cleanup Seats.leave_seat(role, id)

// Tells one seat from every other, and lets whoever has it wake that seat's connection.
pub type SeatId { signal: tasks.Notify }

// A connection waits for several things at once, so they all wake the same signal:
// - Seating wakes it when the seat is replaced.
// - The person's queue, in turns.stet, wakes it when its request comes first.
// - Its Outbox wakes it at every change.
// So a wake only means that something may have changed, and each wait has a test of its own.
pub fn Seat.signal(self) -> tasks.Notify { @id.signal }

pub fn SeatId.wake(self) { @signal.wake_all() }

pub fn Seat.is_replaced(self) -> Bool { not Seats.is_held(@role, @id) }

// Each role's seats are in the order that they were taken.
pub type Seating { for_watchers: Size, per_person: Size, taken: Map<Role, List<SeatId>> = Map() }
  claim @per_person >= min_per_person
  claim every role, ids in @taken {
    ids.size <= if role is :watcher { @for_watchers } else { @per_person }
  }

// `people` is how many can sign in.
pub fn new(connections: Size, people: Size) -> Seating {
  require people >= 1

  // Everyone can have all their seats at once, unless the server is too small for the people alone.
  claim result.for_watchers + people * result.per_person
    <= max(connections, people * min_per_person)

  // Even then, the server has room for a person to connect and sign in.
  claim if connections > people * min_per_person {
    result.for_watchers + people * result.per_person < connections
  }

  // With enough room, watchers have half, and each person has the most.
  claim if connections >= 2 * (people * max_per_person + kept_for_signing_in) {
    result.for_watchers == connections / 2 and result.per_person == max_per_person
  }

  seats = connections - kept_for_signing_in
  for_watchers = (seats - people * min_per_person).clamp(0, connections / 2)
  per_person = ((seats - for_watchers) / people).clamp(min_per_person, max_per_person)
  Seating { for_watchers, per_person }
}

pub fn Seating.has_room_for_watchers(self) -> Bool { @for_watchers > 0 }

fn Seating.take_seat(edit self, role: Role) -> Seat? {
  // Nothing can keep a person out, whether it was taken by others or by them.
  claim role is :watcher or result is not none

  // Only a person who has all their seats loses one, and it's their earliest.
  claim match result {
    some(seat) => {
      before = (old self).held_by(role)
      kept = if role is not :watcher and before.size == @per_person { before[1..] } else { before }
      seat.role == role and @held_by(role) == kept + [seat.id]
    }
    none => @held_by(role) == (old self).held_by(role)
  }

  claim every other: Role {
    other == role or @held_by(other) == (old self).held_by(other)
  }

  edit ids = @taken.get_or_insert(role, [])
  if role is :watcher {
    if ids.size >= @for_watchers { return none }
  } else if ids.size >= @per_person {
    ids.remove(0).wake()
  }

  id = SeatId { signal: tasks.Notify.new() }
  ids.push(id)
  Seat { role, id }
}

fn Seating.leave_seat(edit self, role: Role, id: SeatId) {
  // It ends no other seat, even if this one has been replaced already.
  claim @held_by(role) == (old self).held_by(role).filter(other => other != id)
  claim every other: Role {
    other == role or @held_by(other) == (old self).held_by(other)
  }

  @taken.get_or_insert(role, []).retain(other => other != id)
}

fn Seating.is_held(self, role: Role, id: SeatId) -> Bool {
  claim result == @held_by(role).has(id)

  @taken.get(role) is some(ids) and ids.has(id)
}

spec fn Seating.held_by(self, role: Role) -> List<SeatId> { @taken.get(role) else [] }
