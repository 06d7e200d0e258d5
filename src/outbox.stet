// The replies that one connection has yet to be sent, oldest first. The task that takes its
// requests adds them, and the task that writes to it removes them.
import ./replies { Reply }
import ./seats { SeatId }

// With this many, the next request waits for the client to read.
const max_unsent = 100

pub shared port Outbox = Replies {
  first,
  has_room,
  is_empty,
  is_closed,
  add,
  remove_first,
  close,
  discard,
}

pub type Replies { seat: SeatId, unsent: Deque<Reply> = Deque(), is_open: Bool = true }

// It starts with the reply to the greeting, and wakes that seat's connection at every change.
pub fn new(seat: SeatId) -> Replies {
  var replies = Replies { seat }
  replies.add(:board)
  replies
}

fn Replies.first(self) -> Reply? { @unsent.first() }

fn Replies.has_room(self) -> Bool { @unsent.size < max_unsent }

fn Replies.is_empty(self) -> Bool { @unsent.is_empty() }

fn Replies.is_closed(self) -> Bool { not @is_open }

fn Replies.add(edit self, take reply: Reply) {
  if @is_open { @unsent.push_back(reply) }
  @seat.wake()
}

fn Replies.remove_first(edit self) {
  _ = @unsent.pop_front()
  @seat.wake()
}

// No more requests will be taken, but the replies that are here are still to be sent.
fn Replies.close(edit self) {
  @is_open = false
  @seat.wake()
}

// Nothing more can be sent.
fn Replies.discard(edit self) {
  @unsent.clear()
  @close()
}
