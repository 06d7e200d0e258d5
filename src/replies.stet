// What any client is sent next: the news, and then a reply. It's only ever shown what's safely on
// disk.
import server/listener
import server/saved_state
import ./callers { Caller }
import ./hall_clock { HallClock }
import ./mirror { Mirror }
import ./state { database }

// A board is only written out as it's sent, so replies that wait take little memory.
pub type Reply = board | line(Text)

// The news goes first, so that a client has seen whatever a reply refers to.
pub fn news_and_reply(edit mirror: Mirror, caller: Caller, reply: Reply?) -> Text {
  if reply is some(:board) { mirror.ask_for_board() }
  news = mirror.catch_up(database.state(), caller, HallClock.now())
  match reply {
    some(:board) => news + "OK\n"
    some(:line(text)) => news + text
    none => news
  }
}

pub fn watch_for_news(mirror: Mirror) -> saved_state.Watch {
  database.watch(state => mirror.is_behind(state)) catch _ { fail listener.EndReason.aborted }
}
