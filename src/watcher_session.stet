// Serves a watcher. Its requests change nothing, so each waits until the last one's reply has been
// sent.
import server/listener
import ./callers { Caller }
import ./commands
import ./hall { Hall }
import ./mirror { Mirror }
import ./replies { Reply, news_and_reply, watch_for_news }
import ./requests
import ./turns

pub fn serve(edit connection: listener.Connection, hall: Hall, caller: Caller) {
  // A second mirror would lose the client's place in the feed, and skip the bids after it.
  claim Mirror.new.calls.size <= 1

  turns.wait_as_watcher()
  var mirror = Mirror(), reply: Reply? = :board
  loop {
    connection.send(news_and_reply(edit mirror, caller, reply.take()))
    connection.flush()  // The next request may have arrived already, and have to wait its turn.

    news = watch_for_news(mirror)
    connection.mark_idle()
    line = connection.read_line_or(requests.max_request_size, news.key, () => news.is_due())
      else continue
    turns.wait_as_watcher()
    reply = commands.carry_out(line, hall, caller)
  }
}
