// The latest public lines, numbered in the order that they happened. Every client reads the same
// ones at its own pace, so a slow client holds up nobody and takes no memory.
import server/store

// This has room for a few bids on every stall of the largest hall.
const max_lines = 4_096

// It isn't saved, since every client starts again from the board after a restart.
pub type Feed {
  lines: store.Table<Int, Text, store.Unsaved> = store.Table(),

  // Its one row is the latest line's number. A plain field would be saved, and a proof can't tell
  // which key of `lines` comes last.
  counter: store.Table<Int, Int, store.Unsaved> = store.Table(),
}

pub Feed is store.Tables

pub fn Feed.new() -> Feed { Feed {} }

// The number of the latest line. The first is 1.
pub fn Feed.latest(self) -> Int { @counter.get(0) else 0 }

pub fn Feed.line(self, number: Int) -> Text? { @lines.get(number) }

pub fn Feed.add(edit self, news: [Text]) {
  require news.size <= max_lines
  claim @follows(old self, news)

  for line in news {
    number = @latest() + 1
    @lines.insert(number, line)
    @lines.remove(number - max_lines)
    @counter.put(0, number)
  }
}

// Returns the lines after this one, or none if some of them have been dropped.
pub fn Feed.since(self, number: Int) -> Text? {
  if @latest() - number > max_lines { return none }
  @lines.all().after(number).values().join("")
}

// It's `before` with just these lines added, in order. No line that's recent enough is touched.
pub spec fn Feed.follows(self, before: Feed, news: [Text]) -> Bool {
  keeps_earlier = every number: Int {
    if @latest() - max_lines < number <= before.latest() { @line(number) == before.line(number) }
  }

  @latest() == before.latest() + news.size
    and keeps_earlier
    and every at, line in news { @line(before.latest() + 1 + at) == line }
}

// This is `add` in a form that a claim can call.
pub fn Feed.plus(self, news: [Text]) -> Feed {
  var feed = copy self
  feed.add(news)
  feed
}
