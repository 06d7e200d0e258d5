// The latest public lines, numbered in the order that they happened. Every client reads the same
// ones at its own pace, so a slow client holds up nobody and takes no memory.
import server/store

// This has room for a few bids on every stall of the largest hall.
const max_lines = 4_096

// It isn't saved, since every client starts again from the board after a restart.
pub type Feed { lines: store.Table<Int, Text, store.Unsaved> = store.Table() }

pub Feed is store.Tables

pub fn Feed.new() -> Feed { Feed {} }

// The number of the latest line. The first is 1.
pub fn Feed.latest(self) -> Int { @lines.all().reversed().limit(1).keys().first() else 0 }

pub fn Feed.add(edit self, take line: Text) {
  number = @latest() + 1
  @lines.insert(number, line)
  @lines.remove(number - max_lines)
}

// Returns the lines after this one, or none if some of them have been dropped.
pub fn Feed.since(self, number: Int) -> Text? {
  if @latest() - number > max_lines { return none }
  @lines.all().after(number).values().join("")
}
