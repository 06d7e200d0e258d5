// The time that the auction goes by, and the last time that the server couldn't take bids.
//
// Hall time only passes while the server runs, and carries on from the saved auction after a
// restart. Setting the machine's date doesn't move it.
import ./hall { Terms }

pub shared port HallClock = Readings {
  now,
  last_outage,
  note_outage,
  note_if_late,
  begin_save,
  end_save,
  oldest_save,
}

pub type Readings {
  start: Moment,
  steady_start: MonotonicTime,
  max_delay: Duration,  // A longer one is an outage.
  outage: Moment,
  saves: List<Moment> = [],  // When each save that's still under way began, oldest first.
}

// However its task ends, a save stops counting as under way.
pub unique type Save { pub readonly began: Moment } cleanup HallClock.end_save(began)

// The time before a start is an outage too.
pub fn starting_at(start: Moment, terms: Terms) -> Readings {
  max_delay = min(2s, min(terms.period(), terms.quiet()) / 2)
  Readings { start, steady_start: Clock.monotonic(), max_delay, outage: start }
}

fn Readings.now(self) -> Moment { @start + (Clock.monotonic() - @steady_start) }

fn Readings.last_outage(self) -> Moment { @outage }

fn Readings.note_outage(edit self) { @outage = @now() }

// A long delay, in saving or anywhere else, keeps bidders from hearing and answering each other.
fn Readings.note_if_late(edit self, due: Moment) {
  if @now() - due > @max_delay { @note_outage() }
}

fn Readings.begin_save(edit self) -> Save {
  began = @now()
  @saves.push(began)
  Save { began }
}

fn Readings.end_save(edit self, began: Moment) {
  if @saves.find(began) is some(at) { @saves.remove(at) }
}

fn Readings.oldest_save(self) -> Moment? { @saves.first() }
