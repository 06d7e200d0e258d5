// Requests that the disk can't save, or may not have saved.
import server/scenarios { kill, set_disk_fault, start, wait }
import ./helpers/clients { ask, open_auction, open_with_everyone, send, stalls }
import ./helpers/faulty_disk { Syncs, no_faults }
import ./helpers/halls { two_stall_hall }
import ./helpers/machine { Stop, restart, with_server }

with scenarios, Syncs = no_faults()

test "the auction waits while bids can't be saved" {
  with_server(() => {
    open_auction()
    wait(55s)
    set_disk_fault(:full)
    expect ask("ann", "BID A1=300") == "REFUSED unavailable"
    wait(each(1s, 200s))
    set_disk_fault(:ok)

    wait(45s)
    expect ask("ann", "BID A1=300") == "OK bid=1"
  })
}

const a1_unled = "STALL A1 points=3 ask=300"

// Ann's bid gets UNSURE, and the board doesn't show it. The disk is left failing.
fn with_unsure_bid(scenario: fn()) {
  hall = two_stall_hall(period: 600, quiet: 600)
  with_server(hall, has_faulty_disk: true, () => {
    open_with_everyone(hall)
    Syncs.set_failing(true)
    expect ask("ann", "BID A1=300") == "UNSURE"
    wait(3s)
    expect send("ann", "BOARD").has(a1_unled)
    scenario()
  })
}

test "after UNSURE, a restart settles whether the bid stands, though the board didn't show it" {
  with_unsure_bid(() => {
    kill()
    Syncs.set_failing(false)
    start([])
    settled = stalls()
    expect settled[0] == a1_unled
      or settled[0] == "STALL A1 points=3 ask=310 leader=ann price=300 bid=1"

    restart(each(Stop.all))
    expect stalls() == settled
  })
}

test "after UNSURE, a later bid that's accepted settles it" {
  with_unsure_bid(() => {
    Syncs.set_failing(false)
    wait(5s)
    expect ask("bob", "BID B1=100") == "OK bid=1"
    restart(each(Stop.all))
    expect stalls() == [a1_unled, "STALL B1 points=1 ask=110 leader=bob price=100 bid=1"]
  })
}
