// A person who has all their connections, and signs in again.
import net
import tasks
import server/scenarios { close, main_host, wait, write_bytes }
import ./helpers/cats_group { make_news, with_cats_group }
import ./helpers/clients {
  ask, clock, log_in, login_line, open_with_anns_group, replies_in, send, stalls,
}
import ./helpers/faulty_disk { Syncs, no_faults }
import ./helpers/machine { with_server }
import ./helpers/sockets { connect, dial, is_closed, post, read_all }

with scenarios, Syncs = no_faults()

test "one bidder can't take all the connections, and gets one back by closing another" {
  with_server(() => {
    heard = tasks.map_index(33, at => send("ann-{at}", login_line("ann")))
    expect heard.all(lines => lines.has("OK"))
    expect heard.count(lines => lines.has("BYE replaced")) == 1
    log_in(["bob"])

    open = List.filled_by(33, at => at).filter(at => not heard[at].has("BYE replaced"))
    close("ann-{open[9]}")
    wait(1s)
    log_in(["ann"])
    for at in open[..9] + open[10..] { expect ask("ann-{at}", "BOARD") == "OK" }
  })
}

// Takes all of the person's seats, so that each connection that they had is replaced.
fn crowd_out(name: Str) -> List<net.Conn> { tasks.map_index(32, _ => dial(name)) }

test "a person's new connection replaces their earliest, and a wrong token replaces none" {
  name = each("ann", "auctioneer")
  with_server(() => {
    open_with_anns_group()
    others = List.filled_by(31, _ => dial(name))
    expect send("thief", login_line(name) + "x") == ["BYE bad_token"]
    expect ask(name, "BOARD") == "OK"

    expect send("phone", login_line(name))
      .has("STALL A1 points=3 ask=310 leader=ann price=300 bid=1")
    last_words = write_bytes(name, "", 1s)
    expect last_words.bytes() == "BYE replaced\n" and last_words.is_closed()

    expect ask("tablet", login_line(name)) == "OK"
    expect read_all(others[0]) == ["BYE replaced"] and is_closed(others[0])
    expect others[1..].all(other => not is_closed(other))
    for connection in ["bob", "phone"] { expect ask(connection, "BOARD") == "OK" }
  })
}

test "a replaced connection is closed without waiting for it to read" {
  with_cats_group(() => {
    stalled = dial("bob")
    make_news()
    if each(true, false) { post(stalled, "HELLO\n".repeat(each(1, 200))) }
    wait(1s)
    newer = crowd_out("bob")
    expect Net.peek(stalled) is :broken
    post(newer[0], "BID B1=100")
    expect replies_in(read_all(newer[0])) == ["OK bid=7"]
  })
}

test "replacing a connection finishes its save, drops its other requests and moves no clock" {
  with_cats_group(has_faulty_disk: true, () => {
    saving = dial("bob")
    waiting = dial("bob")
    wait(10s)
    Syncs.hold_up(1_500ms)
    post(saving, "BID B1=100\nRAISE B1=110")
    wait(100ms)
    post(waiting, "RAISE B1=120")
    wait(100ms)
    _newer = crowd_out("bob")
    expect read_all(waiting) == ["BYE replaced"] and is_closed(waiting)

    wait(4_500ms)
    expect clock() == "CLOCK open period=1 period_s=45 close_s=85"
    expect replies_in(read_all(saving)) == ["OK bid=2", "BYE replaced"]
    expect stalls().has("STALL B1 points=1 ask=110 leader=bob price=100 bid=2")
  })
}

test "a flood of one person's sign-ins doesn't cost a board each, and the last 32 get in" {
  with_server(() => {
    flood = List.filled_by(200, _ => connect())
    wait(1s)
    main_host().pause(500ms)
    for connection in flood { post(connection, login_line("ann")) }
    wait(1s)
    replies = flood.map(connection => replies_in(read_all(connection)))
    expect replies.count(each => each == ["OK", "BYE replaced"]) == 50
    expect replies.count(each => each == ["BYE replaced"]) == 118
    expect replies.count(each => each == ["OK"]) == 32
  })
}
