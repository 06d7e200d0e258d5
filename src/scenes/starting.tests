// What the server checks as it starts.
import json
import server/scenarios { close, kill, run_command, send_sigterm, start, write_file }
import /src/hall { Hall, Name, StallEntry }
import ./helpers/clients { ask, login_line, open_auction, send, stalls }
import ./helpers/halls { a1, a2, b1, sample_hall, small_hall }
import ./helpers/machine { flags, tokens_for, with_server }

with scenarios

test "a bad hall file stops the server from starting, and the error says why" {
  with_server(autostart: false, () => {
    // No Hall can be like this.
    write_file("hall.json", json.encode(small_hall).replace("A2", "A1"))
    outcome = run_command(flags)
    expect outcome.exit_code == 2
    expect outcome.stderr.contains("has two stalls with the same name")
  })
}

test "the server doesn't start unless the tokens match the hall" {
  (names, second_bidder, complaint) = each<(List<Text>, Name, Str)>(
    (["ann", "bob"], "bob", "none for auctioneer"),
    (["auctioneer", "ann", "rob"], "bob", "isn't a bidder"),
    (["auctioneer", "ann"], "auctioneer", "can't be named auctioneer"),
  )
  var market = copy small_hall
  market.bidders[1].name = second_bidder
  with_server(market, autostart: false, () => {
    outcome = run_command("{tokens_for(names)} {flags}")
    expect outcome.exit_code == 2 and outcome.stderr.contains(complaint)
  })
}

test "the hall file can be changed until the auction opens, and not after" {
  with_server(() => {
    c1 = StallEntry { ..b1, name: "C1" }
    write_file("hall.json", json.encode(Hall { ..small_hall, stalls: [a1, a2, c1] }))
    start([])
    expect stalls()[2] == "STALL C1 points=1 ask=100"

    open_auction()
    send_sigterm()
    write_file("hall.json", json.encode(small_hall))
    outcome = run_command(flags)
    expect outcome.exit_code == 2 and outcome.stderr.contains("a different hall file")
  })
}

test "tokens can be changed or taken away at a restart, and the leads stand" {
  with_server(sample_hall(), () => {
    open_auction()
    expect ask("ann", "BID A1=300") == "OK bid=1"
    expect ask("bob", "BID B1=100") == "OK bid=2"
    kill()
    start([tokens_for(["auctioneer"]) + ",ann:a-new-token-for-ann"])

    for name in ["ann", "bob"] {
      close(name)
      expect send(name, login_line(name)) == ["BYE bad_token"]
    }

    expect send("phone", "LOGIN a-new-token-for-ann")
      .has("STALL B1 points=1 ask=110 leader=bob price=100 bid=2")
    expect ask("phone", "RAISE A1=310") == "OK bid=3"
  })
}

test "a second server can't use the same data folder, and the first carries on" {
  with_server(sample_hall(), () => {
    open_auction()
    expect run_command("--listen 127.0.0.1:8091 --hall hall.json").exit_code == 3
    expect ask("ann", "BID A1=300") == "OK bid=1"
  })
}
