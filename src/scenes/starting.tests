// What the server checks as it starts.
import json
import server/scenarios { run_command, send_sigterm, start, write_file }
import /src/hall { Hall, Name, StallEntry }
import ./helpers/clients { open_auction, stalls }
import ./helpers/halls { a1, a2, b1, small_hall }
import ./helpers/machine { flags, tokens_for, with_server }

with scenarios

test "a bad hall file stops the server from starting, and the error says why" {
  with_server(autostart: false, () => {
    // No Hall can be like this.
    write_file("hall.json", json.encode(small_hall).replace("A2", "A1"))
    outcome = run_command(flags)
    expect outcome.exit_code == 2
    expect outcome.stderr.contains("has two stalls with the same name")
  })
}

test "the server doesn't start unless the tokens match the hall" {
  (names, second_bidder) = each<(List<Text>, Name)>(
    (["ann", "bob"], "bob"),
    (["auctioneer", "ann", "rob"], "bob"),
    (["auctioneer", "ann"], "auctioneer"),
  )
  var market = copy small_hall
  market.bidders[1].name = second_bidder
  with_server(market, autostart: false, () => {
    expect run_command("{tokens_for(names)} {flags}").exit_code == 2
  })
}

test "the hall file can be changed until the auction opens, and not after" {
  with_server(() => {
    c1 = StallEntry { ..b1, name: "C1" }
    write_file("hall.json", json.encode(Hall { ..small_hall, stalls: [a1, a2, c1] }))
    start([])
    expect stalls()[2] == "STALL C1 points=1 ask=100"

    open_auction()
    send_sigterm()
    write_file("hall.json", json.encode(small_hall))
    outcome = run_command(flags)
    expect outcome.exit_code == 2 and outcome.stderr.contains("a different hall file")
  })
}
