// Bids, alone and in races.
import tasks
import server/scenarios { wait }
import ./helpers/clients {
  ask, await_results, exchange, login_line, open_auction, open_with_everyone, send,
}
import ./helpers/halls { sample_hall, two_stall_hall }
import ./helpers/machine { with_server }
import ./helpers/sockets { dial }

with scenarios

test "a refusal says why, and the bidder can carry on" {
  with_server(() => {
    open_auction()
    expect ask("ann", "BID A1 300") == "REFUSED syntax"
    expect ask("ann", "BID Z9=300") == "REFUSED unknown_stall Z9"
    expect ask("ann", "BID A1=299") == "REFUSED too_low A1 ask=300"
    expect ask("ann", "BID A1=300 A2=200 B1=100") == "REFUSED over_allowance"
    expect ask("ann", "BID A1=901") == "REFUSED over_budget"
    expect ask("ann", "BID A1=300 A2=250") == "OK bid=1"
    expect ask("ann", "BID A1=400") == "REFUSED already_leading A1"
    expect send("bob", "BOARD").has("STALL A2 points=2 ask=260 leader=ann price=250 bid=1")
  })
}

test "a bid with several things wrong is refused for the first that's checked" {
  with_server(sample_hall(), () => {
    open_auction()
    expect ask("ann", "BID A1=1 Z9=50") == "REFUSED unknown_stall Z9"
    expect ask("ann", "BID B1=1 A1=1") == "REFUSED too_low A1 ask=300"
    expect ask("ann", "BID A1=900 A2=900 B1=900") == "REFUSED over_allowance"
  })
}

test "case matters in a bid, but spacing, leading zeros and a CR don't" {
  with_server(sample_hall(), () => {
    open_auction()
    expect ask("ann", "bid A1=300") == "REFUSED syntax"
    expect ask("ann", "BID a1=300") == "REFUSED unknown_stall a1"
    for greeting in [login_line("bob"), "WATCH"] { expect ask("ann", greeting) == "REFUSED syntax" }
    expect exchange("ann", "BID\tB1=0100  A1=300\r\n") == [
      "SHOUT 1 ann B1=100 A1=300",
      "STALL A1 points=3 ask=310 leader=ann price=300 bid=1",
      "STALL B1 points=1 ask=110 leader=ann price=100 bid=1",
      "YOU ann points=4 allowance=5 money=400 budget=900 activity=4 needed=4",
      "CLOCK open period=1 period_s=119 close_s=180",
      "OK bid=1",
    ]
  })
}

test "a bid only counts once its line has ended, in the round that's open then" {
  hall = sample_hall(quiet: 4)
  with_server(hall, () => {
    open_with_everyone(hall)
    bob = dial("bob")
    expect Net.write(bob, "BID A1=300") is :sent
    Net.shutdown(bob)
    _ = exchange("ann", "BID A2=1")
    expect await_results() == ["UNSOLD A1", "UNSOLD A2", "UNSOLD A3", "UNSOLD B1"]

    expect ask("auctioneer", "REOFFER A2=150") == "OK"
    heard = send("ann", "50")
    expect heard.has("SHOUT 1 ann A2=150") and heard.last() == "OK bid=1"
  })
}

test "of two equal bids at once, one leads and the other is refused and not raised" {
  with_server(() => {
    open_auction()
    replies = simulate(only: [], () => tasks.map(["ann", "bob"], name => ask(name, "BID A2=200")))
    expect replies.sorted() == ["OK bid=1", "REFUSED too_low A2 ask=210"]
    winner = if replies[0] == "OK bid=1" { "ann" } else { "bob" }
    expect send("auctioneer", "BOARD")
      .has("STALL A2 points=2 ask=210 leader={winner} price=200 bid=1")
  })
}

test "a bidder on two connections can't spend their budget twice" {
  with_server(() => {
    open_auction()
    expect ask("phone", login_line("ann")) == "OK"
    (first, second) = simulate(only: [], () => {
      tasks.all(() => ask("ann", "BID A1=500"), () => ask("phone", "BID A2=500"))
    })

    expect [first, second].sorted() == ["OK bid=1", "REFUSED over_budget"]
  })
}

// README.md warns of this.
test "two bidders can get a stall at its opening price, though a rival would pay more" {
  hall = two_stall_hall(period: 2, quiet: 4)
  with_server(hall, () => {
    open_with_everyone(hall)
    expect ask("cat", "BID B1=100") == "OK bid=1"
    expect ask("ann", "BID A1=300 B1=110") == "OK bid=2"
    expect ask("ann", "RAISE A1=1800") == "OK bid=3"
    expect ask("bob", "BID A1=1100") == "REFUSED too_low A1 ask=1810"
    wait(2s)
    expect ask("cat", "BID B1=120") == "OK bid=4"
    expect ask("ann", "BID A1=300") == "OK bid=5"
    expect ask("bob", "BID A1=310") == "REFUSED over_allowance"
    expect await_results() == ["SOLD A1 to=ann price=300", "SOLD B1 to=cat price=120"]
    expect ask("auctioneer", "REOFFER SINGLES") == "REFUSED all_sold"
  })
}
