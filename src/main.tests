// These tests run the real main on a simulated network, disk and clock.
import tasks
import server/scenarios { checkpoint, run_command, write_bytes }

with scenarios

const hall_file = `
  {
    "terms": {"increment": 10, "activity_percent": 75, "period_seconds": 60, "quiet_seconds": 90},
    "stalls": [
      {"name": "A1", "points": 3, "opening_price": 300},
      {"name": "A2", "points": 2, "opening_price": 200},
      {"name": "B1", "points": 1, "opening_price": 100}
    ],
    "bidders": [
      {"name": "ann", "allowance": 5, "budget": 900},
      {"name": "bob", "allowance": 4, "budget": 700}
    ]
  }
  `

const tokens =
  "TOKENS=auctioneer:long-token-of-auctioneer,ann:long-token-of-ann,bob:long-token-of-bob"

fn with_server(scenario: fn()) {
  scenarios.run(
    main,
    settings: [tokens, "--listen", "127.0.0.1:8090", "--hall", "hall.json"],
    files: [("hall.json", hall_file)],
    scenario,
  )
}

// Sends a line on the named connection, which stays open, and returns the lines that arrive.
fn send(connection: Str, line: Str) -> List<Text> {
  write_bytes(connection, "{line}\n", 1s).bytes().utf8_lossy().lines().map(each => copy each)
}

// Returns just the reply, which comes last.
fn ask(connection: Str, line: Str) -> Text { send(connection, line).last() else "no reply" }

// Each person's connection has their name.
fn log_in(names: [Str]) {
  for name in names { expect ask(name, "LOGIN long-token-of-{name}") == "OK" }
}

fn open_auction() {
  log_in(["ann", "bob", "auctioneer"])
  expect ask("auctioneer", "OPEN") == "OK"
}

test "a watcher is sent the board" {
  with_server(() => {
    expect send("watcher", "WATCH") == [
      "BOARD stalls=3 increment=10 activity_percent=75 period_seconds=60 quiet_seconds=90",
      "STALL A1 points=3 ask=300",
      "STALL A2 points=2 ask=200",
      "STALL B1 points=1 ask=100",
      "OK",
    ]
  })
}

test "a first line that isn't a greeting closes the connection" {
  with_server(() => {
    reply = write_bytes("stranger", "HELLO\nWATCH\n", 1s)
    expect reply.bytes() == "BYE syntax\n"
    expect reply.is_closed()
  })
}

test "a bad hall file stops the server from starting, and the error says why" {
  bad_file = hall_file.replace("A2", "A1")
  scenarios.run(
    main,
    autostart: false,
    settings: [tokens],
    files: [("hall.json", bad_file)],
    () => {
      outcome = run_command("--listen 127.0.0.1:8090 --hall hall.json")
      expect outcome.exit_code == 2
      expect outcome.stderr.contains("has two stalls with the same name")
    },
  )
}

test "the server doesn't start unless the tokens match the hall" {
  (setting, file) = each(
    (tokens.replace("auctioneer:", "bob:"), hall_file),
    (tokens.replace("bob:", "rob:"), hall_file),
    (tokens.replace("bob:", "ann:"), hall_file.replace("bob", "auctioneer")),
  )
  scenarios.run(main, autostart: false, settings: [setting], files: [("hall.json", file)], () => {
    expect run_command("--listen 127.0.0.1:8090 --hall hall.json").exit_code == 2
  })
}

test "a wrong token closes the connection, and the lines after it aren't run" {
  with_server(() => {
    reply = write_bytes("thief", "LOGIN long-token-of-anne\nBID A1=300\n", 1s)
    expect reply.bytes() == "BYE bad_token\n"
    expect reply.is_closed()
  })
}

test "only the auctioneer can open, and only a bidder can bid" {
  with_server(() => {
    log_in(["ann", "auctioneer"])
    expect ask("watcher", "WATCH") == "OK"
    expect ask("ann", "BID A1=300") == "REFUSED not_open"
    for name in ["ann", "watcher"] { expect ask(name, "OPEN") == "REFUSED not_auctioneer" }
    expect ask("auctioneer", "OPEN") == "OK"
    expect ask("auctioneer", "OPEN") == "REFUSED already_open"
    for name in ["auctioneer", "watcher"] { expect ask(name, "BID A1=300") == "REFUSED not_bidder" }
    expect ask("ann", "BID A1=300") == "OK bid=1"
  })
}

test "a refusal says why, and the bidder can carry on" {
  with_server(() => {
    open_auction()
    expect ask("ann", "BID A1 300") == "REFUSED syntax"
    expect ask("ann", "BID Z9=300") == "REFUSED unknown_stall Z9"
    expect ask("ann", "BID A1=299") == "REFUSED too_low A1 ask=300"
    expect ask("ann", "BID A1=300 A2=200 B1=100") == "REFUSED over_allowance"
    expect ask("ann", "BID A1=901") == "REFUSED over_budget"
    expect ask("ann", "BID A1=300 A2=250") == "OK bid=1"
    expect ask("ann", "BID A1=400") == "REFUSED already_leading A1"
    expect send("bob", "BOARD").has("STALL A2 points=2 ask=260 leader=ann price=250 bid=1")
  })
}

test "of two equal bids at once, one leads and the other is refused and not raised" {
  with_server(() => {
    open_auction()
    replies = simulate(only: [], () => tasks.map(["ann", "bob"], name => ask(name, "BID A2=200")))
    expect replies.sorted() == ["OK bid=1", "REFUSED too_low A2 ask=210"]
    winner = if replies[0] == "OK bid=1" { "ann" } else { "bob" }
    expect send("auctioneer", "BOARD")
      .has("STALL A2 points=2 ask=210 leader={winner} price=200 bid=1")
  })
}

test "a bidder on two connections can't spend their budget twice" {
  with_server(() => {
    open_auction()
    expect ask("phone", "LOGIN long-token-of-ann") == "OK"
    (first, second) = simulate(only: [], () => {
      tasks.all(() => ask("ann", "BID A1=500"), () => ask("phone", "BID A2=500"))
    })

    expect [first, second].sorted() == ["OK bid=1", "REFUSED over_budget"]
  })
}
