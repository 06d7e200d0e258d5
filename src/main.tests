// These tests run the real main on a simulated network, disk and clock.
import server/scenarios { checkpoint, run_command, write_bytes }

with scenarios

const hall_file = `
  {
    "terms": {"increment": 10, "activity_percent": 75, "period_seconds": 60, "quiet_seconds": 90},
    "stalls": [
      {"name": "A1", "points": 3, "opening_price": 300},
      {"name": "A2", "points": 2, "opening_price": 200},
      {"name": "B1", "points": 1, "opening_price": 100}
    ],
    "bidders": [
      {"name": "ann", "allowance": 5, "budget": 900},
      {"name": "bob", "allowance": 4, "budget": 700}
    ]
  }
  `

fn with_server(scenario: fn()) {
  scenarios.run(
    main,
    settings: ["--listen", "127.0.0.1:8090", "--hall", "hall.json"],
    files: [("hall.json", hall_file)],
    scenario,
  )
}

// Sends a line on the named connection, which stays open, and returns the lines that arrive.
fn send(connection: Str, line: Str) -> List<Text> {
  write_bytes(connection, "{line}\n", 1s).bytes().utf8_lossy().lines().map(each => copy each)
}

test "a watcher is sent the board" {
  with_server(() => {
    expect send("watcher", "WATCH") == [
      "BOARD stalls=3 increment=10 activity_percent=75 period_seconds=60 quiet_seconds=90",
      "STALL A1 points=3 ask=300",
      "STALL A2 points=2 ask=200",
      "STALL B1 points=1 ask=100",
    ]
  })
}

test "a first line that isn't a greeting closes the connection" {
  with_server(() => {
    reply = write_bytes("stranger", "HELLO\nWATCH\n", 1s)
    expect reply.bytes() == "BYE syntax\n"
    expect reply.is_closed()
  })
}

test "a bad hall file stops the server from starting, and the error says why" {
  bad_file = hall_file.replace("A2", "A1")
  scenarios.run(main, autostart: false, files: [("hall.json", bad_file)], () => {
    outcome = run_command("--listen 127.0.0.1:8090 --hall hall.json")
    expect outcome.exit_code == 2
    expect outcome.stderr.contains("has two stalls with the same name")
  })
}
