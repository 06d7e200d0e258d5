#!/bin/bash
# Runs a short auction on the built server, through a frozen process, a kill and a shutdown.
# The test runner sets PROGRAM and PORT.
set -e
trap 'kill -9 "$pid" 2> /dev/null || true' EXIT

cat > hall.json <<'END'
{
  "terms": { "increment": 10, "activity_percent": 75, "period_seconds": 600, "quiet_seconds": 8 },
  "stalls": [
    { "name": "A1", "points": 3, "opening_price": 300 },
    { "name": "A2", "points": 2, "opening_price": 200 }
  ],
  "bidders": [
    { "name": "ann", "allowance": 5, "budget": 900 },
    { "name": "bob", "allowance": 4, "budget": 700 }
  ]
}
END

export TOKENS=auctioneer:long-token-of-auctioneer,ann:long-token-of-ann,bob:long-token-of-bob
mkfifo ready

# Reads from the connection $1 until the line $2 arrives, and exits with an error if it doesn't.
await() {
  while read -r -t 30 line <&"$1"; do
    [ "$line" != "$2" ] || return 0
  done
  echo "never got: $2"
  exit 1
}

# Sends the request $2 on the connection $1, and waits for the reply $3.
ask() {
  printf '%s\n' "$2" >&"$1"
  await "$1" "$3"
}

# Starts the server, and sets `auctioneer`, `ann` and `bob` to their connections.
start_server() {
  "$PROGRAM" --listen "127.0.0.1:$PORT" --hall hall.json > ready &
  pid=$!
  exec {output}< ready
  await "$output" "listening on 127.0.0.1:$PORT"
  for name in auctioneer ann bob; do
    exec {socket}<> "/dev/tcp/127.0.0.1/$PORT"
    printf -v "$name" %s "$socket"
    ask "$socket" "LOGIN long-token-of-$name" OK
  done
}

start_server
ask "$auctioneer" OPEN OK
ask "$ann" 'BID A1=300 A2=250' 'OK bid=1'
await "$bob" 'SHOUT 1 ann A1=300 A2=250'

# The server is frozen for longer than the quiet time, so it mustn't close when it wakes.
kill -STOP "$pid"
sleep 9
kill -CONT "$pid"
sleep 0.5
ask "$bob" 'BID A1=305' 'REFUSED too_low A1 ask=310'
ask "$bob" 'BID A1=310' 'OK bid=2'

kill -9 "$pid"
wait "$pid" 2> /dev/null || true
start_server
ask "$ann" 'BID A2=200' 'OK bid=3'
await "$auctioneer" 'SOLD A1 to=bob price=310'
await "$auctioneer" 'SOLD A2 to=ann price=200'
ask "$bob" 'BID A2=210' 'REFUSED closed'

kill "$pid"
await "$ann" 'BYE stopping'
wait "$pid" || { echo "it didn't exit cleanly on SIGTERM"; exit 1; }
