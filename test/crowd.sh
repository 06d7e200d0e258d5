#!/bin/bash
# Checks that watchers can't use up the server's connections and keep a bidder out.
# The test runner sets PROGRAM and PORT.
set -e
trap 'kill "$pid" 2> /dev/null || true' EXIT

cat > hall.json <<'END'
{
  "terms": { "increment": 1, "activity_percent": 50, "period_seconds": 600, "quiet_seconds": 600 },
  "stalls": [{ "name": "A1", "points": 1, "opening_price": 1 }],
  "bidders": [{ "name": "ann", "allowance": 1, "budget": 1 }]
}
END

export TOKENS=auctioneer:long-token-of-auctioneer,ann:long-token-of-ann
mkfifo ready
(ulimit -n 200 && exec "$PROGRAM" --listen "127.0.0.1:$PORT" --hall hall.json > ready) &
pid=$!
exec 3< ready
read -r -t 30 _ <&3

# Opens a connection that stays open, sends $1 on it, and sets `first` to the first line it gets.
greet() {
  exec {socket}<> "/dev/tcp/127.0.0.1/$PORT"
  printf '%s\n' "$1" >&"$socket"
  read -r -t 30 first <&"$socket"
}

for _ in $(seq 200); do
  greet WATCH
  [[ $first = BOARD* ]] || break
done
[ "$first" = 'BYE full' ] || { echo "the last watcher got: $first"; exit 1; }

greet 'LOGIN long-token-of-ann'
[[ $first = BOARD* ]] || { echo "the bidder got: $first"; exit 1; }
