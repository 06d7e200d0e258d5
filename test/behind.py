#!/usr/bin/env python3
"""Bob bids on the built server while he's far behind on the news."""
import concurrent.futures
import time

from rig import Server, group_bid, raises, within
from wide_hall import STALLS, wide_hall

UNSOLD = [f"UNSOLD {stall}" for stall in STALLS[1:]]
RESULTS = ["SOLD S0 to=bob price=50000", *UNSOLD, "CLOCK closed"]


def open_with_news(server, stalls, last_price):
    """Ann bids and raises, and keeps up with the news of that. Bob reads none of it."""
    ann, bob, auctioneer = (server.log_in(name) for name in ["ann", "bob", "auctioneer"])
    opened = time.monotonic()
    assert auctioneer.ask("OPEN") == "OK"
    assert ann.ask(group_bid(stalls)) == "OK bid=1"
    ann.send(*raises("S0", last_price))
    for number in range(2, last_price + 1):
        assert ann.reply() == f"OK bid={number}"
    return ann, bob, opened


def sleep_until(moment):
    time.sleep(max(moment - time.monotonic(), 0))


def read_slowly(client, bytes_per_second, until):
    while time.monotonic() < until:
        client.lines.read(bytes_per_second // 10)
        time.sleep(0.1)


def bid_before_the_close(bytes_per_second):
    with Server(wide_hall(period=60, quiet=8)) as server:
        ann, bob, opened = open_with_news(server, STALLS, 11)
        read_slowly(bob, bytes_per_second, opened + 1)
        sent = time.monotonic()
        bob.send("BID S0=50000")
        with within(2):
            assert ann.read_to(("SHOUT", "SOLD"))[-1] == "SHOUT 12 bob S0=50000"

        read_slowly(bob, bytes_per_second, sent + 7)
        assert ann.read_to("CLOCK closed")[-len(RESULTS):] == RESULTS
        assert 8 <= time.monotonic() - sent < 10
        read_slowly(bob, bytes_per_second, opened + 12)
        assert bob.reply() == "OK bid=12"


def bid_before_the_period_ends():
    with Server(wide_hall(period=10, quiet=180)) as server:
        ann, bob, opened = open_with_news(server, STALLS, 11)
        sleep_until(opened + 1)
        bob.send("BID S0=50000", "BID S0=55000", "RAISE S0=60000")
        with within(2):
            for shout in ["SHOUT 12 bob S0=50000", "SHOUT 13 bob S0=60000"]:
                assert ann.read_to(("SHOUT", "CLOCK open period=2"))[-1] == shout

        ann.read_to("CLOCK open period=2")
        assert 10 <= time.monotonic() - opened < 12
        sleep_until(opened + 12)
        replies = [bob.reply() for _ in range(3)]
        assert replies == ["OK bid=12", "REFUSED already_leading S0", "OK bid=13"]
        assert " allowance=1 " in bob.board_line("YOU")


def bid_after_many_small_raises():
    with Server(wide_hall(period=60, quiet=8)) as server:
        ann, bob, _ = open_with_news(server, ["S0"], 5001)
        bob.send("BID S0=50000")
        assert ann.read_to(("SHOUT", "SOLD"))[-1] == "SHOUT 5002 bob S0=50000"
        assert ann.read_to("CLOCK closed")[-len(RESULTS):] == RESULTS
        assert bob.reply() == "OK bid=5002"


with concurrent.futures.ThreadPoolExecutor(4) as pool:
    runs = [
        pool.submit(bid_before_the_close, 16_000),
        pool.submit(bid_before_the_close, 0),
        pool.submit(bid_before_the_period_ends),
        pool.submit(bid_after_many_small_raises),
    ]
    for run in runs:
        run.result()
