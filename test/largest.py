#!/usr/bin/env python3
"""Runs the largest hall, with the longest names and prices, on the built server.

Every bidder connects, one bids on every stall as a group, and then the rest all shout at once.
In a second auction, every stall is repriced for a round of singles, and nearly all are then sold.
In a third, a stall of that group is raised, and then a hundred others bid and raise at once.
"""
from rig import Client, Server, group_bid, hall_of

SIZE = 1000
MAX_MONEY = 10**12
STALLS = [f"{number:s>32}" for number in range(SIZE)]
BIDDERS = [f"{number:b>32}" for number in range(SIZE)]


class Follower(Client):
    """Keeps the latest line that it has read for each stall."""

    def __init__(self, server, greeting):
        super().__init__(server, greeting)
        self.stalls = {}

    def read_to(self, start):
        heard = super().read_to(start)
        self.stalls |= {line.split()[1]: line for line in heard if line.startswith("STALL")}
        return heard


def run_auction(server):
    auctioneer = server.log_in("auctioneer", Follower)
    first, *rest = [server.log_in(name) for name in BIDDERS]
    assert auctioneer.ask("OPEN") == "OK"
    assert first.ask(group_bid(STALLS, MAX_MONEY)) == "REFUSED over_budget"
    assert first.ask(group_bid(STALLS, MAX_MONEY // SIZE)) == "OK bid=1"

    for client, stall in zip(rest, STALLS):
        client.send(f"BID {stall}={MAX_MONEY}")
    replies = {client.reply() for client in rest}
    assert replies == {f"OK bid={number}" for number in range(2, SIZE + 1)}

    # The auctioneer has read nothing meanwhile, and catches up ahead of this reply.
    assert auctioneer.ask("OPEN") == "REFUSED already_open"
    for stall, bidder in zip(STALLS, BIDDERS[1:]):
        assert f"leader={bidder} price={MAX_MONEY}" in auctioneer.stalls[stall]
    assert auctioneer.stalls[STALLS[-1]].endswith("ask=1")
    return auctioneer.stalls


def run_rounds(server):
    auctioneer = server.log_in("auctioneer", Follower)
    first, *rest = [server.log_in(name) for name in BIDDERS]
    assert auctioneer.ask("OPEN") == "OK"
    auctioneer.read_to("CLOCK closed")
    prices = " ".join(f"{stall}={MAX_MONEY}" for stall in STALLS)
    assert auctioneer.ask(f"REOFFER SINGLES {prices}") == "OK"
    assert first.ask(group_bid(STALLS, MAX_MONEY)) == "REFUSED no_groups"

    for client, stall in zip(rest, STALLS):
        client.send(f"BID {stall}={MAX_MONEY}")
    assert {client.reply() for client in rest} == {f"OK bid={number}" for number in range(1, SIZE)}

    auctioneer.read_to("CLOCK closed")
    assert auctioneer.ask("REOFFER") == "OK"
    for stall, bidder in zip(STALLS, BIDDERS[1:]):
        assert auctioneer.stalls[stall].endswith(f"sold_to={bidder} price={MAX_MONEY}")
    assert auctioneer.stalls[STALLS[-1]].endswith("ask=1")
    return auctioneer.stalls


def run_raises(server):
    bidders = BIDDERS[:101]  # Reading all that 1,000 are sent would take this script past a minute.
    auctioneer = server.log_in("auctioneer", Follower)
    first, *rest = [server.log_in(name, Follower) for name in bidders]
    assert auctioneer.ask("OPEN") == "OK"
    assert first.ask(group_bid(STALLS, 1)) == "OK bid=1"
    most = MAX_MONEY - (SIZE - 1)
    assert first.ask(f"RAISE {STALLS[-1]}={most + 1}") == "REFUSED over_budget"
    assert first.ask(f"RAISE {STALLS[-1]}={most}") == "OK bid=2"
    assert all(line.endswith(" bid=2") for line in first.stalls.values())

    for client, stall in zip(rest, STALLS):
        client.send(f"BID {stall}=2", f"RAISE {stall}={MAX_MONEY}")
    replies = {client.reply() for client in rest for _ in range(2)}
    assert replies == {f"OK bid={number}" for number in range(3, 3 + 2 * len(rest))}

    assert auctioneer.ask("OPEN") == "REFUSED already_open"
    for stall, bidder in zip(STALLS, bidders[1:]):
        assert f"leader={bidder} price={MAX_MONEY}" in auctioneer.stalls[stall]
    assert auctioneer.stalls[STALLS[-1]].endswith("ask=1")
    return auctioneer.stalls


def check(run, quiet=600):
    """`run` returns the stalls as it left them, and they have to be the same after a kill."""
    stalls = [(name, 10**6, 1) for name in STALLS]
    bidders = [(name, 10**9, MAX_MONEY) for name in BIDDERS]
    with Server(hall_of(stalls, bidders, quiet=quiet), timeout=60) as server:
        before = run(server)
        server.restart()
        assert server.log_in("auctioneer", Follower).stalls == before


check(run_auction)
check(run_raises)
check(run_rounds, quiet=8)
