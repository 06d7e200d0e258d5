#!/usr/bin/env python3
"""Ann signs in to the built server while her old connections linger."""
import contextlib

from rig import Client, Server, group_bid, login_line, raises, within
from wide_hall import ALLOWANCES, STALLS, wide_hall


def bidders(count):
    return ALLOWANCES | {f"bidder-{number}": 1 for number in range(count - len(ALLOWANCES))}


def expect_replaced(client):
    assert client.reply() == "BYE replaced"
    assert client.lines.read() == ""


def expect_closed(client):
    """It may be cut off anywhere. This times out if it's still open."""
    with contextlib.suppress(ConnectionResetError):
        client.lines.read()


def replace_silent_connections():
    with Server(wide_hall(bidders(1000))) as server:
        first, second, bob = (server.log_in(name) for name in ["ann", "ann", "bob"])
        assert server.log_in("auctioneer").ask("OPEN") == "OK"
        assert first.ask("BID S0=1") == "OK bid=1"
        assert Client(server, login_line("anne")).reply() == "BYE bad_token"
        assert [client.ask("BOARD") for client in [second, first]] == ["OK", "OK"]

        third = Client(server, login_line("ann"))
        heard = third.read_to(("OK", "BYE"))
        assert heard[-1] == "OK", heard
        assert "STALL S0 points=1 ask=2 leader=ann price=1 bid=1" in heard
        expect_replaced(first)
        assert [client.ask("BOARD") for client in [second, bob]] == ["OK", "OK"]
        assert third.ask("RAISE S0=2") == "OK bid=2"

        fourth = server.log_in("ann")
        expect_replaced(second)
        assert [client.ask("BOARD") for client in [third, fourth]] == ["OK", "OK"]


def replace_stalled_connections():
    with Server(wide_hall(bidders(1000) | {"cat": 1000})) as server:
        anns = [server.log_in("ann") for _ in range(2)]
        cat = server.log_in("cat")
        assert server.log_in("auctioneer").ask("OPEN") == "OK"
        for request in [group_bid(STALLS), *raises("S0", 200)]:  # This is 10 MB of news.
            assert cat.ask(request).startswith("OK")

        for _ in range(11):
            with within(2):
                anns.append(server.log_in("ann"))

        for ann in anns[:2]:
            expect_closed(ann)
        for ann in anns[2:-2]:
            expect_replaced(ann)
        assert [ann.ask("BOARD") for ann in anns[-2:]] == ["OK", "OK"]


def replace_in_a_full_house():
    """Watchers and people hold all the connections that they may."""
    people = [*bidders(50), "auctioneer"]
    with Server(wide_hall(bidders(50)), max_files=200) as server:
        watchers = []
        while (watcher := Client(server, "WATCH")).reply() == "OK":
            watchers.append(watcher)

        firsts, seconds = ([server.log_in(name) for name in people] for _ in range(2))
        thirds = []
        for name, first in zip(people, firsts):
            thirds.append(server.log_in(name))
            expect_replaced(first)

        assert watchers and Client(server, "WATCH").reply() == "BYE full"
        assert {client.ask("BOARD") for client in watchers + seconds + thirds} == {"OK"}


replace_silent_connections()
replace_stalled_connections()
replace_in_a_full_house()
