#!/usr/bin/env python3
"""Ann signs in to the built server while her old connections linger. The test runner sets PROGRAM."""
import contextlib

from wide_hall import ALLOWANCES, STALLS, Client, group_bid, log_in, raises, running_server, within


def bidders(count):
    return ALLOWANCES | {f"bidder-{number}": 1 for number in range(count - len(ALLOWANCES))}


def expect_replaced(client):
    assert client.reply() == "BYE replaced"
    assert client.lines.read() == ""


def expect_closed(client):
    """It may be cut off anywhere. This times out if it's still open."""
    with contextlib.suppress(ConnectionResetError):
        client.lines.read()


def replace_silent_connections():
    with running_server(period=600, quiet=600, allowances=bidders(1000)) as port:
        first, second, bob = (log_in(port, name) for name in ["ann", "ann", "bob"])
        assert log_in(port, "auctioneer").ask("OPEN") == "OK"
        assert first.ask("BID S0=1") == "OK bid=1"
        assert Client(port, "LOGIN long-token-of-anne").reply() == "BYE bad_token"
        assert [client.ask("BOARD") for client in [second, first]] == ["OK", "OK"]

        third = Client(port, "LOGIN long-token-of-ann")
        heard = third.read_to(("OK", "BYE"))
        assert heard[-1] == "OK", heard
        assert "STALL S0 points=1 ask=2 leader=ann price=1 bid=1" in heard
        expect_replaced(first)
        assert [client.ask("BOARD") for client in [second, bob]] == ["OK", "OK"]
        assert third.ask("RAISE S0=2") == "OK bid=2"

        fourth = log_in(port, "ann")
        expect_replaced(second)
        assert [client.ask("BOARD") for client in [third, fourth]] == ["OK", "OK"]


def replace_stalled_connections():
    with running_server(period=600, quiet=600, allowances=bidders(1000) | {"cat": 1000}) as port:
        anns = [log_in(port, "ann") for _ in range(2)]
        cat = log_in(port, "cat")
        assert log_in(port, "auctioneer").ask("OPEN") == "OK"
        for request in [group_bid(STALLS), *raises("S0", 200)]:  # This is 10 MB of news.
            assert cat.ask(request).startswith("OK")

        for _ in range(11):
            with within(2):
                anns.append(log_in(port, "ann"))

        for ann in anns[:2]:
            expect_closed(ann)
        for ann in anns[2:-2]:
            expect_replaced(ann)
        assert [ann.ask("BOARD") for ann in anns[-2:]] == ["OK", "OK"]


def replace_in_a_full_house():
    """Watchers and people hold all the connections that they may."""
    people = [*bidders(50), "auctioneer"]
    with running_server(period=600, quiet=600, allowances=bidders(50), max_files=200) as port:
        watchers = []
        while (watcher := Client(port, "WATCH")).reply() == "OK":
            watchers.append(watcher)

        firsts, seconds = ([log_in(port, name) for name in people] for _ in range(2))
        thirds = []
        for name, first in zip(people, firsts):
            thirds.append(log_in(port, name))
            expect_replaced(first)

        assert watchers and Client(port, "WATCH").reply() == "BYE full"
        assert {client.ask("BOARD") for client in watchers + seconds + thirds} == {"OK"}


replace_silent_connections()
replace_stalled_connections()
replace_in_a_full_house()
