#!/usr/bin/env python3
"""Tries to keep bidders out of the built server, which is given room for 125 connections."""
import contextlib
import time

from rig import Client, Server, hall_of, login_line

MAX_FILES = 200
BIDDERS = [f"bidder-{number}" for number in range(50)]


def small_server(bidders):
    return Server(hall_of([("A1", 1, 1)], [(name, 1, 1) for name in bidders]), MAX_FILES)


def greet(server, greeting):
    """Returns a new client, and the first line that it's sent."""
    client = Client(server, greeting)
    return client, client.lines.readline().strip()


def keep_talking(clients):
    for client in clients:
        with contextlib.suppress(ConnectionError):
            client.socket.send(b"x")


def refuse_to_leave(server, greeting):
    """Strangers are told to go, and keep sending bytes. A bidder has to get in all the while."""
    strangers = []
    for number in range(2 * MAX_FILES):
        strangers.append(greet(server, greeting)[0])
        keep_talking(strangers)
        time.sleep(0.002)
        server.log_in(BIDDERS[number % len(BIDDERS)]).close()


def take_every_seat(server, bidders):
    """Watchers and one bidder take all that they can. Everyone still has to get in."""
    rival, *others = bidders
    clients, answers = [], []
    for _ in range(MAX_FILES):
        watcher, answer = greet(server, "WATCH")
        answers.append(answer)
        clients += [watcher, server.log_in(rival)]

    assert next(each for each in answers if not each.startswith("BOARD")) == "BYE full"
    clients += [server.log_in(name) for name in others + ["auctioneer"]]


# With one bidder, watchers have half of the connections. With 50, they have what's left over.
for bidders in [BIDDERS[:1], BIDDERS]:
    with small_server(bidders) as server:
        take_every_seat(server, bidders)

# These are all the ways that a stranger can get a BYE while still sending.
for greeting in ["WATCH", "HELLO", login_line("nobody"), "x" * 20_000]:
    with small_server(BIDDERS) as server:
        refuse_to_leave(server, greeting)
