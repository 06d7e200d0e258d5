#!/usr/bin/env python3
"""Tries to keep bidders out of the built server, which is given room for 125 connections.

The test runner sets PROGRAM and PORT.
"""
import contextlib
import json
import os
import resource
import socket
import subprocess
import tempfile
import time

MAX_FILES = 200
PORT = int(os.environ["PORT"])
BIDDERS = [f"bidder-{number}" for number in range(50)]


def write_hall():
    terms = {"increment": 1, "activity_percent": 50, "period_seconds": 600, "quiet_seconds": 600}
    stalls = [{"name": "A1", "points": 1, "opening_price": 1}]
    bidders = [{"name": name, "allowance": 1, "budget": 1} for name in BIDDERS]
    with open("hall.json", "w") as file:
        json.dump({"terms": terms, "stalls": stalls, "bidders": bidders}, file)


@contextlib.contextmanager
def running_server():
    tokens = ",".join(f"{name}:token-of-{name}" for name in BIDDERS + ["auctioneer"])
    address, data = f"127.0.0.1:{PORT}", tempfile.mkdtemp(dir=".")
    server = subprocess.Popen(
        [os.environ["PROGRAM"], "--listen", address, "--hall", "hall.json", "--data", data],
        env={**os.environ, "TOKENS": tokens},
        stdout=subprocess.PIPE,
        preexec_fn=lambda: resource.setrlimit(resource.RLIMIT_NOFILE, (MAX_FILES, MAX_FILES)),
    )
    try:
        server.stdout.readline()
        yield
    finally:
        server.kill()
        server.wait()


def greet(greeting):
    """Returns a new connection, and the first line that it's sent."""
    client = socket.create_connection(("127.0.0.1", PORT), timeout=30)
    client.sendall(f"{greeting}\n".encode())
    return client, client.makefile().readline().strip()


def log_in(name):
    client, first = greet(f"LOGIN token-of-{name}")
    assert first.startswith("BOARD"), f"{name} got: {first}"
    return client


def keep_talking(clients):
    for client in clients:
        with contextlib.suppress(ConnectionError):
            client.send(b"x")


def refuse_to_leave(greeting):
    """Strangers are told to go, and keep sending bytes. A bidder has to get in all the while."""
    strangers = []
    for number in range(2 * MAX_FILES):
        strangers.append(greet(greeting)[0])
        keep_talking(strangers)
        time.sleep(0.002)
        log_in(BIDDERS[number % len(BIDDERS)]).close()


def take_every_seat():
    """Watchers and one bidder take all that they can. Everyone else still has to get in."""
    rival, *others = BIDDERS
    greetings = ["WATCH", f"LOGIN token-of-{rival}"] * MAX_FILES
    clients = [greet(greeting)[0] for greeting in greetings]
    clients += [log_in(name) for name in others + ["auctioneer"]]


write_hall()
with running_server():
    take_every_seat()

# These are all the ways that a stranger can get a BYE while still sending.
for greeting in ["WATCH", "HELLO", "LOGIN not-a-token", "x" * 20_000]:
    with running_server():
        refuse_to_leave(greeting)
