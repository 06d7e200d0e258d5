#!/usr/bin/env python3
"""Runs the largest hall, with the longest names and prices, on the built server.

Every bidder connects, one bids on every stall as a group, and then the rest all shout at once.
In a second auction, every stall is repriced for a round of singles, and nearly all are then sold.
In a third, a stall of that group is raised, and then a hundred others bid and raise at once.
The test runner sets PROGRAM and PORT.
"""
import json
import os
import resource
import socket
import subprocess

SIZE = 1000
MAX_MONEY = 10**12
PORT = int(os.environ["PORT"])
STALLS = [f"{number:s>32}" for number in range(SIZE)]
BIDDERS = [f"{number:b>32}" for number in range(SIZE)]


class Client:
    def __init__(self, name):
        self.socket = socket.create_connection(("127.0.0.1", PORT), timeout=60)
        self.lines = self.socket.makefile()
        self.stalls = {}
        assert self.ask(f"LOGIN token-of-{name}") == "OK"

    def send(self, line):
        self.socket.sendall(f"{line}\n".encode())

    def reply(self):
        for line in self.lines:
            if line.startswith("STALL"):
                self.stalls[line.split()[1]] = line
            elif line.startswith(("OK", "REFUSED", "UNSURE", "BYE")):
                return line.strip()

    def await_close(self):
        assert "CLOCK closed\n" in self.lines

    def ask(self, line):
        self.send(line)
        return self.reply()


def start_server(data):
    tokens = ",".join(f"{name}:token-of-{name}" for name in BIDDERS + ["auctioneer"])
    flags = ["--listen", f"127.0.0.1:{PORT}", "--hall", "hall.json", "--data", data]
    server = subprocess.Popen(
        [os.environ["PROGRAM"], *flags],
        env={**os.environ, "TOKENS": tokens},
        stdout=subprocess.PIPE,
    )
    server.stdout.readline()
    return server


def write_hall(quiet=600):
    terms = {"increment": 1, "activity_percent": 50, "period_seconds": 600, "quiet_seconds": quiet}
    stalls = [{"name": name, "points": 10**6, "opening_price": 1} for name in STALLS]
    bidders = [{"name": name, "allowance": 10**9, "budget": MAX_MONEY} for name in BIDDERS]
    with open("hall.json", "w") as file:
        json.dump({"terms": terms, "stalls": stalls, "bidders": bidders}, file)


def bid_on_everything(client, price):
    return client.ask("BID " + " ".join(f"{stall}={price}" for stall in STALLS))


def run_auction():
    auctioneer = Client("auctioneer")
    first, *rest = [Client(name) for name in BIDDERS]
    assert auctioneer.ask("OPEN") == "OK"
    assert bid_on_everything(first, MAX_MONEY) == "REFUSED over_budget"
    assert bid_on_everything(first, MAX_MONEY // SIZE) == "OK bid=1"

    for client, stall in zip(rest, STALLS):
        client.send(f"BID {stall}={MAX_MONEY}")
    replies = {client.reply() for client in rest}
    assert replies == {f"OK bid={number}" for number in range(2, SIZE + 1)}

    # The auctioneer has read nothing meanwhile, and catches up ahead of this reply.
    assert auctioneer.ask("OPEN") == "REFUSED already_open"
    for stall, bidder in zip(STALLS, BIDDERS[1:]):
        assert f"leader={bidder} price={MAX_MONEY}" in auctioneer.stalls[stall]
    assert auctioneer.stalls[STALLS[-1]].endswith("ask=1\n")
    return auctioneer.stalls


def run_rounds():
    auctioneer = Client("auctioneer")
    first, *rest = [Client(name) for name in BIDDERS]
    assert auctioneer.ask("OPEN") == "OK"
    auctioneer.await_close()
    prices = " ".join(f"{stall}={MAX_MONEY}" for stall in STALLS)
    assert auctioneer.ask(f"REOFFER SINGLES {prices}") == "OK"
    assert bid_on_everything(first, MAX_MONEY) == "REFUSED no_groups"

    for client, stall in zip(rest, STALLS):
        client.send(f"BID {stall}={MAX_MONEY}")
    assert {client.reply() for client in rest} == {f"OK bid={number}" for number in range(1, SIZE)}

    auctioneer.await_close()
    assert auctioneer.ask("REOFFER") == "OK"
    for stall, bidder in zip(STALLS, BIDDERS[1:]):
        assert auctioneer.stalls[stall].endswith(f"sold_to={bidder} price={MAX_MONEY}\n")
    assert auctioneer.stalls[STALLS[-1]].endswith("ask=1\n")
    return auctioneer.stalls


def run_raises():
    bidders = BIDDERS[:101]  # Reading all that 1,000 are sent would take this script past a minute.
    auctioneer = Client("auctioneer")
    first, *rest = [Client(name) for name in bidders]
    assert auctioneer.ask("OPEN") == "OK"
    assert bid_on_everything(first, 1) == "OK bid=1"
    most = MAX_MONEY - (SIZE - 1)
    assert first.ask(f"RAISE {STALLS[-1]}={most + 1}") == "REFUSED over_budget"
    assert first.ask(f"RAISE {STALLS[-1]}={most}") == "OK bid=2"
    assert all(line.endswith(" bid=2\n") for line in first.stalls.values())

    for client, stall in zip(rest, STALLS):
        client.send(f"BID {stall}=2\nRAISE {stall}={MAX_MONEY}")
    replies = {client.reply() for client in rest for _ in range(2)}
    assert replies == {f"OK bid={number}" for number in range(3, 3 + 2 * len(rest))}

    assert auctioneer.ask("OPEN") == "REFUSED already_open"
    for stall, bidder in zip(STALLS, bidders[1:]):
        assert f"leader={bidder} price={MAX_MONEY}" in auctioneer.stalls[stall]
    assert auctioneer.stalls[STALLS[-1]].endswith("ask=1\n")
    return auctioneer.stalls


def check(run, data):
    server = start_server(data)
    try:
        stalls = run()
        server.kill()
        server.wait()
        server = start_server(data)
        assert Client("auctioneer").stalls == stalls
    finally:
        server.kill()
        server.wait()


_, most_files = resource.getrlimit(resource.RLIMIT_NOFILE)
resource.setrlimit(resource.RLIMIT_NOFILE, (min(4096, most_files), most_files))
write_hall()
check(run_auction, "auction")
check(run_raises, "raises")
write_hall(quiet=8)
check(run_rounds, "rounds")
