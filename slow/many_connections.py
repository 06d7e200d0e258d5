#!/usr/bin/env python3
"""Ann floods the built server with raises of a large group, while Bob bids and 1,000 watchers read.

This measures time and takes all of a machine, so the gate doesn't run it. After `stet build`:

    PROGRAM=$PWD/tmp/main slow/many_connections.py [ANN'S CONNECTIONS [WATCHERS]]
"""
import multiprocessing
import os
import re
import selectors
import sys
import time

sys.path.append(os.path.join(os.path.dirname(__file__), "../test"))
from rig import Client, Server, group_bid, raises
from wide_hall import STALLS, wide_hall

CONNECTIONS = int(sys.argv[1]) if len(sys.argv) > 1 else 30
WATCHERS = int(sys.argv[2]) if len(sys.argv) > 2 else 1000
SECONDS = 35
processes = multiprocessing.get_context("fork")
results = processes.Queue()


def read_until(end, clients, pattern=None):
    """Reads all that they're sent, and returns whatever matches the pattern in a whole line."""
    selector = selectors.DefaultSelector()
    for client in clients:
        selector.register(client.socket, selectors.EVENT_READ, bytearray(b"\n"))

    found, buffer = [], memoryview(bytearray(1 << 20))
    while time.monotonic() < end:
        for key, _ in selector.select(0.1):
            size = key.fileobj.recv_into(buffer)
            assert size > 0, "a connection was closed"
            if pattern:
                key.data.extend(buffer[:size])
                whole = key.data.rfind(b"\n")
                found += re.findall(pattern, key.data[:whole])
                del key.data[:whole]
    return found


def listen(name, *arguments):
    work = lambda: results.put((name, read_until(*arguments)))
    processes.Process(target=work, daemon=True).start()


def slowest_raise(bob, end):
    slowest, price = 0, 1
    while (began := time.monotonic()) < end:
        price += 1
        assert (reply := bob.ask(f"RAISE S999={price}")).startswith("OK"), reply
        slowest = max(slowest, time.monotonic() - began)
        time.sleep(max(began + 0.2 - time.monotonic(), 0))
    return slowest


with Server(wide_hall(period=10, quiet=600), max_files=19_000) as server:
    watchers = [Client(server, "WATCH") for _ in range(WATCHERS)]
    assert all(watcher.reply() == "OK" for watcher in watchers)
    anns = [server.log_in("ann") for _ in range(CONNECTIONS)]
    bob, auctioneer = server.log_in("bob"), server.log_in("auctioneer")
    assert auctioneer.ask("OPEN") == "OK"
    end = time.monotonic() + SECONDS
    listen("watchers", end, watchers)
    listen("auctioneer", end, [auctioneer], rb"\nSHOUT (\d+)")
    assert anns[0].ask(group_bid(STALLS[:999])) == "OK bid=1"
    assert bob.ask("BID S999=1") == "OK bid=2"

    for ann, stall in zip(anns, STALLS):
        ann.send(*raises(stall, 1001))
    listen("ann", end, anns, rb"\n(OK|REFUSED|UNSURE|BYE)")
    slowest = slowest_raise(bob, end)
    cat = server.log_in("cat")
    clock, standing = cat.board_line("CLOCK"), cat.board_line("YOU")
    heard = dict(results.get(timeout=30) for _ in range(3))

shouts = [int(number) for number in heard["auctioneer"]]
print(f"Bob waited up to {slowest:.2f} s, the auctioneer heard {len(shouts)} of {shouts[-1]} bids")
print(clock, standing, sep="\n")
assert slowest < 1
assert shouts == list(range(1, len(shouts) + 1))
assert " period=4 " in clock and " allowance=0 " in standing
assert set(heard["ann"]) == {b"OK"}
