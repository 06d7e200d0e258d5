#!/usr/bin/env python3
"""Thousands of watchers keep asking the built server for the largest board, while one trader bids.

This measures time and needs 20,000 open files, so the gate doesn't run it. After `stet build`:

    PROGRAM=$PWD/tmp/main slow/flood.py
"""
import multiprocessing
import os
import selectors
import sys
import time

sys.path.append(os.path.join(os.path.dirname(__file__), "../test"))
from rig import Client, Server, group_bid, hall_of

WATCHERS = 7000
STALLS = [f"{number:s>32}" for number in range(1000)]


def watch(server):
    watcher = Client(server, "WATCH")
    assert watcher.reply() == "OK"
    return watcher.socket


def flood(watchers):
    selector = selectors.DefaultSelector()
    for watcher in watchers:
        watcher.sendall(b"BOARD\n" * 1000)
        selector.register(watcher, selectors.EVENT_READ)

    buffer, end = bytearray(1 << 20), time.monotonic() + 60
    while time.monotonic() < end:
        for key, _ in selector.select(1):
            key.fileobj.recv_into(buffer)


def slowest_bid(server):
    ann = server.log_in("ann")
    assert server.log_in("auctioneer").ask("OPEN") == "OK"
    assert ann.ask(group_bid(STALLS[5:])) == "OK bid=1"
    watchers = [watch(server) for _ in range(WATCHERS)]
    flooder = multiprocessing.get_context("fork").Process(target=flood, args=[watchers], daemon=True)
    flooder.start()

    slowest = 0
    for stall in STALLS[:5]:
        time.sleep(1)
        began = time.monotonic()
        assert (reply := ann.ask(f"BID {stall}=1")).startswith("OK"), reply
        slowest = max(slowest, time.monotonic() - began)

    flooder.kill()
    return slowest


hall = hall_of([(name, 1, 1) for name in STALLS], [("ann", 1000, 1000)])
with Server(hall, max_files=20_000, timeout=60) as server:
    seconds = slowest_bid(server)
    print(f"the slowest bid took {seconds:.3f} s")
    assert seconds < 1
    server.process.terminate()
    assert server.process.wait(10) == 0
