#!/usr/bin/env python3
"""Thousands of watchers keep asking the built server for the largest board, while one trader bids.

This measures time and needs 20,000 open files, so the gate doesn't run it. After `stet build`:

    PROGRAM=$PWD/tmp/main PORT=9000 slow/flood.py
"""
import json
import multiprocessing
import os
import resource
import selectors
import socket
import subprocess
import tempfile
import time

WATCHERS = 7000
PORT = int(os.environ["PORT"])
STALLS = [f"{number:s>32}" for number in range(1000)]


def start_server(folder):
    terms = {"increment": 1, "activity_percent": 50, "period_seconds": 600, "quiet_seconds": 600}
    stalls = [{"name": name, "points": 1, "opening_price": 1} for name in STALLS]
    bidders = [{"name": "ann", "allowance": 1000, "budget": 1000}]
    with open(f"{folder}/hall.json", "w") as file:
        json.dump({"terms": terms, "stalls": stalls, "bidders": bidders}, file)

    server = subprocess.Popen(
        [os.environ["PROGRAM"], "--listen", f"127.0.0.1:{PORT}", "--hall", "hall.json"],
        env={**os.environ, "TOKENS": "auctioneer:long-token-of-auctioneer,ann:long-token-of-ann"},
        stdout=subprocess.PIPE,
        cwd=folder,
    )
    server.stdout.readline()
    return server


def ask(client, line):
    client.sendall(f"{line}\n".encode())
    reply = next(each for each in client.makefile() if each.startswith(("OK", "REFUSED", "BYE")))
    assert reply.startswith("OK"), reply


def connect(greeting):
    client = socket.create_connection(("127.0.0.1", PORT), timeout=60)
    ask(client, greeting)
    return client


def flood(watchers):
    selector = selectors.DefaultSelector()
    for watcher in watchers:
        watcher.sendall(b"BOARD\n" * 1000)
        selector.register(watcher, selectors.EVENT_READ)

    buffer, end = bytearray(1 << 20), time.monotonic() + 60
    while time.monotonic() < end:
        for key, _ in selector.select(1):
            key.fileobj.recv_into(buffer)


def slowest_bid():
    ann = connect("LOGIN long-token-of-ann")
    ask(connect("LOGIN long-token-of-auctioneer"), "OPEN")
    ask(ann, "BID " + " ".join(f"{stall}=1" for stall in STALLS[5:]))
    watchers = [connect("WATCH") for _ in range(WATCHERS)]
    flooder = multiprocessing.get_context("fork").Process(target=flood, args=[watchers], daemon=True)
    flooder.start()

    slowest = 0
    for stall in STALLS[:5]:
        time.sleep(1)
        began = time.monotonic()
        ask(ann, f"BID {stall}=1")
        slowest = max(slowest, time.monotonic() - began)

    flooder.kill()
    return slowest


resource.setrlimit(resource.RLIMIT_NOFILE, (20_000, 20_000))
with tempfile.TemporaryDirectory() as folder:
    server = start_server(folder)
    try:
        seconds = slowest_bid()
        print(f"the slowest bid took {seconds:.3f} s")
        assert seconds < 1
        server.terminate()
        assert server.wait(10) == 0
    finally:
        server.kill()
