#!/usr/bin/env python3
"""Runs a short auction on the built server, through a frozen process, a kill and a shutdown.

The test runner sets PORT, which the server has to listen on again straight after the kill.
"""
import os
import signal
import time

from rig import Server, hall_of


def log_in_everyone(server):
    return [server.log_in(name) for name in ["auctioneer", "ann", "bob"]]


stalls = [("A1", 3, 300), ("A2", 2, 200)]
hall = hall_of(stalls, [("ann", 5, 900), ("bob", 4, 700)], quiet=8, increment=10)
with Server(hall, port=int(os.environ["PORT"])) as server:
    auctioneer, ann, bob = log_in_everyone(server)
    assert auctioneer.ask("OPEN") == "OK"
    assert ann.ask("BID A1=300 A2=250") == "OK bid=1"
    assert bob.read_to("SHOUT")[-1] == "SHOUT 1 ann A1=300 A2=250"

    # The server is frozen for longer than the quiet time, so it mustn't close when it wakes.
    server.process.send_signal(signal.SIGSTOP)
    time.sleep(9)
    server.process.send_signal(signal.SIGCONT)
    time.sleep(0.5)
    assert bob.ask("BID A1=305") == "REFUSED too_low A1 ask=310"
    assert bob.ask("BID A1=310") == "OK bid=2"

    server.restart()
    auctioneer, ann, bob = log_in_everyone(server)
    assert ann.ask("BID A2=200") == "OK bid=3"
    results = auctioneer.read_to("CLOCK closed")[-3:-1]
    assert results == ["SOLD A1 to=bob price=310", "SOLD A2 to=ann price=200"]
    assert bob.ask("BID A2=210") == "REFUSED closed"

    server.process.terminate()
    assert ann.reply() == "BYE stopping"
    assert server.process.wait() == 0
