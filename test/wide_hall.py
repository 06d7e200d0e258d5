"""Shared by several scripts: the built server with a hall of 1,000 stalls, and its clients."""
import contextlib
import json
import os
import resource
import socket
import subprocess
import tempfile
import time

STALLS = [f"S{number}" for number in range(1000)]
ALLOWANCES = {"ann": 1000, "bob": 1, "cat": 5}
REPLIES = ("OK", "REFUSED", "UNSURE", "BYE")


class Client:
    """Reads nothing until it's asked to."""

    def __init__(self, port, greeting):
        self.socket = socket.create_connection(("127.0.0.1", port), timeout=30)
        self.lines = self.socket.makefile()
        self.send(greeting)

    def send(self, *lines):
        self.socket.sendall("".join(f"{line}\n" for line in lines).encode())

    def read_to(self, start):
        """Returns the lines up to and including the first one that starts that way."""
        heard = []
        for line in self.lines:
            heard.append(line.strip())
            if line.startswith(start):
                return heard
        raise EOFError(f"closed before {start}, after {heard[-1:]}")

    def reply(self):
        return self.read_to(REPLIES)[-1]

    def ask(self, line):
        self.send(line)
        return self.reply()

    def board_line(self, start):
        self.send("BOARD")
        return [line for line in self.read_to(REPLIES) if line.startswith(start)][-1]


def log_in(port, name):
    client = Client(port, f"LOGIN long-token-of-{name}")
    assert (reply := client.reply()) == "OK", f"{name} got: {reply}"
    return client


def group_bid(stalls):
    return "BID " + " ".join(f"{stall}=1" for stall in stalls)


def raises(stall, last_price):
    return [f"RAISE {stall}={price}" for price in range(2, last_price + 1)]


@contextlib.contextmanager
def within(seconds):
    began = time.monotonic()
    yield
    assert (took := time.monotonic() - began) < seconds, f"it took {took:.2f} s"


@contextlib.contextmanager
def running_server(period, quiet, allowances=ALLOWANCES, max_files=4096):
    """Yields its port."""
    hall = {
        "terms": {
            "increment": 1, "activity_percent": 75, "period_seconds": period, "quiet_seconds": quiet
        },
        "stalls": [{"name": name, "points": 1, "opening_price": 1} for name in STALLS],
        "bidders": [
            {"name": name, "allowance": allowance, "budget": 10**12}
            for name, allowance in allowances.items()
        ],
    }
    tokens = ",".join(f"{name}:long-token-of-{name}" for name in [*allowances, "auctioneer"])
    _, most_files = resource.getrlimit(resource.RLIMIT_NOFILE)
    resource.setrlimit(resource.RLIMIT_NOFILE, (min(max_files + 1000, most_files), most_files))
    with tempfile.TemporaryDirectory() as folder:
        with open(f"{folder}/hall.json", "w") as file:
            json.dump(hall, file)

        command = f'ulimit -n {max_files} && exec "$PROGRAM" --listen 127.0.0.1:0 --hall hall.json'
        server = subprocess.Popen(
            ["sh", "-c", command],
            env={**os.environ, "TOKENS": tokens},
            stdout=subprocess.PIPE,
            cwd=folder,
        )
        try:
            yield int(server.stdout.readline().rpartition(b":")[2])
        finally:
            server.kill()
            server.wait()
