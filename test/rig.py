"""What every script uses to write a hall, run the built server on it and talk to it.

PROGRAM names the built server. The test runner sets it.
"""
import contextlib
import json
import os
import resource
import socket
import subprocess
import tempfile
import time

REPLIES = ("OK", "REFUSED", "UNSURE", "BYE")


def hall_of(stalls, bidders, period=600, quiet=600, increment=1):
    """Each stall is (name, points, opening price), and each bidder (name, allowance, budget)."""
    return {
        "terms": {
            "increment": increment,
            "activity_percent": 75,
            "period_seconds": period,
            "quiet_seconds": quiet,
        },
        "stalls": [dict(zip(["name", "points", "opening_price"], stall)) for stall in stalls],
        "bidders": [dict(zip(["name", "allowance", "budget"], bidder)) for bidder in bidders],
    }


def token_of(name):
    return f"long-token-of-{name}"


def login_line(name):
    return f"LOGIN {token_of(name)}"


class Client:
    """Reads nothing until it's asked to."""

    def __init__(self, server, greeting):
        self.socket = socket.create_connection(("127.0.0.1", server.port), server.timeout)
        self.lines = self.socket.makefile()
        self.send(greeting)

    def send(self, *lines):
        self.socket.sendall("".join(f"{line}\n" for line in lines).encode())

    def read_to(self, start):
        """Returns the lines up to and including the first one that starts that way."""
        heard = []
        for line in self.lines:
            heard.append(line.strip())
            if line.startswith(start):
                return heard
        raise EOFError(f"closed before {start}, after {heard[-1:]}")

    def reply(self):
        return self.read_to(REPLIES)[-1]

    def ask(self, line):
        self.send(line)
        return self.reply()

    def board_line(self, start):
        self.send("BOARD")
        return [line for line in self.read_to(REPLIES) if line.startswith(start)][-1]

    def close(self):
        self.lines.close()
        self.socket.close()


class Server:
    """Runs for the length of a `with`, in a new folder. Port 0 picks a free one.

    It may open `max_files` files, and its clients give up on it after `timeout` seconds.
    """

    def __init__(self, hall, max_files=4096, timeout=30, port=0):
        self.hall, self.max_files, self.timeout, self.port = hall, max_files, timeout, port

    def __enter__(self):
        # The script holds the other end of each connection.
        _, most = resource.getrlimit(resource.RLIMIT_NOFILE)
        resource.setrlimit(resource.RLIMIT_NOFILE, (min(self.max_files + 1000, most), most))

        self.folder = tempfile.TemporaryDirectory()
        with open(f"{self.folder.name}/hall.json", "w") as file:
            json.dump(self.hall, file)
        self.start()
        return self

    def __exit__(self, *_):
        self.kill()
        self.folder.cleanup()

    def start(self):
        people = [bidder["name"] for bidder in self.hall["bidders"]] + ["auctioneer"]
        flags = f"--listen 127.0.0.1:{self.port} --hall hall.json"
        self.process = subprocess.Popen(
            ["sh", "-c", f'ulimit -n {self.max_files} && exec "$PROGRAM" {flags}'],
            env={**os.environ, "TOKENS": ",".join(f"{name}:{token_of(name)}" for name in people)},
            stdout=subprocess.PIPE,
            cwd=self.folder.name,
        )
        port = int(self.process.stdout.readline().removeprefix(b"listening on 127.0.0.1:"))
        assert self.port in (0, port)
        self.port = port

    def kill(self):
        self.process.kill()
        self.process.wait()

    def restart(self):
        self.kill()
        self.start()

    def log_in(self, name, kind=Client):
        client = kind(self, login_line(name))
        assert (reply := client.reply()) == "OK", f"{name} got: {reply}"
        return client


def group_bid(stalls, price=1):
    return "BID " + " ".join(f"{stall}={price}" for stall in stalls)


def raises(stall, last_price):
    return [f"RAISE {stall}={price}" for price in range(2, last_price + 1)]


@contextlib.contextmanager
def within(seconds):
    began = time.monotonic()
    yield
    assert (took := time.monotonic() - began) < seconds, f"it took {took:.2f} s"
