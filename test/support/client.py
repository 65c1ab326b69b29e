"""Starts the built server and talks to it. The test runner sets PROGRAM and PORT."""
import contextlib
import os
import socket
import subprocess
from typing import NamedTuple


@contextlib.contextmanager
def server():
    address = f"127.0.0.1:{os.environ['PORT']}"
    command = [os.environ["PROGRAM"], "--listen", address, "--data", "data"]
    with subprocess.Popen(command, stdout=subprocess.PIPE) as process:
        try:
            assert process.stdout.readline().startswith(b"listening"), "the server didn't start"
            yield process
        finally:
            process.kill()


def fields(line):
    return dict(word.split("=") for word in line.split() if "=" in word)


class Scan(NamedTuple):
    number: int
    x: int
    y: int
    columns: int
    rows: int
    step: int

    @property
    def right(self):
        return self.x + self.columns * self.step

    @property
    def bottom(self):
        return self.y + self.rows * self.step

    def overlaps(self, left, top, right, bottom):
        return self.x < right and left < self.right and self.y < bottom and top < self.bottom


def offers(reply):
    """Returns the scans in the reply to a PROPOSE or a QUOTE."""
    return [
        Scan(int(line.split()[1]), *(int(fields(line)[name]) for name in Scan._fields[1:]))
        for line in reply[:-1]
    ]


class Client:
    def __init__(self):
        self.socket = socket.create_connection(("127.0.0.1", int(os.environ["PORT"])), timeout=120)
        self.replies = self.socket.makefile("r")

    def send(self, request):
        """Returns the reply's lines, the last of which starts with OK or ERR."""
        self.socket.sendall(request.encode() + b"\n")
        lines = []
        for line in self.replies:
            lines.append(line.rstrip("\n"))
            if line.startswith(("OK", "ERR")):
                return lines
        raise AssertionError(f"the connection closed after {request[:60]}")

    def ok(self, request):
        lines = self.send(request)
        assert lines[-1].startswith("OK"), f"{request[:60]} gave {lines[-1]}"
        return lines
