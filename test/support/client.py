"""Starts the built server and talks to it. The test runner sets PROGRAM and PORT."""
import contextlib
import os
import socket
import subprocess


@contextlib.contextmanager
def server():
    address = f"127.0.0.1:{os.environ['PORT']}"
    command = [os.environ["PROGRAM"], "--listen", address, "--data", "data"]
    with subprocess.Popen(command, stdout=subprocess.PIPE) as process:
        try:
            assert process.stdout.readline().startswith(b"listening"), "the server didn't start"
            yield process
        finally:
            process.kill()


def fields(line):
    return dict(word.split("=") for word in line.split() if "=" in word)


class Client:
    def __init__(self):
        self.socket = socket.create_connection(("127.0.0.1", int(os.environ["PORT"])), timeout=120)
        self.replies = self.socket.makefile("r")

    def send(self, request):
        """Returns the reply's lines, the last of which starts with OK or ERR."""
        self.socket.sendall(request.encode() + b"\n")
        lines = []
        for line in self.replies:
            lines.append(line.rstrip("\n"))
            if line.startswith(("OK", "ERR")):
                return lines
        raise AssertionError(f"the connection closed after {request[:60]}")

    def ok(self, request):
        lines = self.send(request)
        assert lines[-1].startswith("OK"), f"{request[:60]} gave {lines[-1]}"
        return lines
