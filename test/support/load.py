"""What the scripts that run the largest sessions have in common."""
import contextlib
import threading
import time

from client import Client, server

ELEMENTS = ["Fe", "Cu", "Zn", "Mn", "Ni", "Ti", "Ca", "Pb"]
BEAMLINE = "time=1000h setup=10ms turnaround=1ms"


def timed(client, request):
    start = time.monotonic()
    lines = client.ok(request)
    print(f"{time.monotonic() - start:6.2f}s {request}: {lines[-1]}", flush=True)
    return lines


def want_everything(client, rich=1, edge=1, aim=""):
    """Sets the most goals that a session can have, with these thresholds."""
    for element in ELEMENTS:
        client.ok(f"WANT rich {element} threshold={rich} {aim}")
        client.ok(f"WANT edge {element} threshold={edge} {aim}")


def bystander(stop, waits):
    """Another visitor, who keeps making small changes meanwhile."""
    client = Client()
    client.ok(f"OPEN elements=Fe columns=1 rows=1 steps=2,1 dwell=1ms limit=1s {BEAMLINE}")
    client.ok("ROW 0 0 1")
    while not stop.wait(0.05):
        start = time.monotonic()
        client.ok("QUOTE x=0 y=0 columns=1 rows=1 step=1 dwell=1ms")
        waits.append(time.monotonic() - start)


@contextlib.contextmanager
def shared_server():
    """Starts the server, and checks that it serves a bystander throughout."""
    with server():
        stop, waits = threading.Event(), []
        other = threading.Thread(target=bystander, args=(stop, waits), daemon=True)
        other.start()
        yield
        assert other.is_alive(), "the other visitor was refused"
        stop.set()
        other.join()
        print(f"{max(waits):6.2f}s was the other visitor's longest wait")
