#!/usr/bin/env python3
"""Asks for the widest margins in the largest sessions, and prints the times."""
import itertools
import os
import sys

sys.dont_write_bytecode = True
sys.path.insert(0, os.path.join(os.path.dirname(os.path.abspath(__file__)), "support"))
from client import Client, offers, server
from load import timed

BEAMLINE = "dwell=1ms limit=1s time=1000h setup=1us turnaround=1us"
MAX_PIXELS = 2_000_000


def propose(client, margin):
    return offers(timed(client, f"PROPOSE step=1 dwell=1ms margin={margin}"))


def check_margins(client, margin):
    """Checks a proposal against the one without a margin, approves it and returns its scans."""
    plain, widened = propose(client, 0), propose(client, margin)
    assert len(plain) == len(widened) > 0
    for old, new in zip(plain, widened):
        gains = [old.x - new.x, old.y - new.y, new.right - old.right, new.bottom - old.bottom]
        assert all(0 <= gain <= margin for gain in gains)
    for a, b in itertools.combinations(widened, 2):
        assert not a.overlaps(b.x, b.y, b.right, b.bottom), "two scans overlap"
    for scan in widened:
        client.ok(f"APPROVE {scan.number}")
        client.ok(f"ABORT {scan.number} exposed={scan.rows}")
    return widened


def beside_a_checkered_scan():
    """The most grains, each with room to grow, and a million obstacles to look through."""
    client = Client()
    client.ok(f"OPEN elements=Fe columns=1400 rows=40 steps=10,1 {BEAMLINE}")
    for row in range(40):
        has_grains = row == 20
        grains = [has_grains and column >= 600 and column % 40 == 0 for column in range(1400)]
        client.ok(f"ROW 0 {row} " + " ".join("900" if grain else "1" for grain in grains))
    client.ok("QUOTE x=0 y=0 columns=4096 rows=400 step=1 dwell=1ms")
    client.ok("APPROVE 1")
    for row in range(400):
        client.ok(f"ROW 1 {row} " + ("7 - " if row % 2 else "- 7 ") * 2048)

    client.ok("WANT rich Fe threshold=100")
    scans = check_margins(client, 55)
    assert [(scan.columns, scan.rows) for scan in scans] == [(120, 120)] * 20


def one_grain(rows):
    """Returns the size of a grain's scan with the widest margin, where there's room to spare."""
    client = Client()
    client.ok(f"OPEN elements=Fe columns=100 rows={rows} steps=100,1 {BEAMLINE}")
    for row in range(rows):
        readings = ["900" if (column, row) == (50, rows // 2) else "1" for column in range(100)]
        client.ok(f"ROW 0 {row} " + " ".join(readings))

    client.ok("WANT rich Fe threshold=100")
    [scan] = check_margins(client, 100_000)
    return scan.columns, scan.rows


with server():
    beside_a_checkered_scan()
    assert one_grain(rows=1) == (4096, 100)
    columns, rows = one_grain(rows=100)
    spare_pixels = MAX_PIXELS - 100 * 100 - columns * rows
    assert 0 <= spare_pixels < min(columns, rows)
