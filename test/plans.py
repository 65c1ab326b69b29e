#!/usr/bin/env python3
"""Runs the sessions that give the planner the most to search through, and prints the times."""
import os
import random
import sys

sys.dont_write_bytecode = True
sys.path.insert(0, os.path.join(os.path.dirname(os.path.abspath(__file__)), "support"))
from client import Client, offers
from load import BEAMLINE, ELEMENTS, shared_server, timed, want_everything

noise = random.Random(1)


def uneven_grains(side, dull_in_100):
    """Far more grains than scans, of very different worth, whose own pixels fit the session."""
    client = Client()
    client.ok(
        f"OPEN elements=Fe columns={side} rows={side} steps=2,1 dwell=1ms limit=1s {BEAMLINE}"
    )
    readings = ["0"] * dull_in_100 + [str(2 ** (i % 30)) for i in range(100 - dull_in_100)]
    for row in range(side):
        client.ok(f"ROW 0 {row} " + " ".join(noise.choices(readings, k=side)))

    client.ok("WANT rich Fe threshold=1")
    assert len(timed(client, "PROPOSE step=1 dwell=1ms margin=100000")) > 1


def gaps_beside_finer_pixels():
    """A survey with no readings, and a finer scan of all but its last cells."""
    client = Client()
    client.ok(
        f"OPEN elements={','.join(ELEMENTS)} columns=701 rows=700 steps=2,1"
        f" dwell=1ms limit=1s {BEAMLINE}"
    )
    client.ok("ABORT 0 exposed=0")
    client.ok("QUOTE x=0 y=0 columns=1400 rows=1400 step=1 dwell=1ms")
    client.ok("APPROVE 1")
    pixels = " ".join([",".join(["500"] * 8)] * 1400)
    for row in range(1400):
        client.ok(f"ROW 1 {row} {pixels}")

    want_everything(client)
    [scan] = offers(timed(client, "PROPOSE step=1 dwell=1ms"))
    assert (scan.x, scan.y, scan.columns, scan.rows) == (1400, 0, 2, 1400)


with shared_server():
    uneven_grains(side=640, dull_in_100=80)
    uneven_grains(side=1000, dull_in_100=76)
    gaps_beside_finer_pixels()
