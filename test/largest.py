#!/usr/bin/env python3
"""Runs the largest sessions that the limits allow through each command, and prints the times."""
import os
import random
import sys

sys.dont_write_bytecode = True
sys.path.insert(0, os.path.join(os.path.dirname(os.path.abspath(__file__)), "support"))
from client import Client, offers
from load import BEAMLINE, ELEMENTS, shared_server, timed, want_everything

noise = random.Random(1)


def speckled_survey():
    """Nearly two million cells of noise, in rows of the greatest length. A tenth are unmeasured."""
    client = Client()
    client.ok(
        f"OPEN elements={','.join(ELEMENTS)} columns=4096 rows=480 steps=100000,50000,1"
        f" dwell=1ms limit=1s {BEAMLINE}"
    )
    client.ok("ROW 0 0 " + " ".join([",".join(["1000000000"] * 8)] * 4096))
    pixels = [",".join(str(noise.randrange(1000)) for _ in ELEMENTS) for _ in range(90)] + ["-"] * 10
    for row in range(1, 480):
        client.ok(f"ROW 0 {row} " + " ".join(noise.choices(pixels, k=4096)))

    timed(client, "WANT edge Fe")
    want_everything(client, rich=990, edge=950)
    assert len(timed(client, "PROPOSE step=50000 dwell=1ms")) > 1
    client.ok("WANT rich Fe threshold=1")
    assert len(timed(client, "PROPOSE step=50000 dwell=1ms")) > 1
    assert len(timed(client, "MAP Pb")) > 1_700_000
    timed(client, "FINISH")
    timed(client, "DISCARD")


def vast_cells():
    """Cells so much coarser than the step that each would take a thousand scans."""
    client = Client()
    client.ok(f"OPEN elements=Fe columns=300 rows=300 steps=100000,1 dwell=1ms limit=1s {BEAMLINE}")
    for row in range(300):
        readings = ["900" if (column, row) == (200, 100) else "500" for column in range(300)]
        client.ok(f"ROW 0 {row} " + " ".join(readings))

    client.ok("WANT rich Fe threshold=1")
    best = offers(timed(client, "PROPOSE step=1 dwell=1ms"))[0]
    assert (best.x // 100_000, best.y // 100_000) == (200, 100)


def checkered_scan():
    """A fine scan that lost every other pixel, which leaves the most holes and obstacles."""
    client = Client()
    client.ok(f"OPEN elements=Fe columns=1 rows=1 steps=1400,1 dwell=1ms limit=1s {BEAMLINE}")
    client.ok("ROW 0 0 500")
    client.ok("QUOTE x=0 y=0 columns=1400 rows=1400 step=1 dwell=1ms")
    client.ok("APPROVE 1")
    for row in range(1400):
        client.ok(f"ROW 1 {row} " + ("7 - " if row % 2 else "- 7 ") * 700)

    client.ok("WANT rich Fe threshold=1")
    assert len(timed(client, "PROPOSE step=1 dwell=1ms")) == 20 + 1
    assert len(timed(client, "FINISH")) == 1400 * 1400 + 1
    timed(client, "DISCARD")


def crossed_scans():
    """The most scans and zones, all crossing, so that exposure has the most places to peak."""
    client = Client()
    client.ok(
        f"OPEN elements=Fe columns=50 rows=50 steps=20,2,1 dwell=1ms limit=4ms {BEAMLINE}"
    )
    for row in range(50):
        client.ok(f"ROW 0 {row} " + " ".join(["500"] * 50))
    for i in range(499):
        place = i // 2 * 4
        shape = f"x={place} y=0 columns=1 rows=500" if i % 2 else f"x=0 y={place} columns=500 rows=1"
        [scan] = offers(client.ok(f"QUOTE {shape} step=2 dwell=1ms"))
        client.ok(f"APPROVE {scan.number}")
        client.ok(f"ABORT {scan.number} exposed={scan.rows}")
    for i in range(32):
        client.ok(f"PROTECT x={i} y=0 width={1000 - i} height=1000 limit=4ms")

    client.ok("WANT rich Fe threshold=1")
    assert len(timed(client, "PROPOSE step=1 dwell=2ms")) == 2
    whole = "QUOTE x=0 y=0 columns=1000 rows=1000 step=1"
    assert client.send(f"{whole} dwell=2ms")[0].startswith("ERR exposure")
    [scan] = offers(timed(client, f"{whole} dwell=1ms"))
    timed(client, f"APPROVE {scan.number}")
    assert len(timed(client, "STATUS")) == 1 + 32 + 501 + 1


with shared_server():
    speckled_survey()
    vast_cells()
    checkered_scan()
    crossed_scans()
