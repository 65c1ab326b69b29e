#!/usr/bin/env python3
"""Plays out visits whose quickest scans would use up the session's pixels or its 500 scans."""
import collections
import os
import sys

sys.dont_write_bytecode = True
sys.path.insert(0, os.path.join(os.path.dirname(os.path.abspath(__file__)), "support"))
from client import Client, Scan, fields, offers, server

CELL = 100


def play_out(setup, side, is_rich, request):
    """Runs every offer. Returns how many rich cells were scanned whole, and what was lacking."""
    client = Client()

    def report(scan):
        for row, y in enumerate(range(scan.y, scan.bottom, scan.step)):
            cells = [(x // CELL, y // CELL) for x in range(scan.x, scan.right, scan.step)]
            readings = ["900" if is_rich(*cell) else "10" for cell in cells]
            client.ok(f"ROW {scan.number} {row} " + " ".join(readings))
            yield from cells

    client.ok(
        f"OPEN elements=Cu columns={side} rows={side} dwell=10ms limit=100ms setup=1s {setup}"
    )
    survey = Scan(number=0, x=0, y=0, columns=side, rows=side, step=CELL)
    rich = [cell for cell in report(survey) if is_rich(*cell)]
    client.ok("WANT rich Cu threshold=100")

    pixels = collections.Counter()
    while len(reply := client.ok(request)) > 1:
        for scan in offers(reply):
            client.ok(f"APPROVE {scan.number}")
            pixels.update(report(scan))

    whole = (CELL // int(fields(request)["step"])) ** 2
    outcome = sum(pixels[cell] == whole for cell in rich), fields(reply[0])["lacking"]
    print(f"{request}: {outcome[0]} of {len(rich)} rich cells, and lacking={outcome[1]}")
    return outcome


def two_veins(column, _row):
    return column in (0, 39)


def every_fifth(column, row):
    return column % 5 == 2 and row % 5 == 2


def every_third(column, row):
    return column % 3 == 0 and row % 3 == 0


with server():
    fine = "steps=100,1 time=3h turnaround=500ms"
    outcomes = [
        play_out(fine, 40, two_veins, "PROPOSE step=1 dwell=100us"),
        play_out(fine, 40, every_fifth, "PROPOSE step=1 dwell=1ms"),
    ]

    # Thirty quoted strips would take 89 minutes.
    for time in ["3h", "89m"]:
        setup = f"steps=100,10 time={time} turnaround=100ms"
        outcomes.append(play_out(setup, 90, every_third, "PROPOSE step=10 dwell=20ms"))

assert outcomes == [(80, "patches"), (64, "patches"), (900, "patches"), (900, "patches")]
