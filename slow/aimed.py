#!/usr/bin/env python3
"""Runs the largest session with the most regions, goals and conditions, and prints the times.

It takes too long for the gate. Run it in an empty folder, with the built server's path in PROGRAM
and a free port in PORT.
"""
import os
import random
import sys

sys.dont_write_bytecode = True
TOP = os.path.dirname(os.path.dirname(os.path.abspath(__file__)))
sys.path.insert(0, os.path.join(TOP, "test", "support"))
from client import Client, offers, server
from load import BEAMLINE, ELEMENTS, timed, want_everything

SIDE, STEP = 1400, 2
SKIPPED = [(80 * i + 40, 80 * i, 20, 200) for i in range(31)]
noise = random.Random(1)


def is_clear(scan):
    return not any(scan.overlaps(x, y, x + width, y + height) for x, y, width, height in SKIPPED)


def aimed_survey(lost_in_100, conditions):
    client = Client()
    client.ok(
        f"OPEN elements={','.join(ELEMENTS)} columns={SIDE} rows={SIDE} steps={STEP},1"
        f" dwell=1ms limit=1s {BEAMLINE}"
    )
    pixels = [",".join(str(noise.randrange(1000)) for _ in ELEMENTS) for _ in range(100)]
    pixels[:lost_in_100] = ["-"] * lost_in_100
    pixels[-1] = ",".join(["1000000000"] * 8)
    for row in range(SIDE):
        client.ok(f"ROW 0 {row} " + " ".join(noise.choices(pixels, k=SIDE)))

    client.ok(f"REGION all x=0 y=0 width={SIDE * STEP} height={SIDE * STEP}")
    for name, (x, y, width, height) in enumerate(SKIPPED):
        client.ok(f"REGION {name} x={x} y={y} width={width} height={height} skip=yes")

    aim = f"in=all where={conditions}"
    timed(client, f"WANT edge Fe {aim}")
    want_everything(client, aim=aim)

    scans = offers(timed(client, "PROPOSE step=1 dwell=1ms"))
    assert scans and all(is_clear(scan) for scan in scans)
    assert len(timed(client, "STATUS")) == 16 + 32 + 1 + len(scans) + 1
    client.ok("FINISH")
    client.ok("DISCARD")


with server() as process:
    # Nearly every pixel fails the last condition, and then every pixel meets all four.
    aimed_survey(10, "Fe/Cu>=0,Zn/Mn>=0,Ni/Ti>=0,Pb>=1000000000")
    aimed_survey(10, "Fe/Cu>=0,Zn/Mn>=0,Ni/Ti>=0,Ca/Pb>=0")
    aimed_survey(50, "Fe/Cu>=0,Zn/Mn>=0,Ni/Ti>=0,Ca/Pb>=1")
    with open(f"/proc/{process.pid}/status") as status:
        print("peak memory:", next(line for line in status if "VmHWM" in line).split(None, 1)[1])
