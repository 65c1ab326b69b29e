#!/usr/bin/env python3
"""Runs the largest surveys with the most gaps through PROPOSE, and prints the times."""
import os
import sys

sys.dont_write_bytecode = True
sys.path.insert(0, os.path.join(os.path.dirname(os.path.abspath(__file__)), "support"))
from client import Client
from load import BEAMLINE, ELEMENTS, shared_server, timed, want_everything


def gappy_survey(reported_rows):
    """A survey that lost every other cell, so that each gap has the most neighbors to go by."""
    client = Client()
    client.ok(
        f"OPEN elements={','.join(ELEMENTS)} columns=1400 rows=1400 steps=2,1"
        f" dwell=1ms limit=1s {BEAMLINE}"
    )
    pixel = ",".join(["500"] * 8)
    for row in range(reported_rows):
        client.ok(f"ROW 0 {row} " + (f"{pixel} - " if row % 2 else f"- {pixel} ") * 700)
    if reported_rows < 1400:
        client.ok("ABORT 0 exposed=1400")

    want_everything(client)
    assert len(timed(client, "PROPOSE step=2 dwell=1ms")) == 20 + 1
    assert len(timed(client, "PROPOSE step=1 dwell=1ms")) > 1
    client.ok("FINISH")
    client.ok("DISCARD")


with shared_server():
    gappy_survey(reported_rows=1400)
    gappy_survey(reported_rows=1)
