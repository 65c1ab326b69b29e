#!/usr/bin/env python3
"""Plays a whole visit against the built server, with a made-up rock and a beam that fails.

The instrument keeps its own account of time, exposure and resolution for every spot, and the
server's has to agree. Partway through, the server is killed.
"""
import math
import os
import random
import sys

sys.dont_write_bytecode = True
sys.path.insert(0, os.path.join(os.path.dirname(os.path.abspath(__file__)), "support"))
from client import Client, fields, offers, server

WIDTH, HEIGHT = 800, 600
LIMIT_MS, TIME_MS, SETUP_MS, TURNAROUND_MS = 60, 1_200_000, 5_000, 300
FOSSIL = dict(x=560, y=380, width=60, height=60)
FOSSIL_LIMIT_MS = 15
GRAINS = [(90, 90, 22), (170, 100, 14), (700, 520, 30), (330, 530, 9)]
noise = random.Random(1)


def rock(x, y):
    """A round nodule of iron, and a few grains of copper."""
    iron = 3000 if math.hypot(x - 450, y - 270) < 190 else 400
    copper = 2000 if any(math.hypot(x - a, y - b) < r for a, b, r in GRAINS) else 50
    return iron, copper


def pixel(x, y, step):
    points = [rock(x + step * i / 6, y + step * j / 6) for i in (1, 3, 5) for j in (1, 3, 5)]
    means = [sum(element) / len(points) for element in zip(*points)]
    return ",".join(str(round(noise.gauss(mean, math.sqrt(mean) / 2))) for mean in means)


def spots(x, y, width, height):
    return (row * WIDTH + column for row in range(y, y + height) for column in range(x, x + width))


class Instrument:
    def __init__(self):
        self.exposure = [0] * (WIDTH * HEIGHT)
        self.limits = [LIMIT_MS] * (WIDTH * HEIGHT)
        self.steps = [None] * (WIDTH * HEIGHT)
        self.lost = set()  # The spots that were once exposed without giving a reading.
        self.time_used = 0

    def sweep(self, x, y, columns, step, dwell, gives_readings=True):
        """Exposes one row, and returns its pixels."""
        for spot in spots(x, y, columns * step, step):
            self.exposure[spot] += dwell
            assert self.exposure[spot] <= self.limits[spot], "a spot was overexposed"
        pixels = ["-"] * columns
        for column in range(columns):
            if gives_readings and noise.random() > 0.005:
                pixels[column] = pixel(x + column * step, y, step)
                for spot in spots(x + column * step, y, step, step):
                    self.steps[spot] = min(step, self.steps[spot] or step)
            else:
                self.lost.update(spots(x + column * step, y, step, step))
        return " ".join(pixels)

    def run(self, client, scan, dwell, aborts):
        number, x, y, columns, rows, step = scan
        client.ok(f"APPROVE {number}")
        self.time_used += SETUP_MS
        for row in range(rows):
            self.time_used += columns * dwell + TURNAROUND_MS
            assert self.time_used <= TIME_MS, "the beam time was overrun"
            if aborts and row == rows // 2:
                self.sweep(x, y + row * step, columns, step, dwell, gives_readings=False)
                client.ok(f"ABORT {number} exposed={row + 1}")
                return
            client.ok(f"ROW {number} {row} {self.sweep(x, y + row * step, columns, step, dwell)}")

    def refine(self, client, step, dwell):
        """Runs every scan of a proposal, and aborts the second."""
        scans = offers(client.ok(f"PROPOSE step={step} dwell={dwell}ms"))
        for index, scan in enumerate(scans):
            self.run(client, scan, dwell, aborts=index == 1)
        return scans


def check_map(lines, instrument):
    mapped = {}
    for line in lines[:-1]:
        area = {name: int(value) for name, value in fields(line).items()}
        for spot in spots(area["x"], area["y"], area["width"], area["height"]):
            assert spot not in mapped, "the map has a spot twice"
            mapped[spot] = area.get("step")
    assert mapped == dict(enumerate(instrument.steps)), "the map isn't what was measured"


def main():
    instrument = Instrument()
    with server():
        client = Client()
        opened = client.ok(
            f"OPEN elements=Fe,Cu columns=40 rows=30 steps=20,5,1 dwell=5ms limit={LIMIT_MS}ms"
            f" time={TIME_MS}ms setup={SETUP_MS}ms turnaround={TURNAROUND_MS}ms"
        )
        for row in range(30):
            client.ok(f"ROW 0 {row} {instrument.sweep(0, row * 20, 40, 20, 5)}")
        zone = " ".join(f"{name}={value}" for name, value in FOSSIL.items())
        client.ok(f"PROTECT {zone} limit={FOSSIL_LIMIT_MS}ms")
        for spot in spots(**FOSSIL):
            instrument.limits[spot] = FOSSIL_LIMIT_MS
        client.ok("WANT rich Cu weight=3")
        client.ok("WANT edge Fe threshold=500")
        for _ in range(2):
            instrument.refine(client, step=5, dwell=20)

    with server() as process:
        client = Client()
        client.ok(f"RESUME {fields(opened[0])['token']}")
        for _ in range(20):
            if not instrument.refine(client, step=1, dwell=25):
                break
        check_map(client.ok("FINISH"), instrument)
        check_map(client.ok("MAP Cu"), instrument)
        process.terminate()
        assert process.wait(timeout=20) == 0, "the server didn't stop cleanly"

    assert instrument.time_used > 0.95 * TIME_MS, "beam time was left unused"
    for x, y, _ in GRAINS:
        # A lost reading can leave a spot without room for the finest scan.
        middle = y * WIDTH + x
        is_spent = middle in instrument.lost and instrument.exposure[middle] + 25 > LIMIT_MS
        assert instrument.steps[middle] == 1 or is_spent, "a grain was missed"
    assert instrument.steps[270 * WIDTH + 450] == 20, "the nodule's even middle was scanned"


if __name__ == "__main__":
    main()
