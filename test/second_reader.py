#!/usr/bin/env python3
"""Packs made-up scans with the built program, and checks the promises with a second reader that
follows FORMAT.md and shares no code with it."""
import os
import subprocess
import sys
from math import cos, pi, sin
from pathlib import Path

from made_up import bark, crack, kerf, ring_in, scan
from stock_format import Log


def calipers(points):
    """The narrowest of 90 directions, which is no less than the narrowest of all."""
    spans = ([x * cos(pi * i / 90) + y * sin(pi * i / 90) for x, y in points] for i in range(90))
    return min(max(span) - min(span) for span in spans)


def run(*words):
    return subprocess.run(words, check=True, stdout=subprocess.PIPE, encoding="utf-8").stdout


def pack_and_check(text, tolerances):
    """Checks every point and every ring's diameter, and returns the packed logs."""
    Path("scan").write_text(text, encoding="utf-8")
    rings, logs = dict(map(ring_in, text.split("ring ")[1:])), []
    widths = [calipers(points) for points in rings.values()]
    for asked in tolerances:
        run(program, "pack", "scan", "-o", "stock", "-t", str(asked / 1000))
        log = Log(Path("stock").read_bytes())
        assert log.tolerance == asked
        for distance, points in rings.items():
            assert not list(log.strays(distance, points)), distance

        lines = run(program, "diameter", "stock", log.label, *[str(at / 1000) for at in rings])
        for distance, width, line in zip(rings, widths, lines.splitlines(), strict=True):
            [stored] = [diameter for first, more, diameter in log.stretches if 0 <= distance - first <= more]
            assert round(float(line.split("\t")[1]) * 1000) == stored <= width, distance
        logs.append(log)
    return logs


program = os.environ["PROGRAM"]
maker = Path(__file__).resolve().parent.parent / "examples" / "make_scan.py"
for log in pack_and_check(run(sys.executable, "-X", "utf8", maker, "1", "20", "120", "0.5"), [500, 2000, 8000]):
    assert (log.label, log.length) == ("keyaki 1", 6_000_000)
    assert log.stations == [(450_000, "tenon"), (2_400_000, "梁の中央")]

pack_and_check(scan(bark, 360, 2, 300, length=200), [1, 500, 2000])
pack_and_check(scan(kerf, 360, 2, 300, length=200), [500, 2000, 8000])

# A reader that rounds any other way misses these cracks' points by centimeters, as long as they
# have patches of one bearing. The caps must be read rightly too.
cracked = []
for bow in range(120):
    cracked += pack_and_check(scan(crack, 24, 0.3, bow, length=70, decimals=3), [2000])
assert sum(any(patch[3] < 8 for patch in log.patches) and log.caps != [] for log in cracked) >= 20
