#!/usr/bin/env python3
"""Packs a made-up scan with the built program, and checks the promises with a second reader that
follows FORMAT.md and shares no code with it."""
import os
import subprocess
import sys
import zlib
from math import cos, pi, sin
from pathlib import Path

from stock_format import Input, miss, reach, section_at


def calipers(points):
    """The narrowest of 90 directions, which is no less than the narrowest of all."""
    spans = ([x * cos(pi * i / 90) + y * sin(pi * i / 90) for x, y in points] for i in range(90))
    return min(max(span) - min(span) for span in spans)


def run(*words):
    return subprocess.run(words, check=True, stdout=subprocess.PIPE, encoding="utf-8").stdout


program = os.environ["PROGRAM"]
maker = Path(__file__).resolve().parent.parent / "examples" / "make_scan.py"
scan = run(sys.executable, "-X", "utf8", maker, "1", "20", "120", "0.5")
Path("scan").write_text(scan, encoding="utf-8")
rings = {}
for block in scan.split("ring ")[1:]:
    distance, *numbers = [round(float(word) * 1000) for word in block.split()]
    rings[distance] = list(zip(numbers[::2], numbers[1::2]))
widths = [calipers(points) for points in rings.values()]

for asked in [500, 2000, 8000]:
    run(program, "pack", "scan", "-o", "stock", "-t", str(asked / 1000))
    data = Path("stock").read_bytes()
    assert data[:5] == b"TMBR\x02" and data[-4:] == zlib.crc32(data[:-4]).to_bytes(4, "little")
    stock = Input(data[5:-4])
    assert (stock.text(), stock.varint()) == ("keyaki 1", 6_000_000)
    stations = [(stock.varint(), stock.text()) for _ in range(stock.varint())]
    assert stations == [(450_000, "tenon"), (2_400_000, "梁の中央")]
    assert stock.varint() == asked
    sections, patches, stretches, caps = [stock.table(width) for width in (16, 6, 3, 4)]
    assert stock.at == len(stock.bits)

    for distance, points in rings.items():
        section = section_at(sections, distance)
        near = [patch for patch in patches if abs(patch[0] - distance) < reach(patch[2])]
        # FORMAT.md says how far floating point may be from the decoder's integers.
        allowed = asked + 10 + 0.0008 * sum(abs(weight) for weight in section[4:])
        assert max(miss(section, near, caps, point) for point in points) <= allowed, distance

    lines = run(program, "diameter", "stock", "keyaki 1", *[str(at / 1000) for at in rings])
    for distance, width, line in zip(rings, widths, lines.splitlines(), strict=True):
        [stored] = [diameter for first, more, diameter in stretches if 0 <= distance - first <= more]
        assert round(float(line.split("\t")[1]) * 1000) == stored <= width, distance
