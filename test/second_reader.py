#!/usr/bin/env python3
"""Packs a made-up scan with the built program, and checks the promises with a second reader that
follows FORMAT.md and shares no code with it."""
import os
import subprocess
import sys
import zlib
from math import atan2, cos, hypot, pi, sin, tau
from pathlib import Path


class Input:
    def __init__(self, data):
        self.bits, self.at = "".join(f"{byte:08b}" for byte in data), 0

    def take(self, count):
        self.at += count
        return int("0" + self.bits[self.at - count : self.at], 2)

    def varint(self):
        byte = self.take(8)
        return byte if byte < 128 else byte - 128 + 128 * self.varint()

    def text(self):
        return bytes(self.take(8) for _ in range(self.varint())).decode()

    def code(self, order):
        zeros = self.bits.index("1", self.at) - self.at
        return self.take(2 * zeros + order + 1) - 2**order

    def column(self, count):
        unit, uses_changes, order = self.code(0) + 1, self.take(1), self.take(5)
        cells = [0]
        for _ in range(count):
            code = self.code(order)
            cells.append(unit * (-(code + 1) // 2 if code % 2 else code // 2) + uses_changes * cells[-1])
        return cells[1:]

    def table(self, width):
        count = self.varint()
        columns = [self.column(count) for _ in range(width if count else 0)]
        self.take(-self.at % 8)
        return list(zip(*columns))


def reach(code):
    return (8 + code % 8) * 2 ** (code // 8) // 8


def section_at(sections, distance):
    before, after = next(pair for pair in zip(sections, sections[1:]) if distance <= pair[1][0])
    share = (distance - before[0]) / (after[0] - before[0])
    return [distance] + [a + (b - a) * share for a, b in zip(before[1:], after[1:])]


def miss(section, patches, caps, point):
    distance, center_x, center_y, radius, *weights = section
    x, y = point[0] - center_x, point[1] - center_y
    angle = atan2(y, x)
    for i in range(6):
        radius += weights[2 * i] * cos((i + 2) * angle) + weights[2 * i + 1] * sin((i + 2) * angle)
    waves = radius
    for middle, bearing, length, width, fullness, height in patches:
        offset = (angle / tau * 2**20 - bearing + 2**19) % 2**20 - 2**19
        nearness = 1 - ((distance - middle) / reach(length)) ** 2 - (offset / reach(width)) ** 2
        if nearness > 0:
            radius += height * (min(1, nearness * 2 ** (fullness - 1)) ** 2 if fullness else nearness**4)
    for first, more, depth, height in caps:
        if 0 <= distance - first <= more:
            radius = min(max(radius, waves - depth), waves + height)
    return abs(hypot(x, y) - radius)


def calipers(points):
    """The narrowest of 90 directions, which is no less than the narrowest of all."""
    spans = ([x * cos(pi * i / 90) + y * sin(pi * i / 90) for x, y in points] for i in range(90))
    return min(max(span) - min(span) for span in spans)


def run(*words):
    return subprocess.run(words, check=True, stdout=subprocess.PIPE, encoding="utf-8").stdout


program = os.environ["PROGRAM"]
maker = Path(__file__).resolve().parent.parent / "examples" / "make_scan.py"
scan = run(sys.executable, "-X", "utf8", maker, "1", "20", "120", "0.5")
Path("scan").write_text(scan, encoding="utf-8")
rings = {}
for block in scan.split("ring ")[1:]:
    distance, *numbers = [round(float(word) * 1000) for word in block.split()]
    rings[distance] = list(zip(numbers[::2], numbers[1::2]))
widths = [calipers(points) for points in rings.values()]

for asked in [500, 2000, 8000]:
    run(program, "pack", "scan", "-o", "stock", "-t", str(asked / 1000))
    data = Path("stock").read_bytes()
    assert data[:5] == b"TMBR\x02" and data[-4:] == zlib.crc32(data[:-4]).to_bytes(4, "little")
    stock = Input(data[5:-4])
    assert (stock.text(), stock.varint()) == ("keyaki 1", 6_000_000)
    stations = [(stock.varint(), stock.text()) for _ in range(stock.varint())]
    assert stations == [(450_000, "tenon"), (2_400_000, "梁の中央")]
    assert stock.varint() == asked
    sections, patches, stretches, caps = [stock.table(width) for width in (16, 6, 3, 4)]
    assert stock.at == len(stock.bits)

    for distance, points in rings.items():
        section = section_at(sections, distance)
        near = [patch for patch in patches if abs(patch[0] - distance) < reach(patch[2])]
        # FORMAT.md says how far floating point may be from the decoder's integers.
        allowed = asked + 10 + 0.0008 * sum(abs(weight) for weight in section[4:])
        assert max(miss(section, near, caps, point) for point in points) <= allowed, distance

    lines = run(program, "diameter", "stock", "keyaki 1", *[str(at / 1000) for at in rings])
    for distance, width, line in zip(rings, widths, lines.splitlines(), strict=True):
        [stored] = [diameter for first, more, diameter in stretches if 0 <= distance - first <= more]
        assert round(float(line.split("\t")[1]) * 1000) == stored <= width, distance
