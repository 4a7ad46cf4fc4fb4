#!/usr/bin/env python3
"""Packs logs of 6 m with rough bark or a relief kerf, straight and bent, in ten seconds each,
and reads their drawings back."""
import os
import random
import re
import subprocess
from math import asin, cos, hypot, pi, sin, tau
from pathlib import Path

from stock_format import Input, polar, section_at

rng = random.Random(1)


def bark(count):
    """A ring's points, as angles and radii."""
    return [(rng.uniform(0, tau), 150) for _ in range(count)]


def kerf(count):
    """The wedge is 12 mm wide at the bark, and each wall has a point every 3 mm to 90 mm deep."""
    half = asin(6 / 150)
    angles = [tau * i / count for i in range(count)]
    walls = [(side, 150 - depth) for side in (-half, half) for depth in range(0, 91, 3)]
    return [(angle, 150) for angle in angles if half < angle < tau - half] + walls


def scan(outline, count, roughness, bow):
    lines = ["log rough", "length 6000"]
    for distance in range(0, 6001, 10):
        x, y = bow / 5 * sin(tau * distance / 6000), bow * sin(pi * distance / 6000)
        lines.append(f"ring {distance}")
        for angle, radius in outline(count):
            radius += rng.gauss(0, roughness)
            lines.append(f"{x + radius * cos(angle):.1f} {y + radius * sin(angle):.1f}")
    return "\n".join(lines)


def scanned_heights(rings, sections, distance):
    numbers = [1000 * float(word) for word in rings[distance // 10].split()[1:]]
    section = section_at(sections, 1000 * distance)
    return [polar(section, point)[1] / 1000 for point in zip(numbers[::2], numbers[1::2])]


def drawn_heights(svg):
    """How far each section's outline is from its dashed waves, in millimeters."""
    pixels, millimeters = map(float, re.search(r'V0H(.*)V-8"/>\s*<text.*>(.*) mm', svg).groups())
    outlines = re.findall(r'<polygon class="(?:wood|guide)" points="(.*?)"', svg)[2:]  # Two are side views.
    for cell in zip(outlines[::2], outlines[1::2], strict=True):
        surface, waves = [[hypot(*map(float, spot.split(","))) for spot in each.split()] for each in cell]
        yield [(a - b) * millimeters / pixels for a, b in zip(surface, waves, strict=True)]


def check_drawings(text):
    rings = text.split("ring ")[1:]
    stock = Input(Path("stock").read_bytes()[5:])
    assert (stock.text(), stock.varint(), stock.varint(), stock.varint()) == ("rough", 6_000_000, 0, 2000)
    sections = stock.table(16)
    distances = range(0, 6000, 205)
    svg = subprocess.check_output([program, "draw", "stock", "rough", *map(str, distances)], encoding="utf-8")
    for distance, drawn in zip(distances, drawn_heights(svg), strict=True):
        beside = {distance // 10 * 10, -(-distance // 10) * 10}
        scanned = [height for ring in beside for height in scanned_heights(rings, sections, ring)]
        # Rounding two outlines to a tenth of a pixel moves them up to 0.25 mm apart.
        assert min(scanned) - 4.25 <= min(drawn) and max(drawn) <= max(scanned) + 4.25, distance


program = os.environ["PROGRAM"]
for outline, count, roughness in [(bark, 720, 1.5), (kerf, 360, 0.3), (bark, 3000, 2), (kerf, 3000, 2)]:
    for bow in [0, 300]:
        print(outline.__name__, count, "points, bowed by", bow, flush=True)
        text = scan(outline, count, roughness, bow)
        Path("scan").write_text(text)
        subprocess.run([program, "pack", "scan", "-o", "stock"], check=True, timeout=10)
        assert subprocess.check_output([program, "check", "stock", "scan"]) == b"rough\tok\n"
        assert subprocess.check_output([program, "list", "stock"]).endswith(b"within 2 mm\n")
        check_drawings(text)
