#!/usr/bin/env python3
"""Packs logs of 6 m with rough bark or a relief kerf, straight and bent, in ten seconds each,
and reads their points and drawings back."""
import os
import re
import subprocess
from math import dist, hypot
from pathlib import Path

from made_up import bark, kerf, ring_in, scan
from stock_format import Log, bearing_of, waves


def scanned_heights(log, ring):
    distance, points = ring_in(ring)
    section = log.section(distance)
    return [(dist(point, section[1:3]) - waves(section, bearing_of(section, point))) / 1000 for point in points]


def drawn_heights(svg):
    """How far each section's outline is from its dashed waves, in millimeters."""
    pixels, millimeters = map(float, re.search(r'V0H(.*)V-8"/>\s*<text.*>(.*) mm', svg).groups())
    outlines = re.findall(r'<polygon class="(?:wood|guide)" points="(.*?)"', svg)[2:]  # Two are side views.
    for cell in zip(outlines[::2], outlines[1::2], strict=True):
        surface, waves = [[hypot(*map(float, spot.split(","))) for spot in each.split()] for each in cell]
        yield [(a - b) * millimeters / pixels for a, b in zip(surface, waves, strict=True)]


def check_drawings(log, rings):
    distances = range(0, 6000, 205)
    svg = subprocess.check_output([program, "draw", "stock", "rough", *map(str, distances)], encoding="utf-8")
    for distance, drawn in zip(distances, drawn_heights(svg), strict=True):
        beside = {distance // 10 * 10, -(-distance // 10) * 10}
        scanned = [height for ring in beside for height in scanned_heights(log, rings[ring // 10])]
        # Rounding two outlines to a tenth of a pixel moves them up to 0.25 mm apart.
        assert min(scanned) - 4.25 <= min(drawn) and max(drawn) <= max(scanned) + 4.25, distance


program = os.environ["PROGRAM"]
for outline, count, roughness in [(bark, 720, 1.5), (kerf, 360, 0.3), (bark, 3000, 2), (kerf, 3000, 2)]:
    for bow in [0, 300]:
        print(outline.__name__, count, "points, bowed by", bow, flush=True)
        text = scan(outline, count, roughness, bow)
        Path("scan").write_text(text)
        subprocess.run([program, "pack", "scan", "-o", "stock"], check=True, timeout=10)
        assert subprocess.check_output([program, "check", "stock", "scan"]) == b"rough\tok\n"
        assert subprocess.check_output([program, "list", "stock"]).endswith(b"within 2 mm\n")
        log, rings = Log(Path("stock").read_bytes()), text.split("ring ")[1:]
        assert (log.label, log.length, log.stations, log.tolerance) == ("rough", 6_000_000, [], 2000)
        for distance, points in map(ring_in, rings[::150]):
            assert not list(log.strays(distance, points)), distance
        check_drawings(log, rings)
