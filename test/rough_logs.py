#!/usr/bin/env python3
"""Packs logs of 6 m with rough bark or a relief kerf, straight and bent, in ten seconds each,
and reads their points and drawings back."""
import os
import re
import subprocess
from concurrent.futures import ProcessPoolExecutor
from math import dist, hypot
from pathlib import Path

from made_up import bark, kerf, ring_in, rng, scan
from stock_format import Log, bearing_of, waves


def scanned_heights(log, ring):
    distance, points = ring_in(ring)
    section = log.section(distance)
    return [(dist(point, section[1:3]) - waves(section, bearing_of(section, point))) / 1000 for point in points]


def drawn_heights(svg):
    """How far each section's outline is from its dashed waves, in millimeters."""
    pixels, millimeters = map(float, re.search(r'V0H(.*)V-8"/>\s*<text.*>(.*) mm', svg).groups())
    outlines = re.findall(r'<polygon class="(?:wood|guide)" points="(.*?)"', svg)[2:]  # Two are side views.
    for cell in zip(outlines[::2], outlines[1::2], strict=True):
        surface, waves = [[hypot(*map(float, spot.split(","))) for spot in each.split()] for each in cell]
        yield [(a - b) * millimeters / pixels for a, b in zip(surface, waves, strict=True)]


def check_drawings(stock, log, rings):
    distances = range(0, 6000, 205)
    svg = subprocess.check_output([program, "draw", stock, "rough", *map(str, distances)], encoding="utf-8")
    for distance, drawn in zip(distances, drawn_heights(svg), strict=True):
        beside = {distance // 10 * 10, -(-distance // 10) * 10}
        scanned = [height for ring in beside for height in scanned_heights(log, rings[ring // 10])]
        # Rounding two outlines to a tenth of a pixel moves them up to 0.25 mm apart.
        assert min(scanned) - 4.25 <= min(drawn) and max(drawn) <= max(scanned) + 4.25, (stock, distance)


def write_scan(seed, case):
    outline, count, roughness, bow = case
    name = f"{outline.__name__}-of-{count}-points-bowed-by-{bow}"
    rng.seed(seed)
    Path(f"{name}.scan").write_text(scan(outline, count, roughness, bow))
    return name


def read_back(name):
    stock = f"{name}.stock"
    assert subprocess.check_output([program, "check", stock, f"{name}.scan"]) == b"rough\tok\n", name
    assert subprocess.check_output([program, "list", stock]).endswith(b"within 2 mm\n"), name
    log, rings = Log(Path(stock).read_bytes()), Path(f"{name}.scan").read_text().split("ring ")[1:]
    assert (log.label, log.length, log.stations, log.tolerance) == ("rough", 6_000_000, [], 2000), name
    for distance, points in map(ring_in, rings[::150]):
        assert not list(log.strays(distance, points)), (name, distance)
    check_drawings(stock, log, rings)


program = os.environ["PROGRAM"]
kinds = [(bark, 3000, 2), (kerf, 3000, 2), (bark, 720, 1.5), (kerf, 360, 0.3)]
cases = [(*kind, bow) for kind in kinds for bow in [0, 300]]

# Most of the time goes on Python, so that's done side by side. It waits while the packs are timed.
if __name__ == "__main__":
    with ProcessPoolExecutor(min(os.cpu_count(), 4)) as pool:
        names = list(pool.map(write_scan, range(len(cases)), cases))
        for name in names:
            subprocess.run([program, "pack", f"{name}.scan", "-o", f"{name}.stock"], check=True, timeout=10)
        list(pool.map(read_back, names))
