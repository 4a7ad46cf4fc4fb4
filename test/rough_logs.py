#!/usr/bin/env python3
"""Packs logs of 6 m with rough bark or a relief kerf, straight and bent, in ten seconds each."""
import os
import random
import subprocess
from math import asin, cos, pi, sin, tau
from pathlib import Path

rng = random.Random(1)


def bark(count):
    """A ring's points, as angles and radii."""
    return [(rng.uniform(0, tau), 150) for _ in range(count)]


def kerf(count):
    """The wedge is 12 mm wide at the bark, and each wall has a point every 3 mm to 90 mm deep."""
    half = asin(6 / 150)
    angles = [tau * i / count for i in range(count)]
    walls = [(side, 150 - depth) for side in (-half, half) for depth in range(0, 91, 3)]
    return [(angle, 150) for angle in angles if half < angle < tau - half] + walls


def scan(outline, count, roughness, bow):
    lines = ["log rough", "length 6000"]
    for distance in range(0, 6001, 10):
        x, y = bow / 5 * sin(tau * distance / 6000), bow * sin(pi * distance / 6000)
        lines.append(f"ring {distance}")
        for angle, radius in outline(count):
            radius += rng.gauss(0, roughness)
            lines.append(f"{x + radius * cos(angle):.1f} {y + radius * sin(angle):.1f}")
    return "\n".join(lines)


program = os.environ["PROGRAM"]
for outline, count, roughness in [(bark, 720, 1.5), (kerf, 360, 0.3), (bark, 3000, 2), (kerf, 3000, 2)]:
    for bow in [0, 300]:
        print(outline.__name__, count, "points, bowed by", bow, flush=True)
        Path("scan").write_text(scan(outline, count, roughness, bow))
        subprocess.run([program, "pack", "scan", "-o", "stock"], check=True, timeout=10)
        assert subprocess.check_output([program, "check", "stock", "scan"]) == b"rough\tok\n"
        assert subprocess.check_output([program, "list", "stock"]).endswith(b"within 2 mm\n")
