"""Made-up scans for the scripts. An outline is a ring's points, as angles and radii."""
import random
from math import asin, cos, pi, sin, tau

rng = random.Random(1)


def bark(count):
    return [(rng.uniform(0, tau), 150) for _ in range(count)]


def kerf(count):
    """The wedge is 12 mm wide at the bark, and each wall has a point every 3 mm to 90 mm deep."""
    half = asin(6 / 150)
    angles = [tau * i / count for i in range(count)]
    walls = [(side, 150 - depth) for side in (-half, half) for depth in range(0, 91, 3)]
    return [(angle, 150) for angle in angles if half < angle < tau - half] + walls


def crack(count):
    """Its points are up to 60 mm deep, and so crowded that some are only a bearing apart."""
    inside = [(rng.uniform(-0.003, 0.003), rng.uniform(90, 150)) for _ in range(rng.randrange(40))]
    return [(tau * i / count, 150) for i in range(count)] + inside


def scan(outline, count, roughness, bow, length=6000, decimals=1):
    """A log that's 300 thick, and may be bent."""

    def points_at(distance):
        x, y = bow / 5 * sin(tau * distance / 6000), bow * sin(pi * distance / 6000)
        rough = [(angle, radius + rng.gauss(0, roughness)) for angle, radius in outline(count)]
        return [(x + radius * cos(angle), y + radius * sin(angle)) for angle, radius in rough]

    return scan_text("rough", length, points_at, decimals)


def split_scan(width, depth, step, noise=0.3):
    """A straight log that's 500 thick, with a V-shaped split. Each wall has a point every `step`."""
    ring = [(250 * cos(tau * i / 360), 250 * sin(tau * i / 360)) for i in range(360)]
    ring = [(x, y) for x, y in ring if x < 0 or abs(y) > width / 2]
    ring += [(249 - i, side * width / 2 * (1 - i / depth)) for i in range(0, depth, step) for side in (-1, 1)]

    def points_at(_):
        return [(x + rng.uniform(-noise, noise), y + rng.uniform(-noise, noise)) for x, y in ring]

    return scan_text("split", 6000, points_at, decimals=1)


def scan_text(label, length, points_at, decimals):
    """It has a ring every 10 mm."""
    lines = [f"log {label}", f"length {length}"]
    for distance in range(0, length + 1, 10):
        lines.append(f"ring {distance}")
        lines += [f"{x:.{decimals}f} {y:.{decimals}f}" for x, y in points_at(distance)]
    return "\n".join(lines) + "\n"


def ring_in(block):
    """The distance and the points, in micrometers, of the text that follows the word `ring`."""
    distance, *numbers = [round(float(word) * 1000) for word in block.split()]
    return distance, list(zip(numbers[::2], numbers[1::2]))
