"""Made-up scans for the scripts. An outline is a ring's points, as angles and radii."""
import random
from math import asin, cos, pi, sin, tau

rng = random.Random(1)


def bark(count):
    return [(rng.uniform(0, tau), 150) for _ in range(count)]


def kerf(count):
    """The wedge is 12 mm wide at the bark, and each wall has a point every 3 mm to 90 mm deep."""
    half = asin(6 / 150)
    angles = [tau * i / count for i in range(count)]
    walls = [(side, 150 - depth) for side in (-half, half) for depth in range(0, 91, 3)]
    return [(angle, 150) for angle in angles if half < angle < tau - half] + walls


def crack(count):
    """Its points are up to 60 mm deep, and so crowded that some are only a bearing apart."""
    inside = [(rng.uniform(-0.003, 0.003), rng.uniform(90, 150)) for _ in range(rng.randrange(40))]
    return [(tau * i / count, 150) for i in range(count)] + inside


def scan(outline, count, roughness, bow, length=6000, decimals=1):
    lines = ["log rough", f"length {length}"]
    for distance in range(0, length + 1, 10):
        x, y = bow / 5 * sin(tau * distance / 6000), bow * sin(pi * distance / 6000)
        lines.append(f"ring {distance}")
        for angle, radius in outline(count):
            radius += rng.gauss(0, roughness)
            lines.append(f"{x + radius * cos(angle):.{decimals}f} {y + radius * sin(angle):.{decimals}f}")
    return "\n".join(lines) + "\n"


def ring_in(block):
    """The distance and the points, in micrometers, of the text that follows the word `ring`."""
    distance, *numbers = [round(float(word) * 1000) for word in block.split()]
    return distance, list(zip(numbers[::2], numbers[1::2]))
