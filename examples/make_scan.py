"""Prints a made-up scan of bent, knotty logs: make_scan.py [LOGS [RING_GAP [POINTS [ROUGHNESS]]]]"""
import random
import sys
from math import cos, exp, hypot, pi, sin, tau


def knot(rng, length):
    """A swelling, a sawn stub or a hollow, as (distance, angle, length, width, height, steepness)."""
    size = rng.uniform(15, 40)
    height, steepness = rng.choice([(0.6 * size, 2), (0.8 * size, 4), (-0.5 * size, 2)])
    return rng.uniform(0, length), rng.uniform(0, tau), 1.5 * size, size, height, steepness


def print_log(number, ring_gap, point_count, roughness):
    rng = random.Random(number)
    length = 6000
    butt, bow, sweep = rng.uniform(170, 240), rng.uniform(150, 450), rng.uniform(-70, 70)
    waves = [(crests, rng.uniform(8, 28) / crests**1.5, rng.uniform(0, tau)) for crests in range(2, 7)]
    knots = [knot(rng, length) for _ in range(12)] + [(2400, 0.9, 50, 32, 26, 4), (2420, 3.9, 90, 40, -24, 2)]
    print(f"log keyaki {number}\nlength {length}\nstation 450 tenon\nstation 2400 梁の中央")
    for step in range(int(length / ring_gap) + 1):
        distance = step * ring_gap
        share = distance / length
        x, y = sweep * sin(tau * share), bow * sin(pi * share)
        mean = butt * (1 - 0.25 * share) + 25 * exp(-distance / 300)
        near = [each for each in knots if abs(each[0] - distance) < 3 * each[2]]
        lines = [f"ring {distance:.3f}"]
        for i in range(point_count):
            angle = tau * (i + rng.uniform(0, 0.3)) / point_count
            radius = mean + rng.gauss(0, roughness)
            radius += sum(size * cos(crests * (angle - share) + phase) for crests, size, phase in waves)
            for at, facing, long, wide, height, steepness in near:
                across = 2 * mean * sin((angle - facing) / 2)
                radius += height * exp(-hypot((distance - at) / long, across / wide) ** steepness)
            lines.append(f"{x + radius * cos(angle):.1f} {y + radius * sin(angle):.1f}")
        print("\n".join(lines))


given = [float(word) for word in sys.argv[1:]]
logs, ring_gap, point_count, roughness = given + [1, 10, 360, 0.3][len(given):]
for number in range(1, int(logs) + 1):
    print_log(number, ring_gap, int(point_count), roughness)
