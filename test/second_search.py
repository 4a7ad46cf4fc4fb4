#!/usr/bin/env python3
"""Compares `find` with a plain search in fractions, which shares no code with it, and times it on a
yard of 500 logs."""
import os
import random
import subprocess
import sys
import zlib
from fractions import Fraction
from functools import cache
from math import cos, sin, tau
from pathlib import Path

from stock_format import Log


def dot(a, b):
    return sum(p * q for p, q in zip(a, b))


def square_to(way, line):
    """What's left of a way without its part along a line."""
    share = Fraction(dot(way, line), dot(line, line))
    return [p - share * q for p, q in zip(way, line)]


def rounded_root(square):
    return next(mm for mm in range(10**6) if square < (1000 * mm + 500) ** 2) * 1000


def bend(log, start, end):
    corners = [section[0] for section in log.sections if start < section[0] < end]
    places = [log.section(distance)[:3] for distance in [start, *corners, end]]
    ways = [[p - q for p, q in zip(place, places[0])] for place in places]
    offsets = [square_to(way, ways[-1]) for way in ways]
    crown = max(offsets, key=lambda offset: dot(offset, offset))
    strays = [square_to(offset, crown) if dot(offset, crown) > 0 else offset for offset in offsets]
    return rounded_root(dot(crown, crown)), rounded_root(max(dot(stray, stray) for stray in strays))


def diameter(log, start, end):
    """A stretch's diameter counts from just past the one before it to just short of the next."""
    lows = [-1] + [first + more for first, more, _ in log.stretches[:-1]]
    highs = [first for first, _, _ in log.stretches[1:]] + [log.length + 1]
    return min(row[2] for row, low, high in zip(log.stretches, lows, highs) if low < end and start < high)


@cache
def pieces(log, length):
    starts = range(log.stretches[0][0], sum(log.stretches[-1][:2]) - length + 1, 10_000)
    return [(at, at + length, diameter(log, at, at + length), *bend(log, at, at + length)) for at in starts]


def spelled(micrometers):
    return f"{micrometers / 1000:.3f}".rstrip("0").rstrip(".")


def answer(logs, length, thickness, limits):
    offers = []
    for log in logs:
        fitting = [
            (start, end, across, rise, wander)
            for start, end, across, rise, wander in pieces(log, length)
            if across >= thickness
            and limits.get("--min-rise", rise) <= rise <= limits.get("--max-rise", rise)
            and wander <= limits.get("--max-wander", wander)
        ]
        if fitting:
            offers.append((log.label, max(fitting, key=lambda piece: max(piece[0], log.length - piece[1]))))
    offers.sort(key=lambda offer: offer[1][2])
    line = "{}\t{} to {}\tdiameter {}\trise {}\twander {}\n"
    return "".join(line.format(label, *map(spelled, piece)) for label, piece in offers)


def find(stock, length, thickness, limits, timeout=None):
    options = [f"{name}={spelled(limit)}" for name, limit in limits.items()]
    words = [program, "find", stock, spelled(length), spelled(thickness), *options]
    done = subprocess.run(words, capture_output=True, encoding="utf-8", timeout=timeout)
    assert (done.returncode, done.stderr) == ((0, "") if done.stdout else (1, "timber: no log has such a piece\n"))
    return done.stdout


def packed(scan):
    subprocess.run([program, "pack", "/dev/stdin", "-o", "one"], input=scan, check=True, capture_output=True)
    return Path("one").read_bytes()


def save_stock(name, version, bodies):
    data = b"TMBR" + bytes([version]) + b"".join(bodies)
    Path(name).write_bytes(data + zlib.crc32(data).to_bytes(4, "little"))


def crooked(number):
    """A short log that lay askew. Every other one has round numbers, which make for ties."""
    pick = (lambda most: rng.randrange(0, most + 1, 20)) if number % 2 else (lambda most: rng.uniform(0, most))
    lines, distance, lean = [], pick(40), rng.choice([0, 0.1, 1])
    for _ in range(rng.randrange(2, 9)):
        x, y, radius = lean * distance + pick(60), pick(60), 100 + pick(20)
        lines.append(f"ring {distance:.3f}")
        lines += [f"{x + radius * cos(tau * i / 24):.3f} {y + radius * sin(tau * i / 24):.3f}" for i in range(24)]
        last, distance = distance, distance + 20 + pick(200)
    return "\n".join([f"log {number}", f"length {last + pick(60):.3f}", *lines, ""]).encode()


program, rng = os.environ["PROGRAM"], random.Random(1)
files = [packed(crooked(number)) for number in range(40)]
logs = [Log(file) for file in files]
save_stock("new", 2, [file[5:-4] for file in files])

# Version 1 is the same without the table of caps, which takes one byte when it's empty.
uncapped = [log for log in logs if not log.caps]
save_stock("old", 1, [file[5:-5] for file, log in zip(files, logs) if not log.caps])
assert len(uncapped) >= 10

# The limits are those of some piece, or a micrometer off.
for length in 1, 40_000, 200_000, 333_333, 600_000:
    for _ in range(60):
        _, _, across, rise, wander = rng.choice([piece for log in logs for piece in pieces(log, length)])
        limits = {"--min-rise": rise + rng.choice([0, 1]), "--max-rise": rise + rng.choice([1, 9000])}
        limits["--max-wander"] = max(wander - rng.choice([0, 1]), 0)
        asked = length, rng.choice([0, across, across + 1]), dict(rng.sample(list(limits.items()), rng.randrange(4)))
        assert find("new", *asked) == answer(logs, *asked), asked
        assert find("old", *asked) == answer(uncapped, *asked), asked

# The yard has two logs of 6 m, each under 250 labels. Where nothing fits, every piece is measured.
maker = Path(__file__).resolve().parent.parent / "examples" / "make_scan.py"
scans = subprocess.check_output([sys.executable, "-X", "utf8", maker, "2"]).split(b"log ")[1:]
files = [packed(b"log " + scan) for scan in scans]
save_stock("pair", 2, [file[5:-4] for file in files])
save_stock("yard", 2, [b"\x08%08d" % i + file[6 + file[5] : -4] for i, file in enumerate(files * 250)])
logs = [Log(file) for file in files]
for asked in (3_600_000, 280_000, {"--min-rise": 120_000, "--max-rise": 150_000}), (2_000_000, 10**6, {}):
    expected = answer(logs, *asked)
    assert find("pair", *asked) == expected, asked
    assert find("yard", *asked, timeout=2).count("\n") == 250 * expected.count("\n"), asked
