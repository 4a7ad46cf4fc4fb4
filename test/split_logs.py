#!/usr/bin/env python3
"""Packs round logs of 6 m with a V-shaped split of any width up to 60, in ten seconds each,
and finds that they're straight."""
import os
import resource
import subprocess
from pathlib import Path

from made_up import rng, split_scan

program = os.environ["PROGRAM"]

# This gives way to rough_logs.py, which is run beside it and timed by the clock. So its own packs are
# timed by the processor, with all of their cores added up.
os.nice(19)


def seconds_used():
    usage = resource.getrusage(resource.RUSAGE_CHILDREN)
    return usage.ru_utime + usage.ru_stime


def drawn_case(width):
    """A narrow split that's both deep and finely scanned may be refused."""
    step = rng.choice([1, 2, 3])
    return width, rng.randrange(20, 240 if width > 30 or step == 3 else 120), step


once_wrong = [(50, 230, 3), (40, 80, 1), (25, 230, 3), (17, 224, 5, 0.45), (42, 233, 3, 0)]
for case in [drawn_case(width) for width in range(60, 0, -5)] + once_wrong:
    print("width, depth, step and noise:", case, flush=True)
    Path("scan").write_text(split_scan(*case))
    before = seconds_used()
    subprocess.run([program, "pack", "scan", "-o", "stock"], check=True)
    assert seconds_used() - before <= 10
    assert subprocess.check_output([program, "check", "stock", "scan"]) == b"split\tok\n"
    subprocess.run([program, "find", "stock", "6000", "0", "--max-rise", "4", "--max-wander", "4"], check=True)
