#!/usr/bin/env python3
"""Gives the built program, $PROGRAM, sides that are far longer than the ground that was mapped."""
import hashlib
import os
import subprocess
import sys
from pathlib import Path

make_census = Path(__file__).resolve().parent.parent / "bench/census.py"


def run(census, width, height, against):
    """Returns a digest of the CSV and the report, and the processor time, which other jobs hardly change."""
    options = f"--width {width} --height {height} --against {against} --shuffles 99 --csv /dev/stdout"
    before = os.times().children_user
    output = subprocess.check_output([os.environ["PROGRAM"], "-", *options.split()], input=census.encode())
    return hashlib.sha256(output).hexdigest()[:16], os.times().children_user - before


def moved(census, east, north):
    rows = (line.split(",") for line in census.splitlines()[1:])
    return "species,x,y\n" + "".join(f"{s},{float(x) + east:.2f},{float(y) + north:.2f}\n" for s, x, y in rows)


def check(stems, species, width, height, against, digests):
    """The digests are from the program that cut up the whole plot, and took over 60 times as long."""
    sizes = map(str, [stems, species, width, height])
    census = subprocess.check_output([sys.executable, make_census, *sizes], text=True)
    _, usual = run(census, width, height, against)
    in_centimeters = run(census, 100 * width, 100 * height, against)
    east, north = 731_000, 4_713_000
    on_a_map = run(moved(census, east, north), width + east, height + north, against)
    print(against, usual, in_centimeters, on_a_map)
    for (digest, seconds), expected in zip([in_centimeters, on_a_map], digests):
        assert digest == expected
        assert seconds < 5 * usual


check(20_000, 25, 400, 400, "independence", ["ecfdc4ed8f3c19ef", "69a2181df0ab538a"])
check(120_000, 100, 700, 500, "shuffles", ["678a880b2d19b0a7", "45332de0b528bc0c"])
