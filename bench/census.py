#!/usr/bin/env python3
"""Prints a made-up census to time the program on.

usage: census.py [STEMS SPECIES WIDTH HEIGHT]

Each species grows in clumps, and the nth commonest has about 1/n as many stems as the first. The
default is a large research plot: 120,000 stems of 100 species in 700 m by 500 m.
"""
import random
import sys

stems, species, width, height = map(int, sys.argv[1:] or [120_000, 100, 700, 500])
rng = random.Random(1)
commonest = stems / sum(1 / n for n in range(1, species + 1))
rows = []
for n in range(1, species + 1):
    wanted = round(commonest / n)
    clumps = [(rng.uniform(0, width), rng.uniform(0, height)) for _ in range(wanted // 60 + 3)]
    spread = rng.uniform(5, 25)
    while wanted > 0:
        x, y = (rng.gauss(middle, spread) for middle in rng.choice(clumps))
        if 0 <= x <= width and 0 <= y <= height:
            rows.append(f"sp{n:03},{x:.2f},{y:.2f}")
            wanted -= 1

rng.shuffle(rows)
print("species,x,y", *rows, sep="\n")
