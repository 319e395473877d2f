#!/usr/bin/env python3
"""Runs the built program, $PROGRAM, at full size, on plots whose counts are known."""
import csv
import hashlib
import os
import random
import subprocess
from collections import Counter


def run(stems, options, cores=None):
    """Returns the report and the saved rows. Each stem is (species, x, y), in centimeters."""
    census = "species,x,y\n" + "".join(f"{s},{x / 100},{y / 100}\n" for s, x, y in stems)
    return run_census(census, options, cores)


def run_census(census, options, cores=None):
    command = [os.environ["PROGRAM"], "-", "--csv", "k.csv", *options.split()]
    env = os.environ | ({"STET_CORES": str(cores)} if cores else {})
    report = subprocess.run(command, input=census.encode(), stdout=subprocess.PIPE, env=env, check=True)
    with open("k.csv", newline="") as file:
        return report.stdout, list(csv.DictReader(file))


def scattered_stems_match_a_plain_count():
    rng = random.Random(1)
    stems = [(rng.choice("aaabbc"), rng.randint(0, 6000), rng.randint(0, 4000)) for _ in range(1500)]
    radii = range(150, 1501, 150)
    expected = Counter()
    for i, (a, x, y) in enumerate(stems):
        fitting = [r for r in radii if r <= x <= 6000 - r and r <= y <= 4000 - r]
        expected.update((a, r) for r in fitting)
        for j, (b, u, v) in enumerate(stems):
            square = (x - u) ** 2 + (y - v) ** 2
            if i != j and square <= radii[-1] ** 2:
                expected.update((a, b, r) for r in fitting if square <= r * r)

    options = "--width 60 --height 40 --up-to 15 --step 1.5"
    report, rows = run(stems, options)
    assert len(rows) == 6 * len(radii)
    for row in rows:
        a, b, r = row["species_a"], row["species_b"], round(float(row["distance_m"]) * 100)
        found = [int(row[name]) for name in ["centers_a", "centers_b", "b_around_a", "a_around_b"]]
        assert found == [expected[a, r], expected[b, r], expected[a, b, r], expected[b, a, r]], row

    # Neither the order of the rows nor the number of cores changes anything.
    assert run(stems[::-1], options, cores=1) == (report, rows)


def a_35_hectare_orchard_has_a_lattices_counts():
    rng = random.Random(2)
    stems = [
        (f"sp{rng.randrange(40)}", x, y) for x in range(0, 70001, 175) for y in range(0, 50001, 175)
    ]
    _, rows = run(stems, "--width 700 --height 500 --shuffles 63")
    totals = Counter()
    for row in rows:
        totals[int(row["distance_m"]) * 100] += int(row["b_around_a"])
        if row["species_a"] != row["species_b"]:
            totals[int(row["distance_m"]) * 100] += int(row["a_around_b"])

    offsets = range(-15 * 175, 15 * 175 + 1, 175)
    for r in range(100, 2501, 100):
        across = sum(r <= x <= 70000 - r for x in range(0, 70001, 175))
        along = sum(r <= y <= 50000 - r for y in range(0, 50001, 175))
        neighbors = sum(dx * dx + dy * dy <= r * r for dx in offsets for dy in offsets) - 1
        assert totals[r] == across * along * neighbors, r

    # The labels are only luck, so about 3 in 64 of the 820 species and pairs should stand out.
    flagged = {(row["species_a"], row["species_b"]) for row in rows if row["side"] != "within"}
    assert 15 <= len(flagged) <= 60, len(flagged)


def a_research_plot_keeps_its_answers():
    """The digest is from before the tuning, when every forest's pairs were tallied one by one."""
    rng = random.Random(3)
    stems = []
    for rank in range(1, 101):
        clumps = [(rng.randint(0, 70000), rng.randint(0, 50000)) for _ in range(3 + 400 // rank)]
        for _ in range(23000 // rank):
            x, y = (middle + rng.randint(-2000, 2000) for middle in rng.choice(clumps))
            stems.append((f"sp{rank}", x % 70001, y % 50001))

    report, rows = run(stems, "--width 700 --height 500")
    cells = ",".join(cell for row in rows for cell in row.values())

    # The report has gained one line since then.
    before, after = report.split(b"To allow for that, give --against independence.\n")
    digest = hashlib.sha256(before + after + cells.encode()).hexdigest()
    assert digest == "4307f3722a3c6883a8730a9457c3e1b014bcae58c2047a44c94b16dc82459ccf", digest


def unrelated_clumps_seldom_have_a_tie():
    rng = random.Random(4)
    stems = []
    for species in range(10, 35):
        clumps = [(rng.randint(0, 40000), rng.randint(0, 40000)) for _ in range(16)]
        for _ in range(800):
            x, y = (round(rng.gauss(middle, 800)) % 40001 for middle in rng.choice(clumps))
            stems.append((f"sp{species}", x, y))

    options = "--width 400 --height 400 --against independence"
    _, rows = run(stems, options)
    flagged = {(row["species_a"], row["species_b"]) for row in rows if row["side"] != "within"}
    assert sum(a == b for a, b in flagged) == 25

    # At most 15 of the 300 pairs should stand out, give or take 4.
    assert 3 <= sum(a != b for a, b in flagged) <= 22, flagged

    # The real counts and K are the same as against shuffles.
    _, shuffled = run(stems, "--width 400 --height 400 --shuffles 39")
    assert [list(row.values())[:8] for row in rows] == [list(row.values())[:8] for row in shuffled]

    # Two species get the same rows by themselves, in another order and on one core.
    two = {"sp12", "sp30"}
    _, alone = run([stem for stem in stems[::-1] if stem[0] in two], options, cores=1)
    assert alone == [row for row in rows if {row["species_a"], row["species_b"]} <= two]


def saplings_change_nothing():
    """Each has its tag for a species, and so there are more species than a census may have."""
    rng = random.Random(5)
    rows, large = ["species,x,y,dbh\n"], []
    for tag in range(250_000):
        x, y, dbh = rng.randint(0, 100000), rng.randint(0, 50000), rng.randint(100, 1400)
        species = f"sp{rng.randrange(25)}" if dbh >= 1270 else f"tag{tag}"
        rows.append(f"{species},{x / 100},{y / 100},{dbh / 100}\n")
        if dbh >= 1270:
            large.append((species, x, y))

    options = "--width 1000 --height 500"
    report, saved = run(large, options)
    line = f"\nLeft out: {250_000 - len(large):,} stems with a dbh under 12.7 cm.\n"
    expected = report.replace(b"\n", line.encode(), 1), saved
    assert run_census("".join(rows), f"{options} --min-dbh 12.7") == expected


scattered_stems_match_a_plain_count()
a_35_hectare_orchard_has_a_lattices_counts()
a_research_plot_keeps_its_answers()
unrelated_clumps_seldom_have_a_tie()
saplings_change_nothing()
