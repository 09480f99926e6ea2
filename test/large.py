#!/usr/bin/env python3
# Builds cubes of 400,000 rows with the built program, $PROGRAM, and compares their answers with
# Python's integers and fractions. That's enough rows for several pieces and hundreds of blocks.
import os
import random
import subprocess
from collections import defaultdict
from fractions import Fraction
from pathlib import Path

CATEGORIES = ["country", "campaign", "device", "week"]


def run(*arguments, **options):
    command = [os.environ["PROGRAM"], *arguments]
    return subprocess.run(command, check=True, stdout=subprocess.PIPE, text=True, **options).stdout


def money(cents):
    return f"{'-' if cents < 0 else ''}{abs(cents) // 100}.{abs(cents) % 100:02}"


def table(output):
    return [line.split()[:-1] for line in output.split("\n\n")[0].splitlines()[1:]]


def groups(rows, filters, listed):
    sums = defaultdict(lambda: [0, 0])
    for values, installs, cents in rows:
        if all(values[name] == value for name, value in filters.items()):
            group = sums[tuple(values[name] for name in listed)]
            group[0] += installs
            group[1] += cents
    return sums


def expected_table(rows, filters, listed, minimum, top):
    sums = groups(rows, filters, listed)
    ranked = [(key, *sums[key]) for key in sums if sums[key][0] >= minimum]
    ranked.sort(key=lambda group: (-Fraction(group[2], group[1]), -group[1], group[0]))
    return [[*key, str(installs), money(cents)] for key, installs, cents in ranked[:top]]


rng = random.Random(1)
rows = []
for _ in range(400_000):
    campaign = int(rng.paretovariate(0.5)) % 3000
    values = {
        # Half the campaigns run in just one country, so many groups cover the same rows.
        "country": f"country-{campaign % 60 if campaign % 2 else rng.randrange(60)}",
        "campaign": f"campaign-{campaign}",
        "device": rng.choice(["android", "ios", "web"]),
        "week": f"2026-W{rng.randrange(1, 53):02}",
    }
    rows.append((values, rng.randrange(50), rng.randrange(-100, 10**12)))

with open("rows.csv", "w") as file:
    file.write(",".join(CATEGORIES) + ",installs,spend\n")
    for values, installs, cents in rows:
        file.write(",".join(values.values()) + f",{installs},{money(cents)}\n")

orders = {"forward": CATEGORIES, "backward": CATEGORIES[::-1]}
summaries = [
    run("build", "rows.csv", "-o", cube, "--categories", ",".join(order)).split(", ")
    for cube, order in orders.items()
]
assert summaries[0][2] == summaries[1][2], f"the distinct subtotals differ: {summaries}"

# A file is read in place, even as standard input, but a pipe is read whole.
with open("rows.csv", "rb") as file:
    run("build", "-", "-o", "redirected", stdin=file)
run("build", "-", "-o", "piped", input=Path("rows.csv").read_text())
assert len({Path(cube).read_bytes() for cube in ["forward", "redirected", "piped"]}) == 1

for filters, listed, minimum, top in [
    ({}, ["campaign"], 1000, 500),
    ({}, ["week", "campaign", "country"], 30, 500),
    ({}, ["country", "campaign", "week", "device"], 1, 1_000_000),
    ({"device": "ios"}, ["country", "week"], 1, 500),
    ({"campaign": "campaign-2", "week": "2026-W07"}, ["device"], 1, 500),
]:
    words = [f"{name}={value}" for name, value in filters.items()]
    installs, cents = groups(rows, filters, [])[()]
    expected = expected_table(rows, filters, listed, minimum, top)
    options = ["--by", ",".join(listed), "--min-installs", str(minimum), "--top", str(top)]
    for cube in orders:
        assert table(run("total", cube, *words)) == [[str(installs), money(cents)]], (cube, words)
        assert table(run("drill", cube, *words, *options)) == expected, (cube, words, options)
