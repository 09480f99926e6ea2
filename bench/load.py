#!/usr/bin/env python3
"""Times a day's work on three years of ad figures.

    bench/load.py make DIR [SCALE]   writes the two CSVs, at a fraction of their size if SCALE is given
    bench/load.py time DIR PROGRAM   builds both cubes, asks the questions, and prints the times

The digests that it prints are of the answers, so they should be the same for any two versions.
"""
import hashlib
import os
import random
import sys
import time

USUAL = ["country", "campaign", "device", "week"]
CUBES = {"four": (20_000_000, USUAL), "six": (5_000_000, USUAL + ["network", "creative"])}
COUNTRIES = [chr(65 + n * 7 % 26) + chr(65 + n // 26 * 3) for n in range(150)]
DEVICES = ["iphone", "ipad", "android", "tablet"]
WEEKS = [f"{2024 + n // 52}-W{n % 52 + 1:02}" for n in range(156)]


def campaigns(rng, count):
    weights = [1 / (rank + 1) ** 1.2 for rank in range(len(COUNTRIES))]
    for number in rng.sample(range(100_000), count):
        size, countries = min(40, 1 + int(rng.expovariate(1 / 8.6))), set()
        while len(countries) < size:
            countries.add(rng.choices(COUNTRIES, weights)[0])
        start = rng.randrange(len(WEEKS))
        yield {
            "name": f"camp-{number:05}",
            "weeks": range(start, start + rng.randint(1, 26)),
            "countries": sorted(countries),
            "network": f"network-{rng.randrange(8)}",
            "creatives": [f"art-{n:04}" for n in rng.sample(range(2000), 6)],
        }


def write_rows(path, row_count, categories, scale):
    rng = random.Random(len(categories))
    plan = list(campaigns(rng, max(1, int(12_000 * scale))))
    combinations = sum(4 * len(c["countries"]) * sum(w < 156 for w in c["weeks"]) for c in plan)
    chance = row_count * scale / combinations / 7
    with open(path, "w") as file:
        file.write(f"day,{','.join(categories)},clicks,installs,spend\n")
        for number, week in enumerate(WEEKS):
            running = [c for c in plan if number in c["weeks"]]
            for day in range(7):
                date = time.strftime("%Y-%m-%d", time.gmtime(1704067200 + 86400 * (7 * number + day)))
                for c in running:
                    for country in c["countries"]:
                        for device in DEVICES:
                            if rng.random() < chance:
                                file.write(row(rng, date, country, c, device, week, categories))


def row(rng, date, country, campaign, device, week, categories):
    installs = int(rng.expovariate(1 / 7))
    cents = int((installs + rng.random()) * rng.uniform(40, 600))
    sign = "-" if rng.random() < 0.002 else ""
    more = f",{campaign['network']},{rng.choice(campaign['creatives'])}" if len(categories) > 4 else ""
    figures = f"{installs * 9 + int(rng.random() * 30)},{installs},{sign}{cents // 100}.{cents % 100:02}"
    return f"{date},{country},{campaign['name']},{device},{week}{more},{figures}\n"


def questions(path, categories):
    rng = random.Random(1)
    with open(path, "rb") as file:

        def filters(names):
            file.seek(rng.randrange(os.path.getsize(path) - 300))
            file.readline()
            cells = dict(zip(categories, file.readline().decode().split(",")[1:]))
            return [f"{name}={cells[name]}" for name in names]

        totals = [filters(rng.sample(categories, rng.randint(0, 2))) for _ in range(200)]
        drills = []
        for _ in range(49):
            order = rng.sample(categories, len(categories))
            split = rng.randint(1, len(categories))
            drills.append(
                filters(order[split : split + rng.randint(0, 2)])
                + ["--by", ",".join(order[:split]), "--min-installs", str(rng.randint(1, 100))]
                + ["--top", str(rng.randint(10, 100))]
            )
    listing = ["--by", "country,campaign,week", "--top", "1000000000"]
    recent = ["week:last=4", "--by", "country,campaign", "--min-installs", "100"]
    merged = ["device:not=ipad", "--by", "country,campaign,week"]
    regions = ["--by", "country,campaign,week", "--regions", f"{os.path.dirname(path)}/regions.csv"]
    return totals, drills, [listing], [recent], [merged], [regions]


def measure(label, commands, output):
    """Returns the seconds that the commands took."""
    peak = 0
    with open(output, "wb") as file:
        redirect = [(os.POSIX_SPAWN_DUP2, file.fileno(), 1)]
        start = time.perf_counter()
        for command in commands:
            child = os.posix_spawn(command[0], command, os.environ, file_actions=redirect)
            _, status, usage = os.wait4(child, 0)
            assert status == 0, command
            peak = max(peak, usage.ru_maxrss)
        seconds = time.perf_counter() - start
    with open(output, "rb") as file:
        first = file.readline()
        digest = hashlib.md5(first)
        while piece := file.read(1 << 16):
            digest.update(piece)
    note = first.decode().strip() if label.endswith("build") else digest.hexdigest()[:8]
    print(f"{label:16}{seconds:7.3f} s{peak / 1024:7.0f} MB  {note}", flush=True)
    return seconds


def time_all(folder, program):
    seconds, output = 0, f"{folder}/output"
    with open(f"{folder}/regions.csv", "w") as file:
        file.write("country,region\n")
        file.writelines(f"{country},region-{n % 8}\n" for n, country in enumerate(COUNTRIES))
    for name, (_, categories) in CUBES.items():
        rows, cube = f"{folder}/{name}.csv", f"{folder}/{name}.cube"
        if os.path.exists(cube):
            os.remove(cube)
        build = [program, "build", rows, "-o", cube, "--categories", ",".join(categories)]
        seconds += measure(f"{name}: build", [build], output)
        kinds = [("totals", "total"), ("drills", "drill"), ("listing", "drill")]
        kinds += [("recent", "drill"), ("merged", "drill"), ("regions", "drill")]
        for (label, verb), lines in zip(kinds, questions(rows, categories)):
            seconds += measure(f"{name}: {label}", [[program, verb, cube, *l] for l in lines], output)
    print(f"{'in all':16}{seconds:7.3f} s")


if __name__ == "__main__":
    match sys.argv[1:]:
        case ["make", folder, *scale]:
            for name, (row_count, categories) in CUBES.items():
                write_rows(f"{folder}/{name}.csv", row_count, categories, float(scale[0]) if scale else 1)
        case ["time", folder, program]:
            time_all(folder, program)
        case _:
            sys.exit(__doc__)
