#!/usr/bin/env python3
# Builds cubes of 400,000 rows with the built program, $PROGRAM, and compares all that it prints
# with Python's integers, fractions and sets. That's enough rows for several pieces and hundreds of
# blocks.
import gc
import os
import random
import subprocess
from collections import defaultdict
from fractions import Fraction
from itertools import combinations, zip_longest
from pathlib import Path

CATEGORIES = ["country", "campaign", "device", "week"]
ORDERS = {"forward": CATEGORIES, "backward": CATEGORIES[::-1]}

# Each has its filters, the categories that it lists, its minimum and its top.
QUESTIONS = [
    ("", ["campaign"], 1000, 500),
    ("", ["week", "campaign", "country"], 30, 500),
    ("", ["country", "campaign", "week", "device"], 1, 1_000_000),
    ("", ["device", "week", "country", "campaign"], 3, 10),
    ("", ["campaign", "week"], 2**32 + 1, 10),
    ("device=ios", ["country", "week"], 1, 500),
    ("campaign=campaign-2 week=2026-W07", ["device"], 1, 500),
    ("week:last=4", ["country", "campaign"], 20, 500),
    ("week:from=2026-W10 week:to=2026-W40 week:not=2026-W20", ["week", "country"], 100, 500),
    ("device:not=web", ["week", "campaign", "country"], 3, 1_000_000),
    ("country:not=country-7 campaign:from=campaign-10 device=ios device=web", ["week"], 1, 500),
    ("country=country-1 country=country-58 campaign:last=900", ["campaign", "device"], 2, 500),
]

# Each has a question, a category, and the region of some of its values. The names fall before,
# among and after the values, and the campaigns' file is too long to be read as a small one.
COUNTRIES = {f"country-{n}": ["Asia", "country-3x", "zone", "country-1"][n % 4] for n in range(40)}
CAMPAIGNS = {f"campaign-{n}": f"campaign-{n % 700} and others" for n in range(200, 3000)}
BY_REGION = [
    (("", ["week", "country", "campaign"], 3, 1_000_000), "country", COUNTRIES),
    (("country:not=country-2 week:last=9", ["campaign", "country"], 2, 500), "campaign", CAMPAIGNS),
]


def ordinary(rng):
    """Takes the fast paths: short cells, totals in one word, and blocks of 32-bit figures."""
    installs = int(rng.expovariate(1 / 7))
    cents = int((installs + rng.random()) * rng.uniform(40, 600))
    return installs, -cents if rng.random() < 0.02 else cents


def tied(rng):
    """Thousands of groups have the highest cost, so installs and names decide what's listed."""
    installs = rng.randrange(4)
    return installs, installs * rng.choice([-50, 150, 150])


def borderline(rng):
    """A few rows are at the edges of 32 bits, so only some blocks are wide."""
    if rng.random() < 0.9999:
        return ordinary(rng)
    edges = [2**31 - 1, 2**31, 2**32 - 1, 2**32 + 1]
    return rng.choice([1, 40, *edges]), rng.choice(edges) * rng.choice([1, 1, -1])


def huge(rng):
    """Takes the slow paths: long cells, totals in two words, and wide blocks."""
    return rng.randrange(50), rng.randrange(-100, 10**12)


def random_values(rng):
    campaign = int(rng.paretovariate(0.5)) % 3000
    return (
        # Half the campaigns run in just one country, so many groups cover the same rows.
        f"country-{campaign % 60 if campaign % 2 else rng.randrange(60)}",
        f"campaign-{campaign}",
        rng.choice(["android", "ios", "web"]),
        f"2026-W{rng.randrange(1, 53):02}",
    )


def kept_values(values, category, filters):
    given = defaultdict(list)
    for name, value in (word.split("=") for word in filters.split()):
        given[name].append(value)
    kept = [
        value
        for value in sorted(values)
        if value in (given[category] or values)
        and value not in given[f"{category}:not"]
        and all(value >= first for first in given[f"{category}:from"])
        and all(value <= last for last in given[f"{category}:to"])
    ]
    for count in given[f"{category}:last"]:
        kept = kept[-int(count) :]
    return set(kept)


def kept_labels(labels, filters):
    kept = labels
    for place, category in enumerate(CATEGORIES):
        values = kept_values({label[place] for label in labels}, category, filters)
        kept = [label for label in kept if label[place] in values]
    return kept


def groups_of(labels, listed):
    """A label is a row's four values. Returns the labels in each group, by the group's name."""
    places = [CATEGORIES.index(name) for name in listed]
    groups = defaultdict(list)
    for label in labels:
        groups[tuple([label[place] for place in places])].append(label)
    return groups


def regrouped(groups, place, region_of):
    merged = defaultdict(list)
    for name, members in groups.items():
        merged[(*name[:place], region_of.get(name[place], name[place]), *name[place + 1 :])] += members
    return merged


def prepare(labels, question, category=None, region_of=None):
    """Returns a question, its groups, and any option for its regions, whose file it writes."""
    filters, listed, _, _ = question
    groups = groups_of(kept_labels(labels, filters), listed)
    if category is None:
        return question, groups, []
    lines = [(category, "region"), *region_of.items()]
    Path(f"{category}.csv").write_text("".join(f"{value},{name}\n" for value, name in lines))
    return question, regrouped(groups, listed.index(category), region_of), [f"--regions={category}.csv"]


def add_up(pairs):
    installs = cents = 0
    for more_installs, more_cents in pairs:
        installs += more_installs
        cents += more_cents
    return installs, cents


def fixed(units, places):
    whole, rest = divmod(abs(units), 10**places)
    return f"{'-' if units < 0 else ''}{whole}.{rest:0{places}}"


def figures(installs, cents):
    if installs == 0:
        return ["0", fixed(cents, 2), "-"]
    cost, rest = divmod(abs(cents) * 100, installs)
    cost += 2 * rest >= installs
    return [str(installs), fixed(cents, 2), fixed(-cost if cents < 0 else cost, 4)]


def table(listed, lines):
    lines = [[*listed, "installs", "spend", "per install"], *lines]
    widths = [max(map(len, column)) for column in zip(*lines)]
    cells = [f"{{:{'<' if i < len(listed) else '>'}{width}}}" for i, width in enumerate(widths)]
    form = "  ".join(cells) + "\n"
    return "".join(form.format(*line) for line in lines)


def counted(count, noun):
    return f"{count:,} {noun}{'' if count == 1 else 's'}"


def drill_down(sums, listed, minimum, top):
    ranked = sorted(name for name in sums if sums[name][0] >= minimum)
    distinct = {sums[name] for name in ranked}
    best_first = sorted(distinct, key=lambda both: (Fraction(-both[1], both[0]), -both[0]))
    places = {both: place for place, both in enumerate(best_first)}
    ranked.sort(key=lambda name: places[sums[name]])

    text = table(listed, [[*name, *figures(*sums[name])] for name in ranked[:top]])
    text += f"\nListed {len(ranked[:top]):,} of {counted(len(ranked), 'ranked group')}.\n"
    if unranked := [both for both in sums.values() if both[0] < minimum]:
        installs, cents = add_up(unranked)
        text += (
            f"Not ranked: {counted(len(unranked), 'group')} below {counted(minimum, 'install')}, "
            f"with {counted(installs, 'install')} for {fixed(cents, 2)} in all.\n"
        )
    return text


def stored_counts(labels):
    """For each order, how many nodes and subtotals there are, if each set of rows has just one."""
    numbers = {}
    row_sets = {
        listed: {
            numbers.setdefault(tuple(members), len(numbers))
            for members in groups_of(labels, listed).values()
        }
        for size in range(len(CATEGORIES) + 1)
        for listed in combinations(CATEGORIES, size)
    }

    def count_below(above):
        return len(set().union(*(row_sets[by] for by in row_sets if set(by) <= set(above))))

    return {
        cube: (sum(count_below(order[:depth]) for depth in range(len(order))), len(numbers))
        for cube, order in ORDERS.items()
    }


def run(*arguments, **options):
    command = [os.environ["PROGRAM"], *arguments]
    return subprocess.run(command, check=True, stdout=subprocess.PIPE, text=True, **options).stdout


def expect_same(printed, expected, context):
    for found, wanted in zip_longest(printed.split("\n"), expected.split("\n")):
        assert found == wanted, f"{context}: expected {wanted!r}, but got {found!r}"


def check_builds(kind, rows, counts):
    with open("rows.csv", "w") as file:
        file.write(",".join(CATEGORIES) + ",installs,spend\n")
        for label, (installs, cents) in rows:
            file.write(f"{','.join(label)},{installs},{fixed(cents, 2)}\n")

    for cube, order in ORDERS.items():
        printed = run("build", "rows.csv", "-o", cube, "--categories", ",".join(order))
        numbers = [len(rows), *counts[cube], os.path.getsize(cube)]
        parts = map(counted, numbers, ["row", "node", "distinct subtotal", "byte"])
        expect_same(printed, ", ".join(parts) + "\n", (kind, cube))

    # A file is read in place, even as standard input, but a pipe is read whole.
    with open("rows.csv", "rb") as file:
        run("build", "-", "-o", "redirected", stdin=file)
    run("build", "-", "-o", "piped", input=Path("rows.csv").read_text())
    assert len({Path(cube).read_bytes() for cube in ["forward", "redirected", "piped"]}) == 1, kind


def check_answers(kind, rows, questions):
    by_label = defaultdict(list)
    for label, both in rows:
        by_label[label].append(both)
    label_sums = {label: add_up(pairs) for label, pairs in by_label.items()}

    for (filters, listed, minimum, top), groups, regions in questions:
        sums = {name: add_up(map(label_sums.get, members)) for name, members in groups.items()}
        total = table([], [figures(*add_up(sums.values()))])
        ranking = drill_down(sums, listed, minimum, top)
        words = filters.split()
        options = ["--by", ",".join(listed), "--min-installs", str(minimum), "--top", str(top), *regions]
        for cube in ORDERS:
            expect_same(run("total", cube, *words), total, (kind, cube, words))
            expect_same(run("drill", cube, *words, *options), ranking, (kind, cube, words, options))


def main():
    gc.disable()  # There are no cycles, and looking for them is slow.
    rng = random.Random(1)
    values = [random_values(rng) for _ in range(400_000)]
    labels = sorted(set(values))
    counts = stored_counts(labels)
    questions = [prepare(labels, question) for question in QUESTIONS]
    questions += [prepare(labels, *asked) for asked in BY_REGION]
    for draw in [ordinary, tied, borderline, huge]:
        rows = [(label, draw(rng)) for label in values]
        check_builds(draw.__name__, rows, counts)
        check_answers(draw.__name__, rows, questions)


main()
