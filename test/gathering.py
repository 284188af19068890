#!/usr/bin/env python3
"""Runs the built program on 10,000 computers with varied mixes of eight separately sold programs."""
import random

from company import bought, count, suite_products, write_tag

rng = random.Random(1)
computers, units = 10_000, 3_000
programs = [f"P{number}" for number in range(8)]

# Every computer has P0, and all of its programs are of one release.
mixes = [["P0"] + [name for name in programs[1:] if rng.random() < 0.4] for _ in range(computers)]
for number, mix in enumerate(mixes):
    major = rng.choice([14, 15, 16])
    for name in mix:
        write_tag(f"pc-{number:05}/{name}", name, major)


def for_all_releases(product, quantity, **terms):
    return bought(product, quantity, "16", downgrade_to="14", **terms)


def count_with_suites(title, suites, licenses):
    products = [{"name": name, "sold_separately": True} for name in programs] + suite_products(suites)
    counted = count(title, products, licenses)
    assert counted.report.count(".swidtag: ") == sum(map(len, mixes))
    assert counted.seconds < 60
    return counted


# Only P0 is short, so any computer can use a suite, and they have to move to the fullest ones.
sizes = sorted(map(len, mixes), reverse=True)
licenses = [for_all_releases("Office", units, covers_components=True), for_all_releases("P0", computers - units)]
licenses += [for_all_releases(name, computers) for name in programs[1:]]
counted = count_with_suites("one suite", {"Office": programs}, licenses)
assert (counted.needed, counted.short) == (units + sum(sizes[units:]), 0)

# Without gathering, half of each program is short. The suites have to save at least one each.
suites = {f"S{number}": rng.sample(programs, rng.randint(3, 6)) for number in range(6)}
halves = {name: sum(name in mix for mix in mixes) // 2 for name in programs}
licenses = [for_all_releases(name, units // 6, covers_components=True) for name in suites]
licenses += [for_all_releases(name, quantity) for name, quantity in halves.items()]
counted = count_with_suites("overlapping suites", suites, licenses)
assert counted.short <= sum(sizes) - sum(halves.values()) - units
