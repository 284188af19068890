#!/usr/bin/env python3
"""Runs the built program on 10,000 computers with varied mixes of eight separately sold programs."""
import json
import os
import pathlib
import random
import subprocess
import time

rng = random.Random(1)
computers, units = 10_000, 3_000
programs = [f"P{number}" for number in range(8)]

# Every computer has P0, and all of its programs are of one release.
mixes = [["P0"] + [name for name in programs[1:] if rng.random() < 0.4] for _ in range(computers)]
for number, mix in enumerate(mixes):
    folder = pathlib.Path(f"in/pc-{number:05}")
    folder.mkdir(parents=True)
    major = rng.choice([14, 15, 16])
    for name in mix:
        (folder / f"{name}.swidtag").write_text(f"<SoftwareIdentity name='{name}' version='{major}'/>")


def bought(product, quantity, **terms):
    return {"product": product, "quantity": quantity, "version": "16", "downgrade_to": "14", **terms}


def count(title, suites, licenses):
    """Returns the numbers needed and short."""
    products = [{"name": name, "sold_separately": True} for name in programs]
    products += [{"name": name, "components": [{"product": part} for part in parts]} for name, parts in suites.items()]
    numbered = [{"id": f"L{number}", **terms} for number, terms in enumerate(licenses)]
    pathlib.Path("terms.json").write_text(json.dumps({"products": products, "licenses": numbered}))
    start = time.monotonic()
    ran = subprocess.run([os.environ["PROGRAM"], "terms.json", "in"], capture_output=True, text=True)
    seconds = time.monotonic() - start
    print(f"{title}: {seconds:.1f} s")
    assert ran.returncode in (0, 1), ran.stderr
    assert "not settled" not in ran.stdout
    assert ran.stdout.count(".swidtag: ") == sum(map(len, mixes))
    assert seconds < 60
    summary = ran.stdout.splitlines()[1].split()
    return int(summary[0]), int(summary[4])


# Only P0 is short, so any computer can use a suite, and they have to move to the fullest ones.
sizes = sorted(map(len, mixes), reverse=True)
licenses = [bought("Office", units, covers_components=True), bought("P0", computers - units)]
licenses += [bought(name, computers) for name in programs[1:]]
assert count("one suite", {"Office": programs}, licenses) == (units + sum(sizes[units:]), 0)

# Without gathering, half of each program is short. The suites have to save at least one each.
suites = {f"S{number}": rng.sample(programs, rng.randint(3, 6)) for number in range(6)}
halves = {name: sum(name in mix for mix in mixes) // 2 for name in programs}
licenses = [bought(name, units // 6, covers_components=True) for name in suites]
licenses += [bought(name, quantity) for name, quantity in halves.items()]
_, short = count("overlapping suites", suites, licenses)
assert short <= sum(sizes) - sum(halves.values()) - units
