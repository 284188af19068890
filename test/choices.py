#!/usr/bin/env python3
"""Runs the built program on 10,000 computers whose suites can each be counted in several ways."""
import json
import os
import pathlib
import subprocess
import time

computers = 10_000
names = [f"pc-{number:05}" for number in range(computers)]
for name in names:
    folder = pathlib.Path("in", name)
    folder.mkdir(parents=True)
    for program in ["Sheet", "Mail", "Page", "Paint", "Site", "Video"]:
        (folder / f"{program}.swidtag").write_text(f"<SoftwareIdentity name='{program}' version='1'/>")

suites = {
    "Home": ["Sheet"], "Business": ["Sheet", "Mail"],
    "Print": ["Page", "Paint"], "Online": ["Site", "Video"],
    "Press": ["Page", "Site"], "Motion": ["Paint", "Video"],
}
products = [{"name": name, "components": [{"product": part} for part in parts]} for name, parts in suites.items()]
products += [{"name": name} for name in ["Sheet", "Page", "Paint", "Site", "Video"]]
products.append({"name": "Mail", "sold_separately": True})


def bought(product, quantity, **terms):
    return {"product": product, "quantity": quantity, "version": "1", **terms}


def check(title, licenses, short):
    numbered = [{"id": f"L{number}", **terms} for number, terms in enumerate(licenses)]
    pathlib.Path("terms.json").write_text(json.dumps({"products": products, "licenses": numbered}))
    start = time.monotonic()
    ran = subprocess.run([os.environ["PROGRAM"], "terms.json", "in"], capture_output=True, text=True)
    seconds = time.monotonic() - start
    print(f"{title}: {seconds:.1f} s")
    assert ran.returncode == int(short > 0), ran.stderr
    summary = ran.stdout.splitlines()[1]
    assert summary.endswith(f" licensed, {short} short, 0 unrecognized"), summary
    assert "not settled" not in ran.stdout
    assert seconds < 60


half = computers // 2
design = [bought(suite, half) for suite in ["Print", "Online", "Press", "Motion"]]
check("in bulk", design + [bought("Business", half), bought("Home", half), bought("Mail", half)], 0)
check("single keys", design + [bought("Business", 1)] * (computers - 1000), 1000)

# Every other computer has a Business of its own, and the rest share too few.
named = [bought("Business", 1, computers=[name]) for name in names[::2]]
check("named computers", design + named + [bought("Business", half - 1000)], 1000)
