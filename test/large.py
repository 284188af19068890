#!/usr/bin/env python3
"""Runs the built program on a large company, whose right count is known by construction.

The number of computers can be given as an argument.
"""
import json
import os
import pathlib
import plistlib
import subprocess
import sys
from collections import Counter

computers = int(sys.argv[1]) if len(sys.argv) > 1 else 1000
installed = Counter()
for computer in range(computers):
    folder = pathlib.Path(f"in/pc-{computer}")
    folder.mkdir(parents=True)
    for slot in range(10):
        name, major = f"Product {(computer + slot * 37) % 500}", 1 + (computer + slot) % 3
        installed[name, major] += 1
        (folder / f"{slot}.swidtag").write_text(
            f"<SoftwareIdentity name='{name}' version='{major}.0' tagId='t{slot}'/>")
        (folder / f"{slot}-patch.swidtag").write_text(
            f"<SoftwareIdentity name='{name}' version='9' patch='true'>"
            f"<Link rel='patches' href='swid:t{slot}'/></SoftwareIdentity>")
        (folder / f"{slot}.plist").write_bytes(
            plistlib.dumps({"CFBundleName": name, "CFBundleShortVersionString": f"{major}.1"}))

# Every license covers older versions too. Those for version 3 are one short, and the one too many
# for version 1 can't make up for that.
difference = {1: 1, 2: 0, 3: -1}
pathlib.Path("terms.json").write_text(json.dumps({
    "products": [{"name": f"Product {number}"} for number in range(500)],
    "licenses": [
        {"id": f"{name}/{major}", "product": name, "quantity": count + difference[major],
         "version": str(major), "downgrade_to": "any"}
        for (name, major), count in installed.items()
    ],
}))

ran = subprocess.run([os.environ["PROGRAM"], "terms.json", "in"], capture_output=True, text=True)
needed, short = computers * 10, sum(major == 3 for _, major in installed)
assert ran.returncode == 1, ran.stderr
summary = ran.stdout.splitlines()[1]
assert summary == f"{needed} needed, {needed - short} licensed, {short} short, 0 unrecognized", summary
assert ran.stdout.count(".swidtag: ") + ran.stdout.count(".plist: ") == needed * 3

# A purchaser may instead enter a license for each key. Here all the products are taken for one.
keys = computers * 2
pathlib.Path("terms.json").write_text(json.dumps({
    "products": [{"name": "Product", "found_by": [{"name": "Product *"}]}],
    "licenses": [{"id": f"K{key}", "product": "Product", "quantity": 1, "version": "any"} for key in range(keys)],
}))

ran = subprocess.run([os.environ["PROGRAM"], "terms.json", "in"], capture_output=True, text=True)
assert ran.returncode == 1, ran.stderr
summary = ran.stdout.splitlines()[1]
assert summary == f"{computers * 3} needed, {keys} licensed, {computers} short, 0 unrecognized", summary
