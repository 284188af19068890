#!/usr/bin/env python3
"""Runs the built program on many upgraded computers, and on long chains and circles of upgrades.

The number of computers can be given as an argument.
"""
import json
import os
import pathlib
import subprocess
import sys

computers = int(sys.argv[1]) if len(sys.argv) > 1 else 1000
length = 2000


def write_tag(computer, name, major, older=()):
    folder = pathlib.Path("in", computer)
    folder.mkdir(parents=True, exist_ok=True)
    links = "".join(f"<Link rel='supersedes' href='swid:{tag_id}'/>" for tag_id in older)
    (folder / f"{name}-{major}.swidtag").write_text(
        f"<SoftwareIdentity name='{name}' version='{major}' tagId='{name}-{major}'>{links}</SoftwareIdentity>")


for computer in range(computers):
    write_tag(f"pc-{computer}", "Sketch", 2)
    write_tag(f"pc-{computer}", "Draw", 3, ["Sketch-2"])
    write_tag(f"pc-{computer}", "Draw", 4, ["Draw-3"])

for major in range(length):
    write_tag("chain", "Draw", major, [f"Draw-{major - 1}"])
    write_tag("circle", "Draw", major, [f"Draw-{(major - 1) % length}"])
    write_tag("all-at-once", "Sketch", major)

write_tag("all-at-once", "Draw", 4, [f"Sketch-{major}" for major in range(length)])

needed = computers + 1 + length + 1
pathlib.Path("terms.json").write_text(json.dumps({
    "products": [{"name": "Draw"}, {"name": "Sketch"}],
    "licenses": [{"id": "D", "product": "Draw", "quantity": needed, "version": "any"}],
}))

ran = subprocess.run([os.environ["PROGRAM"], "terms.json", "in"], capture_output=True, text=True)
assert ran.returncode == 0, ran.stderr
summary = ran.stdout.splitlines()[1]
assert summary == f"{needed} needed, {needed} licensed, 0 short, 0 unrecognized", summary
assert ran.stdout.count(" (superseded)\n") == 2 * computers + (length - 1) + length
