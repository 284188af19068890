#!/usr/bin/env python3
"""Runs the built program on many upgraded computers, and on long chains and circles of upgrades.

The number of computers can be given as an argument.
"""
from company import bought, count, links, number_of_computers, write_tag

computers = number_of_computers()
length = 2000


def write_release(computer, name, major, older=()):
    write_tag(f"{computer}/{name}-{major}", name, major, f"tagId='{name}-{major}'", links("supersedes", older))


for computer in range(computers):
    write_release(f"pc-{computer}", "Sketch", 2)
    write_release(f"pc-{computer}", "Draw", 3, ["Sketch-2"])
    write_release(f"pc-{computer}", "Draw", 4, ["Draw-3"])

for major in range(length):
    write_release("chain", "Draw", major, [f"Draw-{major - 1}"])
    write_release("circle", "Draw", major, [f"Draw-{(major - 1) % length}"])
    write_release("all-at-once", "Sketch", major)

write_release("all-at-once", "Draw", 4, [f"Sketch-{major}" for major in range(length)])

needed = computers + 1 + length + 1
counted = count("upgrades", [{"name": "Draw"}, {"name": "Sketch"}], [bought("Draw", needed, "any")])
assert (counted.needed, counted.short) == (needed, 0)
assert counted.report.count(" (superseded)\n") == 2 * computers + (length - 1) + length
