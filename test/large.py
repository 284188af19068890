#!/usr/bin/env python3
"""Runs the built program on a large company, whose right count is known by construction.

The number of computers can be given as an argument.
"""
from collections import Counter

from company import bought, count, links, number_of_computers, write_plist, write_tag

computers = number_of_computers()
installed = Counter()
for computer in range(computers):
    for slot in range(10):
        name, major = f"Product {(computer + slot * 37) % 500}", 1 + (computer + slot) % 3
        installed[name, major] += 1
        path = f"pc-{computer}/{slot}"
        write_tag(path, name, f"{major}.0", f"tagId='t{slot}'")
        write_tag(f"{path}-patch", name, 9, "patch='true'", links("patches", [f"t{slot}"]))
        write_plist(path, name, f"{major}.1")

# Every license covers older versions too. Those for version 3 are one short, and the one too many
# for version 1 can't make up for that.
difference = {1: 1, 2: 0, 3: -1}
licenses = [
    bought(name, copies + difference[major], str(major), downgrade_to="any")
    for (name, major), copies in installed.items()
]
counted = count("many products", [{"name": f"Product {number}"} for number in range(500)], licenses)
assert (counted.needed, counted.short) == (computers * 10, sum(major == 3 for _, major in installed))
assert counted.report.count(".swidtag: ") + counted.report.count(".plist: ") == counted.needed * 3

# A purchaser may instead enter a license for each key. Here all the products are taken for one.
keys = [bought("Product", 1, "any")] * (computers * 2)
counted = count("single keys", [{"name": "Product", "found_by": [{"name": "Product *"}]}], keys)
assert (counted.needed, counted.short) == (computers * 3, computers)
