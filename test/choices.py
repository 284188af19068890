#!/usr/bin/env python3
"""Runs the built program on 10,000 computers whose suites can each be counted in several ways."""
from company import bought, count, suite_products, write_tag

computers = 10_000
names = [f"pc-{number:05}" for number in range(computers)]
for name in names:
    for program in ["Sheet", "Mail", "Page", "Paint", "Site", "Video"]:
        write_tag(f"{name}/{program}", program, 1)

products = suite_products({
    "Home": ["Sheet"], "Business": ["Sheet", "Mail"],
    "Print": ["Page", "Paint"], "Online": ["Site", "Video"],
    "Press": ["Page", "Site"], "Motion": ["Paint", "Video"],
})
products += [{"name": name} for name in ["Sheet", "Page", "Paint", "Site", "Video"]]
products.append({"name": "Mail", "sold_separately": True})


def check(title, licenses, short):
    counted = count(title, products, licenses)
    assert counted.short == short
    assert counted.seconds < 60


half = computers // 2
design = [bought(suite, half) for suite in ["Print", "Online", "Press", "Motion"]]
check("in bulk", design + [bought("Business", half), bought("Home", half), bought("Mail", half)], 0)
check("single keys", design + [bought("Business", 1)] * (computers - 1000), 1000)

# Every other computer has a Business of its own, and the rest share too few.
named = [bought("Business", 1, computers=[name]) for name in names[::2]]
check("named computers", design + named + [bought("Business", half - 1000)], 1000)
