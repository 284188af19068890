#!/usr/bin/env python3
"""Runs the built program on many computers with helpers, editions and patches in two formats.

The number of computers can be given as an argument.
"""
from company import bought, count, links, number_of_computers, write, write_plist, write_tag

computers = number_of_computers()
length = 2000


def write_tag_with_id(folder, tag_id, name, version, parents=(), attributes="", children=""):
    children = links("parent", parents) + children
    write_tag(f"{folder}/{tag_id}", name, version, f"tagId='{tag_id}' {attributes}", children)


def write_application(folder, name, version):
    write_plist(f"{folder}.app/Contents/Info", name, version)


# Each of these needs Draw 3, Draw 4, Paint Pro 7, Plot 2 and Word 16.
for number in range(computers):
    mac = f"mac-{number}"
    write_tag_with_id(mac, "draw-3", "Draw", "3")
    write_tag_with_id(mac, "draw-4", "Draw", "4")
    write_tag_with_id(mac, "shared", "Draw Shared", "4.0", ["draw-3", "draw-4"])
    write_application(f"{mac}/Paint", "Paint", "7.1")
    write_tag_with_id(mac, "paint", "Paint", "7.0", children="<Meta edition='Pro'/>")
    write_application(f"{mac}/Paint.app/Importer", "Office Importer", "16.0")
    write_application(f"{mac}/Word", "Word", "16.4")
    write_application(f"{mac}/Paint.app/Plot", "Plot", "2.0")
    write_tag_with_id(mac, "plot", "Plot", "2.5")
    write_tag_with_id(mac, "fix", "Draw Fix", "1", attributes="patch='true'")
    write(f"{mac}/fix.xml", b"""<software_identification_tag><product_title>Draw Fix</product_title>
        <product_version><name>1.0.0.0</name></product_version>
        <software_id><unique_id>fix</unique_id></software_id></software_identification_tag>""")

# Every helper in this chain is linked to Draw 3 directly, and to Draw 4 through those before it.
write_tag_with_id("chain", "draw-3", "Draw", "3")
write_tag_with_id("chain", "0", "Draw", "4")
for number in range(length):
    write_tag_with_id("chain", number + 1, "Draw Shared", "4.0", ["draw-3", number])

products = [
    {"name": "Draw", "found_by": [{"name": "Draw*"}]},
    {"name": "Paint Pro", "found_by": [{"name": "Paint", "edition": "Pro"}]},
    {"name": "Office", "found_by": [{"name": "Office*"}], "components": [{"product": "Word"}]},
    {"name": "Paint"}, {"name": "Plot"}, {"name": "Word", "sold_separately": True},
]
counted = count("helpers", products, [bought("Paint Pro", computers, "7")])
needed = 5 * computers + 2
assert (counted.needed, counted.short) == (needed, needed - computers)
assert counted.report.count(" (patch)\n") == 2 * computers
