#!/usr/bin/env python3
"""Runs the built program on many computers with helpers, editions and patches in two formats.

The number of computers can be given as an argument.
"""
import json
import os
import pathlib
import plistlib
import subprocess
import sys

computers = int(sys.argv[1]) if len(sys.argv) > 1 else 1000
length = 2000


def write(path, contents):
    file = pathlib.Path("in", path)
    file.parent.mkdir(parents=True, exist_ok=True)
    file.write_bytes(contents)


def write_tag(folder, tag_id, name, version, parents=(), attributes="", children=""):
    links = "".join(f"<Link rel='parent' href='swid:{parent}'/>" for parent in parents)
    write(f"{folder}/{tag_id}.swidtag",
          f"<SoftwareIdentity name='{name}' version='{version}' tagId='{tag_id}' {attributes}>"
          f"{links}{children}</SoftwareIdentity>".encode())


def write_application(folder, name, version):
    info = {"CFBundleName": name, "CFBundleShortVersionString": version}
    write(f"{folder}.app/Contents/Info.plist", plistlib.dumps(info))


# Each of these needs Draw 3, Draw 4, Paint Pro 7, Plot 2 and Word 16.
for number in range(computers):
    mac = f"mac-{number}"
    write_tag(mac, "draw-3", "Draw", "3")
    write_tag(mac, "draw-4", "Draw", "4")
    write_tag(mac, "shared", "Draw Shared", "4.0", ["draw-3", "draw-4"])
    write_application(f"{mac}/Paint", "Paint", "7.1")
    write_tag(mac, "paint", "Paint", "7.0", children="<Meta edition='Pro'/>")
    write_application(f"{mac}/Paint.app/Importer", "Office Importer", "16.0")
    write_application(f"{mac}/Word", "Word", "16.4")
    write_application(f"{mac}/Paint.app/Plot", "Plot", "2.0")
    write_tag(mac, "plot", "Plot", "2.5")
    write_tag(mac, "fix", "Draw Fix", "1", attributes="patch='true'")
    write(f"{mac}/fix.xml", b"""<software_identification_tag><product_title>Draw Fix</product_title>
        <product_version><name>1.0.0.0</name></product_version>
        <software_id><unique_id>fix</unique_id></software_id></software_identification_tag>""")

# Every helper in this chain is linked to Draw 3 directly, and to Draw 4 through those before it.
write_tag("chain", "draw-3", "Draw", "3")
write_tag("chain", "0", "Draw", "4")
for number in range(length):
    write_tag("chain", number + 1, "Draw Shared", "4.0", ["draw-3", number])

pathlib.Path("terms.json").write_text(json.dumps({
    "products": [
        {"name": "Draw", "found_by": [{"name": "Draw*"}]},
        {"name": "Paint Pro", "found_by": [{"name": "Paint", "edition": "Pro"}]},
        {"name": "Office", "found_by": [{"name": "Office*"}], "components": [{"product": "Word"}]},
        {"name": "Paint"}, {"name": "Plot"}, {"name": "Word", "sold_separately": True},
    ],
    "licenses": [{"id": "P", "product": "Paint Pro", "quantity": computers, "version": "7"}],
}))

ran = subprocess.run([os.environ["PROGRAM"], "terms.json", "in"], capture_output=True, text=True)
assert ran.returncode == 1, ran.stderr
summary = ran.stdout.splitlines()[1]
needed = 5 * computers + 2
assert summary == f"{needed} needed, {computers} licensed, {needed - computers} short, 0 unrecognized", summary
assert ran.stdout.count(" (patch)\n") == 2 * computers
